// Shows that the first of a survey's candidates to fit is the first of all the rules.

part of speller

spec fn is_rising(numbers: [u32]) -> Bool {
  every j in 0..numbers.size {
    every i in 0..j { numbers[i] < numbers[j] }
  }
}

// These are all of the first `count` rules that may start on the symbol, in order.
spec fn start_on(numbers: [u32], rules: [Rule], symbol: u8, count: Int) -> Bool {
  is_rising(numbers)
    and (every number in numbers { number < count })
    and count <= rules.size
    and every n in 0..count {
      if may_hold(rules[n].pattern[rules[n].lead], symbol) {
        any number in numbers { number == n }
      }
    }
}

spec fn in_range(candidates: [u32], ranges: [(Size, Size)], at: Int) -> [u32] {
  if ranges.get(at) is some((first, end)) and first <= end <= candidates.size {
    candidates[first..end]
  } else {
    []
  }
}

// These are in order, and have every rule that may fit, unless an earlier one must.
spec fn are_candidates(numbers: [u32], rules: [Rule], name: [u8], at: Int) -> Bool {
  is_rising(numbers)
    and (every number in numbers { number < rules.size })
    and every n in 0..rules.size {
      if may_fit(rules[n], name, at) {
        any number in numbers {
          number == n or (number < n and must_fit(rules[number], name, at))
        }
      }
    }
}

// The rule looks at this missing vowel, and doesn't allow all four there.
spec fn asks_about(rule: Rule, name: [u8], at: Int, place: Int) -> Bool {
  step = place - at + rule.lead
  symbol_in(name, place) == missing
    and 0 <= step < rule.pattern.size
    and not must_hold(rule.pattern[step], missing)
}

// Each of these rules may fit, the place after it is reached, and the vowels that it asks about are
// still in use.
spec fn are_noted(
  numbers: [u32],
  rules: [Rule],
  name: [u8],
  at: Int,
  is_reached: [Bool],
  last_use: [Int?],
) -> Bool {
  last_use.size == name.size and every number in numbers {
    number < rules.size
      and may_fit(rules[number], name, at)
      and is_reached.get(at + rules[number].size) == true
      and every place in 0..name.size {
        if asks_about(rules[number], name, at, place) {
          last_use[place] is some(last) and last >= at
        }
      }
  }
}

spec fn Survey.reaches(self, at: Int) -> Bool { @is_reached.get(at) == true }

spec fn Survey.is_of(self, rules: [Rule], name: [u8]) -> Bool {
  @is_reached.size == name.size + 1
    and @last_use.size == name.size
    and @reaches(0)
    and every at in 0..name.size {
      if @reaches(at) {
        are_candidates(in_range(@candidates, @ranges, at), rules, name, at)
          and are_noted(in_range(@candidates, @ranges, at), rules, name, at, @is_reached, @last_use)
      }
    }
}

// `found` is the position of the first candidate that fits, or else their count.
proof fn first_fit_is_a_candidate(
  numbers: [u32],
  rules: [Rule],
  name: [u8],
  marked: [u8],
  at: Int,
  found: Int,
) {
  require are_candidates(numbers, rules, name, at), fills(marked, name), 0 <= found <= numbers.size
  require every k in 0..found { not fits(rules[numbers[k]], marked, at) }
  require found == numbers.size or fits(rules[numbers[found]], marked, at)
  claim if found < numbers.size {
    first_fit(rules, marked, at) == Int(numbers[found])
  } else {
    first_fit(rules, marked, at) is none
  }
}

// The same for every choice of the vowels that aren't `known` yet.
proof fn every_choice_agrees(
  numbers: [u32],
  rules: [Rule],
  name: [u8],
  known: [u8],
  at: Int,
  found: Int,
) {
  require are_candidates(numbers, rules, name, at), 0 <= found <= numbers.size
  require every k in 0..found { not may_fit(rules[numbers[k]], known, at) }
  require found == numbers.size or must_fit(rules[numbers[found]], known, at)
  claim every marked: List<u8> {
    if fills(marked, name) and fills(marked, known) {
      if found < numbers.size {
        first_fit(rules, marked, at) == Int(numbers[found])
      } else {
        first_fit(rules, marked, at) is none
      }
    }
  }
}
