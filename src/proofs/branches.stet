// Shows that the search finds a choice of vowels that changes the spelling exactly when there is
// one.

part of speller

spec fn bytes_of(text: Str?) -> List<u8>? {
  if text is some(found) { found.bytes } else { none }
}

spec fn with_vowels(name: [u8], assumed: [(Int, Symbol)]) -> [u8] {
  require name.size <= Size.max_items(), assumed.size <= Size.max_items()

  range_list(0, name.size)
    .map(at => if name[at] == missing { vowel_in(assumed, at) } else { name[at] })
}

spec fn Branch.allows(self, marked: [u8]) -> Bool {
  every each in @assumed { 0 <= each.0 < marked.size and marked[each.0] == each.1 }
}

// The branch assumes at most one vowel for each missing one, and spelling might come to it.
spec fn Branch.is_sound(self, name: [u8], survey: Survey) -> Bool {
  survey.reaches(@at)
    and (every each in @assumed {
      0 <= each.0 < name.size and name[each.0] == missing and model.is_vowel(each.1)
    })
    and every a in @assumed {
      every b in @assumed { a.0 != b.0 or a.1 == b.1 }
    }
}

// With these vowels, which the branch allows, the rest of the name doesn't give the rest of `text`.
spec fn Branch.strays(self, rules: [Rule], name: [u8], text: List<u8>?, marked: [u8]) -> Bool {
  rest = text_from(rules, marked, @at, @owes_capital)
  fills(marked, name)
    and @allows(marked)
    and if text is some(whole) {
      not (@written <= whole.size and rest == whole[@written..])
    } else {
      rest is not none
    }
}

// If the branch strays, then so does the whole name with some choice of vowels.
spec fn Branch.is_real(self, rules: [Rule], name: [u8], survey: Survey, text: List<u8>?) -> Bool {
  @is_sound(name, survey)
    and (if text is some(whole) { @written <= whole.size })
    and every marked: List<u8> {
      if @strays(rules, name, text, marked) { not model.always_gives(rules, name, text) }
    }
}

// This is the earlier branch with one more assumption.
spec fn Branch.adds(self, earlier: Branch, place: Int, vowel: u8) -> Bool {
  @at == earlier.at
    and @written == earlier.written
    and @owes_capital == earlier.owes_capital
    and @assumed.size == earlier.assumed.size + 1
    and (any each in @assumed { each.0 == place and each.1 == vowel })
    and (every each in earlier.assumed { @assumed.has(each) })
    and every each in @assumed {
      (each.0 == place and each.1 == vowel) or earlier.assumed.has(each)
    }
}

proof fn choosing_is_safe(
  rules: [Rule],
  name: [u8],
  survey: Survey,
  text: List<u8>?,
  branch: Branch,
  next: Branch,
  place: Int,
  vowel: u8,
) {
  require branch.is_real(rules, name, survey, text),
    next.adds(branch, place, vowel),
    model.is_vowel(vowel)
  require symbol_in(name, place) == missing, every each in branch.assumed { each.0 != place }
  claim next.is_real(rules, name, survey, text)
}

spec fn Branch.follows(self, earlier: Branch) -> Bool {
  @at > earlier.at or (@at == earlier.at and @assumed.size > earlier.assumed.size)
}

// Wherever the branch strays, so does a later one that the search has come across.
spec fn Branch.is_followed(
  self,
  rules: [Rule],
  name: [u8],
  text: List<u8>?,
  seen: Set<Branch>,
  pending: [Branch],
) -> Bool {
  every marked: List<u8> {
    if @strays(rules, name, text, marked) {
      any next: Branch {
        (seen.has(next) or pending.has(next))
          and next.follows(self)
          and next.strays(rules, name, text, marked)
      }
    }
  }
}

proof fn nothing_seen_strays(
  rules: [Rule],
  name: [u8],
  text: List<u8>?,
  seen: Set<Branch>,
  branch: Branch,
  marked: [u8],
) {
  require seen.has(branch), marked.size <= Size.max_items()
  require every each in seen {
    0 <= each.at <= name.size and each.is_followed(rules, name, text, seen, [])
  }

  decreases (name.size - branch.at, Size.max_items() - branch.assumed.size)
  claim not branch.strays(rules, name, text, marked)

  prove every next: Branch {
    if seen.has(next) and next.follows(branch) { not next.strays(rules, name, text, marked) }
  } by {
    nothing_seen_strays(rules, name, text, seen, next, marked)
  }
}

// Two choices of vowels spell the rest alike if they agree on those that are still in use.
proof fn unused_vowels_are_ignored(
  rules: [Rule],
  name: [u8],
  survey: Survey,
  a: [u8],
  b: [u8],
  at: Int,
  owes_capital: Bool,
) {
  require survey.is_of(rules, name), survey.reaches(at), fills(a, name), fills(b, name)
  require every i in 0..name.size {
    if survey.last_use[i] is some(last) and last >= at { a[i] == b[i] }
  }

  decreases name.size - at
  claim text_from(rules, a, at, owes_capital) == text_from(rules, b, at, owes_capital)

  if at < name.size {
    numbers = in_range(survey.candidates, survey.ranges, at)
    prove every number in numbers { fits(rules[number], a, at) == fits(rules[number], b, at) } by {
      asked_vowels_decide(rules[number], name, a, b, at)
    }

    found = numbers.find_where(number => fits(rules[number], a, at)) else numbers.size
    first_fit_is_a_candidate(numbers, rules, name, a, at, found)
    first_fit_is_a_candidate(numbers, rules, name, b, at, found)
    if found < numbers.size {
      rule = rules[numbers[found]]
      unused_vowels_are_ignored(
        rules,
        name,
        survey,
        a,
        b,
        at + rule.size,
        model.owes_after(rule, owes_capital),
      )
    }
  }
}

proof fn asked_vowels_decide(rule: Rule, name: [u8], a: [u8], b: [u8], at: Int) {
  require fills(a, name), fills(b, name)
  require every place in 0..name.size {
    if asks_about(rule, name, at, place) { a[place] == b[place] }
  }

  claim fits(rule, a, at) == fits(rule, b, at)
}

// If the next branch strays with vowels that contradict forgotten assumptions, it strays with those
// assumptions too.
proof fn forgetting_is_safe(
  rules: [Rule],
  name: [u8],
  survey: Survey,
  text: List<u8>?,
  branch: Branch,
  next: Branch,
  marked: [u8],
) {
  require survey.is_of(rules, name),
    branch.is_real(rules, name, survey, text),
    survey.reaches(next.at)
  require name.size <= Size.max_items(), next.strays(rules, name, text, marked)
  require every each in branch.assumed {
    if is_in_use(survey.last_use[each.0], next.at) { next.assumed.has(each) }
  }

  require every other: List<u8> {
    if fills(other, name) and branch.allows(other) {
      next.strays(rules, name, text, other) == branch.strays(rules, name, text, other)
    }
  }

  require every each in next.assumed { branch.assumed.has(each) }
  claim not model.always_gives(rules, name, text)

  known = with_vowels(name, branch.assumed)
  mended =
    range_list(0, name.size).map(at => if known[at] == missing { marked[at] } else { known[at] })
  unused_vowels_are_ignored(rules, name, survey, marked, mended, next.at, next.owes_capital)
}
