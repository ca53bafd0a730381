// Finds what's wrong with an index whose names, subjects and spellings have been given numbers.

part proofs/found

import ./repeats { is_rising }

// The right spelling of a name that was flagged.
pub const unknown = -1

pub data Index {
  // For each entry, its name and how it's written.
  names: [Int],
  written: [Int],
  // For each name, its subject and its right spelling. There are no more subjects than names.
  subjects: List<Int>,
  rights: List<Int>,
  // For each spelling, whether it's blank.
  is_blank: [Bool],
}

inline fn Index.right(self, at: Int) -> Int { @rights[@names[at]] }
inline fn Index.subject(self, at: Int) -> Int { @subjects[@names[at]] }

// Returns the entries that differ, and those that can't be checked.
pub fn Index.compare(self) -> (List<Int>, List<Int>) {
  require @written.size == @names.size
  require every at in 0..@names.size { 0 <= @names[at] < @rights.size }

  // An entry goes unmentioned exactly when its right spelling is known, and it's written that way.
  claim every at in 0..@names.size {
    right = @rights[@names[at]]
    (result.0.has(at) or result.1.has(at)) == (right == unknown or right != @written[at])
  }

  // A translator is never told that an entry is wrong when nobody knows what's right.
  claim every at in 0..@names.size { result.1.has(at) == (@rights[@names[at]] == unknown) }
  claim every at in 0..@names.size { not (result.0.has(at) and result.1.has(at)) }
  claim is_rising(result.0) and every at in result.0 { 0 <= at < @names.size }
  claim is_rising(result.1) and every at in result.1 { 0 <= at < @names.size }

  var is_differing = List.filled(@names.size, false), is_unchecked = List.filled(@names.size, false)
  for at, name in @names {
    is_differing[at] = (@rights[name] != unknown) & (@rights[name] != @written[at])
    is_unchecked[at] = @rights[name] == unknown
  }

  (positions_of(is_differing), positions_of(is_unchecked))
}

// Returns the positions that are chosen, without branching on whether each one is.
fn positions_of(is_chosen: [Bool]) -> List<Int> {
  claim every at in 0..is_chosen.size { result.has(at) == is_chosen[at] }
  claim is_rising(result) and every at in result { 0 <= at < is_chosen.size }

  var found = List.filled(is_chosen.count(each => each) + 1, 0), size: Size = 0
  for at in 0..is_chosen.size {
    invariant is_rising(found[..size]) and every i in 0..size { 0 <= found[i] < at }

    found[size] = at
    size += Int(is_chosen[at])
  }

  found.truncate(size)
  found
}

// The lowest and highest of some numbers, which tell whether they're all the same.
data Spread { lowest: Int = Int.max_value(), highest: Int = -1 }

inline fn Spread.add(edit self, number: Int) {
  (@lowest, @highest) = (min(@lowest, number), max(@highest, number))
}

spec fn Spread.has(self, number: Int) -> Bool { @lowest <= number <= @highest }

inline fn Spread.is_mixed(self) -> Bool { @lowest < @highest }

// Lists of entries, each for one key, in the order that the keys first came up.
type Groups { places: List<Int>, keys: List<Int> = [], lists: List<List<Int>> = [] }
  claim @lists.size == @keys.size
  claim every at in 0..@keys.size {
    0 <= @keys[at] < @places.size and @places[@keys[at]] == at and @lists[at].size > 0
  }
  claim every key in 0..@places.size {
    @places[key] < 0 or (@places[key] < @keys.size and @keys[@places[key]] == key)
  }

spec fn Groups.of(self, key: Int) -> [Int] {
  if 0 <= key < @places.size and @places[key] >= 0 { @lists[@places[key]] } else { [] }
}

fn Groups.new(key_count: Size) -> Groups {
  claim result.places.size == key_count and every key: Int { result.of(key) == [] }

  Groups { places: List.filled(key_count, -1) }
}

inline fn Groups.add(edit self, key: Int, entry: Int) {
  claim @places.size == old @places.size and @of(key) == (old self).of(key) + [entry]
  claim every other: Int { other == key or @of(other) == (old self).of(other) }

  if @places[key] < 0 {
    @places[key] = @keys.size
    @keys.push(key)
    @lists.push([])
  }

  @lists[@places[key]].push(entry)
}

// An entry that's still blank isn't a way of writing the name, here or in a collision.
pub fn Index.find_inconsistent(self) -> List<List<Int>> {
  proved require @is_valid()
  claim @has_inconsistencies(result)

  var ways = List.filled(@subjects.size, Spread {})
  for at, written in @written {
    invariant ways.size == @subjects.size
    invariant every i in 0..at {
      if not @is_blank[@written[i]] {
        ways[@subject(i)].lowest <= @written[i] <= ways[@subject(i)].highest
      }
    }

    invariant every s in 0..ways.size {
      ways[s] == Spread {}
        or ((any i in 0..at { @writes(i, s) and @written[i] == ways[s].lowest })
          and any i in 0..at { @writes(i, s) and @written[i] == ways[s].highest })
    }

    if not @is_blank[written] { ways[@subject(at)].add(written) }
  }

  var groups = Groups(@subjects.size)
  mixed = positions_of(@names.map(name => ways[@subjects[name]].is_mixed()))
  for done, at in mixed {
    invariant every s: Int { is_rising(groups.of(s)) }
    invariant every s: Int {
      every i in groups.of(s) {
        done > 0 and i <= mixed[done - 1] and @writes(i, s) and ways[s].is_mixed()
      }
    }

    invariant every k in 0..done {
      @is_blank[@written[mixed[k]]] or groups.of(@subject(mixed[k])).has(mixed[k])
    }

    if not @is_blank[@written[at]] { groups.add(@subject(at), at) }
  }

  prove every s in 0..ways.size {
    every i in 0..@names.size {
      groups.of(s).has(i) == (@writes(i, s) and ways[s].is_mixed())
    }
  }

  prove every p in 0..groups.lists.size {
    groups.lists[p] == groups.of(groups.keys[p]) and @is_inconsistent(groups.lists[p])
  }

  take groups.lists
}

// Returns each spelling that names which `differ` have, with its entries. `differing` has the
// answer of `differ` for each pair of names.
pub inline fn Index.find_collisions(
  self,
  differing: ProofOnly<List<List<Bool>>>,
  differ: pure fn(Int, Int) -> Bool,
) -> List<(Int, List<Int>)> {
  proved require @is_valid() and is_symmetric(differing, @subjects.size)
  proved require every a in 0..@subjects.size {
    every b in 0..@subjects.size { differ(a, b) == differing[a][b] }
  }

  claim @has_collisions(result, differing)

  groups = @shared_spellings()
  spec shared = groups
  Groups { keys, lists, .. } = take groups
  var collisions = List<(Int, List<Int>)>(), distinct = List<Int>()
  for place, entries in take lists {
    invariant every p in 0..place {
      if (any a in shared.lists[p] {
        any b in shared.lists[p] { @clash(a, b, differing) }
      }) {
        any found in collisions { found.0 == keys[p] }
      }
    }

    if @any_differ(entries, edit distinct, differing, differ) {
      collisions.push((keys[place], entries))
    }
  }

  collisions
}

// Returns the entries of each spelling that more than one subject has.
fn Index.shared_spellings(self) -> Groups {
  proved require @is_valid()
  claim result.places.size == @is_blank.size
  claim every spelling in 0..@is_blank.size {
    result.of(spelling) == [] or @are_bearers(result.of(spelling), spelling)
  }

  claim every spelling in 0..@is_blank.size {
    every a in 0..@names.size {
      every b in 0..@names.size {
        if @bears(a, spelling) and @bears(b, spelling) and @subject(a) != @subject(b) {
          result.of(spelling) != []
        }
      }
    }
  }

  // Each spelling is one place later here, which leaves the first place for `unknown`.
  var bearers = List.filled(@is_blank.size + 1, Spread {})
  for name, right in @rights {
    invariant every n in 0..name { bearers[@rights[n] + 1].has(@subjects[n]) }

    bearers[right + 1].add(@subjects[name])
  }

  for at, written in @written {
    invariant bearers.size == @is_blank.size + 1
    invariant every n in 0..@rights.size { bearers[@rights[n] + 1].has(@subjects[n]) }
    invariant every i in 0..at {
      @is_blank[@written[i]] or bearers[@written[i] + 1].has(@subject(i))
    }

    if not @is_blank[written] { bearers[written + 1].add(@subject(at)) }
  }

  bearers[unknown + 1] = Spread {}
  is_shared = bearers.map(subjects => subjects.is_mixed())
  var groups = Groups(@is_blank.size)
  has_shared =
    List.filled_by(@names.size, at => is_shared[@right(at) + 1] | is_shared[@written[at] + 1])
  sharing = positions_of(has_shared)
  for done, at in sharing {
    invariant every s: Int { is_rising(groups.of(s)) }
    invariant every s: Int {
      every i in groups.of(s) {
        done > 0 and i <= sharing[done - 1] and @bears(i, s) and is_shared[s + 1]
      }
    }

    invariant every s in 0..@is_blank.size {
      every k in 0..done {
        if @bears(sharing[k], s) and is_shared[s + 1] { groups.of(s).has(sharing[k]) }
      }
    }

    (right, written) = (@right(at), @written[at])
    if is_shared[right + 1] { groups.add(right, at) }
    if written != right and is_shared[written + 1] and not @is_blank[written] {
      groups.add(written, at)
    }
  }

  prove every s in 0..@is_blank.size {
    every i in 0..@names.size {
      if @bears(i, s) and is_shared[s + 1] { sharing.has(i) and groups.of(s).has(i) }
    }
  }

  groups
}

// Every pair has to be compared, since an unmarked name may be the same as two that differ. A name
// that's repeated is only compared once.
inline fn Index.any_differ(
  self,
  entries: [Int],
  edit distinct: List<Int>,
  differing: ProofOnly<List<List<Bool>>>,
  differ: pure fn(Int, Int) -> Bool,
) -> Bool {
  proved require @is_valid() and is_symmetric(differing, @subjects.size)
  proved require every a in 0..@subjects.size {
    every b in 0..@subjects.size { differ(a, b) == differing[a][b] }
  }

  proved require every at in entries { 0 <= at < @names.size }
  claim result == any a in entries {
    any b in entries { @clash(a, b, differing) }
  }

  distinct.clear()
  for done, at in entries {
    invariant every name in distinct {
      any i in 0..done { @names[entries[i]] == name }
    }

    invariant every i in 0..done { distinct.has(@names[entries[i]]) }

    name = @names[at]
    if distinct.has(name) { continue }
    if distinct.any(other => @subjects[other] != @subjects[name] and differ(other, name)) {
      return true
    }

    distinct.push(name)
  }

  false
}
