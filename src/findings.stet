// Finds what's wrong with an index whose names, subjects and spellings have been given numbers.

// The right spelling of a name that was flagged.
pub const unknown = -1

pub data Index {
  // For each entry, its name and how it's written.
  names: [Int],
  written: [Int],
  // For each name, its subject and its right spelling. There are no more subjects than names.
  subjects: List<Int>,
  rights: List<Int>,
  // For each spelling, whether it's blank.
  is_blank: [Bool],
}

inline fn Index.right(self, at: Int) -> Int { @rights[@names[at]] }
inline fn Index.subject(self, at: Int) -> Int { @subjects[@names[at]] }

// Returns the entries that differ, and those that can't be checked.
pub fn Index.compare(self) -> (List<Int>, List<Int>) {
  require @written.size == @names.size
  require every at in 0..@names.size { 0 <= @names[at] < @rights.size }

  // An entry goes unmentioned exactly when its right spelling is known, and it's written that way.
  claim every at in 0..@names.size {
    right = @rights[@names[at]]
    (result.0.has(at) or result.1.has(at)) == (right == unknown or right != @written[at])
  }

  // A translator is never told that an entry is wrong when nobody knows what's right.
  claim every at in 0..@names.size { result.1.has(at) == (@rights[@names[at]] == unknown) }
  claim every at in 0..@names.size { not (result.0.has(at) and result.1.has(at)) }

  var is_differing = List.filled(@names.size, false), is_unchecked = List.filled(@names.size, false)
  for at, name in @names {
    is_differing[at] = (@rights[name] != unknown) & (@rights[name] != @written[at])
    is_unchecked[at] = @rights[name] == unknown
  }

  (positions_of(is_differing), positions_of(is_unchecked))
}

// Returns the positions that are chosen, without branching on whether each one is.
fn positions_of(is_chosen: [Bool]) -> List<Int> {
  claim every at in 0..is_chosen.size { result.has(at) == is_chosen[at] }

  var found = List.filled(is_chosen.count(each => each) + 1, 0), size: Size = 0
  for at in 0..is_chosen.size {
    invariant size <= found.size

    found[size] = at
    size += Int(is_chosen[at])
  }

  found.truncate(size)
  found
}

// The lowest and highest of some numbers, which tell whether they're all the same.
data Spread { lowest: Int = Int.max_value(), highest: Int = -1 }

inline fn Spread.add(edit self, number: Int) {
  (@lowest, @highest) = (min(@lowest, number), max(@highest, number))
}

inline fn Spread.is_mixed(self) -> Bool { @lowest < @highest }

// Lists of entries, each for one key, in the order that the keys first came up.
type Groups { places: List<Int>, keys: List<Int> = [], lists: List<List<Int>> = [] }

fn Groups.new(key_count: Size) -> Groups { Groups { places: List.filled(key_count, -1) } }

inline fn Groups.add(edit self, key: Int, entry: Int) {
  if @places[key] < 0 {
    @places[key] = @keys.size
    @keys.push(key)
    @lists.push([])
  }

  @lists[@places[key]].push(entry)
}

// An entry that's still blank isn't a way of writing the name, here or in a collision.
pub fn Index.find_inconsistent(self) -> List<List<Int>> {
  var ways = List.filled(@subjects.size, Spread {})
  for at, written in @written {
    if not @is_blank[written] { ways[@subject(at)].add(written) }
  }

  var groups = Groups(@subjects.size)
  for at in positions_of(@names.map(name => ways[@subjects[name]].is_mixed())) {
    if not @is_blank[@written[at]] { groups.add(@subject(at), at) }
  }

  take groups.lists
}

// Returns each spelling that names which `differ` have, with its entries.
pub inline fn Index.find_collisions(self, differ: fn(Int, Int) -> Bool) -> List<(Int, List<Int>)> {
  Groups { keys, lists, .. } = @shared_spellings()
  var collisions = List<(Int, List<Int>)>(), distinct = List<Int>()
  for place, entries in take lists {
    if @any_differ(entries, edit distinct, differ) { collisions.push((keys[place], entries)) }
  }

  collisions
}

// Returns the entries of each spelling that more than one subject has.
fn Index.shared_spellings(self) -> Groups {
  // Each spelling is one place later here, which leaves the first place for `unknown`.
  var bearers = List.filled(@is_blank.size + 1, Spread {})
  for name, right in @rights { bearers[right + 1].add(@subjects[name]) }
  for at, written in @written {
    if not @is_blank[written] { bearers[written + 1].add(@subject(at)) }
  }

  bearers[unknown + 1] = Spread {}
  is_shared = bearers.map(subjects => subjects.is_mixed())
  var groups = Groups(@is_blank.size)
  has_shared =
    List.filled_by(@names.size, at => is_shared[@right(at) + 1] | is_shared[@written[at] + 1])
  for at in positions_of(has_shared) {
    (right, written) = (@right(at), @written[at])
    if is_shared[right + 1] { groups.add(right, at) }
    if written != right and is_shared[written + 1] and not @is_blank[written] {
      groups.add(written, at)
    }
  }

  groups
}

// Every pair has to be compared, since an unmarked name may be the same as two that differ. A name
// that's repeated is only compared once.
inline fn Index.any_differ(
  self,
  entries: [Int],
  edit distinct: List<Int>,
  differ: fn(Int, Int) -> Bool,
) -> Bool {
  distinct.clear()
  for at in entries {
    name = @names[at]
    if distinct.has(name) { continue }
    if distinct.any(other => @subjects[other] != @subjects[name] and differ(other, name)) {
      return true
    }

    distinct.push(name)
  }

  false
}
