// What the findings mean, in terms of an index's numbers.

part of findings

// Every number stands for something.
pub spec fn Index.is_valid(self) -> Bool {
  @written.size == @names.size
    and @rights.size == @subjects.size
    and (every at in 0..@names.size {
      0 <= @names[at] < @rights.size and 0 <= @written[at] < @is_blank.size
    })
    and every name in 0..@rights.size {
      0 <= @subjects[name] < @subjects.size and unknown <= @rights[name] < @is_blank.size
    }
}

// The entry is one way of writing this subject.
pub spec fn Index.writes(self, at: Int, subject: Int) -> Bool {
  require @is_valid()

  0 <= at < @names.size and @subjects[@names[at]] == subject and not @is_blank[@written[at]]
}

// The entry has this spelling, by right or as it's written.
pub spec fn Index.bears(self, at: Int, spelling: Int) -> Bool {
  require @is_valid()

  0 <= at < @names.size
    and spelling != unknown
    and (@rights[@names[at]] == spelling
      or (@written[at] == spelling and not @is_blank[@written[at]]))
}

// Two entries that write one subject differently are in a group together, and there's no other
// group.
pub spec fn Index.has_inconsistencies(self, groups: [List<Int>]) -> Bool {
  require @is_valid()

  (every group in groups { @is_inconsistent(group) }) and every a in 0..@names.size {
    every b in 0..@names.size {
      if @writes(a, @subjects[@names[a]])
          and @writes(b, @subjects[@names[a]])
          and @written[a] != @written[b] {
        any group in groups { group.has(a) and group.has(b) }
      }
    }
  }
}

// Each spelling that two different names have is listed with all its entries, and no other is.
pub spec fn Index.has_collisions(
  self,
  collisions: [(Int, List<Int>)],
  differing: [List<Bool>],
) -> Bool {
  require @is_valid()

  (every found in collisions { @is_collision(found.0, found.1, differing) })
    and every spelling in 0..@is_blank.size {
      every a in 0..@names.size {
        every b in 0..@names.size {
          if @bears(a, spelling) and @bears(b, spelling) and @clash(a, b, differing) {
            any found in collisions { found.0 == spelling }
          }
        }
      }
    }
}

pub spec fn Index.is_collision(
  self,
  spelling: Int,
  entries: [Int],
  differing: [List<Bool>],
) -> Bool {
  require @is_valid()

  0 <= spelling < @is_blank.size and @are_bearers(entries, spelling) and any a in entries {
    any b in entries { @clash(a, b, differing) }
  }
}

// These are all the entries of one subject, in order, and they aren't all written alike.
pub spec fn Index.is_inconsistent(self, group: [Int]) -> Bool {
  require @is_valid()

  group.size > 0
    and is_rising(group)
    and (every at in group { 0 <= at < @names.size })
    and (every at in 0..@names.size { group.has(at) == @writes(at, @subjects[@names[group[0]]]) })
    and any a in group {
      any b in group { @written[a] != @written[b] }
    }
}

// These are all the entries that have the spelling, in order.
pub spec fn Index.are_bearers(self, entries: [Int], spelling: Int) -> Bool {
  require @is_valid()

  is_rising(entries)
    and (every at in entries { @bears(at, spelling) })
    and every at in 0..@names.size {
      if @bears(at, spelling) { entries.has(at) }
    }
}

// The two entries have different subjects, and their names are in this table of those that differ.
pub spec fn Index.clash(self, a: Int, b: Int, differing: [List<Bool>]) -> Bool {
  require @is_valid()

  0 <= a < @names.size
    and 0 <= b < @names.size
    and @subjects[@names[a]] != @subjects[@names[b]]
    and differing.get(@names[a]) is some(row)
    and row.get(@names[b]) == true
}

pub spec fn is_symmetric(table: [List<Bool>], size: Int) -> Bool {
  table.size == size and (every row in table { row.size == size }) and every a in 0..size {
    every b in 0..size { table[a][b] == table[b][a] }
  }
}
