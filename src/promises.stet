// What a report promises, in terms of the index's texts. These are the words of `check`'s claims.

part of index

// How an entry is written, and its right spelling unless it was flagged. Both are normalized.
// `listed` is the right spelling as it's listed, if it's a person's own.
pub spec data Pair { written: List<u8>, right: List<u8>?, listed: List<u8>? }

spec fn listed_spelling(answer: Answer) -> List<u8>? {
  if answer is :preferred(text) { text } else { none }
}

spec fn right_form(answer: Answer) -> List<u8>? {
  if answer.spelling() is some(text) { normal_form(text) } else { none }
}

// A written spelling loses the commas and hyphens at its ends, then its note, and then those again.
// It loses no more once it's right.
spec fn compared_text(written: Str, answer: Answer) -> Str {
  opaque

  if right_form(answer) == normal_form(written) { return written }
  trimmed = trim_latin(written)
  if right_form(answer) == normal_form(trimmed) { return trimmed }
  unnoted = without_note(trimmed)
  if right_form(answer) == normal_form(unnoted) { unnoted } else { trim_latin(unnoted) }
}

spec fn pair_of(entry: Entry, answer: Answer) -> Pair {
  Pair {
    written: normal_form(compared_text(entry.written, answer)),
    right: right_form(answer),
    listed: listed_spelling(answer),
  }
}

pub spec fn pairs_in(spelled: Spellings, entries: [Entry]) -> [Pair] {
  range_list(0, entries.size).map(at => pair_of(entries[at], answer_at(spelled, at)))
}

spec fn are_positions(positions: [Int], count: Int) -> Bool {
  is_rising(positions) and every at in positions { 0 <= at < count }
}

pub spec fn lists_mistakes(differing: [Int], unchecked: [Int], pairs: [Pair]) -> Bool {
  are_positions(differing, pairs.size)
    and are_positions(unchecked, pairs.size)
    and every at, pair in pairs {
      // An entry goes unmentioned exactly when it's written the right way.
      (differing.has(at) or unchecked.has(at)) == (pair.right != pair.written)
        // A translator is never told that an entry is wrong when nobody knows what's right.
        and unchecked.has(at) == (pair.right is none)
        and not (differing.has(at) and unchecked.has(at))
    }
}

spec fn are_two_ways(a: [u8], b: [u8]) -> Bool {
  a != b and not is_blank_form(a) and not is_blank_form(b)
}

// `about` has each entry's subject.
spec fn lists_inconsistencies(groups: [List<Int>], pairs: [Pair], about: [Subject]) -> Bool {
  about.size == pairs.size
    and (every group in groups { is_inconsistency(group, pairs, about) })
    and every a in 0..pairs.size {
      every b in 0..pairs.size {
        if about[a].key() == about[b].key() and are_two_ways(pairs[a].written, pairs[b].written) {
          any group in groups { group.has(a) and group.has(b) }
        }
      }
    }
}

// These are all of one subject's entries that aren't blank, and they aren't all written alike.
spec fn is_inconsistency(group: [Int], pairs: [Pair], about: [Subject]) -> Bool {
  about.size == pairs.size
    and group.size > 0
    and are_positions(group, pairs.size)
    and (every at, pair in pairs {
      group.has(at)
        == (about[at].key() == about[group[0]].key() and not is_blank_form(pair.written))
    })
    and any a in group {
      any b in group { pairs[a].written != pairs[b].written }
    }
}

// The entry has this spelling, by right or as it's written.
spec fn Pair.bears(self, spelling: [u8]) -> Bool {
  @right == spelling or (@written == spelling and not is_blank_form(spelling))
}

spec fn are_different(a: Subject, b: Subject) -> Bool {
  a.key() != b.key() and subjects.differ(a, b)
}

// The spelling is reported if these two entries both have it.
spec fn tells_of(collisions: [Collision], spelling: [u8]?, a: Pair, b: Pair) -> Bool {
  if spelling is some(text) and a.bears(text) and b.bears(text) {
    any found in collisions { found.spelling.bytes == text }
  }
}

spec fn lists_collisions(collisions: [Collision], pairs: [Pair], about: [Subject]) -> Bool {
  about.size == pairs.size
    and (every found in collisions {
      has_all_bearers(found, pairs) and any a in found.entries {
        any b in found.entries { are_different(about[a], about[b]) }
      }
    })
    and every a in 0..pairs.size {
      every b in 0..pairs.size {
        if are_different(about[a], about[b]) {
          tells_of(collisions, pairs[a].right, pairs[a], pairs[b])
            and tells_of(collisions, pairs[a].written, pairs[a], pairs[b])
        }
      }
    }
}

spec fn has_all_bearers(found: Collision, pairs: [Pair]) -> Bool {
  are_positions(found.entries, pairs.size)
    and every at, pair in pairs { found.entries.has(at) == pair.bears(found.spelling.bytes) }
}

// The last three don't depend on how the Arabic is read, or on what makes two names the same.

// A blank id is no id.
spec fn Entry.id(self) -> Str? {
  if @person is some(id) and id.is_blank() { none } else { @person }
}

// Two entries are never written in two ways unreported, if they have the very same Arabic but for
// what's set aside and the same id or none, or if they have one id and don't get different listed
// spellings.
pub spec fn lists_repeats_written_otherwise(
  groups: [List<Int>],
  entries: [Entry],
  pairs: [Pair],
) -> Bool {
  pairs.size == entries.size and every a in 0..entries.size {
    every b in 0..entries.size {
      if entries[a].id() == entries[b].id()
          and (trimmed_name(entries[a].arabic) == trimmed_name(entries[b].arabic)
            or (entries[a].id() is not none and pairs[a].listed == pairs[b].listed))
          and are_two_ways(pairs[a].written, pairs[b].written) {
        any group in groups { group.has(a) and group.has(b) }
      }
    }
  }
}

// Entries with ids are never compared if they get different listed spellings.
pub spec fn keeps_forms_apart(groups: [List<Int>], entries: [Entry], pairs: [Pair]) -> Bool {
  pairs.size == entries.size and every group in groups {
    are_positions(group, entries.size) and every a in group {
      every b in group {
        entries[a].id() is none or entries[b].id() is none or pairs[a].listed == pairs[b].listed
      }
    }
  }
}

// Two people with different ids never share a spelling unreported.
pub spec fn lists_ids_that_collide(
  collisions: [Collision],
  entries: [Entry],
  pairs: [Pair],
) -> Bool {
  pairs.size == entries.size
    and (every found in collisions { has_all_bearers(found, pairs) })
    and every a in 0..entries.size {
      every b in 0..entries.size {
        if entries[a].id() is some(first) and entries[b].id() is some(second) and first != second {
          tells_of(collisions, pairs[a].right, pairs[a], pairs[b])
            and tells_of(collisions, pairs[a].written, pairs[a], pairs[b])
        }
      }
    }
}
