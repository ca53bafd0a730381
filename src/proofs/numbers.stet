// Shows that what's found by comparing numbers is what comparing the texts would find.

part of index

// Each part is full but the last, and they have `count` names in all.
spec fn are_parts(parts: [Studied], count: Int) -> Bool {
  count >= 0 and parts.size == count.ceil_div(part_size) and every at in 0..parts.size {
    parts[at].entries.size == min(count - at * part_size, part_size)
  }
}

spec fn are_studied(parts: [Studied], entries: [Entry], firsts: [Int]) -> Bool {
  are_parts(parts, firsts.size) and every name in 0..firsts.size {
    0 <= firsts[name] < entries.size
      and parts[name / part_size].entries[name % part_size] == entries[firsts[name]]
  }
}

spec fn has_name(parts: [Studied], name: Int) -> Bool {
  0 <= name
    and name / part_size < parts.size
    and name % part_size < parts[name / part_size].entries.size
}

spec fn answer_for(parts: [Studied], name: Int) -> Answer {
  if has_name(parts, name) {
    parts[name / part_size].outcomes.answer(name % part_size)
  } else {
    :pending
  }
}

spec fn subject_for(parts: [Studied], name: Int) -> Subject {
  if not has_name(parts, name) {
    return Subject { person: none, spelling: none, name: [], unreadable_text: "" }
  }

  parts[name / part_size].subjects.subject(name % part_size)
}

// `names` has the number of each entry's name.
spec fn pairs_for(entries: [Entry], parts: [Studied], names: [Int]) -> [Pair] {
  require names.size == entries.size

  range_list(0, entries.size).map(at => pair_of(entries[at], answer_for(parts, names[at])))
}

spec fn subjects_for(parts: [Studied], names: [Int]) -> [Subject] {
  names.map(name => subject_for(parts, name))
}

spec fn table_of_differences(parts: [Studied], count: Int) -> [List<Bool>] {
  opaque

  require count >= 0
  claim findings.is_symmetric(result, count)
  claim every a in 0..count {
    every b in 0..count {
      result[a][b] == subjects.differ(subject_for(parts, a), subject_for(parts, b))
    }
  }

  prove every a in 0..count {
    every b in 0..count {
      subjects.differ(subject_for(parts, a), subject_for(parts, b))
        == subjects.differ(subject_for(parts, b), subject_for(parts, a))
    }
  } by {
    subjects.differing_is_mutual(subject_for(parts, a), subject_for(parts, b))
  }

  range_list(0, count).map(
    a => range_list(0, count)
      .map(b => subjects.differ(subject_for(parts, a), subject_for(parts, b)))
  )
}

// Each correction is right, and none is missing among the first `done` names.
spec fn are_corrections(
  corrections: [Correction],
  parts: [Studied],
  count: Int,
  done: Int,
) -> Bool {
  (every each in corrections {
    0 <= each.name < count and answer_for(parts, each.name).spelling() == each.right.bytes
  })
    and every name in 0..done {
      if has_name(parts, name) and parts[name / part_size].corrected.has(name % part_size) {
        any each in corrections { each.name == name }
      }
    }
}

// `forms` has the spelling that each number stands for.
spec fn stands_for(number: Int, forms: [List<u8>], form: List<u8>?) -> Bool {
  if form is some(text) {
    0 <= number < forms.size and forms[number] == text
  } else {
    number == unknown
  }
}

spec fn has_spellings(index: Index, forms: [List<u8>], pairs: [Pair]) -> Bool {
  index.is_valid()
    and forms.size == index.is_blank.size
    and pairs.size == index.names.size
    and (every a in 0..forms.size {
      every b in 0..forms.size { a == b or forms[a] != forms[b] }
    })
    and (every n in 0..forms.size { index.is_blank[n] == is_blank_form(forms[n]) })
    and every at in 0..pairs.size {
      forms[index.written[at]] == pairs[at].written
        and stands_for(index.rights[index.names[at]], forms, pairs[at].right)
    }
}

spec fn has_subjects(index: Index, different: [List<Bool>], about: [Subject]) -> Bool {
  index.is_valid() and about.size == index.names.size and every a in 0..about.size {
    every b in 0..about.size {
      (index.subjects[index.names[a]] == index.subjects[index.names[b]])
          == (about[a].key() == about[b].key())
        and index.clash(a, b, different) == are_different(about[a], about[b])
    }
  }
}

proof fn mistakes_are_of_texts(
  index: Index,
  forms: [List<u8>],
  pairs: [Pair],
  differing: [Int],
  unchecked: [Int],
) {
  require has_spellings(index, forms, pairs)
  require are_positions(differing, pairs.size), are_positions(unchecked, pairs.size)
  require every at in 0..pairs.size {
    right = index.rights[index.names[at]]
    unchecked.has(at) == (right == unknown)
      and differing.has(at) == (right != unknown and right != index.written[at])
  }

  claim lists_mistakes(differing, unchecked, pairs)
}

proof fn inconsistencies_are_of_texts(
  index: Index,
  forms: [List<u8>],
  different: [List<Bool>],
  pairs: [Pair],
  about: [Subject],
  groups: [List<Int>],
) {
  require has_spellings(index, forms, pairs), has_subjects(index, different, about)
  require index.has_inconsistencies(groups)
  claim lists_inconsistencies(groups, pairs, about)
}

proof fn collisions_are_of_texts(
  index: Index,
  forms: [List<u8>],
  different: [List<Bool>],
  pairs: [Pair],
  about: [Subject],
  numbered: [(Int, List<Int>)],
  collisions: [Collision],
) {
  require has_spellings(index, forms, pairs), has_subjects(index, different, about)
  require index.has_collisions(numbered, different), collisions.size == numbered.size
  require every k in 0..numbered.size {
    collisions[k].spelling.bytes == forms[numbered[k].0] and collisions[k].entries == numbered[k].1
  }

  claim lists_collisions(collisions, pairs, about)

  prove every n in 0..forms.size {
    every a in 0..pairs.size {
      every b in 0..pairs.size {
        if are_different(about[a], about[b]) { tells_of(collisions, forms[n], pairs[a], pairs[b]) }
      }
    }
  }
}

// If the entry has an id, its subject has that id and this listed spelling.
spec fn follows_id(subject: Subject, entry: Entry, listed: List<u8>?) -> Bool {
  entry.id() is none
    or (subject.person == entry.id()
      and if subject.spelling is some(text) { listed == text.bytes } else { listed is none })
}

proof fn nothing_plain_is_missed(
  groups: [List<Int>],
  collisions: [Collision],
  entries: [Entry],
  pairs: [Pair],
  about: [Subject],
) {
  require lists_inconsistencies(groups, pairs, about),
    lists_collisions(collisions, pairs, about),
    pairs.size == entries.size
  require every at, entry in entries { follows_id(about[at], entry, pairs[at].listed) }

  require every a in 0..entries.size {
    every b in 0..entries.size {
      if entries[a].name() == entries[b].name() { about[a] == about[b] }
    }
  }

  claim lists_repeats_written_otherwise(groups, entries, pairs)
  claim keeps_forms_apart(groups, entries, pairs)
  claim lists_ids_that_collide(collisions, entries, pairs)
}
