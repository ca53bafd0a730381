// Shows that a subject's hash depends only on its key.

part of subjects

spec fn subject_in(details: [Details], sounds: [Sound], starts: [Size], at: Int) -> Subject {
  require 0 <= at < details.size,
    starts.size == details.size + 1,
    starts[at] <= starts[at + 1] <= sounds.size <= Size.max_items()

  Subject {
    person: details[at].person,
    spelling: details[at].spelling,
    name: sounds[starts[at]..starts[at + 1]],
    unreadable_text: details[at].unreadable_text,
  }
}

pub spec fn hash_of(key: Key) -> u64 {
  match key {
    :person(id) => hash_of_person(id, none)
    :listed(id, spelling) => hash_of_person(id, spelling[..])
    :unreadable(arabic) => hashing.hash<arabic_span>(arabic)
    :name(keys) => hash_of_rows(keys, keys.size.ceil_div(width))
  }
}

spec fn hash_of_rows(keys: [Sound], rows: Int) -> u64 {
  if rows <= 0 { return 0 }
  hashing.scrambled(hash_of_rows(keys, rows - 1) +% sum_of_row(keys, (rows - 1) * width, width))
}

spec fn sum_of_row(keys: [Sound], start: Int, count: Int) -> u32 {
  if not (0 < count <= width) { return 0 }
  sum_of_row(keys, start, count - 1)
    +% if keys.get(start + count - 1) is some(key) { u32(key) *% weights[count - 1] } else { 0 }
}
