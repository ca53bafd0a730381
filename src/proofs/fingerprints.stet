// Shows that a fingerprint depends only on a name's letters, however it's worked out.

part of identity

proof fn same_letters_share_a_fingerprint(a: [Sound], b: [Sound]) {
  require a.size == b.size, every at in 0..a.size { letter_of(a[at]) == letter_of(b[at]) }
  claim fingerprint_of(a) == fingerprint_of(b)

  if a.size > 0 {
    same_letters_share_a_fingerprint(a[..a.size - 1], b[..b.size - 1])
  }
}

// These are the letters of Abu, Abi or Aba, whose last alif has no sound of its own.
spec fn has_letters_of_abu(word: [Sound]) -> Bool {
  2 <= word.size <= 3
    and letter_of(word[0]) == symbols.alif
    and letter_of(word[1]) == ba
    and (word.size == 2 or letter_of(word[2]) == symbols.waw or letter_of(word[2]) == symbols.ya)
}

proof fn abu_counts_as_its_ba(name: [Sound], start: Int, end: Int) {
  require 0 <= start <= end <= name.size, has_letters_of_abu(name[start..end])
  claim fingerprint_of(name[..end]) == add_to_fingerprint(fingerprint_of(name[..start]), ba)

  prove fingerprint_of(name[..start + 1]) == fingerprint_of(name[..start])
  prove fingerprint_of(name[..start + 2]) == add_to_fingerprint(fingerprint_of(name[..start]), ba)
}

spec fn has_letters_of_ibn(word: [Sound]) -> Bool {
  (word.size == 2 or (word.size == 3 and letter_of(word[0]) == symbols.alif))
    and letter_of(word[word.size - 2]) == ba
    and letter_of(word[word.size - 1]) == nun
}

proof fn ibn_counts_without_its_alif(name: [Sound], start: Int, end: Int) {
  require 0 <= start <= end <= name.size, has_letters_of_ibn(name[start..end])
  claim fingerprint_of(name[..end])
    == add_to_fingerprint(add_to_fingerprint(fingerprint_of(name[..start]), ba), nun)

  prove fingerprint_of(name[..end - 2]) == fingerprint_of(name[..start])
}

// A sound's low byte has this letter, with or without its hamza.
spec fn is_letter_of(low: u8, letter: u8) -> Bool {
  without_hamza(low & 63) == without_hamza(letter & 63)
}

proof fn row_extends_fingerprint(
  name: [u8],
  done: Int,
  before: [Sound],
  row: [Sound],
  kept: u64,
  count: Int,
) {
  require 0 <= 2 * done <= name.size, name.size % 2 == 0, row.size == width, 0 <= count <= width
  require fingerprint_of(before) == fingerprint_in(name, done)
  require every k in 0..width {
    at = 2 * (done + k)
    has_sound = at < name.size and name[at + 1] != shadda
    if ((kept >> k) & 1) == 1 { has_sound } else { not has_sound or name[at] == symbols.alif }
  }

  require every k in 0..min(width, name.size / 2 - done) {
    is_letter_of(u8(row[k] & letter_bits), name[2 * (done + k)])
  }

  decreases count
  claim fingerprint_of(before + packing.chosen(row, kept, count))
    == fingerprint_in(name, min(done + count, name.size / 2))

  if count > 0 {
    row_extends_fingerprint(name, done, before, row, kept, count - 1)
  }
}
