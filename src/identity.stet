// Decides whether two pieces of Arabic are the same name, though they may be marked differently.

part proofs/fingerprints

import masks
import ./decoder { Decoded, Extent }
import ./packing
import ./rows { low_bits }
import ./symbols { is_letter, missing, shadda }

// A letter or a separator, and the ways that it might be pronounced: single or doubled, with any of
// a set of vowels. The letter is in the low six bits, and bit 8 + n stands for vowel n.
pub type Sound = u16

const letter_bits: Sound = 63
const single: u8 = 64
const doubled: u8 = 128
const any_vowel: u8 = 15

// A word's last alif has no sound of its own, and the letter before says whether there is one. With
// a tanwin it has both bits, since that alif may belong to the name, as in Ridan, or only to the
// case ending, as in Hasanan.
const with_alif: u8 = 16
const without_alif: u8 = 32

// This is set if the letter has a shadda, even where doubling tells no names apart.
const with_shadda: u8 = 64

// This is set beside the vowels if none was written. A bare waw after a damma, for instance, may
// just have lost its vowel.
const unwritten: u8 = 128

const doubling_bits: Sound = u16(single | doubled)
const vowel_bits: Sound = u16(any_vowel) << 8
const alif_bits: Sound = u16(with_alif | without_alif) << 8
const unwritten_bit: Sound = u16(unwritten) << 8

// What's left of a name when whatever doesn't tell two people apart is set aside. It's empty if the
// name is unreadable.
pub type Identity = List<Sound>

// How many sounds are worked on at once. Most names have fewer.
pub const width = 32

const alif_hamza = symbols.named("alif_hamza") else panic("alif_hamza is in the table")
const alif_hamza_below = symbols.named("alif_hamza_below") else panic("it's in the table")
const ba = symbols.named("ba") else panic("ba is in the table")
const ayn = symbols.named("ayn") else panic("ayn is in the table")
const mim = symbols.named("mim") else panic("mim is in the table")
const nun = symbols.named("nun") else panic("nun is in the table")
const ra = symbols.named("ra") else panic("ra is in the table")
const amr: [u8; 4] = [ayn, mim, ra, symbols.waw]

pub simd fn identity_of(decoded: Decoded, name: Extent) -> Identity {
  claim fingerprint_of(result) == fingerprint_in(decoded.symbols_of(name), name.size)

  var sounds = Identity.filled(name.size + width, 0)
  size = write_identity(decoded, name, edit sounds, 0)
  sounds.truncate(size)
  sounds
}

pub fn identity_of_text(arabic: Str) -> Identity {
  decoded = decoder.decode(1, _ => arabic)
  identity_of(decoded, decoded.names[0])
}

// Writes a name's sounds from `start` on, and returns where they end. It needs room for `width`
// more.
pub inline fn write_identity(
  decoded: Decoded,
  name: Extent,
  edit sounds: [Sound],
  start: Size,
) -> Size {
  claim start <= result and (result <= sounds.size or result == start)
  claim if start <= sounds.size {
    fingerprint_of(sounds[start..result]) == fingerprint_in(decoded.symbols_of(name), name.size)
  }

  var end = start, may_have_amr = false
  for done in 0..name.size by width {
    invariant if start <= sounds.size {
      fingerprint_of(sounds[start..end])
        == fingerprint_in(decoded.symbols_of(name), min(done, name.size))
    }

    at = name.start + done
    letters = decoded.letters[at - 4..at + width + 3]
    marks = decoded.marks[at - 1..at + width + 2]
    written = decoded.written[at..at + width]

    var lows = [u8(0); width], highs = [u8(0); width], row = [u16(0); width]
    for k in 0..width {
      invariant every i in 0..k { is_letter_of(lows[i], letters[4 + i]) }

      (low, high) = sound_at(offset => letters[4 + k + offset], offset => marks[1 + k + offset])
      lows[k] = low
      highs[k] = if written[k] == missing { high | unwritten } else { high }
    }

    for k in 0..width { row[k] = u16(lows[k]) | (u16(highs[k]) << 8) }
    in_name = u32.wrap(low_bits(name.size - done))
    kept = in_name & masks.bitmask_x32(k => {
      before = if marks[k] == shadda { letters[2 + k] } else { letters[3 + k] }
      (marks[k + 1] != shadda) & (not is_last_alif(before, letters[4 + k], letters[5 + k]))
    })

    like_amr = masks.bitmask_x32(k => may_be_mim_of_amr(offset => letters[4 + k + offset]))
    may_have_amr |= (like_amr & in_name) != 0

    prove every k in 0..width { u8(row[k] & letter_bits) == lows[k] & 63 }

    spec before = if end <= sounds.size { sounds[start..end] } else { [] }
    end = packing.append_wide(row, kept, edit sounds, end)
    proof row_extends_fingerprint(decoded.symbols_of(name), done, before, row, kept, width)
  }

  if may_have_amr { ignore_ending_of_amr(edit sounds[start..end]) }
  end
}

// This allows for a doubled mim or ra, and has no branches, so that it runs in vectors.
inline fn may_be_mim_of_amr(near: fn(Int) -> u8) -> Bool {
  (near(-1) == ayn) & (near(0) == mim) & ((near(2) == symbols.waw) | (near(2) == ra))
}

// The waw of Amr is silent, so its case ending is the mark on its ra.
fn ignore_ending_of_amr(edit name: [Sound]) {
  claim fingerprint_of(name) == fingerprint_of(old name)

  for at in 0..name.size - 3 {
    // A fingerprint only depends on the letters.
    invariant every i in 0..name.size { letter_of(name[i]) == letter_of((old name)[i]) }

    is_amr = is_word(name, at, amr.size)
      and (every k, letter in amr { letter_of(name[at + k]) == letter })
      and ((name[at + 3] >> 8) & with_alif) == 0
    if is_amr { name[at + 2] |= doubling_bits | vowel_bits }
  }

  proof same_letters_share_a_fingerprint(name, old name)
}

pub inline fn letter_of(sound: Sound) -> u8 { u8(sound & letter_bits) }

// Returns whether the name has `size` sounds from `start` on, with no letter on either side.
inline fn is_word(name: [Sound], start: Size, size: Size) -> Bool {
  end = start + size
  end <= name.size
    and (start == 0 or not is_letter(letter_of(name[start - 1])))
    and (end == name.size or not is_letter(letter_of(name[end])))
}

// A tanwin counts as its short vowel, and a dagger alif as a fatha.
const vowels_by_mark: [u8; 16] = [1, 2, 4, 8, 1, 2, 4, 1, 0, any_vowel, any_vowel, 0, 0, 0, 0, 0]

// Returns a sound's two bytes. `near(0)` is its letter, and `near(-1)` is the one before. `marks`
// has their marks.
//
// This has no branches, so that it runs in vectors.
inline fn sound_at(near: fn(Int) -> u8, marks: fn(Int) -> u8) -> (u8, u8) {
  claim is_letter_of(result.0, near(0))

  (letter, mark, is_doubled) = (near(0), marks(0), marks(-1) == shadda)

  // A hamza is written below its alif exactly when its vowel is a kasra.
  kasra: u8 = 1 << symbols.kasra
  var vowels = vowels_by_mark[mark & 15]
  vowels = if (mark == missing) & (letter == alif_hamza_below) { kasra } else { vowels }
  vowels = if (mark == missing) & (letter == alif_hamza) { any_vowel ^ kasra } else { vowels }

  // Doubling means nothing at the start of a word or after the article, and whoever leaves out a
  // vowel leaves out the shadda too.
  before = if is_doubled { near(-2) } else { near(-1) }
  two_before = if is_doubled { near(-3) } else { near(-2) }
  three_before = if is_doubled { near(-4) } else { near(-3) }
  follows_article = (before == symbols.lam)
    & (without_hamza(two_before) == symbols.alif)
    & (not is_letter(three_before))
  absorbs_article = follows_article & (two_before == symbols.alif) & symbols.is_sun_letter(letter)
  may_be_either = (not is_letter(before)) | absorbs_article | ((mark == missing) & (not is_doubled))

  // A word's last mark is a case ending, which depends on the sentence and not on the person.
  is_free = (not is_letter(letter)) | (not is_letter(near(1)))
  as_written = if is_doubled { doubled } else { single }
  doubling = if is_free | may_be_either { single | doubled } else { as_written }

  // Writers often leave the hamza off a word's first alif, and off one after the article.
  plain_letter = if (not is_letter(before)) | follows_article {
    without_hamza(letter)
  } else {
    letter
  }

  extras = alif_after(near, marks) | if is_doubled { with_shadda } else { 0 }
  (plain_letter | doubling, (if is_free { any_vowel } else { vowels }) | extras)
}

inline fn is_last_alif(before: u8, letter: u8, after: u8) -> Bool {
  is_letter(before) & (letter == symbols.alif) & (not is_letter(after))
}

// Typists put a tanwin on the alif as often as before it, and may double that alif by mistake.
inline fn alif_after(near: fn(Int) -> u8, marks: fn(Int) -> u8) -> u8 {
  has_shadda = marks(1) == shadda
  has_alif = is_last_alif(near(0), near(1), if has_shadda { near(3) } else { near(2) })
  alif_mark = if has_shadda { marks(2) } else { marks(1) }
  has_tanwin = (marks(0) == symbols.fathatan) | (alif_mark == symbols.fathatan)
  (if has_alif { with_alif } else { 0 })
    | if (not has_alif) | has_tanwin { without_alif } else { 0 }
}

inline fn without_hamza(letter: u8) -> u8 {
  if (letter == alif_hamza) | (letter == alif_hamza_below) { symbols.alif } else { letter }
}

// This trusts only the marks that are written.
inline fn conceivable(sound: Sound) -> Sound {
  if (sound & unwritten_bit) != 0 { sound | vowel_bits | u16(doubled) } else { sound }
}

inline fn may_sound_alike(a: Sound, b: Sound) -> Bool {
  shared = conceivable(a) & conceivable(b)
  (((a ^ b) & letter_bits) == 0)
    & ((shared & doubling_bits) != 0)
    & ((shared & vowel_bits) != 0)
    & ((shared & alif_bits) != 0)
}

// Returns whether some way of pronouncing one name is a way of pronouncing the other.
pub fn may_be_same(a: [Sound], b: [Sound]) -> Bool {
  claim result
    == (a.size == b.size and every at in 0..a.size {
      may_sound_alike(b[at], a[at]) and may_sound_alike(a[at], b[at])
    })

  claim if result { fingerprint_of(a) == fingerprint_of(b) } by {
    same_letters_share_a_fingerprint(a, b)
  }

  a.size == b.size and every at in 0..a.size { may_sound_alike(a[at], b[at]) }
}

// Returns whether every way of pronouncing `name` is a way of pronouncing `listed`.
pub fn covers(listed: [Sound], name: [Sound]) -> Bool {
  may_be_same(listed, name)
    and every at in 0..name.size { (name[at] & ~listed[at] & (doubling_bits | vowel_bits)) == 0 }
}

// Abu has its case ending in a letter: it's Abi or Aba in the other cases.
const cases_of_abu: List<Identity> = ["أَبُو", "أَبِي", "أَبَا"].map(word => identity_of_text(word))

// Returns the size of the word that starts here, if its marks allow it to be a case of Abu.
inline fn abu_at(name: [Sound], start: Size) -> Size? {
  claim if result is some(size) {
    start + size <= name.size and has_letters_of_abu(name[start..start + size])
  }

  if letter_of(try name.get(start + 1)) != ba { return none }

  for abu in cases_of_abu {
    if is_word(name, start, abu.size) and may_be_same(abu, name[start..start + abu.size]) {
      return abu.size
    }
  }

  none
}

// Does the same for Ibn, with or without its alif, and with any marks but a shadda.
inline fn ibn_at(name: [Sound], start: Size) -> Size? {
  claim if result is some(size) {
    start + size <= name.size and has_letters_of_ibn(name[start..start + size])
  }

  size = if letter_of(try name.get(start)) == symbols.alif { 3 } else { 2 }
  if not is_word(name, start, size) { return none }

  word = name[start..start + size]
  is_ibn = letter_of(word[size - 2]) == ba
    and letter_of(word[size - 1]) == nun
    and ((word[size - 1] >> 8) & without_alif) != 0
    and word.all(sound => ((sound >> 8) & with_shadda) == 0)
  if is_ibn { size } else { none }
}

// Returns whether the names may be the same, but for the words that say whose father or son someone
// is. The three cases of Abu are taken for one word, and so are the ways of typing Ibn.
pub fn may_be_same_but_for_kin(a: [Sound], b: [Sound]) -> Bool {
  claim if result { fingerprint_of(a) == fingerprint_of(b) }

  var in_a: Size = 0, in_b: Size = 0
  while in_a < a.size and in_b < b.size {
    invariant in_a <= a.size and in_b <= b.size
    invariant fingerprint_of(a[..in_a]) == fingerprint_of(b[..in_b])
    decreases a.size - in_a

    if abu_at(a, in_a) is some(size_in_a) and abu_at(b, in_b) is some(size_in_b) {
      proof abu_counts_as_its_ba(a, in_a, in_a + size_in_a)
      proof abu_counts_as_its_ba(b, in_b, in_b + size_in_b)
      in_a += size_in_a
      in_b += size_in_b
    } else if ibn_at(a, in_a) is some(size_in_a) and ibn_at(b, in_b) is some(size_in_b) {
      proof ibn_counts_without_its_alif(a, in_a, in_a + size_in_a)
      proof ibn_counts_without_its_alif(b, in_b, in_b + size_in_b)
      in_a += size_in_a
      in_b += size_in_b
    } else if may_sound_alike(a[in_a], b[in_b]) {
      in_a += 1
      in_b += 1
    } else {
      return false
    }
  }

  in_a == a.size and in_b == b.size
}

// Two sounds have the same key if they have just the same ways of being pronounced, and an alif
// follows both or neither.
pub inline fn key_of(sound: Sound) -> Sound {
  sound & ~(u16(unwritten | without_alif | with_shadda) << 8)
}

// Names that may be the same, even but for an Abu or an Ibn, have the same fingerprint.
pub fn fingerprint(name: [Sound]) -> u32 {
  claim result == fingerprint_of(name)

  var hash: u32 = 0
  for sound in name { hash = add_to_fingerprint(hash, u8(sound & letter_bits)) }

  hash
}

pub spec fn fingerprint_of(name: [Sound]) -> u32 {
  last = name.last() else return 0
  add_to_fingerprint(fingerprint_of(name[..name.size - 1]), u8(last & letter_bits))
}

// The same, from the first `count` letters of a name's symbols.
pub spec fn fingerprint_in(name: [u8], count: Int) -> u32 {
  if count <= 0 { return 0 }
  hash = fingerprint_in(name, count - 1)
  if symbols.symbol_in(name, 2 * count - 1) == shadda {
    hash
  } else {
    add_to_fingerprint(hash, symbols.symbol_in(name, 2 * count - 2) & 63)
  }
}

// An alif may come and go, and so may its hamza. So may a waw or a ya after a ba, as in Abu. No
// name has an `end` in it, but the lanes are padded with them.
inline fn is_in_fingerprint(letter: u8, follows_ba: Bool) -> Bool {
  may_end_abu = follows_ba & ((letter == symbols.waw) | (letter == symbols.ya))
  (without_hamza(letter) != symbols.alif) & (not may_end_abu) & (letter != symbols.end)
}

// A fingerprint is odd if the last letter that counted is a ba.
inline fn add_to_fingerprint(hash: u32, letter: u8) -> u32 {
  added = (hash & ~1) *% 67 +% 2 *% u32(letter) +% u32(letter == ba)
  if is_in_fingerprint(letter, (hash & 1) == 1) { added } else { hash }
}

// Works out the low half of a fingerprint. It has no branches, so that it runs in vector lanes.
pub inline fn add_to_short_fingerprint(hash: u16, letter: u8, mark: u8) -> u16 {
  claim every whole: u32 {
    if u16.wrap(whole) == hash {
      result
        == u16.wrap(if mark == shadda { whole } else { add_to_fingerprint(whole, letter & 63) })
    }
  }

  counts = is_in_fingerprint(letter & 63, (hash & 1) == 1) & (mark != shadda)
  added = (hash & ~1) *% 67 +% 2 *% u16(letter & 63) +% u16((letter & 63) == ba)
  if counts { added } else { hash }
}
