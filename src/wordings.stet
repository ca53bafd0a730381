// Numbers Latin spellings, so that the rest of a check only has to compare numbers.

import masks
import parallel
import unicode
import ./hashing { latin_span }
import ./repeats { Numbering }

// How many different texts a core inspects at a time.
const chunk_size = 512

// Two texts have the same number if they're the same once they're normalized, since ā may be typed
// as one character or as two.
pub data Wordings {
  numbers: List<Int>,
  // For each number, the position of the first text that has it, and whether that's blank.
  firsts: List<Int>,
  is_blank: List<Bool>,
}

pub inline fn number(
  count: Size,
  texts: ProofOnly<List<Str>>,
  text_at: pure fn(Int) -> Str,
) -> Wordings {
  proved require texts.size == count and every at in 0..count { text_at(at) == texts[at] }

  Numbering { numbers, firsts } = number_as_typed(count, texts, text_at)
  chunks = parallel.map(firsts.chunks(chunk_size).list(), positions => {
    distinct = positions.map(at => text_at(at))
    (distinct.map(text => text.is_blank()), normal_forms(distinct))
  })

  var is_blank = List<Bool>()
  for (blanks, _) in chunks { is_blank.extend(blanks) }
  if chunks.all(chunk => chunk.1.is_empty()) { return Wordings { numbers, firsts, is_blank } }

  normal_texts = List.filled_by(firsts.size, at => {
    (_, forms) = chunks[at / chunk_size]
    if forms.is_empty() { text_at(firsts[at]) } else { forms[at % chunk_size][..] }
  })

  normal = number_as_typed(firsts.size, proof_only(normal_texts), at => normal_texts[at])
  Wordings {
    numbers: numbers.map(typed => normal.numbers[typed]),
    firsts: normal.firsts.map(typed => firsts[typed]),
    is_blank: normal.firsts.map(typed => is_blank[typed]),
  }
}

inline fn number_as_typed(
  count: Size,
  texts: ProofOnly<List<Str>>,
  text_at: pure fn(Int) -> Str,
) -> Numbering {
  proved require texts.size == count and every at in 0..count { text_at(at) == texts[at] }
  claim repeats.is_numbering(result.numbers, result.firsts, texts)

  repeats.number(
    count,
    texts,
    at => hashing.prefetch(text_at(at)),
    at => hashing.hash<latin_span>(text_at(at)),
    (a, b) => hashing.are_equal<latin_span>(text_at(a), text_at(b)),
  )
}

// Returns the texts normalized, or an empty list if that would change none of them.
fn normal_forms(texts: [Str]) -> List<Text> {
  if are_plainly_normal(texts) { return [] }
  texts.map(text => if are_plainly_normal([text]) { copy text } else { unicode.nfc(text) })
}

// Returns true if the texts only have characters that normalizing never touches: those below
// U+0300, the Latin letters from U+1E00 to U+1EFF, and the punctuation from U+2002 to U+203F.
simd fn are_plainly_normal(texts: [Str]) -> Bool {
  var bytes = List.filled(texts.sum(text => text.size) + 65, u8(0)), end: Size = 1
  for text in texts {
    hashing.copy_short<latin_span>(text, edit bytes[end..end + text.size])
    end += text.size
  }

  var others: u64 = 0
  for at in 1..end by 64 {
    window = bytes[at - 1..at + 64]
    others |= masks.bitmask_x64(k => leaves_plain_ranges(window[k], window[k + 1]))
  }

  others == 0
}

inline fn leaves_plain_ranges(before: u8, byte: u8) -> Bool {
  ((byte >= 0xcc) & (byte != 0xe1) & (byte != 0xe2))
    | ((before == 0xe1) & ((byte & 0xfc) != 0xb8))
    | ((before == 0xe2) & (byte != 0x80))
    | ((before == 0x80) & ((byte & 0xfe) == 0x80))
}
