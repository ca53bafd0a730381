// Numbers Latin spellings, so that the rest of a check only has to compare numbers.

import masks
import parallel
import unicode
import ./hashing { latin_span }
import ./repeats { Numbering }

// How many different texts a core inspects at a time.
const chunk_size = 512

// Two texts have the same number if they're the same once they're normalized, since ā may be typed
// as one character or as two.
pub data Wordings {
  numbers: List<Int>,
  // For each number, the position of the first text that has it, and whether that's blank.
  firsts: List<Int>,
  is_blank: List<Bool>,
}

// A text that's plainly normal is taken as it is. wordings.tests checks that normalizing would
// leave it alone.
pub spec fn normal_form(text: [u8]) -> [u8] {
  opaque

  if is_plain(text) { text } else { unicode.nfc_spec(text) }
}

spec fn is_plain(bytes: [u8]) -> Bool {
  every at in 0..bytes.size {
    not leaves_plain_ranges(if at == 0 { 0 } else { bytes[at - 1] }, bytes[at])
  }
}

pub spec fn is_blank_form(form: [u8]) -> Bool {
  opaque

  every char in utf8_chars(form) { is_blank_char(char) }
}

pub inline fn number(
  count: Size,
  texts: ProofOnly<List<Str>>,
  text_at: pure fn(Int) -> Str,
) -> Wordings {
  proved require texts.size == count and every at in 0..count { text_at(at) == texts[at] }
  spec forms = texts.map(text => normal_form(text))
  claim repeats.is_numbering(result.numbers, result.firsts, forms)
  claim result.is_blank.size == result.firsts.size
  claim every at in 0..count {
    result.is_blank[result.numbers[at]] == is_blank_form(forms[at])
  }

  Numbering { numbers, firsts } = number_as_typed(count, texts, text_at)
  chunks = parallel.filled_by(firsts.size.ceil_div(chunk_size), chunk => {
    start = chunk * chunk_size
    inspect(firsts[start..min(start + chunk_size, firsts.size)].map(at => text_at(at)))
  })

  prove every k in 0..chunks.size {
    chunks[k].texts.size == min(firsts.size - k * chunk_size, chunk_size)
  }

  prove every n in 0..firsts.size {
    chunks[n / chunk_size].texts[n % chunk_size] == texts[firsts[n]]
  }

  var is_blank = List<Bool>()
  for done, chunk in chunks {
    invariant is_blank.size == min(done * chunk_size, firsts.size)
    invariant every n in 0..is_blank.size { is_blank[n] == is_blank_form(forms[firsts[n]]) }

    is_blank.extend(chunk.is_blank)
  }

  if chunks.all(chunk => chunk.forms.is_empty()) { return Wordings { numbers, firsts, is_blank } }

  normal_texts = List.filled_by(firsts.size, at => {
    chunk = chunks[at / chunk_size]
    if chunk.forms.is_empty() { text_at(firsts[at]) } else { chunk.forms[at % chunk_size][..] }
  })

  prove every at in 0..count {
    texts[firsts[numbers[at]]] == texts[at] and normal_texts[numbers[at]].bytes == forms[at]
  }

  normal = number_as_typed(firsts.size, proof_only(normal_texts), at => normal_texts[at])
  Wordings {
    numbers: numbers.map(typed => normal.numbers[typed]),
    firsts: normal.firsts.map(typed => firsts[typed]),
    is_blank: normal.firsts.map(typed => is_blank[typed]),
  }
}

inline fn number_as_typed(
  count: Size,
  texts: ProofOnly<List<Str>>,
  text_at: pure fn(Int) -> Str,
) -> Numbering {
  proved require texts.size == count and every at in 0..count { text_at(at) == texts[at] }
  claim repeats.is_numbering(result.numbers, result.firsts, texts)

  repeats.number(
    count,
    texts,
    at => hashing.prefetch(text_at(at)),
    at => hashing.hash<latin_span>(text_at(at)),
    (a, b) => hashing.are_equal<latin_span>(text_at(a), text_at(b)),
  )
}

// Some texts' normal forms, and whether each is blank. `forms` is empty if they're normal already.
type Inspected { texts: ProofOnly<List<Str>>, forms: List<Text>, is_blank: List<Bool> }
  claim @is_blank.size == @texts.size and (@forms.is_empty() or @forms.size == @texts.size)
  claim every at in 0..@texts.size {
    normal_form(@texts[at]) == if @forms.is_empty() { @texts[at].bytes } else { @forms[at].bytes }
  }
  claim every at in 0..@texts.size { @is_blank[at] == is_blank_form(normal_form(@texts[at])) }

fn inspect(texts: [Str]) -> Inspected {
  claim result.texts == texts

  if are_plainly_normal(texts) {
    return Inspected {
      texts: proof_only(texts),
      forms: [],
      is_blank: texts.map(text => is_all_blank(text)),
    }
  }

  var forms = List<Text>()
  for text in texts { forms.push(normalized(text)) }

  Inspected { texts: proof_only(texts), is_blank: forms.map(form => is_all_blank(form)), forms }
}

inline fn is_all_blank(text: Str) -> Bool {
  claim result == is_blank_form(text.bytes)

  text.is_blank()
}

pub fn normalized(text: Str) -> Text {
  claim result.bytes == normal_form(text)

  is_normal = every at in 0..text.size {
    not leaves_plain_ranges(if at == 0 { 0 } else { text[at - 1] }, text[at])
  }

  if is_normal { text } else { unicode.nfc(text) }
}

// Returns true if the texts only have characters that normalizing never touches: those below
// U+0300, the Latin letters from U+1E00 to U+1EFF, and the punctuation from U+2002 to U+203F.
simd fn are_plainly_normal(texts: [Str]) -> Bool {
  claim if result {
    every text in texts { is_plain(text.bytes) }
  }

  var bytes = List.filled(texts.sum(text => text.size) + 65, u8(0)), end: Size = 1
  spec var starts = List<Int>()
  for done, text in texts {
    invariant starts.size == done and end >= 1
    invariant every i in 0..done {
      1 <= starts[i]
        and starts[i] + texts[i].size <= min(end, bytes.size)
        and every k in 0..texts[i].size { bytes[starts[i] + k] == texts[i].bytes[k] }
    }

    hashing.copy_short<latin_span>(text, edit bytes[end..end + text.size])
    spec starts = starts + [Int(end)]
    end += text.size
  }

  var others: u64 = 0
  for at in 1..end by 64 {
    invariant if others == 0 {
      every i in 1..min(at, end) {
        i < bytes.size and not leaves_plain_ranges(bytes[i - 1], bytes[i])
      }
    }

    window = bytes[at - 1..at + 64]
    found = masks.bitmask_x64(k => leaves_plain_ranges(window[k], window[k + 1]))

    others |= found
  }

  others == 0
}

inline fn leaves_plain_ranges(before: u8, byte: u8) -> Bool {
  ((byte >= 0xcc) & (byte != 0xe1) & (byte != 0xe2))
    | ((before == 0xe1) & ((byte & 0xfc) != 0xb8))
    | ((before == 0xe2) & (byte != 0x80))
    | ((before == 0x80) & ((byte & 0xfe) == 0x80))
}
