// The results for a batch of names. They share a few buffers, so a name costs no allocation.

import ./flags { Flag }

// What became of one name.
pub type Outcome =
  // The spelling, and the numbers of the rules that wrote it, in order (see `House.rule`).
  | by_rules(Str, [u32])
  // The spelling that the person prefers.
  | preferred(Str)
  | flagged(read Flag)

// Returns the spelling, or none if the name was flagged.
pub fn Outcome.spelling(self) -> Str? {
  match self {
    :by_rules(text, _) | :preferred(text) => text
    :flagged(_) => none
  }
}

data Span { start: Size, end: Size }

type Slot = pending | by_rules(Span, Span) | preferred(Span) | flagged(Size)

// A batch's different names are numbered, and spelled in parts of this many.
pub const part_size = 512

// `numbers` has the number of each name in the batch.
pub type Spellings { numbers: List<Int>, parts: List<Part> }

pub fn of_parts(take numbers: List<Int>, take parts: List<Part>) -> Spellings {
  Spellings { numbers, parts }
}

pub fn Spellings.size(self) -> Size { @numbers.size }

// Returns the outcome for the name that had this position in the batch.
pub fn Spellings.outcome(self, index: Int) -> Outcome {
  require 0 <= index < @size()

  number = @numbers[index]
  @parts[number / part_size].outcome(number % part_size)
}

pub type Part { slots: List<Slot>, text: Text, rules: List<u32>, flags: List<Flag> }

pub fn Part.outcome(self, index: Int) -> Outcome {
  match @slots[index] {
    :by_rules(text, rules) => :by_rules(@text[text.start..text.end], @rules[rules.start..rules.end])
    :preferred(text) => :preferred(@text[text.start..text.end])
    :flagged(at) => :flagged(@flags[at])
    :pending => panic("every name is given an outcome")
  }
}

// Collects a part's outcomes, in any order.
pub type Builder { slots: List<Slot>, text: List<u8>, rules: List<u32>, flags: List<Flag> }

pub fn Builder.new(count: Size) -> Builder {
  Builder { slots: List.filled(count, :pending), text: [], rules: [], flags: [] }
}

pub fn Builder.set_by_rules(edit self, index: Int, text: [u8], rules: [u32]) {
  @slots[index] = :by_rules(
    Span { start: @text.size, end: @text.size + text.size },
    Span { start: @rules.size, end: @rules.size + rules.size },
  )

  @text.extend(text)
  @rules.extend(rules)
}

pub fn Builder.set_preferred(edit self, index: Int, text: Str) {
  @slots[index] = :preferred(Span { start: @text.size, end: @text.size + text.size })
  @text.extend(text)
}

pub fn Builder.set_flagged(edit self, index: Int, take flag: Flag) {
  @slots[index] = :flagged(@flags.size)
  @flags.push(flag)
}

pub fn Builder.finish(take self) -> Part {
  Builder { slots, text, rules, flags } = take self
  Part { slots, text: text.into_text() else panic("spellings are whole characters"), rules, flags }
}
