// The results for a batch of names. They share a few buffers, so a name costs no allocation.

import ./flags { Flag }
import ./speller { Spelled }

// What became of one name.
pub type Outcome =
  // The spelling, and the numbers of the rules that wrote it, in order (see `House.rule`).
  | by_rules(Str, [u32])
  // The spelling that the person prefers.
  | preferred(Str)
  | flagged(read Flag)

// Returns the spelling, or none if the name was flagged.
pub fn Outcome.spelling(self) -> Str? {
  match self {
    :by_rules(text, _) | :preferred(text) => text
    :flagged(_) => none
  }
}

// A batch's different names are numbered, and spelled in parts of this many.
pub const part_size = 512

// Returns the items that belong to one part.
pub inline fn in_part(items: [Int], part: Int) -> [Int] {
  items[part * part_size..min((part + 1) * part_size, items.size)]
}

// `numbers` has the number of each name in the batch.
pub type Spellings { numbers: List<Int>, parts: List<Part> }

pub fn of_parts(take numbers: List<Int>, take parts: List<Part>) -> Spellings {
  Spellings { numbers, parts }
}

pub fn Spellings.size(self) -> Size { @numbers.size }

// Returns the outcome for the name that had this position in the batch.
pub fn Spellings.outcome(self, index: Int) -> Outcome {
  require 0 <= index < @size()

  number = @numbers[index]
  @parts[number / part_size].outcome(number % part_size)
}

// Where a spelling from the lanes is in its part's `text` and `rules`. A lane's name and pieces are
// short, so these all fit.
pub data Packed { text_start: u32, rules_start: u32, text_size: u16, rule_count: u8 }

// The last three hold a position in the part's list of that name.
type Slot = pending | packed(Packed) | singly(u32) | preferred(u32) | flagged(u32)

// The outcomes of up to `part_size` names, which are set in any order.
pub type Part {
  slots: List<Slot>,
  text: Text = "",
  rules: List<u32> = [],
  singly: List<Spelled> = [],
  // Each of these is a range of `preferred_text`.
  preferred: List<(Size, Size)> = [],
  preferred_text: Text = "",
  flagged: List<Flag> = [],
}

pub fn Part.new(count: Size) -> Part { Part { slots: List.filled(count, :pending) } }

pub inline fn Part.outcome(self, index: Int) -> Outcome {
  match @slots[index] {
    :packed(at) => :by_rules(
      @text[at.text_start..Int(at.text_start) + at.text_size],
      @rules[at.rules_start..Int(at.rules_start) + at.rule_count],
    )
    :singly(at) => :by_rules(@singly[at].text, @singly[at].rules)
    :preferred(at) => :preferred(@preferred_text[@preferred[at].0..@preferred[at].1])
    :flagged(at) => :flagged(@flagged[at])
    :pending => panic("every name is given an outcome")
  }
}

pub inline fn Part.is_pending(self, index: Int) -> Bool { @slots[index] is :pending }

pub inline fn Part.set_packed(edit self, index: Int, packed: Packed) {
  @slots[index] = :packed(packed)
}

// Stores what the packed outcomes refer to.
pub fn Part.set_contents(edit self, take text: List<u8>, take rules: List<u32>) {
  @text = text.into_text() else panic("spellings are whole characters")
  @rules = rules
}

pub fn Part.set_singly(edit self, index: Int, take spelled: Spelled) {
  @slots[index] = :singly(u32(@singly.size))
  @singly.push(spelled)
}

pub fn Part.set_preferred(edit self, index: Int, text: Str) {
  @slots[index] = :preferred(u32(@preferred.size))
  @preferred.push((@preferred_text.size, @preferred_text.size + text.size))
  @preferred_text.add(text)
}

pub fn Part.set_flagged(edit self, index: Int, take flag: Flag) {
  @slots[index] = :flagged(u32(@flagged.size))
  @flagged.push(flag)
}
