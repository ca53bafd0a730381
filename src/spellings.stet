// The results for a batch of names. They share a few buffers, so a name costs no allocation.

import ./flags { Flag }
import ./speller { Spelled }

// What became of one name.
pub type Outcome =
  // The spelling, and the numbers of the rules that wrote it, in order (see `House.rule`).
  | by_rules(Str, [u32])
  // The spelling that the person prefers.
  | preferred(Str)
  | flagged(read Flag)

// Returns the spelling, or none if the name was flagged.
pub fn Outcome.spelling(self) -> Str? {
  match self {
    :by_rules(text, _) | :preferred(text) => text
    :flagged(_) => none
  }
}

// An outcome as the claims see it. It's `pending` until it has been set.
pub spec type Answer = pending | by_rules(List<u8>, List<u32>) | preferred(List<u8>) | flagged(Flag)

pub spec fn answer_of(outcome: Outcome) -> Answer {
  match outcome {
    :by_rules(text, rules) => :by_rules(text.bytes, rules)
    :preferred(text) => :preferred(text.bytes)
    :flagged(flag) => :flagged(flag)
  }
}

pub spec fn Answer.is_about_person(self) -> Bool {
  self is :preferred(_) | :flagged(:unsure_person(_))
}

pub spec fn Answer.spelling(self) -> List<u8>? {
  match self {
    :by_rules(text, _) | :preferred(text) => text
    :pending | :flagged(_) => none
  }
}

// A batch's different names are numbered, and spelled in parts of this many.
pub const part_size = 512

// Returns the items that belong to one part.
pub inline fn in_part(items: [Int], part: Int) -> [Int] {
  items[part * part_size..min((part + 1) * part_size, items.size)]
}

// `numbers` has the number of each name in the batch.
pub type Spellings { numbers: List<Int>, parts: List<Part> }

pub fn of_parts(take numbers: List<Int>, take parts: List<Part>) -> Spellings {
  claim result.size() == numbers.size
  claim every at in 0..numbers.size { answer_at(result, at) == answer_in(parts, numbers[at]) }

  Spellings { numbers, parts }
}

pub spec fn answer_in(parts: [Part], number: Int) -> Answer {
  if number >= 0 and parts.get(number / part_size) is some(part) {
    part.answer(number % part_size)
  } else {
    :pending
  }
}

pub spec fn answer_at(spellings: Spellings, index: Int) -> Answer {
  opaque

  if spellings.numbers.get(index) is some(number) {
    answer_in(spellings.parts, number)
  } else {
    :pending
  }
}

pub fn Spellings.size(self) -> Size { @numbers.size }

// Returns the outcome for the name that had this position in the batch.
pub fn Spellings.outcome(self, index: Int) -> Outcome {
  require 0 <= index < @size()
  claim answer_of(result) == answer_at(self, index)

  number = @numbers[index]
  @parts[number / part_size].outcome(number % part_size)
}

// Where a spelling from the lanes is in its part's `text` and `rules`. A lane's name and pieces are
// short, so these all fit.
pub data Packed { text_start: u32, rules_start: u32, text_size: u16, rule_count: u8 }

// The last three hold a position in the part's list of that name.
type Slot = pending | packed(Packed) | singly(u32) | preferred(u32) | flagged(u32)

// The outcomes of up to `part_size` names, which are set in any order.
pub type Part {
  slots: List<Slot>,
  text: Text = "",
  rules: List<u32> = [],
  singly: List<Spelled> = [],
  // Each of these is a range of `preferred_text`.
  preferred: List<(Size, Size)> = [],
  preferred_text: Text = "",
  flagged: List<Flag> = [],
}
  claim every slot in @slots {
    match slot {
      :singly(at) => at < @singly.size
      :preferred(at) => at < @preferred.size
      :flagged(at) => at < @flagged.size
      :pending | :packed(_) => true
    }
  }
  claim every range in @preferred { range.0 <= range.1 <= @preferred_text.size }

pub spec fn Part.size(self) -> Int { @slots.size }

pub spec fn Part.answer(self, index: Int) -> Answer {
  opaque

  match @slots.get(index) else :pending {
    :packed(at) => :by_rules(
      piece_of(@text.bytes, at.text_start, at.text_size),
      piece_of(@rules, at.rules_start, at.rule_count),
    )
    :singly(at) => :by_rules(@singly[at].text.bytes, @singly[at].rules)
    :preferred(at) => :preferred(@preferred_text.bytes[@preferred[at].0..@preferred[at].1])
    :flagged(at) => :flagged(@flagged[at])
    :pending => :pending
  }
}

pub spec fn Part.packed_at(self, index: Int) -> Packed? {
  if @slots.get(index) is some(:packed(place)) { place } else { none }
}

pub spec fn piece_of<T: Exact>(items: [T], start: Int, size: Int) -> [T] {
  if 0 <= start <= start + size <= items.size { items[start..start + size] } else { [] }
}

// Only this name's outcome has changed.
pub spec fn Part.only_changed(self, before: Part, index: Int) -> Bool {
  @size() == before.size()
    and every at in 0..@size() { at == index or @answer(at) == before.answer(at) }
}

// Only names that were pending have changed, and none has become a listed person's.
pub spec fn Part.fills_in(self, before: Part) -> Bool {
  @size() == before.size() and every at in 0..@size() {
    @answer(at) == before.answer(at)
      or (before.answer(at) is :pending
        and @answer(at) is not :pending
        and not @answer(at).is_about_person())
  }
}

// Only spellings by the rules have been added or changed, and they were only added for these names.
pub spec fn Part.spells_only(self, before: Part, chosen: [Int]) -> Bool {
  @size() == before.size() and every at in 0..@size() {
    @answer(at) == before.answer(at)
      or (@answer(at) is :by_rules(_, _)
        and (chosen.has(at) or before.answer(at) is :by_rules(_, _)))
  }
}

pub fn Part.new(count: Size) -> Part {
  claim result.size() == count and every at in 0..count { result.answer(at) is :pending }

  Part { slots: List.filled(count, :pending) }
}

pub inline fn Part.outcome(self, index: Int) -> Outcome {
  claim answer_of(result) == @answer(index)

  match @slots[index] {
    :packed(at) => :by_rules(
      @text[at.text_start..Int(at.text_start) + at.text_size],
      @rules[at.rules_start..Int(at.rules_start) + at.rule_count],
    )
    :singly(at) => :by_rules(@singly[at].text, @singly[at].rules)
    :preferred(at) => :preferred(@preferred_text[@preferred[at].0..@preferred[at].1])
    :flagged(at) => :flagged(@flagged[at])
    :pending => panic("every name is given an outcome")
  }
}

pub inline fn Part.is_pending(self, index: Int) -> Bool {
  claim result == (@answer(index) is :pending)

  @slots[index] is :pending
}

pub inline fn Part.set_packed(edit self, index: Int, packed: Packed) {
  claim @answer(index) is :by_rules(_, _) and @only_changed(old self, index)
  claim @packed_at(index) == packed
    and every at in 0..@size() { at == index or @packed_at(at) == (old self).packed_at(at) }

  @slots[index] = :packed(packed)
}

// Stores what the packed outcomes refer to.
pub fn Part.set_contents(edit self, take text: List<u8>, take rules: List<u32>) {
  claim @size() == (old self).size()
  claim every at in 0..@size() {
    if (old self).packed_at(at) is some(place) {
      @answer(at) == :by_rules(
        piece_of(text, place.text_start, place.text_size),
        piece_of(rules, place.rules_start, place.rule_count),
      )
    }
  }

  claim every at in 0..@size() {
    if (old self).answer(at) is :by_rules(_, _) {
      @answer(at) is :by_rules(_, _)
    } else {
      @answer(at) == (old self).answer(at)
    }
  }

  @text = text.into_text() else panic("spellings are whole characters")
  @rules = rules
}

pub fn Part.set_singly(edit self, index: Int, take spelled: Spelled) {
  claim @answer(index) == :by_rules(spelled.text.bytes, spelled.rules)
    and @only_changed(old self, index)

  @slots[index] = :singly(u32(@singly.size))
  @singly.push(spelled)
}

pub fn Part.set_preferred(edit self, index: Int, text: Str) {
  claim @answer(index) == :preferred(text.bytes) and @only_changed(old self, index)

  @slots[index] = :preferred(u32(@preferred.size))
  @preferred.push((@preferred_text.size, @preferred_text.size + text.size))
  @preferred_text.add(text)
}

pub fn Part.set_flagged(edit self, index: Int, take flag: Flag) {
  claim @answer(index) == :flagged(flag) and @only_changed(old self, index)

  @slots[index] = :flagged(u32(@flagged.size))
  @flagged.push(flag)
}
