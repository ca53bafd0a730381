// Puts a part's names through the lanes, and joins the pieces that come out into spellings.

import masks
import ./decoder { Decoded }
import ./identity
import ./lanes { Block, max_letters }
import ./machines {
  Machines, Page, Piece, capital_bit, long_piece, max_piece_size, no_byte, rules_per_page, silent,
}
import ./model
import ./packing
import ./rules { Rule }
import ./runs
import ./rows { Row, lane_count, low_bits }
import ./spellings { Packed, Part }

// What a lane made of a name. Its pieces are the `size` from `start` on. The size is 0 if the name
// had no lane, because it's unreadable or too long.
pub data Drafted {
  start: u32 = 0,
  size: u8 = 0,
  is_sure: Bool = false,
  text_size: u16 = 0,
  fingerprint: u16 = 0,
}

pub spec fn Drafted.is_of(self, name: [u8]) -> Bool {
  @size == 0 or @fingerprint == u16.wrap(identity.fingerprint_in(name, name.size / 2))
}

pub type Draft {
  pub readonly names: List<Drafted>,
  order: List<Int>,
  pieces: List<u8> = [],
  // The page of each piece, if the style has more than one.
  page_numbers: List<u8> = [],
}

// Each of these names fits in a lane.
spec fn fit_in_lanes(order: [Int], decoded: Decoded) -> Bool {
  every at in order {
    decoded.names.get(at) is some(name) and name.size <= max_letters
  }
}

pub spec fn Draft.is_for(self, decoded: Decoded) -> Bool { fit_in_lanes(@order, decoded) }

pub fn Draft.new(edit block: Block, decoded: Decoded, pages: [Page]) -> Draft {
  claim result.names.size == decoded.names.size and result.is_for(decoded)
  claim every at in 0..decoded.names.size {
    result.names[at].is_of(decoded.symbols_of(decoded.names[at]))
  }

  var draft = Draft { names: List.filled(decoded.names.size, Drafted {}), order: by_size(decoded) }
  draft.pieces.reserve(3 * decoded.letters.size)
  for group in draft.order.chunks(lane_count) {
    invariant draft.names.size == decoded.names.size
    invariant every at in 0..decoded.names.size {
      draft.names[at].is_of(decoded.symbols_of(decoded.names[at]))
    }

    names = group.map(at => decoded.names[at])
    block.load(decoded, names)
    walk = block.spell(pages)
    fingerprints = block.fingerprints()

    (start, lane_size) = (draft.pieces.size, block.lane_size())
    draft.pieces.grow_by(lane_count * lane_size, silent)
    block.unload(edit draft.pieces[start..], proof_only(pages))
    if pages.size > 1 {
      draft.page_numbers.grow_by(lane_count * lane_size, 0)
      block.unload_pages(edit draft.page_numbers[start..], proof_only(pages))
    }

    for lane, at in group {
      invariant draft.names.size == decoded.names.size
      invariant every i in 0..decoded.names.size {
        draft.names[i].is_of(decoded.symbols_of(decoded.names[i]))
      }

      draft.names[at] = Drafted {
        start: u32(start + lane * lane_size),
        size: u8(2 * names[lane].size),
        is_sure: (((walk.unsure | walk.stuck) >> lane) & 1) == 0,
        text_size: walk.text_sizes[lane],
        fingerprint: fingerprints[lane],
      }
    }
  }

  // Pieces are read a whole row at a time.
  draft.pieces.grow_by(lane_count, silent)
  draft
}

// Returns the names that fit in a lane, shortest first, since a block takes as long as its longest.
fn by_size(decoded: Decoded) -> List<Int> {
  claim fit_in_lanes(result, decoded)

  var starts = [0; max_letters + 2]
  for name in decoded.names {
    if 1 <= name.size <= max_letters { starts[name.size + 1] += 1 }
  }

  for size in 1..starts.size { starts[size] += starts[size - 1] }

  // Every place is overwritten below. Filling them with a name that fits saves proving that.
  some_name = decoded.names.find_where(name => name.size <= max_letters) else return []
  var order = List.filled(starts[max_letters + 1], some_name)
  for at, name in decoded.names {
    invariant fit_in_lanes(order, decoded)

    if not (1 <= name.size <= max_letters) { continue }
    order[starts[name.size]] = at
    starts[name.size] += 1
  }

  order
}

// Each name whose outcome has changed was flagged for its vowels, and really needs them.
pub spec fn has_fair_flags(part: Part, before: Part, rules: [Rule], decoded: Decoded) -> Bool {
  every at in 0..min(part.size(), decoded.names.size) {
    name = decoded.symbols_of(decoded.names[at])
    part.answer(at) == before.answer(at)
      or (part.answer(at) is :flagged(:missing_vowels(_))
        and if model.is_name(name) { model.needs_vowels(rules, name) })
  }
}

// Flags each name that has no outcome yet, if the lanes can tell that it needs a vowel.
pub fn Draft.flag(
  self,
  edit block: Block,
  decoded: Decoded,
  compiled: Machines,
  edit part: Part,
  rules: ProofOnly<List<Rule>>,
) {
  proved require @is_for(decoded) and compiled.are_for(rules)
  claim part.fills_in(old part) and has_fair_flags(part, old part, rules, decoded)

  pending = @order.filter(at => part.is_pending(at))
  prove fit_in_lanes(pending, decoded) and every at in pending { part.answer(at) is :pending }
  for first in 0..pending.size by lane_count {
    invariant part.fills_in(old part) and has_fair_flags(part, old part, rules, decoded)

    group = pending[first..min(first + lane_count, pending.size)]
    prove fit_in_lanes(group, decoded) and every at in group { (old part).answer(at) is :pending }
    block.load(decoded, group.map(at => decoded.names[at]))
    spec (loaded, size) = (block.names, block.size)
    doubts = block.doubts(compiled)
    for lane, at in group {
      invariant part.fills_in(old part) and has_fair_flags(part, old part, rules, decoded)

      if ((doubts.settled >> lane) & 1) == 0 { continue }
      prove if model.is_name(loaded[lane]) { model.needs_vowels(rules, loaded[lane]) } by {
        runs.differing_lanes_need_vowels(compiled, rules, loaded[lane], size)
      }

      letters = lanes.letters_to_mark(doubts.letters[lane * block.lane_size()..], @names[at].size)
      part.set_flagged(at, :missing_vowels(letters))
    }
  }
}

// Records the spellings of these names, which the lanes were sure of.
pub fn Draft.write(self, chosen: [Int], pages: [Page], edit part: Part) {
  claim part.spells_only(old part, chosen)

  if pages.size == 1 {
    @write_from_one_page(chosen, pages[0], edit part)
  } else {
    @write_from_pages(chosen, pages, edit part)
  }
}

// Here an id is a rule's number. All the names' pieces are lined up first, so that writing them is
// one long loop.
simd fn Draft.write_from_one_page(self, chosen: [Int], page: Page, edit part: Part) {
  claim part.spells_only(old part, chosen)

  room = chosen.sum(at => Int(@names[at].size)) + lane_count
  var pieces = List.filled(room, u8(0)), piece_count = 0, rule_count = 0, text_size = 0
  for at in chosen {
    invariant part.spells_only(old part, chosen)

    name = @names[at]
    rules_start = rule_count
    for done in 0..name.size by lane_count {
      var row: Row = [0; lane_count]
      row.copy_from(@pieces[name.start + done..name.start + done + lane_count])
      in_name = low_bits(name.size - done)
      written = masks.bitmask_x64(k => id_of(row[k]) < silent) & in_name
      piece_count = packing.append(row, written, edit pieces, piece_count)
      rule_count += (masks.bitmask_x64(k => id_of(row[k]) < rules_per_page) & in_name).count_ones()
    }

    part.set_packed(at, packed(text_size, name, rules_start, rule_count))
    text_size += name.text_size
  }

  pieces[piece_count..piece_count + lane_count].fill(silent)
  pieces.truncate(piece_count.round_up(lane_count))
  part.set_contents(joined(pieces, page, text_size), cited(pieces, rule_count))
}

inline fn id_of(piece: u8) -> u8 { piece & ~capital_bit }

// Returns the house's rules behind the pieces, which are padded to whole rows with silent ones.
simd fn cited(pieces: [u8], rule_count: Size) -> List<u32> {
  var ids = List.filled(rule_count + lane_count, u8(0)), end = 0
  for at in 0..pieces.size by lane_count {
    numbers = pieces[at..at + lane_count]
    var row: Row = [0; lane_count]
    for k in 0..lane_count { row[k] = id_of(numbers[k]) }
    end = packing.append(row, masks.bitmask_x64(k => row[k] < rules_per_page), edit ids, end)
  }

  ids[..end].map(id => u32(id))
}

inline fn packed(text_start: Int, name: Drafted, rules_start: Int, rules_end: Int) -> Packed {
  Packed {
    text_start: u32(text_start),
    text_size: name.text_size,
    rules_start: u32(rules_start),
    rule_count: u8(rules_end - rules_start),
  }
}

// Returns the text of the same pieces.
fn joined(pieces: [u8], page: Page, text_size: Size) -> List<u8> {
  var text = List.filled(text_size + lane_count, u8(0)), end = 0
  var loose = [u8(0); 4 * lane_count]
  for numbers in pieces.chunks(lane_count) {
    if spread(numbers, page, edit loose) {
      end = packing.append_except(loose, loose.size, no_byte, edit text, end)
    } else {
      for number in numbers { end = write_piece(page.pieces[number], edit text, end) }
    }
  }

  text.truncate(end)
  text
}

// Writes four bytes for each of a row of pieces. Returns false if that isn't enough for one of
// them.
simd fn spread(numbers: [u8], page: Page, edit loose: [u8; 4 * lane_count]) -> Bool {
  require numbers.size == lane_count

  var bytes = [[u8(0); lane_count]; 4]
  for place in 0..4 {
    (small, capital) = (page.piece_bytes[0][place], page.piece_bytes[1][place])
    for k in 0..lane_count {
      (as_small, as_capital) = (small[numbers[k] & 127], capital[numbers[k] & 127])
      bytes[place][k] = if numbers[k] < capital_bit { as_small } else { as_capital }
    }
  }

  ordered = rows.along(bytes)
  for quarter in 0..4 { loose.chunk(quarter, lane_count).copy_from(ordered[quarter]) }
  masks.bitmask_x64(k => bytes[0][k] == long_piece) == 0
}

// Returns where the piece ends. Its padding is written too.
inline fn write_piece(piece: Piece, edit text: [u8], start: Int) -> Int {
  text[start..start + piece.size].copy_from(piece)
  start + piece[max_piece_size]
}

fn Draft.write_from_pages(self, chosen: [Int], pages: [Page], edit part: Part) {
  claim part.spells_only(old part, chosen)

  text_size = chosen.sum(at => Int(@names[at].text_size))
  var text = List.filled(text_size + max_piece_size + 1, u8(0)), end: Size = 0
  var rules = List.filled(chosen.sum(at => Int(@names[at].size)), u32(0)), rule_count = 0
  for at in chosen {
    invariant part.spells_only(old part, chosen)

    name = @names[at]
    (text_start, rules_start) = (end, rule_count)
    for place in name.start..Int(name.start) + name.size {
      (page, id) = (@page_numbers[place], id_of(@pieces[place]))
      end = write_piece(pages[page].pieces[@pieces[place]], edit text, end)
      rules[rule_count] = u32(page) * rules_per_page + id
      rule_count += Int(id < rules_per_page)
    }

    part.set_packed(at, packed(text_start, name, rules_start, rule_count))
  }

  text.truncate(end)
  rules.truncate(rule_count)
  part.set_contents(text, rules)
}
