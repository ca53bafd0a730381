// Puts a part's names through the lanes, and joins the pieces that come out into spellings.

import masks
import cpu/filters
import ./decoder { Decoded }
import ./lanes { Block, max_letters }
import ./machines {
  Machines, Page, Piece, capital_bit, long_piece, max_piece_size, no_byte, rules_per_page, silent,
}
import ./rows { Row, lane_count, low_bits }
import ./spellings { Packed, Part }

// What a lane made of a name. Its pieces are the `size` from `start` on. The size is 0 if the name
// had no lane, because it's unreadable or too long.
pub data Drafted {
  start: u32 = 0,
  size: u8 = 0,
  is_sure: Bool = false,
  text_size: u16 = 0,
  fingerprint: u16 = 0,
}

pub type Draft {
  pub readonly names: List<Drafted>,
  order: List<Int>,
  pieces: List<u8> = [],
  // The page of each piece, if the style has more than one.
  page_numbers: List<u8> = [],
}

pub fn Draft.new(edit block: Block, decoded: Decoded, pages: [Page]) -> Draft {
  var draft = Draft { names: List.filled(decoded.names.size, Drafted {}), order: by_size(decoded) }
  draft.pieces.reserve(3 * decoded.letters.size)
  for group in draft.order.chunks(lane_count) {
    names = group.map(at => decoded.names[at])
    block.load(decoded, names)
    walk = block.spell(pages)
    fingerprints = block.fingerprints()

    (start, lane_size) = (draft.pieces.size, block.lane_size())
    draft.pieces.grow_by(lane_count * lane_size, silent)
    block.unload(edit draft.pieces[start..])
    if pages.size > 1 {
      draft.page_numbers.grow_by(lane_count * lane_size, 0)
      block.unload_pages(edit draft.page_numbers[start..])
    }

    for lane, at in group {
      draft.names[at] = Drafted {
        start: u32(start + lane * lane_size),
        size: u8(2 * names[lane].size),
        is_sure: (((walk.unsure | walk.stuck) >> lane) & 1) == 0,
        text_size: walk.text_sizes[lane],
        fingerprint: fingerprints[lane],
      }
    }
  }

  // Pieces are read a whole row at a time.
  draft.pieces.grow_by(lane_count, silent)
  draft
}

// Returns the names that fit in a lane, shortest first, since a block takes as long as its longest.
fn by_size(decoded: Decoded) -> List<Int> {
  var starts = [0; max_letters + 2]
  for name in decoded.names {
    if 1 <= name.size <= max_letters { starts[name.size + 1] += 1 }
  }

  for size in 1..starts.size { starts[size] += starts[size - 1] }
  var order = List.filled(starts[max_letters + 1], 0)
  for at, name in decoded.names {
    if not (1 <= name.size <= max_letters) { continue }
    order[starts[name.size]] = at
    starts[name.size] += 1
  }

  order
}

// Flags each name that has no outcome yet, if the lanes can tell that it needs a vowel.
pub fn Draft.flag(self, edit block: Block, decoded: Decoded, compiled: Machines, edit part: Part) {
  for group in @order.filter(at => part.is_pending(at)).chunks(lane_count) {
    block.load(decoded, group.map(at => decoded.names[at]))
    doubts = block.doubts(compiled)
    for lane, at in group {
      if ((doubts.settled >> lane) & 1) == 0 { continue }
      letters = lanes.letters_to_mark(doubts.letters[lane * block.lane_size()..], @names[at].size)
      part.set_flagged(at, :missing_vowels(letters))
    }
  }
}

// Records the spellings of these names, which the lanes were sure of.
pub fn Draft.write(self, chosen: [Int], pages: [Page], edit part: Part) {
  if pages.size == 1 {
    @write_from_one_page(chosen, pages[0], edit part)
  } else {
    @write_from_pages(chosen, pages, edit part)
  }
}

// Here an id is a rule's number. All the names' pieces are lined up first, so that writing them is
// one long loop.
simd fn Draft.write_from_one_page(self, chosen: [Int], page: Page, edit part: Part) {
  room = chosen.sum(at => Int(@names[at].size)) + lane_count
  var pieces = List.filled(room, u8(0)), cited = List.filled(room, u8(0))
  var piece_count = 0, cited_count = 0, text_size = 0
  for at in chosen {
    name = @names[at]
    rules_start = cited_count
    for done in 0..name.size by lane_count {
      drafted = @pieces[name.start + done..name.start + done + lane_count]
      var row: Row = [0; lane_count], ids: Row = [0; lane_count]
      for k in 0..lane_count { (row[k], ids[k]) = (drafted[k], drafted[k] & ~capital_bit) }

      in_name = low_bits(name.size - done)
      written = masks.bitmask_x64(k => ids[k] < silent) & in_name
      piece_count = filters.append_selected_u8(row, written, edit pieces, piece_count)
      by_house = masks.bitmask_x64(k => ids[k] < rules_per_page) & in_name
      cited_count = filters.append_selected_u8(ids, by_house, edit cited, cited_count)
    }

    part.set_packed(at, packed(text_size, name, rules_start, cited_count))
    text_size += name.text_size
  }

  pieces[piece_count..piece_count + lane_count].fill(silent)
  text = joined(pieces[..piece_count.round_up(lane_count)], page, text_size)
  part.set_contents(text, cited[..cited_count].map(id => u32(id)))
}

inline fn packed(text_start: Int, name: Drafted, rules_start: Int, rules_end: Int) -> Packed {
  Packed {
    text_start: u32(text_start),
    text_size: name.text_size,
    rules_start: u32(rules_start),
    rule_count: u8(rules_end - rules_start),
  }
}

// Joins the pieces, which are padded to whole rows with silent ones.
simd fn joined(pieces: [u8], page: Page, text_size: Size) -> List<u8> {
  var text = List.filled(text_size + lane_count, u8(0)), end = 0
  for at in 0..pieces.size by lane_count {
    numbers = pieces[at..at + lane_count]
    var bytes = [[u8(0); lane_count]; 4]
    for place in 0..4 {
      (small, capital) = (page.piece_bytes[0][place], page.piece_bytes[1][place])
      for k in 0..lane_count {
        (as_small, as_capital) = (small[numbers[k] & 127], capital[numbers[k] & 127])
        bytes[place][k] = if numbers[k] < capital_bit { as_small } else { as_capital }
      }
    }

    if masks.bitmask_x64(k => bytes[0][k] == long_piece) != 0 {
      end = write_pieces(numbers, page, edit text, end)
      continue
    }

    ordered = rows.along(bytes)
    for quarter in 0..4 {
      kept = masks.bitmask_x64(k => ordered[quarter][k] != no_byte)
      end = filters.append_selected_u8(ordered[quarter], kept, edit text, end)
    }
  }

  text.truncate(end)
  text
}

fn write_pieces(numbers: [u8], page: Page, edit text: [u8], start: Int) -> Int {
  var end = start
  for number in numbers { end = write_piece(page.pieces[number], edit text, end) }
  end
}

// Returns where the piece ends. Its padding is written too.
inline fn write_piece(piece: Piece, edit text: [u8], start: Int) -> Int {
  text[start..start + piece.size].copy_from(piece)
  start + piece[max_piece_size]
}

fn Draft.write_from_pages(self, chosen: [Int], pages: [Page], edit part: Part) {
  text_size = chosen.sum(at => Int(@names[at].text_size))
  var text = List.filled(text_size + max_piece_size + 1, u8(0)), end: Size = 0
  var rules = List.filled(chosen.sum(at => Int(@names[at].size)), u32(0)), rule_count = 0
  for at in chosen {
    name = @names[at]
    (text_start, rules_start) = (end, rule_count)
    for place in name.start..Int(name.start) + name.size {
      (page, id) = (@page_numbers[place], @pieces[place] & ~capital_bit)
      end = write_piece(pages[page].pieces[@pieces[place]], edit text, end)
      rules[rule_count] = u32(page) * rules_per_page + id
      rule_count += Int(id < rules_per_page)
    }

    part.set_packed(at, packed(text_start, name, rules_start, rule_count))
  }

  text.truncate(end)
  rules.truncate(rule_count)
  part.set_contents(text, rules)
}
