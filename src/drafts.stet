// Puts a part's names through the lanes, and joins the pieces that come out into spellings.

part proofs/joining

import masks
import ./decoder { Decoded }
import ./identity
import ./lanes { Block, max_letters }
import ./machines {
  Machines, Page, capital_bit, long_piece, max_piece_size, no_byte, rules_per_page, silent,
}
import ./model
import ./packing
import ./rules { Rule }
import ./runs { piece_at, rules_by, text_by }
import ./rows { Row, lane_count, low_bits }
import ./symbols
import ./spellings { Packed, Part }

// What a lane made of a name. Its pieces are the `size` from `start` on. The size is 0 if the name
// had no lane, because it's unreadable or too long.
pub data Drafted {
  start: u32 = 0,
  size: u8 = 0,
  is_sure: Bool = false,
  text_size: u16 = 0,
  fingerprint: u16 = 0,
}

pub spec fn Drafted.is_of(self, name: [u8]) -> Bool {
  @size == 0 or @fingerprint == u16.wrap(identity.fingerprint_in(name, name.size / 2))
}

pub type Draft {
  pub readonly names: List<Drafted>,
  order: List<Int>,
  pieces: List<u8> = [],
  // The page of each piece, if the style has more than one.
  page_numbers: List<u8> = [],
}

// Each of these names fits in a lane.
spec fn fit_in_lanes(order: [Int], decoded: Decoded) -> Bool {
  every at in order {
    decoded.names.get(at) is some(name) and 1 <= name.size <= max_letters
  }
}

// The draft has what these pages make of each name.
pub spec fn Draft.is_for(self, decoded: Decoded, pages: [Page]) -> Bool {
  fit_in_lanes(@order, decoded) and are_drafted(@names, @pieces, @page_numbers, decoded, pages)
}

pub fn Draft.new(edit block: Block, decoded: Decoded, pages: [Page]) -> Draft {
  claim result.names.size == decoded.names.size and result.is_for(decoded, pages)
  claim every at in 0..decoded.names.size {
    result.names[at].is_of(decoded.symbols_of(decoded.names[at]))
  }

  order = by_size(decoded)
  var draft = Draft { names: List.filled(decoded.names.size, Drafted {}), order: [] }
  draft.pieces.reserve(3 * decoded.letters.size)
  for first in 0..order.size by lane_count {
    group = order[first..min(first + lane_count, order.size)]
    draft.add(edit block, decoded, group, pages)
  }

  draft.pieces.grow_by(lane_count, silent)
  draft.order = order
  draft
}

// Puts one group of names through the lanes.
fn Draft.add(edit self, edit block: Block, decoded: Decoded, group: [Int], pages: [Page]) {
  proved require fit_in_lanes(group, decoded)
    and are_drafted(@names, @pieces, @page_numbers, decoded, pages)
  proved require pages.size <= 1 or @page_numbers.size == @pieces.size
  claim are_drafted(@names, @pieces, @page_numbers, decoded, pages)
  claim pages.size <= 1 or @page_numbers.size == @pieces.size

  names = group.map(at => decoded.names[at])
  block.load(decoded, names)
  walk = block.spell(pages)
  fingerprints = block.fingerprints()

  (start, lane_size) = (@pieces.size, block.lane_size())
  @pieces.grow_by(lane_count * lane_size, silent)
  block.unload(edit @pieces[start..], proof_only(pages))
  if pages.size > 1 {
    @page_numbers.grow_by(lane_count * lane_size, 0)
    block.unload_pages(edit @page_numbers[start..], proof_only(pages))
  }

  for lane, at in group {
    drafted = Drafted {
      start: u32(start + lane * lane_size),
      size: u8(2 * names[lane].size),
      is_sure: (((walk.unsure | walk.stuck) >> lane) & 1) == 0,
      text_size: walk.text_sizes[lane],
      fingerprint: fingerprints[lane],
    }

    @names[at] = drafted
  }
}

// Returns the names that fit in a lane, shortest first, since a block takes as long as its longest.
fn by_size(decoded: Decoded) -> List<Int> {
  claim fit_in_lanes(result, decoded)

  var starts = [0; max_letters + 2]
  for name in decoded.names {
    if 1 <= name.size <= max_letters { starts[name.size + 1] += 1 }
  }

  for size in 1..starts.size { starts[size] += starts[size - 1] }

  // Every place is overwritten below. Filling them with a name that fits saves proving that.
  some_name = decoded.names.find_where(name => 1 <= name.size <= max_letters) else return []
  var order = List.filled(starts[max_letters + 1], some_name)
  for at, name in decoded.names {
    if not (1 <= name.size <= max_letters) { continue }
    order[starts[name.size]] = at
    starts[name.size] += 1
  }

  order
}

// Each name whose outcome has changed was flagged for its vowels, and really needs them.
pub spec fn has_fair_flags(part: Part, before: Part, rules: [Rule], decoded: Decoded) -> Bool {
  every at in 0..min(part.size(), decoded.names.size) {
    name = decoded.symbols_of(decoded.names[at])
    part.answer(at) == before.answer(at)
      or (part.answer(at) is :flagged(:missing_vowels(_))
        and if model.is_name(name) { model.needs_vowels(rules, name) })
  }
}

// Flags each name that has no outcome yet, if the lanes can tell that it needs a vowel.
pub fn Draft.flag(
  self,
  edit block: Block,
  decoded: Decoded,
  compiled: Machines,
  edit part: Part,
  rules: ProofOnly<List<Rule>>,
) {
  proved require @is_for(decoded, compiled.pages) and compiled.are_for(rules)
  claim part.fills_in(old part) and has_fair_flags(part, old part, rules, decoded)

  pending = @order.filter(at => part.is_pending(at))
  for first in 0..pending.size by lane_count {
    invariant part.fills_in(old part) and has_fair_flags(part, old part, rules, decoded)

    group = pending[first..min(first + lane_count, pending.size)]
    block.load(decoded, group.map(at => decoded.names[at]))
    spec (loaded, size) = (block.names, block.size)
    doubts = block.doubts(compiled)
    for lane, at in group {
      if ((doubts.settled >> lane) & 1) == 0 { continue }
      prove if model.is_name(loaded[lane]) { model.needs_vowels(rules, loaded[lane]) } by {
        runs.differing_lanes_need_vowels(compiled, rules, loaded[lane], size)
      }

      letters = lanes.letters_to_mark(doubts.letters[lane * block.lane_size()..], @names[at].size)
      part.set_flagged(at, :missing_vowels(letters))
    }
  }
}

// Records the spellings of these names, which the lanes were sure of.
pub fn Draft.write(
  self,
  chosen: [Int],
  pages: [Page],
  edit part: Part,
  decoded: ProofOnly<Decoded>,
  rules: ProofOnly<List<Rule>>,
) {
  proved require @is_for(decoded, pages) and runs.follow(pages, rules)
  proved require every at in chosen { @names.get(at) is some(name) and name.is_sure }
  claim part.spells_only(old part, chosen)
  claim if decoded.has_names() {
    every at in chosen {
      part.answer(at) is :by_rules(text, used)
        and model.is_spelling(rules, decoded.name(at), text, used)
    }
  }

  prove if decoded.has_names() {
    every at in chosen { is_right(@names[at], pages, rules, decoded.name(at)) }
  } by {
    prove every at in chosen { is_right(@names[at], pages, rules, decoded.name(at)) } by {
      a_sure_draft_is_right(@names[at], pages, rules, decoded.name(at))
    }
  }

  if pages.size == 1 {
    @write_from_one_page(chosen, pages, edit part, decoded)
  } else {
    @write_from_pages(chosen, pages, edit part, decoded)
  }
}

// Here an id is a rule's number. All the names' pieces are lined up first, so that writing them is
// one long loop.
simd fn Draft.write_from_one_page(
  self,
  chosen: [Int],
  pages: [Page],
  edit part: Part,
  decoded: ProofOnly<Decoded>,
) {
  proved require pages.size == 1 and @can_write(chosen, pages, decoded)
  spec are_sized = @has_text_sizes(chosen, pages, decoded)
  claim part.spells_only(old part, chosen)
  claim if are_sized {
    every at in chosen { is_written(part.answer(at), pages, decoded.name(at)) }
  }

  page = pages[0]
  room = chosen.sum(at => Int(@names[at].size)) + lane_count
  var pieces = List.filled(room, u8(0)), piece_count = 0, rule_count = 0, text_size = 0
  for done, at in chosen {
    invariant part.spells_only(old part, chosen)
    invariant 0 <= piece_count <= pieces.size and rule_count == ids_of(pieces[..piece_count]).size
    invariant if are_sized {
      text_size == text_of(page, pieces[..piece_count]).size
        and are_packed(
          part,
          chosen[..done],
          text_of(page, pieces[..piece_count]),
          ids_of(pieces[..piece_count]),
          pages,
          decoded,
        )
    }

    name = @names[at]
    rules_start = rule_count
    spec (earlier, was) = (pieces[..piece_count], part)
    spec own = @pieces[name.start..name.start + name.size]
    for first in 0..name.size by lane_count {
      invariant 0 <= piece_count <= pieces.size and rule_count == ids_of(pieces[..piece_count]).size
      invariant text_of(page, pieces[..piece_count])
        == text_of(page, earlier) + text_of(page, own[..min(first, own.size)])
      invariant ids_of(pieces[..piece_count])
        == ids_of(earlier) + ids_of(own[..min(first, own.size)])

      var row: Row = [0; lane_count]
      row.copy_from(@pieces[name.start + first..name.start + first + lane_count])
      in_name = low_bits(name.size - first)
      written = masks.bitmask_x64(k => id_of(row[k]) < silent) & in_name
      cites = masks.bitmask_x64(k => id_of(row[k]) < rules_per_page) & in_name
      spec size = min(name.size - first, lane_count)
      prove own[..first + size] == own[..first] + row[..size]
      proof silent_pieces_can_go(page, row, written, cites, size, lane_count)
      proof packing.a_mask_chooses_its_ones(row, cites)
      piece_count = packing.append(row, written, edit pieces, piece_count)
      rule_count += cites.count_ones()
    }

    proof one_page_joins_its_pieces(pages, decoded.name(at), own, own.size)
    part.set_packed(at, packed(text_size, name, rules_start, rule_count))
    text_size += name.text_size
    proof if are_sized {
      packing_one_more(
        was,
        part,
        chosen[..done],
        at,
        text_of(page, earlier),
        ids_of(earlier),
        pages,
        decoded,
      )
    }
  }

  spec unpadded = pieces[..piece_count]
  pieces[piece_count..piece_count + lane_count].fill(silent)
  pieces.truncate(piece_count.round_up(lane_count))
  proof padding_writes_nothing(page, pieces, piece_count)
  prove pieces[..piece_count] == unpadded
  part.set_contents(joined(pieces, page, text_size), cited(pieces, rule_count))
}

inline fn id_of(piece: u8) -> u8 {
  claim result == piece % capital_bit

  piece & ~capital_bit
}

// Returns the house's rules behind the pieces, which are padded to whole rows with silent ones.
simd fn cited(pieces: [u8], rule_count: Size) -> List<u32> {
  claim result.map(id => Int(id)) == ids_of(pieces)

  var ids = List.filled(rule_count + lane_count, u8(0)), end = 0
  for at in 0..pieces.size by lane_count {
    invariant 0 <= end <= ids.size
      and ids[..end].map(id => Int(id)) == ids_of(pieces[..min(at, pieces.size)])

    numbers = pieces[at..at + lane_count]
    var row: Row = [0; lane_count]
    for k in 0..lane_count { row[k] = id_of(numbers[k]) }
    cites = masks.bitmask_x64(k => row[k] < rules_per_page)
    proof a_mask_finds_the_ids(numbers, row, cites, lane_count)
    prove pieces[..at + lane_count] == pieces[..at] + numbers
    end = packing.append(row, cites, edit ids, end)
  }

  ids[..end].map(id => u32(id))
}

inline fn packed(text_start: Int, name: Drafted, rules_start: Int, rules_end: Int) -> Packed {
  Packed {
    text_start: u32(text_start),
    text_size: name.text_size,
    rules_start: u32(rules_start),
    rule_count: u8(rules_end - rules_start),
  }
}

// Returns the text of the same pieces.
fn joined(pieces: [u8], page: Page, text_size: Size) -> List<u8> {
  proved require page.has_pieces()
  claim result == text_of(page, pieces)

  var text = List.filled(text_size + lane_count, u8(0)), end = 0
  var loose = [u8(0); 4 * lane_count]
  for at in 0..pieces.size by lane_count {
    invariant 0 <= end <= text.size and text[..end] == text_of(page, pieces[..min(at, pieces.size)])

    numbers = pieces[at..at + lane_count]
    prove pieces[..at + lane_count] == pieces[..at] + numbers
    if spread(numbers, page, edit loose) {
      end = packing.append_except(loose, loose.size, no_byte, edit text, end)
    } else {
      for done, number in numbers {
        invariant 0 <= end <= text.size
          and text[..end] == text_of(page, pieces[..at]) + text_of(page, numbers[..done])

        end = write_piece(page, number, edit text, end)
      }
    }
  }

  text.truncate(end)
  text
}

// Writes four bytes for each of a row of pieces. Returns false if that isn't enough for one of
// them.
simd fn spread(numbers: [u8], page: Page, edit loose: [u8; 4 * lane_count]) -> Bool {
  require numbers.size == lane_count
  proved require page.has_pieces()
  claim if result {
    loose[..].filter(byte => byte != no_byte) == text_of(page, numbers)
  }

  var bytes = [[u8(0); lane_count]; 4]
  for place in 0..4 {
    invariant every p in 0..place {
      every k in 0..lane_count { bytes[p][k] == byte_of_piece(page, numbers[k], p) }
    }

    (small, capital) = (page.piece_bytes[0][place], page.piece_bytes[1][place])
    for k in 0..lane_count {
      (as_small, as_capital) = (small[numbers[k] & 127], capital[numbers[k] & 127])
      bytes[place][k] = if numbers[k] < capital_bit { as_small } else { as_capital }
    }
  }

  ordered = rows.along(bytes)
  for quarter in 0..4 {
    loose[quarter * lane_count..(quarter + 1) * lane_count].copy_from(ordered[quarter])
  }

  long = masks.bitmask_x64(k => bytes[0][k] == long_piece)
  proof if long == 0 { short_pieces_join(page, numbers, loose, lane_count) }
  long == 0
}

// Returns where the piece ends. Its padding is written too.
inline fn write_piece(page: Page, number: u8, edit text: [u8], start: Int) -> Int {
  proved require page.has_pieces()
  claim 0 <= start <= result <= text.size
    and text[..result] == (old text)[..start] + page.text_of(number)

  piece = page.pieces[number]
  text[start..start + piece.size].copy_from(piece)
  start + piece[max_piece_size]
}

fn Draft.write_from_pages(
  self,
  chosen: [Int],
  pages: [Page],
  edit part: Part,
  decoded: ProofOnly<Decoded>,
) {
  proved require pages.size > 1 and @can_write(chosen, pages, decoded)
  spec are_sized = @has_text_sizes(chosen, pages, decoded)
  claim part.spells_only(old part, chosen)
  claim if are_sized {
    every at in chosen { is_written(part.answer(at), pages, decoded.name(at)) }
  }

  text_size = chosen.sum(at => Int(@names[at].text_size))
  var text = List.filled(text_size + max_piece_size + 1, u8(0)), end: Size = 0
  var rules = List.filled(chosen.sum(at => Int(@names[at].size)), u32(0)), rule_count = 0
  for done, at in chosen {
    invariant part.spells_only(old part, chosen)
      and end <= text.size
      and 0 <= rule_count <= rules.size
    invariant if are_sized {
      are_packed(
        part,
        chosen[..done],
        text[..end],
        rules[..rule_count].map(each => Int(each)),
        pages,
        decoded,
      )
    }

    name = @names[at]
    (text_start, rules_start) = (end, rule_count)
    spec (earlier_text, earlier_rules, was) =
      (text[..end], rules[..rule_count].map(each => Int(each)), part)
    for step in 0..name.size {
      invariant end <= text.size
        and text[..end] == earlier_text + text_by(pages, decoded.name(at), step)
      invariant rules[..rule_count].map(each => Int(each))
        == earlier_rules + rules_by(pages, decoded.name(at), step)

      (page, piece) = (@page_numbers[name.start + step], @pieces[name.start + step])
      end = write_piece(pages[page], piece, edit text, end)
      rules[rule_count] = u32(page) * rules_per_page + id_of(piece)
      rule_count += Int(id_of(piece) < rules_per_page)
    }

    part.set_packed(at, packed(text_start, name, rules_start, rule_count))
  }

  text.truncate(end)
  rules.truncate(rule_count)
  part.set_contents(text, rules)
}
