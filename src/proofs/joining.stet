// Shows that joining the lanes' pieces gives each name its own text and rules.

part of drafts

spec fn Drafted.has_pieces(
  self,
  pieces: [u8],
  page_numbers: [u8],
  pages: [Page],
  name: [u8],
) -> Bool {
  @size == name.size
    and (@size == 0 or @start + @size <= pieces.size)
    and every at in 0..name.size {
      pieces[@start + at] == piece_at(pages, name, at)
        and (pages.size <= 1
          or (page_numbers.get(@start + at) is some(page)
            and page == runs.pick(pages, name, at).page))
    }
}

spec fn Drafted.ends_surely(self, pages: [Page], name: [u8], size: Int) -> Bool {
  walker = runs.walker_at(pages, name, size)
  name.size <= size <= runs.max_walk
    and not walker.is_unsure()
    and not walker.is_stuck()
    and walker.text_size == @text_size
}

spec fn are_drafted(
  names: [Drafted],
  pieces: [u8],
  page_numbers: [u8],
  decoded: Decoded,
  pages: [Page],
) -> Bool {
  names.size == decoded.names.size and every at, drafted in names {
    name = decoded.name(at)
    drafted.is_of(name)
      and if drafted.is_sure {
        drafted.size > 0
          and drafted.has_pieces(pieces, page_numbers, pages, name)
          and any size: Int { drafted.ends_surely(pages, name, size) }
      }
  }
}

spec fn is_right(drafted: Drafted, pages: [Page], rules: [Rule], name: [u8]) -> Bool {
  model.always_gives(rules, name, some(text_by(pages, name, name.size)))
    and model.rules_from(rules, model.filled_with(name, symbols.sukun), 0)
      == rules_by(pages, name, name.size)
    and drafted.text_size == text_by(pages, name, name.size).size
}

proof fn a_sure_draft_is_right(drafted: Drafted, pages: [Page], rules: [Rule], name: [u8]) {
  require runs.follow(pages, rules),
    model.is_name(name),
    any size: Int { drafted.ends_surely(pages, name, size) }
  claim is_right(drafted, pages, rules, name)

  prove every size: Int {
    if drafted.ends_surely(pages, name, size) { is_right(drafted, pages, rules, name) }
  } by {
    runs.a_sure_lane_is_right(pages, rules, name, size)
  }
}

spec fn Draft.can_write(self, chosen: [Int], pages: [Page], decoded: Decoded) -> Bool {
  (every page in pages { page.has_pieces() }) and every at in chosen {
    0 <= at < @names.size
      and @names[at].size > 0
      and @names[at].has_pieces(@pieces, @page_numbers, pages, decoded.name(at))
  }
}

// Each text's place is found by adding up the sizes of those before it.
spec fn Draft.has_text_sizes(self, chosen: [Int], pages: [Page], decoded: Decoded) -> Bool {
  every at in chosen {
    0 <= at < @names.size
      and @names[at].text_size == text_by(pages, decoded.name(at), decoded.name(at).size).size
  }
}

spec fn is_written(answer: spellings.Answer, pages: [Page], name: [u8]) -> Bool {
  answer is :by_rules(text, used)
    and text == text_by(pages, name, name.size)
    and used.map(each => Int(each)) == rules_by(pages, name, name.size)
}

// Each of these names is packed, and refers to its own part of the text and the rules.
spec fn are_packed(
  part: Part,
  chosen: [Int],
  text: [u8],
  rules: [Int],
  pages: [Page],
  decoded: Decoded,
) -> Bool {
  every at in chosen {
    part.packed_at(at) is some(place) and refers_to(place, text, rules, pages, decoded.name(at))
  }
}

spec fn refers_to(place: Packed, text: [u8], rules: [Int], pages: [Page], name: [u8]) -> Bool {
  (text_end, rules_end) =
    (Int(place.text_start) + place.text_size, Int(place.rules_start) + place.rule_count)
  text_end <= text.size
    and text[place.text_start..text_end] == text_by(pages, name, name.size)
    and rules_end <= rules.size
    and rules[place.rules_start..rules_end] == rules_by(pages, name, name.size)
}

proof fn packing_one_more(
  before: Part,
  part: Part,
  chosen: [Int],
  at: Int,
  text: [u8],
  rules: [Int],
  pages: [Page],
  decoded: Decoded,
) {
  spec name = decoded.name(at)
  spec (own_text, own_rules) = (text_by(pages, name, name.size), rules_by(pages, name, name.size))

  require are_packed(before, chosen, text, rules, pages, decoded)
  require every other in chosen {
    other == at or part.packed_at(other) == before.packed_at(other)
  }

  require part.packed_at(at) is some(place)
    and place.text_start == text.size
    and place.text_size == own_text.size
    and place.rules_start == rules.size
    and place.rule_count == own_rules.size

  claim are_packed(part, chosen + [at], text + own_text, rules + own_rules, pages, decoded)
}

// What some pieces of one page write, and the house's rules behind them.
spec fn text_of(page: Page, pieces: [u8]) -> [u8] { pieces.flat_map(piece => page.text_of(piece)) }

spec fn ids_of(pieces: [u8]) -> [Int] {
  pieces.flat_map(piece => if piece % capital_bit < rules_per_page {
    [Int(piece % capital_bit)]
  } else {
    []
  })
}

proof fn one_page_joins_its_pieces(pages: [Page], name: [u8], pieces: [u8], count: Int) {
  require pages.size == 1,
    0 <= count <= pieces.size,
    every at in 0..pieces.size { pieces[at] == piece_at(pages, name, at) }
  decreases count
  claim text_of(pages[0], pieces[..count]) == text_by(pages, name, count)
    and ids_of(pieces[..count]) == rules_by(pages, name, count)

  if count > 0 { one_page_joins_its_pieces(pages, name, pieces, count - 1) }
}

proof fn silent_pieces_can_go(
  page: Page,
  row: [u8],
  written: u64,
  cites: u64,
  size: Int,
  count: Int,
) {
  require page.has_pieces(),
    row.size == lane_count,
    0 <= size <= lane_count,
    0 <= count <= lane_count
  require every k in 0..lane_count {
    (((written >> k) & 1) == 1) == (k < size and row[k] % capital_bit < silent)
  }

  require every k in 0..lane_count {
    (((cites >> k) & 1) == 1) == (k < size and row[k] % capital_bit < rules_per_page)
  }

  decreases count
  claim text_of(page, packing.chosen(row, written, count)) == text_of(page, row[..min(count, size)])
  claim ids_of(packing.chosen(row, written, count)) == ids_of(row[..min(count, size)])
  claim packing.chosen(row, cites, count).size == ids_of(row[..min(count, size)]).size

  if count > 0 {
    silent_pieces_can_go(page, row, written, cites, size, count - 1)
    prove row[..count] == row[..count - 1] + [row[count - 1]]
  }
}

proof fn padding_writes_nothing(page: Page, pieces: [u8], size: Int) {
  require page.has_pieces(),
    0 <= size <= pieces.size,
    every at in size..pieces.size { pieces[at] == silent }
  decreases pieces.size - size
  claim text_of(page, pieces) == text_of(page, pieces[..size])
    and ids_of(pieces) == ids_of(pieces[..size])

  if size < pieces.size { padding_writes_nothing(page, pieces, size + 1) }
}

proof fn a_mask_finds_the_ids(pieces: [u8], ids: [u8], cites: u64, count: Int) {
  require pieces.size == lane_count, ids.size == lane_count, 0 <= count <= lane_count
  require every k in 0..lane_count {
    ids[k] == pieces[k] % capital_bit and (((cites >> k) & 1) == 1) == (ids[k] < rules_per_page)
  }

  decreases count
  claim packing.chosen(ids, cites, count).map(id => Int(id)) == ids_of(pieces[..count])

  if count > 0 { a_mask_finds_the_ids(pieces, ids, cites, count - 1) }
}

spec fn byte_of_piece(page: Page, piece: u8, place: Int) -> u8 {
  require 0 <= place < 4

  page.piece_bytes[piece / capital_bit][place][piece % capital_bit]
}

proof fn short_pieces_join(page: Page, pieces: [u8], loose: [u8], count: Int) {
  require page.has_pieces(), loose.size == 4 * pieces.size, 0 <= count <= pieces.size
  require every at in 0..loose.size { loose[at] == byte_of_piece(page, pieces[at / 4], at % 4) }
  require every piece in pieces { byte_of_piece(page, piece, 0) != long_piece }
  decreases count
  claim loose[..4 * count].filter(byte => byte != no_byte) == text_of(page, pieces[..count])

  if count > 0 {
    short_pieces_join(page, pieces, loose, count - 1)
    (piece, at) = (pieces[count - 1], 4 * count - 4)
    four = [loose[at], loose[at + 1], loose[at + 2], loose[at + 3]]
    prove four[..].filter(byte => byte != no_byte) == page.text_of(piece)
  }
}
