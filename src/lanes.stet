// Runs the machines over a block of names, one in each vector lane.
//
// The names stand side by side in a grid, so that a row has the same position of every name, and
// all the work is done on whole rows.

part surveys

import masks
import cpu/filters
import ./decoder { Decoded, Extent }
import ./flags { Unmarked }
import ./identity
import ./machines { Machine, Machines, Page, Step, no_rule, reach, silent, unsure }
import ./rows { Row, Tile, lane_count, tile_size }
import ./symbols { missing, no_mark }

// A name with more letters than this is left to speller.stet, so that it can't hold up 63 others.
pub const max_letters = 96
const max_size = 2 * max_letters

// The rows before and after the names are as many as a machine can reach.
const margin = reach + 1
const grid_size = margin + max_size + margin

// A machine is stepped at this many places at once, which share the cost of loading its tables.
const stride = 4
type States = [Row; stride]

const blank: Row = [0; lane_count]

// What the rules do at one position of every name.
data Place {
  // On the page that's running, the id of the earliest rule that might fit, and of the earliest
  // that a missing vowel could upset.
  earliest: Row = blank,
  earliest_in_doubt: Row = blank,
  // These are for the earliest rule on any page. `walk` turns its id into a piece.
  page: Row = blank,
  piece: Row = blank,
  action: Row = blank,
  text_sizes: Row = blank,
  // In a survey, this is 0 once some rule surely fits.
  is_open: Row = blank,
}

pub type Block {
  letters: [Row; grid_size / 2],
  // Each letter's class in the machine that's running, followed by its mark.
  grid: [Row; grid_size],
  places: List<Place>,
  // The positions in use, which are those of the longest name and up to six more.
  pub readonly size: Int where 0 <= it <= max_size,
}

pub fn Block.new() -> Box<Block> {
  var block = Box.of(Block {
    letters: [[symbols.end; lane_count]; grid_size / 2],
    grid: [[no_mark; lane_count]; grid_size],
    places: [],
    size: 0,
  })

  block.letters[..margin / 2].fill([symbols.start; lane_count])
  block
}

// Puts a name in each of the first lanes.
pub simd fn Block.load(edit self, decoded: Decoded, names: [Extent]) {
  require names.size <= lane_count

  var starts = [0; lane_count], sizes: Row = [0; lane_count]
  for lane, name in names { (starts[lane], sizes[lane]) = (name.start, u8(name.size)) }

  // What the last names left behind is overwritten too.
  longest = Int(sizes.max() else panic("there are lanes"))
  for first in 0..max(longest, @size / 2) by tile_size {
    letters = rows.gather(decoded.letters, lane => starts[lane] + first)
    for row in 0..tile_size {
      @letters[margin / 2 + first + row] = within(sizes, first + row, letters[row], symbols.end)
    }

    marks = rows.gather(decoded.marks, lane => starts[lane] + first)
    for row in 0..tile_size {
      @grid[margin + 2 * (first + row) + 1] = within(sizes, first + row, marks[row], no_mark)
    }
  }

  @size = 2 * longest.round_up(stride)
  @places.grow_to(@size.round_up(tile_size), Place {})
}

// Returns the row, with `outside` in each lane whose name has ended before this letter.
inline fn within(sizes: Row, letter: Int, row: Row, outside: u8) -> Row {
  var kept: Row = [0; lane_count]
  for k in 0..lane_count {
    kept[k] = if u8(letter) < sizes[k] { row[k] } else { outside }
  }

  kept
}

pub simd fn Block.fingerprints(self) -> [u16; lane_count] {
  var hashes = [u16(0); lane_count]
  for at in 0..@size by 2 {
    (letters, marks) = (@letters[(margin + at) / 2], @grid[margin + at + 1])
    for k in 0..lane_count {
      hashes[k] = identity.add_to_short_fingerprint(hashes[k], letters[k], marks[k])
    }
  }

  hashes
}

// How spelling went. The masks have a bit for each lane.
pub data Walk { unsure: u64, stuck: u64, text_sizes: [u16; lane_count] }

// Chooses the piece to write at each position.
pub simd fn Block.spell(edit self, pages: [Page]) -> Walk {
  for number, page in reverse pages {
    @apply_defaults(page.defaults)
    for machine in page.machines { @apply_machine(machine) }
    @adopt(page, u8(number), number == pages.size - 1)
  }

  @walk()
}

inline fn Block.apply_defaults(edit self, defaults: [u8; 64]) {
  for at in 0..@size by 2 {
    (letters, marks) = (@letters[(margin + at) / 2], @grid[margin + at + 1])
    edit pair = @places[at..at + 2]
    for k in 0..lane_count { pair[0].earliest[k] = defaults[letters[k] & 63] }
    for k in 0..lane_count { pair[1].earliest[k] = defaults[marks[k] & 63] }
    for edit place in pair { place.earliest_in_doubt = [no_rule; lane_count] }
  }
}

inline fn Block.apply_machine(edit self, machine: Machine) {
  @classify(machine)
  for first in 0..@size by 2 * stride {
    at = first + machine.parity
    fits = @advance([[machine.first_state; lane_count]; stride], machine.steps, at)
    surely_fits = @advance(fits, machine.vowel_steps, at)

    edit places = @places[at..at + 2 * stride - 1]
    for row in 0..stride {
      edit place = places[2 * row]
      for k in 0..lane_count {
        in_doubt = fits[row][k] ^ surely_fits[row][k]
        place.earliest[k] = min(place.earliest[k], earliest_id(machine, fits[row][k]))
        place.earliest_in_doubt[k] = min(place.earliest_in_doubt[k], earliest_id(machine, in_doubt))
      }
    }
  }
}

inline fn earliest_id(machine: Machine, state: u8) -> u8 {
  min(machine.low_ids[state & 15], machine.high_ids[state >> 4])
}

// Puts the machine's classes in the grid, as far as it looks.
inline fn Block.classify(edit self, machine: Machine) {
  classes = machine.letter_classes
  first = margin + machine.parity + (machine.steps.first()?.offset else 0)
  end = margin + @size + (machine.steps.last()?.offset else 0)
  for at in first / 2..(end + 1) / 2 {
    letters = @letters[at]
    for k in 0..lane_count { @grid[2 * at][k] = classes[letters[k] & 63] }
  }
}

// Steps a machine in every lane, for the rules that would start at this position or the same one of
// the next three letters.
inline fn Block.advance(self, first_states: States, steps: [Step], at: Int) -> States {
  require 0 <= at <= max_size - 2 * stride + 1

  var states = first_states
  for step in steps {
    keeps = step.keeps
    for row in 0..stride {
      classes = @grid[margin + at + 2 * row + step.offset]
      for k in 0..lane_count { states[row][k] &= keeps[classes[k] & 15] }
    }
  }

  states
}

// Lets a page's rules replace those of the later pages, wherever it has one.
inline fn Block.adopt(edit self, page: Page, number: u8, is_last: Bool) {
  (actions, text_sizes) = (page.actions, page.text_sizes)
  for edit place in @places[..@size] {
    ids = place.earliest
    var action: Row = [0; lane_count], sizes: Row = [0; lane_count]
    for k in 0..lane_count {
      is_in_doubt = (place.earliest_in_doubt[k] == ids[k]) & (ids[k] != no_rule)
      action[k] = actions[ids[k] & 127] | if is_in_doubt { unsure } else { 0 }
      sizes[k] = text_sizes[ids[k] & 127]
    }

    if is_last {
      (place.page, place.piece) = ([number; lane_count], ids)
      (place.action, place.text_sizes) = (action, sizes)
    } else {
      for k in 0..lane_count {
        place.page[k] = if ids[k] != no_rule { number } else { place.page[k] }
        place.piece[k] = if ids[k] != no_rule { ids[k] } else { place.piece[k] }
        place.action[k] = if ids[k] != no_rule { action[k] } else { place.action[k] }
        place.text_sizes[k] = if ids[k] != no_rule { sizes[k] } else { place.text_sizes[k] }
      }
    }
  }
}

// Goes along each name, silencing the positions that an earlier rule has spelled, and choosing the
// capitalized piece where a capital is owed.
inline fn Block.walk(edit self) -> Walk {
  var to_skip: Row = [0; lane_count], taken: Row = [0; lane_count]
  var owed: Row = [machines.capital_bit; lane_count], text_sizes = [u16(0); lane_count]
  for edit place in @places[..@size] {
    var sizes: Row = [0; lane_count]
    for k in 0..lane_count {
      is_next = to_skip[k] == 0
      size = if owed[k] == 0 { place.text_sizes[k] & 15 } else { place.text_sizes[k] >> 4 }
      sizes[k] = if is_next { size } else { 0 }
      place.piece[k] = if is_next { place.piece[k] | owed[k] } else { silent }

      // With no rule, the count wraps to 255, so a lane that's stuck skips all the rest.
      action = if is_next { place.action[k] } else { 0 }
      to_skip[k] = (to_skip[k] | (action & machines.size_bits)) -% 1
      still_owed = if (action & machines.takes_capital) != 0 { 0 } else { owed[k] }
      owed[k] = if (action & machines.owes_capital) != 0 {
        machines.capital_bit
      } else {
        still_owed
      }

      taken[k] |= action
    }

    // This never wraps, since it's at most 192 pieces of 15 bytes.
    for k in 0..lane_count { text_sizes[k] +%= u16(sizes[k]) }
  }

  Walk {
    unsure: masks.bitmask_x64(k => (taken[k] & unsure) != 0),
    stuck: masks.bitmask_x64(k => to_skip[k] > machines.size_bits),
    text_sizes,
  }
}

// How many bytes each lane is unloaded as.
pub fn Block.lane_size(self) -> Int { @size.round_up(tile_size) }

// Writes out each lane's pieces, one lane after another.
pub simd fn Block.unload_pieces(self, edit bytes: [u8]) {
  @unload(edit bytes, place => place.piece)
}

// Does the same with the pages that they're on.
pub simd fn Block.unload_pages(self, edit bytes: [u8]) { @unload(edit bytes, place => place.page) }

inline fn Block.unload(self, edit bytes: [u8], row_of: fn(Place) -> Row) {
  lane_size = @lane_size()
  for first in 0..lane_size by tile_size {
    places = @places[first..first + tile_size]
    var tile: Tile = [[0; lane_count]; tile_size]
    for row in 0..tile_size { tile[row] = row_of(places[row]) }
    rows.scatter(tile, edit bytes, lane => lane * lane_size + first)
  }
}
