// Runs the machines over a block of names, one in each vector lane.
//
// The names stand side by side in a grid, so that a row has the same position of every name. A name
// is copied in, and its spelling out, a lane at a time. All the work between is done on whole rows.

import ./decoder { Decoded, Extent }
import ./identity
import ./machines { Machine, Machines, Step, reach, unsure }
import ./rows { Lane, Row, lane_count, tile_size }
import ./spellings { Builder }
import ./symbols { Symbol, no_mark }

// A name with more symbols than this is left to speller.stet, so that it can't hold up 63 others.
const max_size = 192

// The rows before and after the names are as many as a machine can reach.
const margin = reach + 1
const grid_size = margin + max_size + margin

type Position = Int where 0 <= it < max_size
type NameSize = Int where 0 <= it <= max_size
type Grid = [Row; grid_size]

pub type Block {
  grid: Grid,
  // The grid again, with each letter replaced by its class in the machine that's running.
  classes: Grid,
  // What the winning rule does and writes at each position.
  actions: [Row; max_size],
  pieces: [[u16; lane_count]; max_size],
  // A lane that holds no name has the size 0.
  sizes: [NameSize; lane_count],
  longest: NameSize,
  // All the actions that were taken in each lane, combined.
  taken: Row,
  fingerprints: [u32; lane_count],
  // Where one spelling is put together.
  text: [u8; max_size * machines.piece_room],
  rules: [u32; max_size],
}

pub fn Block.new() -> Box<Block> {
  var block = Box.of(Block {
    grid: [[0; lane_count]; grid_size],
    classes: [[0; lane_count]; grid_size],
    actions: [[0; lane_count]; max_size],
    pieces: [[0; lane_count]; max_size],
    sizes: [0; lane_count],
    longest: 0,
    taken: [0; lane_count],
    fingerprints: [0; lane_count],
    text: [0; max_size * machines.piece_room],
    rules: [0; max_size],
  })

  for row in 0..grid_size {
    block.grid[row] = [outside(row); lane_count]
    block.classes[row] = [outside(row); lane_count]
  }

  block
}

// Returns what a row holds where there's no name.
fn outside(row: Int) -> Symbol {
  if row % 2 == 1 { no_mark } else if row < margin { symbols.start } else { symbols.end }
}

// Puts a name in each of the first lanes. A lane stays empty if its name is unreadable or too long.
pub simd fn Block.load(edit self, decoded: Decoded, names: [Extent]) {
  require names.size <= lane_count

  @clear()
  var starts = [0; lane_count], sizes: Row = [0; lane_count]
  for lane, name in names {
    size = NameSize.of(2 * name.size) else continue
    (starts[lane], sizes[lane], @sizes[lane]) = (name.start, u8(size), size)
    @longest = max(@longest, size)
  }

  for first in 0..@longest by 2 * tile_size {
    letters = rows.gather(decoded.letters, lane => starts[lane] + first / 2)
    marks = rows.gather(decoded.marks, lane => starts[lane] + first / 2)
    for row in 0..tile_size {
      at = first + 2 * row
      for k in 0..lane_count {
        @grid[margin + at][k] = if u8(at) < sizes[k] { letters[row][k] } else { symbols.end }
        @grid[margin + at + 1][k] = if u8(at) < sizes[k] { marks[row][k] } else { no_mark }
      }

      @classes[margin + at + 1] = @grid[margin + at + 1]
    }
  }
}

fn Block.clear(edit self) {
  for at in 0..@longest by 2 {
    @grid[margin + at] = [symbols.end; lane_count]
    @grid[margin + at + 1] = [no_mark; lane_count]
    @classes[margin + at + 1] = [no_mark; lane_count]
  }

  @sizes = [0; lane_count]
  @longest = 0
}

pub simd fn Block.run(edit self, compiled: Machines) {
  @take_fingerprints()
  @apply_defaults(compiled.default_actions)

  // A match overwrites whatever is there, so the machine with the earliest rules goes last.
  for machine in reverse compiled.machines { @apply_machine(machine) }
  @choose_pieces()
}

inline fn Block.take_fingerprints(edit self) {
  var hashes = [u32(0); lane_count]
  for at in 0..@longest by 2 {
    letters = @grid[margin + at]
    marks = @grid[margin + at + 1]
    for k in 0..lane_count {
      hashes[k] = identity.add_to_fingerprint(hashes[k], letters[k], marks[k])
    }
  }

  @fingerprints = hashes
}

inline fn Block.apply_defaults(edit self, default_actions: [u8; 64]) {
  for at in 0..@longest {
    row = @grid[margin + at]
    var actions = [u8(0); lane_count], pieces = [u16(0); lane_count]
    for k in 0..lane_count { actions[k] = default_actions[row[k] & 63] }
    for k in 0..lane_count { pieces[k] = 2 * u16(row[k]) }
    @actions[at] = actions
    @pieces[at] = pieces
  }
}

// The position of the lowest bit that's set in a byte's low half and in its high half, or else 8.
const first_low_bit: [u8; 16] = [8, 0, 1, 0, 2, 0, 1, 0, 3, 0, 1, 0, 2, 0, 1, 0]
const first_high_bit: [u8; 16] = [8, 4, 5, 4, 6, 4, 5, 4, 7, 4, 5, 4, 6, 4, 5, 4]

inline fn Block.apply_machine(edit self, machine: Machine) {
  letter_classes = machine.letter_classes
  for at in 0..margin + @longest + margin by 2 {
    letters = @grid[at]
    var classes = [u8(0); lane_count]
    for k in 0..lane_count { classes[k] = letter_classes[letters[k] & 63] }
    @classes[at] = classes
  }

  rule_actions = machine.actions
  for at in machine.parity..@longest by 2 {
    fits = advance([machine.first_state; lane_count], machine.steps, @classes, at)
    surely_fits = advance(fits, machine.vowel_steps, @classes, at)

    var winners = [u8(0); lane_count], actions = @actions[at], pieces = @pieces[at]
    for k in 0..lane_count {
      winners[k] = min(first_low_bit[fits[k] & 15], first_high_bit[fits[k] >> 4])
    }

    for k in 0..lane_count {
      winner_bit = fits[k] & (0 -% fits[k])
      doubt = if (winner_bit & surely_fits[k]) == 0 { unsure } else { 0 }
      action = rule_actions[winners[k] & 15] | doubt
      actions[k] = if fits[k] != 0 { action } else { actions[k] }
    }

    for k in 0..lane_count {
      piece = machine.first_piece +% 2 * u16(winners[k])
      pieces[k] = if u16(winners[k]) < 8 { piece } else { pieces[k] }
    }

    @actions[at] = actions
    @pieces[at] = pieces
  }
}

// Steps a machine in every lane, for the rules that would start at this position.
inline fn advance(first_state: Row, steps: [Step], classes: Grid, at: Position) -> Row {
  var state = first_state
  for step in steps {
    keeps = step.keeps
    row = classes[margin + at + step.offset]
    for k in 0..lane_count { state[k] &= keeps[row[k] & 15] }
  }

  state
}

// Goes along each name, blanking the positions that an earlier rule has spelled, and choosing the
// capitalized piece where a capital is owed.
inline fn Block.choose_pieces(edit self) {
  var to_skip = [u8(0); lane_count], is_owed = [u8(1); lane_count], taken = [u8(0); lane_count]
  for at in 0..@longest {
    actions = @actions[at]
    var pieces = @pieces[at]
    for k in 0..lane_count {
      piece = pieces[k] | u16(is_owed[k])
      pieces[k] = if u16(to_skip[k]) == 0 { piece } else { machines.blank_piece }
    }

    for k in 0..lane_count {
      action = if to_skip[k] == 0 { actions[k] } else { 0 }
      to_skip[k] = (to_skip[k] | (action & machines.size_bits)) -% 1
      still_owed = if (action & machines.takes_capital) != 0 { 0 } else { is_owed[k] }
      is_owed[k] = if (action & machines.owes_capital) != 0 { 1 } else { still_owed }
      taken[k] |= action
    }

    @pieces[at] = pieces
  }

  @taken = taken
}

// Returns none if the lane is empty.
pub fn Block.fingerprint(self, lane: Lane) -> u32? {
  if @sizes[lane] == 0 { none } else { @fingerprints[lane] }
}

// Records a lane's spelling. Returns false if the lane is empty or the machines weren't sure.
pub fn Block.spell_into(
  edit self,
  edit results: Builder,
  index: Int,
  lane: Lane,
  compiled: Machines,
) -> Bool {
  if @sizes[lane] == 0 or (@taken[lane] & unsure) != 0 { return false }

  var text_size = 0, rule_count = 0
  for at in 0..@sizes[lane] {
    piece = compiled.pieces[@pieces[at][lane]]
    @text[text_size..text_size + machines.piece_room].copy_from(piece.bytes)
    @rules[rule_count] = piece.rule
    text_size += piece.size
    rule_count += piece.citations
  }

  results.set_by_rules(index, @text[..text_size], @rules[..rule_count])
  true
}
