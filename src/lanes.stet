// Runs the machines over a block of names, one in each vector lane.
//
// The names stand side by side in a grid, so that a row has the same position of every name, and
// all the work is done on whole rows.

part surveys, proofs/grid

import masks
import ./decoder { Decoded, Extent }
import ./flags { Unmarked }
import ./identity
import ./machines { Machine, Machines, Page, Step, no_rule, reach, silent, unsure }
import ./packing
import ./rows { Lane, Row, Tile, lane_count, tile_size }
import ./runs {
  Pick, Walker, class_at, machine_rank, pick, piece_at, rank_after, state_after, walker_at,
}
import ./symbols { missing, no_mark, symbol_in }

// A name with more letters than this is left to speller.stet, so that it can't hold up 63 others.
pub const max_letters = 96
const max_size = 2 * max_letters

// The rows before and after the names are as many as a machine can reach.
const margin = reach + 1
const grid_size = margin + max_size + margin

// A machine is stepped at this many places at once, which share the cost of loading its tables.
const stride = 4
type States = [Row; stride]

// How many symbols a lane has, a position among them, and one that starts a stride.
type NameSize = Int where 0 <= it <= max_size
type Position = Int where 0 <= it < max_size
type FirstPosition = Int where 0 <= it <= max_size - 2 * stride + 1

const blank: Row = [0; lane_count]

// In a style of several pages, what the earliest rule on any of them does at one position.
data Choice { page: Row = blank, id: Row = blank, action: Row = blank, text_sizes: Row = blank }

pub type Block {
  letters: [Row; grid_size / 2],
  // Each letter's class in the machine that's running, followed by its mark.
  grid: [Row; grid_size],
  // While a page runs, each position has the rank of the earliest rule that might fit there. In the
  // end it has what's to be unloaded.
  results: [Row; max_size],
  choices: List<Choice>,
  // The positions in use, which are those of the longest name and up to six more.
  pub readonly size: NameSize,
  // The symbols of the name in each lane.
  pub readonly names: ProofOnly<List<List<u8>>>,
}
  claim @size % (2 * stride) == 0 and @names.size == lane_count
  claim every name in @names { name.size <= @size and name.size % 2 == 0 }
  claim every row in 0..grid_size / 2 {
    every lane in 0..lane_count {
      @letters[row][lane] == symbol_in(@names[lane], 2 * row - margin)
    }
  }
  claim every row in 0..grid_size / 2 {
    every lane in 0..lane_count {
      @grid[2 * row + 1][lane] == symbol_in(@names[lane], 2 * row + 1 - margin)
    }
  }

pub fn Block.new() -> Box<Block> {
  var letters: [Row; grid_size / 2] = [[symbols.end; lane_count]; grid_size / 2]
  letters[..margin / 2].fill([symbols.start; lane_count])
  Box.of(Block {
    letters,
    grid: [[no_mark; lane_count]; grid_size],
    results: [blank; max_size],
    choices: [],
    size: 0,
    names: proof_only(range_list(0, lane_count).map(_ => List<u8>())),
  })
}

// Puts a name in each of the first lanes.
pub simd fn Block.load(edit self, decoded: Decoded, names: [Extent]) {
  require names.size <= lane_count
  proved require every name in names { 2 * name.size <= max_size }
  claim every lane in 0..names.size { @names[lane] == decoded.symbols_of(names[lane]) }

  var starts: [Size; lane_count] = [0; lane_count], sizes = blank
  for lane, name in names { (starts[lane], sizes[lane]) = (name.start, u8(name.size)) }

  // What the last names left behind is overwritten too.
  longest = Int(sizes.max() else panic("there are lanes"))
  spec loaded = range_list(0, lane_count)
    .map(lane => if lane < names.size { decoded.symbols_of(names[lane]) } else { [] })
  prove every lane in 0..lane_count {
    loaded[lane].size == 2 * sizes[lane] and sizes[lane] <= longest
  }

  for first in 0..max(longest, @size / 2) by tile_size {
    invariant every row in 0..grid_size / 2 {
      every lane in 0..lane_count {
        name = if margin / 2 <= row < margin / 2 + first { loaded[lane] } else { @names[lane] }
        @letters[row][lane] == symbol_in(name, 2 * row - margin)
          and @grid[2 * row + 1][lane] == symbol_in(name, 2 * row + 1 - margin)
      }
    }

    var letters: Tile = [blank; tile_size], marks: Tile = [blank; tile_size]
    rows.gather(decoded.letters[first..], starts, edit letters)
    rows.gather(decoded.marks[first..], starts, edit marks)
    for at in first..first + tile_size {
      invariant every row in 0..grid_size / 2 {
        every lane in 0..lane_count {
          name = if margin / 2 <= row < margin / 2 + at { loaded[lane] } else { @names[lane] }
          @letters[row][lane] == symbol_in(name, 2 * row - margin)
            and @grid[2 * row + 1][lane] == symbol_in(name, 2 * row + 1 - margin)
        }
      }

      letter_row = cut_off(letters[at - first], at, sizes, symbols.end)
      mark_row = cut_off(marks[at - first], at, sizes, no_mark)
      prove every lane in 0..lane_count { letter_row[lane] == symbol_in(loaded[lane], 2 * at) }
      prove every lane in 0..lane_count { mark_row[lane] == symbol_in(loaded[lane], 2 * at + 1) }
      @letters[margin / 2 + at] = letter_row
      @grid[margin + 2 * at + 1] = mark_row
    }
  }

  @size = 2 * longest.round_up(stride)
  @names = proof_only(loaded)
}

// Replaces what the lanes have at this letter with `filler`, where that's past the end of their
// names.
inline fn cut_off(row: Row, at: Int, sizes: Row, filler: u8) -> Row {
  claim every k in 0..lane_count {
    result[k] == if at < sizes[k] { row[k] } else { filler }
  }

  var cut = blank
  for k in 0..lane_count {
    symbol = row[k]
    cut[k] = if u8(at) < sizes[k] { symbol } else { filler }
  }

  cut
}

pub simd fn Block.fingerprints(self) -> [u16; lane_count] {
  claim never panics
  claim every k in 0..lane_count {
    result[k] == u16.wrap(identity.fingerprint_in(@names[k], @names[k].size / 2))
  }

  var hashes = [u16(0); lane_count]
  for at in 0..@size / 2 {
    invariant every k in 0..lane_count {
      hashes[k] == u16.wrap(identity.fingerprint_in(@names[k], min(at, @names[k].size / 2)))
    }

    (letters, marks) = (@letters[margin / 2 + at], @grid[margin + 2 * at + 1])

    for k in 0..lane_count {
      hashes[k] = identity.add_to_short_fingerprint(hashes[k], letters[k], marks[k])
    }
  }

  hashes
}

// How spelling went. The masks have a bit for each lane.
pub data Walk { unsure: u64, stuck: u64, text_sizes: [u16; lane_count] }

pub spec fn Walk.has(self, lane: Lane, walker: Walker) -> Bool {
  (((@unsure >> lane) & 1) == 1) == walker.is_unsure()
    and (((@stuck >> lane) & 1) == 1) == walker.is_stuck()
    and @text_sizes[lane] == walker.text_size
}

// The results have the pieces that these pages give each name.
pub spec fn Block.has_pieces(self, pages: [Page]) -> Bool {
  (every at in 0..@size {
    every k in 0..lane_count { @results[at][k] == piece_at(pages, @names[k], at) }
  })
    and (pages.size == 1
      or (@choices.size == @size.round_up(tile_size) and every at in 0..@size {
        every k in 0..lane_count { @choices[at].page[k] == pick(pages, @names[k], at).page }
      }))
}

// Chooses the piece to write at each position.
pub simd fn Block.spell(edit self, pages: [Page]) -> Walk {
  require pages.size <= machines.max_pages
  claim never panics
  claim @names == old @names and @size == old @size and @has_pieces(pages)
  claim every lane in 0..lane_count { result.has(lane, walker_at(pages, @names[lane], @size)) }

  (style, names): (ProofOnly<List<Page>>, ProofOnly<List<List<u8>>>) = (proof_only(pages), @names)
  if pages is [page] {
    @run(page)
    (actions, text_sizes) = (page.actions, page.text_sizes)
    return walk(
      edit @results[..@size],
      style,
      names,
      (_, ranks) => choice_by(ranks, actions, text_sizes),
    )
  }

  @choices.clear()
  @choices.grow_to(@lane_size(), Choice { id: [no_rule; lane_count] })
  for number, page in reverse pages {
    invariant every at in 0..@size { @choices[at].has_picks(pages, number, @names, at) }

    @run(page)
    for at in 0..@size {
      invariant every i in 0..@size {
        @choices[i].has_picks(pages, if i < at { number } else { number + 1 }, @names, i)
      }

      adopt(edit @choices[at], choice_by(@results[at], page.actions, page.text_sizes), u8(number))
    }
  }

  walk(edit @results[..@size], style, names, (at, _) => @choices[at])
}

// The earlier of two rules has the lower rank, whose last bit says that a missing vowel could upset
// the rule.
inline fn rank_of(id: u8, is_in_doubt: Bool) -> u8 {
  (id <<% 1) | if is_in_doubt { 1 } else { 0 }
}

inline fn choice_by(ranks: Row, actions: [u8; 128], text_sizes: [u8; 128]) -> Choice {
  claim every k in 0..lane_count {
    result.id[k] == ranks[k] >> 1
      and result.text_sizes[k] == text_sizes[ranks[k] >> 1]
      and result.action[k]
        == (actions[ranks[k] >> 1] | if (ranks[k] & 1) != 0 { unsure } else { 0 })
  }

  var choice = Choice {}
  for k in 0..lane_count {
    id = ranks[k] >> 1
    choice.id[k] = id
    choice.action[k] = actions[id] | if (ranks[k] & 1) != 0 { unsure } else { 0 }
    choice.text_sizes[k] = text_sizes[id]
  }

  choice
}

// Lets a page's rule replace that of a later page, wherever it has one.
inline fn adopt(edit choice: Choice, earlier: Choice, page: u8) {
  claim every k in 0..lane_count {
    winner = if earlier.id[k] != no_rule { earlier } else { old choice }
    choice.id[k] == winner.id[k]
      and choice.action[k] == winner.action[k]
      and choice.text_sizes[k] == winner.text_sizes[k]
      and choice.page[k] == if earlier.id[k] != no_rule { page } else { (old choice).page[k] }
  }

  for k in 0..lane_count {
    wins = earlier.id[k] != no_rule
    choice.page[k] = if wins { page } else { choice.page[k] }
    choice.id[k] = if wins { earlier.id[k] } else { choice.id[k] }
    choice.action[k] = if wins { earlier.action[k] } else { choice.action[k] }
    choice.text_sizes[k] = if wins { earlier.text_sizes[k] } else { choice.text_sizes[k] }
  }
}

simd fn Block.run(edit self, page: Page) {
  claim @names == old @names and @size == old @size and @choices == old @choices
  claim every at in 0..@size {
    every k in 0..lane_count { @results[at][k] == runs.page_rank(page, @names[k], at) }
  }

  for at in 0..@size {
    invariant every i in 0..at {
      every k in 0..lane_count { @results[i][k] == rank_after(page, 0, @names[k], i) }
    }

    symbols_here = @symbols_at(at)
    var ranks = blank
    for k in 0..lane_count {
      ranks[k] = rank_of(page.defaults[symbols_here[k] & 63], false)
    }

    @results[at] = ranks
  }

  for done, machine in page.machines {
    invariant every at in 0..@size {
      every k in 0..lane_count { @results[at][k] == rank_after(page, done, @names[k], at) }
    }

    @apply(machine)
  }
}

inline fn Block.symbols_at(self, at: Position) -> Row {
  claim every k in 0..lane_count { result[k] == symbol_in(@names[k], at) }

  if at % 2 == 0 { @letters[(margin + at) / 2] } else { @grid[margin + at] }
}

inline fn Block.apply(edit self, machine: Machine) {
  claim @names == old @names and @size == old @size and @choices == old @choices
  claim has_ranks(@results, old @results, machine, @names, @size)

  @classify(machine)
  (low_ids, high_ids) = (machine.low_ids, machine.high_ids)
  for first in 0..@size by 2 * stride {
    invariant first % (2 * stride) == 0 and @size % (2 * stride) == 0

    at = first + machine.parity
    (fits, surely_fits) = @states_at(machine, at)
    for row in 0..stride {
      invariant has_ranks(@results, old @results, machine, @names, first + 2 * row)

      var ranks = @results[at + 2 * row]
      for k in 0..lane_count {
        invariant every i in 0..lane_count {
          ranks[i]
            == if i < k {
              min(@results[at + 2 * row][i], machine_rank(machine, @names[i], at + 2 * row))
            } else {
              @results[at + 2 * row][i]
            }
        }

        state = fits[row][k]
        id = min(low_ids[state & 15], high_ids[state >> 4])
        first_bit = state & (0 -% state)
        rank = rank_of(id, (first_bit & ~surely_fits[row][k]) != 0)
        prove rank == machine_rank(machine, @names[k], at + 2 * row)
        ranks[k] = min(ranks[k], rank)
      }

      @results[at + 2 * row] = ranks
    }
  }
}

inline fn Block.classify(edit self, machine: Machine) {
  claim @names == old @names
    and @size == old @size
    and @choices == old @choices
    and @results == old @results
  claim is_classified(@grid, @letters, @size, machine)

  classes = machine.letter_classes
  first = margin + machine.parity + (machine.steps.first()?.offset else 0)
  end = margin + @size + (machine.steps.last()?.offset else 0)
  for at in first / 2..(end + 1) / 2 {
    letters = @letters[at]
    var row = blank
    for k in 0..lane_count { row[k] = classes[letters[k] & 63] }
    @grid[2 * at] = row
  }
}

// Returns the rules that might fit and those that surely do, at this position and the same one of
// the next three letters.
inline fn Block.states_at(self, machine: Machine, at: FirstPosition) -> (States, States) {
  proved require is_classified(@grid, @letters, @size, machine)
    and at % 2 == machine.parity
    and at + 2 * stride - 2 < @size
  claim every row in 0..stride {
    every k in 0..lane_count {
      result.0[row][k] == runs.fitting(machine, @names[k], at + 2 * row)
        and result.1[row][k] == runs.surely_fitting(machine, @names[k], at + 2 * row)
    }
  }

  classes: ProofOnly<[u8; 64]> = proof_only(machine.letter_classes)

  fits = @advance([[machine.first_state; lane_count]; stride], machine.steps, classes, at)
  (fits, @advance(fits, machine.vowel_steps, classes, at))
}

// Steps a machine in every lane, at those four positions.
inline fn Block.advance(
  self,
  first_states: States,
  steps: [Step],
  table: ProofOnly<[u8; 64]>,
  at: FirstPosition,
) -> States {
  proved require every step in steps {
    every row in 0..stride {
      every k in 0..lane_count {
        (@grid[margin + at + 2 * row + step.offset][k] & 15)
          == class_at(table, @names[k], at + 2 * row + step.offset)
      }
    }
  }

  claim every row in 0..stride {
    every k in 0..lane_count {
      result[row][k]
        == state_after(first_states[row][k], steps, steps.size, table, @names[k], at + 2 * row)
    }
  }

  var states = first_states
  for done, step in steps {
    invariant every r in 0..stride {
      every k in 0..lane_count {
        states[r][k] == state_after(first_states[r][k], steps, done, table, @names[k], at + 2 * r)
      }
    }

    spec before = states
    keeps = step.keeps
    for row in 0..stride {
      invariant every r in 0..stride {
        every k in 0..lane_count {
          states[r][k]
            == if r < row {
              before[r][k] & keeps[@grid[margin + at + 2 * r + step.offset][k] & 15]
            } else {
              before[r][k]
            }
        }
      }

      classes = @grid[margin + at + 2 * row + step.offset]
      for k in 0..lane_count { states[row][k] &= keeps[classes[k] & 15] }
    }
  }

  states
}

// Goes along each name and replaces its results with pieces. It silences the positions that an
// earlier rule has spelled, and chooses the capitalized piece where a capital is owed.
inline fn walk(
  edit results: [Row],
  pages: ProofOnly<List<Page>>,
  names: ProofOnly<List<List<u8>>>,
  choice_at: pure fn(Int, Row) -> Choice,
) -> Walk {
  proved require names.size == lane_count and every at in 0..results.size {
    every k in 0..lane_count {
      choice_at(at, results[at]).does(k, pick(pages, names[k], at))
    }
  }

  claim every at in 0..results.size {
    every k in 0..lane_count { results[at][k] == piece_at(pages, names[k], at) }
  }

  claim every k in 0..lane_count { result.has(k, walker_at(pages, names[k], results.size)) }

  var to_skip = blank, taken = blank
  var owed: Row = [machines.capital_bit; lane_count], text_sizes = [u16(0); lane_count]
  for at in 0..results.size {
    invariant every k in 0..lane_count {
      walker_at(pages, names[k], at)
        == Walker { to_skip: to_skip[k], owed: owed[k], taken: taken[k], text_size: text_sizes[k] }
    }

    choice = choice_at(at, results[at])
    prove every k in 0..lane_count { choice.does(k, pick(pages, names[k], at)) }
    var sizes = blank, pieces = blank
    for k in 0..lane_count {
      invariant every i in 0..lane_count {
        walker = walker_at(pages, names[i], if i < k { at + 1 } else { at })
        to_skip[i] == walker.to_skip
          and owed[i] == walker.owed
          and taken[i] == walker.taken
          and (text_sizes[i] +% u16(sizes[i])) == walker.text_size
      }

      invariant every i in 0..lane_count {
        if i < k { pieces[i] == piece_at(pages, names[i], at) } else { sizes[i] == 0 }
      }

      is_next = to_skip[k] == 0
      size = if owed[k] == 0 { choice.text_sizes[k] & 15 } else { choice.text_sizes[k] >> 4 }
      sizes[k] = if is_next { size } else { 0 }
      pieces[k] = if is_next { choice.id[k] | owed[k] } else { silent }

      // With no rule, the count wraps to 255, so a lane that's stuck skips all the rest.
      action = if is_next { choice.action[k] } else { 0 }
      to_skip[k] = (to_skip[k] | (action & machines.size_bits)) -% 1
      still_owed = if (action & machines.takes_capital) != 0 { 0 } else { owed[k] }
      owed[k] = if (action & machines.owes_capital) != 0 {
        machines.capital_bit
      } else {
        still_owed
      }

      taken[k] |= action
    }

    // This never wraps, since it's at most 192 pieces of 15 bytes.
    for k in 0..lane_count { text_sizes[k] +%= u16(sizes[k]) }
    results[at] = pieces
  }

  Walk {
    unsure: masks.bitmask_x64(k => (taken[k] & unsure) != 0),
    stuck: masks.bitmask_x64(k => to_skip[k] > machines.size_bits),
    text_sizes,
  }
}

// How many bytes each lane is unloaded as.
pub fn Block.lane_size(self) -> Int { @size.round_up(tile_size) }

// Writes out each lane's results, one lane after another.
pub fn Block.unload(self, edit bytes: [u8], pages: ProofOnly<List<Page>>) {
  claim if @has_pieces(pages) {
    every lane in 0..lane_count {
      every at in 0..@size {
        bytes.get(lane * @lane_size() + at) == piece_at(pages, @names[lane], at)
      }
    }
  }

  rows.scatter(@results[..@lane_size()], edit bytes)
}

// Does the same with the page that each piece is on.
pub fn Block.unload_pages(self, edit bytes: [u8], pages: ProofOnly<List<Page>>) {
  claim if pages.size > 1 and @has_pieces(pages) {
    every lane in 0..lane_count {
      every at in 0..@size {
        bytes.get(lane * @lane_size() + at) is some(page)
          and page == pick(pages, @names[lane], at).page
      }
    }
  }

  rows.scatter(@choices.map(choice => choice.page), edit bytes)
}
