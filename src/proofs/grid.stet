// What a block's rows hold while a page runs.

part of lanes

spec fn Choice.does(self, lane: Lane, chosen: Pick) -> Bool {
  @id[lane] == chosen.id
    and @action[lane] == chosen.action
    and @text_sizes[lane] == chosen.text_sizes
}

spec fn Choice.has_picks(self, pages: [Page], first: Int, names: [List<u8>], at: Int) -> Bool {
  names.size == lane_count and every k in 0..lane_count {
    chosen = runs.pick_from(pages, first, names[k], at)
    @does(k, chosen) and @page[k] == chosen.page
  }
}

// The machine's ranks have been taken into the results, up to `end`.
spec fn has_ranks(
  results: [Row; max_size],
  before: [Row; max_size],
  machine: Machine,
  names: [List<u8>],
  end: Int,
) -> Bool {
  names.size == lane_count and every at in 0..max_size {
    every k in 0..lane_count {
      results[at][k]
        == if at < end and at % 2 == machine.parity {
          min(before[at][k], machine_rank(machine, names[k], at))
        } else {
          before[at][k]
        }
    }
  }
}

// The grid has the machine's classes, as far as it looks.
spec fn is_classified(
  grid: [Row; grid_size],
  letters: [Row; grid_size / 2],
  size: Int,
  machine: Machine,
) -> Bool {
  every row in 0..grid_size / 2 {
    if margin + machine.parity + (machine.steps.first()?.offset else 0)
        <= 2 * row
        < margin + size + (machine.steps.last()?.offset else 0) {
      every k in 0..lane_count {
        grid[2 * row][k] == machine.letter_classes[letters[row][k] & 63]
      }
    }
  }
}
