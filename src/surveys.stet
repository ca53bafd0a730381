// Flags names for their missing vowels, 64 at a time.
//
// It takes the first steps of `Speller.spell` in lanes. A name that's spelled one way with sukuns
// and another with fathas needs its vowels, and a survey of the rules that might apply says which.

part of lanes

// What the lanes found out about names that they couldn't spell.
pub data Doubts {
  // The lanes whose names surely need a vowel. speller.stet has to decide about the rest.
  settled: u64,
  // Each lane has `lane_size()` of these. Where a letter has to be marked, they hold its symbol and
  // then its number. The others are 0.
  letters: List<u8>,
}

pub fn Block.doubts(edit self, compiled: Machines) -> Doubts {
  claim every lane in 0..lane_count {
    if ((result.settled >> lane) & 1) == 1 {
      (name, size) = ((old @names)[lane], old @size)
      runs.surely_differ(
        walker_at(compiled.with_sukuns, name, size),
        walker_at(compiled.with_fathas, name, size),
      )
    }
  }

  (a, b) = (@spell(compiled.with_sukuns), @spell(compiled.with_fathas))
  sizes_differ = masks.bitmask_x64(k => a.text_sizes[k] != b.text_sizes[k])
  differ = (a.stuck ^ b.stuck) | (sizes_differ & ~a.stuck & ~b.stuck)

  unknown = @survey(compiled)
  var letters = List.filled(lane_count * @lane_size() + lane_count, u8(0))
  rows.scatter(@results[..@lane_size()], edit letters)
  Doubts { settled: differ & ~(a.unsure | b.unsure | unknown), letters }
}

// Replaces the results with the letters to mark. Returns the lanes where a rule might apply that's
// too large for its machine.
simd fn Block.survey(edit self, compiled: Machines) -> u64 {
  candidates = @find_candidates(compiled.pages)

  // Any byte but 0 stands for true. `asked` has a margin, as the grid does.
  var reached = List.filled(@size + margin, blank), asked = List.filled(@size + 2 * margin, blank)
  var unknown = blank
  reached[0] = [1; lane_count]
  for at in 0..@size {
    (is_reached, symbols_here) = (reached[at], @symbols_at(at))
    for k in 0..lane_count {
      takes_default = @results[at][k] & compiled.has_default[symbols_here[k] & 63]
      reached[at + 1][k] |= if is_reached[k] != 0 { takes_default } else { 0 }
    }

    var row = at / 2
    for page in compiled.pages {
      for machine in page.machines {
        if machine.parity == at % 2 {
          var tried = copy candidates[row]
          for k in 0..lane_count {
            tried[k] = if is_reached[k] != 0 { tried[k] } else { 0 }
          }

          add_where(edit unknown, tried, machine.partial_rules)
          for jump in machine.jumps { add_where(edit reached[at + jump.size], tried, jump.rules) }
          for step in machine.vowel_steps {
            add_where(edit asked[margin + at + step.offset], tried, ~step.keeps[missing])
          }
        }

        row += @size / 2
      }
    }
  }

  @list_letters(asked[margin..])
  masks.bitmask_x64(k => unknown[k] != 0)
}

// Makes the row true in each lane where any of these rules is tried.
inline fn add_where(edit row: Row, tried: Row, rules: u8) {
  for k in 0..lane_count { row[k] |= tried[k] & rules }
}

// Returns a row for each machine and letter. It has the rules that might fit there, if no earlier
// one surely does. The results are left as 0 at each position where some rule surely fits.
inline fn Block.find_candidates(edit self, pages: [Page]) -> List<Row> {
  @results[..@size].fill([0xff; lane_count])

  var candidates = List<Row>()
  candidates.reserve(pages.sum(page => page.machines.size) * @size / 2)
  for page in pages {
    for machine in page.machines {
      @classify(machine)
      for first in 0..@size by 2 * stride {
        invariant first % (2 * stride) == 0 and @size % (2 * stride) == 0

        at = first + machine.parity
        (may_fit, surely_fits) = @states_at(machine, at)
        var fits = copy may_fit
        for row in 0..stride {
          edit is_open = @results[at + 2 * row]
          for k in 0..lane_count {
            sure = surely_fits[row][k]
            up_to_first_sure = sure ^ (sure -% 1)
            fits[row][k] &= up_to_first_sure & is_open[k]
            is_open[k] = if sure == 0 { is_open[k] } else { 0 }
          }
        }

        candidates.extend(fits)
      }
    }
  }

  candidates
}

inline fn Block.list_letters(edit self, asked: [Row]) {
  var numbers = blank
  for at in 0..@size by 2 {
    (letters, marks, is_asked) = (@symbols_at(at), @symbols_at(at + 1), asked[at + 1])
    edit pair = @results[at..at + 2]
    for k in 0..lane_count {
      // This never wraps, since a lane has at most 96 letters.
      numbers[k] +%= u8(symbols.is_letter(letters[k]) & (marks[k] != symbols.shadda))
      needs_mark = (marks[k] == missing) & (is_asked[k] != 0)
      pair[0][k] = if needs_mark { letters[k] } else { 0 }
      pair[1][k] = if needs_mark { numbers[k] } else { 0 }
    }
  }
}

// Returns the letters to mark, given a name's part of `Doubts.letters` and what follows it.
pub simd fn letters_to_mark(listed: [u8], size: Int) -> List<Unmarked> {
  var pairs = [u8(0); max_size + lane_count], count = 0
  for done in 0..size by lane_count {
    var row = blank
    row.copy_from(listed[done..done + lane_count])
    kept = masks.bitmask_x64(k => row[k] != 0) & rows.low_bits(size - done)
    count = packing.append(row, kept, edit pairs, count)
  }

  List.filled_by(count / 2, at => {
    Unmarked { letter: symbols.char_of(pairs[2 * at]), number: pairs[2 * at + 1] }
  })
}
