// Times a publisher's back list: each book's index is spelled, checked and read. Making up the
// indexes isn't timed. Two builds that give the same answers print the same checksum.

import romanize { House, Report, Spellings }
import ./books { Line, Publisher }

const style: Str = embed "../demo/house.rules"
const people_count = 500
const book_count = 300
const entry_count = 10_000

fn sum_of_outcomes(spellings: Spellings) -> Int {
  var sum = 0
  for at in 0..spellings.size() {
    sum += (at + 1) * match spellings.outcome(at) {
      :by_rules(text, rules) => sum_of_text(text) + rules.sum(rule => Int(rule))
      :preferred(text) => sum_of_text(text)
      :flagged(:missing_vowels(letters)) => letters.sum(each => each.number + Int(each.letter))
      :flagged(flag) => sum_of_text("{flag}")
    }
  }

  sum
}

fn sum_of_text(text: Str) -> Int { text.size + Int(text.bytes.last() else 0) }

fn sum_of_findings(report: Report) -> Int {
  var sum = report.differing.sum() + 2 * report.unchecked.sum()
  for at, entries in report.inconsistent { sum += (at + 1) * entries.sum() }
  for at, collision in report.collisions {
    sum += (at + 1) * (sum_of_text(collision.spelling) + collision.entries.sum())
  }

  sum
}

// Adds the time since `last` to `total`, and starts the next lap.
fn lap(edit last: MonotonicTime, edit total: Duration) {
  now = Clock.monotonic()
  total += now - last
  last = now
}

data Times { compiling: Duration, spelling: Duration, checking: Duration, reading: Duration }

fn spell_book(house: House, lines: [Line], edit times: Times, edit last: MonotonicTime) -> Int {
  spellings = house.spell(lines.map(line => line.name()))
  lap(edit last, edit times.spelling)
  sum_of_outcomes(spellings)
}

fn check_book(house: House, lines: [Line], edit times: Times, edit last: MonotonicTime) -> Int {
  report = house.check(lines.map(line => line.entry()))
  lap(edit last, edit times.checking)
  sum_of_outcomes(report.spellings) + sum_of_findings(report)
}

// The time for reading a book's results includes freeing them.
fn time_book(house: House, lines: [Line], edit times: Times) -> Int {
  var last = Clock.monotonic()
  var sum = spell_book(house, lines, edit times, edit last)
  lap(edit last, edit times.reading)
  sum += check_book(house, lines, edit times, edit last)
  lap(edit last, edit times.reading)
  sum
}

fn main() {
  var publisher = Publisher(people_count), checksum = 0
  var times = Times { compiling: 0s, spelling: 0s, checking: 0s, reading: 0s }
  var last = Clock.monotonic()
  house = House(style, publisher.people)
  lap(edit last, edit times.compiling)

  for _ in 0..book_count {
    checksum += time_book(house, publisher.index(house, entry_count), edit times)
  }

  Times { compiling, spelling, checking, reading } = times
  total = compiling + spelling + checking + reading
  steps = "compile {compiling.ms()}, spell {spelling.ms()}, check {checking.ms()}"
  Console.print("{total.ms()} ms ({steps}, read {reading.ms()}), checksum {checksum}")
}
