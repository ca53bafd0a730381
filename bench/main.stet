// Times batches that aren't like the back list: tiny ones, and unusual styles and names.

import random
import romanize { Entry, House, Name, Person }
import extra/timing
import ./books { Publisher, without_marks }

const style: Str = embed "../demo/house.rules"
const name_count = 10_000

fn spell(house: House, names: [Text]) -> Int {
  house.spell(names.map(arabic => Name { arabic })).size()
}

fn check(house: House, names: [Text]) -> Int {
  house.check(names.map(arabic => Entry { arabic, written: "Ḥanān al-Shaykh" })).differing.size
}

fn main() {
  var publisher = Publisher(0), rng = random.new(1)
  names = List.filled_by(name_count, _ => publisher.marked_name())
  house = House(style)
  long_style = House("unused: [ve] ve -> \"x\"\n".repeat(200) + style)
  no_vowels =
    House("a: [fatha] -> \"\"\ni: [kasra] -> \"\"\nu: [damma] -> \"\"\nc: [letter] -> \"c\"")
  all_listed = House(style, List.filled_by(name_count, at => Person {
    id: "{at}",
    arabic: names[at],
    spelling: "Own",
  }))

  one = timing.inputs(names[..100].map(name => [copy name] + List<Text>()))
  marked = timing.inputs([copy names])
  bare = timing.inputs([names.map(name => without_marks(edit rng, name, 1.0))])
  untidy = timing.inputs([names.map(name => "\u{200f}{name}")])
  huge = timing.inputs([[names.join(" ")] + List<Text>()])
  report = timing.run((edit bench) => {
    bench.time("spell one name", one, batch => spell(house, batch))
    bench.time("check one name", one, batch => check(house, batch))
    bench.time("spell marked names", marked, batch => spell(house, batch))
    bench.time("check them, all written alike", marked, batch => check(house, batch))
    bench.time("spell them by 270 rules", marked, batch => spell(long_style, batch))
    bench.time("spell them, all listed", marked, batch => spell(all_listed, batch))
    bench.time("spell them with direction marks", untidy, batch => spell(house, batch))
    bench.time("spell them as one name", huge, batch => spell(house, batch))
    bench.time("flag bare names", bare, batch => spell(house, batch))
    bench.time("spell bare names without vowels", bare, batch => spell(no_vowels, batch))
  })

  Console.print("Each call but the first two handles {name_count.with_commas()} names.")
  Console.print(report.comparison_text("spell marked names"))
}
