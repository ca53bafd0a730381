// Times the package on 10,000 made-up names.

import random
import romanize { Entry, House, Name, Person, Spellings }
import extra/timing
import ../src/rules
import ../src/speller { Spelled, Speller }

const style: Str = embed "../demo/house.rules"
const name_count = 10_000

const given_names = """
  مُحَمَّد أَحْمَد عَلِيّ حَسَن حُسَيْن خَلِيل إِبْرَاهِيم يُوسُف سَمِير نِزَار جُبْرَان أَمِين مَحْمُود غَسَّان طَه
  لَيْلَى فَاطِمَة عَائِشَة حَنَان هُدَى سُمَيَّة نَجْوَى مَرْيَم زَيْنَب آمِنَة عُمَر خَالِد زِيَاد رَشِيد فُؤَاد
  """

const family_names = """
  الْخَطِيب الشَّيْخ الْحَاجّ الرَّيْحَانِي الْبُسْتَانِي الصُّلْح الْأَسْعَد النَّجَّار خُورِي حَدَّاد مَعْلُوف
  دَرْوِيش بَرَكَات قَبَّانِي كَنَفَانِي نُعَيْمَة زَيْدَان بَعْلَبَكِّي سَلَام عَوَّاد
  """

fn make_names() -> List<Text> {
  given = given_names.words().list()
  family = family_names.words().list()
  var rng = random.new(1)
  List.filled_by(name_count, _ => {
    middle = match rng.below(4) {
      0 => ""
      1 => " بْن {given[rng.below(given.size)]}"
      else => " {given[rng.below(given.size)]}"
    }

    "{given[rng.below(given.size)]}{middle} {family[rng.below(family.size)]}"
  })
}

fn without_marks(arabic: Str) -> Text {
  var bare = ""
  for char in arabic.chars {
    if char is not '\u{64b}'..='\u{652}' { bare.push_char(char) }
  }

  bare
}

// Does without the lanes, for comparison.
fn spell_singly(speller: Speller, names: [Text]) -> List<Spelled?> {
  names.map(arabic => some(speller.spell_text(arabic)) catch _ { none })
}

fn spell(house: House, names: [Text]) -> Spellings {
  house.spell(names.map(arabic => Name { arabic }))
}

fn check(house: House, names: [Text]) -> Int {
  house.check(names.map(arabic => Entry { arabic, written: "Ḥanān al-Shaykh" })).differing.size
}

fn main() {
  house = House(style)
  speller = Speller(rules.parse(style))
  names = make_names()
  (in_lanes, singly) = (spell(house, names), spell_singly(speller, names))
  for at in 0..name_count {
    if singly[at] is not some(spelled)
        or in_lanes.outcome(at) != :by_rules(spelled.text, spelled.rules) {
      panic("the lanes gave another answer")
    }
  }

  people = List.filled_by(200, at => Person { id: "{at}", arabic: names[at], spelling: "Own" })
  with_people = House(style, people)
  marked = timing.inputs([names])
  unmarked = timing.inputs([names.map(name => without_marks(name))])
  report = timing.run((edit bench) => {
    bench.time("one at a time", marked, batch => spell_singly(speller, batch))
    bench.time("in lanes", marked, batch => spell(house, batch).size())
    bench.time("with 200 people", marked, batch => spell(with_people, batch).size())
    bench.time("all flagged", unmarked, batch => spell(house, batch).size())
    bench.time("checking an index", marked, batch => check(with_people, batch))
  })

  Console.print("Each call handles {name_count.with_commas()} names.")
  Console.print(report.comparison_text("one at a time"))
}
