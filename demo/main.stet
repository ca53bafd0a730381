// Checks a small index against the sample house style.

import romanize { Entry, House, Outcome, Person }

const style: Str = embed "house.rules"

fn explain(house: House, outcome: Outcome) -> Text {
  match outcome {
    :by_rules(text, rules) => "{text}, by {rules.map(rule => house.rule(rule).name).join(" ")}"
    :preferred(text) => "{text}, as the person prefers"
    :flagged(flag) => "the name {flag}"
  }
}

fn main() {
  gibran = Person { id: "gibran", arabic: "جُبْرَان خَلِيل جُبْرَان", spelling: "Kahlil Gibran" }
  house = House(style, [gibran])

  index = [
    Entry { arabic: "حَنَان الشَّيْخ", written: "Ḥanān al-Shaykh" },
    Entry { arabic: "حَنَانُ الشَّيْخِ", written: "Hanan el-Cheikh" },
    Entry { arabic: "جُبْرَان خَلِيل جُبْرَان", written: "Jubrān Khalīl Jubrān" },
    Entry { arabic: "حَسَن", written: "Ḥasan" },
    Entry { arabic: "حَسَّان", written: "Ḥasan" },
    Entry { arabic: "سمر", written: "Samar" },
  ]

  report = house.check(index)
  for at in report.differing {
    right = explain(house, report.spellings.outcome(at))
    Console.print("Entry {at}, {index[at].written}, should be {right}.")
  }

  for at in report.unchecked {
    why = explain(house, report.spellings.outcome(at))
    Console.print("Entry {at}, {index[at].written}, can't be checked: {why}.")
  }

  for entries in report.inconsistent {
    ways = Set.of(entries.map(at => index[at].written)).keys().join(" and ")
    Console.print("Entries {entries} write one name as {ways}.")
  }

  for collision in report.collisions {
    Console.print(
      "Entries {collision.entries} are different names, but share {collision.spelling}."
    )
  }
}
