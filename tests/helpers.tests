// What the tests share: the sample style, two listed people, and a way to spell one name.

import romanize { House, Name, Person }

pub const sample: Str = embed "../demo/house.rules"

pub const maalouf: Person = Person {
  id: "maalouf",
  arabic: "أَمِين مَعْلُوف",
  spelling: "Amin Maalouf",
  family_arabic: "مَعْلُوف",
  family_spelling: "Maalouf",
}

// His own spelling ends in what looks like a note.
pub const adonis: Person = Person {
  id: "adonis",
  arabic: "أَدُونِيس",
  spelling: "Adonis (Ali Ahmad Said)",
}

// Spells a name by the sample style, with these people listed. The answer is a listed spelling as
// it stands, a house spelling after "by the rules: ", or else the flag's words.
pub fn spell(people: [Person], arabic: Str, person: Str? = none) -> Text {
  match House(sample, people).spell([Name { arabic, person }]).outcome(0) {
    :by_rules(text, _) => "by the rules: {text}"
    :preferred(text) => text
    :flagged(flag) => "{flag}"
  }
}
