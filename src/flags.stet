import ./reading { Unreadable }

// Why a name has no spelling.
pub type Flag =
  // The spelling depends on a vowel that isn't written. These are the letters whose missing vowel
  // some rule asks about, so marking them settles it.
  | missing_vowels(List<Unmarked>)
  // The name may belong to one of the listed people who have these ids, but it lacks the vowels to
  // tell, or they spell it differently, or it has Abu, Ibn or a title in another form than they do,
  // or it's only their family name. Giving the person's id settles it.
  | unsure_person(List<Text>)
  // No rule spells this letter or mark where it stands.
  | no_rule(Text)
  | unreadable(Unreadable)

// `number` counts the name's letters from 1, leaving out marks and spaces.
pub data Unmarked { letter: Char, number: Int }

Flag is Shown {
  fn text(self) -> Text {
    match self {
      :missing_vowels(letters) => {
        listed = letters.map(each => "{each.number} ({each.letter})").join(", ")
        "needs a vowel mark on {if letters.size == 1 { "letter" } else { "letters" }} {listed}"
      }
      :unsure_person(ids) => "may be the name of {ids.join(" or ")}"
      :no_rule(symbol) => "no rule spells its {symbol}"
      :unreadable(why) => "can't be read, since {why}"
    }
  }
}
