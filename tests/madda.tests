// The letter آ already has a fatha in it, so typing one adds nothing.

import romanize { Entry, House, Name, Person }
import ./helpers { sample }

test "a fatha on it isn't a second vowel" {
  (arabic, latin) = each(("آَمِنَة", "Āminah"), ("الْآَلُوسِي", "al-Ālūsī"), ("مَآَثِر", "Maʾāthir"))
  without_fatha = arabic.replace("آ\u{64e}", "آ")
  spellings = House(sample).spell([Name { arabic }, Name { arabic: without_fatha }])
  expect spellings.outcome(0).spelling() == latin
  expect spellings.outcome(0) == spellings.outcome(1)
}

test "nor does it lose a listed spelling" {
  house = House(sample, [Person { id: "amna", arabic: each("آمِنَة", "آَمِنَة"), spelling: "Amna" }])
  expect house.spell([Name { arabic: each("آمِنَة", "آَمِنَة") }]).outcome(0) == :preferred("Amna")
}

test "nor does it tell two unreadable entries apart, though any other fatha does" {
  report = House(sample).check([
    Entry { arabic: "آمِنَة ب.", written: "Amna B." },
    Entry { arabic: "آَمِنَة ب.", written: "Amina B." },
    Entry { arabic: "آمِنة ب.", written: "Aminah B." },
  ])

  expect report.unchecked == [0, 1, 2] and report.inconsistent == [[0, 1]]
}
