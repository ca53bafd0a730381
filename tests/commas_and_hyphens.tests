// Commas and hyphens at either end of an entry, as cutting off its page numbers leaves them.

import romanize { Entry, House, Name, Person }
import ./helpers { adonis, maalouf, sample, spell }

const listed: List<Person> = [maalouf, adonis]

test "a comma or a hyphen at either end doesn't lose a listed spelling" {
  expect spell(listed, each("مَعْلُوف، أَمِين،", "مَعْلُوف، أَمِين، (1949)")) == "Maalouf, Amin"
  expect spell(listed, each("أَمِين مَعْلُوف - (1949)", "- أَمِين مَعْلُوف")) == "Amin Maalouf"
}

test "it never counts as the name's comma" {
  expect spell(listed, "أَمِين مَعْلُوف،", each("", "maalouf")) == "Amin Maalouf"
  expect spell(listed, "مَعْلُوف،") == "may be the name of maalouf"
  expect spell(listed, "مَعْلُوف،", "maalouf") == "Maalouf"
  expect spell(listed, "الدُّكْتُور سَمِير (الأب)،") == "by the rules: Samīr"
  expect spell(listed, "، -") == "can't be read, since it has no Arabic letters"
}

test "a written spelling loses them too" {
  report = House(sample, listed).check([
    Entry { arabic: "مَعْلُوف، أَمِين،", written: "Maalouf, Amin," },
    Entry { arabic: "مَعْلُوف، أَمِين", written: "Maalouf, Amin, (1949)" },
    Entry { arabic: "سَمِير،", written: "Samīr" },
    Entry { arabic: "سَمِير", written: "- Samīr" },
    Entry { arabic: "سَمِير -", written: "Samir," },
    Entry { arabic: "أَدُونِيس،", written: "Adonis (Ali Ahmad Said)," },
  ])

  expect report.differing == [4] and report.unchecked == []
  expect report.inconsistent == [[2, 3, 4]] and report.collisions == []
}

test "one is still at the end if only a tatweel or something invisible lies beyond it" {
  expect spell(listed, each("أَمِين مَعْلُوف،ـ", "\u{feff}- أَمِين مَعْلُوف", "أَمِين مَعْلُوف -\u{200c}"))
    == "Amin Maalouf"
}

test "a listed spelling keeps its own, and nothing is taken from one that's written right" {
  house = House(sample, [Person { id: "s", arabic: "سَمِير،", spelling: "Samir-" }])
  ways = ["Samir-", "Samir- (1949)", ", Samir- (1949),", "Samir", "Samir-,"]
  report = house.check(ways.map(written => Entry { arabic: "سَمِير", written }))
  expect report.spellings.outcome(0) == :preferred("Samir-") and report.differing == [3, 4]
}

test "a spelling that's only commas and hyphens is blank" {
  report = House(sample).check([
    Entry { arabic: "سَمِير", written: "Samīr" },
    Entry { arabic: "سَمِير", written: "-" },
    Entry { arabic: "نُور", written: "-" },
  ])

  expect report.differing == [1, 2] and report.inconsistent == [] and report.collisions == []
}
