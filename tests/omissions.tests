// Leaves vowels out of names whose spelling is known. This knows how Arabic names are formed, and
// nothing about which letters the package takes to be bare by convention.

import random { Rng }
import romanize { House, Name }
import ./helpers { sample }
import ./plain

// The usual shapes of a name, in which ف, ع and ل stand for the three letters of its root.
const shapes = """
  فَعَل فَعْل فَعِيل فَعُول فَاعِل فَاعِلَة فَعَّال فِعَال فُعَال فُعَيْل فُعَيْلَة فُعَيْلِي فَعْلَان فُعْلَى مَفْعُول مُفَعَّل
  مُفَاعِل أَفْعَل إِفْعَال اِفْتِعَال اِنْفِعَال
  """

// The weak letters come up most, since they can be consonants or long vowels.
const root_letters = "ووويييبحسرل"

// Returns a fully marked word. It may have the article, and may lack the hamza on its alif.
fn marked_word(edit rng: Rng) -> Text {
  shape = rng.choice(shapes.words().list()) else panic("there are shapes")
  var word = ""
  for char in shape.chars {
    word.push_char(match char {
      'ف' | 'ع' | 'ل' => rng.choice(root_letters.char_list()) else panic("there are letters")
      'أ' | 'إ' if rng.chance(0.5) => 'ا'
      else => char
    })
  }

  if rng.chance(0.5) { return word }
  first = word.first_bytes(2)
  if "سرل".contains(first) { "ال{first}{plain.shadda}{word[2..]}" } else { "الْ{word}" }
}

// Returns the word with each choice of its vowels and sukuns left out.
fn with_omissions(word: Str) -> List<Text> {
  var ways: List<Text> = [""]
  for char in word.chars {
    kept = ways.map(way => "{way}{char}")
    is_vowel = char is plain.fatha | plain.kasra | plain.damma | plain.sukun
    ways = if is_vowel { ways + kept } else { kept }
  }

  ways
}

// Ilyās with no hamza and no kasra is typed just as al-Yās is, so it has to be read as that.
fn with_article(word: Str) -> Text {
  if word.strip_prefix("اِلْ") is some(rest) { "اَلْ{rest}" } else { word }
}

test "a bare alif before لْ and a moon letter is the article's" {
  spellings = House(sample).spell(["اِلْبَاي", "الْبَاي"].map(arabic => Name { arabic }))
  expect spellings.outcome(0).spelling() == "Ilbāy" and spellings.outcome(1).spelling() == "al-Bāy"
}

test "leaving out vowels gets a name flagged, or else leaves its spelling as it was" (seed: u32) {
  var rng = random.new(seed)
  house = House(sample)
  for _ in 0..4 {
    word = marked_word(edit rng)
    marked = house.spell([word, with_article(word)].map(arabic => Name { arabic }))
    ways = with_omissions(word)
    spellings = house.spell(ways.map(arabic => Name { arabic }))
    for at, way in ways {
      if spellings.outcome(at).spelling() is some(text) {
        meant = marked.outcome(if way.starts_with("الْ") { 1 } else { 0 })
        expect (word, way, some(text)) == (word, way, meant.spelling())
      }
    }
  }
}
