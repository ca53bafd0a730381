// Leaves vowels out of names whose spelling is known. This knows how Arabic names are formed, and
// nothing about which letters the package takes to be bare by convention.

import random { Rng }
import romanize { House, Name }
import ./plain

const sample: Str = embed "../demo/house.rules"

// The usual shapes of a name, in which ف, ع and ل stand for the three letters of its root.
const shapes = """
  فَعَل فَعْل فَعِيل فَعُول فَاعِل فَاعِلَة فَعَّال فِعَال فُعَال فُعَيْل فُعَيْلَة فُعَيْلِي فَعْلَان فُعْلَى مَفْعُول مُفَعَّل
  مُفَاعِل أَفْعَل إِفْعَال اِفْتِعَال اِنْفِعَال
  """

// The weak letters come up most, since they can be consonants or long vowels.
const root_letters = "ووويييبحسرل"

// Returns a fully marked word. It may have the article, and may lack the hamza on its alif.
fn marked_word(edit rng: Rng) -> Text {
  shape = rng.choice(shapes.words().list()) else panic("there are shapes")
  var word = ""
  for char in shape.chars {
    word.push_char(match char {
      'ف' | 'ع' | 'ل' => rng.choice(root_letters.char_list()) else panic("there are letters")
      'أ' | 'إ' if rng.chance(0.5) => 'ا'
      else => char
    })
  }

  if rng.chance(0.5) { return word }
  first = word.first_bytes(2)
  if "سرل".contains(first) { "ال{first}{plain.shadda}{word[2..]}" } else { "الْ{word}" }
}

// Returns the word with each choice of its vowels and sukuns left out.
fn with_omissions(word: Str) -> List<Text> {
  var ways: List<Text> = [""]
  for char in word.chars {
    kept = ways.map(way => "{way}{char}")
    is_vowel = char is plain.fatha | plain.kasra | plain.damma | plain.sukun
    ways = if is_vowel { ways + kept } else { kept }
  }

  ways
}

test "leaving out vowels gets a name flagged, or else leaves its spelling as it was" (seed: u32) {
  var rng = random.new(seed)
  house = House(sample)
  for _ in 0..4 {
    word = marked_word(edit rng)
    marked = house.spell([Name { arabic: word }])
    ways = with_omissions(word)
    spellings = house.spell(ways.map(arabic => Name { arabic }))
    for at, way in ways {
      if spellings.outcome(at).spelling() is some(text) {
        expect (word, way, some(text)) == (word, way, marked.outcome(0).spelling())
      }
    }
  }
}
