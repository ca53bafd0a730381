// Makes up a publisher's list of people, and the indexes of its books.

import random { Rng }
import romanize { Entry, House, Name, Person }

const given_names = """
  مُحَمَّد أَحْمَد عَلِيّ حَسَن حُسَيْن خَلِيل إِبْرَاهِيم يُوسُف سَمِير نِزَار جُبْرَان أَمِين مَحْمُود غَسَّان طَه
  لَيْلَى فَاطِمَة عَائِشَة حَنَان هُدَى سُمَيَّة نَجْوَى مَرْيَم زَيْنَب آمِنَة عُمَر خَالِد زِيَاد رَشِيد فُؤَاد
  مُصْطَفَى إِسْمَاعِيل سُلَيْمَان عُثْمَان جَعْفَر قَاسِم صَالِح يَحْيَى مُوسَى عِيسَى تَوْفِيق نَجِيب كَمَال جَمَال
  سَعِيد فَرِيد وَلِيد طَارِق بَشِير مَنْصُور هَارُون يَعْقُوب سَلْمَى رُقَيَّة خَدِيجَة نَوَال غَادَة بَكْر حَسَّان
  """

const family_names = """
  الْخَطِيب الشَّيْخ الْحَاجّ الرَّيْحَانِي الْبُسْتَانِي الصُّلْح الْأَسْعَد النَّجَّار الْبَغْدَادِيّ الدِّمَشْقِيّ
  الْحَلَبِيّ الْمِصْرِيّ الْأَنْدَلُسِيّ الطَّبَرِيّ الرَّازِي الْغَزَالِي الْكِنْدِيّ الْفَارَابِي السَّيَّاب الْجَوَاهِرِي
  الْحَكِيم الْعَقَّاد الْمَازِنِي الْيَازِجِي الْأَنْصَارِيّ التَّمِيمِيّ خُورِي حَدَّاد مَعْلُوف دَرْوِيش بَرَكَات
  قَبَّانِي كَنَفَانِي نُعَيْمَة زَيْدَان بَعْلَبَكِّي سَلَام عَوَّاد مَحْفُوظ شَوْقِي
  """

pub type Publisher { given: List<Str>, family: List<Str>, pub people: List<Person>, rng: Rng }

pub fn Publisher.new(people_count: Size) -> Publisher {
  var publisher = Publisher {
    given: given_names.words().list(),
    family: family_names.words().list(),
    people: [],
    rng: random.new(1),
  }

  for number in 0..people_count {
    arabic = publisher.marked_name()
    publisher.people.push(Person { id: "listed-{number}", arabic, spelling: "Own Name {number}" })
  }

  publisher
}

// Returns a name of two to six words.
pub fn Publisher.marked_name(edit self) -> Text {
  var name = "", words_left = @rng.between(1, 5)
  while words_left > 0 {
    if words_left > 1 and @rng.chance(0.4) {
      name.add(if name.is_empty() { "أَبُو " } else { "بْن " })
      words_left -= 1
    }

    name.add("{@given[@rng.below(@given.size)]} ")
    words_left -= 1
  }

  name + @family[@rng.below(@family.size)]
}

// Leaves four names in five as they are, and drops some or all of the marks from the rest.
fn Publisher.as_typed(edit self, marked: Str) -> Text {
  if @rng.chance(0.8) { return marked }
  without_marks(edit @rng, marked, if @rng.chance(0.5) { 1.0 } else { 0.3 })
}

pub fn without_marks(edit rng: Rng, marked: Str, share: F64) -> Text {
  var typed = ""
  for char in marked.chars {
    if char is not '\u{64b}'..='\u{652}' or not rng.chance(share) { typed.push_char(char) }
  }

  typed
}

pub data Line { arabic: Text, written: Text, person: Text? }

pub fn Line.name(self) -> Name { Name { arabic: @arabic, person: @person.map(id => id[..]) } }

pub fn Line.entry(self) -> Entry {
  Entry { arabic: @arabic, written: @written, person: @person.map(id => id[..]) }
}

// Returns an index in which three entries in five bring a new name, and a few names come up often.
pub fn Publisher.index(edit self, house: House, size: Size) -> List<Line> {
  var marked = List<Line>()
  for number in 0..(3 * size).ceil_div(5) { marked.push(@marked_line(number, marked)) }

  spellings = house.spell(marked.map(line => line.name()))
  var lines = List<Line>()
  for at, line in marked {
    written = spellings.outcome(at).spelling() else "Unknown"
    lines.push(Line { arabic: @as_typed(line.arabic), written, person: line.person })
  }

  while lines.size < size {
    rank = F64(marked.size).pow(@rng.float()).to_int_clamped(1, marked.size)
    lines.push(copy lines[rank - 1])
  }

  for edit line in lines {
    if @rng.chance(0.1) { line.written = @miswritten(line.written) }
  }

  @rng.shuffle(edit lines)
  lines
}

fn Publisher.marked_line(edit self, number: Int, earlier: [Line]) -> Line {
  if not @people.is_empty() and @rng.chance(0.05) {
    at = @rng.below(@people.size)
    person = if @rng.chance(0.5) { some(copy @people[at].id) } else { none }
    return Line { arabic: @people[at].arabic, written: "", person }
  }

  // Some names come back, and may then be typed with other marks.
  if number > 0 and @rng.chance(0.05) { return earlier[@rng.below(number)] }

  person = if @rng.chance(0.025) { some("other-{number}") } else { none }
  Line { arabic: @marked_name(), written: "", person }
}

fn Publisher.miswritten(edit self, right: Str) -> Text {
  written = match @rng.below(4) {
    0 => right.replace("ā", "a").replace("ī", "i").replace("ū", "u").replace("ḥ", "h")
    1 => right.replace("al-", "el-")
    2 => right.replace("ī", "ee").replace("ū", "ou")
    else => right.replace("ʿ", "'").replace("ibn", "bin")
  }

  if written == right { written + "e" } else { written }
}
