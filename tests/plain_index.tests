// The plain version of `House.spell` and `House.check`. It takes one entry at a time, searches the
// whole list of people for each, and compares every pair. Spellings, their rules and the letters
// that a flag lists come from plain.tests. It only asks src/speller.stet whether a name's missing
// vowels matter, which that is proved to know, since a long name has too many choices to try.

import romanize { Collision, Entry, Flag, Person, Unmarked }
import unicode
import ../src/reading
import ../src/rules
import ../src/speller { Speller }
import ./plain
import ./plain_forms { Form, Forms }
import ./plain_identity { Identity, covers, identity_of, may_be_same, may_be_same_but_for_kin }
import ./plain_titles
import ./plain_trimming

pub type Outcome = by_rules(Text, List<u32>) | preferred(Text) | flagged(Flag)

pub data Report {
  outcomes: List<Outcome>,
  differing: List<Int>,
  unchecked: List<Int>,
  inconsistent: List<List<Int>>,
  collisions: List<Collision>,
}

// `name` is none if the Arabic can't be read. Both spellings are normalized.
data Row {
  arabic: Text,
  name: Identity?,
  person: Text?,
  outcome: Outcome,
  right: Text?,
  written: Text,
}

pub fn check(text: Str, people: [Person], entries: [Entry]) -> Report {
  style = Style { speller: Speller(rules.parse(text)), rules: plain.parse(text) }
  forms = plain_forms.forms_of(people)
  rows = entries.map(entry => row_for(style, forms, entry))
  positions = List.filled_by(rows.size, at => at)
  Report {
    outcomes: rows.map(row => row.outcome),
    differing: positions.filter(at => rows[at].right is some(right) and right != rows[at].written),
    unchecked: positions.filter(at => rows[at].right is none),
    inconsistent: find_inconsistent(rows),
    collisions: find_collisions(rows),
  }
}

fn might_be_family(family: Form, name: Identity?) -> Bool {
  name is some(sounds) and may_be_same_but_for_kin(family.name, sounds)
}

// Returns none if the id isn't listed.
fn spelling_by_id(forms: Forms, id: Str, arabic: Str, name: Identity?) -> Text? {
  whole = try forms.listings.first_where(each => each.id == id)
  index = forms.indexes.first_where(each => each.id == id) else return whole.spelling
  if plain_forms.has_comma(arabic) { return index.spelling }
  family = forms.families.first_where(each => each.id == id and might_be_family(each, name))
  if family is some(found) { found.spelling } else { whole.spelling }
}

fn unsure(possible: [Form]) -> Outcome {
  :flagged(:unsure_person(Set.of(possible.map(each => each.id)).keys()))
}

// Returns the forms of any kind that the Arabic might be.
fn alike(forms: Forms, arabic: Str) -> List<Form> {
  name = identity_of(arabic) catch _ { return [] }
  (forms.listings + forms.families).filter(each => may_be_same_but_for_kin(each.name, name))
}

// Starts from the name with no titles, and puts back any that may be part of a listed name.
fn row_for(style: Style, forms: Forms, entry: Entry) -> Row {
  given = if entry.person is some(id) and id.is_blank() { none } else { entry.person }
  var endings = plain_titles.endings(plain_trimming.steps(entry.arabic, true)[3])
  rest = endings.pop() else panic("it has one")
  var row = row_of(style, forms, rest, given, entry.written)
  for titled in reverse endings {
    unmarked = "{plain_titles.unmarked(reading.normalize(titled.trim_suffix(rest)))} {rest}"
    owners = alike(forms, unmarked)
    if given is some(id) {
      if owners.any(each => each.id == id) {
        row = row_of(style, forms, unmarked, given, entry.written)
      }

      continue
    }

    as_typed = row_of(style, forms, titled, none, entry.written)
    is_listed = if row.person is some(id) {
      as_typed.name is some(name)
        and forms.listings.any(each => each.id != id and may_be_same(each.name, name))
    } else {
      not alike(forms, titled).is_empty()
    }

    if is_listed {
      row = as_typed
    } else if as_typed.outcome is not :preferred(_) and owners.any(each => row.person != each.id) {
      row = row_with(unmarked, none, unsure(owners), entry.written)
    }
  }

  row
}

fn row_of(style: Style, forms: Forms, arabic: Str, given: Str?, as_written: Str) -> Row {
  name = some(identity_of(arabic)) catch _ { none }
  possible = forms.listings.filter(each => name is some(sounds) and may_be_same(each.name, sounds))
  sure = possible.first_where(each => name is some(sounds) and covers(each.name, sounds))
  but_for_kin = forms.listings.filter(each => {
    name is some(sounds) and may_be_same_but_for_kin(each.name, sounds)
  })

  families = forms.families.filter(each => might_be_family(each, name))

  var person = given.map(id => copy id)
  outcome: Outcome = if given is some(id) {
    if spelling_by_id(forms, id, arabic, name) is some(own) {
      :preferred(own)
    } else {
      by_rules(style, arabic)
    }
  } else if sure is some(owner) and possible.all(each => each.spelling == owner.spelling) {
    if possible.all(each => each.id == owner.id) { person = owner.id }
    :preferred(owner.spelling)
  } else if not possible.is_empty() {
    unsure(possible)
  } else if not but_for_kin.is_empty() {
    unsure(but_for_kin)
  } else if not families.is_empty() {
    unsure(families)
  } else {
    by_rules(style, arabic)
  }

  row_with(arabic, person, outcome, as_written)
}

fn row_with(arabic: Str, take person: Text?, take outcome: Outcome, as_written: Str) -> Row {
  name = some(identity_of(arabic)) catch _ { none }
  right = match outcome {
    :by_rules(text, _) | :preferred(text) => some(unicode.nfc(text))
    :flagged(_) => none
  }

  steps = plain_trimming.steps(as_written, false).map(text => unicode.nfc(text))
  written = steps.first_where(text => right == text) else steps[3]

  // This only finds a fatha that comes first or after a shadda, as in the made-up names.
  text = arabic.replace("آ\u{64e}", "آ").replace("آ\u{651}\u{64e}", "آ\u{651}")
  Row { arabic: text, name, person, outcome, right, written }
}

// A style as each version parses it.
data Style { speller: Speller, rules: List<plain.Rule> }

fn by_rules(style: Style, arabic: Str) -> Outcome {
  name = reading.read_name(arabic) catch why { return :flagged(:unreadable(why)) }
  depends = {
    _ = style.speller.spell(name)
    false
  } catch flag {
    flag is :missing_vowels(_)
  }

  match plain.answer(
    style.rules,
    plain.read_name(arabic.replace("\u{200f}", "").replace("ـ", "").replace("ٱ", "ا")),
    depends,
  ) {
    :spelled(text, used) => :by_rules(text, used)
    :depends_on_vowel(letters) =>
      :flagged(:missing_vowels(letters.map(((letter, number)) => Unmarked { letter, number })))
    :no_rule(symbol) => :flagged(:no_rule(symbol))
  }
}

// Entries with the same key are taken to be about the same person, with one listed spelling.
type Key = person(Text, Text?) | name(List<(u8, u16, Bool)>) | unreadable(Text)

fn Row.key(self) -> Key {
  if @person is some(id) {
    return :person(id, if @outcome is :preferred(own) { own } else { none })
  }

  sounds = @name else return :unreadable(@arabic)
  :name(sounds.map(sound => (sound.letter, sound.forms, sound.has_alif)))
}

fn Row.differs_from(self, other: Row) -> Bool {
  if @person is not none and other.person is not none { return @person != other.person }
  if @name is some(a) and other.name is some(b) {
    not may_be_same(a, b)
  } else {
    @arabic != other.arabic
  }
}

fn find_inconsistent(rows: [Row]) -> List<List<Int>> {
  var groups = Map<Key, List<Int>>()
  for at, row in rows {
    if not row.written.is_blank() { groups.get_or_insert(row.key(), []).push(at) }
  }

  groups.values().filter(group => group.any(at => rows[at].written != rows[group[0]].written))
}

fn find_collisions(rows: [Row]) -> List<Collision> {
  var bearers = Map<Text, List<Int>>()
  for at, row in rows {
    if row.right is some(right) { bearers.get_or_insert(right, []).push(at) }
    if row.right != row.written and not row.written.is_blank() {
      bearers.get_or_insert(row.written, []).push(at)
    }
  }

  var collisions = List<Collision>()
  for spelling, entries in bearers {
    if entries.any(a => entries.any(b => rows[a].differs_from(rows[b]))) {
      collisions.push(Collision { spelling, entries })
    }
  }

  collisions
}
