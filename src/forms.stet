// Works out the forms in which an index may print a listed person's name.

import ./identity { Identity, Sound, identity_of_text, letter_of, may_be_same }
import ./people { Listing, Person }
import ./reading { has_comma }
import ./symbols
import ./trimming { trim_arabic }
import ./wordings { normalized }

// These are as in "Amin Maalouf", "Maalouf, Amin" and "Maalouf".
pub type Form = whole | index | family

// Why a listing's family name is refused.
pub table Misfit | problem: Str {
  one_half       | "the family name has to be given in both Arabic and Latin"
  comma          | "a listing with a family name can't have a comma"
  arabic         | "the family name has to be the last words of the name, and not all of it"
  spelling       | "the family name has to be the last words of the spelling, and not all of it"
}

const comma_and_space: Identity = copy identity_of_text("ب، ب")[1..3]

// Returns a listing for each form, given the identity of the person's whole name.
pub fn forms_of(person: Person, name: [Sound]) -> List<Listing> fails Misfit {
  // A listing with no family name is never refused here, and only has its whole form.
  spec has_family =
    not (trim_arabic(person.family_arabic).is_blank() and person.family_spelling.is_blank())
  claim has_family or succeeds
  claim if succeeds {
    result.size == (if has_family { 3 } else { 1 })
      and result[0]
        == Listing { id: person.id, form: :whole, spelling: person.spelling, identity: name }
  }

  claim if succeeds and has_family { are_forms(result[0], result[1], result[2]) }

  whole = Listing { id: person.id, form: :whole, spelling: person.spelling, identity: name }
  family_arabic = trim_arabic(person.family_arabic)
  if family_arabic.is_blank() and person.family_spelling.is_blank() { return [whole] }
  if family_arabic.is_blank() or person.family_spelling.is_blank() { fail :one_half }
  if has_comma(trim_arabic(person.arabic)) or has_comma(person.spelling) { fail :comma }

  (rest, family) = split_name(name, identity_of_text(family_arabic)) else fail :arabic
  (latin_rest, latin_family) =
    split_spelling(person.spelling, person.family_spelling) else fail :spelling

  index = Listing {
    id: person.id,
    form: :index,
    spelling: "{latin_family}, {latin_rest}",
    identity: family + comma_and_space + rest,
  }

  [whole, index, Listing { id: person.id, form: :family, spelling: latin_family, identity: family }]
}

// The family form is the end of the whole one, after a space. The index form has it first, and then
// a comma and the rest.
spec fn are_forms(whole: Listing, index: Listing, family: Listing) -> Bool {
  (name, spelling) = (whole.identity, whole.spelling.bytes)
  (space, latin_space) =
    (name.size - family.identity.size - 1, spelling.size - family.spelling.size - 1)
  (index.id == whole.id and index.form is :index)
    and (family.id == whole.id and family.form is :family)
    and space > 0
    and letter_of(name[space]) == symbols.space
    and name[space + 1..] == family.identity
    and index.identity == family.identity + comma_and_space + name[..space]
    and latin_space > 0
    and spelling[latin_space..] == " ".bytes + family.spelling.bytes
    and index.spelling.bytes == family.spelling.bytes + ", ".bytes + spelling[..latin_space]
}

// Returns what comes before the family name's space, and the family name with the name's own marks.
fn split_name(name: [Sound], family: [Sound]) -> ([Sound], [Sound])? {
  from name
  claim if result is some((rest, last)) {
    0 < rest.size < name.size
      and rest == name[..rest.size]
      and letter_of(name[rest.size]) == symbols.space
      and last == name[rest.size + 1..]
  }

  space = name.size - family.size - 1
  if family.is_empty() or space <= 0 or letter_of(name[space]) != symbols.space { return none }
  if may_be_same(name[space + 1..], family) { (name[..space], name[space + 1..]) } else { none }
}

// Does the same for a spelling, whose letters may be encoded in another way than the family name's.
fn split_spelling(spelling: Str, family: Str) -> (Str, Str)? {
  from spelling
  claim if result is some((rest, last)) {
    0 < rest.size < spelling.size
      and rest.bytes == spelling.bytes[..rest.size]
      and spelling.bytes[rest.size..] == " ".bytes + last.bytes
  }

  var space = spelling.size
  for _ in 0..=family.count(" ") { space = try spelling.bytes[..space].find_last(' ') }

  (rest, last_words) = (spelling[..space], spelling[space + 1..])
  if rest.is_blank() or normalized(last_words) != normalized(family) { return none }
  (rest, last_words)
}
