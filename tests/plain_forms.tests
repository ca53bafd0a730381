// The plain version of src/forms.stet. It tries the family name after each space of a listing's
// text, and writes out the forms as texts.

import romanize { Person }
import unicode
import ./plain_identity { Identity, identity_of, may_be_same }
import ./plain_trimming { trimmed }

pub data Form { id: Text, name: Identity, spelling: Text }

// `listings` has the whole and the index forms.
pub data Forms { listings: List<Form> = [], indexes: List<Form> = [], families: List<Form> = [] }

pub data Refused { index: Int }

pub fn has_comma(text: Str) -> Bool { unicode.nfkc(text).chars.any(char => char is ',' | '،') }

// Returns what's before and after each space, if something is before it.
fn splits(text: Str) -> List<(Text, Text)> {
  words = text.split(' ').list()
  all = List.filled_by(words.size, at => (words[..at].join(" "), words[at..].join(" ")))
  all.filter(((before, _)) => not before.is_blank())
}

// The list mustn't have any fault but in its family names.
pub fn forms_of(people: [Person]) -> Forms {
  var forms = Forms {}
  for index, as_given in people {
    person = Person {
      ..as_given,
      arabic: trimmed(as_given.arabic, true),
      family_arabic: trimmed(as_given.family_arabic, true),
    }

    id = person.id
    forms.listings.push(Form { id, name: identity_of(person.arabic), spelling: person.spelling })
    if person.family_arabic.is_blank() and person.family_spelling.is_blank() { continue }

    given = identity_of(person.family_arabic) catch _ { fail Refused { index } }
    arabic = splits(person.arabic).filter(((_, last)) => may_be_same(identity_of(last), given))
    latin = splits(person.spelling)
      .filter(((_, last)) => unicode.nfc(last) == unicode.nfc(person.family_spelling))
    [(rest, family)] = arabic else fail Refused { index }
    [(latin_rest, latin_family)] = latin else fail Refused { index }
    has_another = forms.families.any(each => each.id == id and each.spelling != latin_family)
    if has_another or has_comma(person.arabic + person.spelling) { fail Refused { index } }

    inverted = Form {
      id,
      name: identity_of("{family}، {rest}"),
      spelling: "{latin_family}, {latin_rest}",
    }

    forms.listings.push(inverted)
    forms.indexes.push(inverted)
    forms.families.push(Form { id, name: identity_of(family), spelling: latin_family })
  }

  forms
}
