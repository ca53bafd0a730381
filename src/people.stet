// The people who have said how they spell their own names.

import ./decoder
import ./forms { Form, forms_of }
import ./reading { has_comma }
import ./titles
import ./trimming { trim_arabic }
import ./identity {
  Identity, Sound, covers, fingerprint_of, identity_of, may_be_same, may_be_same_but_for_kin,
}

// Someone who goes by several Arabic names may be listed under each, with one id and one spelling.
pub data Person {
  id: Text,
  arabic: Text,
  spelling: Text,
  // The family name, which is the last words of `arabic` and of `spelling`. Give both or neither.
  family_arabic: Text = "",
  family_spelling: Text = "",
}

// `index` is a position in the list of people.
pub data PersonError { index: Int, problem: Text }

PersonError is Shown {
  fn text(self) -> Text { "person {@index} in the list: {@problem}" }
}

// One form of a listed name.
pub data Listing { id: Text, form: Form, spelling: Text, identity: Identity }

pub type People {
  by_id: Map<Text, List<Listing>>,
  by_fingerprint: Map<u32, List<Listing>>,
  // Family names are kept apart, since they never settle a name that has no id.
  families_by_fingerprint: Map<u32, List<Listing>>,
  // This has a bit set for the low half of each listed fingerprint.
  short_fingerprints: List<u64>,
  // No listed form opens with more titles than this.
  pub readonly most_titles: Size,
  // The whole list, which the other fields only help to search.
  pub readonly listings: ProofOnly<List<Listing>>,
}
  claim every a in @listings {
    every b in @listings { not a.contradicts(b) }
  }
  claim every listing in @listings { not listing.id.is_blank() }
  claim every listing in @listings { @by_id.get(listing.id) is some(found) and found.has(listing) }
  claim every id, found in @by_id {
    found.size > 0 and every listing in found { listing.id == id and @listings.has(listing) }
  }
  claim every listing in @listings {
    listing.form is :family or is_filed(listing, @by_fingerprint)
  }
  claim every _, found in @by_fingerprint {
    every listing in found { @listings.has(listing) and listing.form is not :family }
  }
  claim every listing in @listings {
    listing.form is not :family or is_filed(listing, @families_by_fingerprint)
  }
  claim every _, found in @families_by_fingerprint {
    every listing in found { @listings.has(listing) and listing.form is :family }
  }
  claim @short_fingerprints.size == 1024
  claim every listing in @listings {
    has_bit(@short_fingerprints, u16.wrap(fingerprint_of(listing.identity)))
  }

spec fn is_filed(listing: Listing, by_fingerprint: Map<u32, List<Listing>>) -> Bool {
  by_fingerprint.get(fingerprint_of(listing.identity)) is some(found) and found.has(listing)
}

// An id has one spelling for each form.
spec fn Listing.contradicts(self, other: Listing) -> Bool {
  @id == other.id and @form == other.form and @spelling != other.spelling
}

inline fn has_bit(words: [u64], bit: u16) -> Bool { ((words[bit / 64] >> (bit % 64)) & 1) != 0 }

inline fn set_bit(edit words: [u64], bit: u16) {
  proved require words.size == 1024
  claim has_bit(words, bit)
  claim every other: u16 {
    if has_bit(old words, other) { has_bit(words, other) }
  }

  words[bit / 64] |= u64(1) << (bit % 64)
}

fn identities_of(list: [Person]) -> List<Identity> {
  claim result.size == list.size

  decoded = decoder.decode(list.size, at => trim_arabic(list[at].arabic))
  List.filled_by(list.size, at => identity_of(decoded, decoded.names[at]))
}

pub fn People.new(list: [Person]) -> People fails PersonError {
  // The list is stored whole, in all its forms.
  claim if succeeds { result.lists(list) }
  claim if succeeds { result.has_forms_of(list, identities_of(list)) }

  // It's only refused for a fault in the person that the error names.
  claim if fails error {
    list.get(error.index) is some(person)
      and (person.id.is_blank()
        or person.spelling.is_blank()
        or reading.decode(trim_arabic(person.arabic)) fails
        or forms_of(person, identities_of(list)[error.index]) fails
        or any earlier in 0..error.index {
          are_at_odds(list, identities_of(list), earlier, error.index)
        })
  }

  var people = People {
    by_id: Map(),
    by_fingerprint: Map(),
    families_by_fingerprint: Map(),
    short_fingerprints: List.filled(1024, 0),
    most_titles: 0,
    listings: proof_only([]),
  }

  names = identities_of(list)
  for index, person in list {
    invariant people.lists(list[..index]) and people.has_forms_of(list[..index], names[..index])

    name = names[index]
    if name.is_empty() {
      _ = reading.decode(trim_arabic(person.arabic)) catch why {
        fail PersonError { index, problem: "the name can't be read, since {why}" }
      }
    }

    if person.id.is_blank() or person.spelling.is_blank() {
      fail PersonError { index, problem: "the id and the spelling can't be blank" }
    }

    listings = forms_of(person, name) catch misfit {
      fail PersonError { index, problem: misfit.problem }
    }

    spec before = people.listings
    for done, listing in listings {
      invariant people.listings == before + listings[..done]

      if people.by_id.get(person.id) is some(own)
          and spelling_in(own, listing.form) is some(earlier)
          and earlier != listing.spelling {
        // A person's own forms all differ, so the other spelling is an earlier person's.
        prove any other in before { other.contradicts(listing) }

        // That person is the one whom the claim asks for.
        prove any at in 0..index { are_at_odds(list, names, at, index) }
        what = if listing.form is :whole { "spelling" } else { "family name" }
        fail PersonError { index, problem: "{person.id} already has another {what}" }
      }

      people.add(listing)
    }
  }

  people
}

// Two of the people give one id two spellings for the same form.
spec fn are_at_odds(list: [Person], names: [Identity], a: Int, b: Int) -> Bool {
  0 <= a < b < min(list.size, names.size)
    and forms_of(list[a], names[a]) returns firsts
    and forms_of(list[b], names[b]) returns seconds
    and any first in firsts {
      any second in seconds { first.contradicts(second) }
    }
}

// Each person's id has their spelling, and no other id is listed.
pub spec fn People.lists(self, list: [Person]) -> Bool {
  (every person in list { @gives(person.id, :whole, person.spelling.bytes) })
    and every listing in @listings {
      any person in list { person.id == listing.id }
    }
}

pub spec fn People.gives(self, id: Str, form: Form, spelling: [u8]) -> Bool {
  any listing in @listings {
    listing.id == id and listing.form == form and listing.spelling.bytes == spelling
  }
}

// The listings are just the forms of these people, whose whole names have these identities.
spec fn People.has_forms_of(self, list: [Person], names: [Identity]) -> Bool {
  list.size == names.size
    and (every at in 0..list.size {
      forms_of(list[at], names[at]) returns listings
        and every listing in listings { @listings.has(listing) }
    })
    and every listing in @listings {
      any at in 0..list.size {
        forms_of(list[at], names[at]) returns listings and listings.has(listing)
      }
    }
}

fn spelling_in(listings: [Listing], form: Form) -> Str? {
  listing = try listings.first_where(each => each.form == form)
  listing.spelling
}

fn People.add(edit self, listing: Listing) {
  proved require every earlier in @listings { not earlier.contradicts(listing) }
  proved require not listing.id.is_blank()
  claim @listings == old @listings + [listing]

  fingerprint = identity.fingerprint(listing.identity)
  @by_id.get_or_insert(listing.id, []).push(listing)
  set_bit(edit @short_fingerprints, u16.wrap(fingerprint))
  @most_titles = max(@most_titles, titles.count_in(listing.identity))
  edit filed = if listing.form is :family { @families_by_fingerprint } else { @by_fingerprint }
  filed.get_or_insert(fingerprint, []).push(listing)
  @listings = proof_only(@listings + [listing])
}

// A name is matched with a listing in two ways, and each function's name says which.
// - As a full name, it's compared with the whole and index forms, and has to have their Abu or Ibn.
//   Only this can settle whose name it is, since a family name alone could be anyone's.
// - But for kin, it's compared with any form, family names included, and may have another Abu or
//   Ibn. That's enough to keep it from the house rules, or to pick a form for an id.

pub spec fn Listing.might_fit_as_full_name(self, name: [Sound]) -> Bool {
  @form is not :family and may_be_same(@identity, name)
}

pub spec fn Listing.surely_fits_as_full_name(self, name: [Sound]) -> Bool {
  @form is not :family and covers(@identity, name)
}

pub spec fn Listing.might_fit_but_for_kin(self, name: [Sound]) -> Bool {
  may_be_same(@identity, name) or may_be_same_but_for_kin(@identity, name)
}

pub spec fn People.any_form_might_fit_but_for_kin(self, name: [Sound]) -> Bool {
  any listing in @listings { listing.might_fit_but_for_kin(name) }
}

// The name is surely a listed one with this spelling, and can't be one with any other.
pub spec fn People.prefer(self, spelling: [u8], name: [Sound]) -> Bool {
  (any listing in @listings { listing.surely_fits_as_full_name(name) })
    and every listing in @listings {
      if listing.might_fit_as_full_name(name) { listing.spelling.bytes == spelling }
    }
}

// The name is surely a listed one, and no listing that might fit has another spelling.
pub spec fn People.surely_have_full_name(self, name: [Sound]) -> Bool {
  any listing in @listings { @prefer(listing.spelling.bytes, name) }
}

pub spec fn People.has_id(self, id: Str) -> Bool {
  any listing in @listings { listing.id == id }
}

// The form that the Arabic picks for a name with a listed id. `name` is its identity.
pub spec fn People.form_for(self, id: Str, arabic: Str, name: [Sound]) -> Form {
  if has_comma(arabic) and any each in @listings { each.id == id and each.form is :index } {
    :index
  } else if any each in @listings {
    each.id == id and each.form is :family and each.might_fit_but_for_kin(name)
  } {
    :family
  } else {
    :whole
  }
}

// What the list says about a name.
pub type Preference =
  | unlisted
  // The person's id, unless the name may also be another's who spells it alike, and the spelling.
  | listed(Str?, Str)
  // The ids of the people whose name it might be.
  | unsure(List<Text>)

// Returns false if no listed form has this short fingerprint, which is so for most names.
pub inline fn People.may_have_fingerprint(self, fingerprint: u16) -> Bool {
  claim result or every name: List<Sound> {
    if u16.wrap(fingerprint_of(name)) == fingerprint { not @any_form_might_fit_but_for_kin(name) }
  }

  has_bit(@short_fingerprints, fingerprint)
}

// An id settles who is meant, and the Arabic only picks the form. `name` is its identity.
pub fn People.preference_by_id(self, id: Str, arabic: Str, name: [Sound]) -> Preference {
  from self, id
  claim if @has_id(id) {
    result is :listed(person, spelling)
      and person == id
      and @gives(id, @form_for(id, arabic, name), spelling.bytes)
  } else {
    result is :unlisted
  }

  listings = @by_id.get(id) else return :unlisted
  form: Form = if listings.any(each => each.form is :index) and has_comma(arabic) {
    :index
  } else if listings.any(each => each.form is :family and each.may_fit_but_for_kin(name)) {
    :family
  } else {
    :whole
  }

  :listed(id, spelling_in(listings, form) else panic("every id has a whole spelling"))
}

// Does the same for a name with no id.
pub fn People.preference(self, name: [Sound]) -> Preference {
  // The answer is what searching the whole list would give.
  claim (result is :unlisted) == not @any_form_might_fit_but_for_kin(name)
  claim (result is :listed(_, _)) == @surely_have_full_name(name)
  claim if result is :listed(_, spelling) { @prefer(spelling.bytes, name) }
  claim if result is :listed(some(id), _) {
    (any listing in @listings { listing.id == id and listing.surely_fits_as_full_name(name) })
      and every listing in @listings {
        listing.id == id or not listing.might_fit_as_full_name(name)
      }
  }

  fingerprint = identity.fingerprint(name)
  listings = filed_under(@by_fingerprint, fingerprint)
  prove every listing in @listings {
    if listing.might_fit_as_full_name(name) { listings.has(listing) }
  }

  prove every sure in @listings {
    if @prefer(sure.spelling.bytes, name) {
      any each in listings {
        covers(each.identity, name) and each.spelling == sure.spelling
      }
    }
  }

  chosen = choose(listings, name)
  if chosen is not :unlisted { return chosen }

  // A family name alone could be anyone's.
  families = filed_but_for_kin(@families_by_fingerprint, fingerprint, name)
  if families.is_empty() { :unlisted } else { :unsure(ids_of(families)) }
}

// For a name that can't be taken to be anyone's, this gives everyone whose it might be.
pub fn People.unsure_preference(self, name: [Sound]) -> Preference {
  claim result is :unsure(_)

  :unsure(ids_of(@find_forms_but_for_kin(name)))
}

// Returns whether the name might be the full name of anyone but this person.
pub fn People.might_fit_another_full_name(self, id: Str, name: [Sound]) -> Bool {
  claim result
    == any listing in @listings { listing.id != id and listing.might_fit_as_full_name(name) }

  listings = filed_under(@by_fingerprint, identity.fingerprint(name))
  listings.any(each => each.id != id and may_be_same(each.identity, name))
}

// Returns every listing that the name might fit but for kin, with the family names last.
pub fn People.find_forms_but_for_kin(self, name: [Sound]) -> List<Listing> {
  claim every listing in @listings { result.has(listing) == listing.might_fit_but_for_kin(name) }
  claim every listing in result { @listings.has(listing) }

  fingerprint = identity.fingerprint(name)
  full_names = filed_but_for_kin(@by_fingerprint, fingerprint, name)
  full_names + filed_but_for_kin(@families_by_fingerprint, fingerprint, name)
}

inline fn filed_under(by_fingerprint: Map<u32, List<Listing>>, fingerprint: u32) -> [Listing] {
  if by_fingerprint.get(fingerprint) is some(found) { found[..] } else { [] }
}

// Returns the listings under the name's fingerprint that it might fit but for kin.
inline fn filed_but_for_kin(
  by_fingerprint: Map<u32, List<Listing>>,
  fingerprint: u32,
  name: [Sound],
) -> List<Listing> {
  filed_under(by_fingerprint, fingerprint).filter(each => each.may_fit_but_for_kin(name))
}

// This is the code that runs for `might_fit_but_for_kin`, which is only for claims.
fn Listing.may_fit_but_for_kin(self, name: [Sound]) -> Bool {
  may_be_same(@identity, name) or may_be_same_but_for_kin(@identity, name)
}

fn choose(listings: [Listing], name: [Sound]) -> Preference {
  from listings

  // The house rules only get a name that can't be any listed person's.
  claim (result is :unlisted) == listings.all(each => {
    not may_be_same(each.identity, name) and not may_be_same_but_for_kin(each.identity, name)
  })

  // Nobody's name is given another person's spelling.
  claim if result is :listed(_, spelling) {
    listings.all(each => each.spelling == spelling or not may_be_same(each.identity, name))
  }

  // A spelling is given exactly when the name is surely a listed one, and it has no rival.
  claim (result is :listed(_, _)) == listings.any(sure => {
    covers(sure.identity, name)
      and listings.all(
        each => each.spelling == sure.spelling or not may_be_same(each.identity, name)
      )
  })

  claim if result is :listed(some(id), _) {
    listings.any(sure => sure.id == id and covers(sure.identity, name))
  }

  // A name is taken to be one person's exactly when it can't be another's.
  claim if result is :listed(found, _) {
    every sure in listings {
      if covers(sure.identity, name) {
        (found == sure.id[..])
          == listings.all(each => each.id == sure.id or not may_be_same(each.identity, name))
      }
    }
  }

  if listings.find_where(each => covers(each.identity, name)) is some(at) {
    sure = listings[at]
    has_rival =
      listings.any(each => each.spelling != sure.spelling and may_be_same(each.identity, name))
    has_namesake = listings.any(each => each.id != sure.id and may_be_same(each.identity, name))
    if not has_rival {
      return :listed(if has_namesake { none } else { sure.id[..] }, sure.spelling)
    }
  }

  var possible = listings.filter(each => may_be_same(each.identity, name))
  if possible.is_empty() {
    // Abi Nasr may be Abu Nasr in another case, or may be of another family. So it is with
    // Bin Salman and Ibn Salman.
    possible = listings.filter(each => may_be_same_but_for_kin(each.identity, name))
  }

  if possible.is_empty() { :unlisted } else { :unsure(ids_of(possible)) }
}

fn ids_of(listings: [Listing]) -> List<Text> { Set.of(listings.map(each => each.id)).keys() }
