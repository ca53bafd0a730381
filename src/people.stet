// The people who have said how they spell their own names.

import ./decoder { Decoded }
import ./reading
import ./identity {
  Identity, Sound, covers, fingerprint_of, identity_of, may_be_same, may_be_same_but_for_abu,
}

// Someone who goes by several Arabic names may be listed under each, with one id and one spelling.
pub data Person { id: Text, arabic: Text, spelling: Text }

// `index` is a position in the list of people.
pub data PersonError { index: Int, problem: Text }

PersonError is Shown {
  fn text(self) -> Text { "person {@index} in the list: {@problem}" }
}

pub data Listing { id: Text, spelling: Text, identity: Identity }

pub type People {
  spelling_by_id: Map<Text, Text>,
  by_fingerprint: Map<u32, List<Listing>>,
  // This has a bit set for the low half of each listed fingerprint.
  short_fingerprints: List<u64>,
  // The whole list, which the other fields only help to search.
  pub readonly listings: ProofOnly<List<Listing>>,
}
  claim every listing in @listings { @spelling_by_id.get(listing.id) == listing.spelling }
  claim every listing in @listings { not listing.id.is_blank() }
  claim every id, _ in @spelling_by_id {
    any listing in @listings { listing.id == id }
  }
  claim every listing in @listings {
    @by_fingerprint.get(fingerprint_of(listing.identity)) is some(found) and found.has(listing)
  }
  claim every _, found in @by_fingerprint {
    every listing in found { @listings.has(listing) }
  }
  claim @short_fingerprints.size == 1024
  claim every listing in @listings {
    has_bit(@short_fingerprints, u16.wrap(fingerprint_of(listing.identity)))
  }

inline fn has_bit(words: [u64], bit: u16) -> Bool { ((words[bit / 64] >> (bit % 64)) & 1) != 0 }

inline fn set_bit(edit words: [u64], bit: u16) {
  proved require words.size == 1024
  claim has_bit(words, bit)
  claim every other: u16 {
    if has_bit(old words, other) { has_bit(words, other) }
  }

  words[bit / 64] |= u64(1) << (bit % 64)
}

fn decode(list: [Person]) -> Decoded { decoder.decode(list.size, at => list[at].arabic) }

pub fn People.new(list: [Person]) -> People fails PersonError {
  // The list is stored whole.
  claim if succeeds { result.lists(list) }
  claim if succeeds {
    every at in 0..list.size {
      result.listings[at].identity == identity_of(decode(list), decode(list).names[at])
    }
  }

  // It's only refused for a fault in the person that the error names.
  claim if fails error {
    list.get(error.index) is some(person)
      and (person.id.is_blank()
        or person.spelling.is_blank()
        or reading.decode(person.arabic) fails
        or any earlier in list[..error.index] {
          earlier.id == person.id and earlier.spelling != person.spelling
        })
  }

  var people = People {
    spelling_by_id: Map(),
    by_fingerprint: Map(),
    short_fingerprints: List.filled(1024, 0),
    listings: proof_only([]),
  }

  decoded = decode(list)
  for index, person in list {
    invariant people.lists(list[..index])
    invariant every at in 0..index {
      people.listings[at].identity == identity_of(decoded, decoded.names[at])
    }

    name = identity_of(decoded, decoded.names[index])
    if name.is_empty() {
      _ = reading.decode(person.arabic) catch why {
        fail PersonError { index, problem: "the name can't be read, since {why}" }
      }
    }

    if person.id.is_blank() or person.spelling.is_blank() {
      fail PersonError { index, problem: "the id and the spelling can't be blank" }
    }

    if people.spelling_by_id.get(person.id) is some(earlier) and earlier != person.spelling {
      fail PersonError { index, problem: "{person.id} already has another spelling" }
    }

    people.add(Listing { id: person.id, spelling: person.spelling, identity: name })
  }

  people
}

pub spec fn People.lists(self, list: [Person]) -> Bool {
  @listings.size == list.size and every at in 0..list.size {
    @listings[at].id == list[at].id and @listings[at].spelling == list[at].spelling
  }
}

fn People.add(edit self, listing: Listing) {
  proved require if @spelling_by_id.get(listing.id) is some(earlier) { earlier == listing.spelling }
  proved require not listing.id.is_blank()
  claim @listings == old @listings + [listing]

  fingerprint = identity.fingerprint(listing.identity)
  @spelling_by_id[listing.id] = listing.spelling
  set_bit(edit @short_fingerprints, u16.wrap(fingerprint))
  @by_fingerprint.get_or_insert(fingerprint, []).push(listing)
  @listings = proof_only(@listings + [listing])
}

// Whether a name might be this listing's. An id settles it, whatever the Arabic says.
pub spec fn Listing.might_fit(self, name: [Sound], person: Str?) -> Bool {
  if person is some(id) { @id == id } else { may_be_same(@identity, name) }
}

pub spec fn Listing.surely_fits(self, name: [Sound], person: Str?) -> Bool {
  if person is some(id) { @id == id } else { covers(@identity, name) }
}

// The name is surely a listed one with this spelling, and can't be one with any other.
pub spec fn People.prefer(self, spelling: [u8], name: [Sound], person: Str?) -> Bool {
  (any listing in @listings { listing.surely_fits(name, person) }) and every listing in @listings {
    if listing.might_fit(name, person) { listing.spelling.bytes == spelling }
  }
}

// Some listing might fit the name, as it stands or with an Abu in another case.
pub spec fn People.might_have(self, name: [Sound], person: Str?) -> Bool {
  any listing in @listings {
    listing.might_fit(name, person)
      or (person is none and may_be_same_but_for_abu(listing.identity, name))
  }
}

// The name is surely a listed one, and no listing that might fit has another spelling.
pub spec fn People.surely_have(self, name: [Sound], person: Str?) -> Bool {
  any listing in @listings { @prefer(listing.spelling.bytes, name, person) }
}

// What the list says about a name.
pub type Preference =
  | unlisted
  // The person's id, unless the name may also be another's who spells it alike, and the spelling.
  | listed(Str?, Str)
  // The ids of the people whose name it might be.
  | unsure(List<Text>)

// Returns false if no listed name has this short fingerprint, which is so for most names.
pub inline fn People.may_list(self, fingerprint: u16) -> Bool {
  claim result or every name: List<Sound> {
    if u16.wrap(fingerprint_of(name)) == fingerprint { not @might_have(name, none) }
  }

  has_bit(@short_fingerprints, fingerprint)
}

pub fn People.preference(self, name: [Sound], person: Str?) -> Preference {
  // An id settles it, whatever the Arabic says.
  claim if person is some(id) {
    if @spelling_by_id.get(id) is some(spelling) {
      result is :listed(_, chosen) and chosen == spelling
    } else {
      result is :unlisted
    }
  }

  // The answer is what searching the whole list would give.
  claim (result is :unlisted) == not @might_have(name, person)
  claim (result is :listed(_, _)) == @surely_have(name, person)
  claim if result is :listed(_, spelling) { @prefer(spelling.bytes, name, person) }
  claim if result is :listed(some(id), _) {
    (any listing in @listings { listing.id == id and listing.surely_fits(name, person) })
      and every listing in @listings { listing.id == id or not listing.might_fit(name, person) }
  }

  if person is some(id) {
    return if @spelling_by_id.get(id) is some(spelling) { :listed(id, spelling) } else { :unlisted }
  }

  listings = @by_fingerprint.get(identity.fingerprint(name)) else return :unlisted
  prove every listing in @listings {
    if may_be_same(listing.identity, name) { listings.has(listing) }
  }

  prove every sure in @listings {
    if @prefer(sure.spelling.bytes, name, none) {
      any each in listings {
        covers(each.identity, name) and each.spelling == sure.spelling
      }
    }
  }

  choose(listings, name)
}

fn choose(listings: [Listing], name: [Sound]) -> Preference {
  from listings

  // The house rules only get a name that can't be any listed person's.
  claim (result is :unlisted) == listings.all(each => {
    not may_be_same(each.identity, name) and not may_be_same_but_for_abu(each.identity, name)
  })

  // Nobody's name is given another person's spelling.
  claim if result is :listed(_, spelling) {
    listings.all(each => each.spelling == spelling or not may_be_same(each.identity, name))
  }

  // A spelling is given exactly when the name is surely a listed one, and it has no rival.
  claim (result is :listed(_, _)) == listings.any(sure => {
    covers(sure.identity, name)
      and listings.all(
        each => each.spelling == sure.spelling or not may_be_same(each.identity, name)
      )
  })

  claim if result is :listed(some(id), _) {
    listings.any(sure => sure.id == id and covers(sure.identity, name))
  }

  // A name is taken to be one person's exactly when it can't be another's.
  claim if result is :listed(found, _) {
    every sure in listings {
      if covers(sure.identity, name) {
        (found == sure.id[..])
          == listings.all(each => each.id == sure.id or not may_be_same(each.identity, name))
      }
    }
  }

  if listings.find_where(each => covers(each.identity, name)) is some(at) {
    sure = listings[at]
    has_rival =
      listings.any(each => each.spelling != sure.spelling and may_be_same(each.identity, name))
    has_namesake = listings.any(each => each.id != sure.id and may_be_same(each.identity, name))
    if not has_rival {
      return :listed(if has_namesake { none } else { sure.id[..] }, sure.spelling)
    }
  }

  var possible = listings.filter(each => may_be_same(each.identity, name))
  if possible.is_empty() {
    // Abi Nasr may be Abu Nasr in another case, or may be of another family.
    possible = listings.filter(each => may_be_same_but_for_abu(each.identity, name))
  }

  if possible.is_empty() {
    :unlisted
  } else {
    :unsure(Set.of(possible.map(each => each.id)).keys())
  }
}
