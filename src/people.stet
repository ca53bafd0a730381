// The people who have said how they spell their own names.

import ./decoder
import ./reading
import ./identity { Identity, Sound, covers, identity_of, may_be_same }

// Someone who goes by several Arabic names may be listed under each, with one id and one spelling.
pub data Person { id: Text, arabic: Text, spelling: Text }

// `index` is a position in the list of people.
pub data PersonError { index: Int, problem: Text }

PersonError is Shown {
  fn text(self) -> Text { "person {@index} in the list: {@problem}" }
}

data Listing { id: Text, spelling: Text, identity: Identity }

pub type People {
  spelling_by_id: Map<Text, Text>,
  by_fingerprint: Map<u32, List<Listing>>,
  // This has a bit set for the low half of each listed fingerprint.
  short_fingerprints: List<u64>,
}

pub fn People.new(list: [Person]) -> People fails PersonError {
  var people = People {
    spelling_by_id: Map(),
    by_fingerprint: Map(),
    short_fingerprints: List.filled(1024, 0),
  }

  decoded = decoder.decode(list.size, at => list[at].arabic)
  for index, person in list {
    name = identity_of(decoded, decoded.names[index])
    if name.is_empty() {
      _ = reading.decode(person.arabic) catch why {
        fail PersonError { index, problem: "the name can't be read, since {why}" }
      }
    }

    if person.id.is_blank() or person.spelling.is_blank() {
      fail PersonError { index, problem: "the id and the spelling can't be blank" }
    }

    if people.spelling_by_id.get_or_insert(person.id, person.spelling) != person.spelling {
      fail PersonError { index, problem: "{person.id} already has another spelling" }
    }

    fingerprint = identity.fingerprint(name)
    people.short_fingerprints[u16.wrap(fingerprint) / 64] |= u64(1) << (fingerprint % 64)
    edit listings = people.by_fingerprint.get_or_insert(fingerprint, [])
    listings.push(Listing { id: person.id, spelling: person.spelling, identity: name })
  }

  people
}

// What the list says about a name.
pub type Preference =
  | unlisted
  // The person's id and spelling.
  | listed(Str, Str)
  // The ids of the people whose name it might be.
  | unsure(List<Text>)

// Returns false if no listed name has this short fingerprint, which is so for most names.
pub inline fn People.may_list(self, fingerprint: u16) -> Bool {
  ((@short_fingerprints[fingerprint / 64] >> (fingerprint % 64)) & 1) != 0
}

pub fn People.preference(self, name: [Sound], person: Str?) -> Preference {
  // An id settles it, whatever the Arabic says.
  claim if person is some(id) {
    if @spelling_by_id.get(id) is some(spelling) {
      result is :listed(_, chosen) and chosen == spelling
    } else {
      result is :unlisted
    }
  }

  if person is some(id) {
    return if @spelling_by_id.get(id) is some(spelling) { :listed(id, spelling) } else { :unlisted }
  }

  listings = @by_fingerprint.get(identity.fingerprint(name)) else return :unlisted
  choose(listings, name)
}

fn choose(listings: [Listing], name: [Sound]) -> Preference {
  from listings

  // The house rules only get a name that can't be any listed person's.
  claim (result is :unlisted) == listings.all(each => not may_be_same(each.identity, name))

  // Nobody's name is given another person's spelling.
  claim if result is :listed(_, spelling) {
    listings.all(each => each.spelling == spelling or not may_be_same(each.identity, name))
  }

  // A spelling is given exactly when the name is surely a listed one, and it has no rival.
  claim (result is :listed(_, _)) == listings.any(sure => {
    covers(sure.identity, name)
      and listings.all(
        each => each.spelling == sure.spelling or not may_be_same(each.identity, name)
      )
  })

  if listings.find_where(each => covers(each.identity, name)) is some(at) {
    sure = listings[at]
    has_rival =
      listings.any(each => each.spelling != sure.spelling and may_be_same(each.identity, name))
    if not has_rival { return :listed(sure.id, sure.spelling) }
  }

  possible = listings.filter(each => may_be_same(each.identity, name))
  if possible.is_empty() {
    :unlisted
  } else {
    :unsure(Set.of(possible.map(each => each.id)).keys())
  }
}
