// Prepares a name to be spelled and compared. This module alone decides when a title stays, and
// what follows from that.
//
// A title is dropped unless it may be part of a listed name, as in Sheikh Imam. One that's kept as
// it was typed is then a word like any other. Two things follow from keeping one unmarked:
// - `decode` reads the name without the title's marks, so they can't pick another form for an id,
//   or make it another name in a report.
// - With no id, `preference` flags the name, with everyone whose it might be.

import ./decoder { Decoded }
import ./identity { Sound, identity_of, identity_of_text }
import ./people { People, Preference }
import ./reading { has_comma }
import ./spellings { Answer }
import ./titles { after_title, may_have_title, with_unmarked_titles }

// `arabic` opens with any titles that stay, as they were typed.
pub type PreparedName {
  pub readonly arabic: Str,
  pub readonly person: Str?,
  has_unmarked_titles: Bool = false,
}

// Returns the name from its first title that stays, or else from the first letter after its titles.
// One with a comma has none, since it opens with a family name.
pub inline fn PreparedName.new(arabic: Str, person: Str?, list: People) -> PreparedName {
  from arabic, person
  claim result.is_end_of(arabic, person)

  if may_have_title(arabic) {
    drop_titles(arabic, person, list)
  } else {
    PreparedName { arabic, person }
  }
}

spec fn PreparedName.is_end_of(self, arabic: Str, person: Str?) -> Bool {
  @person == person
    and arabic.ends_with(@arabic)
    and if has_comma(arabic) { @arabic == arabic and not @has_unmarked_titles }
}

fn drop_titles(arabic: Str, person: Str?, list: People) -> PreparedName {
  from arabic, person
  claim result.is_end_of(arabic, person)

  // The usual comma is quicker to find than a title, so an index form skips the search.
  if arabic.contains("،") { return PreparedName { arabic, person } }

  var rest = after_title(arabic) else return PreparedName { arabic, person }
  if has_comma(arabic) { return PreparedName { arabic, person } }

  var titled: List<Str> = [arabic], has_unmarked_titles = false
  while after_title(rest) is some(shorter) {
    invariant arabic.ends_with(rest) and every each in titled { arabic.ends_with(each) }

    titled.push(rest)
    rest = shorter
  }

  // Each title is tried back on, from the last one outward, as far as a listed name might reach.
  for longer in reverse titled.last_items(list.most_titles) {
    // A title that's part of no listed name, however it's marked, has no reason to stay.
    unmarked = identity_of_text(with_unmarked_titles(longer))
    if list.find_forms_but_for_kin(unmarked).is_empty() { continue }

    fate = fate_of_title(list, person, identity_of_text(longer), unmarked, identity_of_text(rest))
    if fate is not :dropped {
      (rest, has_unmarked_titles) = (longer, fate is :kept_unmarked)
    }
  }

  PreparedName { arabic: rest, person, has_unmarked_titles }
}

type TitleFate = dropped | kept_as_typed | kept_unmarked

// `typed` is the name's identity with the title, `unmarked` is that with no marks on the title, and
// `rest` is that without the title.
fn fate_of_title(
  list: People,
  person: Str?,
  typed: [Sound],
  unmarked: [Sound],
  rest: [Sound],
) -> TitleFate {
  // With no id, dropping a title never leaves a name that might be listed to the house rules. Nor
  // does it give the name to another person, unless it's surely theirs with the title too.
  claim if person is none and result is :dropped {
    every own in list.listings {
      if own.might_fit_but_for_kin(unmarked) or own.might_fit_but_for_kin(typed) {
        list.surely_have_full_name(rest)
      }
    }
  }

  claim if person is none and result is :dropped {
    every own in list.listings {
      every other in list.listings {
        if other.might_fit_as_full_name(rest) and other.id != own.id {
          not own.might_fit_as_full_name(typed)
            and (not own.might_fit_but_for_kin(unmarked) or list.surely_have_full_name(typed))
        }
      }
    }
  }

  // A title is only kept for a listing's sake, so the house rules never spell it.
  claim if person is some(id) {
    is_own = any each in list.listings { each.id == id and each.might_fit_but_for_kin(unmarked) }
    if is_own { result is :kept_unmarked } else { result is :dropped }
  } else {
    (result is not :kept_as_typed or list.any_form_might_fit_but_for_kin(typed))
      and (result is not :kept_unmarked or list.any_form_might_fit_but_for_kin(unmarked))
  }

  owners = list.find_forms_but_for_kin(unmarked)

  // An id has settled who is meant, so the title only matters for picking one of their own forms.
  if person is some(id) {
    return if owners.any(each => each.id == id) { :kept_unmarked } else { :dropped }
  }

  // If the rest is surely one person's name, the title only matters if it may make it another's.
  if list.preference(rest) is :listed(some(id), _) {
    // As it's typed, it may be another's name, so the list has to choose or flag it.
    if list.might_fit_another_full_name(id, typed) { return :kept_as_typed }

    // It's still this person's if nobody else has it with the title, or if it's surely theirs that
    // way too. Otherwise dropping the title could give one person another's spelling.
    is_theirs = owners.all(each => each.id == id) or list.preference(typed) is :listed(_, _)
    return if is_theirs { :dropped } else { :kept_unmarked }
  }

  // The list has an answer for the name as it's typed, which may well be a listed spelling.
  if list.preference(typed) is not :unlisted { return :kept_as_typed }

  // Only the title's marks can now keep it from a listed name. That's too little to leave it to the
  // house rules, and too much to give it that person's spelling.
  if owners.is_empty() { :dropped } else { :kept_unmarked }
}

// Reads a batch of names. They're only copied if one of them has marks to lose.
pub fn decode(names: [PreparedName]) -> Decoded {
  if not names.any(name => name.has_unmarked_titles) {
    return decoder.decode(names.size, at => names[at].arabic)
  }

  texts = names.map(name => {
    if name.has_unmarked_titles { with_unmarked_titles(name.arabic) } else { copy name.arabic }
  })

  decoder.decode(texts.size, at => texts[at])
}

// Returns what the list says about the name, which has this position in `decoded`. `may_be_listed`
// is false if its fingerprint has ruled that out, which saves working out its identity.
pub inline fn PreparedName.preference(
  self,
  list: People,
  may_be_listed: Bool,
  decoded: Decoded,
  at: Int,
) -> Preference {
  from self, list

  if @person is some(id) {
    list.preference_by_id(id, @arabic, identity_of(decoded, decoded.names[at]))
  } else if @has_unmarked_titles {
    list.unsure_preference(identity_of(decoded, decoded.names[at]))
  } else if may_be_listed {
    list.preference(identity_of(decoded, decoded.names[at]))
  } else {
    :unlisted
  }
}

// A name with a listed id has the spelling of the form that its Arabic picks. With no id, one
// that's surely a listed person's has that listing's spelling, and one that only might be is
// flagged, as is one whose title leaves it unsure. No other name has a listed spelling. `sounds` is
// the name's identity.
pub spec fn honors(answer: Answer, list: People, name: PreparedName, sounds: [Sound]) -> Bool {
  if name.person is some(id) and list.has_id(id) {
    answer is :preferred(spelling)
      and list.gives(id, list.form_for(id, name.arabic, sounds), spelling)
  } else if name.person is none and name.has_unmarked_titles {
    answer is :flagged(:unsure_person(_))
  } else if name.person is none and list.surely_have_full_name(sounds) {
    answer is :preferred(spelling) and list.prefer(spelling, sounds)
  } else if name.person is none and list.any_form_might_fit_but_for_kin(sounds) {
    answer is :flagged(:unsure_person(_))
  } else {
    not answer.is_about_person()
  }
}
