// What a client can rely on, said without the rules for specificity. This file is only here for
// its proofs, and the package's users can't import it.

import ./mediatypes {
  MediaType, Preference, covers, decides, is_preference, negotiate, parse_preferences, rank,
  spells_preference,
}
import ./src/grammar
import ./src/weights

// The chosen format is one of the offers, and the client asked for it with a weight above zero.
pub proof fn only_what_was_asked_for(preferences: [Preference], offers: [MediaType]) {
  claim if rank(preferences, offers).best() is some(choice) {
    (any offer in offers { identical(offer, choice.offer) })
      and any entry in preferences { entry.weight > 0 and covers(entry, choice.offer) }
  }
}

// No wildcard, however heavy, brings back a format that the client refused by name.
pub proof fn refused_by_name_stays_refused(
  preferences: [Preference],
  offers: [MediaType],
  unwanted: MediaType,
) {
  require any entry in preferences { names(entry, unwanted) }
  require every entry in preferences {
    if names(entry, unwanted) { entry.weight == 0 }
  }

  claim every choice in rank(preferences, offers).accepted { not identical(choice.offer, unwanted) }
}

// A client isn't turned away while there's an offer that it asked for and never weighted zero.
pub proof fn a_wanted_offer_gets_an_answer(
  preferences: [Preference],
  offers: [MediaType],
  wanted: Size,
) {
  require wanted < offers.size
  require any entry in preferences { covers(entry, offers[wanted]) }
  require every entry in preferences {
    if covers(entry, offers[wanted]) { entry.weight > 0 }
  }

  claim rank(preferences, offers).best() is not none

  is_listed(preferences, offers, wanted)
}

// If an offer's deciding entry accepts it, then the best is heavier, or as heavy and no later.
pub proof fn nothing_beats_the_best(
  preferences: [Preference],
  offers: [MediaType],
  rival: Size,
  entry: Size,
) {
  require rival < offers.size and decides(preferences, entry, offers[rival])
  require preferences[entry].weight > 0

  claim rank(preferences, offers).best() is some(best)
    and best.preference.weight >= preferences[entry].weight
    and if best.preference.weight == preferences[entry].weight { best.offer_index <= rival }

  is_listed(preferences, offers, rival)
}

// Putting a good entry in front of a good list adds that one preference, whatever the entry quotes.
pub proof fn an_entry_is_never_split(entry: Str, rest: Str, list: Str) {
  require is_preference(entry) and list.bytes == entry.bytes + [','] + rest.bytes

  claim if parse_preferences(rest) returns others {
    parse_preferences(list).size == others.size + 1
      and spells_preference(entry, parse_preferences(list)[0])
  }

  grammar.entry_stays_whole(entry, rest)
}

// An accepted offer has just the weight that's written in the entry that it names, so that entry
// doesn't say `q=0` in any spelling.
pub proof fn the_weight_is_what_was_written(list: Str, offers: [MediaType], place: Size) {
  require negotiate(list, offers) returns ranking and place < ranking.accepted.size

  spec choice = negotiate(list, offers).accepted[place]
  spec entry = grammar.entries_of(list)[choice.preference_index]

  claim every parameter in grammar.item_of(entry).parameters {
    if parameter.name == "q" {
      weights.spells(parameter.value, choice.preference.weight)
        and not weights.spells(parameter.value, 0)
    }
  }
}

// A client whose whole list is `*/*` is never turned away, and gets the program's favorite.
pub proof fn anything_gets_the_first_offer(offers: [MediaType]) {
  require offers.size > 0

  claim negotiate("*/*", offers).best() is some(choice) and choice.offer_index == 0

  grammar.entry_stays_whole("*/*", [])
  spec preferences = parse_preferences("*/*")
  prove preferences.size == 1 and spells_preference("*/*", preferences[0])
  nothing_beats_the_best(preferences, offers, 0, 0)
}

// `rank` claims that each offer is counted once. This turns that count into an item of a list.
proof fn is_listed(preferences: [Preference], offers: [MediaType], index: Size) {
  require index < offers.size

  spec ranking = rank(preferences, offers)

  claim (any choice in ranking.accepted { choice.offer_index == index })
    or any refusal in ranking.refused { refusal.offer_index == index }
}

spec fn names(entry: Preference, offer: MediaType) -> Bool {
  entry.subtype is :exactly(_) and covers(entry, offer)
}
