part of mediatypes

// An offer that the client accepts, and the entry that gave it its weight. The indexes are their
// positions in the lists that were ranked.
pub data Choice {
  offer: MediaType,
  offer_index: Size,
  preference: Preference,
  preference_index: Size,
}

// An offer that mustn't be sent. Its preference is the entry that weighted it zero, or none if no
// entry matched it.
pub data Refusal { offer: MediaType, offer_index: Size, preference: Preference? }

// Each offer is in just one of these lists. They're kept apart so that taking the first of a list
// can't pick a format that the client refused.
pub type Ranking {
  pub readonly accepted: List<Choice>,  // These are heaviest first, with ties in the offers' order.
  pub readonly refused: List<Refusal>,  // These are in the offers' order.
}

// Returns the format to answer in, or none if the client accepts none of the offers.
pub fn Ranking.best(self) -> Choice? {
  claim identical(result, @accepted.first())

  try @accepted.first()
}

// Ranks the offers by a list such as `text/*;q=0.5, application/json`. Put your own favorite first,
// since it wins a tie. An empty list accepts nothing, so if the client sent none, pass "*/*".
pub fn negotiate(preferences: Str, offers: [MediaType]) -> Ranking fails ParseError {
  claim terminates
  claim if parse_preferences(preferences) returns list {
    succeeds and identical(result, rank(list, offers))
  }

  claim if parse_preferences(preferences) fails error { fails error }

  rank(parse_preferences(preferences), offers)
}

// Ranks the offers by a list that's already parsed. It compares each offer with each entry.
pub fn rank(preferences: [Preference], offers: [MediaType]) -> Ranking {
  claim every choice in result.accepted { is_right_choice(choice, preferences, offers) }
  claim every refusal in result.refused { is_right_refusal(refusal, preferences, offers) }
  claim result.lists_each_once(offers.size)
  claim every later in 0..result.accepted.size {
    every earlier in 0..later {
      ranks_above(result.accepted[earlier], result.accepted[later])
    }
  }

  // This doesn't use `order.by_standing`, since a weight is one number, which has a faster sort.
  var accepted = List<Choice>(), refused = List<Refusal>()
  for offer_index, offer in offers {
    invariant every choice in accepted {
      choice.offer_index < offer_index and is_right_choice(choice, preferences, offers)
    }

    invariant every refusal in refused {
      refusal.offer_index < offer_index and is_right_refusal(refusal, preferences, offers)
    }

    invariant every index in 0..offers.size {
      order.times_listed(
        accepted.map(choice => choice.offer_index),
        refused.map(refusal => refusal.offer_index),
        index,
      ) == if index < offer_index { 1 } else { 0 }
    }

    invariant every later in 0..accepted.size {
      every earlier in 0..later { accepted[earlier].offer_index < accepted[later].offer_index }
    }

    preference_index = find_deciding_entry(preferences, offer) else {
      refused.push(Refusal { offer, offer_index, preference: none })
      continue
    }

    preference = preferences[preference_index]
    if preference.weight == 0 {
      refused.push(Refusal { offer, offer_index, preference })
    } else {
      accepted.push(Choice { offer, offer_index, preference, preference_index })
    }
  }

  // The sort is stable, which leaves ties in the offers' order.
  accepted.sort_by_int(choice => -choice.preference.weight)
  Ranking { accepted, refused }
}

pub spec fn is_right_choice(
  choice: Choice,
  preferences: [Preference],
  offers: [MediaType],
) -> Bool {
  choice.offer_index < offers.size
    and identical(choice.offer, offers[choice.offer_index])
    and decides(preferences, choice.preference_index, choice.offer)
    and identical(choice.preference, preferences[choice.preference_index])
    and choice.preference.weight > 0
}

pub spec fn is_right_refusal(
  refusal: Refusal,
  preferences: [Preference],
  offers: [MediaType],
) -> Bool {
  refusal.offer_index < offers.size
    and identical(refusal.offer, offers[refusal.offer_index])
    and match refusal.preference {
      none => is_unmatched(preferences, refusal.offer)
      some(named) => named.weight == 0 and any index, entry in preferences {
        identical(entry, named) and decides(preferences, index, refusal.offer)
      }
    }
}

pub spec fn Ranking.lists_each_once(self, size: Int) -> Bool {
  order.lists_each_once(
    @accepted.map(choice => choice.offer_index),
    @refused.map(refusal => refusal.offer_index),
    size,
  )
}

pub spec fn ranks_above(a: Choice, b: Choice) -> Bool {
  a.preference.weight > b.preference.weight
    or (a.preference.weight == b.preference.weight and a.offer_index < b.offer_index)
}
