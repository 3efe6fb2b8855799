part of mediatypes

// A language or a coding, its position in the list that was ranked, and its deciding entry, if any.
// For one that was refused, that's the entry that weighted it zero, or none if nothing matched.
pub data NameOutcome<Offer> {
  offer: Offer,
  offer_index: Size,
  preference: NamePreference?,
  is_fallback: Bool = false,  // Whether it's accepted only because it's the default language.
}

// Each offer is in just one of these lists.
pub type NameRanking<Offer> {
  pub readonly accepted: List<NameOutcome<Offer>>,  // These are best first.
  pub readonly refused: List<NameOutcome<Offer>>,   // These are in the offers' order.
}

// Returns the language or the coding to answer in, or none if the client accepts none of them.
pub fn NameRanking.best<Offer: Copy>(self) -> NameOutcome<Offer>? {
  claim identical(result, @accepted.first())

  try @accepted.first()
}

// Ranks languages alone, by the lines of Accept-Language. Pass no lines if the header is missing.
// If none would be accepted, the default language is, unless the client weighted it zero.
pub fn negotiate_languages(
  lines: [Text],
  offers: [Language],
  default_language: Language? = none,
) -> NameRanking<Language> fails HeaderError {
  claim terminates
  claim if succeeds { parse_name_header(lines, :language) returns _ }
  claim if parse_name_header(lines, :language) fails error { fails error }
  claim if parse_name_header(lines, :language) returns parsed {
    is_any_wanted = any offer in offers { passes_language(parsed, offer) }
    active_default = if is_any_wanted { none } else { default_language }
    succeeds
      and is_right_ranking(
        result,
        offers,
        offer => language_entry(parsed, offer),
        offer => passes_language(parsed, offer) or falls_back(parsed, offer, active_default),
        offer => language_standing(parsed, offer),
        offer => falls_back(parsed, offer, active_default),
      )
  }

  header = parse_name_header(lines, :language)
  var verdicts = offers.map(offer => judge_language(header, offer))
  spec before = verdicts
  prove every index, offer in offers {
    verdicts[index].is_refusal() != passes_language(header, offer)
  }

  let_default_step_in(
    default_language,
    offers,
    edit verdicts,
    offer => offer.tag,
    verdict => verdict.is_refusal(),
    (edit verdict) => fall_back(edit verdict),
  )

  spec is_served = any offer in offers { passes_language(header, offer) }
  spec stepped_in = if is_served { none } else { default_language }
  prove if stepped_in is none { identical(verdicts, before) }
  prove every index, offer in offers {
    is_fallback(verdicts[index]) == falls_back(header, offer, stepped_in)
      and verdicts[index].is_refusal()
        != (passes_language(header, offer) or is_fallback(verdicts[index]))
  }

  rank_names(offers, verdicts, verdict => is_fallback(verdict))
}

// Ranks codings alone, by the lines of Accept-Encoding. Pass no lines if the header is missing.
pub fn negotiate_codings(lines: [Text], offers: [Coding]) -> NameRanking<Coding> fails HeaderError {
  claim terminates
  claim if parse_name_header(lines, :coding) fails error { fails error }
  claim if parse_name_header(lines, :coding) returns parsed {
    succeeds
      and is_right_ranking(
        result,
        offers,
        offer => coding_entry(parsed, offer),
        offer => passes_coding(parsed, offer),
        offer => coding_standing(parsed, offer),
        _ => false,
      )
  }

  header = parse_name_header(lines, :coding)
  rank_names(offers, offers.map(offer => judge_coding(header, offer)), _ => false)
}

// Only a language can be a fallback, so the caller says which verdicts get that mark.
fn rank_names<Offer: Copy + Owned, Standing: Plain + Ordered>(
  offers: [Offer],
  verdicts: [Verdict<NamePreference, Standing>],
  is_marked: pure fn(Verdict<NamePreference, Standing>) -> Bool,
) -> NameRanking<Offer> {
  require offers.size == verdicts.size

  spec standings = verdicts.map(verdict => verdict.standing)

  claim result.lists_each_once(offers.size)
  claim every outcome in result.accepted + result.refused {
    outcome.offer_index < offers.size
      and identical(outcome.offer, offers[outcome.offer_index])
      and identical(outcome.preference, verdicts[outcome.offer_index].preference)
      and outcome.is_fallback == is_marked(verdicts[outcome.offer_index])
  }

  claim every outcome in result.accepted { not verdicts[outcome.offer_index].is_refusal() }
  claim every outcome in result.refused { verdicts[outcome.offer_index].is_refusal() }
  claim every later in 0..result.accepted.size {
    every earlier in 0..later {
      order.comes_before(
        standings,
        result.accepted[earlier].offer_index,
        result.accepted[later].offer_index,
      )
    }
  }

  positions = order.by_standing(verdicts.map(verdict => verdict.standing))
  accepted = positions.accepted.map(index => outcome_at(index, offers, verdicts, is_marked))
  refused = positions.refused.map(index => outcome_at(index, offers, verdicts, is_marked))
  NameRanking { accepted, refused }
}

fn outcome_at<Offer: Copy + Owned, Standing>(
  index: Size,
  offers: [Offer],
  verdicts: [Verdict<NamePreference, Standing>],
  is_marked: pure fn(Verdict<NamePreference, Standing>) -> Bool,
) -> NameOutcome<Offer> {
  require index < offers.size and index < verdicts.size

  NameOutcome {
    offer: offers[index],
    offer_index: index,
    preference: verdicts[index].preference,
    is_fallback: is_marked(verdicts[index]),
  }
}

// Whether each offer is listed once, in the right list and place, with its deciding entry and mark.
pub spec fn is_right_ranking<Offer: Copy + Owned, Standing: Exact + Ordered>(
  ranking: NameRanking<Offer>,
  offers: [Offer],
  entry_for: fn(Offer) -> NamePreference?,
  is_acceptable: fn(Offer) -> Bool,
  standing: fn(Offer) -> Standing,
  is_fallback: fn(Offer) -> Bool,
) -> Bool {
  ranking.lists_each_once(offers.size)
    and (every outcome in ranking.accepted + ranking.refused {
      outcome.offer_index < offers.size
        and identical(outcome.offer, offers[outcome.offer_index])
        and identical(outcome.preference, entry_for(outcome.offer))
        and outcome.is_fallback == is_fallback(outcome.offer)
    })
    and (every outcome in ranking.accepted { is_acceptable(outcome.offer) })
    and (every outcome in ranking.refused { not is_acceptable(outcome.offer) })
    and every place, later in ranking.accepted {
      every earlier in ranking.accepted[..place] {
        standing(earlier.offer) > standing(later.offer)
          or (standing(earlier.offer) == standing(later.offer)
            and earlier.offer_index < later.offer_index)
      }
    }
}

pub spec fn NameRanking.lists_each_once<Offer: Copy + Owned>(self, size: Int) -> Bool {
  order.lists_each_once(
    @accepted.map(outcome => outcome.offer_index),
    @refused.map(outcome => outcome.offer_index),
    size,
  )
}
