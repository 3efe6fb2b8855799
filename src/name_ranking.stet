part of mediatypes

// A language or a coding, its position in the list that was ranked, and its deciding entry, if any.
// For one that was refused, that's the entry that weighted it zero, or none if nothing matched.
pub data NameOutcome<Offer> { offer: Offer, offer_index: Size, preference: NamePreference? }

// Each offer is in just one of these lists.
pub type NameRanking<Offer> {
  pub readonly accepted: List<NameOutcome<Offer>>,  // These are best first.
  pub readonly refused: List<NameOutcome<Offer>>,   // These are in the offers' order.
}

// Returns the language or the coding to answer in, or none if the client accepts none of them.
pub fn NameRanking.best<Offer: Copy>(self) -> NameOutcome<Offer>? { try @accepted.first() }

// Ranks languages alone, by the lines of Accept-Language. Pass no lines if the header is missing.
pub fn negotiate_languages(lines: [Text], offers: [Language]) -> NameRanking<Language>
    fails HeaderError {
  header = parse_name_header(lines, :language)
  rank_names(offers, offers.map(offer => judge_language(header, offer)))
}

// Ranks codings alone, by the lines of Accept-Encoding. Pass no lines if the header is missing.
pub fn negotiate_codings(lines: [Text], offers: [Coding]) -> NameRanking<Coding> fails HeaderError {
  header = parse_name_header(lines, :coding)
  rank_names(offers, offers.map(offer => judge_coding(header, offer)))
}

fn rank_names<Offer: Copy + Owned>(
  offers: [Offer],
  verdicts: [Verdict<NamePreference>],
) -> NameRanking<Offer> {
  proved require offers.size == verdicts.size

  positions = order.by_score(verdicts.map(verdict => Size(verdict.score)))
  NameRanking {
    accepted: positions.accepted.map(index => outcome_at(index, offers, verdicts)),
    refused: positions.refused.map(index => outcome_at(index, offers, verdicts)),
  }
}

fn outcome_at<Offer: Copy + Owned>(
  index: Size,
  offers: [Offer],
  verdicts: [Verdict<NamePreference>],
) -> NameOutcome<Offer> {
  proved require index < offers.size and index < verdicts.size

  NameOutcome { offer: offers[index], offer_index: index, preference: verdicts[index].preference }
}
