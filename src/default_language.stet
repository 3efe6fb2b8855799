part of mediatypes

// If no offer that has a language was accepted, lets those in the default language fall back. The
// offers are variants or languages alone, and `judged` has what the headers said of each.
fn let_default_step_in<Offer, Judged>(
  default_language: Language?,
  offers: [Offer],
  edit judged: [Judged],
  tag_of: fn(Offer) -> Str?,
  is_refusal: fn(Judged) -> Bool,
  fall_back: fn(edit Judged),
) {
  require offers.size == judged.size

  language = default_language else return
  for index, offer in offers {
    if tag_of(offer) is not none and not is_refusal(judged[index]) { return }
  }

  for index, offer in offers {
    if tag_of(offer) == language.tag { fall_back(edit judged[index]) }
  }
}
