part of mediatypes

// A variant that passes all three headers, its position in the list that was ranked, and each
// header's deciding entry, if any.
pub data VariantChoice {
  variant: Variant,
  variant_index: Size,
  type_preference: Preference?,
  language_preference: NamePreference?,
  coding_preference: NamePreference?,
}

// A variant that mustn't be sent, and every header that refused it, in the order of `Header`.
pub data VariantRefusal { variant: Variant, variant_index: Size, reasons: List<Reason> }

// A header that refused a variant, with the entry that weighted it zero, or none if nothing
// matched.
pub type Reason =
  | accept(Preference?)
  | accept_language(NamePreference?)
  | accept_encoding(NamePreference?)

// Each variant is in just one of these lists.
pub type VariantRanking {
  pub readonly accepted: List<VariantChoice>,  // These are best first.
  pub readonly refused: List<VariantRefusal>,  // These are in the variants' order.
}

// Returns the variant to send, or none if the client accepts none of them.
pub fn VariantRanking.best(self) -> VariantChoice? { try @accepted.first() }

// Ranks variants by their type's weight, then their language's, and then their coding's. Put your
// own favorite first, since it wins a tie.
pub fn negotiate_variants(headers: Headers, variants: [Variant]) -> VariantRanking
    fails HeaderError {
  rank_variants(headers.parse(), variants)
}

// Ranks variants by headers that are already parsed. It compares each variant with each entry.
pub fn rank_variants(headers: ParsedHeaders, variants: [Variant]) -> VariantRanking {
  verdicts = variants.map(variant => judge_variant(headers, variant))
  positions = order.by_score(verdicts.map(verdict => verdict.score()))
  VariantRanking {
    accepted: positions.accepted.map(index => verdicts[index].choice(variants[index], index)),
    refused: positions.refused.map(index => verdicts[index].refusal(variants[index], index)),
  }
}

// What each header says of one variant.
data Verdicts {
  media_type: Verdict<Preference>,
  language: Verdict<NamePreference>,
  coding: Verdict<NamePreference>,
}

fn judge_variant(headers: ParsedHeaders, variant: Variant) -> Verdicts {
  Verdicts {
    media_type: judge_type(headers.accept, variant.media_type),
    language: judge_language(headers.accept_language, variant.language),
    coding: judge_coding(headers.accept_encoding, variant.coding),
  }
}

// The three scores are the digits of one number, so a later header only breaks an earlier one's
// tie.
fn Verdicts.score(self) -> Size {
  if @media_type.is_refusal() or @language.is_refusal() or @coding.is_refusal() {
    return refused_score
  }

  (@media_type.score * score_count + @language.score) * score_count + @coding.score
}

fn Verdicts.choice(self, variant: Variant, variant_index: Size) -> VariantChoice {
  VariantChoice {
    variant,
    variant_index,
    type_preference: @media_type.preference,
    language_preference: @language.preference,
    coding_preference: @coding.preference,
  }
}

fn Verdicts.refusal(self, variant: Variant, variant_index: Size) -> VariantRefusal {
  var reasons = List<Reason>()
  if @media_type.is_refusal() { reasons.push(:accept(@media_type.preference)) }
  if @language.is_refusal() { reasons.push(:accept_language(@language.preference)) }
  if @coding.is_refusal() { reasons.push(:accept_encoding(@coding.preference)) }
  VariantRefusal { variant, variant_index, reasons }
}
