part of mediatypes

// A variant that may be sent, its position in the list that was ranked, and each header's deciding
// entry, if any.
pub data VariantChoice {
  variant: Variant,
  variant_index: Size,
  type_preference: Preference?,
  language_preference: NamePreference?,
  coding_preference: NamePreference?,
  is_fallback: Bool = false,  // Whether it's accepted only because it's in the default language.
}

// A variant that mustn't be sent, and every header that refused it, in the order of `Header`.
pub data VariantRefusal { variant: Variant, variant_index: Size, reasons: List<Reason> }

// A header that refused a variant, with its entry of weight zero, or none if nothing matched.
pub type Reason =
  | accept(Preference?)
  | accept_language(NamePreference?)
  | accept_encoding(NamePreference?)

// Each variant is in just one of these lists.
pub type VariantRanking {
  pub readonly accepted: List<VariantChoice>,  // These are best first.
  pub readonly refused: List<VariantRefusal>,  // These are in the variants' order.
}

// Returns the variant to send, or none if the client accepts none of them.
pub fn VariantRanking.best(self) -> VariantChoice? {
  claim identical(result, @accepted.first())

  try @accepted.first()
}

// Ranks variants by their type's weight, then by which type you listed first, and then by language
// and by coding. Put your own favorite first, since it wins a tie. If no variant that has a
// language would be accepted, those in the default language needn't be asked for, though a weight
// of zero still refuses them.
pub fn negotiate_variants(
  headers: Headers,
  variants: [Variant],
  default_language: Language? = none,
) -> VariantRanking fails HeaderError {
  claim terminates
  claim if headers.parse() returns parsed {
    succeeds and identical(result, rank_variants(parsed, variants, default_language))
  }

  claim if headers.parse() fails error { fails error }

  rank_variants(headers.parse(), variants, default_language)
}

// Ranks variants by headers that are already parsed. It compares each variant with each entry.
pub fn rank_variants(
  headers: ParsedHeaders,
  variants: [Variant],
  default_language: Language? = none,
) -> VariantRanking {
  spec active_default = active_default_for(headers, variants, default_language)

  claim never panics
  claim every choice in result.accepted {
    is_right_variant_choice(choice, headers, variants, active_default)
  }

  claim every refusal in result.refused {
    is_right_variant_refusal(refusal, headers, variants, active_default)
  }

  claim result.lists_each_once(variants.size)

  claim every later in 0..result.accepted.size {
    every earlier in 0..later {
      variant_ranks_above(
        headers,
        variants,
        result.accepted[earlier],
        result.accepted[later],
        active_default,
      )
    }
  }

  // Unless the default steps in, the ranking doesn't depend on it at all.
  claim if active_default is none {
    identical(
      result,
      rank_judged(variants, variants.map(variant => judge_variant(headers, variant))),
    )
  }

  var judgments = variants.map(variant => judge_variant(headers, variant))
  prove every index, variant in variants {
    judgments[index].is_refusal() != passes(headers, variant)
  }

  spec before = judgments
  let_default_step_in(
    default_language,
    variants,
    edit judgments,
    variant => variant.language?.tag,
    judgment => judgment.is_refusal(),
    (edit judgment) => fall_back(edit judgment.language),
  )

  prove if active_default is none { identical(judgments, before) }
  prove every index, variant in variants {
    judgments[index].is_refusal() != is_sendable(headers, variant, active_default)
      and is_fallback(judgments[index].language)
        == falls_back(headers.accept_language, variant.language, active_default)
  }

  rank_judged(variants, judgments)
}

fn rank_judged(variants: [Variant], judgments: [Judgment]) -> VariantRanking {
  require variants.size == judgments.size

  places = type_places(variants)
  standings = List.filled_by(judgments.size, index => judgments[index].standing(places[index]))
  positions = order.by_standing(standings)
  VariantRanking {
    accepted: positions.accepted.map(index => judgments[index].choice(variants[index], index)),
    refused: positions.refused.map(index => judgments[index].refusal(variants[index], index)),
  }
}

// What each header says of one variant.
data Judgment { media_type: TypeVerdict, language: LanguageVerdict, coding: CodingVerdict }

fn judge_variant(headers: ParsedHeaders, variant: Variant) -> Judgment {
  from headers

  Judgment {
    media_type: judge_type(headers.accept, variant.media_type),
    language: judge_language(headers.accept_language, variant.language),
    coding: judge_coding(headers.accept_encoding, variant.coding),
  }
}

fn Judgment.is_refusal(self) -> Bool {
  @media_type.is_refusal() or @language.is_refusal() or @coding.is_refusal()
}

fn Judgment.standing(self, type_place: Size) -> VariantStanding? {
  VariantStanding {
    type_weight: try @media_type.standing,
    type_earliness: -type_place,
    language: try @language.standing,
    coding: try @coding.standing,
  }
}

fn Judgment.choice(self, variant: Variant, variant_index: Size) -> VariantChoice {
  VariantChoice {
    variant,
    variant_index,
    type_preference: @media_type.preference,
    language_preference: @language.preference,
    coding_preference: @coding.preference,
    is_fallback: is_fallback(@language),
  }
}

fn Judgment.refusal(self, variant: Variant, variant_index: Size) -> VariantRefusal {
  var reasons = List<Reason>()
  if @media_type.is_refusal() { reasons.push(:accept(@media_type.preference)) }
  if @language.is_refusal() { reasons.push(:accept_language(@language.preference)) }
  if @coding.is_refusal() { reasons.push(:accept_encoding(@coding.preference)) }
  VariantRefusal { variant, variant_index, reasons }
}
