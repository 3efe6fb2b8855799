// What the three headers together say of a variant, in the terms that the claims use. Like
// header_rules.stet, this repeats the code's rules on purpose, and is never built into a program.

part of mediatypes

pub spec fn passes(headers: ParsedHeaders, variant: Variant) -> Bool {
  passes_type(headers.accept, variant.media_type)
    and passes_language(headers.accept_language, variant.language)
    and passes_coding(headers.accept_encoding, variant.coding)
}

// The default language if it steps in, which it does when no variant that has a language passes.
pub spec fn active_default_for(
  headers: ParsedHeaders,
  variants: [Variant],
  default_language: Language?,
) -> Language? {
  gets_a_language = any variant in variants {
    variant.language is not none and passes(headers, variant)
  }

  if gets_a_language { none } else { default_language }
}

pub spec fn is_sendable(
  headers: ParsedHeaders,
  variant: Variant,
  active_default: Language?,
) -> Bool {
  passes(headers, variant)
    or (falls_back(headers.accept_language, variant.language, active_default)
      and passes_type(headers.accept, variant.media_type)
      and passes_coding(headers.accept_encoding, variant.coding))
}

// A type that no variant has comes after them all.
pub spec fn place_of(variants: [Variant], media_type: MediaType) -> Int {
  variants.find_where(variant => variant.media_type == media_type) else variants.size
}

// A greater tuple is better. A fallback and a variant with no language both lack a language entry,
// so the fourth part puts the fallback first.
pub spec fn standing_of(
  headers: ParsedHeaders,
  variants: [Variant],
  variant: Variant,
  active_default: Language?,
) -> (Int, Int, (Int, Bool, Int), Bool, (Int, Bool)) {
  (
    type_standing(headers.accept, variant.media_type),
    -place_of(variants, variant.media_type),
    language_standing(headers.accept_language, variant.language),
    falls_back(headers.accept_language, variant.language, active_default),
    coding_standing(headers.accept_encoding, variant.coding),
  )
}

pub spec fn variant_ranks_above(
  headers: ParsedHeaders,
  variants: [Variant],
  a: VariantChoice,
  b: VariantChoice,
  active_default: Language?,
) -> Bool {
  first = standing_of(headers, variants, a.variant, active_default)
  second = standing_of(headers, variants, b.variant, active_default)
  first > second or (first == second and a.variant_index < b.variant_index)
}

pub spec fn VariantRanking.lists_each_once(self, size: Int) -> Bool {
  order.lists_each_once(
    @accepted.map(choice => choice.variant_index),
    @refused.map(refusal => refusal.variant_index),
    size,
  )
}

pub spec fn is_right_variant_choice(
  choice: VariantChoice,
  headers: ParsedHeaders,
  variants: [Variant],
  active_default: Language?,
) -> Bool {
  variant = choice.variant
  choice.variant_index < variants.size
    and identical(variant, variants[choice.variant_index])
    and is_sendable(headers, variant, active_default)
    and choice.is_fallback == falls_back(headers.accept_language, variant.language, active_default)
    and identical(choice.type_preference, type_entry(headers.accept, variant.media_type))
    and identical(
      choice.language_preference,
      language_entry(headers.accept_language, variant.language),
    )
    and identical(choice.coding_preference, coding_entry(headers.accept_encoding, variant.coding))
}

pub spec fn is_right_variant_refusal(
  refusal: VariantRefusal,
  headers: ParsedHeaders,
  variants: [Variant],
  active_default: Language?,
) -> Bool {
  refusal.variant_index < variants.size
    and identical(refusal.variant, variants[refusal.variant_index])
    and not is_sendable(headers, refusal.variant, active_default)
    and identical(refusal.reasons, reasons_against(headers, refusal.variant, active_default))
}

pub spec fn reasons_against(
  headers: ParsedHeaders,
  variant: Variant,
  active_default: Language?,
) -> List<Reason> {
  var reasons = List<Reason>()
  if not passes_type(headers.accept, variant.media_type) {
    reasons += [:accept(type_entry(headers.accept, variant.media_type))]
  }

  if not passes_language(headers.accept_language, variant.language)
      and not falls_back(headers.accept_language, variant.language, active_default) {
    reasons += [:accept_language(language_entry(headers.accept_language, variant.language))]
  }

  if not passes_coding(headers.accept_encoding, variant.coding) {
    reasons += [:accept_encoding(coding_entry(headers.accept_encoding, variant.coding))]
  }

  reasons
}
