// What outranks what. Standings are compared field by field, from the top, and the greater one is
// better. So true beats false, and a later field can only break a tie. An offer that's refused has
// no standing.

part of mediatypes

// How well an accepted offer does in Accept-Language. In Accept, its standing is just a weight.
data LanguageStanding {
  // This is the deciding entry's. It's zero if there's no entry, so any entry beats having none.
  weight: Weight = 0,

  // An entry that matches beats one that only stands in.
  is_match: Bool = false,

  // Between stand-ins, the offered tag with more parts wins, as `zh-Hant` does over `zh`.
  stand_in_parts: Size = 0,

  // A fallback beats a variant with no language.
  is_fallback: Bool = false,
}

LanguageStanding is Ordered

// How well an accepted offer does in Accept-Encoding.
data CodingStanding {
  weight: Weight = 0,  // As for a language, this is zero if there's no entry.

  // If Accept-Encoding is missing, `identity` beats the other codings.
  is_unasked_identity: Bool = false,
}

CodingStanding is Ordered

// How well an accepted variant does in all three headers.
data VariantStanding {
  type_weight: Weight,

  // This is the type's place, negated so that the earlier one wins. No two types share a place, so
  // language and coding only order the variants of one type.
  type_earliness: Int,

  language: LanguageStanding,
  coding: CodingStanding,
}

VariantStanding is Ordered
