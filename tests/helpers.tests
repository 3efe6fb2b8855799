// A small site to rank, and ways to describe a ranking so that a test can compare it.

import mediatypes { Language, Variant, VariantRanking }

pub fn site() -> List<Variant> {
  [
    Variant.parse("text/html", "en"),
    Variant.parse("text/html", "en", "gzip"),
    Variant.parse("text/html", "de"),
    Variant.parse("text/html", "de", "gzip"),
    Variant.parse("application/json"),
  ]
}

pub fn english() -> Language { Language.parse("en") }

pub fn show<Entry: Shown>(entry: Entry?) -> Text {
  if entry is some(found) { "{found}" } else { "-" }
}

pub fn order(ranking: VariantRanking) -> List<Int> {
  ranking.accepted.map(choice => Int(choice.variant_index))
}

// Each accepted variant's position, its three deciding entries, and whether it's a fallback.
pub fn choices(ranking: VariantRanking) -> List<Text> {
  ranking.accepted.map(choice => {
    "{choice.variant_index} {show(choice.type_preference)} {show(choice.language_preference)} "
      + show(choice.coding_preference)
      + if choice.is_fallback { " fallback" } else { "" }
  })
}

pub fn refusals(ranking: VariantRanking) -> List<Text> {
  ranking.refused.map(refusal => {
    reasons = refusal.reasons.map(reason => match reason {
      :accept(entry) => "type {show(entry)}"
      :accept_language(entry) => "language {show(entry)}"
      :accept_encoding(entry) => "coding {show(entry)}"
    })

    "{refusal.variant_index} {reasons.join(", ")}"
  })
}
