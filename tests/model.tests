// Checks the whole path from text to ranking against a slow model. The model never parses anything.
// It lists every range that could match an offer, most specific first, and looks for each in turn.

import mediatypes { MediaType, negotiate, parse_preferences }

// There are few of each, so that entries often overlap and tie.
const ranges: List<Text> = [
  "*/*",
  "text/*",
  "image/*",
  "*/*+xml",
  "image/*+xml",
  "text/xml",
  "text/csv",
  "image/svg+xml",
]

table Format | written: Str    | wildcards: Str {
  xml        | "text/xml"      | "text/* */*"
  csv        | "text/csv"      | "text/* */*"
  svg        | "image/svg+xml" | "image/*+xml */*+xml image/* */*"
  atom       | "app/atom+xml"  | "*/*+xml */*"
}

table Quality | written: Str | thousandths: Int {
  absent      | ""           | 1000
  one         | ";q=1.0"     | 1000
  zero        | ";q=0"       | 0
  least       | ";q=0.001"   | 1
  half        | "; q=0.5"    | 500
  long_half   | ";Q=0.500"   | 500
}

type RangeIndex = Int where 0 <= it < 8
data Entry { range: RangeIndex, has_parameter: Bool, quality: Quality, is_upper_case: Bool }
data Offer { format: Format, has_parameter: Bool }

fn parameter_text(has_parameter: Bool) -> Str {
  if has_parameter { `;p="x, */*;q=0"` } else { "" }
}

fn entry_text(entry: Entry) -> Text {
  range = if entry.is_upper_case { ranges[entry.range].upper_ascii() } else { ranges[entry.range] }
  "{range}{parameter_text(entry.has_parameter)}{entry.quality.written}"
}

fn model_entry(entries: [Entry], offer: Offer) -> Int? {
  candidates = "{offer.format.written} {offer.format.wildcards}"
  for range in candidates.words() {
    for has_parameter in [offer.has_parameter, false] {
      for index, entry in entries {
        if ranges[entry.range] == range and entry.has_parameter == has_parameter { return index }
      }
    }
  }

  none
}

test "a ranking agrees with the model" (entries: List<Entry>, offers: List<Offer>) {
  // These hold (offer, weight, entry) and (offer, whether any entry matched).
  var accepted = List<(Int, Int, Int)>(), refused = List<(Int, Bool)>()
  for weight in [1000, 500, 1, 0] {
    for offer_index, offer in offers {
      match model_entry(entries, offer) {
        some(index) if entries[index].quality.thousandths != weight => {}
        some(index) if weight > 0 => accepted.push((offer_index, weight, index))
        found => if weight == 0 { refused.push((offer_index, found is not none)) }
      }
    }
  }

  ranking = negotiate(
    entries.map(entry => entry_text(entry)).join(", "),
    offers.map(
      offer => MediaType.parse("{offer.format.written}{parameter_text(offer.has_parameter)}")
    ),
  )

  expect accepted == ranking.accepted.map(choice => {
    (Int(choice.offer_index), Int(choice.preference.weight), Int(choice.preference_index))
  })

  expect refused == ranking.refused.map(refusal => {
    (Int(refusal.offer_index), refusal.preference is not none)
  })
}

// Random text hardly ever parses, so this splices a fragment into every place in a good list.
test "whatever parses is written on one line, and reads back the same" {
  list = `text/*+xml ; a="b,\"c";q=0.5, */*;charset=UTF-8`
  fragment =
    each("", ",", ";", "=", `"`, `\`, " ", "\t", "\n", "*", "+", "/", "0", ".", "é", ";q=0")
  for at in 0..=list.size {
    for resume in at..=min(at + 3, list.size) {
      preferences = parse_preferences("{list[..at]}{fragment}{list[resume..]}") catch _ { continue }
      written = preferences.map(entry => "{entry}").join(", ")
      expect not written.has('\n')
      expect parse_preferences(written) == preferences
    }
  }
}
