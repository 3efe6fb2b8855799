// Checks the whole path from headers to a ranking of variants against a slow model. The model never
// parses or compares text. Its tables say which entries could decide for each offer, best first.

import mediatypes {
  Coding, Headers, Language, NameRanking, Variant, negotiate_codings, negotiate_languages,
  negotiate_variants, vary,
}
import ./helpers { show }

table Quality | written: Str | thousandths: Int {
  absent      | ""           | 1000
  zero        | ";q=0"       | 0
  least       | ";q=0.001"   | 1
  second      | ";q=0.002"   | 2
}

// There are few names, so that entries often overlap and tie. An entry has the same position in
// each of these lists.
const type_names: List<Text> = ["*/*", "a/*", "a/b", "a/c", "d/e", "d/*"]
const language_names: List<Text> = ["*", "en", "en-gb", "en-us", "en-gb-x", "eng"]
const coding_names: List<Text> = ["*", "identity", "gzip", "br", "x-gzip", "gzip-9"]

table Format | written: Str | matches: Str {
  first      | "a/b"        | "a/b a/* */*"
  second     | "a/c"        | "a/c a/* */*"
  third      | "d/e"        | "d/e d/* */*"
}

table Tag  | written: Str | matches: Str         | stand_ins: Str        | parts: Int {
  english  | "en"         | "en *"               | "en-gb en-us en-gb-x" | 1
  british  | "en-gb"      | "en-gb en *"         | "en-gb-x"             | 2
  american | "en-us"      | "en-us en *"         | ""                    | 2
  private  | "en-gb-x"    | "en-gb-x en-gb en *" | ""                    | 3
  longer   | "eng"        | "eng *"              | ""                    | 1
}

type Compression = identity | gzip | br

type NameIndex = Int where 0 <= it < 6
data Entry { name: NameIndex, quality: Quality }
type Lines = List<List<Entry>> where it.size <= 3
data Request { types: Lines, languages: Lines, codings: Lines }
data Offer { format: Format, tag: Tag?, compression: Compression }

data Written { name: Text, text: Text, weight: Int }

fn written(line: [Entry], names: [Text]) -> List<Written> {
  line.map(entry => Written {
    name: names[entry.name],
    text: names[entry.name] + entry.quality.written,
    weight: entry.quality.thousandths,
  })
}

fn texts(lines: Lines, names: [Text]) -> List<Text> {
  lines.map(line => written(line, names).map(entry => entry.text).join(", "))
}

fn headers_of(request: Request) -> Headers {
  Headers {
    accept: texts(request.types, type_names),
    accept_language: texts(request.languages, language_names),
    accept_encoding: texts(request.codings, coding_names),
  }
}

fn variant_of(offer: Offer) -> Variant {
  Variant.parse(offer.format.written, offer.tag?.written, offer.compression.name)
}

// A greater standing is better. The entry is "-" if none decides.
data Answer { is_refused: Bool = false, standing: (Int, Int) = (0, 0), entry: Text = "-" }

fn first_of(entries: [Written], candidates: Str) -> Written? {
  for name in candidates.words() {
    for entry in entries {
      if entry.name == name { return entry }
    }
  }

  none
}

fn answer_by(found: Written?) -> Answer {
  entry = found else return Answer { is_refused: true }
  Answer { is_refused: entry.weight == 0, standing: (entry.weight, 0), entry: entry.text }
}

fn model_type(lines: Lines, format: Format) -> Answer {
  if lines.is_empty() { return Answer {} }
  answer_by(first_of(lines.flat_map(line => written(line, type_names)), format.matches))
}

// Of two types that are equally heavy, the one that was offered first is better.
fn model_type_in_place(lines: Lines, format: Format, offers: [Offer]) -> Answer {
  answer = model_type(lines, format)
  place = offers.find_where(offer => offer.format == format) else panic("the format is on offer")
  Answer { ..answer, standing: (answer.standing.0, -place) }
}

fn model_language(lines: Lines, language: Tag?) -> Answer {
  if lines.is_empty() { return Answer {} }
  tag = language else return Answer { standing: (-1, 0) }
  entries = lines.flat_map(line => written(line, language_names))
  found = first_of(entries, tag.matches)
  if found is some(entry) and (entry.name != "*" or entry.weight == 0) { return answer_by(found) }

  for weight in [1000, 2, 1] {
    for entry in entries {
      if entry.weight == weight and tag.stand_ins.words().any(name => name == entry.name) {
        // More parts are better, but no tag has enough to reach the zero that a match has.
        return Answer { standing: (weight, tag.parts - 4), entry: entry.text }
      }
    }
  }

  answer_by(found)
}

// Pass the default language as `active_default` only if it steps in.
fn model_language_or_fallback(lines: Lines, language: Tag?, active_default: Tag?) -> Answer {
  answer = model_language(lines, language)
  is_unmatched = answer == Answer { is_refused: true }
  if is_unmatched and language == active_default { Answer { entry: "- fallback" } } else { answer }
}

fn model_coding(lines: Lines, compression: Compression) -> Answer {
  if lines.is_empty() {
    return Answer { standing: (if compression is :identity { 1 } else { 0 }, 0) }
  }

  found = first_of(lines.flat_map(line => written(line, coding_names)), "{compression.name} *")
  if found is none and compression is :identity { return Answer { standing: (-1, 0) } }
  answer_by(found)
}

// Takes each offer's answers, and describes the accepted offers in order, and then the refused.
fn model_ranking(offers: [List<Answer>]) -> (List<Text>, List<Text>) {
  var waiting = List<Int>(), accepted = List<Text>(), refused = List<Text>()
  for index, answers in offers {
    var reasons = ""
    for header, answer in answers {
      if answer.is_refused { reasons.add(" {header}:{answer.entry}") }
    }

    if reasons.is_empty() { waiting.push(index) } else { refused.push("{index}{reasons}") }
  }

  while waiting.find_max_by(index => offers[index].map(answer => answer.standing)) is some(place) {
    index = waiting.remove(place)
    accepted.push("{index} {offers[index].map(answer => answer.entry).join(" ")}")
  }

  (accepted, refused)
}

fn mark(is_fallback: Bool) -> Str {
  if is_fallback { " fallback" } else { "" }
}

fn describe<Name: Shown>(ranking: NameRanking<Name>) -> (List<Text>, List<Text>) {
  accepted = ranking.accepted.map(outcome => {
    "{outcome.offer_index} {show(outcome.preference)}{mark(outcome.is_fallback)}"
  })

  refused = ranking.refused.map(outcome => "{outcome.offer_index} 0:{show(outcome.preference)}")
  (accepted, refused)
}

// Has a test run with no default, and with each tag as the default.
fn each_default() -> Tag? {
  if each(false, true) { each(Tag.all) } else { none }
}

fn language_of(tag: Tag?) -> Language? { Language.parse((try tag).written) }

test "a ranking of variants agrees with the model" (request: Request, offers: List<Offer>) {
  default_tag = each_default()
  variants = offers.map(offer => variant_of(offer))
  ranking = negotiate_variants(headers_of(request), variants, language_of(default_tag))
  accepted = ranking.accepted.map(choice => {
    entries = [
      show(choice.type_preference),
      show(choice.language_preference) + mark(choice.is_fallback),
      show(choice.coding_preference),
    ]
    "{choice.variant_index} {entries.join(" ")}"
  })

  refused = ranking.refused.map(refusal => {
    reasons = refusal.reasons.map(reason => match reason {
      :accept(entry) => " 0:{show(entry)}"
      :accept_language(entry) => " 1:{show(entry)}"
      :accept_encoding(entry) => " 2:{show(entry)}"
    })

    "{refusal.variant_index}{reasons.join("")}"
  })

  gets_a_language = offers.any(offer => {
    offer.tag is not none
      and not model_type(request.types, offer.format).is_refused
      and not model_language(request.languages, offer.tag).is_refused
      and not model_coding(request.codings, offer.compression).is_refused
  })

  active_default = if gets_a_language { none } else { default_tag }
  answers: List<List<Answer>> = offers.map(
    offer => [
      model_type_in_place(request.types, offer.format, offers),
      model_language_or_fallback(request.languages, offer.tag, active_default),
      model_coding(request.codings, offer.compression),
    ].list()
  )

  expect (accepted, refused) == model_ranking(answers)
}

test "languages alone agree with the model" (lines: Lines, tags: List<Tag>) {
  default_tag = each_default()
  offers = tags.map(tag => Language.parse(tag.written))
  ranking = negotiate_languages(texts(lines, language_names), offers, language_of(default_tag))

  steps_in = tags.all(tag => model_language(lines, tag).is_refused)
  active_default = if steps_in { default_tag } else { none }
  expect describe(ranking) == model_ranking(
    tags.map(tag => [model_language_or_fallback(lines, tag, active_default)].list())
  )
}

test "codings alone agree with the model" (lines: Lines, compressions: List<Compression>) {
  offers = compressions.map(compression => Coding.parse(compression.name))
  expect describe(negotiate_codings(texts(lines, coding_names), offers))
    == model_ranking(compressions.map(compression => [model_coding(lines, compression)].list()))
}

test "requests that agree on what Vary names get the same variant and fallback mark" (
  first: Request,
  second: Request,
  offers: List<Offer>,
) {
  // Generated offers nearly always differ in everything, so this makes some of their parts equal.
  has_one_format = each(false, true)
  has_one_tag = each(false, true)
  is_plain = each(false, true)
  variants = offers.map(offer => variant_of(Offer {
    format: if has_one_format { offers[0].format } else { offer.format },
    tag: if has_one_tag { offers[0].tag } else { offer.tag },
    compression: if is_plain { :identity } else { offer.compression },
  }))

  default_language = language_of(each_default())
  vary_default = if each(false, true) { default_language } else { none }
  value = vary(variants, vary_default)
  named = value.split_text(", ").list()
  cached = headers_of(first)
  var later = headers_of(second)
  if named.has("Accept") { later.accept = cached.accept }
  if named.has("Accept-Language") { later.accept_language = cached.accept_language }
  if named.has("Accept-Encoding") { later.accept_encoding = cached.accept_encoding }

  if negotiate_variants(cached, variants, default_language).best() is some(one)
      and negotiate_variants(later, variants, default_language).best() is some(other) {
    expect one.variant_index == other.variant_index
    if vary_default == default_language { expect one.is_fallback == other.is_fallback }
  }
}
