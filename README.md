# mediatypes
A Stet package for a program that can answer in several formats. It parses media types and weighted preference lists, such as HTTP's Accept header, ranks what the program offers, and names the entry that gave each offer its weight. It can choose by [language and compression](#choosing-by-language-and-compression-too) too, and fall back to a [default language](#a-default-language).

Add it with `stet add PATH/TO/THIS/FOLDER web/mediatypes`, and then:

```stet
import web/mediatypes { MediaType }

fn main() {
  // Put your own favorite first, since it wins a tie.
  offers = [MediaType.parse("text/html"), MediaType.parse("application/json")]

  // If the client sent no Accept header, pass "*/*".
  ranking = mediatypes.negotiate("text/*;q=0.5, application/json", offers) catch error {
    Console.print("400 Bad Request: {error}")
    return
  }

  match ranking.best() {
    some(choice) => Console.print("{choice.offer}, because of {choice.preference}")
    none => Console.print("406 Not Acceptable")
  }
}
```

That prints `application/json, because of application/json`. demo/main.stet prints a whole ranking, for the header that's its argument. To build it, run `stet build demo/main.stet -o tmp/demo`.

| Call | What it gives |
|-|-|
| `MediaType.parse(text)` | One format, with its `main_type`, `subtype`, `suffix()`, `parameters` and `parameter(name)`. |
| `parse_preferences(text)` | A list of Preferences. Each has a `main_type` (none for `*`), a `subtype` pattern, `parameters`, a `weight` from 0 to 1000, and `matches(offer)`. |
| `rank(preferences, offers)` | A Ranking. |
| `negotiate(text, offers)` | The same, straight from the text. |
| `ranking.accepted` | The acceptable offers, best first. Each has its `offer`, `offer_index`, `preference` and `preference_index`. |
| `ranking.best()` | The first of those, or none. |
| `ranking.refused` | The other offers. Each has the `preference` that weighted it zero, or none if nothing matched. |

Malformed text fails with a `ParseError`, which has a `problem` and a byte `offset`. A MediaType or a Preference prints as text that parses back to it.

## How an offer gets its weight
- The most specific entry that matches decides. From most to least specific, the forms are `image/svg+xml`, `image/*+xml`, `*/*+xml`, `image/*` and `*/*`. Within a form, more parameters win, and then the earlier entry.
- An offer needs every parameter that the entry has. So `application/json;charset=utf-8` doesn't match a plain `application/json`: put the charset in your offer if you send it.
- Names, and the value of `charset`, ignore case. Other values don't.
- Weights are exact thousandths, and equal weights keep the order of your offers.

There's no limit on a list's size. Parsing takes time in proportion to the text, and ranking compares each offer with each entry. A list of very short entries can take about 60 times its size in memory, so limit the size of the headers that you pass in.

## Choosing by language and compression too
Pass a request's three headers and your variants, and get one ranking:

```stet
import web/mediatypes { Headers, Variant }

fn main() {
  // Put your own favorite first, since it wins a tie.
  variants = [
    Variant.parse("text/html", "en"),
    Variant.parse("text/html", "en", "gzip"),
    Variant.parse("text/html", "de"),
    Variant.parse("text/html", "de", "gzip"),
    Variant.parse("application/json"),
  ]

  // Give each header as its lines. A missing header is [], and an empty one is [""].
  headers = Headers {
    accept: ["text/html, */*;q=0.8"],
    accept_language: ["de-CH, en;q=0.5"],
    accept_encoding: ["gzip, br"],
  }

  ranking = mediatypes.negotiate_variants(headers, variants) catch error {
    Console.print("400 Bad Request: {error}")
    return
  }

  match ranking.best() {
    some(choice) => {
      variant = choice.variant
      Console.print("200 OK")
      Console.print("Content-Type: {variant.media_type}")
      if variant.language is some(language) { Console.print("Content-Language: {language}") }
      if not variant.coding.is_identity() { Console.print("Content-Encoding: {variant.coding}") }
    }
    none => Console.print("406 Not Acceptable")
  }

  vary = mediatypes.vary(variants)
  if not vary.is_empty() { Console.print("Vary: {vary}") }
}
```

That prints:

```
200 OK
Content-Type: text/html
Content-Language: de
Content-Encoding: gzip
Vary: Accept, Accept-Language, Accept-Encoding
```

| Call | What it gives |
|-|-|
| `Variant.parse(media_type, language, coding)` | A variant. The last two may be left out, for no language and `identity`. You can also build one from a MediaType, `Language.parse(tag)` and `Coding.parse(name)`. |
| `negotiate_variants(headers, variants, default_language)` | A VariantRanking. The default may be left out. It's short for `rank_variants(headers.parse(), variants, default_language)`. |
| `ranking.accepted` | The acceptable variants, best first. Each has its `variant`, its `variant_index`, `is_fallback`, and its deciding entries, if any: `type_preference`, `language_preference` and `coding_preference`. |
| `ranking.best()` | The first of those, or none. |
| `ranking.refused` | The other variants, in your order. Each has `reasons`, one for each header that refused it, such as `:accept_language(entry)`. The entry is the one with a weight of zero, or none if nothing matched. |
| `negotiate_languages(lines, languages, default_language)`, `negotiate_codings(lines, codings)` | A ranking by one header, with `accepted`, `best()` and `refused`. Each item has its `offer`, `offer_index`, `is_fallback` and deciding `preference`, if any. The default may be left out. |
| `vary(variants, default_language)` | The value of the Vary header, which may be empty. Leave out the default if you rank without one. |

**The second argument of `Variant.parse` is always a language.** So `Variant.parse("text/css", "gzip")` gives an uncompressed variant in the language `gzip`, with no error, and you'd send compressed bytes unmarked. The package can't tell from the text, since `br` is both a coding and a language. For a compressed variant with no language, label the coding:

```stet
stylesheet = Variant.parse("text/css", coding: "gzip")
```

An entry for a language or a coding is a NamePreference, with a `weight` and a name, which `entry.name?.value` gives (none for `*`). It prints as `de-ch;q=0.5` does, since tags and codings are kept in lower case.

A malformed header fails with a `HeaderError`, which has the `header`, the `line_index` from 0, the `problem` and the byte `offset` in that line. Its message counts lines from 1.

Variants are ordered by their type's weight, then their type's place, then their language, then their coding, and then your order. A type's place is the position of your first variant with that media type, even if that variant is refused. So among types that the client weights alike, it gets the first that it can take, even if a later one is in a language that it prefers. Types that differ in a parameter, such as `charset`, are different types.

`en` serves `en-GB`, and `en-GB` stands in for `en` but never for `en-US`. A stand-in ranks after a match of equal weight, and among stand-ins of equal weight your tag with more parts comes first, so `zh-Hant-TW` gets `zh-Hant` before `zh`. A variant with no language, or with the `identity` coding, needn't be asked for. NOTES.md has the exact rules. As with Accept, there's no limit on size, and ranking compares each variant with each entry.

Stand-ins have two limits:
- **A lighter match stops a heavier stand-in.** With pages in `en` and `de`, `en-US, de;q=0.9` gets English, but `en-US, de;q=0.9, en;q=0.8` gets German. In the same way, `zh;q=0.9` decides for both `zh` and `zh-Hant`, so `zh-CN, zh;q=0.9` and `zh-Hant-TW, zh;q=0.9` both get the one that you list first. List `zh` first, so that readers of `zh-CN` get it.
- **A page in `en-GB` doesn't serve `en-US`.** A reader who only asks for `en-US` is refused it, or gets it marked as a fallback if `en-GB` is your default. Tag the page `en` to serve both.

## A default language
Name a default, and a reader who asks for none of your languages still gets a page:

```stet
import web/mediatypes { Headers, Language, Variant }

fn main() {
  variants = [Variant.parse("text/html", "en")]
  english = Language.parse("en")
  headers = Headers { accept_language: ["fr-FR, fr;q=0.9"] }

  ranking = mediatypes.negotiate_variants(headers, variants, english) catch error {
    Console.print("400 Bad Request: {error}")
    return
  }

  match ranking.best() {
    some(choice) => {
      if choice.variant.language is some(language) { Console.print("Content-Language: {language}") }
      if choice.is_fallback { Console.print("This page isn't available in your language") }
    }
    none => Console.print("406 Not Acceptable")
  }

  // Give Vary the same default, or a cache may show the notice to the wrong readers.
  vary = mediatypes.vary(variants, english)
  if not vary.is_empty() { Console.print("Vary: {vary}") }
}
```

That prints:

```
Content-Language: en
This page isn't available in your language
Vary: Accept-Language
```

- The default steps in only if no variant that has a language would be accepted. Variants with just that tag are then accepted as fallbacks, if they pass Accept and Accept-Encoding. The default `en` doesn't cover `en-US`.
- A weight of zero still refuses. So `fr, en;q=0` and `fr, *;q=0` get no English page, and you still need to handle a `best()` of none.
- A fallback names no language entry. It ranks above a variant of the same type with no language.
- Given the default, Vary names Accept-Language if any variant is in that language. Even a lone page is a fallback for some readers and not for others.

## What's proved
Reading a media type or an Accept list, for any text:
- A list is cut into entries at the commas outside quotes, and nowhere else. Each entry that isn't blank gives one preference, in order. The list is refused just when one of them is malformed.
- Whatever a well-formed entry has in quotes, it's never split, and never runs on into the next entry.
- A media type or an entry is accepted just when it's well formed, and then has the names, wildcards and parameters that were written, and no others.
- An entry's weight is exactly the thousandths that its `q` spells, or 1000 if it has none. A `q` is refused just when it isn't a decimal from 0 to 1 in whole thousandths, or differs from another in the same entry.
- An error's offset is never past the end of the text.

Ranking media types, for any entries and offers:
- Each accepted offer names its deciding entry, which is the earliest of its most specific matches, and that entry's weight is above zero. An offer is refused only if that entry's weight is zero, or no entry matches. A suffix is what follows the subtype's last `+`, unless that's nothing.
- Each offer appears exactly once in a ranking. Accepted offers are heaviest first, with ties in your order, and `best()` is the first.
- If an entry without wildcards matches an offer, and each such entry has a weight of zero, no wildcard brings the offer back. The parameters have to match too, so `text/html;v=1;q=0, */*` accepts a plain text/html.
- If some entry matches an offer, and none that does has a weight of zero, there is a `best()`.

From end to end:
- `negotiate` gives just what `rank` gives for the parsed list, or else the parser's error. So an accepted offer has the weight that's written in its entry, and `*/*` gets your first offer.
- A printed MediaType or Preference has no CR or LF, nor any other ASCII control character but a tab. A quoted value keeps whatever isn't ASCII, including Unicode's line breaks, such as U+2028.
- Parsing and `negotiate` always end, and nothing in the package panics, short of running out of memory.

Languages, codings and variants, for any headers, with any default language or none:
- `Language.parse` and `Coding.parse` accept just the text that's a tag or a coding, and keep it in lower case. A printed Language, Coding or NamePreference has no ASCII control character but a tab.
- The headers are accepted just when each entry of each line is well formed. A header is then missing just when it has no lines, and otherwise has its lines' entries in order, with the names and weights that were written.
- Each variant appears exactly once in a ranking. It's accepted just when it passes all three headers or is a fallback, and then names each header's deciding entry. Otherwise it gives each header that refused it, with that header's deciding entry, if any.
- Accepted variants are ordered by their type's weight, then their type's place, then their language's weight, then their coding's, and then your order. In language, a stand-in (`en-GB` serving `en`) comes after a match of equal weight, the tag with more parts comes first among stand-ins of equal weight, and a fallback comes before a variant with no language. Refused variants are in your order.
- If one of your types is heavier than the one that's sent, or as heavy and listed earlier, every variant of it was refused. So that's the only way for Accept-Language or Accept-Encoding to change the type.
- Languages alone and codings alone are ranked by the same rules. If one entry stands in for two of those languages, the one that's nearer to it comes first.
- The variant that's sent has no deciding entry of weight zero. If any variant passes all three headers, one is sent. A request with none of the headers is refused nothing.
- If an entry names a variant's whole tag or its coding, and each such entry has a weight of zero, no `*`, stand-in or default brings the variant back.
- The default steps in just when no variant that has a language passes all three headers. All that changes then is that a variant with exactly the default's tag is no longer refused for matching nothing in Accept-Language.
- If some variant that has a language is accepted without the default, naming a default changes nothing in the ranking.
- An accepted variant is marked as a fallback just when Accept-Language would have refused it. A fallback is in the default language, passes Accept and Accept-Encoding, and names no language entry.
- If no language entry has a weight of zero, and a variant in the default language passes the other two headers, some variant that has a language is accepted.
- `vary` names `Accept` just when two types differ, `Accept-Language` just when two languages do or a variant is in the default that it's given, and `Accept-Encoding` just when a coding isn't `identity`.
- If two requests have the same lines for the headers that `vary` names, and both get a variant, they get the same one. If `vary` was given the same default, it has the same fallback mark too.
- Reading the headers and the three `negotiate_` calls always end.

The proofs stop at their definitions. "Well formed" means the grammar in src/grammar.stet, with the rules for `*` and `q` in `is_preference`, `is_name_preference` and `is_media_type`. Which entry decides for a type is defined in src/matching.stet. Which decides for a language or a coding, and what it means to pass a header, are in src/header_rules.stet. A type's place, and when the default steps in, are in src/variant_rules.stet. That those say what RFC 9110 and NOTES.md say is only tested. The proofs also assume the claims of Stet's std and scan, and that the library code which has no proofs works as documented. No rule is left to a check at run time.

## What's only tested
- Which `problem` an error reports, and just where its `offset` points. For a HeaderError, also that it names the right header and line, that its offset is within that line, and that it's about the first malformed entry.
- That a printed MediaType or Preference parses back to the same value, with its parameters in order. All 1,001 weights, every form of entry and every ASCII character in a value are tried.
- `MediaType.parameter(name)`, that `Variant.parse` puts its three parts together, and the text that a Language, a Coding or a NamePreference prints.
- That your program can say `must not panic` and still be released. test/caller.sh releases a separate one that makes every call.
- Speed, including that parsing takes time in proportion to the text, and that a long offer doesn't slow its comparison with each entry, and that a long stand-in or default isn't copied for each variant. Inputs of up to about 20 MB, and 500,000 variants of 250,000 types, are tried, each with limits on time and memory (test/large.stet).

The whole path from text to ranking is also compared with a plain model, on generated lists, for types, languages, codings and variants, with and without a default language.
