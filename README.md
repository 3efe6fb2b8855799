# mediatypes
This Stet package is for a program that can answer in several formats, and has to choose the one that its client wants. You pass in the client's list of preferences, such as HTTP's Accept header, and the *offers* that you can produce. The package ranks the offers, and names the entry that decided each one. It can also choose by language and compression, and fall back to a default language.

## Choosing a format
Make a program, and add the package to it:

```sh
stet new hello tool empty
cd hello
stet add PATH/TO/THIS/FOLDER web/mediatypes
```

Put this in src/main.stet, and run it with `stet run`:

```stet
import web/mediatypes { MediaType }

fn main() {
  // Put your own favorite first, since it wins a tie.
  offers = [MediaType.parse("text/html"), MediaType.parse("application/json")]

  // If the client sent no Accept header, pass "*/*".
  ranking = mediatypes.negotiate("text/*;q=0.5, application/json", offers) catch error {
    Console.print("400 Bad Request: {error}")
    return
  }

  match ranking.best() {
    some(choice) => Console.print("{choice.offer}, because of {choice.preference}")
    none => Console.print("406 Not Acceptable")
  }
}
```

It prints:

```
application/json, because of application/json
```

To see a whole ranking, run `stet run demo/main.stet -- 'text/*, */*;q=0.1'` in this folder.

Each entry of a list has a *weight*, which is its `q` in exact thousandths, or 1000 if it has none. An offer takes the weight of its *deciding entry*, which is the most specific one that matches it. If that weight is zero, or nothing matches, the offer is refused. The others are ranked heaviest first, and ties keep your order.

- From most to least specific, the forms of entry are `image/svg+xml`, `image/*+xml`, `*/*+xml`, `image/*` and `*/*`. Within a form, more parameters win, and then the earlier entry.
- An offer needs every parameter that the entry has. So `application/json;charset=utf-8` doesn't match a plain `application/json`, and `text/html;v=1;q=0` doesn't refuse a plain `text/html`. Put the charset in your offer if you send it.
- Names ignore case, as does the value of `charset`. Other values don't.
- One malformed entry fails the whole list, since it may have been the one that said `q=0`. The `ParseError` has a `problem` and a byte `offset`.

| Call | What it gives |
|-|-|
| `MediaType.parse(text)` | One format, with its `main_type`, `subtype`, `suffix()`, `parameters` and `parameter(name)`. |
| `parse_preferences(text)` | A list of Preferences. Each has a `main_type` (none for `*`), a `subtype` pattern, `parameters`, a `weight` and `matches(offer)`. |
| `negotiate(text, offers)`, `rank(preferences, offers)` | A ranking, from the text or from a parsed list. |
| `ranking.accepted`, `ranking.best()` | The acceptable offers, best first, and the first of them or none. Each has its `offer`, `offer_index`, `preference` and `preference_index`. |
| `ranking.refused` | The other offers, in your order. Each has the `preference` that weighted it zero, or none if nothing matched. |

## Choosing by language and compression too
A *variant* is an offer that has a media type, perhaps a language, and a coding such as `gzip`. Pass your variants and a request's three headers, and you get one ranking:

```stet
import web/mediatypes { Headers, Language, Variant }

fn main() {
  variants = [
    Variant.parse("text/html", "en"),
    Variant.parse("text/html", "de"),
    Variant.parse("text/html", "de", "gzip"),
    Variant.parse("application/json"),
  ]

  // Give each header as its lines. A missing header is [], and an empty one is [""].
  headers = Headers {
    accept: ["text/html, */*;q=0.8"],
    accept_language: ["de-CH, en;q=0.5"],
    accept_encoding: ["gzip, br"],
  }

  default_language = Language.parse("en")
  ranking = mediatypes.negotiate_variants(headers, variants, default_language) catch error {
    Console.print("400 Bad Request: {error}")
    return
  }

  // Give Vary the same default, or a cache may show the notice below to the wrong readers.
  vary = mediatypes.vary(variants, default_language)
  if not vary.is_empty() { Console.print("Vary: {vary}") }

  match ranking.best() {
    some(choice) => {
      variant = choice.variant
      Console.print("Content-Type: {variant.media_type}")
      if variant.language is some(language) { Console.print("Content-Language: {language}") }
      if not variant.coding.is_identity() { Console.print("Content-Encoding: {variant.coding}") }
      if choice.is_fallback { Console.print("This page isn't available in your language") }
    }
    none => Console.print("406 Not Acceptable")
  }
}
```

It prints:

```
Vary: Accept, Accept-Language, Accept-Encoding
Content-Type: text/html
Content-Language: de
Content-Encoding: gzip
```

A variant *passes* a header if the header is missing, or if its deciding entry there has a weight above zero. A variant with no language always passes Accept-Language, and the `identity` coding passes Accept-Encoding unless its deciding entry is zero. A variant is accepted if it passes all three headers, or is a fallback.

Accepted variants are ordered by their type's weight, then their type's place, then their language, then their coding, and then your order. A type's *place* is the position of your first variant with that media type, even if that variant is refused. So among types that the client weights alike, it gets the first that it can take, even if a later one is in a language that it prefers. Types that differ in a parameter, such as `charset`, are different types.

The entry `en` matches a page in `en` or in `en-GB`. The entry `en-GB` doesn't match a page in `en`, but it can stand in. A *stand-in* is an entry that begins with a page's tag and a hyphen, and it decides for that page if nothing matches it, or only a `*` above zero does. That's how `de-CH` gets the German page above. A stand-in ranks after a match of equal weight. Between stand-ins of equal weight, your tag with more parts comes first, so `zh-Hant-TW` gets `zh-Hant` before `zh`.

The *default language* steps in only if no variant that has a language passes all three headers. Variants with just that tag are then accepted as *fallbacks*, if they pass Accept and Accept-Encoding. A fallback names no language entry, and ranks above a variant of the same type with no language. With Accept-Language `fr`, the example gives the English page and the notice.

Vary names Accept if your variants' types differ, and Accept-Encoding if any coding isn't `identity`. It names Accept-Language if their languages differ, or if any is in the default language, since even a lone page is a fallback for some readers and not for others.

| Call | What it gives |
|-|-|
| `Variant.parse(media_type, language, coding)` | A variant. Leave out the last two for no language and `identity`. You can also build one from a MediaType, `Language.parse(tag)` and `Coding.parse(name)`. |
| `negotiate_variants(headers, variants, default_language)` | A ranking. `rank_variants` gives the same from `headers.parse()`. |
| `ranking.accepted`, `ranking.best()` | The acceptable variants, best first, and the first of them or none. Each has its `variant`, `variant_index` and `is_fallback`, and any `type_preference`, `language_preference` and `coding_preference`. |
| `ranking.refused` | The other variants, in your order. Each has `reasons`, one for each header that refused it, such as `:accept_language(entry)`. The entry is the one of weight zero, or none if nothing matched. |
| `negotiate_languages(lines, languages, default_language)`, `negotiate_codings(lines, codings)` | A ranking by one header, under the same rules. Each item has its `offer`, `offer_index`, `is_fallback` and any `preference`. |
| `vary(variants, default_language)` | The value of the Vary header, which may be empty. |

The default language can be left out of each call. Tags and codings ignore case, and are kept in lower case. An entry for one prints as `de-ch;q=0.5` does, and has a `weight` and a name, which `entry.name?.value` gives (none for `*`). A malformed header fails with a `HeaderError`, which has the `header`, the `line_index` from 0, the `problem` and the byte `offset` in that line. Its message counts lines from 1. NOTES.md has the finer rules.

## Warnings and limits
- **Limit the size of the headers that you pass in,** since the package doesn't. Parsing takes time in proportion to the text, and ranking compares each offer with each entry. A list of very short entries can take about 60 times its size in memory.
- **The second argument of `Variant.parse` is always a language.** `Variant.parse("text/css", "gzip")` gives an uncompressed variant in the language `gzip`, with no error, so you'd send compressed bytes unmarked. The package can't tell, since `br` is both a coding and a language. Write `Variant.parse("text/css", coding: "gzip")`.
- **A weight of zero refuses even the default.** `fr, en;q=0` and `fr, *;q=0` get no English page, so you still have to handle a `best()` of none.
- **A lighter match stops a heavier stand-in.** With pages in `en` and `de`, `en-US, de;q=0.9` gets English, but `en-US, de;q=0.9, en;q=0.8` gets German. In the same way, `zh;q=0.9` decides for both `zh` and `zh-Hant`, so `zh-CN, zh;q=0.9` and `zh-Hant-TW, zh;q=0.9` both get the one that you list first. List `zh` first, so that readers of `zh-CN` get it.
- **A page in `en-GB` doesn't serve `en-US`.** A reader who only asks for `en-US` is refused it, or gets it marked as a fallback if `en-GB` is your default. Tag the page `en` to serve both. The default `en` doesn't cover a page in `en-US` either.

## What's proved
These hold for any text, any offers and any default language. proved.stet says what proves each rule in NOTES.md.

- **Text is read as it was written.** It's accepted just when it's well formed, and gives just the names, parameters and exact weights that it spells, with the entries in order. A list is split at the commas outside quotes, and nowhere else.
- **Each offer is listed once, in the order described above.** It's accepted just when it passes each header or is a fallback, and then names its deciding entries. A refused variant gives each header that refused it.
- **A zero is never sent.** No accepted offer has a deciding entry of weight zero. If an offer is refused by its full name, and no other entry with that name accepts it, no wildcard, stand-in or default brings it back.
- **A client isn't turned away needlessly.** If any offer passes or can be a fallback, there is a `best()`.
- **The media type comes first.** Accept-Language and Accept-Encoding change the type that's sent only by refusing every variant of a better one.
- **The default steps in just as described above.** If some variant that has a language is accepted without it, it changes nothing. A variant is marked as a fallback just when it's accepted without passing Accept-Language.
- **Vary names just the headers described above, and they're enough.** If two requests have the same lines for those headers, and both get a variant, they get the same one. It has the same fallback mark too, if `vary` was given the same default.
- **A printed value can't start a new header.** A type, language, coding or entry prints no ASCII control character but a tab. A quoted value does keep whatever isn't ASCII, including Unicode's line breaks, such as U+2028.
- **Nothing panics,** short of running out of memory. Reading a media type, a list or the headers always ends, as does each `negotiate` call. If a media type or an Accept list is malformed, the error's offset is never past the end of the text.

The proofs stop at their definitions. "Well formed" is defined by src/grammar.stet, with `is_preference`, `is_name_preference` and `is_media_type`, and the rules of ranking by src/matching.stet, src/header_rules.stet and src/variant_rules.stet. The proofs also assume the claims of Stet's std and scan, and that library code which has no proofs works as documented. No rule is left to a check at run time.

## What's only tested
- Examples check that those definitions say what RFC 9110 and NOTES.md say. The whole path from text to ranking is also compared with a plain model, on generated requests.
- Tests check which `problem` an error reports and just where its `offset` points, and that a HeaderError gives the header, line and offset of the first malformed entry.
- A printed MediaType or Preference parses back to the same value, with its parameters in order. The tests try all 1,001 weights, every form of entry and every ASCII character in a value.
- Only tests cover `MediaType.parameter`, how `Variant.parse` puts its parts together, and the text that a language, a coding or an entry for one prints.
- Your program can say `must not panic` and still be released. test/caller.sh releases one that makes every call.
- Speed is only tested. test/large.stet tries inputs of up to about 20 MB, and 500,000 variants of 250,000 types, with limits on time and memory.

To check all of this, run `stet prove --thorough` and then `stet test --thorough --scripts`.
