import mediatypes {
  HeaderError, Headers, Language, Variant, VariantRanking, negotiate_variants, vary,
}

fn site() -> List<Variant> {
  [
    Variant.parse("text/html", "en"),
    Variant.parse("text/html", "en", "gzip"),
    Variant.parse("text/html", "de"),
    Variant.parse("text/html", "de", "gzip"),
    Variant.parse("application/json"),
  ]
}

fn order(ranking: VariantRanking) -> List<Int> {
  ranking.accepted.map(choice => Int(choice.variant_index))
}

fn show<Entry: Shown>(entry: Entry?) -> Text {
  if entry is some(found) { "{found}" } else { "-" }
}

// Each accepted variant's position, its three deciding entries, and whether it's a fallback.
fn choices(ranking: VariantRanking) -> List<Text> {
  ranking.accepted.map(choice => {
    "{choice.variant_index} {show(choice.type_preference)} {show(choice.language_preference)} "
      + show(choice.coding_preference)
      + if choice.is_fallback { " fallback" } else { "" }
  })
}

fn refusals(ranking: VariantRanking) -> List<Text> {
  ranking.refused.map(refusal => {
    reasons = refusal.reasons.map(reason => match reason {
      :accept(entry) => "type {show(entry)}"
      :accept_language(entry) => "language {show(entry)}"
      :accept_encoding(entry) => "coding {show(entry)}"
    })

    "{refusal.variant_index} {reasons.join(", ")}"
  })
}

test "a whole request gets one ranking, with each header's deciding entry" {
  headers = Headers {
    accept: ["text/html, */*;q=0.8"],
    accept_language: ["de-CH, en;q=0.5"],
    accept_encoding: ["gzip, br"],
  }

  ranking = negotiate_variants(headers, site())
  expect choices(ranking) == [
    "3 text/html de-ch gzip",
    "2 text/html de-ch -",
    "1 text/html en;q=0.5 gzip",
    "0 text/html en;q=0.5 -",
    "4 */*;q=0.8 - -",
  ]

  expect ranking.best()?.variant == site()[3] and ranking.refused.is_empty()
  expect vary(site()) == "Accept, Accept-Language, Accept-Encoding"
}

test "missing headers refuse nothing and name no entry" {
  expect choices(negotiate_variants(Headers {}, site()))
    == ["0 - - -", "2 - - -", "1 - - -", "3 - - -", "4 - - -"]
}

test "empty headers match nothing" {
  ranking = negotiate_variants(Headers { accept_language: [""], accept_encoding: [""] }, site())
  expect choices(ranking) == ["4 - - -"]
  expect refusals(ranking)
    == ["0 language -", "1 language -, coding -", "2 language -", "3 language -, coding -"]
  expect refusals(negotiate_variants(Headers { accept: [""] }, site()[3..]))
    == ["0 type -", "1 type -"]
}

test "an earlier line's entry decides, and no language ranks below the lightest one" {
  headers = Headers {
    accept_language: ["en;q=0.001", "DE;q=0.002, en"],
    accept_encoding: ["GZIP;q=0.001, identity"],
  }

  ranking = negotiate_variants(headers, site())
  expect order(ranking) == [2, 3, 0, 1, 4]
  expect choices(ranking)[2] == "0 - en;q=0.001 identity"
}

test "a refused variant gives every header that refused it" {
  headers = Headers {
    accept: ["text/*, application/json;q=0"],
    accept_language: ["*, de;q=0"],
    accept_encoding: ["gzip, *;q=0"],
  }

  ranking = negotiate_variants(headers, site())
  expect order(ranking) == [1]
  expect refusals(ranking) == [
    "0 coding *;q=0",
    "2 language de;q=0, coding *;q=0",
    "3 language de;q=0",
    "4 type application/json;q=0, coding *;q=0",
  ]
}

test "a thousandth in an earlier header outweighs all of the later ones" {
  variants = [Variant.parse("a/b", "en", "br"), Variant.parse("a/c"), Variant.parse("a/b", "de")]
  headers = Headers {
    accept: ["a/b;q=0.999, a/c"],
    accept_language: ["en;q=0.999, de"],
    accept_encoding: ["br"],
  }

  expect order(negotiate_variants(headers, variants)) == [1, 2, 0]
}

test "a stand-in ranks after a match, whatever their codings, and above no language" {
  variants = [
    Variant.parse("a/b", coding: "br"),
    Variant.parse("a/b", "en", "br"),
    Variant.parse("a/b", "en-GB"),
  ]
  headers = Headers { accept_language: ["en-GB;q=0.001"], accept_encoding: ["br"] }
  expect order(negotiate_variants(headers, variants)) == [2, 1, 0]
}

test "a star of weight zero doesn't refuse a variant with no language" {
  expect choices(negotiate_variants(Headers { accept_language: ["*;q=0"] }, site())) == ["4 - - -"]
}

test "with no variants there's nothing to choose, and a malformed header still fails" {
  expect negotiate_variants(Headers {}, []).best() is none
  expect negotiate_variants(
    Headers { accept_language: ["de", "fr, en_US"] },
    [],
  ) fails HeaderError {
    header: :accept_language,
    line_index: 1,
    problem: :expected_language,
    offset: 4,
  }
}

fn english() -> Language { Language.parse("en") }

test "a reader who asks for none of the site's languages gets the default one" {
  headers = Headers {
    accept: ["text/html, */*;q=0.8"],
    accept_language: ["fr-FR, fr;q=0.9"],
    accept_encoding: ["gzip"],
  }

  ranking = negotiate_variants(headers, site(), english())
  expect choices(ranking)
    == ["1 text/html - gzip fallback", "0 text/html - - fallback", "4 */*;q=0.8 - -"]
  expect refusals(ranking) == ["2 language -", "3 language -"]
  expect order(negotiate_variants(headers, site())) == [4]
}

test "the lightest match keeps the default out" {
  headers = Headers { accept_language: ["fr, de;q=0.001"], accept_encoding: ["gzip"] }
  ranking = negotiate_variants(headers, site(), english())
  expect choices(ranking) == ["3 - de;q=0.001 gzip", "2 - de;q=0.001 -", "4 - - -"]
  expect refusals(ranking) == ["0 language -", "1 language -"]
}

test "a stand-in for the default isn't a fallback" {
  expect choices(negotiate_variants(Headers { accept_language: ["en-GB"] }, site(), english()))
    == ["0 - en-gb -", "1 - en-gb -", "4 - - -"]
}

test "a fallback has to pass the other headers, and its type's weight still comes first" {
  headers = Headers {
    accept: ["application/json, text/html;q=0.5"],
    accept_language: ["fr"],
    accept_encoding: ["br"],
  }

  ranking = negotiate_variants(headers, site(), english())
  expect choices(ranking) == ["4 application/json - -", "0 text/html;q=0.5 - - fallback"]
  expect refusals(ranking) == ["1 coding -", "2 language -", "3 language -, coding -"]
}

test "the default steps in for an empty Accept-Language, and not for a missing one" {
  german = Language.parse("DE")
  expect choices(negotiate_variants(Headers {}, site(), german))
    == ["0 - - -", "2 - - -", "1 - - -", "3 - - -", "4 - - -"]
  expect choices(negotiate_variants(Headers { accept_language: [""] }, site(), german))
    == ["2 - - - fallback", "3 - - - fallback", "4 - - -"]
}

test "the default steps in if the reader's language is only in a type that's refused" {
  variants = [Variant.parse("text/html", "en"), Variant.parse("application/pdf", "de")]
  headers = Headers { accept: ["text/html"], accept_language: ["de"] }
  ranking = negotiate_variants(headers, variants, english())
  expect choices(ranking) == ["0 text/html - - fallback"]
  expect refusals(ranking) == ["1 type -"]

  hopeless = negotiate_variants(Headers { ..headers, accept: ["image/png"] }, variants, english())
  expect hopeless.best() is none and refusals(hopeless) == ["0 type -", "1 type -"]
}

test "the default steps in if the reader's language is only in a coding that's refused" {
  variants = [Variant.parse("a/b", "de", "br"), Variant.parse("a/b", "en")]
  headers = Headers { accept_language: ["de"], accept_encoding: ["gzip"] }
  expect choices(negotiate_variants(headers, variants, english())) == ["1 - - - fallback"]
}

test "a default that no variant has changes nothing" {
  headers = Headers { accept_language: ["fr"] }
  variants = site() + [Variant.parse("text/html", "pt-BR")]
  expect negotiate_variants(headers, variants, Language.parse(each("es", "pt", "en-US")))
    == negotiate_variants(headers, variants)
}

test "a default that the reader weighted zero stays refused" {
  entry = each("en;q=0", "*;q=0")
  headers = Headers { accept_language: ["fr, {entry}"], accept_encoding: ["br"] }
  ranking = negotiate_variants(headers, site(), english())
  expect choices(ranking) == ["4 - - -"]
  expect refusals(ranking)[..2] == ["0 language {entry}", "1 language {entry}, coding -"]
}

test "a malformed header fails in the same way with a default" {
  headers = Headers { accept_language: ["fr, en_US"] }
  default_language: Language? = if each(false, true) { english() } else { none }
  expect negotiate_variants(headers, site(), default_language) fails HeaderError {
    header: :accept_language,
    line_index: 0,
    problem: :expected_language,
    offset: 4,
  }
}

test "a client that takes JSON and HTML alike gets the site's favorite, whatever its language" {
  variants = [
    Variant.parse("application/json"),
    Variant.parse("text/html", "en"),
    Variant.parse("text/html", "en", "gzip"),
  ]

  cases: List<(List<Text>, List<Bool>)> = [
    (["en-US, en;q=0.9"], [false, false, false]),
    (["fr"], [false, true, true]),
    ([], [false, false, false]),
  ]

  (accept_language, marks) = cases[each(0..cases.size)]
  script = Headers {
    accept: ["application/json, text/plain, */*"],
    accept_language,
    accept_encoding: ["gzip"],
  }

  ranking = negotiate_variants(script, variants, english())
  expect order(ranking) == [0, 2, 1]
  expect ranking.accepted.map(choice => choice.is_fallback) == marks

  browser = Headers { ..script, accept: ["text/html, */*;q=0.8"], accept_language: ["fr"] }
  expect choices(negotiate_variants(browser, variants, english()))
    == ["2 text/html - gzip fallback", "1 text/html - - fallback", "0 */*;q=0.8 - -"]
}

fn order_for_reader(languages: Str, variants: [Variant]) -> List<Int> {
  order(negotiate_variants(Headers { accept_language: [languages] }, variants))
}

test "a type's place is that of its first variant, even if that one is refused" {
  variants = [
    Variant.parse("text/html", "en"),
    Variant.parse("application/pdf", "de"),
    Variant.parse("text/html", "de"),
  ]

  expect order(negotiate_variants(Headers {}, variants)) == [0, 2, 1]
  expect order_for_reader("de, en;q=0.5", variants) == [2, 0, 1]
  expect order_for_reader("de", variants) == [2, 1]
  expect order_for_reader("de, en;q=0.5", variants[..2]) == [0, 1]
  expect order_for_reader("de", variants[..2]) == [1]
}

test "two spellings of a type share a place" {
  variants = [
    Variant.parse("text/html;a=1;b=2", "en"),
    Variant.parse("text/html", "de"),
    Variant.parse("TEXT/html;b=2;a=1", "de"),
  ]

  expect order_for_reader("de, en;q=0.5", variants) == [2, 0, 1]
}

test "types that differ in any part have places of their own" {
  other = each("x/b;c=d;e=f", "a/x;c=d;e=f", "a/b;c=D;e=f", "a/b;c=f;e=d", `a/b;c="d;e=f"`)
  variants = [Variant.parse("a/b;c=d;e=f", "en"), Variant.parse(other, "de")]
  expect order_for_reader("de, en;q=0.5", variants) == [0, 1]
}

test "a reader gets the nearer tag, even if only the farther one is compressed" {
  variants = [Variant.parse("text/html", "zh", "gzip"), Variant.parse("text/html", "zh-Hant")]
  headers = Headers { accept_language: ["zh-Hant-TW"], accept_encoding: ["gzip"] }
  expect order(negotiate_variants(headers, variants)) == [1, 0]
}

test "README.md's compressed stylesheet has no language, and isn't sent to a client without gzip" {
  stylesheet = Variant.parse("text/css", coding: "gzip")
  expect stylesheet.language is none and stylesheet.coding.name == "gzip"
  expect negotiate_variants(Headers { accept_encoding: ["identity"] }, [stylesheet]).best() is none
  expect vary([stylesheet]) == "Accept-Encoding"
}
