// When the default language steps in among variants, and what it changes then.

import mediatypes { HeaderError, Headers, Language, Variant, negotiate_variants }
import ./helpers { choices, english, order, refusals, site }

test "a reader who asks for none of the site's languages gets the default one" {
  headers = Headers {
    accept: ["text/html, */*;q=0.8"],
    accept_language: ["fr-FR, fr;q=0.9"],
    accept_encoding: ["gzip"],
  }

  ranking = negotiate_variants(headers, site(), english())
  expect choices(ranking)
    == ["1 text/html - gzip fallback", "0 text/html - - fallback", "4 */*;q=0.8 - -"]
  expect refusals(ranking) == ["2 language -", "3 language -"]
  expect order(negotiate_variants(headers, site())) == [4]
}

test "a fallback has to pass the other headers, and its type's weight still comes first" {
  headers = Headers {
    accept: ["application/json, text/html;q=0.5"],
    accept_language: ["fr"],
    accept_encoding: ["br"],
  }

  ranking = negotiate_variants(headers, site(), english())
  expect choices(ranking) == ["4 application/json - -", "0 text/html;q=0.5 - - fallback"]
  expect refusals(ranking) == ["1 coding -", "2 language -", "3 language -, coding -"]
}

test "the default steps in for an empty Accept-Language, and not for a missing one" {
  german = Language.parse("DE")
  expect choices(negotiate_variants(Headers {}, site(), german))
    == ["0 - - -", "2 - - -", "1 - - -", "3 - - -", "4 - - -"]
  expect choices(negotiate_variants(Headers { accept_language: [""] }, site(), german))
    == ["2 - - - fallback", "3 - - - fallback", "4 - - -"]
}

test "the default steps in if the reader's language is only in a type that's refused" {
  variants = [Variant.parse("text/html", "en"), Variant.parse("application/pdf", "de")]
  headers = Headers { accept: ["text/html"], accept_language: ["de"] }
  ranking = negotiate_variants(headers, variants, english())
  expect choices(ranking) == ["0 text/html - - fallback"]
  expect refusals(ranking) == ["1 type -"]

  hopeless = negotiate_variants(Headers { ..headers, accept: ["image/png"] }, variants, english())
  expect hopeless.best() is none and refusals(hopeless) == ["0 type -", "1 type -"]
}

test "the default steps in if the reader's language is only in a coding that's refused" {
  variants = [Variant.parse("a/b", "de", "br"), Variant.parse("a/b", "en")]
  headers = Headers { accept_language: ["de"], accept_encoding: ["gzip"] }
  expect choices(negotiate_variants(headers, variants, english())) == ["1 - - - fallback"]
}

test "the lightest match keeps the default out" {
  headers = Headers { accept_language: ["fr, de;q=0.001"], accept_encoding: ["gzip"] }
  ranking = negotiate_variants(headers, site(), english())
  expect choices(ranking) == ["3 - de;q=0.001 gzip", "2 - de;q=0.001 -", "4 - - -"]
  expect refusals(ranking) == ["0 language -", "1 language -"]
}

test "a stand-in for the default isn't a fallback" {
  expect choices(negotiate_variants(Headers { accept_language: ["en-GB"] }, site(), english()))
    == ["0 - en-gb -", "1 - en-gb -", "4 - - -"]
}

test "the lightest entry for the default ranks it as a fallback would, but doesn't mark it" {
  variants = [Variant.parse("text/html", coding: "gzip"), Variant.parse("text/html", "en")]
  entry = each("en;q=0.001", "en-GB;q=0.001", "*;q=0.001")
  asked = Headers { accept_language: [entry], accept_encoding: ["gzip"] }
  expect choices(negotiate_variants(asked, variants, english()))
    == ["1 - {entry.lower_ascii()} -", "0 - - gzip"]

  unasked = Headers { ..asked, accept_language: ["fr"] }
  expect choices(negotiate_variants(unasked, variants, english()))
    == ["1 - - - fallback", "0 - - gzip"]
}

test "a reader who takes any language gets the site's favorite, and not the default" {
  variants = [Variant.parse("text/html", "de"), Variant.parse("text/html", "en")]
  headers = Headers { accept_language: ["fr, *;q=0.1"] }
  expect choices(negotiate_variants(headers, variants, english()))
    == ["0 - *;q=0.1 -", "1 - *;q=0.1 -"]
}

test "a default that no variant has changes nothing" {
  headers = Headers { accept_language: ["fr"] }
  variants = site() + [Variant.parse("text/html", "pt-BR")]
  expect negotiate_variants(headers, variants, Language.parse(each("es", "pt", "en-US")))
    == negotiate_variants(headers, variants)
}

test "a default that the reader weighted zero stays refused" {
  entry = each("en;q=0", "*;q=0")
  headers = Headers { accept_language: ["fr, {entry}"], accept_encoding: ["br"] }
  ranking = negotiate_variants(headers, site(), english())
  expect choices(ranking) == ["4 - - -"]
  expect refusals(ranking)[..2] == ["0 language {entry}", "1 language {entry}, coding -"]
}

test "a star of weight zero refuses the default, even if an entry could stand in for it" {
  variants = [Variant.parse("text/html", "de"), Variant.parse("text/html", "en")]
  ranking = negotiate_variants(Headers { accept_language: ["en-GB, *;q=0"] }, variants, english())
  expect ranking.best() is none
  expect refusals(ranking) == ["0 language *;q=0", "1 language *;q=0"]
}

test "a malformed header fails in the same way with a default" {
  headers = Headers { accept_language: ["fr, en_US"] }
  default_language: Language? = if each(false, true) { english() } else { none }
  expect negotiate_variants(headers, site(), default_language) fails HeaderError {
    header: :accept_language,
    line_index: 0,
    problem: :expected_language,
    offset: 4,
  }
}
