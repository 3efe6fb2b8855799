// Among types of equal weight, the one that's listed first wins, whatever the languages.

import mediatypes { Headers, Variant, negotiate_variants, vary }
import ./helpers { choices, english, order }

fn order_for_reader(languages: Str, variants: [Variant]) -> List<Int> {
  order(negotiate_variants(Headers { accept_language: [languages] }, variants))
}

test "a type's place is that of its first variant, even if that one is refused" {
  variants = [
    Variant.parse("text/html", "en"),
    Variant.parse("application/pdf", "de"),
    Variant.parse("text/html", "de"),
  ]

  expect order(negotiate_variants(Headers {}, variants)) == [0, 2, 1]
  expect order_for_reader("de, en;q=0.5", variants) == [2, 0, 1]
  expect order_for_reader("de", variants) == [2, 1]
  expect order_for_reader("de, en;q=0.5", variants[..2]) == [0, 1]
  expect order_for_reader("de", variants[..2]) == [1]
}

test "two spellings of a type share a place" {
  variants = [
    Variant.parse("text/html;a=1;b=2", "en"),
    Variant.parse("text/html", "de"),
    Variant.parse("TEXT/html;b=2;a=1", "de"),
  ]

  expect order_for_reader("de, en;q=0.5", variants) == [2, 0, 1]
}

test "types that differ in any part have places of their own" {
  other = each("x/b;c=d;e=f", "a/x;c=d;e=f", "a/b;c=D;e=f", "a/b;c=f;e=d", `a/b;c="d;e=f"`)
  variants = [Variant.parse("a/b;c=d;e=f", "en"), Variant.parse(other, "de")]
  expect order_for_reader("de, en;q=0.5", variants) == [0, 1]
}

test "a different charset makes a different type, for places and for Vary alike" {
  variants = [
    Variant.parse("text/html;charset=utf-8", "en"),
    Variant.parse("text/html;charset=iso-8859-1", "de"),
    Variant.parse(`text/html;charset="UTF-8"`, "de"),
  ]

  expect order_for_reader("de, en;q=0.001", variants) == [2, 0, 1]
  expect order_for_reader("de, en;q=0.001", variants[..2]) == [0, 1]
  expect vary(variants) == "Accept, Accept-Language"
  expect vary([variants[0], variants[2]]) == "Accept-Language"
}

test "a client that takes JSON and HTML alike gets the site's favorite, whatever its language" {
  variants = [
    Variant.parse("application/json"),
    Variant.parse("text/html", "en"),
    Variant.parse("text/html", "en", "gzip"),
  ]

  cases: List<(List<Text>, List<Bool>)> = [
    (["en-US, en;q=0.9"], [false, false, false]),
    (["fr"], [false, true, true]),
    ([], [false, false, false]),
  ]

  (accept_language, marks) = cases[each(0..cases.size)]
  script = Headers {
    accept: ["application/json, text/plain, */*"],
    accept_language,
    accept_encoding: ["gzip"],
  }

  ranking = negotiate_variants(script, variants, english())
  expect order(ranking) == [0, 2, 1]
  expect ranking.accepted.map(choice => choice.is_fallback) == marks

  browser = Headers { ..script, accept: ["text/html, */*;q=0.8"], accept_language: ["fr"] }
  expect choices(negotiate_variants(browser, variants, english()))
    == ["2 text/html - gzip fallback", "1 text/html - - fallback", "0 */*;q=0.8 - -"]
}
