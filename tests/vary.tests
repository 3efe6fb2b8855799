import mediatypes { Headers, Language, Variant, negotiate_variants, vary }

test "Vary is empty if nothing differs" {
  expect vary([]) == ""
  expect vary([Variant.parse("text/html", "en")]) == ""
  expect vary([Variant.parse("text/html;a=1;b=2", "en"), Variant.parse("TEXT/html;b=2;a=1", "EN")])
    == ""
}

test "types that differ in any part vary by Accept" {
  other = each("image/html;a=x", "text/csv;a=x", "text/html", "text/html;a=X", "text/html;a=x;b=y")
  expect vary([Variant.parse("text/html;a=x"), Variant.parse(other)]) == "Accept"
}

test "having no language counts as a language" {
  english = Variant.parse("text/html", "en")
  expect vary([english, Variant.parse("text/html")]) == "Accept-Language"
  expect vary([Variant.parse("text/html"), english]) == "Accept-Language"
  expect vary([english, Variant.parse("text/html", "en-GB")]) == "Accept-Language"
}

test "even a lone gzipped variant varies by Accept-Encoding" {
  expect vary([Variant.parse("text/html", coding: "gzip")]) == "Accept-Encoding"
}

test "the names keep their order, wherever the odd variant is" {
  cases: List<(Variant, Str)> = [
    (Variant.parse("a/c", "de"), "Accept, Accept-Language"),
    (Variant.parse("a/c", "en", "br"), "Accept, Accept-Encoding"),
    (Variant.parse("a/b", "de", "br"), "Accept-Language, Accept-Encoding"),
    (Variant.parse("a/c", "de", "br"), "Accept, Accept-Language, Accept-Encoding"),
  ]

  (odd, value) = cases[each(0..cases.size)]
  var variants = List.filled(3, Variant.parse("a/b", "en"))
  variants[each(0..3)] = odd
  expect vary(variants) == value
}

test "a lone page in the default language varies by Accept-Language, as its fallback mark does" {
  page = [Variant.parse("text/html", "en")]
  english = Language.parse("EN")
  for_french = negotiate_variants(Headers { accept_language: ["fr"] }, page, english)
  for_english = negotiate_variants(Headers { accept_language: ["en"] }, page, english)
  expect for_french.best()?.is_fallback == true and for_english.best()?.is_fallback == false
  expect vary(page, english) == "Accept-Language"
}

test "a default that no variant is in adds nothing to Vary" {
  expect vary([Variant.parse("text/html", "en")], Language.parse(each("de", "en-US"))) == ""
  expect vary([Variant.parse("text/html", "en-US")], Language.parse("en")) == ""
  expect vary([Variant.parse("text/html")], Language.parse("en")) == ""
  expect vary([Variant.parse("text/html")], none) == ""
  expect vary([], Language.parse("en")) == ""
}

test "a default adds Accept-Language in its usual place" {
  pages = [Variant.parse("text/html", "en"), Variant.parse("text/html", "en", "gzip")]
  expect vary(pages, Language.parse("en")) == "Accept-Language, Accept-Encoding"
}
