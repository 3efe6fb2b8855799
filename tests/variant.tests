import mediatypes {
  Coding, Headers, Language, MediaType, ParseError, Variant, negotiate_variants, vary,
}

test "a variant has no language and the identity coding, unless they're given" {
  plain = Variant.parse("text/html")
  expect plain.language is none and plain.coding.is_identity()
  expect plain == Variant { media_type: MediaType.parse("text/html") }
  expect plain == Variant.parse("text/html", coding: "IDENTITY")
}

test "a tag and a coding ignore case, and print in lower case" {
  variant = Variant.parse("text/html", "de-CH", "GZip")
  expect variant == Variant.parse("text/html", "DE-ch", "gzip")
  expect variant.language.map(language => "{language}") == "de-ch"
  expect "{variant.coding}" == "gzip" and not variant.coding.is_identity()
}

test "a tag is 1 to 8 letters, and then parts of 1 to 8 letters or digits" {
  tag = each("x", "abcdefgh", "es-419", "a-1", "zh-hant-tw", "abcdefgh-1234567z-12345678")
  expect Language.parse(tag).tag == tag
}

test "any other language is refused" {
  tag = each(
    "*",
    "en-",
    "portuguese",
    "",
    "-",
    "-en",
    "en--gb",
    "abcdefghi",
    "en-123456789",
    "e1",
    "1-en",
    "en-*",
    "en_US",
    " en",
    "en ",
    "en;q=1",
    "en,de",
    "é",
    "en\r\n",
  )

  expect Variant.parse("text/html", tag) fails ParseError { problem: :expected_language, offset: 0 }
}

test "a coding is a token without a star" {
  coding = each("br", "x-gzip", "aes128gcm", "7z", "a_b.c+d", "longer-than-a-language")
  expect Coding.parse(coding).name == coding
}

test "any other coding is refused" {
  coding = each("*", "g*", "", "gzip/9", " gzip", "gzip;q=1", "gzip,br", `"br"`, "é", "br\r\n")
  expect Variant.parse("text/html", coding: coding) fails ParseError {
    problem: :expected_coding,
    offset: 0,
  }
}

test "the second part is a language, even if it's also the name of a coding" {
  name = each("gzip", "br")
  variant = Variant.parse("text/css", name)
  expect variant.language?.tag == name and variant.coding.is_identity()
}

test "README.md's compressed stylesheet has no language, and isn't sent to a client without gzip" {
  stylesheet = Variant.parse("text/css", coding: "gzip")
  expect stylesheet.language is none and stylesheet.coding.name == "gzip"
  expect negotiate_variants(Headers { accept_encoding: ["identity"] }, [stylesheet]).best() is none
  expect vary([stylesheet]) == "Accept-Encoding"
}
