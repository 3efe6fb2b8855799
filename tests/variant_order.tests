// The order of the accepted variants, and the entries that they name.

import mediatypes { Headers, Variant, negotiate_variants, vary }
import ./helpers { choices, order, site }

test "a whole request gets one ranking, with each header's deciding entry" {
  headers = Headers {
    accept: ["text/html, */*;q=0.8"],
    accept_language: ["de-CH, en;q=0.5"],
    accept_encoding: ["gzip, br"],
  }

  ranking = negotiate_variants(headers, site())
  expect choices(ranking) == [
    "3 text/html de-ch gzip",
    "2 text/html de-ch -",
    "1 text/html en;q=0.5 gzip",
    "0 text/html en;q=0.5 -",
    "4 */*;q=0.8 - -",
  ]

  expect ranking.best()?.variant == site()[3] and ranking.refused.is_empty()
  expect vary(site()) == "Accept, Accept-Language, Accept-Encoding"
}

test "missing headers refuse nothing and name no entry" {
  expect choices(negotiate_variants(Headers {}, site()))
    == ["0 - - -", "2 - - -", "1 - - -", "3 - - -", "4 - - -"]
}

test "an earlier line's entry decides, and no language ranks below the lightest one" {
  headers = Headers {
    accept_language: ["en;q=0.001", "DE;q=0.002, en"],
    accept_encoding: ["GZIP;q=0.001, identity"],
  }

  ranking = negotiate_variants(headers, site())
  expect order(ranking) == [2, 3, 0, 1, 4]
  expect choices(ranking)[2] == "0 - en;q=0.001 identity"
}

test "a thousandth in an earlier header outweighs all of the later ones" {
  variants = [Variant.parse("a/b", "en", "br"), Variant.parse("a/c"), Variant.parse("a/b", "de")]
  headers = Headers {
    accept: ["a/b;q=0.999, a/c"],
    accept_language: ["en;q=0.999, de"],
    accept_encoding: ["br"],
  }

  expect order(negotiate_variants(headers, variants)) == [1, 2, 0]
}

test "a stand-in ranks after a match, whatever their codings, and above no language" {
  variants = [
    Variant.parse("a/b", coding: "br"),
    Variant.parse("a/b", "en", "br"),
    Variant.parse("a/b", "en-GB"),
  ]
  headers = Headers { accept_language: ["en-GB;q=0.001"], accept_encoding: ["br"] }
  expect order(negotiate_variants(headers, variants)) == [2, 1, 0]
}

test "a reader gets the nearer tag, even if only the farther one is compressed" {
  variants = [Variant.parse("text/html", "zh", "gzip"), Variant.parse("text/html", "zh-Hant")]
  headers = Headers { accept_language: ["zh-Hant-TW"], accept_encoding: ["gzip"] }
  expect order(negotiate_variants(headers, variants)) == [1, 0]
}
