// Which variants are refused, and the reasons that they give.

import mediatypes { HeaderError, Headers, Variant, negotiate_variants }
import ./helpers { choices, english, order, refusals, site }

test "a refused variant gives every header that refused it" {
  headers = Headers {
    accept: ["text/*, application/json;q=0"],
    accept_language: ["*, de;q=0"],
    accept_encoding: ["gzip, *;q=0"],
  }

  ranking = negotiate_variants(headers, site())
  expect order(ranking) == [1]
  expect refusals(ranking) == [
    "0 coding *;q=0",
    "2 language de;q=0, coding *;q=0",
    "3 language de;q=0",
    "4 type application/json;q=0, coding *;q=0",
  ]
}

test "three zeros give three reasons, in order, even for the default language" {
  page = [Variant.parse("text/html", "en", "gzip")]
  headers = Headers {
    accept: ["text/html;q=0"],
    accept_language: ["en;q=0"],
    accept_encoding: ["gzip;q=0"],
  }

  expect refusals(negotiate_variants(headers, page, english()))
    == ["0 type text/html;q=0, language en;q=0, coding gzip;q=0"]
}

test "each header that matches nothing is a reason, except Accept-Language for the default" {
  page = [Variant.parse("text/html", "en", "gzip")]
  headers = Headers { accept: ["image/png"], accept_language: ["fr"], accept_encoding: ["br"] }
  expect refusals(negotiate_variants(headers, page, english())) == ["0 type -, coding -"]
  expect refusals(negotiate_variants(headers, page)) == ["0 type -, language -, coding -"]
}

test "empty headers match nothing" {
  ranking = negotiate_variants(Headers { accept_language: [""], accept_encoding: [""] }, site())
  expect choices(ranking) == ["4 - - -"]
  expect refusals(ranking)
    == ["0 language -", "1 language -, coding -", "2 language -", "3 language -, coding -"]
  expect refusals(negotiate_variants(Headers { accept: [""] }, site()[3..]))
    == ["0 type -", "1 type -"]
}

test "a star of weight zero doesn't refuse a variant with no language" {
  expect choices(negotiate_variants(Headers { accept_language: ["*;q=0"] }, site())) == ["4 - - -"]
}

test "with no variants there's nothing to choose, and a malformed header still fails" {
  expect negotiate_variants(Headers {}, []).best() is none
  expect negotiate_variants(
    Headers { accept_language: ["de", "fr, en_US"] },
    [],
  ) fails HeaderError {
    header: :accept_language,
    line_index: 1,
    problem: :expected_language,
    offset: 4,
  }
}
