import mediatypes { Header, HeaderError, Headers, ParsedHeaders, Problem }

fn parse_one(header: Header, take lines: List<Text>) -> ParsedHeaders {
  headers = match header {
    :accept => Headers { accept: lines }
    :accept_language => Headers { accept_language: lines }
    :accept_encoding => Headers { accept_encoding: lines }
  }

  headers.parse()
}

fn normalized(header: Header, lines: List<Text>) -> List<Text>? {
  parsed = parse_one(header, lines)
  match header {
    :accept => (try parsed.accept).map(entry => "{entry}")
    :accept_language => (try parsed.accept_language).map(entry => "{entry}")
    :accept_encoding => (try parsed.accept_encoding).map(entry => "{entry}")
  }
}

test "an entry has a name in lower case, or none for a star, and a weight" {
  list = parse_one(:accept_language, ["de-CH, *;q=0.5"]).accept_language else panic("it's present")
  expect list.map(entry => entry.name?.value) == ["de-ch", none]
  expect list.map(entry => entry.weight) == [1000, 500]
}

test "a header with no lines is missing, and an empty line is an empty list" {
  header = each(Header.all)
  expect normalized(header, []) is none
  expect normalized(header, [each("", " ", ",")]) is some([])
}

test "the entries of several lines count in order" {
  expect normalized(:accept, ["a/b, c/*", "", "*/*;q=0"]) == ["a/b", "c/*", "*/*;q=0"]
  expect normalized(each(:accept_language, :accept_encoding), ["a, c", "", "*;q=0, A"])
    == ["a", "c", "*;q=0", "a"]
}

test "weights, blanks and empty entries are read as in Accept" {
  header: Header = each(:accept_language, :accept_encoding)
  entry = each("br;q=0.2", "BR ; Q = .2", `br;q="0.2000"`, "br;;q=0.2;", "br;q=0.2;q=.2")
  expect normalized(header, [" ,\t{entry} ,, *;q=1.0,"]) == ["br;q=0.2", "*"]
}

test "a coding needn't be spelled like a language" {
  expect normalized(:accept_encoding, ["aes128gcm, a_b"]) == ["aes128gcm", "a_b"]
}

test "a malformed entry gives its header, its line and its offset in that line" {
  cases: List<(Header, Str, Problem, Int)> = [
    (:accept_language, "en_US", :expected_language, 0),
    (:accept_language, "en-*", :expected_language, 0),
    (:accept_language, "portuguese", :expected_language, 0),
    (:accept_language, "*/*", :expected_language, 0),
    (:accept_language, ";q=1", :expected_language, 0),
    (:accept_language, "en de", :expected_semicolon, 3),
    (:accept_language, "en;v=1", :misplaced_parameter, 0),
    (:accept_language, "*;q=0;v=1", :misplaced_parameter, 0),
    (:accept_language, "en;q=0.3333", :invalid_weight, 5),
    (:accept_language, "en;q=1;q=0", :conflicting_parameter, 7),
    (:accept_encoding, "gzip/9", :expected_coding, 0),
    (:accept_encoding, "gzip/", :expected_coding, 5),
    (:accept_encoding, "g*", :expected_coding, 0),
    (:accept_encoding, `"br"`, :expected_coding, 0),
    (:accept_encoding, "gzip;level=9", :misplaced_parameter, 0),
    (:accept_encoding, "gzip;q=2", :invalid_weight, 7),
    (:accept_encoding, "gzip\r\n", :expected_semicolon, 4),
    (:accept, "text", :expected_type, 0),
    (:accept, "a/b;q=2", :invalid_weight, 6),
  ]

  (header, entry, problem, offset) = cases[each(0..cases.size)]
  line_index = each(0, 1, 3)
  before = each("", " ", "*, ,\t")
  lines = List<Text>.filled(line_index, "*") + ["{before}{entry}, *", "!/"]
  expect parse_one(header, lines) fails HeaderError {
    header,
    line_index,
    problem,
    offset: before.size + offset,
  }
}

test "a quoted comma doesn't split an entry of Accept-Language or Accept-Encoding" {
  expect parse_one(:accept_language, [`de, en;x="a, b"`]) fails HeaderError {
    header: :accept_language,
    line_index: 0,
    problem: :misplaced_parameter,
    offset: 4,
  }

  expect parse_one(:accept_encoding, [`gzip;q="0,5"`]) fails HeaderError {
    header: :accept_encoding,
    line_index: 0,
    problem: :invalid_weight,
    offset: 7,
  }
}

test "a quote can't run on into the next line" {
  expect parse_one(:accept, [`text/html;a="x`, `y"`]) fails HeaderError {
    header: :accept,
    line_index: 0,
    problem: :unclosed_quote,
    offset: 12,
  }
}

test "the first malformed header is the one that's reported" {
  bad = Headers { accept: ["/"], accept_language: ["/"], accept_encoding: ["/"] }
  expect bad.parse() fails HeaderError { header: :accept, .. }
  expect Headers { ..bad, accept: [] }.parse() fails HeaderError { header: :accept_language, .. }
}

test "an error says where it is in words" {
  _ = parse_one(:accept_language, ["de", "fr, en_US"]) catch error {
    expect error.line_index == 1 and error.offset == 4
    expect "{error}" == "expected a language tag, as in en-GB (at byte 4 of Accept-Language line 2)"
    return
  }

  panic("en_US isn't a tag")
}
