import mediatypes { MediaType, ParseError, Problem }

test "a media type is read into its parts" {
  media = MediaType.parse(` Application/LD+JSON ; Profile="a, \"B\"; c\\" ;v=1 `)
  expect media.main_type == "application" and media.subtype == "ld+json"
  expect media.suffix() == "json"
  expect media.parameters.keys() == ["profile", "v"]
  expect media.parameter("PROFILE") == `a, "B"; c\`
  expect media.parameter(each("charset", " v", "")) is none
}

test "the suffix follows the last plus sign" {
  expect MediaType.parse("application/a+b+zip").suffix() == "zip"
  expect MediaType.parse(each("a/+x", "a/b++x")).suffix() == "x"
  expect MediaType.parse(each("application/json", "audio/amr-wb+", "a/b+c+", "a+b/c")).suffix()
    is none
}

test "spellings of one type are equal" {
  spelling = each(
    `Text/HTML;Charset="UTF-8";level=1`,
    `text/html; level="\1"; charset=utf-8`,
    "text/html;;charset = utf-8\t;level=1;",
    "text/html;charset=utf-8;level=1;charset=UTF-8",
  )

  expect MediaType.parse(spelling) == MediaType.parse("text/html;charset=utf-8;level=1")
}

test "a value other than a charset keeps its case" {
  expect MediaType.parse("multipart/mixed;boundary=aB").parameter("boundary") == "aB"
}

test "a value is written with quotes only if it needs them" {
  media = MediaType.parse(`Text/Plain; a="x"; b=""; c="x y"; d="\"\\"; e="é"`)
  expect "{media}" == `text/plain;a=x;b="";c="x y";d="\"\\";e="é"`
}

// The RFC gives a token's characters twice. The parser and the grammar follow its list of those
// that are allowed, so this follows its list of delimiters.
test "a token is any visible ASCII but a delimiter, and all else is written in quotes" {
  for code in 0..=255 {
    byte = u8(code)
    word = "x{Char(byte)}x"
    is_token = '!' <= byte <= '~' and not `"(),/:;<=>?@[\]{}`.has(byte)
    if is_token {
      expect MediaType.parse("a/b;{word}={word}").parameter(word) == word
    } else {
      expect MediaType.parse("a/b;{word}=v") fails ParseError { problem: _, .. }
    }

    quoted = "a/b;v=\"x\\{Char(byte)}x\""
    if byte is 0..=8 | 10..=31 | 127 {
      expect MediaType.parse(quoted) fails ParseError { problem: :control_character, offset: 9 }
    } else {
      escape = if byte is '"' | '\\' { `\` } else { "" }
      value = if is_token { word } else { "\"x{escape}{Char(byte)}x\"" }
      expect "{MediaType.parse(quoted)}" == "a/b;v={value}"
    }
  }
}

test "any value without control characters survives quoting" (characters: List<Char>) {
  var value = "", quoted = ""
  for character in characters {
    value.push_char(character)
    quoted.add("\\{character}")
  }

  text = "a/b;v=\"{quoted}\""
  if value.bytes.any(byte => byte is 0..=8 | 10..=31 | 127) {
    expect MediaType.parse(text) fails ParseError { problem: :control_character, .. }
  } else {
    media = MediaType.parse(text)
    expect media.parameter("v") == value
    expect MediaType.parse("{media}") == media
  }
}

test "a malformed type is refused, with the reason and the place" {
  cases: List<(Str, Problem, Int)> = [
    ("", :expected_type, 0),
    (" text", :expected_type, 1),
    ("text/", :expected_type, 5),
    ("/html", :expected_type, 0),
    ("text/html/5", :expected_semicolon, 9),
    ("text/html, text/csv", :expected_semicolon, 9),
    ("text/htmé", :expected_semicolon, 8),
    ("text/html\r\n", :expected_semicolon, 9),
    (`a/b;c="d"e`, :expected_semicolon, 9),
    ("a/b;c", :expected_parameter, 5),
    ("a/b;c=", :expected_parameter, 6),
    ("a/b;=d", :expected_parameter, 4),
    (`a/b;c="d`, :unclosed_quote, 6),
    (`a/b;c="d\"`, :unclosed_quote, 6),
    (`a/b;c="d\`, :unclosed_quote, 6),
    ("a/b;c=\"d\r\nSet-Cookie: e\"", :control_character, 8),
    ("a/b;c=1;C=2", :conflicting_parameter, 8),
    ("text/*", :misplaced_wildcard, 0),
    ("*/html", :misplaced_wildcard, 0),
    ("text/html;q=0.5", :misplaced_weight, 0),
  ]

  (text, problem, offset) = cases[each(0..cases.size)]
  indent = " \t".repeat(each(0, 1, 200))
  expect MediaType.parse(indent + text) fails ParseError { problem, offset: indent.size + offset }
}

test "an error says what's wrong in words" {
  expect "{ParseError { problem: :unclosed_quote, offset: 6 }}"
    == "a quote is never closed (at byte 6)"
}
