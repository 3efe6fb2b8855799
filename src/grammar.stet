// What the text of a media type or a preference means, in the terms that the parser's claims use.
// None of this is built into a program. It repeats the parser's rules on purpose, and shares no
// code with it, so that one slip can't change both.
//
// Each function takes a whole entry, and the position of the part that it describes.

part grammar_proofs

import ./entries { closes_at, first_end, is_separator, quoting_after }
import ./weights

pub spec data Malformed {}

// These are RFC 9110's tchar (section 5.6.2).
pub const tchar =
  ascii_set("!#$%&'*+-.^_`|~0123456789ABCDEFGHIJKLMNOPQRSTUVWXYZabcdefghijklmnopqrstuvwxyz")

pub const whitespace = ascii_set("\t ")

pub spec fn has_at(text: [u8], at: Int, byte: u8) -> Bool {
  0 <= at < text.size and text[at] == byte
}

pub spec fn blanks_end(text: [u8], at: Int) -> Int {
  if 0 <= at <= text.size { text.skip(at, whitespace) } else { at }
}

pub spec fn token_end(text: [u8], at: Int) -> Int fails Malformed {
  claim if succeeds { 0 <= at < result <= text.size }

  if not (0 <= at < text.size and tchar.has(text[at])) { fail Malformed {} }
  text.skip(at, tchar)
}

// What a part of the text stands for, and where that part ends.
pub spec data Value { bytes: List<u8>, end: Int }

// A value is a token or a quoted string.
pub spec fn value_at(text: [u8], at: Int) -> Value fails Malformed {
  claim if succeeds { 0 <= at < result.end <= text.size }

  if has_at(text, at, '"') { return rest_of_quoted(text, at + 1) }
  end = token_end(text, at)
  Value { bytes: text[at..end], end }
}

// The rest of a quoted string, up to its closing quote. A backslash stands for the byte after it.
pub spec fn rest_of_quoted(text: [u8], at: Int) -> Value fails Malformed {
  decreases text.size - at
  claim if succeeds { 0 <= at < result.end <= text.size }

  if has_at(text, at, '"') { return Value { bytes: [], end: at + 1 } }
  literal = if has_at(text, at, '\\') { at + 1 } else { at }
  if not (0 <= literal < text.size) or is_control(text[literal]) { fail Malformed {} }
  rest = rest_of_quoted(text, literal + 1)
  Value { bytes: [text[literal]] + rest.bytes, end: rest.end }
}

pub spec fn is_control(byte: u8) -> Bool { byte is 0..=8 | 10..=31 | 127 }

// Whether text has no line break, or any other ASCII control character but a tab.
pub spec fn fits_header(text: [u8]) -> Bool {
  every byte in text { not is_control(byte) }
}

pub spec fn parameters_fit_header(parameters: Map<Text, Text>) -> Bool {
  every name, value in parameters { fits_header(name) and fits_header(value) }
}

// The name is in lower case, and so is the value of `charset`.
pub spec data Parameter { name: List<u8>, value: List<u8>, end: Int }

pub spec fn parameter_at(text: [u8], at: Int) -> Parameter fails Malformed {
  claim if succeeds { 0 <= at < result.end <= text.size }

  name_end = token_end(text, at)
  name = text[at..name_end].lower_ascii()
  equals = blanks_end(text, name_end)
  if not has_at(text, equals, '=') { fail Malformed {} }
  value = value_at(text, blanks_end(text, equals + 1))
  Parameter {
    name,
    value: if name == "charset" { value.bytes.lower_ascii() } else { value.bytes },
    end: value.end,
  }
}

// All the parameters from `at` to the end. Each follows a semicolon, and an empty one is left out.
pub spec fn parameters_from(text: [u8], at: Int) -> List<Parameter> fails Malformed {
  decreases text.size - at

  if at == text.size { return [] }
  if not has_at(text, at, ';') { fail Malformed {} }
  start = blanks_end(text, at + 1)
  if start == text.size or has_at(text, start, ';') { return parameters_from(text, start) }
  first = parameter_at(text, start)
  [first] + parameters_from(text, blanks_end(text, first.end))
}

// The names are in lower case. The parameters are as they were written, with any `q` and repeats.
pub spec data Item { main_type: List<u8>, subtype: List<u8>?, parameters: List<Parameter> }

pub spec fn item_of(text: [u8]) -> Item fails Malformed {
  start = blanks_end(text, 0)
  slash = token_end(text, start)
  end = if has_at(text, slash, '/') { token_end(text, slash + 1) } else { slash }
  parameters = parameters_from(text, blanks_end(text, end))
  if not is_consistent(parameters) { fail Malformed {} }
  Item {
    main_type: text[start..slash].lower_ascii(),
    subtype: if end > slash { text[slash + 1..end].lower_ascii() } else { none },
    parameters,
  }
}

// Whether each `q` is a weight, and no name is given two meanings.
pub spec fn is_consistent(written: [Parameter]) -> Bool {
  every a in written {
    every b in written {
      if a.name == b.name { agree(a, b) }
    }
  }
}

pub spec fn agree(a: Parameter, b: Parameter) -> Bool {
  if a.name == "q" {
    weights.spelled_by(a.value) is some(weight) and weights.spelled_by(b.value) == weight
  } else {
    a.value == b.value
  }
}

// Whether a Map has all the written parameters but `q`, and no others.
pub spec fn has_parameters(written: [Parameter], parameters: Map<Text, Text>) -> Bool {
  (every each in written {
    each.name == "q" or look_up(parameters, each.name) == each.value
  })
    and every name, _ in parameters {
      name != "q" and any each in written { each.name == name.bytes }
    }
}

// This is `get`, for bytes that may not fit in a Text.
pub spec fn look_up(parameters: Map<Text, Text>, name: [u8]) -> [u8]? {
  if not (is_utf8(name) and name.size <= Size.max_items()) { return none }
  (try parameters.get(name)).bytes
}

// Whether `weight` is what each `q` spells, or none if there's no `q`.
pub spec fn has_weight(written: [Parameter], weight: Int?) -> Bool {
  match weight {
    none => every each in written { each.name != "q" }
    some(thousandths) => (any each in written { each.name == "q" }) and every each in written {
      if each.name == "q" { weights.spelled_by(each.value) == thousandths }
    }
  }
}

// The pieces of a list between its commas that are outside quotes, apart from those that are blank.
pub spec fn entries_of(list: [u8]) -> List<List<u8>> {
  decreases list.size

  end = first_end(list)
  first: List<List<u8>> = if is_blank(list[..end]) { [] } else { [list[..end]] }
  if end < list.size { first + entries_of(list[end + 1..]) } else { first }
}

pub spec fn is_blank(text: [u8]) -> Bool {
  every byte in text { byte == ' ' or byte == '\t' }
}

// The entries of all of a header's lines, each of which is split alone.
pub spec fn entries_of_lines(lines: [Text]) -> List<List<u8>> {
  last = lines.last() else return []
  entries_of_lines(lines[..lines.size - 1]) + entries_of(last)
}

// A tag is 1 to 8 letters, then any number of parts that are a hyphen and 1 to 8 letters or digits.
pub spec fn is_language(text: [u8]) -> Bool {
  every index, part in text.parts('-') {
    1 <= part.size <= 8 and every byte in part {
      byte is 'a'..='z' | 'A'..='Z' or (index > 0 and byte is '0'..='9')
    }
  }
}

pub spec fn is_coding(text: [u8]) -> Bool {
  text.size > 0 and every byte in text { tchar.has(byte) and byte != '*' }
}
