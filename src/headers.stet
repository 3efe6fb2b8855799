part of mediatypes

// The request headers that choose among variants.
pub table Header  | field_name: Str {
  accept          | "Accept"
  accept_language | "Accept-Language"
  accept_encoding | "Accept-Encoding"
}

// A request's headers, each as its lines. A missing header has no lines, while one that's present
// and empty has an empty line.
pub data Headers {
  accept: List<Text> = [],
  accept_language: List<Text> = [],
  accept_encoding: List<Text> = [],
}

// The entries of each header, in order, or none for a header that's missing.
pub data ParsedHeaders {
  accept: List<Preference>?,
  accept_language: List<NamePreference>?,
  accept_encoding: List<NamePreference>?,
}

// Where a header is malformed. Lines count from 0, and the offset is in bytes from the line's
// start.
pub data HeaderError { header: Header, line_index: Size, problem: Problem, offset: Size }

// The message never repeats the client's text, so it's safe to log or to send back.
HeaderError is Shown {
  fn text(self) -> LogLine {
    "{@problem.message} (at byte {@offset} of {@header.field_name} line {@line_index + 1})"
  }
}

// Reads all three headers, and fails at the first malformed entry.
pub fn Headers.parse(self) -> ParsedHeaders fails HeaderError {
  ParsedHeaders {
    accept: parse_lines(:accept, @accept, line => parse_preferences(line)),
    accept_language: parse_accept_language(@accept_language),
    accept_encoding: parse_accept_encoding(@accept_encoding),
  }
}

fn parse_accept_language(lines: [Text]) -> List<NamePreference>? {
  parse_lines(:accept_language, lines, line => parse_name_preferences(line, :language))
}

fn parse_accept_encoding(lines: [Text]) -> List<NamePreference>? {
  parse_lines(:accept_encoding, lines, line => parse_name_preferences(line, :coding))
}

// The lines are read one by one. If they were joined, a quote could hide the next line's entries.
fn parse_lines<Entry: Owned>(
  header: Header,
  lines: [Text],
  parse_line: fn(Str) -> List<Entry> fails ParseError,
) -> List<Entry>? {
  claim succeeds == every line in lines { parse_line(line) succeeds }
  claim if succeeds { (result is none) == lines.is_empty() }
  claim if succeeds and result is some(list) {
    identical(list, lines.flat_map(line => parse_line(line)))
  }

  claim if fails HeaderError { header: named, line_index: at, problem, offset } {
    named == header
      and at < lines.size
      and (parse_line(lines[at]) fails ParseError { problem: p, offset: o }
        and p == problem
        and o == offset)
  }

  if lines.is_empty() { return none }

  var preferences = List<Entry>()
  for line_index, line in lines {
    invariant every earlier in lines[..line_index] { parse_line(earlier) succeeds }
    invariant identical(preferences, lines[..line_index].flat_map(earlier => parse_line(earlier)))

    more = parse_line(line) catch error {
      fail HeaderError { header, line_index, problem: error.problem, offset: error.offset }
    }

    preferences.append(more)
  }

  preferences
}

// Returns the value for a response's Vary header, which may be empty. Pass all the variants that
// are ranked, and not just those that one request accepts.
pub fn vary(variants: [Variant]) -> Text {
  Header.all
    .filter(header => varies_by(variants, header))
    .map(header => header.field_name)
    .join(", ")
}

fn varies_by(variants: [Variant], header: Header) -> Bool {
  variants.any(variant => match header {
    :accept => variant.media_type != variants[0].media_type
    :accept_language => variant.language != variants[0].language

    // Even a lone coded variant counts, so that a cache won't give it to a client that can't read
    // it.
    :accept_encoding => not variant.coding.is_identity()
  })
}
