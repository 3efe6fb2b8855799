// Reads a request's Accept, Accept-Language and Accept-Encoding headers.

part of mediatypes

// The request headers that choose among variants.
pub table Header  | field_name: Str {
  accept          | "Accept"
  accept_language | "Accept-Language"
  accept_encoding | "Accept-Encoding"
}

// A request's headers, each as its lines. A missing header has no lines, while one that's present
// and empty has an empty line.
pub data Headers {
  accept: List<Text> = [],
  accept_language: List<Text> = [],
  accept_encoding: List<Text> = [],
}

// The entries of each header, in order, or none for a header that's missing.
pub data ParsedHeaders {
  accept: List<Preference>?,
  accept_language: List<NamePreference>?,
  accept_encoding: List<NamePreference>?,
}

// Where a header is malformed. Lines count from 0, and the offset is in bytes within the line.
pub data HeaderError { header: Header, line_index: Size, problem: Problem, offset: Size }

// The message never repeats the client's text, so it's safe to log or to send back.
HeaderError is Shown {
  fn text(self) -> LogLine {
    "{@problem.message} (at byte {@offset} of {@header.field_name} line {@line_index + 1})"
  }
}

// Reads all three headers, and fails at the first malformed entry.
pub fn Headers.parse(self) -> ParsedHeaders fails HeaderError {
  claim terminates
  claim succeeds
    == (is_accept(@accept)
      and is_name_header(@accept_language, :language)
      and is_name_header(@accept_encoding, :coding))
  claim if succeeds {
    spells_accept(@accept, result.accept)
      and spells_name_header(@accept_language, result.accept_language)
      and spells_name_header(@accept_encoding, result.accept_encoding)
  }

  ParsedHeaders {
    accept: parse_accept(@accept),
    accept_language: parse_name_header(@accept_language, :language),
    accept_encoding: parse_name_header(@accept_encoding, :coding),
  }
}

fn parse_accept(lines: [Text]) -> List<Preference>? {
  claim succeeds == is_accept(lines)
  claim if succeeds { spells_accept(lines, result) } by { accept_lines_join(lines) }

  parse_lines(:accept, lines, line => parse_preferences(line))
}

fn parse_name_header(lines: [Text], kind: NameKind) -> List<NamePreference>? {
  claim succeeds == is_name_header(lines, kind)
  claim if succeeds { spells_name_header(lines, result) } by { name_lines_join(lines, kind) }

  parse_lines(kind.header, lines, line => parse_name_preferences(line, kind))
}

// The lines are read one by one. If they were joined, a quote could hide the next line's entries.
fn parse_lines<Entry: Owned>(
  header: Header,
  lines: [Text],
  parse_line: fn(Str) -> List<Entry> fails ParseError,
) -> List<Entry>? {
  claim succeeds == every line in lines { parse_line(line) succeeds }
  claim if succeeds { (result is none) == lines.is_empty() }
  claim if succeeds and result is some(list) {
    identical(list, lines.flat_map(line => parse_line(line)))
  }

  claim if fails HeaderError { header: named, line_index: at, problem, offset } {
    named == header
      and at < lines.size
      and (parse_line(lines[at]) fails ParseError { problem: p, offset: o }
        and p == problem
        and o == offset)
  }

  if lines.is_empty() { return none }

  var preferences = List<Entry>()
  for line_index, line in lines {
    more = parse_line(line) catch error {
      fail HeaderError { header, line_index, problem: error.problem, offset: error.offset }
    }

    preferences.append(more)
  }

  preferences
}

pub spec fn is_accept(lines: [Text]) -> Bool {
  every line in lines {
    every entry in grammar.entries_of(line) { is_preference(entry) }
  }
}

pub spec fn is_name_header(lines: [Text], kind: NameKind) -> Bool {
  every line in lines {
    every entry in grammar.entries_of(line) { is_name_preference(entry, kind) }
  }
}

// Whether a header is missing just when it has no lines, and otherwise has their entries in order.
pub spec fn spells_accept(lines: [Text], header: List<Preference>?) -> Bool {
  (header is none) == lines.is_empty()
    and if header is some(list) { spell_preferences(grammar.entries_of_lines(lines), list) }
}

pub spec fn spells_name_header(lines: [Text], header: List<NamePreference>?) -> Bool {
  (header is none) == lines.is_empty()
    and if header is some(list) {
      spell_name_preferences(grammar.entries_of_lines(lines), list)
    }
}

// Lines that are read one by one give their entries in order. Each kind of entry has its own spec
// functions, so it has its own copy of this lemma.
proof fn accept_lines_join(lines: [Text]) {
  require every line in lines { parse_preferences(line) returns _ }

  claim spell_preferences(
    grammar.entries_of_lines(lines),
    lines.flat_map(line => parse_preferences(line)),
  )

  if lines.size > 0 { accept_lines_join(lines[..lines.size - 1]) }
}

proof fn name_lines_join(lines: [Text], kind: NameKind) {
  require every line in lines { parse_name_preferences(line, kind) returns _ }

  claim spell_name_preferences(
    grammar.entries_of_lines(lines),
    lines.flat_map(line => parse_name_preferences(line, kind)),
  )

  if lines.size > 0 { name_lines_join(lines[..lines.size - 1], kind) }
}
