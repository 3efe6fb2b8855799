// What follows from the grammar: the splitter agrees with it, and it lets in no line break.

part of grammar

// A list is split before its entries are read, so two pieces of code follow its quotes. Still, a
// well-formed entry is never split, whatever it quotes, and never hides the comma after it.
pub proof fn entry_stays_whole(entry: [u8], rest: [u8]) {
  require item_of(entry) succeeds

  claim entries_of(entry) == [entry]
  claim entries_of(entry + [','] + rest) == [entry] + entries_of(rest)

  item_is_unsplit(entry)

  // The entry leaves no quote open, so the first cut is at the comma that follows it.
  prove first_end(entry + [','] + rest) == entry.size
}

// The splitter tracks quotes in its own way, and finds the same end for a quoted string.
pub proof fn splitter_finds_the_same_end(text: [u8], at: Int) {
  require 0 < at <= text.size and quoting_after(text[..at]) is :inside
  decreases text.size - at

  claim if rest_of_quoted(text, at) returns rest { closes_at(text, at - 1, rest.end) }

  next = if has_at(text, at, '\\') { at + 2 } else { at + 1 }
  if next <= text.size and not has_at(text, at, '"') { splitter_finds_the_same_end(text, next) }
}

// Whether the splitter gets from one position to another without a cut, and is then outside quotes.
spec fn is_unsplit(text: [u8], from: Int, to: Int) -> Bool {
  0 <= from <= to <= text.size
    and quoting_after(text[..to]) is :outside
    and every at in from..to { not is_separator(text, at) }
}

proof fn plain_run_is_unsplit(text: [u8], from: Int, to: Int) {
  require 0 <= from <= to <= text.size and quoting_after(text[..from]) is :outside
  require every at in from..to { text[at] != '"' and text[at] != ',' }

  claim is_unsplit(text, from, to)

  if to > from { plain_run_is_unsplit(text, from, to - 1) }
}

proof fn value_is_unsplit(text: [u8], at: Int) {
  require value_at(text, at) succeeds and quoting_after(text[..at]) is :outside

  claim is_unsplit(text, at, value_at(text, at).end)

  if text[at] == '"' {
    splitter_finds_the_same_end(text, at + 1)
  } else {
    // A token has no quote or comma.
    plain_run_is_unsplit(text, at, token_end(text, at))
  }
}

proof fn parameter_is_unsplit(text: [u8], at: Int) {
  require parameter_at(text, at) succeeds and quoting_after(text[..at]) is :outside

  claim is_unsplit(text, at, parameter_at(text, at).end)

  spec value_start = blanks_end(text, blanks_end(text, token_end(text, at)) + 1)
  value_is_unsplit(text, value_start)
}

proof fn parameters_are_unsplit(text: [u8], at: Int) {
  require 0 <= at <= text.size and quoting_after(text[..at]) is :outside
  require parameters_from(text, at) succeeds
  decreases text.size - at

  claim is_unsplit(text, at, text.size)

  if at == text.size { return }
  spec start = blanks_end(text, at + 1)
  if start == text.size or has_at(text, start, ';') {
    parameters_are_unsplit(text, start)
  } else {
    spec end = parameter_at(text, start).end
    parameter_is_unsplit(text, start)
    plain_run_is_unsplit(text, end, blanks_end(text, end))
    parameters_are_unsplit(text, blanks_end(text, end))
  }
}

proof fn item_is_unsplit(text: [u8]) {
  require item_of(text) succeeds

  claim is_unsplit(text, 0, text.size)

  spec slash = token_end(text, blanks_end(text, 0))
  spec end = if has_at(text, slash, '/') { token_end(text, slash + 1) } else { slash }
  plain_run_is_unsplit(text, 0, blanks_end(text, end))
  parameters_are_unsplit(text, blanks_end(text, end))
}

// Nothing that's read from a well-formed item could start a new header when it's written out.
pub proof fn item_fits_header(text: [u8]) {
  claim if item_of(text) returns item {
    fits_header(item.main_type)
      and (if item.subtype is some(subtype) { fits_header(subtype) })
      and all_fit_header(item.parameters)
  }

  if item_of(text) succeeds {
    spec slash = token_end(text, blanks_end(text, 0))
    spec end = if has_at(text, slash, '/') { token_end(text, slash + 1) } else { slash }
    written_parameters_fit_header(text, blanks_end(text, end))
  }
}

pub spec fn all_fit_header(written: [Parameter]) -> Bool {
  every each in written { fits_header(each.name) and fits_header(each.value) }
}

proof fn written_parameters_fit_header(text: [u8], at: Int) {
  require parameters_from(text, at) succeeds
  decreases text.size - at

  claim all_fit_header(parameters_from(text, at))

  if at == text.size { return }
  spec start = blanks_end(text, at + 1)
  if start == text.size or has_at(text, start, ';') {
    written_parameters_fit_header(text, start)
  } else {
    parameter_fits_header(text, start)
    written_parameters_fit_header(text, blanks_end(text, parameter_at(text, start).end))
  }
}

proof fn parameter_fits_header(text: [u8], at: Int) {
  require parameter_at(text, at) succeeds

  claim fits_header(parameter_at(text, at).name) and fits_header(parameter_at(text, at).value)

  quoted_fits_header(text, blanks_end(text, blanks_end(text, token_end(text, at)) + 1) + 1)
}

proof fn quoted_fits_header(text: [u8], at: Int) {
  claim if rest_of_quoted(text, at) returns rest { fits_header(rest.bytes) }
}

// Each byte of a tag is a hyphen, or else is in one of its parts.
pub proof fn language_fits_header(text: [u8]) {
  claim if is_language(text) { fits_header(text) }

  parts_fit_header(text)
}

proof fn parts_fit_header(text: [u8]) {
  decreases text.size

  claim if every part in text.parts('-') { fits_header(part) } { fits_header(text) }

  if text.find('-') is some(at) { parts_fit_header(text[at + 1..]) }
}
