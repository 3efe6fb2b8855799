// The syntax that a media type shares with an entry of a preference list: a name, and then
// parameters (RFC 9110, section 5.6). This module doesn't know what a wildcard means.

part syntax_proofs

import scan { Scanner }
import ./entries { closes_at, quoting_after }
import ./grammar
import ./weights { Weight }

pub table Problem       | message: LogLine {
  expected_type         | "expected a type and a subtype, as in text/html"
  expected_parameter    | "expected a parameter, as in charset=utf-8"
  expected_semicolon    | "expected a semicolon"
  unclosed_quote        | "a quote is never closed"
  control_character     | "a quoted value has a control character"
  conflicting_parameter | "a parameter is given two different values"
  invalid_weight        | "q must be from 0 to 1, in whole thousandths"
  misplaced_wildcard    | "a wildcard isn't allowed here"
  misplaced_weight      | "only a preference can have a q"
  expected_language     | "expected a language tag, as in en-GB"
  expected_coding       | "expected a coding, as in gzip"
  misplaced_parameter   | "a language or a coding can have no parameter but q"
}

pub data ParseError { problem: Problem, offset: Size }

// The message never repeats the client's text, so it's safe to log or to send back.
ParseError is Shown {
  fn text(self) -> LogLine { "{@problem.message} (at byte {@offset})" }
}

// A name and its parameters. Whatever is case-insensitive is in lower case, and `q` is set apart.
pub data Item {
  offset: Size,
  main_type: Text,
  subtype: Text?,
  parameters: Map<Text, Text> = Map(),
  weight: Weight? = none,
}

const blanks = ascii_set(" \t")

const token_characters =
  ascii_set_where(c => { c.is_letter() or c.is_digit() or "!#$%&'*+-.^_`|~".has(c) })

pub fn is_blank(text: Str) -> Bool {
  claim result == grammar.is_blank(text)

  text.trim_chars(blanks).is_empty()
}

pub fn is_token(text: Str) -> Bool {
  not text.is_empty() and text.bytes.all(byte => token_characters.has(byte))
}

// Reads the whole of `text` as one item, such as `text/html; level="1"; q=0.5`.
pub fn parse_item(text: Str) -> Item {
  spec written = grammar.item_of(text)

  claim succeeds == (written succeeds)
  claim if succeeds {
    result.main_type.bytes == written.main_type
      and result.subtype == written.subtype
      and grammar.has_parameters(written.parameters, result.parameters)
      and grammar.has_weight(written.parameters, result.weight)
  }

  // For a caller's release: each offset is within the text.
  claim if succeeds { result.offset <= text.size }
  claim if fails ParseError { offset: at, .. } { at <= text.size }

  var scanner = scan.new(text)
  scanner.skip_while(blanks)
  offset = scanner.offset()
  main_type = read_token(edit scanner, :expected_type).lower_ascii()
  var item = Item { offset, main_type, subtype: none }
  if scanner.eat("/") {
    item.subtype = read_token(edit scanner, :expected_type).lower_ascii()
  }

  scanner.skip_while(blanks)
  read_parameters(edit scanner, edit item)
  item
}

// Reads all that follows the name, into an item that has only a name.
fn read_parameters(edit scanner: Scanner, edit item: Item) {
  proved require is_in_step(scanner) and item.parameters.is_empty() and item.weight is none

  spec text = old scanner.text.bytes
  spec written = grammar.parameters_from(text, old scanner.offset())

  claim succeeds == (written succeeds and grammar.is_consistent(written))
  claim if succeeds { holds(item, written) and has_same_name(item, old item) }

  // For a caller's release: an error's offset is within the text.
  claim scanner.text.size == old scanner.text.size
  claim if fails ParseError { offset, .. } { offset <= scanner.text.size }

  spec var done = List<grammar.Parameter>()
  while scanner.eat(";") {
    spec rest = grammar.parameters_from(text, scanner.offset())

    invariant is_at(scanner, text, scanner.offset())
    invariant (written succeeds) == (rest succeeds)
    invariant if written succeeds { written == done + rest }
    invariant holds(item, done) and has_same_name(item, old item)

    scanner.skip_while(blanks)

    // RFC 9110 allows an empty parameter, as in "text/html;".
    if scanner.peek_byte() is none | some(';') { continue }
    spec before = item
    spec start = scanner.offset()
    prove if written succeeds and grammar.is_consistent(written) {
      can_add(item, grammar.parameter_at(text, start))
    } by {
      spec new = grammar.parameter_at(text, start)
      consistent_can_be_added(
        item,
        done,
        new,
        grammar.parameters_from(text, grammar.blanks_end(text, new.end)),
      )
    }

    read_parameter(edit scanner, edit item)
    proof holds_one_more(before, done, grammar.parameter_at(text, start), item)
    spec done += [grammar.parameter_at(text, start)]
    scanner.skip_while(blanks)
  }

  if not scanner.is_at_end() { fail error_here(scanner, :expected_semicolon) }
}

// Two values for one name are refused, since other readers disagree about which of them counts.
fn read_parameter(edit scanner: Scanner, edit item: Item) {
  proved require is_in_step(scanner)

  spec text = old scanner.text.bytes
  spec written = grammar.parameter_at(text, old scanner.offset())

  claim scanner.remaining() <= old scanner.remaining()
  claim succeeds == (written succeeds and can_add(old item, written))
  claim if succeeds {
    is_at(scanner, text, written.end) and is_added(old item, written, item)
  }

  // For a caller's release: an error's offset is within the text.
  claim scanner.text.size == old scanner.text.size
  claim if fails ParseError { offset, .. } { offset <= scanner.text.size }

  conflict = error_here(scanner, :conflicting_parameter)
  name = read_token(edit scanner, :expected_parameter).lower_ascii()
  scanner.skip_while(blanks)
  if not scanner.eat("=") { fail error_here(scanner, :expected_parameter) }
  scanner.skip_while(blanks)

  value_offset = scanner.offset()
  var value = read_value(edit scanner)
  if name == "q" {
    weight = weights.parse(value)
      else fail ParseError { problem: :invalid_weight, offset: value_offset }
    if item.weight is some(earlier) and earlier != weight { fail conflict }
    item.weight = weight
  } else {
    if name == "charset" { value = value.lower_ascii() }
    if item.parameters.get(name) is some(earlier) and earlier != value { fail conflict }
    item.parameters[name] = value
  }
}

// Reads a token, or a quoted string without its quotes and escapes.
fn read_value(edit scanner: Scanner) -> Text {
  proved require is_in_step(scanner)

  spec text = old scanner.text.bytes
  spec start = old scanner.offset()
  spec written = grammar.value_at(text, start)

  claim scanner.remaining() <= old scanner.remaining()
  claim succeeds == (written succeeds)
  claim if succeeds {
    result.bytes == written.bytes and is_at(scanner, text, written.end)
  }

  // For a caller's release: an error's offset is within the text.
  claim scanner.text.size == old scanner.text.size
  claim if fails ParseError { offset: at, .. } { at <= scanner.text.size }

  // A quoted value ends just where the splitter takes it to end.
  claim if succeeds and text[start] == '"' and quoting_after(text[..start]) is :outside {
    closes_at(text, start, scanner.offset())
  } by {
    grammar.splitter_finds_the_same_end(text, start + 1)
  }

  unclosed = error_here(scanner, :unclosed_quote)
  if not scanner.eat("\"") { return read_token(edit scanner, :expected_parameter) }

  var value = ""
  while not scanner.eat("\"") {
    invariant is_at(scanner, text, scanner.offset())
    invariant (written succeeds) == (grammar.rest_of_quoted(text, scanner.offset()) succeeds)
    invariant if grammar.rest_of_quoted(text, scanner.offset()) returns rest {
      written.bytes == value.bytes + rest.bytes and written.end == rest.end
    }

    _ = scanner.eat("\\")
    offset = scanner.offset()
    character = scanner.next() else fail unclosed

    // A line break in a value would start a new header when the type is written out.
    if is_control(character) { fail ParseError { problem: :control_character, offset } }
    value.push_char(character)
  }

  value
}

fn read_token(edit scanner: Scanner, if_missing: Problem) -> Str {
  proved require is_in_step(scanner)

  spec text = old scanner.text.bytes
  spec start = old scanner.offset()

  claim succeeds == (grammar.token_end(text, start) succeeds)
  claim if succeeds {
    is_at(scanner, text, grammar.token_end(text, start))
      and result.bytes == text[start..scanner.offset()]
  }

  // For a caller's release: an error's offset is within the text.
  claim scanner.text.size == old scanner.text.size
  claim if fails ParseError { offset, .. } { offset <= scanner.text.size }

  token = scanner.eat_while(token_characters)
  if token.is_empty() { fail error_here(scanner, if_missing) }
  token
}

fn is_control(character: Char) -> Bool {
  (character < ' ' and character != '\t') or Int(character) == 0x7f
}

fn error_here(scanner: Scanner, problem: Problem) -> ParseError {
  // For a caller's release: an error's offset is within the text.
  claim result.offset <= scanner.text.size

  ParseError { problem, offset: scanner.offset() }
}

// Writes each parameter as `;name=value`, with quotes only where they're needed.
pub fn format_parameters(parameters: Map<Text, Text>) -> Text {
  claim if grammar.parameters_fit_header(parameters) { grammar.fits_header(result) }

  var text = ""
  for name, value in parameters { text.add(";{name}={format_value(value)}") }
  text
}

fn format_value(value: Str) -> Text {
  claim if grammar.fits_header(value) { grammar.fits_header(result) }

  if is_token(value) { return value }
  escaped = value.replace(`\`, `\\`).replace(`"`, `\"`)
  "\"{escaped}\""
}
