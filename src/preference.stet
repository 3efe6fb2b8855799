part of mediatypes

// One entry of a preference list, such as `text/*;q=0.5`. Its text is normalized as a MediaType's.
pub type Preference {
  pub readonly main_type: Text?,  // This is none for the wildcard in `*/*` or `*/*+json`.
  pub readonly subtype: SubtypePattern,
  pub readonly parameters: Map<Text, Text>,  // These don't include `q`.
  pub readonly weight: Weight,
}
  // This lets `matches` compare the end of a subtype, without searching it for its last plus sign.
  claim if @subtype is :with_suffix(suffix) { not suffix.is_empty() and not suffix.has('+') }

  // An entry comes from a client and may be sent back, so it mustn't be able to start a new header.
  claim if @main_type is some(name) { grammar.fits_header(name) }
  claim if @subtype is :with_suffix(name) | :exactly(name) { grammar.fits_header(name) }
  claim grammar.parameters_fit_header(@parameters)

// What follows the slash: `*`, `*+json` or `html`.
pub type SubtypePattern = wildcard | with_suffix(Text) | exactly(Text)

// Reads a list such as `text/*;q=0.5, application/json`, and keeps its order. An entry without a
// `q` has the full weight, and an empty one is passed over, as RFC 9110 asks.
//
// One malformed entry fails the whole list, since it may have been the one that said `q=0`.
pub fn parse_preferences(text: Str) -> List<Preference> fails ParseError {
  spec written = grammar.entries_of(text)

  claim terminates
  claim succeeds == every entry in written { is_preference(entry) }
  claim if succeeds { spell_preferences(written, result) }
  claim if fails ParseError { offset, .. } { offset <= text.size }

  parse_list(text, entry => parse_preference(entry))
}

fn parse_preference(text: Str) -> Preference {
  claim succeeds == is_preference(text)
  claim if succeeds { spells_preference(text, result) }
  claim if fails ParseError { offset: at, .. } { at <= text.size }

  syntax.Item { offset, main_type, subtype, parameters, weight } = syntax.parse_item(text)
  misplaced_wildcard = ParseError { problem: :misplaced_wildcard, offset }

  // Java's HttpURLConnection has long sent a lone "*" for "*/*".
  pattern = match subtype {
    some(name) => parse_subtype_pattern(name) else fail misplaced_wildcard
    none if main_type == "*" => :wildcard
    none => fail ParseError { problem: :expected_type, offset }
  }

  is_any_type = main_type == "*" and pattern is not :exactly(_)
  if main_type.has('*') and not is_any_type { fail misplaced_wildcard }

  proof grammar.item_fits_header(text)
  Preference {
    main_type: if is_any_type { none } else { main_type },
    subtype: pattern,
    parameters,
    weight: weight else weights.full,
  }
}

// Returns none for a pattern such as "x-*". Taken as a name it would match no offer, so a refusal
// that was written that way would be ignored.
fn parse_subtype_pattern(name: Str) -> SubtypePattern? {
  if not name.has('*') { return :exactly(name) }
  if name == "*" { return :wildcard }

  suffix = try name.strip_prefix("*+")
  if suffix.is_empty() or suffix.has('*') or suffix.has('+') { none } else { :with_suffix(suffix) }
}

// The text parses back to the same value. It leaves out `q=1`.
Preference is Shown {
  fn text(self) -> Text {
    claim grammar.fits_header(result)

    subtype: Text = match @subtype {
      :wildcard => "*"
      :with_suffix(suffix) => "*+{suffix}"
      :exactly(name) => name
    }

    var text = "{@main_type else "*"}/{subtype}{syntax.format_parameters(@parameters)}"
    if @weight != weights.full { text.add(";q={weights.format(@weight)}") }
    text
  }
}

// Whether an entry is well formed, and has a `*` only in the forms that README.md lists, or alone.
pub spec fn is_preference(text: [u8]) -> Bool {
  opaque

  item = grammar.item_of(text) catch _ { return false }
  subtype = item.subtype else return item.main_type == "*"
  is_pattern = subtype == "*" or is_suffix_pattern(subtype)
  if item.main_type.has('*') {
    item.main_type == "*" and is_pattern
  } else {
    is_pattern or not subtype.has('*')
  }
}

pub spec fn is_suffix_pattern(subtype: [u8]) -> Bool {
  subtype.size > 2
    and subtype[..2] == "*+"
    and not subtype[2..].has('*')
    and not subtype[2..].has('+')
}

// Whether there's one preference for each entry, in the same order.
pub spec fn spell_preferences(written: [List<u8>], preferences: [Preference]) -> Bool {
  preferences.size == written.size
    and every index, preference in preferences { spells_preference(written[index], preference) }
}

// Whether each part of a preference is what the entry's text says. With no `q`, the weight is 1000.
pub spec fn spells_preference(text: [u8], preference: Preference) -> Bool {
  opaque

  item = grammar.item_of(text) catch _ { return false }
  has_main_type = match preference.main_type {
    none => item.main_type == "*"
    some(name) => item.main_type == name.bytes and not name.bytes.has('*')
  }

  has_subtype = match preference.subtype {
    :wildcard => item.subtype is none or item.subtype == "*".bytes
    :with_suffix(suffix) => item.subtype == "*+".bytes + suffix.bytes
    :exactly(name) => item.subtype == name.bytes and not name.bytes.has('*')
  }

  has_weight = grammar.has_weight(item.parameters, preference.weight)
    or (grammar.has_weight(item.parameters, none) and preference.weight == 1000)
  has_main_type
    and has_subtype
    and has_weight
    and grammar.has_parameters(item.parameters, preference.parameters)
}
