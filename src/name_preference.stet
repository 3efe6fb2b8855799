part of mediatypes

// One entry of Accept-Language or Accept-Encoding, such as `en-gb;q=0.5`, `gzip` or `*;q=0`.
pub type NamePreference {
  // This is in lower case, and is none for `*`. It's shared because an entry of any length can
  // stand in for a short tag, and a ranking would otherwise copy it for each variant.
  pub readonly name: Frozen<Text>?,
  pub readonly weight: Weight,
}
  // This makes any name a longer match than `*`.
  claim if @name is some(name) { not name.value.is_empty() }

  // An entry comes from a client and may be sent back, so it mustn't be able to start a new header.
  claim if @name is some(name) { grammar.fits_header(name.value) }

// The text parses back to the same value. It leaves out `q=1`.
NamePreference is Shown {
  fn text(self) -> Text {
    claim grammar.fits_header(result)

    var text: Text = if @name is some(name) { name.value } else { "*" }
    if @weight != weights.full { text.add(";q={weights.format(@weight)}") }
    text
  }
}

// What a header's entries name, and the problem to report for an entry that names something else.
pub table NameKind | header: Header   | problem: Problem {
  language         | :accept_language | :expected_language
  coding           | :accept_encoding | :expected_coding
}

// Reads one line of Accept-Language or Accept-Encoding, as `parse_preferences` reads one of Accept.
fn parse_name_preferences(text: Str, kind: NameKind) -> List<NamePreference> fails ParseError {
  spec written = grammar.entries_of(text)

  claim terminates
  claim succeeds == every entry in written { is_name_preference(entry, kind) }
  claim if succeeds { spell_name_preferences(written, result) }
  claim if fails ParseError { offset, .. } { offset <= text.size }

  parse_list(text, entry => parse_name_preference(entry, kind))
}

fn parse_name_preference(text: Str, kind: NameKind) -> NamePreference {
  claim succeeds == is_name_preference(text, kind)
  claim if succeeds { spells_name_preference(text, result) }
  claim if fails ParseError { offset: at, .. } { at <= text.size }

  item = syntax.parse_item(text) catch error {
    // The shared parser takes any name for the start of a media type.
    problem = if error.problem is :expected_type { kind.problem } else { error.problem }
    fail ParseError { ..error, problem }
  }

  syntax.Item { offset, main_type: name, subtype, parameters, weight } = take item
  is_wildcard = name == "*"
  is_name = match kind {
    :language => names.is_language(name)
    :coding => names.is_coding(name)
  }

  if subtype is not none or not (is_wildcard or is_name) {
    fail ParseError { problem: kind.problem, offset }
  }

  if not parameters.is_empty() { fail ParseError { problem: :misplaced_parameter, offset } }
  NamePreference {
    name: if is_wildcard { none } else { Frozen.of(name) },
    weight: weight else weights.full,
  }
}

// Whether an entry is well formed, is `*` or the right kind of name, and has no parameter but `q`.
pub spec fn is_name_preference(text: [u8], kind: NameKind) -> Bool {
  opaque

  item = grammar.item_of(text) catch _ { return false }
  is_name = match kind {
    :language => grammar.is_language(item.main_type)
    :coding => grammar.is_coding(item.main_type)
  }

  (is_name or item.main_type == "*")
    and item.subtype is none
    and every parameter in item.parameters { parameter.name == "q" }
}

// Whether there's one preference for each entry, in the same order.
pub spec fn spell_name_preferences(written: [List<u8>], preferences: [NamePreference]) -> Bool {
  preferences.size == written.size and every index, preference in preferences {
    spells_name_preference(written[index], preference)
  }
}

// Whether the name and the weight are what the entry's text says. With no `q`, the weight is 1000.
pub spec fn spells_name_preference(text: [u8], preference: NamePreference) -> Bool {
  opaque

  item = grammar.item_of(text) catch _ { return false }
  has_name = match preference.name {
    none => item.main_type == "*"
    some(name) => item.main_type == name.value.bytes and item.main_type != "*"
  }

  has_weight = grammar.has_weight(item.parameters, preference.weight)
    or (grammar.has_weight(item.parameters, none) and preference.weight == 1000)
  has_name and has_weight
}
