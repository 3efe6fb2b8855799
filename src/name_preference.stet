part of mediatypes

// One entry of Accept-Language or Accept-Encoding, such as `en-gb;q=0.5`, `gzip` or `*;q=0`.
pub type NamePreference {
  // This is in lower case, and is none for `*`. It's shared because an entry of any length can
  // stand in for a short tag, and a ranking would otherwise copy it for each variant.
  pub readonly name: Frozen<Text>?,
  pub readonly weight: Weight,
}

// The text parses back to the same value. It leaves out `q=1`.
NamePreference is Shown {
  fn text(self) -> Text {
    var text: Text = if @name is some(name) { name.value } else { "*" }
    if @weight != weights.full { text.add(";q={weights.format(@weight)}") }
    text
  }
}

// What a list's entries name, and the problem to report for an entry that names something else.
table NameKind | problem: Problem {
  language     | :expected_language
  coding       | :expected_coding
}

// Reads one line of Accept-Language or Accept-Encoding, as `parse_preferences` reads one of Accept.
fn parse_name_preferences(text: Str, kind: NameKind) -> List<NamePreference> fails ParseError {
  var preferences = List<NamePreference>(), remaining = text
  loop {
    (entry, rest) = entries.cut_first(remaining)
    if not syntax.is_blank(entry) {
      preference = parse_name_preference(entry, kind) catch error {
        fail ParseError { ..error, offset: text.size - remaining.size + error.offset }
      }

      preferences.push(preference)
    }

    remaining = rest else return preferences
  }
}

fn parse_name_preference(text: Str, kind: NameKind) -> NamePreference {
  syntax.Item { offset, main_type: name, subtype, parameters, weight } = syntax.parse_item(
    text
  ) catch error {
    // The shared parser takes any name for the start of a media type.
    fail if error.problem is :expected_type {
      ParseError { ..error, problem: kind.problem }
    } else {
      error
    }
  }

  is_wildcard = name == "*"
  is_name = match kind {
    :language => names.is_language(name)
    :coding => names.is_coding(name)
  }

  if subtype is not none or not (is_wildcard or is_name) {
    fail ParseError { problem: kind.problem, offset }
  }

  if not parameters.is_empty() { fail ParseError { problem: :misplaced_parameter, offset } }
  NamePreference {
    name: if is_wildcard { none } else { Frozen.of(name) },
    weight: weight else weights.full,
  }
}
