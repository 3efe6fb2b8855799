part of mediatypes

// One format, such as `application/ld+json` or `text/html;charset=utf-8`. It has no wildcards.
//
// Names, and the value of `charset`, are in lower case, and values have no quotes or escapes. So
// two spellings of one type are equal.
pub type MediaType {
  pub readonly main_type: Text,
  pub readonly subtype: Text,  // This includes any suffix, as in "ld+json".
  pub readonly parameters: Map<Text, Text>,
}
  // A type may come from a client and be sent back, so it mustn't be able to start a new header.
  claim grammar.fits_header(@main_type) and grammar.fits_header(@subtype)
  claim grammar.parameters_fit_header(@parameters)

// Reads a type that a program offers, or the value of a Content-Type header.
pub fn MediaType.parse(text: Str) -> MediaType fails ParseError {
  claim terminates
  claim succeeds == is_media_type(text)
  claim if succeeds { spells_media_type(text, result) }
  claim if fails ParseError { offset: at, .. } { at <= text.size }

  syntax.Item { offset, main_type, subtype, parameters, weight } = syntax.parse_item(text)
  name = subtype else fail ParseError { problem: :expected_type, offset }

  // Nobody can send "text/*", and an offer's own weight would be ignored without a word.
  if main_type.has('*') or name.has('*') {
    fail ParseError { problem: :misplaced_wildcard, offset }
  }

  if weight is not none { fail ParseError { problem: :misplaced_weight, offset } }
  proof grammar.item_fits_header(text)
  MediaType { main_type, subtype: name, parameters }
}

// Returns what follows the subtype's last plus sign, such as "xml" for `image/svg+xml`.
pub fn MediaType.suffix(self) -> Str? {
  claim match result {
    some(found) => has_suffix(@subtype, found)
    none => every start in 0..=@subtype.size { not has_suffix(@subtype, @subtype.bytes[start..]) }
  }

  suffix = try @subtype.cut_last('+').1
  if suffix.is_empty() { none } else { suffix }
}

// Returns a parameter's value. The name may be in any case.
pub fn MediaType.parameter(self, name: Str) -> Str? { try @parameters.get(name.lower_ascii()) }

// The text is fit for a Content-Type header, and parses back to the same value.
MediaType is Shown {
  fn text(self) -> Text {
    claim grammar.fits_header(result)

    "{@main_type}/{@subtype}{syntax.format_parameters(@parameters)}"
  }
}

pub spec fn is_media_type(text: [u8]) -> Bool {
  grammar.item_of(text) returns item
    and item.subtype is some(subtype)
    and not item.main_type.has('*')
    and not subtype.has('*')
    and grammar.has_weight(item.parameters, none)
}

pub spec fn spells_media_type(text: [u8], media: MediaType) -> Bool {
  grammar.item_of(text) returns item
    and item.main_type == media.main_type.bytes
    and item.subtype == media.subtype.bytes
    and grammar.has_parameters(item.parameters, media.parameters)
}
