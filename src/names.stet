// How a language tag and a coding are spelled.

import ./grammar
import ./syntax

const max_part_size = 8

// A tag's parts are joined by hyphens, and only the first can't have digits (RFC 4647, 2.1).
pub fn is_language(text: Str) -> Bool {
  claim result == grammar.is_language(text)
  claim if result { grammar.fits_header(text) } by { grammar.language_fits_header(text) }

  for index, part in text.split('-') {
    if not (1 <= part.size <= max_part_size) { return false }
    if not part.bytes.all(byte => byte.is_letter() or (index > 0 and byte.is_digit())) {
      return false
    }
  }

  true
}

pub fn is_coding(text: Str) -> Bool {
  claim result == grammar.is_coding(text)

  syntax.is_token(text) and not text.has('*')
}
