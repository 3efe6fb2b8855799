// How a language tag and a coding are spelled.

import ./syntax

const max_part_size = 8

// A tag's parts are joined by hyphens, and only the first can't have digits (RFC 4647, section
// 2.1).
pub fn is_language(text: Str) -> Bool {
  var part_size = 0, is_first_part = true
  for byte in text.bytes {
    if byte == '-' {
      if part_size == 0 { return false }
      part_size = 0
      is_first_part = false
    } else {
      is_allowed = byte.is_letter() or (byte.is_digit() and not is_first_part)
      if not is_allowed or part_size == max_part_size { return false }
      part_size += 1
    }
  }

  part_size > 0
}

pub fn is_coding(text: Str) -> Bool { syntax.is_token(text) and not text.has('*') }
