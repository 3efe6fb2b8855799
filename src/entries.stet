// Finds where an entry of a comma-separated list ends.

// Splits a list at its first comma that's outside quotes, and returns the entry before that comma
// and the list after it. If there's no such comma, the entry is the whole text.
pub fn cut_first(list: Str) -> (Str, Str?) {
  // For a caller's release: neither piece is longer than the list, and the rest is shorter.
  claim result.0.size <= list.size and if result.1 is some(rest) { rest.size < list.size }

  claim match result {
    (entry, some(rest)) => {
      list.bytes == entry.bytes + [','] + rest.bytes and is_separator(list, entry.size)
    }
    (entry, none) => entry == list
  }

  claim result.0.size == first_end(list)

  var is_quoted = false, is_escaped = false
  for at, byte in list.bytes {
    invariant is_quoted == (quoting_after(list.bytes[..at]) is not :outside)
    invariant is_escaped == (quoting_after(list.bytes[..at]) is :after_backslash)

    if is_escaped {
      is_escaped = false
    } else if byte == '"' {
      is_quoted = not is_quoted
    } else if is_quoted {
      is_escaped = byte == '\\'
    } else if byte == ',' {
      return (list[..at], list[at + 1..])
    }
  }

  (list, none)
}

// However much text follows an opening quote, the entry doesn't end before the next quote.
pub proof fn quoted_comma_never_splits(list: Str, opening: Size, comma: Size) {
  require opening < comma < list.size
  require list[opening] == '"' and quoting_after(list.bytes[..opening]) is :outside
  require every at in opening + 1..comma { list[at] != '"' }

  claim cut_first(list).0.size != comma

  stays_quoted(list.bytes, opening, comma)
}

proof fn stays_quoted(list: [u8], opening: Int, end: Int) {
  require 0 <= opening < end <= list.size
  require list[opening] == '"' and quoting_after(list[..opening]) is :outside
  require every at in opening + 1..end { list[at] != '"' }

  claim quoting_after(list[..end]) is not :outside

  if end > opening + 1 { stays_quoted(list, opening, end - 1) }
}

pub type Quoting = outside | inside | after_backslash

// RFC 9110's quoted-string, a byte at a time. A backslash escapes only inside quotes.
pub spec fn quoting_after(text: [u8]) -> Quoting {
  last = text.last() else return :outside
  match (quoting_after(text[..text.size - 1]), last) {
    (:outside, '"') => :inside
    (:outside, _) | (:inside, '"') => :outside
    (:inside, '\\') => :after_backslash
    (:inside, _) | (:after_backslash, _) => :inside
  }
}

pub spec fn is_separator(list: [u8], at: Int) -> Bool {
  0 <= at < list.size and list[at] == ',' and quoting_after(list[..at]) is :outside
}

// Where the first piece of a list ends.
pub spec fn first_end(list: [u8]) -> Int {
  claim 0 <= result <= list.size and (result == list.size or is_separator(list, result))
  claim every at in 0..result { not is_separator(list, at) }

  range_list(0, list.size).find_where(at => is_separator(list, at)) else list.size
}

// Whether the splitter, once it has opened a quote at `opening`, first leaves it just before `end`.
pub spec fn closes_at(list: [u8], opening: Int, end: Int) -> Bool {
  0 <= opening < end <= list.size
    and quoting_after(list[..end]) is :outside
    and every at in opening + 1..end { quoting_after(list[..at]) is not :outside }
}
