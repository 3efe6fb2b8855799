// Reads a comma-separated list, whatever kind of entry it has.

part of mediatypes

// Reads each entry that isn't blank, in order, and fails at the first that's malformed. The error's
// offset is then counted from the start of the whole list.
fn parse_list<Entry: Owned>(
  text: Str,
  parse_entry: fn(Str) -> Entry fails ParseError,
) -> List<Entry> fails ParseError {
  spec written = grammar.entries_of(text)

  claim if succeeds {
    result.size == written.size and every index, entry in written {
      is_text(entry) and parse_entry(entry) returns parsed and identical(result[index], parsed)
    }
  }

  claim if fails {
    any entry in written { is_text(entry) and not (parse_entry(entry) succeeds) }
  }

  claim if fails ParseError { offset, .. } { offset <= text.size }

  var preferences = List<Entry>(), remaining = text
  spec var done = List<List<u8>>()
  loop {
    invariant written == done + grammar.entries_of(remaining)
    invariant preferences.size == done.size
    invariant every index, entry in done {
      is_text(entry) and parse_entry(entry) returns parsed and identical(preferences[index], parsed)
    }

    (entry, rest) = entries.cut_first(remaining)
    if not syntax.is_blank(entry) {
      prove done.size < written.size and written[done.size] == entry.bytes
      preference = parse_entry(entry) catch error {
        fail ParseError { ..error, offset: text.size - remaining.size + error.offset }
      }

      preferences.push(preference)
      spec done += [entry.bytes]
    }

    remaining = rest else return preferences
  }
}

// The grammar's entries are bytes, and a claim can only give code the ones that fit in a Str.
spec fn is_text(bytes: [u8]) -> Bool { is_utf8(bytes) and bytes.size <= Size.max_items() }
