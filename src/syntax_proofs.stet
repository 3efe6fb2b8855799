// The terms and lemmas that tie the parser's state to the grammar.

part of syntax

// A Scanner's own type doesn't say that `rest` is the end of `text`.
spec fn is_in_step(scanner: Scanner) -> Bool {
  scanner.rest.bytes == scanner.text.bytes[scanner.offset()..]
}

spec fn is_at(scanner: Scanner, text: [u8], at: Int) -> Bool {
  scanner.text.bytes == text and scanner.offset() == at and is_in_step(scanner)
}

spec fn has_same_name(a: Item, b: Item) -> Bool {
  a.offset == b.offset and a.main_type == b.main_type and a.subtype == b.subtype
}

// Whether an item has just what these parameters say.
spec fn holds(item: Item, written: [grammar.Parameter]) -> Bool {
  opaque

  grammar.is_consistent(written)
    and grammar.has_parameters(written, item.parameters)
    and grammar.has_weight(written, item.weight)
}

spec fn can_add(item: Item, new: grammar.Parameter) -> Bool {
  if new.name == "q" {
    weights.spelled_by(new.value) is some(weight) and (item.weight is none or item.weight == weight)
  } else {
    if grammar.look_up(item.parameters, new.name) is some(earlier) { earlier == new.value }
  }
}

spec fn is_added(before: Item, new: grammar.Parameter, after: Item) -> Bool {
  has_same_name(before, after)
    and if new.name == "q" {
      after.weight == weights.spelled_by(new.value)
        and identical(after.parameters, before.parameters)
    } else {
      after.weight == before.weight
        and grammar.look_up(after.parameters, new.name) == new.value
        and every other: Text {
          other.bytes == new.name or after.parameters.get(other) == before.parameters.get(other)
        }
    }
}

proof fn consistent_can_be_added(
  item: Item,
  done: [grammar.Parameter],
  new: grammar.Parameter,
  rest: [grammar.Parameter],
) {
  require holds(item, done) and grammar.is_consistent(done + [new] + rest)

  claim can_add(item, new)

  spec all = done + [new] + rest
  prove all[done.size] == new and grammar.agree(new, new)
  prove every at, earlier in done {
    all[at] == earlier and if earlier.name == new.name { grammar.agree(earlier, new) }
  }
}

proof fn holds_one_more(
  before: Item,
  done: [grammar.Parameter],
  new: grammar.Parameter,
  after: Item,
) {
  require holds(before, done) and can_add(before, new) and is_added(before, new, after)

  claim holds(after, done + [new])
}
