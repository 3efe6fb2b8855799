import mediatypes { ParseError, Problem, parse_preferences }

fn normalized(text: Str) -> List<Text> { parse_preferences(text).map(entry => "{entry}") }

test "a list is read into typed entries, in order" {
  list = parse_preferences(`Text/*;q=0.5, application/*+JSON;v="2", */*;Q=0, image/svg+xml`)
  expect list.map(entry => entry.main_type) == ["text", "application", none, "image"]
  expect list.map(entry => entry.subtype)
    == [:wildcard, :with_suffix("json"), :wildcard, :exactly("svg+xml")]
  expect list.map(entry => entry.weight) == [500, 1000, 0, 1000]
  expect list.map(entry => entry.parameters.size) == [0, 1, 0, 0]
  expect list[1].parameters.get("v") == "2"
}

test "a quoted comma, semicolon or q is only part of a value" {
  expect normalized(`a/b;c="x, d/e;q=0", f/g;h="\",";q=0.5`)
    == [`a/b;c="x, d/e;q=0"`, `f/g;h="\",";q=0.5`]
}

test "q is the weight wherever it stands, and however it's spelled" {
  text = each("a/b;q=0.25;c=d", `a/b;c=d; Q = "0.250"`, "a/b;q=.25;c=d;q=0.25")
  expect normalized(text) == ["a/b;c=d;q=0.25"]
}

test "every form of entry is written just as it was read" {
  range = each("*/*", "a/*", "*/*+c", "a/*+c", "a/b", "a/b+c")
  parameters = each("", ";d=e", `;d="";f=",\""`)
  weight = each("", ";q=0", ";q=0.001", ";q=0.01", ";q=0.999")
  entry = "{range}{parameters}{weight}"
  expect normalized(entry) == [entry]
}

test "empty entries are passed over" {
  expect normalized(" , a/b,,\t,c/d ,") == ["a/b", "c/d"]
  expect normalized(each("", " ", ",")).is_empty()
}

test "what Chrome and Java send is understood" {
  chrome = "text/html,application/xhtml+xml,application/xml;q=0.9,image/avif,image/webp,"
    + "image/apng,*/*;q=0.8,application/signed-exchange;v=b3;q=0.7"
  expect normalized(chrome).join(",") == chrome
  expect normalized("text/html, image/gif, image/jpeg, *; q=.2, */*; q=.2")
    == ["text/html", "image/gif", "image/jpeg", "*/*;q=0.2", "*/*;q=0.2"]
}

test "one malformed entry fails the list, at its place in the whole text" {
  cases: List<(Str, Problem, Int)> = [
    ("text", :expected_type, 0),
    (";q=1", :expected_type, 0),
    ("\n", :expected_type, 0),
    ("a/b c/d", :expected_semicolon, 4),
    ("a/b;q", :expected_parameter, 5),
    ("a/b;q=1.5", :invalid_weight, 6),
    ("a/b;q=-1", :invalid_weight, 6),
    ("a/b;q=0.0001", :invalid_weight, 6),
    ("a/b;q=1;q=0", :conflicting_parameter, 8),
    (`a/b;c="d`, :unclosed_quote, 6),
    ("*/html", :misplaced_wildcard, 0),
    ("te*/*", :misplaced_wildcard, 0),
    ("text/x-*", :misplaced_wildcard, 0),
    ("text/*+", :misplaced_wildcard, 0),
    ("text/*+*", :misplaced_wildcard, 0),
    ("text/*+a+b", :misplaced_wildcard, 0),
  ]

  (entry, problem, offset) = cases[each(0..cases.size)]
  expect parse_preferences(entry) fails ParseError { problem, offset }
  expect parse_preferences("x/y, {entry}, x/z") fails ParseError { problem, offset: offset + 5 }

  // The offset counts bytes, including those of blank entries and of the entry's own indent.
  before = each("", " ,,", `x/y;v="é,\"😀",`) + " \t".repeat(each(0, 1, 200))
  expect parse_preferences(before + entry) fails ParseError {
    problem,
    offset: before.size + offset,
  }
}

// These are the characters that a reader could mistake for the end of a value or an entry.
table Awkward | character: Str | escaped: Str {
  comma       | ","            | ","
  semicolon   | ";"            | ";"
  quote       | `"`            | `\"`
  backslash   | `\`            | `\\`
  space       | " "            | " "
  accent      | "é"            | `\é`
}

test "no quoted value changes the entries around it" (values: List<List<Awkward>>) {
  written = values.map(value => "a/b;v=\"{value.map(part => part.escaped).join("")}\";q=0.5")
  list = parse_preferences(written.join(", "))
  expect list.size == values.size
  for index, entry in list {
    expect entry.parameters.get("v") == values[index].map(part => part.character).join("")
    expect entry.weight == 500
  }

  expect parse_preferences(list.map(entry => "{entry}").join(",")) == list
}
