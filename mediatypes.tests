fn matches(entry: Str, offer: Str) -> Bool {
  parse_preferences(entry)[0].matches(MediaType.parse(offer))
}

fn deciding_entry(list: Str, offer: Str) -> Size? {
  find_deciding_entry(parse_preferences(list), MediaType.parse(offer))
}

test "a wildcard matches only within its type and its suffix" {
  expect matches(each("*/*", "image/*", "*/*+xml", "image/*+xml", "IMAGE/SVG+XML"), "image/svg+xml")
  expect not matches(each("text/*", "*/*+json", "text/*+xml", "image/*+ml"), "image/svg+xml")
}

test "a suffix isn't a subtype" {
  expect not matches("application/*+json", "application/json")
  expect not matches(each("application/json", "application/ld"), "application/ld+json")
}

test "a suffix is all that follows the last plus sign" {
  expect matches("*/*+x", each("a/b+x", "a/+x", "a/b++x", "a/b+y+x"))
  expect not matches("*/*+x", each("a/x", "a/bx", "a/b+xx", "a/b+x+", "a/b+x+y", "a+/x"))
}

test "an offer needs each of the entry's parameters, and may have more" {
  offer = "text/html;charset=utf-8;v=a"
  expect matches(each("text/html", `text/html;V="a"`, "*/*;v=a;charset=UTF-8"), offer)
  expect not matches(each("text/html;v=A", "text/html;v=a;w=b", `text/*;w=""`), offer)
}

test "the more specific of two entries decides, whatever their order and weights" {
  ladder: List<Str> = [
    "*/*",
    "*/*;a=1;b=2",
    "image/*",
    "image/*;a=1",
    "*/*+xml",
    "image/*+xml",
    "image/*+xml;a=1;b=2",
    "image/svg+xml",
    "image/svg+xml;b=2",
    "image/svg+xml;b=2;a=1",
  ]

  for step, narrow in ladder {
    for broad in ladder[..step] {
      expect deciding_entry("{broad}, {narrow};q=0", "image/svg+xml;a=1;b=2") == 1
      expect deciding_entry("{narrow}, {broad};q=0", "image/svg+xml;a=1;b=2") == 0
    }
  }
}

test "the earlier of two equally specific entries decides" {
  expect deciding_entry("*/*, a/b;q=0.1, a/b;q=0.9, a/b;q=0", "a/b") == 1
  expect deciding_entry("a/b;y=2;q=0, a/b;x=1", "a/b;x=1;y=2") == 0
}

test "no entry decides for an offer that none matches" {
  expect deciding_entry(each("", "a/c, b/*, a/b;x=1"), "a/b") is none
}
