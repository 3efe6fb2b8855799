import mediatypes { MediaType, ParseError, Ranking, negotiate }

fn ranking_of(list: Str, offers: [Str]) -> Ranking {
  negotiate(list, offers.map(offer => MediaType.parse(offer)))
}

fn accepted(list: Str, offers: [Str]) -> List<Text> {
  ranking_of(list, offers).accepted.map(choice => "{choice.offer} by {choice.preference}")
}

test "the best offer comes with the entry that decided it" {
  ranking = ranking_of("text/*;q=0.5, application/json", ["text/html", "application/json"])
  best = ranking.best() else panic("both offers are acceptable")
  expect "{best.offer}" == "application/json" and best.offer_index == 1
  expect "{best.preference}" == "application/json" and best.preference.weight == 1000
  expect ranking.accepted.map(choice => choice.preference_index) == [1, 0]
}

// The RFC's table gives 0.7 for text/html;level=3, though only text/* and */* match it.
test "the example in RFC 9110, section 12.5.1" {
  list = "text/*;q=0.3, text/plain;q=0.7, text/plain;format=flowed, "
    + "text/plain;format=fixed;q=0.4, */*;q=0.5"
  offers: List<Str> = [
    "text/plain;format=flowed",
    "text/plain",
    "text/html",
    "image/jpeg",
    "text/plain;format=fixed",
    "text/html;level=3",
  ]

  expect accepted(list, offers) == [
    "text/plain;format=flowed by text/plain;format=flowed",
    "text/plain by text/plain;q=0.7",
    "image/jpeg by */*;q=0.5",
    "text/plain;format=fixed by text/plain;format=fixed;q=0.4",
    "text/html by text/*;q=0.3",
    "text/html;level=3 by text/*;q=0.3",
  ]
}

test "an offer weighted zero isn't chosen, even if there's no other" {
  ranking = ranking_of("*/*, text/html;q=0", ["text/html"])
  expect ranking.best() is none
  expect ranking.refused.map(refusal => refusal.preference.map(entry => "{entry}"))
    == ["text/html;q=0"]
}

test "a specific entry lets an offer past a broad refusal" {
  expect accepted("*/*;q=0, a/c;q=0.001", ["a/b", "a/c"]) == ["a/c by a/c;q=0.001"]
}

test "only the deciding entry's zero refuses an offer" {
  expect accepted(each("text/html, text/html;q=0", "text/*;q=0, text/html"), ["text/html"])
    == ["text/html by text/html"]
  expect accepted(each("text/html;q=0, text/html", "text/*, text/html;q=0"), ["text/html"])
    .is_empty()
}

test "a zero with a parameter refuses only the offers that have it" {
  list = each("text/html;v=1;q=0, */*", "text/html;q=0;v=1, */*")
  expect accepted(list, ["text/html;v=1", "text/html"]) == ["text/html by */*"]
}

test "an offer that no entry matches is refused, and no entry is named" {
  ranking = ranking_of(each("", "image/*"), ["text/html", "text/csv"])
  expect ranking.best() is none
  expect ranking.refused.map(refusal => (refusal.offer_index, refusal.preference is none))
    == [(0, true), (1, true)]
}

test "with no offers there's nothing to choose" {
  ranking = ranking_of("*/*", [])
  expect ranking.best() is none and ranking.refused.is_empty()
}

test "one thousandth outranks the offers' order" {
  expect accepted("a/b;q=0.998, a/c;q=0.999", ["a/b", "a/c"])
    == ["a/c by a/c;q=0.999", "a/b by a/b;q=0.998"]
}

test "a tie follows the offers, and not the entries' order or specificity" {
  list = "a/d;q=0.500, a/c;q=0.5, */*;q=0.50"
  expect ranking_of(list, ["a/b", "a/c", "a/d", "a/b"]).accepted.map(choice => choice.offer_index)
    == [0, 1, 2, 3]
}

test "a malformed list chooses nothing" {
  expect ranking_of("*/*, text/html;q=none", ["text/html"]) fails ParseError {
    problem: :invalid_weight,
    offset: 17,
  }
}
