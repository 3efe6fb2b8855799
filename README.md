# mediatypes
A Stet package for a program that can answer in several formats. It parses media types and weighted preference lists, such as HTTP's Accept header, ranks what the program offers, and names the entry that gave each offer its weight.

Add it with `stet add PATH/TO/THIS/FOLDER web/mediatypes`, and then:

```stet
import web/mediatypes { MediaType }

fn main() {
  // Put your own favorite first, since it wins a tie.
  offers = [MediaType.parse("text/html"), MediaType.parse("application/json")]

  // If the client sent no Accept header, pass "*/*".
  ranking = mediatypes.negotiate("text/*;q=0.5, application/json", offers) catch error {
    Console.print("400 Bad Request: {error}")
    return
  }

  match ranking.best() {
    some(choice) => Console.print("{choice.offer}, because of {choice.preference}")
    none => Console.print("406 Not Acceptable")
  }
}
```

That prints `application/json, because of application/json`. demo/main.stet prints a whole ranking, for the header that's its argument. To build it, run `stet build demo/main.stet -o tmp/demo`.

| Call | What it gives |
|-|-|
| `MediaType.parse(text)` | One format, with its `main_type`, `subtype`, `suffix()`, `parameters` and `parameter(name)`. |
| `parse_preferences(text)` | A list of Preferences. Each has a `main_type` (none for `*`), a `subtype` pattern, `parameters`, a `weight` from 0 to 1000, and `matches(offer)`. |
| `rank(preferences, offers)` | A Ranking. |
| `negotiate(text, offers)` | The same, straight from the text. |
| `ranking.accepted` | The acceptable offers, best first. Each has its `offer`, `offer_index`, `preference` and `preference_index`. |
| `ranking.best()` | The first of those, or none. |
| `ranking.refused` | The other offers. Each has the `preference` that weighted it zero, or none if nothing matched. |

Malformed text fails with a `ParseError`, which has a `problem` and a byte `offset`. A MediaType or a Preference prints as text that parses back to it.

## How an offer gets its weight
- The most specific entry that matches decides. From most to least specific, the forms are `image/svg+xml`, `image/*+xml`, `*/*+xml`, `image/*` and `*/*`. Within a form, more parameters win, and then the earlier entry.
- An offer needs every parameter that the entry has. So `application/json;charset=utf-8` doesn't match a plain `application/json`: put the charset in your offer if you send it.
- Names, and the value of `charset`, ignore case. Other values don't.
- Weights are exact thousandths, and equal weights keep the order of your offers.

There's no limit on a list's size. Parsing takes time in proportion to the text, and ranking compares each offer with each entry.

## What's proved
For any parsed entries and offers:
- Each accepted offer names its most specific matching entry, and that entry's weight is above zero. An offer is refused only if that entry's weight is zero, or no entry matches.
- Each offer appears exactly once in a ranking. Accepted offers are heaviest first, with ties in your order, and `best()` is the first.
- No wildcard brings back a format that the client refused by name. And if the client asked for an offer and never weighted it zero, there is a `best()`.

For any text:
- The function that cuts an entry off a list cuts at the first comma outside quotes, and nowhere else.
- Parsing and `negotiate` always end, and nothing in the package panics, short of running out of memory.

## What's only tested
- Reading an entry's names, wildcards, parameters and weight, finding an offer's suffix, and printing. All 1,001 weights are tried.
- The whole path from text to ranking, including the loop over a list's entries. It's compared with a plain model on generated lists.
- Speed, on inputs of up to 15 MB (test/large.stet).
