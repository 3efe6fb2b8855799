# mediatypes
A Stet package for a program that can answer in several formats. It parses media types and weighted preference lists, such as HTTP's Accept header, ranks what the program offers, and names the entry that gave each offer its weight.

Add it with `stet add PATH/TO/THIS/FOLDER web/mediatypes`, and then:

```stet
import web/mediatypes { MediaType }

fn main() {
  // Put your own favorite first, since it wins a tie.
  offers = [MediaType.parse("text/html"), MediaType.parse("application/json")]

  // If the client sent no Accept header, pass "*/*".
  ranking = mediatypes.negotiate("text/*;q=0.5, application/json", offers) catch error {
    Console.print("400 Bad Request: {error}")
    return
  }

  match ranking.best() {
    some(choice) => Console.print("{choice.offer}, because of {choice.preference}")
    none => Console.print("406 Not Acceptable")
  }
}
```

That prints `application/json, because of application/json`. demo/main.stet prints a whole ranking, for the header that's its argument. To build it, run `stet build demo/main.stet -o tmp/demo`.

| Call | What it gives |
|-|-|
| `MediaType.parse(text)` | One format, with its `main_type`, `subtype`, `suffix()`, `parameters` and `parameter(name)`. |
| `parse_preferences(text)` | A list of Preferences. Each has a `main_type` (none for `*`), a `subtype` pattern, `parameters`, a `weight` from 0 to 1000, and `matches(offer)`. |
| `rank(preferences, offers)` | A Ranking. |
| `negotiate(text, offers)` | The same, straight from the text. |
| `ranking.accepted` | The acceptable offers, best first. Each has its `offer`, `offer_index`, `preference` and `preference_index`. |
| `ranking.best()` | The first of those, or none. |
| `ranking.refused` | The other offers. Each has the `preference` that weighted it zero, or none if nothing matched. |

Malformed text fails with a `ParseError`, which has a `problem` and a byte `offset`. A MediaType or a Preference prints as text that parses back to it.

## How an offer gets its weight
- The most specific entry that matches decides. From most to least specific, the forms are `image/svg+xml`, `image/*+xml`, `*/*+xml`, `image/*` and `*/*`. Within a form, more parameters win, and then the earlier entry.
- An offer needs every parameter that the entry has. So `application/json;charset=utf-8` doesn't match a plain `application/json`: put the charset in your offer if you send it.
- Names, and the value of `charset`, ignore case. Other values don't.
- Weights are exact thousandths, and equal weights keep the order of your offers.

There's no limit on a list's size. Parsing takes time in proportion to the text, and ranking compares each offer with each entry.

## What's proved
Reading, for any text:
- A list gives one preference for each piece that isn't blank, in order. Pieces are cut at the commas outside quotes, and nowhere else. The list is refused if any piece is malformed, and only then.
- A quoted value ends just where the splitter takes it to end. So a well-formed entry is never split, and never hides the comma after it.
- A media type or an entry is accepted just when it's well formed, and then has the names, wildcards and parameters that were written, and no others.
- An entry's weight is exactly the thousandths that its `q` spells, or 1000 if it has none. A `q` is refused just when it isn't a decimal from 0 to 1 in whole thousandths, or differs from another in the same entry.
- An error's offset is never past the end of the text.

Ranking, for any entries and offers:
- Each accepted offer names its deciding entry, which is the earliest of its most specific matches, and that entry's weight is above zero. An offer is refused only if that entry's weight is zero, or no entry matches. A suffix is what follows the subtype's last `+`, unless that's nothing.
- Each offer appears exactly once in a ranking. Accepted offers are heaviest first, with ties in your order, and `best()` is the first.
- If an entry without wildcards matches an offer, and each such entry has a weight of zero, no wildcard brings the offer back. The parameters have to match too, so `text/html;v=1;q=0, */*` accepts a plain text/html.
- If some entry matches an offer, and none that does has a weight of zero, there is a `best()`.

From end to end:
- `negotiate` gives just what `rank` gives for the parsed list, or else the parser's error. So an accepted offer has the weight that's written in its entry, and `*/*` gets your first offer.
- A printed MediaType or Preference has no CR or LF, nor any other ASCII control character but a tab. A quoted value keeps whatever isn't ASCII, including Unicode's line breaks, such as U+2028.
- Parsing and `negotiate` always end, and nothing in the package panics, short of running out of memory.

The proofs stop at their definitions. "Well formed" means the grammar in src/grammar.stet, with the rules for `*` and `q` in `is_preference` and `is_media_type`. That those say what RFC 9110 and NOTES.md say is only tested. The proofs also assume the claims of Stet's std and scan. No rule is left to a check at run time.

## What's only tested
- Which `problem` an error reports, and just where its `offset` points.
- That a printed MediaType or Preference parses back to the same value, with its parameters in order. All 1,001 weights, every form of entry and every ASCII character in a value are tried.
- `MediaType.parameter(name)`.
- Speed, including that parsing takes time in proportion to the text, and that a long offer doesn't slow its comparison with each entry. Inputs of up to 15 MB are tried, each with a time limit (test/large.stet).

The whole path from text to ranking is also compared with a plain model, on generated lists.
