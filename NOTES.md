# Notes

## Open questions
SPEC.md is a short brief. Where it's silent the package follows RFC 9110, sections 8.3.1 and 12.5.1. These are for the owner to settle:

- **Whose order breaks a tie?** "The caller's order" is read as the order of the offers. The order of the client's entries doesn't rank offers, and nor does how specific they are. So `text/csv, */*` gets the program's favorite, even if text/csv is on offer.
- **Which of two equally specific entries decides?** The earlier one, even if the later one says `q=0`. Letting the lower weight decide would make `text/html, text/html;q=0` a refusal.
- **Is `*/*+json` more specific than `application/*`?** Neither contains the other. The suffix wins, since it names a format. So `application/*;q=0, */*+json` accepts application/ld+json.
- **Does a parameter after `q` narrow the entry?** Yes, as one before it does, so the offer must have it. So `text/html;q=0;ext=1, */*` accepts a plain text/html. The older RFC 7231 took it for an extension, with no part in matching, and would refuse text/html.
- **Should a `charset` be ignored if the offer has none?** It isn't. So a client that sends only `application/json;charset=utf-8` gets nothing from a program that offers a plain application/json.
- **What does an empty list accept?** Nothing. For a request with no Accept header, the caller passes `*/*`.
- **What if one entry is malformed?** The whole list is refused. Skipping the entry could lose a `q=0`, and the client would get the very format that it refused.

## Rules that must always hold
1. I'm never sent a format whose deciding entry has a weight of zero, or that none of my entries match. If any other is on offer, I get one. A zero on an entry that doesn't decide refuses nothing, so `text/*;q=0, text/html` and `text/html, text/html;q=0` both accept text/html.
2. An offer's deciding entry is my most specific one that matches it, or the earliest of those that are equally specific. It gives the offer its weight, and it's the entry that's named.
3. Heavier offers come first, and equal ones stay in the order that the program gave them. No offer is lost or repeated.
4. A weight means exactly the thousandths that I wrote. It's never rounded.
5. A comma inside quotes never splits an entry.
6. No text that a client sends can crash or hang the program.

## Other rules
- These departures from RFC 9110 are accepted, since each has one meaning: a lone `*` for `*/*`, a weight such as `.2`, `0.5000` or `"0.5"`, and blanks around `=`.
- A weight outside 0 to 1, or finer than a thousandth, is refused.
- `q` is the weight wherever it stands.
- Empty entries and empty parameters are passed over.
- A parameter may be repeated with the same value, but not with another.
- A `*` anywhere but in the five forms that README.md lists is refused, as in `*/html` or `text/x-*`.
- A suffix is what follows the last `+`. `application/*+json` doesn't match `application/json`, and `application/json` doesn't match `application/ld+json`.
- An offer can't have a wildcard or a `q`. An offer that's given twice is ranked twice.
- A quoted value may hold any text but ASCII control characters, apart from a tab. Outside quotes only ASCII is allowed.
- Only lists of media types are read, and not those of languages or encodings.
