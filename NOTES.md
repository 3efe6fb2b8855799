# Notes

## Open questions
None.

## Rules that must always hold
"I" am the client. An offer is a media type, a language, a coding or a variant. README.md explains the other terms, and proved.stet refers to these rules by number.

In reading a header:

1. A weight means exactly the thousandths that I wrote. It's never rounded.
2. A comma inside quotes never splits an entry.
3. No text that I send, in any of the three headers, can crash or hang the program.

In every ranking:

4. I'm never sent an offer that has a deciding entry of weight zero, even in the default language, or a media type that no entry of my list matches. A zero on an entry that doesn't decide refuses nothing. If any offer passes my headers, I get one.
5. A media type's deciding entry is my most specific one that matches it, or the earliest of those that are equally specific. It gives the type its weight, and it's the entry that's named.
6. Each offer appears exactly once. Better offers come first, which for media types alone means heavier ones, and equal ones stay in the order that the program gave them.

In a ranking of variants:

7. Accept-Language and Accept-Encoding change the media type that I get only by refusing every variant of a better one.
8. If I'd already get some variant that has a language, my ranking is just what it is without a default language.
9. A fallback is always in the default language, and always passes Accept and Accept-Encoding.
10. Two requests that agree on the headers that Vary names, given the program's default, and that both get a variant, get the same one with the same fallback mark.

For a program that imports the package:

11. It can say `must not panic` and be released, whichever of the package's calls it makes.

## Other rules
Where SPEC.md is silent about media types, the package follows RFC 9110, sections 8.3.1 and 12.5.1.

### Reading text
- These departures from RFC 9110 are accepted, since each has one meaning: a lone `*` for `*/*`, a weight such as `.2`, `0.5000` or `"0.5"`, and blanks around `=`.
- A weight outside 0 to 1, or finer than a thousandth, is refused.
- `q` is the weight wherever it stands, and a parameter after it narrows the entry as one before it does. So `text/html;q=0;ext=1, */*` accepts a plain text/html.
- Empty entries and empty parameters are passed over.
- A parameter may be repeated with the same value, but not with another.
- A quoted value may hold any text but ASCII control characters, apart from a tab. Outside quotes only ASCII is allowed.
- A `*` anywhere but in the five forms that README.md lists is refused, as in `*/html` or `text/x-*`. An offered type can't have a wildcard or a `q`.
- A tag is 1 to 8 letters, then any number of parts that are a hyphen and 1 to 8 letters or digits. A coding is a token without `*`. Anything else is refused, even blanks around one.
- An entry of Accept-Language or Accept-Encoding is a tag or a coding respectively, or `*`, with no parameter but `q`. Weights, blanks, empty entries and empty parameters are read as in Accept.
- The entries of a header's lines count in order, and each line must be well formed alone.
- A malformed entry fails the call even if there are no offers. The error is about the first, looking in Accept, then Accept-Language, then Accept-Encoding.

### Matching and ranking
- An empty list matches nothing.
- An offer that's given twice is ranked twice.
- A suffix is what follows the last `+`, unless that's nothing. `application/*+json` doesn't match `application/json`, and `application/json` doesn't match `application/ld+json`.
- No tag or coding is an alias of another, so `x-gzip` isn't `gzip`.
- The order of the client's entries doesn't rank offers, and nor does how specific they are. So `text/csv, */*` gets the program's favorite, even if text/csv is on offer.
- A language entry matches a tag that equals it, or begins with it and a hyphen. The longest match decides, then the earliest. `*` matches any tag, and is least specific.
- If several entries could stand in for a tag, the heaviest does, and then the earliest. It replaces a deciding `*` even if that's heavier, but never one of weight zero.
- An entry of weight zero doesn't stand in. So `en-GB;q=0` doesn't decide for `en`, which can still be a fallback.
- A tag's parts count between stand-ins of equal weight, even if their entries differ, and before the coding does. They don't count between matches.
- A variant with no language ranks below every accepted language of its type.
- The earliest entry that names a coding decides, or else the earliest `*`. If there's neither, the coding is refused, except `identity`, which is accepted below every weight.
- Without Accept all types are equally heavy, and without Accept-Language all variants are equal in language, even those that have none. Without Accept-Encoding `identity` ranks above the other codings, which are equal.
- A missing header names no entry, and a variant with no language names no language entry.
- The order of a type's parameters makes no difference to its place or to Vary.
- For Vary, having no language counts as a language. Vary's names are always in the order Accept, Accept-Language, Accept-Encoding.
- When the default steps in, a variant in it that matches nothing in Accept-Language, and that another header refuses, doesn't give Accept-Language as a reason.
