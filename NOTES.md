# Notes

## Open questions
None.

## Rules that must always hold
When formats alone are ranked:

1. I'm never sent a format whose deciding entry has a weight of zero, or that none of my entries match. If any other is on offer, I get one. A zero on an entry that doesn't decide refuses nothing, so `text/*;q=0, text/html` and `text/html, text/html;q=0` both accept text/html.
2. An offer's deciding entry is my most specific one that matches it, or the earliest of those that are equally specific. It gives the offer its weight, and it's the entry that's named.
3. Heavier offers come first, and equal ones stay in the order that the program gave them. No offer is lost or repeated.

In every header:

4. A weight means exactly the thousandths that I wrote. It's never rounded.
5. A comma inside quotes never splits an entry.
6. No text that a client sends can crash or hang the program. A huge Accept-Language or Accept-Encoding is as harmless as a huge Accept.

When variants are ranked:

7. I'm never sent a variant whose type, language or coding has a deciding entry of weight zero. If any variant passes all three headers, I get one. A default language doesn't override a zero.
8. Two requests that agree on the headers that Vary names, given the program's default, and that both get a variant, get the same one with the same fallback mark.
9. Each variant appears exactly once in a ranking.
10. If the program names no default language, or I'd already get some variant that has a language, my ranking is just what it is without a default.
11. A fallback is always in the default language, and always passes Accept and Accept-Encoding.
12. Accept-Language and Accept-Encoding change the media type that I get only by refusing every variant of a better one.

For a program that imports the package:

13. It can say `must not panic` and be released, whichever of the package's calls it makes.

## Other rules
Where SPEC.md is silent about media types, the package follows RFC 9110, sections 8.3.1 and 12.5.1.

### Media types
- The order of the offers breaks a tie. The order of the client's entries doesn't rank offers, and nor does how specific they are. So `text/csv, */*` gets the program's favorite, even if text/csv is on offer.
- The earlier of two equally specific entries decides, even if the later one says `q=0`.
- `*/*+json` is more specific than `application/*`. So `application/*;q=0, */*+json` accepts application/ld+json.
- A parameter after `q` narrows the entry, as one before it does. So `text/html;q=0;ext=1, */*` accepts a plain text/html.
- A `charset` isn't ignored when the offer has none. So `application/json;charset=utf-8` gets nothing from a plain application/json.
- An empty list accepts no type. For a request with no Accept header, a caller of `negotiate` passes `*/*`.
- One malformed entry refuses the whole list, since skipping it could lose a `q=0`.
- These departures from RFC 9110 are accepted, since each has one meaning: a lone `*` for `*/*`, a weight such as `.2`, `0.5000` or `"0.5"`, and blanks around `=`.
- A weight outside 0 to 1, or finer than a thousandth, is refused.
- `q` is the weight wherever it stands.
- Empty entries and empty parameters are passed over.
- A parameter may be repeated with the same value, but not with another.
- A `*` anywhere but in the five forms that README.md lists is refused, as in `*/html` or `text/x-*`.
- A suffix is what follows the last `+`. `application/*+json` doesn't match `application/json`, and `application/json` doesn't match `application/ld+json`.
- An offer can't have a wildcard or a `q`. An offer that's given twice is ranked twice.
- A quoted value may hold any text but ASCII control characters, apart from a tab. Outside quotes only ASCII is allowed.

### Variants and their headers
- A variant has a media type, perhaps a language tag, and a coding, which is `identity` unless given.
- A tag is 1 to 8 letters, then any number of parts that are a hyphen and 1 to 8 letters or digits. A coding is a token without `*`. Anything else is refused, even blanks around one.
- Tags and codings ignore case, and are given back in lower case. No name is an alias of another, so `x-gzip` isn't `gzip`.
- A header comes as its lines, whose entries count in order. Each line must be well formed alone. No lines is a missing header, and an empty line is an empty list.
- An entry of Accept-Language or Accept-Encoding is a tag or a coding respectively, or `*`, with no parameter but `q`. Weights, blanks, empty entries and empty parameters are read as in Accept.
- A malformed entry fails the call, even if there are no variants. The error gives the header, line and offset of the first, looking in Accept, then Accept-Language, then Accept-Encoding.
- A language entry matches a tag that equals it, or begins with it and a hyphen. The longest match decides, then the earliest. `*` matches any tag, and is least specific.
- If nothing matches a tag, or only a deciding `*` above zero does, an entry above zero that begins with the tag and a hyphen stands in and decides: the heaviest, then the earliest. That's so even if the `*` is heavier.
- A variant with no language is never refused for that, names no language entry, and ranks below every accepted language of its type.
- The earliest entry that names a coding decides, or else the earliest `*`. If there's neither, the coding is refused, except `identity`, which is accepted below every weight.
- A missing header refuses nothing and names no entry. Without Accept all types are equally heavy, and without Accept-Language all variants are equal in language. Without Accept-Encoding `identity` ranks above the other codings, which are equal.
- Accepted variants are ordered by the type's weight, then the type's place, then the language's weight (a stand-in after a match of equal weight), then the coding's, then the program's order. Weights are never multiplied.
- A type's place is the position of the program's first variant with that media type, whether or not that variant is accepted. Earlier is better. Two types are the same just when Vary counts them as the same.
- Among languages decided by stand-ins of equal weight, the offered tag with more parts ranks first, even if their entries differ. That counts as language, so it comes before coding. Parts don't count between matches.
- Refused variants stay in the program's order. Each gives every header that refused it, with the zero entry or the fact that nothing matched.
- Languages alone, or codings alone, are ranked by the same rules.
- Vary names `Accept` if the variants' media types differ (the order of parameters is no difference), `Accept-Language` if their languages differ (having none counts as one) or any is in the default language that it's given, and `Accept-Encoding` if any isn't `identity`, in that order.

### The default language
- A program may name one default tag when it ranks variants, or languages alone. It steps in when no variant that has a language would otherwise be accepted.
- A variant is in the default language if its tag equals the default, ignoring case, so `en` doesn't cover `en-US`. A default that no variant has changes nothing.
- When the default steps in, Accept-Language no longer refuses a variant in it for matching nothing. That variant is accepted as a fallback if it passes the other two headers, and is otherwise refused by those alone.
- A variant in the default language whose deciding entry is zero, even `*;q=0`, stays refused, with that entry as a reason. `en-GB;q=0` doesn't decide for `en`, so `en` can still be a fallback.
- In language, a fallback ranks above a variant with no language. The type's weight and place still come first.
- Each accepted variant or language says whether it's a fallback. A fallback names no language entry, and names the other headers' entries as usual.
