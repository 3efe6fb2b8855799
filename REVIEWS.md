# Reviews

## 2027-01-06, at 56e6b15
No bug was found.

### What was tried
All of it went through a separate project that imports the package.
- 200,000 generated requests, against a parser and ranker written in Python for this review. They had up to 40 variants, many ties, zeros, quoted commas, several lines, a default or none, and damaged text. All four `negotiate` calls and `vary` agreed with it, including 11,343 requests with a fallback. So did the header and line of 14,559 errors, and each offset was in the first malformed entry. Types and Accept entries parsed back from their printed text.
- Headers of 10 to 30 MB: millions of entries, a huge weight, an unclosed run of backslashes, and 200,000 parameters with nearly equal names. Each took about a second or less. 1,000 variants against 100,000 entries in each header took 2.5 s.
- README.md's three examples and the demo, which do what it says. A caller can't build a Language or change a MediaType behind the parser's back.

Not tried: parameter names chosen to collide in Stet's Map, whose hash I found no description of.

### For the owner to decide
The package does as its documents say in each of these, but a user could be hurt. The worst is first.

1. **A cache can show the fallback notice to the wrong readers.** Take a page that's only in `en`, with the default `en`. Accept-Language `fr` gets it with `is_fallback` true, and `en` gets it with `is_fallback` false, but `vary` is empty. If the site adds "This page isn't available in your language", as the ticket suggests, a shared cache may serve that to English readers, or hide it from French ones. The ticket says that Vary is unchanged, and rule 8 only promises the same variant. Should Vary name Accept-Language when a default can step in? Until then, such a site has to add it itself.
2. **A zero beats the default** (the open question in NOTES.md). With pages in `en` and `de` and the default `en`, `fr, en;q=0` and `fr, *;q=0` get nothing. So does `en-GB, *;q=0`, from a reader of English, though plain `fr` gets the English page. The ticket makes no exception for a zero, but rule 7 does.
3. **One sloppy entry costs the reader the page, even with a default.** Accept-Language `en_US`, or `en-US,en;q=0.7999999`, fails the whole call, and README.md's examples answer 400. The ticket asks for this.
4. **A header can take nearly 60 times its size in memory.** `negotiate` on `*,` repeated took 59 MB for 1 MB of text, and 1.2 GB for 20 MB. There's no limit on size, so rule 6 (no client can crash the program) depends on the caller limiting its headers.
5. **The default isn't the choice for a reader who takes any language.** With pages in `de` and then `en`, and the default `en`, no Accept-Language, `*` and `fr, *;q=0.1` all get German, with no fallback mark, while `fr` gets English. The ticket asks for this. A site avoids it by listing its default language first.
6. **`is_fallback` breaks some callers' patterns.** `NameOutcome { offer, offer_index, preference } = outcome` compiled at 799ae01, and now needs `..`. Old calls still work, which is all that the ticket promises.

The owner has already settled these, and they behave as NOTES.md says: `text/html, text/html;q=0` and `text/html;q=0;ext=1, */*` accept text/html, and `application/json;charset=utf-8` refuses a plain application/json.
