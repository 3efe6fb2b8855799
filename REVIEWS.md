# Reviews

## 2027-01-06, at 56e6b15
No bug was found.

### What was tried
All of it went through a separate project that imports the package.
- 200,000 generated requests, against a parser and ranker written in Python for this review. They had up to 40 variants, many ties, zeros, quoted commas, several lines, a default or none, and damaged text. All four `negotiate` calls and `vary` agreed with it, including 11,343 requests with a fallback. So did the header and line of 14,559 errors, and each offset was in the first malformed entry. Types and Accept entries parsed back from their printed text.
- Headers of 10 to 30 MB: millions of entries, a huge weight, an unclosed run of backslashes, and 200,000 parameters with nearly equal names. Each took about a second or less. 1,000 variants against 100,000 entries in each header took 2.5 s.
- README.md's three examples and the demo, which do what it says. A caller can't build a Language or change a MediaType behind the parser's back.

Not tried: parameter names chosen to collide in Stet's Map, whose hash I found no description of.

### For the owner to decide
The package does as its documents say in each of these, but a user could be hurt. The worst is first.

1. **A cache can show the fallback notice to the wrong readers.** Take a page that's only in `en`, with the default `en`. Accept-Language `fr` gets it with `is_fallback` true, and `en` gets it with `is_fallback` false, but `vary` is empty. If the site adds "This page isn't available in your language", as the ticket suggests, a shared cache may serve that to English readers, or hide it from French ones. The ticket says that Vary is unchanged, and rule 8 only promises the same variant. Should Vary name Accept-Language when a default can step in? Until then, such a site has to add it itself.
2. **A zero beats the default** (the open question in NOTES.md). With pages in `en` and `de` and the default `en`, `fr, en;q=0` and `fr, *;q=0` get nothing. So does `en-GB, *;q=0`, from a reader of English, though plain `fr` gets the English page. The ticket makes no exception for a zero, but rule 7 does.
3. **One sloppy entry costs the reader the page, even with a default.** Accept-Language `en_US`, or `en-US,en;q=0.7999999`, fails the whole call, and README.md's examples answer 400. The ticket asks for this.
4. **A header can take nearly 60 times its size in memory.** `negotiate` on `*,` repeated took 59 MB for 1 MB of text, and 1.2 GB for 20 MB. There's no limit on size, so rule 6 (no client can crash the program) depends on the caller limiting its headers.
5. **The default isn't the choice for a reader who takes any language.** With pages in `de` and then `en`, and the default `en`, no Accept-Language, `*` and `fr, *;q=0.1` all get German, with no fallback mark, while `fr` gets English. The ticket asks for this. A site avoids it by listing its default language first.
6. **`is_fallback` breaks some callers' patterns.** `NameOutcome { offer, offer_index, preference } = outcome` compiled at 799ae01, and now needs `..`. Old calls still work, which is all that the ticket promises.

The owner has already settled these, and they behave as NOTES.md says: `text/html, text/html;q=0` and `text/html;q=0;ext=1, */*` accept text/html, and `application/json;charset=utf-8` refuses a plain application/json.

## 2027-01-06, second review, at 708dd12
No bug was found. This review looked where the one above didn't, and its six points still stand.

### What was tried
All of it went through separate projects that import the package.
- **Known answers, in five builds.** 4,569 requests were built from their answers, by choosing each deciding entry and then adding decoys. They had up to 200,000 variants, heavy ties, padded and escaped weights, and quoted values with commas, emoji, byte order marks and Unicode line breaks. 1,066 had a fallback. The ranking, entries, reasons and Vary were right in development, plain and release builds, and in JavaScript and Wasm. `stet release` passes on the package itself.
- **A real server.** 22 requests over HTTP, with headers like those of Chrome, Java, axios, Prometheus, kubectl and ActivityPub clients, and with missing, empty and repeated lines, got what NOTES.md says. So did 4,400 repeats from 16 callers at once.
- **Shared values.** Variants and a default work as constants. Two million rankings on several threads, sharing one ParsedHeaders, all agreed. Five million calls, whether they passed or failed, showed no leak.
- **The ticket's "same speed".** Against 799ae01, `negotiate` runs the same number of instructions, and the three `negotiate_` calls and `rank_variants` run 0.5% to 1.2% more. Times were within this machine's noise.
- **Colliding parameter names.** Up to 131,072 names that collide in common simple hashes took 0.2 s or less. That isn't an attack on Stet's own hash, which is still untried. One 10 MB name against 1,000 offers took 1.7 s, in proportion to its size.

### For the owner to decide
None of these breaks a written rule, but a user could be hurt. The worst is first, and the numbers go on from the list above.

7. **Naming a default can turn a JSON client's answer into HTML.** The variants are application/json with no language, and then text/html in `en`. With Accept `application/json, text/plain, */*`, which axios sends, and Accept-Language `fr`, the client gets JSON. Name the default `en`, and it gets HTML, though the client named JSON and the program put it first. A client with Accept-Language `en` gets HTML even without a default, and one with no such header gets JSON. The types tie, and any language beats none, as the ticket asks. Should README.md warn a site that serves both at one address?
8. **Naming a language again can lose it.** With pages in `en` and `de`, `en-US, de;q=0.9` gets English, but `en-US, de;q=0.9, en;q=0.8` gets German, since the lighter `en` stops `en-US` from standing in. Should a stand-in decide when it's heavier than the match?
9. **A reader of English can be told that an English page isn't in their language.** With pages in `de` and `en-GB`, and the default `en-GB`, a lone `en-US` gets the English page with `is_fallback` true. With the default `de`, it gets German. A site avoids this by tagging its page `en`.
10. **A stand-in doesn't prefer the nearer tag.** With pages in `zh` and then `zh-Hant`, `zh-Hant-TW` gets `zh`, which is usually in the other script. The two tie, so a site has to list its longer tags first. README.md doesn't say so.
11. **A caller with `must not panic` can't be released.** Take a program with that line, whose main only calls `mediatypes.negotiate(text, [])` and catches the failure. `stet release` refuses it: "`negotiate` may panic", at src/preference.stet:43 and one other place. It refuses a package that calls `negotiate`, `negotiate_languages` or `negotiate_variants` too. README.md says that nothing in the package panics, and I saw no panic: the package's own release proves every guard. So this may be a limit of the toolchain. `negotiate` was refused at 799ae01 too. Running `stet prove deps` first doesn't help, but changing the caller to `must only panic explicitly` does.
12. **A coding in the language's place is taken as a language.** `Variant.parse("text/css", "gzip")` gives an uncompressed variant in the language `gzip`, with no error. If it's listed first, a request with Accept-Encoding `identity` and no Accept-Language gets it, so the site would send compressed bytes unmarked. README.md shows no compressed variant without a language, which needs `none` as the second argument.
