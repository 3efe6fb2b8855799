#!/bin/sh
# Releases a separate program that says `must not panic` and makes each of the package's calls. Add
# any new call to it, since the package's own proofs don't show that a caller can be released.
set -eu

package=$(pwd)
work=$(mktemp -d)
trap 'rm -rf "$work"' EXIT

stet new "$work/caller" tool empty
cd "$work/caller"
stet add "$package" web/mediatypes

cat > src/main.stet <<'END'
import web/mediatypes { Coding, Headers, Language, MediaType, Variant }

must not panic

fn rank_types(text: Str) {
  offer = MediaType.parse(text)
  preferences = mediatypes.parse_preferences(text)
  Console.print("{offer} {offer.suffix() else "-"} {offer.parameter(text) else "-"}")
  for preference in preferences { Console.print("{preference} {preference.matches(offer)}") }
  Console.print("{mediatypes.rank(preferences, [offer]).best() is none}")
  Console.print("{mediatypes.negotiate(text, [offer]).best() is none}")
  Console.print("{mediatypes.negotiate("text/*;q=0.5, application/json", []).accepted.size}")
}

fn rank_names(text: Str, lines: [Text]) {
  languages = lines.map(tag => Language.parse(tag))
  codings = [Coding.parse(text), Coding.identity()]
  if mediatypes.negotiate_languages(lines, languages, Language.parse(text)).best() is some(best) {
    if best.preference is some(entry) { Console.print("{best.offer} {entry}") }
  }

  if mediatypes.negotiate_codings(lines, codings).best() is some(best) {
    Console.print("{best.offer} {best.offer.is_identity()}")
  }
}

fn rank_variants(text: Str, lines: [Text]) {
  variants = lines.map(line => Variant.parse(text, line, line))
  language = Language.parse(text)
  headers = Headers { accept: lines, accept_language: lines, accept_encoding: lines }
  Console.print("{mediatypes.negotiate_variants(headers, variants, language).best() is none}")
  Console.print("{mediatypes.rank_variants(headers.parse(), variants).best() is none}")
  Console.print("{mediatypes.vary(variants)} {mediatypes.vary(variants, language)}")
}

fn main() {
  // The text comes from outside, so that the release can assume nothing about it.
  text = Env.get("TEXT") else return
  lines: List<Text> = text.lines().map(line => Text(line))
  rank_types(text) catch error { Log.line("{error}") }
  rank_names(text, lines) catch error { Log.line("{error}") }
  rank_variants(text, lines) catch error { Log.line("{error}") }
}
END

stet release
