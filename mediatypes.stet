// Parses media types and weighted preference lists, such as an HTTP Accept header, and picks the
// best format that a program can offer. With Accept-Language and Accept-Encoding, it also picks
// among variants that differ in language and compression.

pub module

part src/media_type, src/list, src/preference, src/matching, src/ranking
part src/variant, src/name_preference, src/headers
part src/standing, src/verdict, src/default_language, src/name_ranking
part src/type_places, src/variant_ranking, src/vary
part src/header_rules, src/variant_rules

import ./src/entries
import ./src/grammar
import ./src/names
import ./src/order
import ./src/syntax
import ./src/weights

// The text comes from clients, so none of it may crash the program.
//
// A caller that says this too has to prove each guard again, and can only use a `require` or a
// short claim. So bounds are claimed on lines of their own, under a comment that begins "For a
// caller's release". Keep those even where a longer claim implies them, since `stet prove` won't
// miss them. Only test/caller.sh checks that they're enough.
must not panic

// A weight in exact thousandths, so `q=0.5` is 500. Zero means "not acceptable".
pub type Weight = weights.Weight

// Why a text was refused: its `problem`, and the byte `offset` where that was found.
pub type ParseError = syntax.ParseError
pub type Problem = syntax.Problem
