// The laws that a client can rely on, by subject. Each is proved from the claims in src/, and most
// say what harm can't happen, without repeating how the package decides. This file is only here for
// its proofs, and the package's users can't import it.
//
// These are the rules in NOTES.md, and what proves each. A name in backticks is a function in src/,
// whose own claims give the exact rule. The others are laws below.
//
//  1. Exact weights: `weights.parse`, `parse_preferences`, `Headers.parse` and
//     the_weight_is_what_was_written.
//  2. Quoted commas: `entries.cut_first`, `entries.quoted_comma_never_splits`, `Headers.parse` and
//     an_entry_is_never_split.
//  3. No crash or hang: `must not panic` in mediatypes.stet, and `claim terminates` on the parsers
//     and the `negotiate` calls. How long they take is only tested, by test/large.stet.
//  4. A zero is never sent: only_what_was_asked_for, a_zero_is_never_sent and the three laws that
//     end in stays_refused. An offer that passes gets an answer: a_wanted_offer_gets_an_answer and
//     a_passing_variant_gets_an_answer.
//  5. The deciding entry: `find_deciding_entry`, `rank` and `rank_variants`.
//  6. Each offer once, in order: `rank`, `rank_variants`, `negotiate_languages`,
//     `negotiate_codings`, nothing_beats_the_best and a_passing_variant_gets_an_answer.
//  7. The media type comes first: only_refusals_lose_a_better_type.
//  8. The default stays out: a_served_reader_is_left_alone.
//  9. What a fallback is: a_fallback_is_fit_to_send.
// 10. Vary: vary_names_enough.
// 11. A caller can be released: this is only tested, by test/caller.sh.

import ./mediatypes {
  // Types
  Headers, Language, MediaType, NamePreference, ParsedHeaders, Preference, Variant,

  // Calls
  negotiate, negotiate_languages, negotiate_variants, parse_preferences, rank, rank_variants, vary,

  // Spec functions
  active_default_for, can_stand_in, continues, covers, covers_tag, decides, is_longest_match,
  is_preference, is_sendable, longest_match, part_count, passes, passes_coding, passes_type,
  place_of, spells_preference, standing_of, type_entry, type_standing, vary_naming,
}
import ./src/grammar
import ./src/order
import ./src/weights

// ---- Reading a list (rules 1 and 2) ----

// An accepted offer has just the weight that's written in the entry that it names, so that entry
// doesn't say `q=0` in any spelling.
pub proof fn the_weight_is_what_was_written(list: Str, offers: [MediaType], place: Size) {
  require negotiate(list, offers) returns ranking and place < ranking.accepted.size

  spec choice = negotiate(list, offers).accepted[place]
  spec entry = grammar.entries_of(list)[choice.preference_index]

  claim every parameter in grammar.item_of(entry).parameters {
    if parameter.name == "q" {
      weights.spells(parameter.value, choice.preference.weight)
        and not weights.spells(parameter.value, 0)
    }
  }
}

// Putting a good entry in front of a good list adds that one preference, whatever the entry quotes.
pub proof fn an_entry_is_never_split(entry: Str, rest: Str, list: Str) {
  require is_preference(entry) and list.bytes == entry.bytes + [','] + rest.bytes

  claim if parse_preferences(rest) returns others {
    parse_preferences(list).size == others.size + 1
      and spells_preference(entry, parse_preferences(list)[0])
  }

  grammar.entry_stays_whole(entry, rest)
}

// ---- Ranking media types (rules 4 and 6) ----

// The chosen format is one of the offers, and the client asked for it with a weight above zero.
pub proof fn only_what_was_asked_for(preferences: [Preference], offers: [MediaType]) {
  claim if rank(preferences, offers).best() is some(choice) {
    (any offer in offers { identical(offer, choice.offer) })
      and any entry in preferences { entry.weight > 0 and covers(entry, choice.offer) }
  }
}

// No wildcard, however heavy, brings back a format that the client refused by name.
pub proof fn refused_by_name_stays_refused(
  preferences: [Preference],
  offers: [MediaType],
  unwanted: MediaType,
) {
  require any entry in preferences { names(entry, unwanted) }
  require every entry in preferences {
    if names(entry, unwanted) { entry.weight == 0 }
  }

  claim every choice in rank(preferences, offers).accepted { not identical(choice.offer, unwanted) }
}

// A client isn't turned away while there's an offer that it asked for and never weighted zero.
pub proof fn a_wanted_offer_gets_an_answer(
  preferences: [Preference],
  offers: [MediaType],
  wanted: Size,
) {
  require wanted < offers.size
  require any entry in preferences { covers(entry, offers[wanted]) }
  require every entry in preferences {
    if covers(entry, offers[wanted]) { entry.weight > 0 }
  }

  claim rank(preferences, offers).best() is not none

  is_listed(preferences, offers, wanted)
}

// If an offer's deciding entry accepts it, then the best is heavier, or as heavy and no later.
pub proof fn nothing_beats_the_best(
  preferences: [Preference],
  offers: [MediaType],
  rival: Size,
  entry: Size,
) {
  require rival < offers.size and decides(preferences, entry, offers[rival])
  require preferences[entry].weight > 0

  claim rank(preferences, offers).best() is some(best)
    and best.preference.weight >= preferences[entry].weight
    and if best.preference.weight == preferences[entry].weight { best.offer_index <= rival }

  is_listed(preferences, offers, rival)
}

// A client whose whole list is `*/*` is never turned away, and gets the program's favorite.
pub proof fn anything_gets_the_first_offer(offers: [MediaType]) {
  require offers.size > 0

  claim negotiate("*/*", offers).best() is some(choice) and choice.offer_index == 0

  grammar.entry_stays_whole("*/*", [])
  spec preferences = parse_preferences("*/*")
  prove preferences.size == 1 and spells_preference("*/*", preferences[0])
  nothing_beats_the_best(preferences, offers, 0, 0)
}

// ---- Refusing variants (rule 4) ----

// The variant that's sent is one of the program's, and none of its deciding entries says `q=0`.
pub proof fn a_zero_is_never_sent(
  headers: Headers,
  variants: [Variant],
  default_language: Language?,
) {
  claim if negotiate_variants(headers, variants, default_language) returns ranking
      and ranking.best() is some(choice) {
    (any variant in variants { identical(variant, choice.variant) })
      and choice.type_preference?.weight != 0
      and choice.language_preference?.weight != 0
      and choice.coding_preference?.weight != 0
  }
}

// No star, stand-in or default brings back a language that the client refused by its whole tag.
pub proof fn a_refused_language_stays_refused(
  headers: ParsedHeaders,
  variants: [Variant],
  default_language: Language?,
  tag: Text,
) {
  require headers.accept_language is some(list) and is_refused_by_name(list, tag)

  claim every choice in rank_variants(headers, variants, default_language).accepted {
    choice.variant.language?.tag != tag
  }

  // The earliest entry with the whole tag decides, so the tag doesn't count as unmatched.
  if headers.accept_language is some(list)
      and list.find_where(entry => entry.name?.value == tag) is some(earliest) {
    prove is_longest_match(list, earliest, tag)
    prove longest_match(list, tag) == earliest
  }
}

// Nor does a star bring back a coding that was refused by name, even if that's `identity`.
pub proof fn a_refused_coding_stays_refused(
  headers: ParsedHeaders,
  variants: [Variant],
  default_language: Language?,
  name: Text,
) {
  require headers.accept_encoding is some(list) and is_refused_by_name(list, name)

  claim every choice in rank_variants(headers, variants, default_language).accepted {
    choice.variant.coding.name != name
  }
}

// A request with none of the three headers is refused nothing.
pub proof fn missing_headers_refuse_nothing(variants: [Variant], default_language: Language?) {
  claim negotiate_variants(Headers {}, variants, default_language).refused.is_empty()
}

// ---- Ordering variants and languages (rules 4, 6 and 7) ----

// If a variant passes all three headers, or can be a fallback, the client gets one that's better,
// or as good and no later.
pub proof fn a_passing_variant_gets_an_answer(
  headers: ParsedHeaders,
  variants: [Variant],
  default_language: Language?,
  rival: Size,
) {
  spec active_default = active_default_for(headers, variants, default_language)

  require rival < variants.size and is_sendable(headers, variants[rival], active_default)

  spec standing = standing_of(headers, variants, variants[rival], active_default)

  claim rank_variants(headers, variants, default_language).best() is some(best)
    and standing_of(headers, variants, best.variant, active_default) >= standing
    and if standing_of(headers, variants, best.variant, active_default) == standing {
      best.variant_index <= rival
    }

  variant_is_listed(headers, variants, default_language, rival)
}

// Accept-Language and Accept-Encoding change the media type that's sent only by refusing every
// variant of a better one. That's a type that's heavier, or as heavy and listed earlier.
pub proof fn only_refusals_lose_a_better_type(
  headers: ParsedHeaders,
  variants: [Variant],
  default_language: Language?,
  rival: Size,
) {
  spec accepted = rank_variants(headers, variants, default_language).accepted

  require rival < variants.size and not accepted.is_empty()

  spec sent = accepted[0].variant.media_type
  spec better = variants[rival].media_type

  require type_standing(headers.accept, better) >= type_standing(headers.accept, sent)
  require type_standing(headers.accept, better) > type_standing(headers.accept, sent)
    or every index in 0..=rival { variants[index].media_type != sent }

  claim every choice in accepted { choice.variant.media_type != better }

  prove place_of(variants, better) <= rival
  prove every choice in accepted {
    (
      type_standing(headers.accept, choice.variant.media_type),
      -place_of(variants, choice.variant.media_type),
    ) <= (type_standing(headers.accept, sent), -place_of(variants, sent))
  }

  prove every choice in accepted {
    if choice.variant.media_type == better {
      type_standing(headers.accept, choice.variant.media_type)
          == type_standing(headers.accept, better)
        and place_of(variants, choice.variant.media_type) <= rival
    }
  } by {
    equal_types_are_alike(headers.accept, choice.variant.media_type, better)
  }
}

// If one entry stands in for two tags, as `zh-Hant-TW` does for `zh` and `zh-Hant`, the reader is
// offered the one that's nearer to it first.
pub proof fn the_nearer_tag_comes_first(
  lines: [Text],
  offers: [Language],
  default_language: Language?,
  entry: NamePreference,
  near: Size,
  far: Size,
) {
  require negotiate_languages(lines, offers, default_language) returns ranking
    and near < ranking.accepted.size
    and far < ranking.accepted.size

  spec accepted = negotiate_languages(lines, offers, default_language).accepted
  spec near_tag = accepted[near].offer.tag.bytes
  spec far_tag = accepted[far].offer.tag.bytes

  require accepted[near].preference == entry and can_stand_in(entry, near_tag)
  require accepted[far].preference == entry and can_stand_in(entry, far_tag)
  require continues(near_tag, far_tag)

  claim near < far

  prove not covers_tag(entry, near_tag) and not covers_tag(entry, far_tag)

  // The nearer tag has all of the other's parts, and at least one more.
  prove near_tag == far_tag + ['-'] + near_tag[far_tag.size + 1..]

  // Between stand-ins of equal weight, that puts it first.
  prove part_count(near_tag) > part_count(far_tag)
}

// ---- The default language (rules 8 and 9) ----

// A reader who'd get some variant that has a language sees no sign of the default.
pub proof fn a_served_reader_is_left_alone(
  headers: ParsedHeaders,
  variants: [Variant],
  default_language: Language?,
) {
  spec plain = rank_variants(headers, variants)

  require any choice in plain.accepted { choice.variant.language is not none }

  claim identical(rank_variants(headers, variants, default_language), plain)
}

// A fallback is in the default language, passes the other two headers, and names no language entry.
pub proof fn a_fallback_is_fit_to_send(
  headers: ParsedHeaders,
  variants: [Variant],
  default_language: Language?,
) {
  claim every choice in rank_variants(headers, variants, default_language).accepted {
    if choice.is_fallback {
      default_language is not none
        and choice.variant.language == default_language
        and passes_type(headers.accept, choice.variant.media_type)
        and passes_coding(headers.accept_encoding, choice.variant.coding)
        and choice.language_preference is none
    }
  }
}

// The site is told to apologize for just the variants that the reader didn't ask for.
pub proof fn only_the_unasked_are_marked(
  headers: ParsedHeaders,
  variants: [Variant],
  default_language: Language?,
) {
  claim every choice in rank_variants(headers, variants, default_language).accepted {
    choice.is_fallback == not passes(headers, choice.variant)
  }
}

// A reader who weights no language zero is offered some language, if they can take the type and
// the coding of a variant in the default one.
pub proof fn no_reader_goes_without_a_language(
  headers: ParsedHeaders,
  variants: [Variant],
  default_language: Language,
  usable: Size,
) {
  require usable < variants.size and variants[usable].language == default_language
  require passes_type(headers.accept, variants[usable].media_type)
  require passes_coding(headers.accept_encoding, variants[usable].coding)
  require if headers.accept_language is some(list) {
    every entry in list { entry.weight > 0 }
  }

  claim any choice in rank_variants(headers, variants, default_language).accepted {
    choice.variant.language is not none
  }

  prove every index in 0..variants.size {
    (any choice in rank_variants(headers, variants, default_language).accepted {
      choice.variant_index == index
    })
      or any refusal in rank_variants(headers, variants, default_language).refused {
        refusal.variant_index == index
      }
  }
}

// ---- Vary (rule 10) ----

// A cache that obeys Vary never gives a client another variant than the program would have. If Vary
// was given the ranking's default, it never gives another fallback mark either.
pub proof fn vary_names_enough(
  variants: [Variant],
  default_language: Language?,
  vary_default: Language?,
  first: Headers,
  second: Headers,
  names_accept: Bool,
  names_language: Bool,
  names_encoding: Bool,
) {
  require vary(variants, vary_default) == vary_naming(names_accept, names_language, names_encoding)
  require if names_accept { first.accept == second.accept }
  require if names_language { first.accept_language == second.accept_language }
  require if names_encoding { first.accept_encoding == second.accept_encoding }
  require negotiate_variants(first, variants, default_language) returns ranking
    and ranking.best() is not none
  require negotiate_variants(second, variants, default_language) returns ranking
    and ranking.best() is not none

  spec one = negotiate_variants(first, variants, default_language).accepted[0].variant_index
  spec other = negotiate_variants(second, variants, default_language).accepted[0].variant_index

  claim one == other
  claim if vary_default == default_language {
    negotiate_variants(first, variants, default_language).accepted[0].is_fallback
      == negotiate_variants(second, variants, default_language).accepted[0].is_fallback
  }

  // Each request accepts the other's choice, and the two requests put that pair in the same order.
  spec a = first.parse()
  spec b = second.parse()
  prove if names_accept { identical(a.accept, b.accept) }
  prove if names_language { identical(a.accept_language, b.accept_language) }
  prove if names_encoding { identical(a.accept_encoding, b.accept_encoding) }
  prove if not names_accept { variants[one].media_type == variants[other].media_type }
  prove if not names_language { variants[one].language == variants[other].language }
  prove if not names_encoding { variants[one].coding == variants[other].coding }
  if not names_accept {
    // Neither request can tell the two types apart.
    equal_types_are_alike(a.accept, variants[one].media_type, variants[other].media_type)
    equal_types_are_alike(b.accept, variants[one].media_type, variants[other].media_type)
  }

  spec a_default = active_default_for(a, variants, default_language)
  spec b_default = active_default_for(b, variants, default_language)
  prove is_sendable(a, variants[one], a_default) and is_sendable(b, variants[other], b_default)
  prove passes_type(a.accept, variants[other].media_type)
    and passes_type(b.accept, variants[one].media_type)
  prove passes_coding(a.accept_encoding, variants[other].coding)
    and passes_coding(b.accept_encoding, variants[one].coding)
  a_passing_variant_gets_an_answer(a, variants, default_language, other)
  a_passing_variant_gets_an_answer(b, variants, default_language, one)
}

// ---- Terms and lemmas for the laws above ----

spec fn names(entry: Preference, offer: MediaType) -> Bool {
  entry.subtype is :exactly(_) and covers(entry, offer)
}

spec fn is_refused_by_name(list: [NamePreference], name: Text) -> Bool {
  (any entry in list { entry.name?.value == name }) and every entry in list {
    if entry.name?.value == name { entry.weight == 0 }
  }
}

// `rank` claims that each offer is counted once. This turns that count into an item of a list.
proof fn is_listed(preferences: [Preference], offers: [MediaType], index: Size) {
  require index < offers.size

  spec ranking = rank(preferences, offers)

  claim (any choice in ranking.accepted { choice.offer_index == index })
    or any refusal in ranking.refused { refusal.offer_index == index }

  prove order.times_listed(
    ranking.accepted.map(choice => choice.offer_index),
    ranking.refused.map(refusal => refusal.offer_index),
    index,
  ) == 1
}

// This is the same for `rank_variants`, whose ranking has a type of its own.
proof fn variant_is_listed(
  headers: ParsedHeaders,
  variants: [Variant],
  default_language: Language?,
  index: Size,
) {
  require index < variants.size

  spec ranking = rank_variants(headers, variants, default_language)

  claim (any choice in ranking.accepted { choice.variant_index == index })
    or any refusal in ranking.refused { refusal.variant_index == index }

  prove order.times_listed(
    ranking.accepted.map(choice => choice.variant_index),
    ranking.refused.map(refusal => refusal.variant_index),
    index,
  ) == 1
}

// Two types may be equal and have their parameters in different orders.
proof fn equal_types_are_alike(header: List<Preference>?, a: MediaType, b: MediaType) {
  require a == b

  claim identical(type_entry(header, a), type_entry(header, b))

  if header is some(list) {
    prove every entry in list { covers(entry, a) == covers(entry, b) }
  }
}
