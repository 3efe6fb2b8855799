part of mediatypes

// An offer's standing in one header. A higher score is better, and zero is a refusal. There's room
// between the weights for the offers that rank by something else.
type Score = Int where 0 <= it < score_count

const score_count = 2 * (weights.full + 1)
const refused_score = 0

// An offer that's accepted without an entry ranks below every weight.
const lowest_score = 1

// A fallback ranks above a variant with no language, and no other language is accepted beside it.
// Nothing else has this score without an entry, so a Verdict needs no flag, which would slow every
// ranking.
const fallback_score = lowest_score + 2

// What one header says of an offer, and the entry that decided it, if any.
data Verdict<Entry> {
  score: Score,
  tiebreak: Size = 0,  // Between equal scores, a higher one is better.
  preference: Entry? = none,
}

fn Verdict.is_refusal(self) -> Bool { @score == refused_score }

// A greater tuple is better, and all refusals are equal.
fn Verdict.full_score(self) -> (Int, Int) {
  if @is_refusal() { (refused_score, 0) } else { (@score, @tiebreak) }
}

fn Verdict.is_fallback(self) -> Bool { @score == fallback_score and @preference is none }

// Accepts an offer in the default language, if it was only refused because nothing matched. An
// entry of weight zero still refuses it, since the client has said that it doesn't want it.
fn Verdict.fall_back(edit self) {
  if @is_refusal() and @preference is none { @score = fallback_score }
}

fn score_of(weight: Weight) -> Score {
  if weight == 0 { refused_score } else { 2 * weight + 1 }
}

fn judge_type(header: List<Preference>?, media_type: MediaType) -> Verdict<Preference> {
  claim identical(result.preference, type_entry(header, media_type))
  claim (result.score > 0) == passes_type(header, media_type)
  claim if result.score > 0 { result.score == 2 * type_standing(header, media_type) + 1 }

  preferences = header else return Verdict { score: lowest_score }
  index = find_deciding_entry(preferences, media_type) else return Verdict { score: refused_score }
  Verdict { score: score_of(preferences[index].weight), preference: preferences[index] }
}

fn judge_language(header: List<NamePreference>?, language: Language?) -> Verdict<NamePreference> {
  spec standing = language_standing(header, language)

  claim identical(result.preference, language_entry(header, language))
  claim (result.score > 0) == passes_language(header, language)
  claim not result.is_fallback()
  claim if result.score > 0 {
    result.score == 2 * standing.0 + if standing.1 { 1 } else { 0 }
      and result.tiebreak == standing.2
  }

  preferences = header else return Verdict { score: lowest_score }
  tag = language?.tag else return Verdict { score: lowest_score }

  matched = find_longest_match(preferences, tag).map(index => preferences[index])
  is_open = if matched is some(entry) { entry.name is none and entry.weight > 0 } else { true }
  if is_open and find_stand_in(preferences, tag) is some(index) {
    // This ranks after a match of the same weight, and above any lighter entry. A tag with more
    // parts wins a tie, so that `zh-Hant-TW` gets `zh-Hant` before `zh`.
    stand_in = preferences[index]
    return Verdict {
      score: 2 * stand_in.weight,
      tiebreak: tag.count("-") + 1,
      preference: stand_in,
    }
  }

  Verdict { score: score_of(matched?.weight else 0), preference: matched }
}

// Returns the position of the longest entry that matches a tag, and the earliest if several do.
fn find_longest_match(preferences: [NamePreference], tag: Str) -> Size? {
  claim if result is some(index) { index < preferences.size }
  claim result == longest_match(preferences, tag)
  claim match result {
    some(index) => is_longest_match(preferences, index, tag)
    none => every entry in preferences { not covers_tag(entry, tag) }
  }

  var best: Size? = none, best_size = -1
  for index, preference in preferences {
    invariant best_size == if best is some(at) { length_of(preferences[at]) } else { -1 }

    if preference.name is some(name) and name.value != tag and not extends(tag, name.value) {
      continue
    }

    size = preference.name?.value.size else 0
    if size > best_size {
      best = index
      best_size = size
    }
  }

  best
}

// Returns the position of the heaviest entry that can stand in for a tag, as `en-GB` can for `en`,
// and the earliest if several can.
fn find_stand_in(preferences: [NamePreference], tag: Str) -> Size? {
  claim if result is some(index) { index < preferences.size }
  claim result == best_stand_in(preferences, tag)

  var best: Size? = none, best_weight = 0
  for index, preference in preferences {
    invariant best_weight == if best is some(at) { preferences[at].weight } else { 0 }

    if preference.weight > best_weight
        and preference.name is some(name)
        and extends(name.value, tag) {
      best = index
      best_weight = preference.weight
    }
  }

  best
}

// Whether a tag begins with `prefix` and a hyphen. This runs for every entry of a list, so it
// mustn't read further than the shorter of the two.
fn extends(tag: Str, prefix: Str) -> Bool {
  claim result == continues(tag, prefix)

  tag.get(prefix.size) == '-' and tag.starts_with(prefix)
}

fn judge_coding(header: List<NamePreference>?, coding: Coding) -> Verdict<NamePreference> {
  spec standing = coding_standing(header, coding)

  claim identical(result.preference, coding_entry(header, coding))
  claim (result.score > 0) == passes_coding(header, coding)
  claim if result.score > 0 {
    result.score == 2 * standing.0 + if standing.1 { 2 } else { 1 }
  }

  preferences = header else return Verdict {
    score: if coding.is_identity() { lowest_score + 1 } else { lowest_score },
  }

  named = preferences.find_where(entry => entry.name is some(name) and name.value == coding.name)
  index = named
    else preferences.find_where(entry => entry.name is none)
    else return Verdict { score: if coding.is_identity() { lowest_score } else { refused_score } }

  Verdict { score: score_of(preferences[index].weight), preference: preferences[index] }
}
