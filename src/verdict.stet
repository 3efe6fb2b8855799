// Judges one offer by one header, which is its entries, or none if it's missing.

part of mediatypes

// What one header says of an offer. It borrows the entry, so that only a ranking has to copy it.
data Verdict<Entry, Standing> {
  standing: Standing?,             // This is none for a refusal.
  preference: read Entry? = none,  // This is the deciding entry, if there is one.
}

type TypeVerdict = Verdict<Preference, Weight>
type LanguageVerdict = Verdict<NamePreference, LanguageStanding>
type CodingVerdict = Verdict<NamePreference, CodingStanding>

fn Verdict.is_refusal(self) -> Bool { @standing is none }

fn is_fallback(verdict: LanguageVerdict) -> Bool { verdict.standing?.is_fallback else false }

// Accepts an offer in the default language, if it was only refused because nothing matched. An
// entry of weight zero still refuses it, since the client has said that it doesn't want it.
fn fall_back(edit verdict: LanguageVerdict) {
  if verdict.is_refusal() and verdict.preference is none {
    verdict.standing = LanguageStanding { is_fallback: true }
  }
}

fn judge_type(header: List<Preference>?, media_type: MediaType) -> TypeVerdict {
  from header

  claim identical(result.preference, type_entry(header, media_type))
  claim result.is_refusal() != passes_type(header, media_type)
  claim if result.standing is some(weight) { weight == type_standing(header, media_type) }

  preferences = header else return Verdict { standing: 0 }
  index = find_deciding_entry(preferences, media_type) else return Verdict { standing: none }
  preference = preferences[index]
  Verdict { standing: if preference.weight > 0 { preference.weight } else { none }, preference }
}

fn judge_language(header: List<NamePreference>?, language: Language?) -> LanguageVerdict {
  from header

  claim identical(result.preference, language_entry(header, language))
  claim result.is_refusal() != passes_language(header, language)
  claim if result.standing is some(standing) {
    (weight, is_direct, stand_in_parts) = language_standing(header, language)
    standing == LanguageStanding { weight, is_match: is_direct and weight > 0, stand_in_parts }
  }

  preferences = header else return Verdict { standing: LanguageStanding {} }
  tag = language?.tag else return Verdict { standing: LanguageStanding {} }

  matched: read NamePreference? = if find_longest_match(preferences, tag) is some(index) {
    preferences[index]
  } else {
    none
  }

  is_open = if matched is some(entry) { entry.name is none and entry.weight > 0 } else { true }
  if is_open and find_stand_in(preferences, tag) is some(index) {
    stand_in = preferences[index]
    return Verdict {
      standing: LanguageStanding { weight: stand_in.weight, stand_in_parts: tag.count("-") + 1 },
      preference: stand_in,
    }
  }

  weight = matched?.weight else 0
  Verdict {
    standing: if weight > 0 { LanguageStanding { weight, is_match: true } } else { none },
    preference: matched,
  }
}

// Returns the position of the longest entry that matches a tag, and the earliest if several do.
fn find_longest_match(preferences: [NamePreference], tag: Str) -> Size? {
  // For a caller's release: the position is in the list.
  claim if result is some(index) { index < preferences.size }

  claim match result {
    some(index) => is_longest_match(preferences, index, tag)
    none => every entry in preferences { not covers_tag(entry, tag) }
  }

  var best: Size? = none, best_size = -1
  for index, preference in preferences {
    invariant best_size == if best is some(at) { length_of(preferences[at]) } else { -1 }

    if preference.name is some(name) and name.value != tag and not extends(tag, name.value) {
      continue
    }

    size = preference.name?.value.size else 0
    if size > best_size {
      best = index
      best_size = size
    }
  }

  best
}

// Returns the position of the heaviest entry that can stand in for a tag, as `en-GB` can for `en`,
// and the earliest if several can.
fn find_stand_in(preferences: [NamePreference], tag: Str) -> Size? {
  // For a caller's release: the position is in the list.
  claim if result is some(index) { index < preferences.size }

  claim result == best_stand_in(preferences, tag)

  var best: Size? = none, best_weight = 0
  for index, preference in preferences {
    invariant best_weight == if best is some(at) { preferences[at].weight } else { 0 }

    if preference.weight > best_weight
        and preference.name is some(name)
        and extends(name.value, tag) {
      best = index
      best_weight = preference.weight
    }
  }

  best
}

// Whether a tag begins with `prefix` and a hyphen. This runs for every entry of a list, so it
// mustn't read further than the shorter of the two.
fn extends(tag: Str, prefix: Str) -> Bool {
  claim result == continues(tag, prefix)

  tag.get(prefix.size) == '-' and tag.starts_with(prefix)
}

fn judge_coding(header: List<NamePreference>?, coding: Coding) -> CodingVerdict {
  from header

  claim identical(result.preference, coding_entry(header, coding))
  claim result.is_refusal() != passes_coding(header, coding)
  claim if result.standing is some(standing) {
    (standing.weight, standing.is_unasked_identity) == coding_standing(header, coding)
  }

  preferences = header
    else return Verdict { standing: CodingStanding { is_unasked_identity: coding.is_identity() } }

  named = preferences.find_where(entry => entry.name is some(name) and name.value == coding.name)
  index = named
    else preferences.find_where(entry => entry.name is none)
    else return Verdict { standing: if coding.is_identity() { CodingStanding {} } else { none } }

  weight = preferences[index].weight
  Verdict {
    standing: if weight > 0 { CodingStanding { weight } } else { none },
    preference: preferences[index],
  }
}
