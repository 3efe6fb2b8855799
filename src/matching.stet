part of mediatypes

// Whether this entry covers an offer, whatever its weight. The offer must have each of the entry's
// parameters, with the same value, and may have others.
pub fn Preference.matches(self, offer: MediaType) -> Bool {
  claim result == covers(self, offer)

  if @main_type is some(name) and name != offer.main_type { return false }

  // This runs for every entry of a list, so it mustn't search the subtype, as `suffix()` does.
  subtype_matches = match @subtype {
    :wildcard => true
    :with_suffix(suffix) => offer.subtype.strip_suffix(suffix) is some(stem) and stem.ends_with("+")
    :exactly(name) => name == offer.subtype
  }

  subtype_matches and @parameters.all((name, value) => offer.parameters.get(name) == value)
}

// Returns the position of the entry that gives an offer its weight, or none if no entry matches.
// That's the most specific match, and the earliest of those that are equally specific.
fn find_deciding_entry(preferences: [Preference], offer: MediaType) -> Size? {
  // For a caller's release: the position is in the list.
  claim if result is some(index) { index < preferences.size }

  claim match result {
    some(index) => decides(preferences, index, offer)
    none => is_unmatched(preferences, offer)
  }

  var best: Size? = none
  for index, preference in preferences {
    if not preference.matches(offer) { continue }
    if best is some(earlier) and preferences[earlier].specificity() >= preference.specificity() {
      continue
    }

    best = index
  }

  best
}

// A greater tuple is more specific. The order is `*/*`, `text/*`, `*/*+xml`, `text/*+xml` and then
// `text/html`, and parameters only count between entries of the same form.
fn Preference.specificity(self) -> (Int, Bool, Int) {
  subtype_level = match @subtype {
    :wildcard => 0
    :with_suffix(_) => 1
    :exactly(_) => 2
  }

  (subtype_level, @main_type is not none, @parameters.size)
}

// The claims are written in the terms below. They repeat the rules on purpose, so that a slip in
// the code above can't change them too.

pub spec fn covers(entry: Preference, offer: MediaType) -> Bool {
  (if entry.main_type is some(name) { name == offer.main_type })
    and (if entry.subtype is :exactly(name) { name == offer.subtype })
    and (if entry.subtype is :with_suffix(suffix) { has_suffix(offer.subtype, suffix) })
    and every name, value in entry.parameters { offer.parameters.get(name) == value }
}

// Whether a subtype ends in a plus sign and then `suffix`, which isn't empty and has no other.
pub spec fn has_suffix(subtype: [u8], suffix: [u8]) -> Bool {
  start = subtype.size - suffix.size
  0 < start < subtype.size
    and subtype[start - 1] == '+'
    and subtype[start..] == suffix
    and not suffix.has('+')
}

pub spec fn is_unmatched(preferences: [Preference], offer: MediaType) -> Bool {
  every entry in preferences { not covers(entry, offer) }
}

// Whether the entry at `index` is the one that should give the offer its weight.
pub spec fn decides(preferences: [Preference], index: Int, offer: MediaType) -> Bool {
  0 <= index < preferences.size
    and covers(preferences[index], offer)
    and every other, entry in preferences {
      if covers(entry, offer) {
        not is_narrower(entry, preferences[index])
          and (other >= index or is_narrower(preferences[index], entry))
      }
    }
}

spec fn is_narrower(a: Preference, b: Preference) -> Bool {
  form_of(a) > form_of(b) or (form_of(a) == form_of(b) and a.parameters.size > b.parameters.size)
}

spec fn form_of(entry: Preference) -> Int {
  match (entry.main_type, entry.subtype) {
    (none, :wildcard) => 1
    (some(_), :wildcard) => 2
    (none, :with_suffix(_)) => 3
    (some(_), :with_suffix(_)) => 4
    (none, :exactly(_)) => 5  // The parser refuses this one.
    (some(_), :exactly(_)) => 6
  }
}
