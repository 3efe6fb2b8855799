// What each header says of an offer, in the terms that the claims use. None of this is built into a
// program. It repeats the rules on purpose, so that a slip in the code can't change it too.
//
// A header is its entries, or none if it's missing. An offer's `entry` is the one that decides.

part of mediatypes

pub spec fn type_entry(header: List<Preference>?, offer: MediaType) -> Preference? {
  list = try header
  list[try deciding_index(list, offer)]
}

pub spec fn deciding_index(list: [Preference], offer: MediaType) -> Int? {
  claim if result is some(index) { 0 <= index < list.size }
  claim every index in 0..list.size { decides(list, index, offer) == (result == index) }

  range_list(0, list.size).find_where(index => decides(list, index, offer))
}

pub spec fn passes_type(header: List<Preference>?, offer: MediaType) -> Bool {
  header is none or (type_entry(header, offer) is some(entry) and entry.weight > 0)
}

// Weights are compared only between offers that pass. One with no entry counts as the lightest.
pub spec fn type_standing(header: List<Preference>?, offer: MediaType) -> Int {
  type_entry(header, offer)?.weight else 0
}

pub spec fn language_entry(header: List<NamePreference>?, offer: Language?) -> NamePreference? {
  list = try header
  tag = (try offer).tag.bytes
  stand_in = best_stand_in(list, tag)
  longest = longest_match(list, tag) else return list[try stand_in]
  is_star_above_zero = list[longest].name is none and list[longest].weight > 0
  if is_star_above_zero and stand_in is some(index) { list[index] } else { list[longest] }
}

pub spec fn passes_language(header: List<NamePreference>?, offer: Language?) -> Bool {
  header is none
    or offer is none
    or (language_entry(header, offer) is some(entry) and entry.weight > 0)
}

// Whether the default language excuses an offer for matching nothing. Here and in the other rules,
// `active_default` is the default language if it steps in, and is otherwise none.
pub spec fn falls_back(
  header: List<NamePreference>?,
  offer: Language?,
  active_default: Language?,
) -> Bool {
  active_default is not none
    and offer == active_default
    and header is not none
    and language_entry(header, offer) is none
}

// A greater tuple is better, so a stand-in comes after a match of equal weight. The tag's parts
// only count between stand-ins.
pub spec fn language_standing(header: List<NamePreference>?, offer: Language?) -> (Int, Bool, Int) {
  entry = language_entry(header, offer) else return (0, true, 0)
  if offer is some(language) and not covers_tag(entry, language.tag) {
    (entry.weight, false, part_count(language.tag))
  } else {
    (entry.weight, true, 0)
  }
}

pub spec fn part_count(tag: [u8]) -> Int { tag.count(byte => byte == '-') + 1 }

pub spec fn continues(longer: [u8], shorter: [u8]) -> Bool {
  shorter.size < longer.size and longer[..shorter.size] == shorter and longer[shorter.size] == '-'
}

pub spec fn covers_tag(entry: NamePreference, tag: [u8]) -> Bool {
  if entry.name is some(name) { name.value.bytes == tag or continues(tag, name.value) }
}

// Every name is longer than `*`.
pub spec fn length_of(entry: NamePreference) -> Int {
  if entry.name is some(name) { name.value.size } else { 0 }
}

pub spec fn longest_match(list: [NamePreference], tag: [u8]) -> Int? {
  claim if result is some(index) { 0 <= index < list.size }
  claim every index in 0..list.size { is_longest_match(list, index, tag) == (result == index) }

  range_list(0, list.size).find_where(index => is_longest_match(list, index, tag))
}

pub spec fn is_longest_match(list: [NamePreference], index: Int, tag: [u8]) -> Bool {
  0 <= index < list.size and covers_tag(list[index], tag) and every other, entry in list {
    if covers_tag(entry, tag) {
      length_of(entry) < length_of(list[index])
        or (length_of(entry) == length_of(list[index]) and other >= index)
    }
  }
}

pub spec fn can_stand_in(entry: NamePreference, tag: [u8]) -> Bool {
  entry.weight > 0 and entry.name is some(name) and continues(name.value, tag)
}

pub spec fn best_stand_in(list: [NamePreference], tag: [u8]) -> Int? {
  claim if result is some(index) { 0 <= index < list.size }
  claim every index in 0..list.size { is_best_stand_in(list, index, tag) == (result == index) }

  range_list(0, list.size).find_where(index => is_best_stand_in(list, index, tag))
}

pub spec fn is_best_stand_in(list: [NamePreference], index: Int, tag: [u8]) -> Bool {
  0 <= index < list.size and can_stand_in(list[index], tag) and every other, entry in list {
    if can_stand_in(entry, tag) {
      entry.weight < list[index].weight or (entry.weight == list[index].weight and other >= index)
    }
  }
}

pub spec fn coding_entry(header: List<NamePreference>?, offer: Coding) -> NamePreference? {
  list = try header
  named = list.filter(entry => entry.name?.value == offer.name)
  stars = list.filter(entry => entry.name is none)
  try (named + stars).first()
}

pub spec fn passes_coding(header: List<NamePreference>?, offer: Coding) -> Bool {
  match coding_entry(header, offer) {
    some(entry) => entry.weight > 0
    none => header is none or offer.name == "identity"
  }
}

// A greater tuple is better, so `identity` comes first if the header is missing.
pub spec fn coding_standing(header: List<NamePreference>?, offer: Coding) -> (Int, Bool) {
  (coding_entry(header, offer)?.weight else 0, header is none and offer.name == "identity")
}
