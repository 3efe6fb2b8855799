part of mediatypes

// Returns the place of each variant's type, which is the position of the first variant that has it.
fn type_places(variants: [Variant]) -> List<Size> {
  // For a caller's release: each variant has a place.
  claim result.size == variants.size

  claim every index, variant in variants { result[index] == place_of(variants, variant.media_type) }

  // A search from the start would be too slow for many variants of different types.
  var places = List<Size>(), firsts = Map<TypeKey, Size>()
  for index, variant in variants {
    invariant places.size == index
    invariant every at in 0..index { places[at] == place_of(variants, variants[at].media_type) }
    invariant every at in 0..index { firsts.has(variants[at].media_type.key()) }
    invariant every key, first in firsts {
      first < index and variants[first].media_type.key() == key and places[first] == first
    }

    prove every other in variants {
      (other.media_type.key() == variant.media_type.key())
        == (other.media_type == variant.media_type)
    } by {
      keys_tell_types_apart(other.media_type, variant.media_type)
    }

    places.push(firsts.get_or_insert(variant.media_type.key(), index))
  }

  places
}

// A MediaType holds a Map, so it can't be a key itself.
data TypeKey { main_type: Str, subtype: Str, parameters: List<MapEntry<Text, Text>> }

fn MediaType.key(self) -> TypeKey {
  var parameters = @parameters.entry_list()
  parameters.sort_with((a, b) => a.key < b.key)
  TypeKey { main_type: @main_type, subtype: @subtype, parameters }
}

proof fn keys_tell_types_apart(a: MediaType, b: MediaType) {
  claim (a.key() == b.key()) == (a == b)

  spec left = a.key().parameters
  spec right = b.key().parameters
  if a == b {
    permutation_of_equal_maps(a.parameters, b.parameters)
    permutation_sorted(left, right, (x, y) => x.key < y.key)
  }
}
