// Writes a response's Vary header, which tells a cache which request headers chose the variant.

part of mediatypes

// Returns the value for a response's Vary header, which may be empty. Pass all the variants that
// are ranked, and not just those that one request accepts, and the same default language.
pub fn vary(variants: [Variant], default_language: Language? = none) -> Text {
  claim result == vary_naming(
    types_differ(variants),
    languages_differ(variants) or any_is_in(variants, default_language),
    any_is_coded(variants),
  )

  var value = ""
  for header in [Header.accept, :accept_language, :accept_encoding] {
    if not varies_by(variants, default_language, header) { continue }
    if not value.is_empty() { value.add(", ") }
    value.add(header.field_name)
  }

  value
}

fn varies_by(variants: [Variant], default_language: Language?, header: Header) -> Bool {
  claim result == match header {
    :accept => types_differ(variants)
    :accept_language => languages_differ(variants) or any_is_in(variants, default_language)
    :accept_encoding => any_is_coded(variants)
  }

  variants.any(variant => match header {
    :accept => variant.media_type != variants[0].media_type

    // Even a lone variant in the default language counts, since it's a fallback for some readers.
    :accept_language => {
      variant.language != variants[0].language
        or (default_language is not none and variant.language == default_language)
    }

    // Even a lone coded variant counts, or a cache would give it to clients that can't read it.
    :accept_encoding => not variant.coding.is_identity()
  })
}

pub spec fn types_differ(variants: [Variant]) -> Bool {
  any a in variants {
    any b in variants { a.media_type != b.media_type }
  }
}

pub spec fn languages_differ(variants: [Variant]) -> Bool {
  any a in variants {
    any b in variants { a.language != b.language }
  }
}

pub spec fn any_is_in(variants: [Variant], language: Language?) -> Bool {
  language is some(wanted) and any variant in variants { variant.language == wanted }
}

pub spec fn any_is_coded(variants: [Variant]) -> Bool {
  any variant in variants { variant.coding.name != "identity" }
}

// The value of Vary that names just these headers.
pub spec fn vary_naming(accept: Bool, language: Bool, encoding: Bool) -> [u8] {
  match (accept, language, encoding) {
    (false, false, false) => ""
    (false, false, true) => "Accept-Encoding"
    (false, true, false) => "Accept-Language"
    (false, true, true) => "Accept-Language, Accept-Encoding"
    (true, false, false) => "Accept"
    (true, false, true) => "Accept, Accept-Encoding"
    (true, true, false) => "Accept, Accept-Language"
    (true, true, true) => "Accept, Accept-Language, Accept-Encoding"
  }
}
