part of mediatypes

// The request headers that choose among variants.
pub table Header  | field_name: Str {
  accept          | "Accept"
  accept_language | "Accept-Language"
  accept_encoding | "Accept-Encoding"
}

// Returns the value for a response's Vary header, which may be empty. Pass all the variants that
// are ranked, and not just those that one request accepts.
pub fn vary(variants: [Variant]) -> Text {
  Header.all
    .filter(header => varies_by(variants, header))
    .map(header => header.field_name)
    .join(", ")
}

fn varies_by(variants: [Variant], header: Header) -> Bool {
  variants.any(variant => match header {
    :accept => variant.media_type != variants[0].media_type
    :accept_language => variant.language != variants[0].language

    // Even a lone coded variant counts, so that a cache won't give it to a client that can't read
    // it.
    :accept_encoding => not variant.coding.is_identity()
  })
}
