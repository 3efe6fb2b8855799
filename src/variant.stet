part of mediatypes

// A language tag in lower case, such as `en-gb`.
pub type Language { pub readonly tag: Text }
  claim grammar.fits_header(@tag)

pub fn Language.parse(text: Str) -> Language fails ParseError {
  claim succeeds == grammar.is_language(text)
  claim if succeeds { result.tag.bytes == text.bytes.lower_ascii() }

  if not names.is_language(text) { fail ParseError { problem: :expected_language, offset: 0 } }
  Language { tag: text.lower_ascii() }
}

// The text is fit for a Content-Language header.
Language is Shown {
  fn text(self) -> Text {
    claim grammar.fits_header(result)

    @tag
  }
}

// A content coding in lower case, such as `gzip`.
pub type Coding { pub readonly name: Text }
  claim grammar.fits_header(@name)

pub fn Coding.parse(text: Str) -> Coding fails ParseError {
  claim succeeds == grammar.is_coding(text)
  claim if succeeds { result.name.bytes == text.bytes.lower_ascii() }

  if not names.is_coding(text) { fail ParseError { problem: :expected_coding, offset: 0 } }
  Coding { name: text.lower_ascii() }
}

// The coding of content that's sent as it is.
pub fn Coding.identity() -> Coding { Coding { name: "identity" } }

pub fn Coding.is_identity(self) -> Bool { @name == "identity" }

// The text is fit for a Content-Encoding header, which should be left out for `identity`.
Coding is Shown {
  fn text(self) -> Text {
    claim grammar.fits_header(result)

    @name
  }
}

// One form in which a program can send a resource.
pub data Variant {
  media_type: MediaType,
  language: Language? = none,
  coding: Coding = Coding.identity(),
}

// Reads a variant from its parts, as in `Variant.parse("text/html", "en", "gzip")`.
pub fn Variant.parse(media_type: Str, language: Str? = none, coding: Str = "identity") -> Variant
    fails ParseError {
  Variant {
    media_type: MediaType.parse(media_type),
    language: language.map(tag => Language.parse(tag)),
    coding: Coding.parse(coding),
  }
}
