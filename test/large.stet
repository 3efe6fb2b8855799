// The package sets no limit on its input, so this gives it megabytes of each thing that can repeat.
// Work that grew with the square of any of them would run out of time or memory.

import mediatypes {
  Coding, HeaderError, Headers, Language, MediaType, ParseError, Variant, negotiate,
  negotiate_codings, negotiate_languages, negotiate_variants, parse_preferences, vary,
}
import tasks

const repeats = 500_000

// No case needs more than about a second. This is CPU time, so a busy machine doesn't use it up.
const time_limit = 10s
const memory_limit = 2_000_000_000

data WrongAnswer { case: Text }
data Stopped { case: Text, reason: Text }

fn run_case(name: Str, is_right: concurrent fn() -> Bool fails ParseError | HeaderError) {
  start = Clock.monotonic()
  limits = tasks.Limits { cpu: :total(time_limit), memory: memory_limit }
  was_right = tasks.isolated(limits: limits, is_right) catch tasks.StopReport(report) {
    fail Stopped { case: name, reason: "{report}" }
  }

  if not was_right { fail WrongAnswer { case: name } }
  Console.print("{name}: {(Clock.monotonic() - start).ms()} ms")
}

fn two_offers() -> List<MediaType> {
  [MediaType.parse("text/html"), MediaType.parse("application/json")]
}

fn two_variants() -> List<Variant> {
  [Variant.parse("text/html", "en"), Variant.parse("application/json", "de", "gzip")]
}

fn best_index(headers: Headers, variants: [Variant]) -> Size? {
  negotiate_variants(headers, variants).best()?.variant_index
}

fn accepted_indexes(headers: Headers, variants: [Variant]) -> List<Int> {
  negotiate_variants(headers, variants).accepted.map(choice => Int(choice.variant_index))
}

fn run_huge_lists() {
  offers = two_offers()

  run_case("many entries", () => {
    list = "text/*;q=0.5, ".repeat(repeats) + "application/json"
    negotiate(list, offers).best()?.preference_index == repeats
  })

  run_case("many empty entries", () => parse_preferences(" ,".repeat(repeats * 10)).is_empty())

  run_case("many parameters", () => {
    var entry = "text/html"
    for number in 0..repeats { entry.add(";p{number}=v") }
    negotiate(entry, [offers[0], MediaType.parse(entry)]).best()?.offer_index == 1
  })

  run_case("many empty and repeated parameters", () => {
    entry = "a/b" + "; ;c=d;q=0.5".repeat(repeats)
    parse_preferences(entry).map(preference => "{preference}") == ["a/b;c=d;q=0.5"]
  })

  run_case("long names and long runs of blanks", () => {
    name = "a".repeat(repeats * 4)
    blanks = " \t".repeat(repeats)
    list = "{blanks}{name}/*+{name}{blanks};{blanks}{name}{blanks}={blanks}{name}{blanks}"
    negotiate(list, [MediaType.parse("{name}/b+{name};{name}={name}")]).best()?.offer_index == 0
  })

  run_case("a quote that's never closed, late in a long list", () => {
    good = "a/b,".repeat(repeats)
    _ = parse_preferences("{good}a/b;c=\"{good}") catch error {
      return error == ParseError { problem: :unclosed_quote, offset: good.size + 6 }
    }

    false
  })

  run_case("a long quoted value", () => {
    entry = "a/b;v=\"{`,\"`.repeat(repeats * 10)}\""
    parse_preferences(entry).map(preference => "{preference}") == [entry]
  })

  run_case("a long weight", () => {
    parse_preferences("a/b;q=0.5" + "0".repeat(repeats * 10))[0].weight == 500
  })
}

fn run_huge_headers() {
  variants = two_variants()

  run_case("many entries in each header", () => {
    headers = Headers {
      accept: ["text/*;q=0.5, ".repeat(repeats) + "application/json;q=0.5"],
      accept_language: ["en-GB;q=0.5, ".repeat(repeats) + "de;q=0.5"],
      accept_encoding: ["br;q=0.5, ".repeat(repeats) + "gzip"],
    }

    // The second variant needs the last entry of each header.
    accepted_indexes(headers, variants) == [0, 1]
  })

  run_case("many lines in each header, some of them empty", () => {
    empty = List<Text>.filled(repeats, "")
    headers = Headers {
      accept: List<Text>.filled(repeats, "*/*") + empty,
      accept_language: List<Text>.filled(repeats, "fr") + empty + ["de"],
      accept_encoding: List<Text>.filled(repeats, "br") + empty + ["gzip"],
    }

    best_index(headers, variants) == 1
  })

  run_case("blanks, empty entries and repeated weights among languages and codings", () => {
    line = " ,".repeat(repeats * 5) + "*" + "; ;q=0.5".repeat(repeats) + "0".repeat(repeats * 5)
    best_index(Headers { accept_language: [line], accept_encoding: [line] }, variants) == 0
  })

  run_case("many parameters on a language, after many lines", () => {
    entry = "en" + List.filled_by(repeats, number => ";p{number}=v").join("")
    lines = List<Text>.filled(repeats, "de") + [entry]
    _ = negotiate_languages(lines, []) catch error {
      return error.problem is :misplaced_parameter and error.line_index == repeats
    }

    false
  })
}

// An offer is compared with every entry, so no part of it may be read through for each one. This
// tries each form of entry, matching and not, against an offer that's long in each of its parts.
fn run_entries_against_long_offers() {
  long = "z".repeat(repeats * 10)
  parameters = List.filled_by(repeats, number => ";p{number}=v").join("")
  texts: List<Text> = [
    "a{long}/b+c;d=e",
    "a/b{long};d=e",
    "a/b{long}+c;d=e",
    "a/b+c{long}c;d=e",
    "a/b{"+c".repeat(repeats * 5)};d=e",
    "a/b+c;d{long}=e",
    "a/b+c;d=e{long}",
    "a/b+c{parameters};d=e",
  ]

  offers = texts.map(text => MediaType.parse(text))
  for entry in "*/* a/* x/* */*+c */*+x a/*+c a/b+c a/x */*;d=e */*;d=x */*;x=e".words() {
    // The earliest of equal entries decides, so repeating one changes nothing.
    run_case("many of {entry}, against long offers", () => {
      negotiate("{entry},".repeat(repeats / 2), offers) == negotiate(entry, offers)
    })
  }

  // An offer may come from a client too, as the Content-Type of an upload does.
  run_case("many suffix entries, against long subtypes", () => {
    name = "b".repeat(repeats * 10)
    long_subtypes = [MediaType.parse("a/{name}"), MediaType.parse("a/b+{name}")]
    ranking = negotiate("*/*+x,".repeat(repeats) + "a/*", long_subtypes)
    ranking.accepted.map(choice => choice.preference_index) == [repeats, repeats]
  })
}

// As with types, a long tag or coding mustn't be read through for each entry.
fn run_entries_against_long_names() {
  name = "en" + "-x".repeat(repeats * 5)
  languages = [Language.parse(name), Language.parse("en")]
  codings = [Coding.parse(name), Coding.identity()]
  for entry in "* en en-x en-y de".words() {
    run_case("many of {entry}, against long names", () => {
      many: List<Text> = ["{entry},".repeat(repeats)]
      negotiate_languages(many, languages) == negotiate_languages([entry], languages)
        and negotiate_codings(many, codings) == negotiate_codings([entry], codings)
    })
  }
}

fn run_ties() {
  offers = two_offers()
  variants = two_variants()

  run_case("many tied offers", () => {
    many = List.filled_by(repeats, index => offers[index % 2])
    order = negotiate("text/*;q=0.5, */*", many).accepted.map(choice => Int(choice.offer_index))
    half = repeats / 2
    order == List.filled_by(half, n => 2 * n + 1) + List.filled_by(half, n => 2 * n)
  })

  run_case("many tied variants", () => {
    many = List.filled_by(repeats, index => variants[index % 2])
    headers = Headers { accept: ["*/*"], accept_language: ["*"], accept_encoding: ["gzip"] }
    order = accepted_indexes(headers, many)
    half = repeats / 2
    order == List.filled_by(half, n => 2 * n) + List.filled_by(half, n => 2 * n + 1)
  })
}

// Each type is offered in English, and much later in German, so its place has to be looked up.
fn run_type_places() {
  headers = Headers { accept_language: ["de, en;q=0.5"] }
  half = repeats / 2
  for pattern in "a#/b a/b# a/b;c#=d a/b;c=d;e=#".words() {
    run_case("many types like {pattern}, each in two languages", () => {
      many = List.filled_by(repeats, index => {
        Variant.parse(
          pattern.replace("#", "{index % half}"),
          if index < half { "en" } else { "de" },
        )
      })

      accepted_indexes(headers, many)
        == List.filled_by(repeats, n => if n % 2 == 0 { half + n / 2 } else { n / 2 })
    })
  }

  run_case("a type with many parameters, in two orders, around many variants", () => {
    parameters = List.filled_by(repeats, number => ";p{number}=v")
    many = [Variant.parse("a/b" + parameters.join(""), "en")].list()
      + List.filled(repeats, Variant.parse("a/b", "de"))
      + [Variant.parse("a/b" + parameters.reversed().join(""), "de")]
    best_index(headers, many) == repeats + 1
  })
}

fn run_stand_ins() {
  variants = two_variants()

  // Each of these names the one long entry, so a copy for each would take 50 GB.
  run_case("a long entry that stands in for many variants", () => {
    headers = Headers { accept_language: ["en" + "-x".repeat(repeats * 5)] }
    english = Language.parse("en")
    negotiate_variants(headers, List.filled(10_000, variants[0])).accepted.size == 10_000
      and negotiate_languages(headers.accept_language, List.filled(10_000, english)).accepted.size
        == 10_000
  })

  run_case("one entry that stands in for many tags, each longer than the last", () => {
    tags = List.filled_by(2000, index => Language.parse("en" + "-x".repeat(index)))
    headers = Headers { accept_language: ["en" + "-x".repeat(repeats * 5)] }
    longest_first = List.filled_by(tags.size, n => tags.size - 1 - n)
    alone = negotiate_languages(headers.accept_language, tags)
    pages = tags.map(language => Variant { ..variants[0], language })
    alone.accepted.map(outcome => Int(outcome.offer_index)) == longest_first
      and accepted_indexes(headers, pages) == longest_first
  })
}

fn run_defaults() {
  english = Language.parse("en")
  variants = [Variant.parse("text/html", "de"), Variant.parse("text/html", "en")]

  run_case("a default, after many entries that match nothing", () => {
    headers = Headers { accept_language: ["fr-FR;q=0.5, ".repeat(repeats)] }
    negotiate_variants(headers, variants, english).best()?.variant_index == 1
      and negotiate_languages(headers.accept_language, [english], english).best() is not none
  })

  many = List.filled_by(repeats, index => variants[index % 2])
  languages = many.filter_map(variant => variant.language)
  french = Headers { accept_language: ["fr"] }

  run_case("many fallbacks", () => {
    odd = List.filled_by(repeats / 2, n => 2 * n + 1)
    ranking = negotiate_variants(french, many, english)
    alone = negotiate_languages(french.accept_language, languages, english)
    ranking.accepted.map(choice => Int(choice.variant_index)) == odd
      and alone.accepted.map(outcome => Int(outcome.offer_index)) == odd
  })

  // The default mustn't be copied or read through for each variant.
  run_case("a long default, against many variants", () => {
    long = Language.parse("en" + "-x".repeat(repeats * 5))
    negotiate_variants(french, many, long).best() is none
      and negotiate_languages(french.accept_language, languages, long).best() is none
  })
}

fn run_vary() {
  variants = two_variants()

  run_case("Vary, for many variants after one with many parameters", () => {
    long =
      Variant.parse("text/html" + List.filled_by(repeats, number => ";p{number}=v").join(""), "en")
    vary([long, long].list() + List.filled(repeats, variants[0])) == "Accept"
  })
}

// These are small, and show what an everyday request costs.
fn run_browser_requests() {
  offers = two_offers()
  variants = two_variants()

  run_case("a browser's header, 100,000 times", () => {
    list = "text/html,application/xhtml+xml,application/xml;q=0.9,image/avif,image/webp,*/*;q=0.8"
    for _ in 0..100_000 {
      if negotiate(list, offers).best()?.offer_index != 0 { return false }
    }

    true
  })

  run_case("a browser's three headers, 100,000 times", () => {
    headers = Headers {
      accept: ["text/html,application/xhtml+xml,application/xml;q=0.9,image/webp,*/*;q=0.8"],
      accept_language: ["de-CH,de;q=0.9,en-US;q=0.8,en;q=0.7"],
      accept_encoding: ["gzip, deflate, br, zstd"],
    }

    for _ in 0..100_000 {
      if best_index(headers, variants) != 0 { return false }
    }

    true
  })
}

fn main() {
  run_huge_lists()
  run_huge_headers()
  run_entries_against_long_offers()
  run_entries_against_long_names()
  run_ties()
  run_type_places()
  run_stand_ins()
  run_defaults()
  run_vary()
  run_browser_requests()
}
