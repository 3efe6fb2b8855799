import mediatypes {
  Coding, HeaderError, Language, NameOutcome, NameRanking, negotiate_codings, negotiate_languages,
}

fn describe<Offer: Shown>(outcomes: [NameOutcome<Offer>]) -> List<Text> {
  outcomes.map(outcome => {
    mark = if outcome.is_fallback { " as a fallback" } else { "" }
    match outcome.preference {
      some(entry) => "{outcome.offer} by {entry}{mark}"
      none => "{outcome.offer}{mark}"
    }
  })
}

fn languages(lines: [Text], tags: Str = "en en-US en-GB eng") -> NameRanking<Language> {
  negotiate_languages(lines, tags.words().map(tag => Language.parse(tag)))
}

fn with_default(default_tag: Str, lines: [Text], tags: Str) -> NameRanking<Language> {
  offers = tags.words().map(tag => Language.parse(tag))
  negotiate_languages(lines, offers, Language.parse(default_tag))
}

fn codings(lines: [Text], names: Str = "identity gzip br") -> NameRanking<Coding> {
  negotiate_codings(lines, names.words().map(name => Coding.parse(name)))
}

test "en-GB serves en, after en-GB itself, but never en-US" {
  ranking = languages(["en-GB"])
  expect describe(ranking.accepted) == ["en-gb by en-gb", "en by en-gb"]
  expect describe(ranking.refused) == ["en-us", "eng"]
  expect ranking.best()?.offer_index == 2
  expect ranking.refused.map(outcome => outcome.offer_index) == [1, 3]
}

test "the longest match decides" {
  ranking = languages([each("en;q=0.5, en-US;q=0", "en-US;q=0, en;q=0.5")])
  expect describe(ranking.accepted) == ["en by en;q=0.5", "en-gb by en;q=0.5"]
  expect describe(ranking.refused) == ["en-us by en-us;q=0", "eng"]
}

test "a star is less specific than a tag of one letter" {
  expect describe(languages(["*, x;q=0"], "x").refused) == ["x by x;q=0"]
}

test "the earlier of two equal matches decides" {
  expect describe(languages(["en;q=0.1, EN, en;q=0"], "en").accepted) == ["en by en;q=0.1"]
  expect describe(languages(["*;q=0", "*"], "en").refused) == ["en by *;q=0"]
}

test "nothing stands in against a zero" {
  expect describe(languages(["en-GB, *;q=0"]).accepted) == ["en-gb by en-gb"]
  expect describe(languages(["en-GB, en;q=0"]).accepted) == ["en-gb by en-gb"]
}

test "nothing stands in against a match by name, however light" {
  expect describe(languages(["zh-Hant-TW, zh;q=0.1"], "zh-Hant").accepted)
    == ["zh-hant by zh;q=0.1"]
}

test "an entry of weight zero doesn't stand in" {
  expect describe(languages(["en-GB;q=0, *;q=0.3"]).accepted)
    == ["en by *;q=0.3", "en-us by *;q=0.3", "eng by *;q=0.3"]
  expect describe(languages(["en-GB;q=0"], "en").refused) == ["en"]
}

test "the heaviest entry stands in, and then the earliest" {
  expect describe(languages(["en-AU;q=0.4, en-NZ;q=0.6, *;q=0.1"]).accepted)
    == ["en by en-nz;q=0.6", "en-us by *;q=0.1", "en-gb by *;q=0.1", "eng by *;q=0.1"]
  expect describe(languages(["en-NZ-x, en-AU"], "en").accepted) == ["en by en-nz-x"]
}

test "a stand-in decides even if the star is heavier" {
  expect describe(languages(["*, en-GB;q=0.1"], "en de").accepted)
    == ["de by *", "en by en-gb;q=0.1"]
}

test "a stand-in ranks between a match of its own weight and one that's a thousandth lighter" {
  expect describe(languages(["en-GB;q=0.002, de;q=0.001, *;q=0.002"], "de en fr").accepted)
    == ["fr by *;q=0.002", "en by en-gb;q=0.002", "de by de;q=0.001"]
}

test "among stand-ins of equal weight, the tag with more parts comes first" {
  cases: List<(Str, Str)> = [
    ("zh-Hant-TW", "zh-hant zh"),
    ("zh-Hant-TW, en", "en zh-hant zh"),
    ("en-GB, zh-Hant-TW", "zh-hant zh en"),
    ("zh-CN, zh-Hant-TW;q=0.999", "zh zh-hant"),
    ("zh-CN, zh;q=0.9", "zh zh-hant"),
    ("zh-Hant-TW, zh;q=0.9", "zh zh-hant"),
  ]

  (line, tags) = cases[each(0..cases.size)]
  ranking = languages([line], "zh zh-Hant en")
  expect ranking.accepted.map(outcome => outcome.offer.tag).join(" ") == tags
}

test "only the parts of the offered tag count, and not its length or the entry's parts" {
  expect describe(languages(["abcdefgh-x-y-z, a-b-c"], "abcdefgh a-b").accepted)
    == ["a-b by a-b-c", "abcdefgh by abcdefgh-x-y-z"]
}

test "no number of parts lifts a stand-in above a match, or above a heavier stand-in" {
  long = "a" + "-b".repeat(5000)
  ranking = languages(["{long}-c-d;q=0.5, de;q=0.5, en-GB;q=0.501"], "{long} {long}-c de en")
  expect ranking.accepted.map(outcome => outcome.offer_index) == [3, 2, 1, 0]
}

test "stand-ins have the two limits that README.md gives" {
  expect languages(["en-US, de;q=0.9"], "en de").best()?.offer.tag == "en"
  expect languages(["en-US, de;q=0.9, en;q=0.8"], "en de").best()?.offer.tag == "de"

  line = each("zh-CN, zh;q=0.9", "zh-Hant-TW, zh;q=0.9")
  expect languages([line], each("zh zh-Hant", "zh-Hant zh")).best()?.offer_index == 0

  expect languages(["en-US"], "en-GB").best() is none
  expect describe(with_default("en-GB", ["en-US"], "de en-GB").accepted) == ["en-gb as a fallback"]
}

test "a missing Accept-Language accepts every language, and an empty one accepts none" {
  expect describe(languages([]).accepted) == ["en", "en-us", "en-gb", "eng"]
  expect languages([""]).best() is none
}

test "a malformed Accept-Language fails, even with no offers" {
  expect languages(["de", "fr, en_US"], "") fails HeaderError {
    header: :accept_language,
    line_index: 1,
    problem: :expected_language,
    offset: 4,
  }
}

test "if no language would be accepted, just the default is, as a fallback" {
  ranking = with_default(each("en", "EN"), [each("fr", "", "en-GB;q=0")], "de en-US en")
  expect describe(ranking.accepted) == ["en as a fallback"]
  expect describe(ranking.refused) == ["de", "en-us"]
}

test "a default that's offered twice is a fallback twice" {
  expect with_default("en", ["fr"], "en de en").accepted.map(outcome => outcome.offer_index)
    == [0, 2]
}

test "a default that isn't offered changes nothing" {
  ranking = with_default(each("es", "en-GB"), ["fr"], "de en-US en")
  expect ranking.best() is none and ranking == languages(["fr"], "de en-US en")
}

test "the default changes nothing if some language is accepted" {
  lines: List<Text> = [each("fr, de;q=0.001", "de-CH", "en-GB", "en", "*")]
  expect with_default("en", lines, "de en") == languages(lines, "de en")
  expect with_default("en", [], "de en") == languages([], "de en")
}

test "a default that the client weighted zero stays refused" {
  entry = each("en-us;q=0", "en;q=0", "*;q=0")
  expect describe(with_default("en-US", ["fr, {entry}"], "en-US").refused) == ["en-us by {entry}"]
}

test "identity is accepted below every weight, and no other coding is accepted unasked" {
  ranking = codings(["br;q=0.001"])
  expect describe(ranking.accepted) == ["br by br;q=0.001", "identity"]
  expect describe(ranking.refused) == ["gzip"]
  expect describe(codings([""]).accepted) == ["identity"]
}

test "the earliest entry that names a coding decides, or else the earliest star" {
  expect describe(codings([each("*;q=0.5, br", "*;q=0.5, BR, *, br;q=0")]).accepted)
    == ["br by br", "identity by *;q=0.5", "gzip by *;q=0.5"]
}

test "identity can be refused, by name or by a star" {
  expect codings(["identity;q=0"]).best() is none
  expect describe(codings(["identity;q=0"]).refused) == ["identity by identity;q=0", "gzip", "br"]
  expect describe(codings(["*;q=0, br"]).refused) == ["identity by *;q=0", "gzip by *;q=0"]
}

test "a coding is only matched by its whole name" {
  expect codings(["x, gzip-9"], "x-gzip gzip").best() is none
}

test "without Accept-Encoding, identity comes first and the other codings keep their order" {
  expect describe(codings([], "gzip br identity").accepted) == ["identity", "gzip", "br"]
}

test "a malformed Accept-Encoding fails" {
  expect codings(["gzip/9"]) fails HeaderError {
    header: :accept_encoding,
    line_index: 0,
    problem: :expected_coding,
    offset: 0,
  }
}

test "a decimal comma without quotes makes two good entries" {
  ranking = codings(["gzip;q=0,5"], "gzip identity 5")
  expect describe(ranking.accepted) == ["5 by 5", "identity"]
  expect describe(ranking.refused) == ["gzip by gzip;q=0"]
}
