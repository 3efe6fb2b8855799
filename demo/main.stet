// Shows how a program that can answer in four formats would treat an Accept header, which is its
// argument. Without one, it treats the client as accepting anything.

import mediatypes { MediaType, Ranking }

const formats: List<Text> = [
  "application/json",
  "application/ld+json",
  "text/html;charset=utf-8",
  "text/csv",
]

fn print_ranking(ranking: Ranking) {
  Console.print(match ranking.best() {
    some(choice) => "Answer in {choice.offer}, because of {choice.preference}"
    none => "No format is acceptable"
  })

  for choice in ranking.accepted {
    Console.print("  {choice.preference.weight} {choice.offer}, by {choice.preference}")
  }

  for refusal in ranking.refused {
    Console.print(match refusal.preference {
      some(preference) => "  refused {refusal.offer}, by {preference}"
      none => "  unmatched {refusal.offer}"
    })
  }
}

fn main() -> u8 {
  offers = formats.map(format => MediaType.parse(format))
  header = Env.args().first() else "*/*"
  ranking = mediatypes.negotiate(header, offers) catch error {
    Log.line("malformed Accept header: {error}")
    return 1
  }

  print_ranking(ranking)
  0
}
