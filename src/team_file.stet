// Reads a team file. README.md describes the format.

import ./campaign { Amount, Limits, Member }
import ./line_format { Mistake, bad }

const form = "helper NAME [minutes N] [bag N]"

// A helper has the `usual` limits, except for those on their line.
pub fn parse(text: Str, usual: Limits) -> List<Member> {
  var team = Map<Text, Member>()
  line_format.each_line(text, (_, words) => {
    member = member_of(words, usual)
    if team.has(member.name) { fail bad("there's already a helper named \"{member.name}\"") }
    team[member.name] = member
  })

  if team.is_empty() {
    fail Mistake { line: none, message: "the team has no helper. Add a line: {form}" }
  }

  team.values()
}

fn member_of(words: [Text], usual: Limits) -> Member {
  ["helper", name, ..] = words else fail bad("expected: {form}")
  limits = match words[2..] {
    [] => usual
    ["minutes", minutes] => Limits { ..usual, minutes: amount(minutes) }
    ["bag", bag] => Limits { ..usual, bag: amount(bag) }
    ["minutes", minutes, "bag", bag] => Limits {
      ..usual,
      minutes: amount(minutes),
      bag: amount(bag),
    }
    else => fail bad("expected: {form}")
  }

  Member { name, limits }
}

fn amount(word: Str) -> Amount {
  if word.to_int() is some(number) and Amount.of(number) is some(valid) { return valid }
  fail bad("\"{word}\" isn't a number from 1 to 1,000,000,000")
}
