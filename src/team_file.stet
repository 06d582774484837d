// Reads a team file. README.md describes the format.

import ./campaign { Amount, Member }
import ./line_format { Mistake, bad }

const form = "helper NAME [minutes N] [bag N]"

pub fn parse(text: Str) -> List<Member> {
  var team = Map<Text, Member>()
  line_format.each_line(text, (_, words) => {
    ["helper", name, ..] = words else fail bad("expected: {form}")
    member = member_of(name, words[2..])
    if team.has(name) { fail bad("there's already a helper named \"{name}\"") }
    team[name] = member
  })

  if team.is_empty() {
    fail Mistake { line: none, message: "the team has no helper. Add a line: {form}" }
  }

  team.values()
}

fn member_of(name: Str, words: [Text]) -> Member {
  match words {
    [] => Member { name }
    ["minutes", minutes] => Member { name, own_minutes: amount(minutes) }
    ["bag", bag] => Member { name, own_bag: amount(bag) }
    ["minutes", minutes, "bag", bag] => Member {
      name,
      own_minutes: amount(minutes),
      own_bag: amount(bag),
    }
    else => fail bad("expected: {form}")
  }
}

fn amount(word: Str) -> Amount {
  if word.to_int() is some(number) and Amount.of(number) is some(valid) { return valid }
  fail bad("\"{word}\" isn't a number from 1 to 1,000,000,000")
}
