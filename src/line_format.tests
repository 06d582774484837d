import shlex

// Every text of up to `size` of these characters.
fn spellings(size: Int) -> List<Text> {
  if size == 0 { return [""] }
  characters = ["a", "é", "$", "#", "'", `"`, `\`, " ", "\t", "\r", "\u{c}"]
  spellings(size - 1).flat_map(text => characters.map(next => "{text}{next}")) + [""]
}

// Whether what follows `before` on a line is outside quotes and comments. It is if a shell has no
// quote open there, and would take notice of another letter.
fn is_in_the_open(before: Str) -> Bool {
  words = shlex.split(before, skip_comments: true)
  words is not none and words != shlex.split("{before}x", skip_comments: true)
}

test "an apostrophe or a backslash is refused just if it's outside double quotes and comments" {
  for text in spellings(5) {
    var is_stray = false, message = ""
    for at, byte in text.bytes {
      if byte is '\'' | '\\' and is_in_the_open(text[..at]) { is_stray = true }
    }

    _ = split_line(text) catch bad { message = bad.message }
    expect (text, message.contains("backslash")) == (text, is_stray)
  }
}

test "a line is split as a shell would split it, apart from a backslash before a dollar" {
  for text in spellings(5).filter(text => not text.contains(`\$`)) {
    words = split_line(text) catch bad {
      if bad.message.contains("isn't closed") {
        expect bad.message == "a double quote isn't closed"
        expect shlex.split(text, skip_comments: true) is none
      }

      continue
    }

    expect (text, shlex.split(text, skip_comments: true)) == (text, some(words))
  }
}

// The ways to write a name between double quotes. A backslash may stay single, unless a quote,
// another backslash or the closing quote comes next.
fn quotings(name: Str) -> List<Text> {
  if name.is_empty() { return [""] }
  (first, rest) = (name[..1], name[1..])
  var ways: List<Text> = [if first is `"` | `\` { `\` + first } else { copy first }]
  if first == `\` and rest.get(0) is some(next) and next is not '"' | '\\' { ways.push(first) }
  ways.flat_map(way => quotings(rest).map(others => way + others))
}

test "a name in double quotes is read back just as it was meant" {
  neighbors = ["", "a", `"`, `\`]
  for byte in u8(' ')..='~' {
    for before in neighbors {
      for after in neighbors {
        name = "x{before}{Char(byte)}{after}"
        for written in quotings(name) {
          expect split_line("helper \"{written}\" bag 9") == ["helper", name, "bag", "9"]
        }
      }
    }
  }
}
