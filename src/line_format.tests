// Every text of up to `size` of these characters.
fn spellings(size: Int) -> List<Text> {
  if size == 0 { return [""] }
  characters = ["a", "é", "$", "#", "'", `"`, `\`, " ", "\t", "\r", "\u{c}"]
  spellings(size - 1).flat_map(text => characters.map(next => "{text}{next}")) + [""]
}

// Whether what follows `before` on a line is outside quotes and comments. It is if the splitter has
// no quote open there, and would take notice of another letter.
fn is_in_the_open(before: Str) -> Bool {
  words = shlex.split(before, skip_comments: true)
  words is not none and words != shlex.split("{before}x", skip_comments: true)
}

test "an apostrophe or a backslash is refused just if it's outside double quotes and comments" {
  for text in spellings(5) {
    var is_stray = false, message = ""
    for at, byte in text.bytes {
      if byte is '\'' | '\\' and is_in_the_open(text[..at]) { is_stray = true }
    }

    _ = split_line(text) catch bad { message = bad.message }
    expect (text, message.contains("backslash")) == (text, is_stray)
  }
}
