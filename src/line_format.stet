// The lines of an input file: their words, quotes and comments, and the mistakes in them.

import shlex

pub data Mistake { line: Int?, message: Text }

pub fn Mistake.words(self, file: Str) -> Text {
  if @line is some(number) { "line {number} of the {file}: {@message}" } else { @message }
}

// What's wrong with the line that's being read.
pub data BadLine { message: Text }

pub fn bad(message: Str) -> BadLine { BadLine { message } }

// Calls `handle` with the number and the words of each line that has any.
pub fn each_line(text: Str, handle: fn(Int, [Text]) fails BadLine) {
  for index, content in text.trim_prefix("\u{feff}").lines() {
    number = index + 1
    {
      words = split_line(content)
      if not words.is_empty() { handle(number, words) }
    } catch bad {
      fail Mistake { line: number, message: bad.message }
    }
  }
}

fn split_line(content: Str) -> List<Text> {
  if has_bare_escape(content) {
    fail bad(
      "put a name that has an apostrophe or a backslash in double quotes. Single quotes won't do"
    )
  }

  words = shlex.split(content, skip_comments: true)
    else fail bad("a quote isn't closed. Put a name that has an apostrophe in double quotes")
  if words.any(word => word.is_blank() or word.chars.any(c => c.is_unsafe_to_print())) {
    fail bad("a name can't be blank or hold control characters")
  }

  words
}

type Context = between_words | in_word | in_quotes | escaped

// Whether there's an apostrophe or a backslash outside double quotes and comments. shlex would take
// it as quoting, and drop it from the name.
fn has_bare_escape(content: Str) -> Bool {
  var context = Context.between_words
  for byte in content.bytes {
    context = match (context, byte) {
      (:in_quotes, '"') => :in_word
      (:in_quotes, '\\') => :escaped
      (:in_quotes | :escaped, _) | (_, '"') => :in_quotes
      (:between_words, '#') => return false
      (_, '\'' | '\\') => return true
      (_, ' ' | '\t' | '\r') => :between_words
      else => :in_word
    }
  }

  false
}
