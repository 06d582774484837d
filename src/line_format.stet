// The lines of an input file: their words, quotes and comments, and the mistakes in them.

pub data Mistake { line: Int?, message: Text }

pub fn Mistake.words(self, file: Str) -> Text {
  if @line is some(number) { "line {number} of the {file}: {@message}" } else { @message }
}

// What's wrong with the line that's being read.
pub data BadLine { message: Text }

pub fn bad(message: Str) -> BadLine { BadLine { message } }

// Calls `handle` with the number and the words of each line that has any.
pub fn each_line(text: Str, handle: fn(Int, [Text]) fails BadLine) {
  for index, content in text.trim_prefix("\u{feff}").lines() {
    number = index + 1
    {
      words = split_line(content)
      if not words.is_empty() { handle(number, words) }
    } catch bad {
      fail Mistake { line: number, message: bad.message }
    }
  }
}

type Context = between_words | in_word | in_quotes | after_backslash

fn split_line(content: Str) -> List<Text> {
  var words = List<Text>(), context = Context.between_words
  for c in content.chars {
    if context is :between_words {
      if c == '#' { break }
      if is_gap(c) { continue }
      words.push("")
    }

    edit word = words[words.size - 1]
    match (context, c) {
      (:after_backslash, _) => {
        if c is not '"' | '\\' { word.push('\\') }
        word.push_char(c)
        context = :in_quotes
      }
      (:in_quotes, '\\') => context = :after_backslash
      (:in_quotes, '"') => context = :in_word
      (:in_quotes, _) => word.push_char(c)
      (_, '"') => context = :in_quotes
      (_, '\'' | '\\') => fail bad(
        "put a name that has an apostrophe or a backslash in double quotes. Single quotes won't do"
      )
      _ if is_gap(c) => context = :between_words
      else => {
        word.push_char(c)
        context = :in_word
      }
    }
  }

  if context is :in_quotes | :after_backslash { fail bad("a double quote isn't closed") }
  if words.any(word => word.is_blank() or word.chars.any(c => c.is_unsafe_to_print())) {
    fail bad("a name can't be blank or hold control characters")
  }

  words
}

fn is_gap(c: Char) -> Bool { c is ' ' | '\t' | '\r' }
