test "a member has just the limits that are on their line" {
  text = """
    \u{feff}# Saturday
    helper Ann minutes 1000000000 bag 1

    helper "Mr O'Neill" bag 400  # he's strong\r
    helper bag minutes 1
    helper ann
    """
  expect parse(text) == [
    Member { name: "Ann", own_bag: 1, own_minutes: 1_000_000_000 },
    Member { name: "Mr O'Neill", own_bag: 400 },
    Member { name: "bag", own_minutes: 1 },
    Member { name: "ann" },
  ]
}

// The message for a line that follows Ann's.
fn complaint(line: Str) -> Text {
  _ = parse("helper Ann\n\n{line}") catch mistake {
    return if mistake.line == 3 { mistake.message } else { "at another line" }
  }

  "accepted"
}

test complaint {
  `helper "Ann" bag 9`       => `there's already a helper named "Ann"`
  `helper ""`                => "a name can't be blank or hold control characters"
  "helper O'Neill"           => "put a name that has an apostrophe or a backslash in double quotes. Single quotes won't do"
  "helper Cy minutes 0"      => `"0" isn't a number from 1 to 1,000,000,000`
  "helper Cy minutes 2h"     => `"2h" isn't a number from 1 to 1,000,000,000`
  "helper Cy bag 1000000001" => `"1000000001" isn't a number from 1 to 1,000,000,000`
}

test "a line with a word that's missing, extra or out of order is refused" {
  line = each("Cy", "helper", "helper Cy Lee", "helper Cy bag", "helper Cy bag 9 minutes 9")
  expect complaint(line) == "expected: {form}"
}

test "a team needs a helper" {
  expect parse(each("", "# Nobody yet\n\n")) fails Mistake { line: none, .. }
}

test "no text makes the team's reader panic" (text: Text) { _ = complaint(text) }
