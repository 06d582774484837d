test kilometres {
  1      => "0.1 km"
  1000   => "1.0 km"
  12_301 => "12.4 km"
}

test hours {
  1   => "5 min"
  56  => "1 h 00 min"
  305 => "5 h 05 min"
}

test "a long paragraph is wrapped beside its margin" {
  expect paragraph("1. ", "ábcdefghi ".repeat(8))
    == "1. {"ábcdefghi ".repeat(7).trim()}\n   ábcdefghi\n"
}

test "a distance isn't parted from its unit" {
  filler = "x".repeat(73)
  expect paragraph("1. ", "{filler} 120 m to Elm Street") == "1. {filler}\n   120 m to Elm Street\n"
}
