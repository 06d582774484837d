import ./map_file
import ./planner
import ./sidewalks { Sidewalks }

test kilometres {
  1      => "0.1 km"
  1000   => "1.0 km"
  12_301 => "12.4 km"
}

test hours {
  1   => "5 min"
  56  => "1 h 00 min"
  305 => "5 h 05 min"
}

test "a long paragraph is wrapped beside its margin" {
  expect paragraph("1. ", "ábcdefghi ".repeat(8))
    == "1. {"ábcdefghi ".repeat(7).trim()}\n   ábcdefghi\n"
}

test "a distance isn't parted from its unit" {
  filler = "x".repeat(73)
  expect paragraph("1. ", "{filler} 120 m to Elm Street") == "1. {filler}\n   120 m to Elm Street\n"
}

// The sheet for two blocks in a line, with a box between them and 200 leaflets to a bag, cut down
// to the start of each paragraph.
fn outline(second_street: Str, first_takers: Int, second_takers: Int) -> List<Text> {
  walks = Sidewalks(map_file.parse("""
    junction a 0 0
    junction b 3000 0
    junction c 6000 0
    street Ash a b 3000 left {first_takers} right 0
    street {second_street} b c 3000 left {second_takers} right 0
    start Home a north
    refill Shop b north
    """))
  campaign = Campaign { leaflets: 400, helpers: 1, bag: 200, worth: 100, rest: 20 }
  text = sheet(walks.map, campaign, planner.make_plan(walks, campaign).routes[0], 1, 1)
  text.lines()
    .filter(line => line.starts_with("BAG") or line.get(4) == '.')
    .map(line => line.replace("[ ]", "").words().list()[..2].join(" "))
}

test "the rest follows the step that reaches half, and not one that's a leaflet short" {
  expect outline("Elm", 100, 100)[..4] == ["BAG 1", "1. DELIVER", "2. REST", "3. DELIVER"]
  expect outline("Elm", 99, 100)[..4] == ["BAG 1", "1. DELIVER", "2. DELIVER", "3. REST"]
}

test "a rest doesn't split a step that goes on along a street" {
  expect outline("Ash", 100, 100) == ["BAG 1", "1. DELIVER", "2. REST", "3. walk"]
}

test "a rest after a bag's last step comes before the refill" {
  expect outline("Ash", 200, 200)
    == ["BAG 1", "1. DELIVER", "2. REST", "BAG 2", "3. DELIVER", "4. walk"]
}
