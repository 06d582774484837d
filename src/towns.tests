// Made-up towns for the tests, on a grid of junctions named like 2.3, which is 2 east and 3 north.

import random
import ./map_file
import ./sidewalks { Sidewalks }

pub const block_metres = 100

// A full grid of quiet streets, with ten mailboxes on every side, and the start in one corner.
pub fn even_town(size: Int, extra_lines: Str = "") -> Sidewalks {
  var text = junction_lines(size) + "start Home 0.0 north-east\n{extra_lines}\n"
  for road in roads(size) {
    text.add("street {road.name} {road.first} {road.last} {block_metres} left 10 right 10\n")
  }

  Sidewalks(map_file.parse(text))
}

// A grid with missing blocks, busy roads, crossings, refusals and refill boxes, all at random.
pub fn random_town(seed: Int, size: Int) -> Text {
  var rng = random.new(seed), text = junction_lines(size), junctions = List<Text>()
  for road in roads(size) {
    if not junctions.is_empty() and rng.chance(0.15) { continue }
    (first, last) = if rng.chance(0.5) { (road.first, road.last) } else { (road.last, road.first) }
    junctions.append([first, last])
    sides = "left {random_mailboxes(edit rng)} right {random_mailboxes(edit rng)}"
    busy = if rng.chance(0.25) { "busy" } else { "" }
    text.add(
      "street {road.name} {first} {last} {block_metres + 10 * rng.below(5)} {sides} {busy}\n"
    )
    if rng.chance(0.3) { text.add("crossing {first} toward {last}\n") }
  }

  for number in 0..=rng.below(4) {
    kind = if number == 0 { "start" } else { "refill" }
    corner = ["north-east", "south-east", "south-west", "north-west"][rng.below(4)]
    text.add("{kind} Place{number} {junctions[rng.below(junctions.size)]} {corner}\n")
  }

  text
}

fn random_mailboxes(edit rng: random.Rng) -> Text {
  total = rng.below(25)
  "{total} no-ads {rng.below(min(total, 4) + 1)}"
}

data Road { name: Text, first: Text, last: Text }

fn junction_lines(size: Int) -> Text {
  var text = ""
  for east in 0..size {
    for north in 0..size {
      text.add("junction {east}.{north} {east * block_metres} {north * block_metres}\n")
    }
  }

  text
}

fn roads(size: Int) -> List<Road> {
  var found = List<Road>()
  for line in 0..size {
    for at in 1..size {
      found.push(Road { name: "Row{line}", first: "{at - 1}.{line}", last: "{at}.{line}" })
      found.push(Road { name: "Column{line}", first: "{line}.{at - 1}", last: "{line}.{at}" })
    }
  }

  found
}
