// Made-up towns for the tests. A junction has a name like 2.3, which is 2 east and 3 north on a
// grid.

import random
import ./compass { Point }
import ./map_file
import ./sidewalks { Sidewalks }

pub const block_metres = 100

// The example map.
pub const millbrook_file: [u8] = embed "../examples/millbrook.txt"

pub fn millbrook() -> Sidewalks {
  Sidewalks(map_file.parse(millbrook_file.utf8() else panic("the example is text")))
}

// A full grid of quiet streets, with ten mailboxes on every side, and the start in one corner.
pub fn even_town(size: Int, extra_lines: Str = "") -> Sidewalks {
  var text = junction_lines(size) + "start Home 0.0 north-east\n{extra_lines}\n"
  for road in roads(size) {
    text.add("street {road.name} {road.first} {road.last} {block_metres} left 10 right 10\n")
  }

  Sidewalks(map_file.parse(text))
}

// A grid with missing blocks, busy roads, crossings, refusals and refill boxes, all at random.
pub fn random_town(seed: Int, size: Int) -> Text {
  var rng = random.new(seed), text = junction_lines(size), junctions = List<Text>()
  for road in roads(size) {
    if not junctions.is_empty() and rng.chance(0.15) { continue }
    (first, last) = if rng.chance(0.5) { (road.first, road.last) } else { (road.last, road.first) }
    junctions.append([first, last])
    text.add(random_block(Road { name: road.name, first, last }, edit rng))
  }

  for number in 0..=rng.below(4) {
    kind = if number == 0 { "start" } else { "refill" }
    corner = ["north-east", "south-east", "south-west", "north-west"][rng.below(4)]
    text.add("{kind} Place{number} {junctions[rng.below(junctions.size)]} {corner}\n")
  }

  text
}

// In the random towns, the eligible sides go from nearly all at the first to none at the last.
pub const worths = [100, 30, 15, 10, 8, 7, 6, 5, 4]

// The same town, with every block so many times as long.
pub fn lengthened(town: Str, times: Int) -> Text {
  town.lines()
    .map(line => {
      var words = line.words().map(word => copy word)
      if line.starts_with("street") {
        words[4] = "{times * (words[4].to_int() else panic("it's a length"))}"
      }

      words.join(" ")
    })
    .join("\n")
}

// A block of a straight road. Its left and right are as seen from the start, unless it's reversed,
// and so written from its far end.
pub data Block {
  metres: Int,
  left: Int,
  right: Int,
  left_no_ads: Int = 0,
  is_reversed: Bool = false,
}

pub fn Block.new(metres: Int, left: Int, right: Int = 0) -> Block { Block { metres, left, right } }

// Reverses about half of a random road's blocks.
pub fn partly_reversed(road: [Block]) -> List<Block> {
  road.map(block => Block { ..block, is_reversed: block.metres % 2 == 1 })
}

// Empty lanes, each with a hamlet at its end that has houses on one side or both.
pub fn hamlets(edit rng: random.Rng) -> List<Block> {
  var road = List<Block>()
  for _ in 0..=rng.below(3) {
    road.push(Block(50 + rng.below(1500), 0))
    most = [4, 12, 40][rng.below(3)]
    for _ in 0..=rng.below(3) {
      left = rng.below(most + 1)
      right = if rng.chance(0.5) { rng.below(most + 1) } else { 0 }
      road.push(Block(20 + rng.below(200), left, right))
    }
  }

  partly_reversed(road)
}

// Quiet roads without forks that leave the start, to the east, west, north and south. Each block
// has its own name, like 1.0 for the first block of the second road.
pub fn straight_roads(ways: [List<Block>], extra_lines: Str = "") -> Sidewalks {
  var text = "junction home 0 0\nstart Home home north-east\n{extra_lines}\n"
  for number, road in ways {
    (east, north) = [(1, 0), (-1, 0), (0, 1), (0, -1)][number]
    for at, Block { metres, left, right, left_no_ads, is_reversed } in road {
      (near, far) = (if at == 0 { "home" } else { "{number}.{at - 1}" }, "{number}.{at}")
      ends = if is_reversed { "{far} {near}" } else { "{near} {far}" }
      text.add("junction {far} {east * (at + 1)} {north * (at + 1)}\n")
      text.add("street {far} {ends} {metres} left {left} no-ads {left_no_ads} right {right}\n")
    }
  }

  Sidewalks(map_file.parse(text))
}

pub type Dot = (Int, Int)  // East and north.

const dot_metres = 40

// Junctions that are scattered on a fine grid, and joined at any angle. So there are bends, narrow
// forks, diagonals, bridges and junctions of many streets. With so few names, a street often leaves
// a junction two or three times.
pub fn crooked_town(seed: Int, size: Int) -> Text {
  var rng = random.new(seed), dots = List<Dot>(), text = ""
  while dots.size < 3 * size {
    dots.push_unique((rng.below(2 * size + 1), rng.below(2 * size + 1)))
  }

  for dot in dots {
    text.add("junction {name_of(dot)} {dot_metres * dot.0} {dot_metres * dot.1}\n")
  }

  var blocks = List<(Dot, Dot)>(), names = Map<(Dot, Dot), Text>(), lines = List<Text>()
  for _ in 0..=rng.below(16 * size) {
    [first, last] = rng.sample(dots, 2)[..] else panic("there are enough junctions")
    if ways_out(blocks, first).any(way => is_same_way(way, way_between(first, last)))
        or ways_out(blocks, last).any(way => is_same_way(way, way_between(last, first))) {
      continue
    }

    bridged = blocks.filter(other => may_meet((first, last), other)).map(other => names[other])
    if not bridged.is_empty() and rng.chance(0.8) { continue }
    blocks.push((first, last))
    road = Road {
      name: ["Ash", "Elm", "Oak"][rng.below(3)],
      first: name_of(first),
      last: name_of(last),
    }

    names[(first, last)] = road.name
    lines.push(random_block(road, edit rng, bridged, least_metres(first, last)))
  }

  for number, line in lines {
    text.add(if stops_short(blocks[number], blocks) { line.replace("busy", "") } else { line })
  }

  // A place can't be in line with a road.
  var sites = List<Text>()
  for dot in dots {
    ways = ways_out(blocks, dot)
    for point in Point.all {
      if not ways.is_empty() and ways.all(way => leftward(way, (point.x, point.y)) != 0) {
        sites.push("{name_of(dot)} {point.word}")
      }
    }
  }

  for number, site in rng.sample(sites, 1 + rng.below(4)) {
    text.add("{if number == 0 { "start" } else { "refill" }} Place{number} {site}\n")
  }

  text
}

fn name_of(dot: Dot) -> Text { "{dot.0}.{dot.1}" }
fn way_between(from: Dot, to: Dot) -> Dot { (to.0 - from.0, to.1 - from.1) }
fn leftward(way: Dot, other: Dot) -> Int { way.0 * other.1 - way.1 * other.0 }
fn is_same_way(a: Dot, b: Dot) -> Bool { leftward(a, b) == 0 and a.0 * b.0 + a.1 * b.1 > 0 }

// Half the straight line, rounded up.
fn least_metres(first: Dot, last: Dot) -> Int {
  (east, north) = way_between(first, last)
  (F64(east).hypot(F64(north)) * F64(dot_metres) / 2.0).ceil().to_int() else panic("it's a number")
}

fn ways_out(blocks: [(Dot, Dot)], dot: Dot) -> List<Dot> {
  blocks
    .filter(((first, last)) => first == dot or last == dot)
    .map(((first, last)) => way_between(dot, if first == dot { last } else { first }))
}

// Whether two blocks that share no junction each have an end on either side of the other's line.
fn may_meet(a: (Dot, Dot), b: (Dot, Dot)) -> Bool {
  not [a.0, a.1].any(dot => dot == b.0 or dot == b.1) and [(a, b), (b, a)].all(((line, ends)) => {
    way = way_between(line.0, line.1)
    leftward(way, way_between(line.0, ends.0)) * leftward(way, way_between(line.0, ends.1)) <= 0
  })
}

// Whether the line from `p` to `q` has a point that's at most 20 m straight on from `from` past
// `end`. It steps along that line, in parts so fine that it can't miss the nearest such point.
pub fn is_just_beyond(from: Dot, end: Dot, p: Dot, q: Dot, metres_apart: Int) -> Bool {
  (way, line) = (way_between(from, end), way_between(p, q))
  parts = if leftward(way, line) == 0 { line.0.gcd(line.1) } else { leftward(way, line).abs() }
  for at in 0..=parts {
    east = metres_apart * ((p.0 - end.0) * parts + line.0 * at)
    north = metres_apart * ((p.1 - end.1) * parts + line.1 * at)
    is_straight_on = (east, north) == (0, 0) or is_same_way(way, (east, north))
    if is_straight_on and east.pow(2) + north.pow(2) <= (20 * parts).pow(2) { return true }
  }

  false
}

// Whether a block has a dead end with another block just beyond it, and so can't be busy.
fn stops_short(block: (Dot, Dot), blocks: [(Dot, Dot)]) -> Bool {
  [block, (block.1, block.0)].any(((from, end)) => {
    ways_out(blocks, end).size == 1
      and blocks.any(
        other => other != block and is_just_beyond(from, end, other.0, other.1, dot_metres)
      )
  })
}

fn random_block(road: Road, edit rng: random.Rng, bridged: [Text] = [], shortest: Int = 1) -> Text {
  sides = "left {random_mailboxes(edit rng)} right {random_mailboxes(edit rng)}"
  bridge = if bridged.is_empty() { "" } else { "bridge {bridged.join(" ")}" }
  kind = "{if rng.chance(0.25) { "busy" } else { "" }} {bridge}"
  metres = max(block_metres + 10 * rng.below(5), shortest)
  street = "street {road.name} {road.first} {road.last} {metres} {sides} {kind}\n"
  if rng.chance(0.3) { "{street}crossing {road.first} toward {road.last}\n" } else { street }
}

fn random_mailboxes(edit rng: random.Rng) -> Text {
  total = rng.below(25)
  "{total} no-ads {rng.below(min(total, 4) + 1)}"
}

data Road { name: Text, first: Text, last: Text }

fn junction_lines(size: Int) -> Text {
  var text = ""
  for east in 0..size {
    for north in 0..size {
      text.add("junction {east}.{north} {east * block_metres} {north * block_metres}\n")
    }
  }

  text
}

fn roads(size: Int) -> List<Road> {
  var found = List<Road>()
  for line in 0..size {
    for at in 1..size {
      found.push(Road { name: "Row{line}", first: "{at - 1}.{line}", last: "{at}.{line}" })
      found.push(Road { name: "Column{line}", first: "{line}.{at - 1}", last: "{line}.{at}" })
    }
  }

  found
}
