// A helper who follows printed sheets around one of the grid towns of towns.tests. It knows only
// the map's text and the sheets' words, and uses none of the program's code.

type Pair = (Int, Int)  // East and north.

// A block, as seen from one of its ends.
data Road { name: Text, metres: Int, is_busy: Bool, has_crossing: Bool = false }

data Houses { takers: Int, refusers: Int }

// A junction, and one of its four quarters, such as (1, 1) for the north-east.
data Position { junction: Pair, quarter: Pair }

pub type Walker {
  roads: Map<(Pair, Pair), Road> = Map(),     // By junction and direction.
  houses: Map<(Pair, Pair), Houses> = Map(),  // By the sum of a block's ends, and the side.
  places: Map<Text, Position> = Map(),
  at: Position = Position { junction: (0, 0), quarter: (1, 1) },
  facing: Pair = (0, 0),
  in_bag: Int = 0,
  delivered: Set<(Pair, Pair)> = Set(),
  pub readonly taken: Map<Text, Int> = Map(),  // By place.
}

fn plus(a: Pair, b: Pair) -> Pair { (a.0 + b.0, a.1 + b.1) }
fn opposite(way: Pair) -> Pair { (-way.0, -way.1) }
fn left_of(way: Pair) -> Pair { (-way.1, way.0) }

fn number(word: Str) -> Int {
  word.replace(",", "").to_int() else panic("not a number: {word}")
}

fn junction_named(name: Str) -> Pair {
  (east, north) = name.cut('.')
  (number(east), number(north else ""))
}

fn way_named(word: Str) -> Pair {
  (word.count("east") - word.count("west"), word.count("north") - word.count("south"))
}

// The word that's `offset` words on from the first `marker`.
fn word_at(line: Str, marker: Str, offset: Int) -> Text {
  words = line.words().list()
  words[(words.find(marker) else panic("no {marker} in: {line}")) + offset]
}

pub fn Walker.new(town: Str) -> Walker {
  var walker = Walker {}
  for line in town.lines() {
    match line.words().list()[..] {
      ["street", name, from, to, metres, ..] => {
        (first, last) = (junction_named(from), junction_named(to))
        way = plus(last, opposite(first))
        road = Road { name, metres: number(metres), is_busy: line.contains("busy") }
        walker.roads[(first, way)] = road
        walker.roads[(last, opposite(way))] = road
        for (hand, side) in [("left", left_of(way)), ("right", opposite(left_of(way)))] {
          refusers = number(word_at(line, hand, 3))
          takers = number(word_at(line, hand, 1)) - refusers
          walker.houses[(plus(first, last), side)] = Houses { takers, refusers }
        }
      }
      ["crossing", from, _, to] => {
        key = (junction_named(from), plus(junction_named(to), opposite(junction_named(from))))
        walker.roads[key] = Road { ..walker.road(key.0, key.1), has_crossing: true }
      }
      ["start" | "refill", name, junction, corner] => {
        walker.places[name] = Position {
          junction: junction_named(junction),
          quarter: way_named(corner),
        }
      }
      else => {}
    }
  }

  walker
}

pub fn Walker.sides_delivered(self) -> Int { @delivered.size }

pub fn Walker.follow(edit self, sheet: Str, bag: Int) {
  @at = @place("Place0")

  // A line that's wrapped is indented further than a line that begins with its number.
  var lines = List<Text>()
  for row in sheet.lines()[2..] {
    if row.starts_with("      ") {
      lines[lines.size - 1].add(" {row.trim()}")
    } else {
      lines.push(row)
    }
  }

  for line in lines {
    if line.starts_with("BAG") {
      name = word_at(line, "at", 1)
      @arrive(name)
      @in_bag = number(word_at(line, "Take", 1))
      expect 0 < @in_bag <= bag
      @taken.get_or_insert(name, 0) += @in_bag
    } else if line.contains(" go ") {
      @go(line)
    } else if line.contains(" cross ") {
      @cross(line)
    }
  }

  @arrive("Place0")
}

fn Walker.road(self, junction: Pair, way: Pair) -> Road {
  @roads.get((junction, way)) else panic("no road goes {way} from {junction}")
}

fn Walker.place(self, name: Str) -> Position { @places.get(name) else panic("no place {name}") }

fn Walker.arrive(edit self, name: Str) {
  expect @in_bag == 0 and @at.junction == @place(name).junction
  @step_round_to(@place(name).quarter)
  @facing = (0, 0)
}

// Whether there's a road in the way, or the line of a lone busy road, which may go on off the map.
fn Walker.is_blocked(self, way: Pair) -> Bool {
  ways = [(1, 0), (0, 1), (-1, 0), (0, -1)]
  busy_ways = ways.filter(other => @roads.get((@at.junction, other))?.is_busy else false)
  @roads.has((@at.junction, way)) or busy_ways == [opposite(way)]
}

// Goes to another quarter of this junction, one way round or the other, without crossing anything.
fn Walker.step_round_to(edit self, goal: Pair) {
  can_get_there = [true, false].any(is_leftward => {
    var quarter = @at.quarter
    while quarter != goal {
      next = if is_leftward { left_of(quarter) } else { opposite(left_of(quarter)) }
      if @is_blocked(((quarter.0 + next.0) / 2, (quarter.1 + next.1) / 2)) { return false }
      quarter = next
    }

    true
  })

  expect can_get_there
  @at.quarter = goal
}

fn Walker.turn(edit self, line: Str, way: Pair) {
  words = if @facing == (0, 0) {
    "From here"
  } else if way == @facing {
    "Keep straight on"
  } else if way == left_of(@facing) {
    "Turn left"
  } else if way == opposite(@facing) {
    "Turn around"
  } else {
    "Turn right"
  }

  expect line.contains(words)
  @facing = way
}

fn Walker.go(edit self, line: Str) {
  way = way_named(word_at(line, "go", 1))
  side = way_named(word_at(line, "side,", -1))
  @turn(line, way)
  var metres_left = number(word_at(line, "for", 1)), passed = Houses { takers: 0, refusers: 0 }
  loop {
    @step_round_to(plus(way, side))
    road = @road(@at.junction, way)
    expect word_at(line, "along", 1) == "{road.name},"
    next = plus(@at.junction, way)
    if line.contains("DELIVER") {
      key = (plus(@at.junction, next), side)
      expect not @delivered.has(key)
      @delivered.add(key)
      houses = @houses.get(key) else panic("a block has two sides")
      passed.takers += houses.takers
      passed.refusers += houses.refusers
    }

    @at = Position { junction: next, quarter: plus(opposite(way), side) }
    metres_left -= road.metres
    if metres_left <= 0 { break }
    if @roads.get((next, side)) is some(side_street) {
      expect not side_street.is_busy and line.contains("crossing")
      @at.quarter = plus(way, side)
    }
  }

  expect metres_left == 0
  if not line.contains("DELIVER") { return }
  expect number(word_at(line, "your", -3)) == passed.takers
  expect word_at(line, "your", 1) == if side == left_of(way) { "left." } else { "right." }
  expect passed.refusers == if line.contains("Skip") { number(word_at(line, "Skip", 1)) } else { 0 }
  @in_bag -= passed.takers
  expect @in_bag >= 0
}

fn Walker.cross(edit self, line: Str) {
  name = word_at(line, "cross", 1)
  goal = way_named(word_at(line, if line.ends_with("corner.") { "corner." } else { "side." }, -1))
  (over, along) = if name.starts_with("Row") {
    ((0, goal.1), (1, 0))
  } else {
    ((goal.0, 0), (0, 1))
  }

  arm = [along, opposite(along)].first_where(way => {
    (goal == over or goal == plus(over, way))
      and @roads.get((@at.junction, way)) is some(road)
      and road.name == name
      and (road.has_crossing or not road.is_busy)
  }) else panic("there's nowhere safe to do this: {line}")

  expect line.contains("(!)") == @road(@at.junction, arm).is_busy
  @turn(line, over)
  @step_round_to(plus(arm, opposite(over)))
  @at.quarter = plus(arm, over)
}
