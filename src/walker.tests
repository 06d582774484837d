// A helper who follows printed sheets around a town, whatever the angles of its streets. It knows
// only the survey and the sheets' words, and fails a test if the words are false or could be taken
// to lead somewhere else.

import ./survey { Angle, Corner, Road, Sidewalk, Survey, angle_named, degree, number, word_at }

pub type Walker {
  pub readonly town: Survey,
  pub readonly at: Corner,
  facings: List<Angle> = [],  // At a bend, a crossing may have been over either half of the road.
  in_bag: Int = 0,
  pub readonly metres: Int = 0,
  pub readonly rest: Int? = none,  // The minutes of rest on the last sheet.
  pub readonly delivered: List<Road> = [],
  pub readonly taken: Map<Text, Int> = Map(),  // By place.
}

pub fn Walker.new(map: Str) -> Walker {
  town = Survey(map)
  Walker { town, at: town.start() }
}

pub fn Walker.follow(edit self, sheet: Str, bag: Int) {
  // A line that's wrapped is indented further than a line that begins with its number.
  var lines = List<Text>()
  for row in sheet.lines()[2..] {
    if row.starts_with("      ") {
      lines[lines.size - 1].add(" {row.trim()}")
    } else if not row.is_empty() {
      lines.push(row)
    }
  }

  @rest = none
  for at, line in lines[..lines.size - 1] {
    if line.starts_with("BAG") {
      @fill_bag(line, bag)
    } else if line.contains(" REST ") {
      @take_rest(lines, at)
    } else {
      @obey(line)
    }
  }

  for at, step in lines[..lines.size - 1].filter(line => not line.starts_with("BAG")) {
    expect step.trim().starts_with("{at + 1}. ")
  }

  expect lines[lines.size - 1].starts_with("DONE: You're back at Place0 ")
  @arrive("Place0")
}

pub fn Walker.obey(edit self, line: Str) {
  if line.contains(" go ") { @go(line) } else { @cross(line) }
}

// There's only one, and it comes straight after the delivery that first reaches half of the
// sheet's.
fn Walker.take_rest(edit self, lines: [Text], at: Size) {
  expect @rest is none
  minutes = number(word_at(lines[at], "for", 1))
  expect lines[at].ends_with(".     REST     Stop here for {minutes} min.")
  expect 2 * leaflets_in(lines[..at - 1]) < leaflets_in(lines) <= 2 * leaflets_in(lines[..at])
  @rest = minutes
}

fn leaflets_in(lines: [Text]) -> Int {
  lines.filter(line => line.contains("DELIVER")).sum(line => number(word_at(line, "your", -3)))
}

fn Walker.fill_bag(edit self, line: Str, bag: Int) {
  place = word_at(line, "at", 1)
  @arrive(place)
  @in_bag = number(word_at(line, "Take", 1))
  expect 0 < @in_bag <= bag
  @taken.get_or_insert(place, 0) += @in_bag
}

fn Walker.arrive(edit self, place: Str) {
  expect @in_bag == 0 and @at == @town.place(place)
  @facings = []
}

// Whether no other compass point is clearly nearer to an angle.
fn is_about(angle: Angle, point: Str) -> Bool {
  survey.turn(angle_named(point), angle).abs() < 23 * degree
}

// The words for each kind of turn, and the degrees to the left that it can be.
const turns: List<(Text, Int, Int)> = [
  ("Keep straight on", -19, 19),
  ("Bear left", 18, 64),
  ("Bear right", -64, -18),
  ("Turn left", 63, 162),
  ("Turn right", -162, -63),
  ("Turn around", 161, 180),
  ("Turn around", -180, -161),
]

fn is_turn(line: Str, from: Angle, to: Angle) -> Bool {
  turns.any(((words, least, most)) => {
    line.contains(words) and least * degree <= survey.turn(from, to) <= most * degree
  })
}

fn Walker.is_turn_to(self, line: Str, angle: Angle) -> Bool {
  if @facings.is_empty() { return line.contains("From here,") }
  @facings.any(facing => is_turn(line, facing, angle))
}

// The names in a phrase such as "Ash, Elm and Oak".
fn names_in(phrase: Str) -> List<Text> {
  phrase.replace(",", "").words().filter(word => word != "and").map(word => copy word)
}

fn Walker.go(edit self, line: Str) {
  [first] = @town.sidewalks_at(@at)
      .filter(sidewalk => {
        word_at(line, "along", 1) == "{sidewalk.road.name},"
          and is_about(sidewalk.road.angle, word_at(line, "go", 1))
          and is_about(sidewalk.side(), word_at(line, "side,", -1))
      })[..]
    else panic("there isn't just one such sidewalk at {@at}: {line}")
  expect @is_turn_to(line, first.road.angle)

  ending = "{line.cut_text(" m to ").1 else panic("it doesn't say where to: {line}")} "
  (landmark, crossings) = ending.cut_text(". ").0.cut_text(", crossing ")
  var sidewalk = first, metres_left = number(word_at(line, "for", 1))
  var passed = List<Road>(), crossed = List<Text>()
  loop {
    passed.push(if sidewalk.is_left { sidewalk.road } else { @town.road_back(sidewalk.road) })
    @at = @town.far_end(sidewalk)
    @metres += sidewalk.road.metres
    metres_left -= sidewalk.road.metres
    if metres_left <= 0 { break }
    var next = @next_sidewalk(sidewalk)
    if not is_straight_on(sidewalk.road, next.road) {
      expect not next.road.is_busy
      crossed.push(next.road.name)
      @metres += next.road.width()
      @at = @town.near_end(next.opposite())
      next = @next_sidewalk(sidewalk)
      expect is_straight_on(sidewalk.road, next.road)
    }

    sidewalk = next
  }

  expect metres_left == 0
  expect names_in(crossings else "") == crossed
  expect names_in(landmark).sorted() == @landmark(first.road.name)
  @facings = [sidewalk.road.angle]
  if line.contains("DELIVER") { @deliver(line, passed, first.is_left) }
}

// The sidewalk that leads on from this corner, with the houses on the same hand as before.
fn Walker.next_sidewalk(self, last: Sidewalk) -> Sidewalk {
  @town.sidewalks_at(@at).first_where(next => next.is_left == last.is_left)
    else panic("the sidewalk stops at {@at}")
}

fn is_straight_on(last: Road, next: Road) -> Bool {
  next.name == last.name and is_turn("Keep straight on", last.angle, next.angle)
}

// The words for this junction, to someone who has come along a street.
fn Walker.landmark(self, street: Str) -> List<Text> {
  roads = @town.roads_at(@at.junction)
  if roads.size == 1 { return ["end", "its"] }
  others = Set.of(roads.map(road => road.name).filter(name => name != street))
  if others.is_empty() { [@at.junction] } else { others.keys().sorted() }
}

fn Walker.deliver(edit self, line: Str, sides: [Road], is_left: Bool) {
  for side in sides {
    expect side.takers > 0 and not @delivered.has(side)
    @delivered.push(side)
  }

  takers = sides.sum(side => side.takers)
  skipped = if line.contains("Skip") { number(word_at(line, "Skip", 1)) } else { 0 }
  expect number(word_at(line, "your", -3)) == takers
  expect word_at(line, "your", 1) == if is_left { "left." } else { "right." }
  expect skipped == sides.sum(side => side.refusers)
  @in_bag -= takers
  expect @in_bag >= 0
}

// The helper can't be relied on to know which road is busy, so every reading has to be safe.
fn Walker.cross(edit self, line: Str) {
  goals =
    @town.sidewalks_at(@at).map(near => near.opposite()).filter(goal => @is_described(line, goal))
  first = goals.first() else panic("there's no such crossing at {@at}: {line}")
  @at = @town.near_end(first)
  @metres += first.road.width()
  for goal in goals {
    expect goal.road.is_safe_to_cross() and line.contains("(!)") == goal.road.is_busy
    expect @town.near_end(goal) == @at
  }

  @facings = goals.map(other => other.side())
}

// Whether a line could mean crossing a road to this sidewalk.
fn Walker.is_described(self, line: Str, goal: Sidewalk) -> Bool {
  is_there = if line.ends_with(" corner.") {
    @town.corner_toward(@at.junction, angle_named(word_at(line, "corner.", -1)))
      == @town.near_end(goal)
  } else {
    is_about(goal.side(), word_at(line, "side.", -1))
  }

  is_there
    and word_at(line, "cross", 1) == goal.road.name
    and (not line.contains(" just ") or is_about(goal.road.angle, word_at(line, "just", 1)))
    and (goal.road.has_crossing or not line.contains("at the safe crossing"))
    and @is_turn_to(line, goal.side())
}
