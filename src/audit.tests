// Checks what the organizer is told against what the helpers really delivered. Like the survey, it
// uses none of the program's code.

import ./survey { Corner, Road, Sidewalk, Survey, number, word_at }

pub data Options { leaflets: Int, helpers: List<Helper>, worth: Int }

pub data Helper { name: Text? = none, bag: Int, minutes: Int? = none, rest: Int? = none }

// The minutes of rest that are due on a route which takes this long without them.
pub fn Helper.rest_due(self, time: Duration) -> Int? {
  if time > 3h { @rest } else { none }
}

pub fn Helper.may_take(self, time: Duration) -> Bool {
  limit = @minutes else return true
  time_out = time + 1m * (@rest_due(time) else 0)
  5 * time_out.ms().ceil_div(5m.ms()) <= limit
}

// In the order that they're printed. A side is listed under the first that's true of it.
table Reason   | heading: Str {
  no_safe_walk | "There's no safe walk from the start. Is a crossing missing from the map?"
  over_a_bag   | "One side needs more than a bag. Split it with a junction, or raise --bag."
  too_thin     | "The mailboxes are too far apart. Raise --worth to consider them."
  no_time      | "Nobody has time for them. Add helpers, or give them longer."
  too_far      | "The walk to reach them is too long. Raise --worth to consider them."
}

// Expects `printed` to be exactly the tables of what's covered and left out, apart from spacing.
// `times` has how long each helper was out, apart from any rest.
pub fn expect_tables(
  printed: Str,
  town: Survey,
  options: Options,
  delivered: [Road],
  times: [Duration],
) {
  reachable = corners_reached(town, [town.start()], may_walk_blocks: true)
  covered = delivered.flat_map(side => ends(town, side)) + [town.start()]
  adjoining = corners_reached(town, covered, may_walk_blocks: false)
  left_over = options.leaflets - delivered.sum(side => side.takers)
  expect left_over >= 0
  from_start = shortest_walks(town)

  var left_out = List<(Reason, Road)>()
  for side in town.sides().filter(side => side.takers > 0) {
    reason = why_ineligible(options, side, ends(town, side).any(corner => reachable.has(corner)))
    if reason is some(found) {
      expect not delivered.has(side)
      left_out.push((found, side))
    } else if not delivered.has(side) and side.takers <= left_over {
      metres = side.metres + ends(town, side).sum(corner => from_start[corner])
      if anybody_has_time(options.helpers, times, side, time_for(metres, side.takers, 1)) {
        expect not ends(town, side).any(corner => adjoining.has(corner))
        left_out.push((:too_far, side))
      } else {
        left_out.push((:no_time, side))
      }
    }
  }

  var expected = if delivered.is_empty() { "" } else { "STREETS COVERED {table_of(delivered)}" }
  for reason in Reason.all {
    sides = left_out.filter(entry => entry.0 == reason).map(entry => entry.1)
    if not sides.is_empty() {
      expected.add(" LEFT OUT: {reason.heading} {table_of(sides)}")
    }
  }

  expect squeezed(printed) == squeezed(expected)
}

// Expects a sheet's second line to give this distance and time, rounded up to 100 m and 5 minutes.
pub fn expect_totals(line: Str, metres: Int, leaflets: Int, bags: Int, rest: Int?) {
  printed_metres = 100 * number(word_at(line, "km,", -1).replace(".", ""))
  expect 0 <= printed_metres - metres < 100

  time = time_for(metres, leaflets, bags) + 1m * (rest else 0)
  expect time <= 1m * printed_minutes(line) < time + 5m
}

// The time on a sheet's second line.
pub fn printed_minutes(line: Str) -> Int {
  hours = if line.contains(" h ") { number(word_at(line, "h", -1)) } else { 0 }
  60 * hours + number(word_at(line, "min", -1))
}

pub fn time_for(metres: Int, leaflets: Int, bags: Int) -> Duration {
  750ms * metres + 15s * leaflets + 2m * bags
}

fn anybody_has_time(helpers: [Helper], times: [Duration], side: Road, extra: Duration) -> Bool {
  for index, helper in helpers {
    if side.takers <= helper.bag and helper.may_take(times[index] + extra) { return true }
  }

  false
}

pub fn squeezed(text: Str) -> Text { text.words().list().join(" ") }

fn why_ineligible(options: Options, side: Road, is_reachable: Bool) -> Reason? {
  if not is_reachable { return :no_safe_walk }
  if options.helpers.all(helper => side.takers > helper.bag) { return :over_a_bag }
  if side.metres > options.worth * side.takers { :too_thin } else { none }
}

fn table_of(sides: [Road]) -> Text {
  rows = Set.of(sides.map(side => side.name)).keys().sorted().map(street => {
    takers = sides.filter(side => side.name == street).map(side => side.takers)
    "{street} {takers.size} {takers.sum().with_commas()}"
  })

  "Street Sides Leaflets {rows.join(" ")}"
}

fn ends(town: Survey, side: Road) -> List<Corner> {
  sidewalk = Sidewalk { road: side, is_left: true }
  [town.near_end(sidewalk), town.far_end(sidewalk)]
}

fn corners_reached(town: Survey, origins: [Corner], may_walk_blocks: Bool) -> Set<Corner> {
  var reached = Set<Corner>(), waiting = copy origins
  while waiting.pop() is some(corner) {
    if reached.has(corner) { continue }
    reached.add(corner)
    for sidewalk in town.sidewalks_at(corner) {
      if may_walk_blocks { waiting.push(town.far_end(sidewalk)) }
      if sidewalk.road.is_safe_to_cross() { waiting.push(town.near_end(sidewalk.opposite())) }
    }
  }

  reached
}

// The metres from the start to each corner that can be reached safely.
fn shortest_walks(town: Survey) -> Map<Corner, Int> {
  var shortest = Map<Corner, Int>(), waiting: List<(Corner, Int)> = [(town.start(), 0)]
  while waiting.find_min_by(entry => entry.1) is some(nearest) {
    (corner, metres) = waiting.swap_remove(nearest)
    if shortest.has(corner) { continue }
    shortest[corner] = metres
    for sidewalk in town.sidewalks_at(corner) {
      road = sidewalk.road
      waiting.push((town.far_end(sidewalk), metres + road.metres))
      if road.is_safe_to_cross() {
        waiting.push((town.near_end(sidewalk.opposite()), metres + road.width()))
      }
    }
  }

  shortest
}
