import ./campaign { Limits, Member }
import ./map_file
import ./reasons { Selection }
import ./sidewalks { Action, Curb }
import ./streets { End, Hand }

// One busy block, with a crossing at its first end, and a refill box at its last.
const high_street = """
  junction a 0 0
  junction b 100 0
  street High a b 100 left 12 no-ads 2 right 8 busy
  crossing a toward b
  start Home a north
  refill Shop b north
  """

const roomy = Campaign { leaflets: 18, helpers: 1, bag: 18, worth: 100 }

fn step(action: Action, end: End, hand: Hand) -> Move {
  Move { from: Curb { block: 0, end, hand }, action }
}

// Out to the refill box along the left side.
fn outward(action: Action = :deliver) -> Leg {
  Leg { from: 0, to: 1, moves: [step(action, :first, :left)] }
}

// Back again, and then over the crossing to deliver the right side.
fn homeward() -> Leg {
  moves: List<Move> = [
    step(:walk, :last, :left),
    step(:cross, :first, :left),
    step(:deliver, :first, :right),
    step(:walk, :last, :right),
    step(:cross, :first, :right),
  ]

  Leg { from: 1, to: 0, moves }
}

fn verdict(
  legs: [Leg],
  campaign: Campaign = roomy,
  chosen: [Hand] = Hand.all,
  idle: [Size] = [],
  map: Str = high_street,
) -> Rule? {
  selection = Selection { chosen: chosen.map(hand => Side { block: 0, hand }), left_out: [] }
  var routes: List<Route> = [Route { helper: 0, legs: copy legs }]
  routes.append(idle.map(helper => Route { helper, legs: [] }))
  broken_rule(Sidewalks(map_file.parse(map)), campaign, Plan { selection, routes })
}

test "a sound plan passes, though it walks each side twice" {
  expect verdict([outward(), homeward()]) is none
  expect verdict([outward(), homeward()], Campaign { ..roomy, bag: 10 }) is none
}

test "a side that's missed, done twice or not chosen is caught" {
  var twice = homeward()
  twice.moves[0].action = :deliver
  expect verdict([outward(:walk), homeward()]) == :delivered_once
  expect verdict([outward(), twice]) == :delivered_once
  expect verdict([outward(), homeward()], chosen: [Hand.left]) == :delivered_once
}

test "a gap in a route is caught" {
  var broken = homeward()
  _ = broken.moves.remove(each(0, 1, 3, 4))
  expect verdict([outward(), broken]) == :continuous
}

test "a route that begins or ends away from the start is caught" {
  expect verdict([homeward(), outward()]) == :continuous
  expect verdict([outward()], chosen: [Hand.left]) == :continuous
}

test "a shortcut over the busy road is caught" {
  moves: List<Move> = [
    step(:cross, :last, :left),
    step(:deliver, :last, :right),
    step(:cross, :first, :right),
  ]

  expect verdict([outward(), Leg { from: 1, to: 0, moves }]) == :safe_crossings
}

test "too many leaflets or helpers are caught" {
  legs = [outward(), homeward()]
  expect verdict(legs, Campaign { ..roomy, bag: 9 }) == :fits_the_bag
  expect verdict(legs, Campaign { ..roomy, leaflets: 17 }) == :within_supplies
  expect verdict(legs, idle: [1]) == :within_supplies
  expect verdict(legs, Campaign { ..roomy, helpers: 2 }, idle: [0]) == :within_supplies
}

fn with_ann(limits: Limits) -> Campaign {
  ann = Member { name: "Ann", own_bag: limits.bag, own_minutes: limits.minutes }
  Campaign { ..roomy, rest: limits.rest, team: [ann] }
}

test "a route that's too much for its own helper is caught" {
  legs = [outward(), homeward()]  // They take 14 minutes.
  expect verdict(legs, with_ann(Limits { bag: 10, minutes: 15 })) is none
  expect verdict(legs, with_ann(Limits { bag: 10, minutes: 14 })) == :in_time
  expect verdict(legs, with_ann(Limits { bag: 9 })) == :fits_the_bag
}

test "a route that's only too long with its rest is caught" {
  legs = [outward(), homeward()]
  long_street = high_street.replace("a b 100", "a b 3500")  // They now take 184 minutes.
  limits = Limits { bag: 10, minutes: 190, rest: 6 }
  expect verdict(legs, with_ann(limits), map: long_street) is none
  expect verdict(legs, with_ann(Limits { ..limits, rest: 7 }), map: long_street) == :in_time
}
