import ./campaign { Campaign }
import ./map_file
import ./planner
import ./selection
import ./sidewalks { Sidewalks }
import ./towns

const small_bag = 40

// Tries every order and direction for the visits that are left.
fn least_by_trial(work: Workload, done: [Visit], left: [Visit]) -> Int {
  if left.is_empty() { return refills.round_effort(work, small_bag, done) }
  var least = Int.max_value()
  for index, visit in left {
    others = left[..index] + left[index + 1..]
    for next in [visit, visit.reversed()] {
      least = min(least, least_by_trial(work, done + [next], others))
    }
  }

  least
}

test "a short round comes out as good as trying every order" {
  walks = Sidewalks(map_file.parse(towns.random_town(each(0..25), 3)))
  chosen =
    selection.choose(walks, Campaign { leaflets: 500, helpers: 1, bag: small_bag, worth: 100 })
  if chosen.is_empty() { return }
  work = Workload(walks, chosen.reversed().first_items(5))
  round = improve(work, [Limits { bag: small_bag }], Sharing { rounds: [work.visits] }).rounds[0]
  expect refills.round_effort(work, small_bag, round) == least_by_trial(work, [], work.visits)
}

test "a grid of quiet streets is covered without walking any side twice" {
  walks = towns.even_town(4)
  plan = planner.make_plan(walks, Campaign { leaflets: 480, helpers: 1, bag: 480, worth: 100 })
  expect plan.selection.chosen.size == 48
  expect plan.legs().all(leg => leg.moves.all(move => move.action is not :walk))
}

test "the dentist's helpers finish together, and spend most of their walk delivering" {
  set_time_limit(120s)
  walks = towns.millbrook()
  campaign = Campaign { leaflets: 3000, helpers: 4, bag: 250, worth: 100 }
  plan = planner.make_plan(walks, campaign)
  minutes = plan.routes.map(route => route.minutes(walks.map, campaign)).sorted()
  expect minutes.size == 4 and minutes[3] - minutes[0] <= 20

  delivering = plan.selection.chosen.sum(side => Int(walks.map.blocks[side.block].metres))
  expect 100 * delivering >= 83 * plan.routes.sum(route => route.metres(walks.map))
}

// Three dead ends that leave the start, with 10, 20 and 72 mailboxes. Alone, they take 7, 10 and 30
// minutes.
fn three_lanes() -> Workload {
  walks = Sidewalks(map_file.parse("""
    junction m 0 0
    junction e 100 0
    junction s 0 -100
    junction w -400 0
    street East m e 100 left 10 right 0
    street South m s 100 left 20 right 0
    street West m w 400 left 0 right 72
    start Home m north
    """))
  Workload(walks, walks.map.sides().filter(side => walks.map.leaflets(side) > 0))
}

fn leaflets_by_helper(sharing: Sharing) -> List<Int> {
  sharing.rounds.map(round => round.sum(visit => visit.leaflets))
}

// Each helper is (bag, minutes).
fn lanes_shared(team: [(Int, Int)]) -> List<Int> {
  work = three_lanes()
  first = Sharing { rounds: team.map(_ => List<Visit>()), waiting: work.visits }
  leaflets_by_helper(improve(work, team.map(((bag, minutes)) => Limits { bag, minutes }), first))
}

test lanes_shared {
  [(99, 9)]                      => [0]
  [(99, 10)]                     => [20]
  [(19, 99)]                     => [10]
  [(99, 34)]                     => [72]
  [(99, 35)]                     => [82]
  [(72, 35)]                     => [72]
  [(99, 30), (20, 99)]           => [72, 30]
  [(10, 10), (20, 10), (99, 30)] => [10, 20, 72]
}

test "a side gives way to a better one, unless it's required" {
  work = three_lanes()
  team = [Limits { bag: 99, minutes: 30 }]
  first = Sharing { rounds: [[work.visits[0]]], waiting: copy work.visits[1..] }
  expect leaflets_by_helper(improve(work, team, first)) == [72]
  expect leaflets_by_helper(improve(work, team, first, Set.of([work.visits[0].from.side()])))
    == [30]
}
