import ./campaign { Campaign }
import ./map_file
import ./planner
import ./selection
import ./sidewalks { Sidewalks }
import ./towns

const millbrook: [u8] = embed "../examples/millbrook.txt"

// Tries every order and direction for the visits that are left.
fn least_by_trial(work: Workload, done: [Visit], left: [Visit]) -> Int {
  if left.is_empty() { return refills.round_effort(work, done) }
  var least = Int.max_value()
  for index, visit in left {
    others = left[..index] + left[index + 1..]
    for next in [visit, visit.reversed()] {
      least = min(least, least_by_trial(work, done + [next], others))
    }
  }

  least
}

test "a short round comes out as good as trying every order" {
  walks = Sidewalks(map_file.parse(towns.random_town(each(0..25), 3)))
  chosen = selection.choose(walks, Campaign { leaflets: 500, helpers: 1, bag: 40, worth: 100 })
  if chosen.is_empty() { return }
  work = Workload(walks, chosen.reversed().first_items(5), 40)
  expect refills.round_effort(work, improve(work, [work.visits])[0])
    == least_by_trial(work, [], work.visits)
}

test "a grid of quiet streets is covered without walking any side twice" {
  walks = towns.even_town(4)
  plan = planner.make_plan(walks, Campaign { leaflets: 480, helpers: 1, bag: 480, worth: 100 })
  expect plan.selection.chosen.size == 48
  expect plan.legs().all(leg => leg.moves.all(move => move.action is not :walk))
}

test "the dentist's helpers finish together, and spend most of their walk delivering" {
  set_time_limit(120s)
  walks = Sidewalks(map_file.parse(millbrook.utf8() else panic("the sample is text")))
  plan = planner.make_plan(walks, Campaign { leaflets: 3000, helpers: 4, bag: 250, worth: 100 })
  minutes = plan.routes.map(route => route.minutes(walks.map)).sorted()
  expect minutes.size == 4 and minutes[3] - minutes[0] <= 20

  delivering = plan.selection.chosen.sum(side => Int(walks.map.blocks[side.block].metres))
  expect 100 * delivering >= 83 * plan.routes.sum(route => route.metres(walks.map))
}
