import ./campaign { Amount, Campaign, Limits }
import ./planner
import ./towns

fn free_day(minutes: Amount?, bag: Amount = 250) -> Day {
  Day { limits: Limits { bag, minutes }, effort: 0 }
}

test "the others' slices take what a short day can't" {
  walks = towns.even_town(2)
  visits = Workload(walks, walks.map.sides()).visits  // There are 8, and each is 300 of effort.
  expect quotas([free_day(none), free_day(5), free_day(60)], visits) == [1000, 400, 1000]
  expect quotas([free_day(10), free_day(5)], visits) == [800, 400]
  expect quotas([free_day(4), free_day(60), free_day(60)], visits[..1]) == [0, 300, 0]
}

test "what a helper can't carry, or has no time for, waits" {
  walks = towns.even_town(2)
  work = Workload(walks, walks.map.sides())
  sharing = sketch(walks.map, work, [free_day(10), free_day(none, bag: 9)], [])
  expect sharing.rounds.map(round => round.size) == [1, 0] and sharing.waiting.size == 7
}

test "an earlier route keeps its order and directions" {
  walks = towns.even_town(2)
  plan = planner.make_plan(walks, Campaign { leaflets: 50, helpers: 1, bag: 250, worth: 100 })
  [round] = sketch(
    walks.map,
    Workload(walks, walks.map.sides()),
    [free_day(none)],
    plan.routes,
  ).rounds[..] else panic("there's one helper")
  deliveries = plan.legs()[0].moves.filter(move => move.action is :deliver)
  expect round.size == 8
    and round[..5].map(visit => visit.from) == deliveries.map(move => move.from)
}
