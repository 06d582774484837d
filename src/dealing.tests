import random
import ./effort
import ./towns

// Each side is 100 m long and has ten leaflets.
fn job(sides: Int) -> Workload {
  walks = towns.even_town(3)
  Workload(walks, walks.map.sides()[..sides])
}

fn sizes(work: Workload, team: [Limits]) -> List<Int>? {
  share_whole(work, team).map(rounds => rounds.map(round => Int(round.size)))
}

test "a helper who can't carry a side, or has no time for one, gets none" {
  sides = each(4, 24)
  team = [Limits { bag: 9 }, Limits { bag: 10, minutes: 4 }, Limits { bag: 10 }]
  expect sizes(job(sides), team) is some([0, 0, all]) and all == sides
  expect sizes(job(sides), team[..2]) is none
}

test "a job that's too long for one helper is shared" {
  expect sizes(job(2), [Limits { bag: 50, minutes: 5 }]) is none
  expect sizes(job(24), [Limits { bag: 250, minutes: 60 }]) is none
  expect sizes(job(24), [Limits { bag: 250, minutes: 60 }; 2]) is some(shares)
    and shares.sum() == 24
}

type Sides = Int where 1 <= it <= 24

test "each round is within its limits, and more time never loses a way" (seed: Int, sides: Sides) {
  work = job(sides)
  var rng = random.new(seed), was_found = false
  var team = List.filled_by(1 + rng.below(4), _ => Limits { bag: 10 + rng.below(30), minutes: 1 })
  for _ in 0..30 {
    edit limits = team[rng.below(team.size)]
    limits.minutes = (limits.minutes else panic("each has a limit")) + rng.below(15)
    found = share_whole(work, team)
    expect found is not none or not was_found
    was_found = found is not none
    for helper, round in found else continue {
      needed = refills.round_effort(work, team[helper].bag, round)
      expect team[helper].minutes is some(minutes) and needed <= minutes * effort.per_minute
    }
  }
}
