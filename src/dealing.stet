// Shares out a small job whole. Unlike the search, it tries all of a fixed range of ways. So if it
// finds one, it still does when any helper is given longer.

import ./campaign { Limits }
import ./refills
import ./rounds { Delivery, Visit, Workload, times, times_in_all }

// Up to this many visits are dealt out in every way.
const max_dealt_visits = 10

// A round for each helper, within their limits. It's none if no way is found.
pub fn share_whole(work: Workload, team: [Limits]) -> List<List<Visit>>? {
  claim if result is some(rounds) {
    every delivery: Delivery {
      times_in_all(rounds, delivery) == times(work.visits, delivery)
    }
  }

  tour = work.nearest_first(work.visits)
  found = if tour.size <= max_dealt_visits { deal(work, team, tour) } else { cut(work, team, tour) }
  helpers = try found
  var rounds = List.filled(team.size, List<Visit>())
  for at, visit in tour {
    invariant every delivery: Delivery {
      times_in_all(rounds, delivery) == times(tour[..at], delivery)
    }

    rounds[helpers[at]].push(visit)
  }

  rounds
}

// The helper for each of a tour's visits, where each may have any of them.
fn deal(work: Workload, team: [Limits], tour: [Visit]) -> List<Size>? {
  // A set of visits is a number with a bit for each.
  all = (1 << tour.size) - 1
  positions = List.filled_by(tour.size, at => at)
  var ways = Map.of_pairs([(0, List.filled(tour.size, Size(0)))])  // By the set that's been dealt.
  for helper, limits in team {
    dealt_before = ways.keys()
    for hand in 1..=all {
      picked = positions.filter(at => (hand >> at) & 1 == 1)
      if not can_do(work, limits, picked.map(at => tour[at])) { continue }
      for dealt in dealt_before {
        if dealt & hand != 0 or ways.has(dealt | hand) { continue }
        var way = copy ways[dealt]
        for at in picked { way[at] = helper }
        ways[dealt | hand] = way
      }
    }

    if ways.get(all) is some(way) { return way }
  }

  none
}

// The helper for each of a tour's visits, where each has one piece of it.
fn cut(work: Workload, team: [Limits], tour: [Visit]) -> List<Size>? {
  // A longer day may change the order, but then no turn has a shorter day or another bag.
  turns = List.filled_by(team.size, helper => helper).sorted_by(helper => {
    (team[helper].bag, team[helper].most_effort() else Int.max_value())
  })

  var ways = Map.of_pairs([(0, List<Size>())])  // By how many visits they've shared out.
  for helper in turns {
    for begin in ways.keys() {
      for end in begin + 1..=tour.size {
        if not can_do(work, team[helper], tour[begin..end]) { break }
        if not ways.has(end) {
          ways[end] = ways[begin] + List.filled(end - begin, Size(helper))
        }
      }

      if ways.get(tour.size) is some(way) { return way }
    }
  }

  none
}

fn can_do(work: Workload, limits: Limits, round: [Visit]) -> Bool {
  round.all(visit => visit.leaflets <= limits.bag)
    and not refills.takes_too_long(work, limits, round)
}
