// Finds the best moments in a round to refill the bag. That's often before it's empty, on passing a
// box.

import ./effort
import ./rounds { Depot, Visit, Workload }

// One bagful.
pub data Trip { from: Depot, to: Depot, visits: List<Visit> }

// A filling of the bag just before the visit with this index. `leaflets_before` have been delivered
// by then, and `effort` is the least that refilling has added so far, with this time.
data Refill { index: Size, leaflets_before: Int, effort: Int }

// Each visit has to fit in a bag.
pub fn cut_into_trips(work: Workload, round: [Visit]) -> List<Trip> {
  var bag_starts = List<Size>()
  _ = refill_effort(work, round, index => bag_starts.push(index))

  var trips = List<Trip>(), end = round.size, to = work.start
  while end > 0 {
    begin = bag_starts[end - 1]
    from = if begin == 0 {
      work.start
    } else {
      work.depot_between(round[begin - 1].exit, round[begin].entry)
    }

    trips.push(Trip { from, to, visits: copy round[begin..end] })
    end = begin
    to = from
  }

  trips.reversed()
}

// The whole of a round's effort, from the start and back, with the best refills.
pub fn round_effort(work: Workload, round: [Visit]) -> Int {
  var total = refill_effort(work, round, _ => {}), spot = work.start.spot
  for visit in round {
    total += work.distances.between(spot, visit.entry) + visit.effort()
    spot = visit.exit
  }

  total + work.distances.between(spot, work.start.spot)
}

// The least effort that refilling adds to a round. For each visit, it tells `note_bag_start` where
// the last bag would best begin if the round ended there.
fn refill_effort(work: Workload, round: [Visit], note_bag_start: fn(Size)) -> Int {
  // The refills that the current bag could have come from. A later one is always the dearer, since
  // an earlier one that costs no less is never needed again.
  var choices = Deque<Refill>(), delivered = 0, least = 0
  for index, visit in round {
    extra = effort.per_bag + if index == 0 { 0 } else { detour(work, round[index - 1], visit) }
    refill = Refill { index, leaflets_before: delivered, effort: least + extra }
    while choices.last() is some(last) and last.effort >= refill.effort { _ = choices.pop_back() }

    choices.push_back(refill)
    delivered += visit.leaflets
    while delivered - choices[0].leaflets_before > work.bag { _ = choices.pop_front() }

    least = choices[0].effort
    note_bag_start(choices[0].index)
  }

  least
}

fn detour(work: Workload, before: Visit, after: Visit) -> Int {
  depot = work.depot_between(before.exit, after.entry)
  work.metres_via(before.exit, depot, after.entry)
    - work.distances.between(before.exit, after.entry)
}
