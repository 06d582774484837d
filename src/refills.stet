// Finds the best moments in a round to refill the bag. That's often before it's empty, on passing a
// box.

import ./campaign { Limits }
import ./effort
import ./rounds { Depot, Visit, Workload }

// One bagful.
pub data Trip { from: Depot, to: Depot, visits: List<Visit> }

// A filling of the bag just before the visit with this index. `leaflets_before` have been delivered
// by then, and `effort` is the least that refilling has added so far, with this time.
data Refill { index: Size, leaflets_before: Int, effort: Int }

spec fn Refill.is_among(self, round: [Visit], count: Int) -> Bool {
  @index < count <= round.size and @leaflets_before == load(round[..@index])
}

pub spec fn load(visits: [Visit]) -> Int { visits.sum(visit => visit.leaflets) }

// Each visit has to fit in a bag.
pub fn cut_into_trips(work: Workload, bag: Int, round: [Visit]) -> List<Trip> {
  // The trips have the round's visits, in order, and each fits in a bag.
  claim result.flat_map(trip => trip.visits) == round
  claim every trip in result { load(trip.visits) <= bag }

  // Each begins where the last one ended, from the start and back to it.
  claim result.is_empty()
    or result[0].from == work.start and result[result.size - 1].to == work.start
  claim every i in 1..result.size { result[i - 1].to == result[i].from }

  var bag_starts = Map<Size, Size>()  // By where the bag ends.
  _ = refill_effort(work, bag, round, (first, beyond) => {
    invariant every end, begin in bag_starts {
      begin < end <= round.size and load(round[begin..end]) <= bag
    }

    bag_starts[beyond] = first
  })

  var trips = List<Trip>(), end = round.size, to = work.start
  while end > 0 {
    invariant end <= round.size
    invariant trips.reversed().flat_map(trip => trip.visits) == round[end..]
    invariant every trip in trips { load(trip.visits) <= bag }
    invariant to == if trips.last() is some(next) { next.from } else { work.start }
    invariant trips.is_empty() or trips[0].to == work.start
    invariant end > 0 or to == work.start
    invariant every i in 1..trips.size { trips[i].to == trips[i - 1].from }

    begin = bag_starts[end]
    from = if begin == 0 {
      work.start
    } else {
      work.depot_between(round[begin - 1].exit, round[begin].entry)
    }

    trips.push(Trip { from, to, visits: copy round[begin..end] })
    end = begin
    to = from
  }

  trips.reversed()
}

// The whole of a round's effort, from the start and back, with the best refills.
pub fn round_effort(work: Workload, bag: Int, round: [Visit]) -> Int {
  var total = refill_effort(work, bag, round, (_, _) => {}), spot = work.start.spot
  for visit in round {
    total += work.distances.between(spot, visit.entry) + visit.effort()
    spot = visit.exit
  }

  total + work.distances.between(spot, work.start.spot)
}

pub fn takes_too_long(work: Workload, limits: Limits, round: [Visit]) -> Bool {
  limits.most_effort() is some(most) and round_effort(work, limits.bag, round) > most
}

// The least effort that refilling adds to a round. For each visit, it tells `note_bag` where the
// last bag would best begin, and where it would end, if the round ended there.
fn refill_effort(work: Workload, bag: Int, round: [Visit], note_bag: fn(Size, Size)) -> Int {
  // The refills that the current bag could have come from. A later one is always the dearer, since
  // an earlier one that costs no less is never needed again.
  var choices = Deque<Refill>(), delivered = 0, least = 0
  for index, visit in round {
    invariant delivered == load(round[..index])
    invariant every choice in choices { choice.is_among(round, index) }

    extra = effort.per_bag + if index == 0 { 0 } else { detour(work, round[index - 1], visit) }
    refill = Refill { index, leaflets_before: delivered, effort: least + extra }
    while choices.last() is some(last) and last.effort >= refill.effort {
      invariant every choice in choices { choice.is_among(round, index) }

      _ = choices.pop_back()
    }

    choices.push_back(refill)
    delivered += visit.leaflets
    while delivered - choices[0].leaflets_before > bag {
      invariant every choice in choices { choice.is_among(round, index + 1) }

      _ = choices.pop_front()
    }

    prove choices[0].is_among(round, index + 1)
    prove load(round[choices[0].index..index + 1]) <= bag

    least = choices[0].effort
    note_bag(choices[0].index, index + 1)
  }

  least
}

fn detour(work: Workload, before: Visit, after: Visit) -> Int {
  depot = work.depot_between(before.exit, after.entry)
  work.metres_via(before.exit, depot, after.entry)
    - work.distances.between(before.exit, after.entry)
}
