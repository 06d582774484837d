// Shortens the rounds and evens them out, by simulated annealing. Each try picks a few runs of
// visits in one part of the map. It turns some around, and takes the others out, to put each of
// their visits back where it fits best. A visit that nobody has time for waits, until a try
// near it finds it room.

import random
import ./campaign { Limits }
import ./refills
import ./rounds { Delivery, Visit, Workload, times, times_in_all }
import ./streets { Side }

const tries_per_visit = 1000
const neighbor_count = 24
const longest_run = 10
const oversight = 0.05

// Working out refills is slow, so a try only does it for the last few visits that it puts back.
const careful_visits = 3

// Limits the time on a large job. A try counts as the number of visits in the rounds that it
// changes.
const work_limit = 40_000_000

// A try may deliver less to save time, if it saves this many times the usual effort for that much.
const least_saving = 2.0

// A round for each helper, and the visits that are in none of them.
pub data Sharing { rounds: List<List<Visit>>, waiting: List<Visit> = [] }

pub spec fn Sharing.times(self, delivery: Delivery) -> Int {
  times_in_all(@rounds, delivery) + times(@waiting, delivery)
}

pub spec fn are_optional(visits: [Visit], required: Set<Side>) -> Bool {
  every visit in visits { not required.has(visit.from.side()) }
}

// One helper's round.
data Share { helper: Size, limits: Limits, round: List<Visit>, effort: Int }

// New versions of a few helpers' shares, with the waiting visits that were `taken` for them, and
// the visits that were `dropped` for lack of room.
data Proposal { proposed: List<Share>, taken: List<Visit>, dropped: List<Visit> }

type Search {
  shares: List<Share>,  // By helper.
  waiting: List<Visit>,
  helper_by_job: List<Size>,    // For the jobs that aren't waiting.
  neighbors: List<List<Size>>,  // For each job, the jobs nearest to it.
  rng: random.Rng,
}

spec fn times_shared(shares: [Share], delivery: Delivery) -> Int {
  shares.sum(share => times(share.round, delivery))
}

spec fn Search.is_by_helper(self) -> Bool {
  every helper, share in @shares { share.helper == helper }
}

// Whether each proposed share is for a different one of the helpers.
spec fn can_replace(shares: [Share], proposed: [Share]) -> Bool {
  numbers = helpers(proposed)
  every i, helper in numbers {
    helper < shares.size and every j in 0..i { numbers[j] != helper }
  }
}

// How many more times a delivery would be made if the proposed shares were accepted.
spec fn surplus(shares: [Share], proposed: [Share], delivery: Delivery) -> Int {
  times_shared(proposed, delivery)
    - helpers(proposed).sum(helper => times_by(shares, helper, delivery))
}

spec fn helpers(proposed: [Share]) -> [Size] { proposed.map(share => share.helper) }

spec fn times_by(shares: [Share], helper: Int, delivery: Delivery) -> Int {
  if shares.get(helper) is some(share) { times(share.round, delivery) } else { 0 }
}

// Delivers as much as it can within each helper's limits, and then finishes as soon as it can. The
// first rounds have to be within those limits. It does its usual work divided by `haste`.
// The seed is fixed, so the same map and options always give the same rounds.
pub fn improve(
  work: Workload,
  team: [Limits],
  first: Sharing,
  required: Set<Side> = Set(),
  haste: Int = 1,
) -> Sharing {
  // No delivery is lost, repeated or made up, and no more helpers are needed.
  claim every delivery: Delivery { result.times(delivery) == first.times(delivery) }
  claim result.rounds.size == first.rounds.size

  // A side that's required is never dropped.
  claim if are_optional(first.waiting, required) { are_optional(result.waiting, required) }

  if work.visits.is_empty() { return first }
  var search = Search(work, team, first), tries = 0, work_done = 0
  var best = copy search.shares, best_waiting = copy search.waiting
  var current = (work.value(search.waiting), total_strain(search.shares)), least = current
  mean_metres = F64(work.visits.sum(visit => visit.metres)) / F64(work.visits.size)
  effort_per_value =
    least_saving * F64(work.visits.sum(visit => visit.effort())) / F64(work.value(work.visits))
  loop {
    invariant every delivery: Delivery {
      times_shared(search.shares, delivery) + times(search.waiting, delivery)
          == first.times(delivery)
        and times_shared(best, delivery) + times(best_waiting, delivery) == first.times(delivery)
    }

    invariant if are_optional(first.waiting, required) {
      are_optional(search.waiting, required) and are_optional(best_waiting, required)
    }

    progress = max(
      F64(tries) / F64(tries_per_visit * work.visits.size),
      F64(work_done * haste) / F64(work_limit),
    )
    if progress >= 1.0 {
      return Sharing { rounds: best.map(share => share.round), waiting: best_waiting }
    }

    Proposal { proposed, taken, dropped } = search.propose(work)
    tries += 1
    work_done += proposed.sum(share => share.round.size)

    // A try may make things worse, by about a block's walk at first, and by very little at the end.
    allowance = mean_metres * F64(0.03).pow(progress) * -(1.0 - search.rng.float()).ln()
    loss = work.value(dropped) - work.value(taken)
    if proposed.any(share => not share.limits.has_time_for(share.effort))
        or dropped.any(visit => required.has(visit.from.side()))
        or search.is_much_worse(proposed, F64(loss) * effort_per_value, allowance) {
      search.waiting.append(taken)
      continue
    }

    current = (current.0 + loss, current.1 + search.rise_in_strain(proposed))
    search.accept(proposed)
    search.waiting.append(dropped)
    if current < least {
      least = current
      best = copy search.shares
      best_waiting = copy search.waiting
    }
  }
}

// `loss` is how much less the proposed shares deliver than those that they'd replace.
fn Search.is_much_worse(self, proposed: [Share], loss: F64, allowance: F64) -> Bool {
  if loss < 0.0 { return false }
  old_effort = proposed.sum(share => @shares[share.helper].effort)
  if loss > 0.0 {
    return loss + F64(proposed.sum(share => share.effort) - old_effort) > allowance
  }

  typical = F64(old_effort) / F64(proposed.size)
  @rise_in_strain(proposed) > strain(typical + allowance) - strain(typical)
}

fn Search.rise_in_strain(self, proposed: [Share]) -> F64 {
  total_strain(proposed) - proposed.sum(share => strain(F64(@shares[share.helper].effort)))
}

// The search makes the total of this small. It rises steeply, so that the rounds come out even as
// well as short. With only a square, one helper could be left with an hour more than another.
fn strain(effort: F64) -> F64 { effort.powi(6) }

fn total_strain(shares: [Share]) -> F64 { shares.sum(share => strain(F64(share.effort))) }

fn Search.new(work: Workload, team: [Limits], first: Sharing) -> Search {
  claim result.is_by_helper() and result.shares.size == first.rounds.size
  claim every visit in result.waiting { first.waiting.has(visit) }
  claim every delivery: Delivery {
    times_shared(result.shares, delivery) + times(result.waiting, delivery) == first.times(delivery)
  }

  var shares = List.filled_by(first.rounds.size, helper => {
    round = first.rounds[helper]
    limits = team[helper]
    Share { helper, limits, round, effort: refills.round_effort(work, limits.bag, round) }
  })

  best_first = first.waiting.sorted_by(visit => visit.job)
  prove every delivery: Delivery {
    times(best_first, delivery) == times(first.waiting, delivery)
  }

  waiting = fill_up(work, edit shares, best_first)
  var helper_by_job = List.filled(work.visits.size, Size(0))
  for share in shares {
    for visit in share.round { helper_by_job[visit.job] = share.helper }
  }

  neighbors = work.visits.map(visit => nearest_jobs(work, visit))
  Search { shares, waiting, helper_by_job, neighbors, rng: random.new(1) }
}

// Adds each visit that there's room for, and returns the rest. If anybody has time for one of them
// as one more bag, at least one is added. The planner relies on that to finish.
fn fill_up(work: Workload, edit shares: [Share], visits: [Visit]) -> List<Visit> {
  claim helpers(shares) == helpers(old shares)
  claim every visit in result { visits.has(visit) }
  claim every delivery: Delivery {
    times_shared(shares, delivery) + times(result, delivery)
      == times_shared(old shares, delivery) + times(visits, delivery)
  }

  var rest = List<Visit>(), rng = random.new(1)
  for at, visit in visits {
    invariant every delivery: Delivery {
      times_shared(shares, delivery) + times(rest, delivery)
        == times_shared(old shares, delivery) + times(visits[..at], delivery)
    }

    if not put_back(work, edit shares, visit, true, edit rng)
        and not put_last(work, edit shares, visit) {
      rest.push(visit)
    }
  }

  update_efforts(work, edit shares)
  rest
}

// The end of a round may be a longer walk than the cheapest place, but need a shorter refill.
fn put_last(work: Workload, edit shares: [Share], visit: Visit) -> Bool {
  claim helpers(shares) == helpers(old shares)
  claim every delivery: Delivery {
    times_shared(shares, delivery)
      == times_shared(old shares, delivery) + if result { times([visit], delivery) } else { 0 }
  }

  for index in 0..shares.size {
    invariant every delivery: Delivery {
      times_shared(shares, delivery) == times_shared(old shares, delivery)
    }

    at_the_end = Insertion { index: shares[index].round.size, is_reversed: false, metres: 0 }
    if shares[index].try_insert(work, visit, at_the_end, counts_refills: true) { return true }
  }

  false
}

fn nearest_jobs(work: Workload, visit: Visit) -> List<Size> {
  var jobs = work.visits.map(other => other.job)
  jobs.sort_by_int(job => {
    work.metres_to(visit.entry, work.visits[job]) + work.metres_to(visit.exit, work.visits[job])
  })

  copy jobs.first_items(neighbor_count)
}

fn Search.accept(edit self, take proposed: List<Share>) {
  proved require @is_by_helper(), can_replace(@shares, proposed)
  claim @is_by_helper() and @shares.size == old @shares.size
  claim every delivery: Delivery {
    times_shared(@shares, delivery)
      == times_shared(old @shares, delivery) + surplus(old @shares, old proposed, delivery)
  }

  for at, share in take proposed {
    invariant every i in at..(old proposed).size {
      @shares[(old proposed)[i].helper] == (old @shares)[(old proposed)[i].helper]
    }

    invariant every delivery: Delivery {
      times_shared(@shares, delivery)
        == times_shared(old @shares, delivery)
          + surplus(old @shares, (old proposed)[..at], delivery)
    }

    for visit in share.round { @helper_by_job[visit.job] = share.helper }
    @shares[share.helper] = share
  }
}

// The visits that it takes stop waiting, so they have to be put back if it's turned down.
fn Search.propose(edit self, work: Workload) -> Proposal {
  proved require @is_by_helper()
  claim @shares == old @shares and can_replace(@shares, result.proposed)
  claim every delivery: Delivery {
    surplus(@shares, result.proposed, delivery) + times(result.dropped, delivery)
      == times(result.taken, delivery)
  }

  claim every delivery: Delivery {
    times(@waiting, delivery) + times(result.taken, delivery) == times(old @waiting, delivery)
  }

  claim every visit in @waiting + result.taken { (old @waiting).has(visit) }

  center = @rng.below(work.visits.size)
  var proposed = List<Share>()
  var loose = List<Visit>()
  var taken = List<Visit>()
  var dropped = List<Visit>()
  for _ in 0..1 + @rng.below(3) {
    invariant every delivery: Delivery {
      surplus(@shares, proposed, delivery) + times(loose, delivery) == 0
    }

    invariant every delivery: Delivery {
      times(@waiting, delivery) + times(taken, delivery) == times(old @waiting, delivery)
    }

    job = @neighbors[center][@rng.below(@neighbors[center].size)]
    if @waiting.find_where(visit => visit.job == job) is some(at) {
      taken.push(@waiting.swap_remove(at))
      continue
    }

    index = @include_share(edit proposed, @helper_by_job[job])
    spec before = proposed
    loosen(edit proposed[index].round, job, edit loose, edit @rng)
    prove helpers(proposed) == helpers(before)
  }

  // This gives a helper who has too little to do a chance of some work from elsewhere.
  if proposed.is_empty() or @rng.chance(0.1) {
    _ = @include_share(edit proposed, @rng.below(@shares.size))
  }

  update_efforts(work, edit proposed)
  loose.extend(taken)
  @rng.shuffle(edit loose)
  for at, visit in loose {
    invariant every delivery: Delivery {
      surplus(@shares, proposed, delivery) + times(loose[at..], delivery) + times(dropped, delivery)
        == times(taken, delivery)
    }

    counts_refills = loose.size - at <= careful_visits
    if not put_back(work, edit proposed, visit, counts_refills, edit @rng) { dropped.push(visit) }
  }

  update_efforts(work, edit proposed)

  Proposal { proposed, taken, dropped }
}

// Picks a run of visits around a job, and turns it around or takes it out.
fn loosen(edit round: List<Visit>, job: Size, edit loose: List<Visit>, edit rng: random.Rng) {
  claim every delivery: Delivery {
    times(round, delivery) + times(loose, delivery)
      == times(old round, delivery) + times(old loose, delivery)
  }

  at = round.find_where(visit => visit.job == job) else return
  size = 1 + rng.below(longest_run)
  begin = max(at - rng.below(size), 0)
  end = min(begin + size, round.size)
  if rng.chance(0.2) {
    turn_around(edit round[begin..end])
  } else {
    loose.extend(round[begin..end])
    round.remove_range(begin, end)
  }
}

fn turn_around(edit run: [Visit]) {
  claim every delivery: Delivery { times(run, delivery) == times(old run, delivery) }

  run.reverse()
  for edit visit in run { visit = visit.reversed() }
}

fn update_efforts(work: Workload, edit proposed: [Share]) {
  claim helpers(proposed) == helpers(old proposed)
  claim every delivery: Delivery {
    times_shared(proposed, delivery) == times_shared(old proposed, delivery)
  }

  for edit share in proposed {
    share.effort = refills.round_effort(work, share.limits.bag, share.round)
  }
}

// Returns where a helper's share is among those proposed, and adds it if it isn't there yet.
fn Search.include_share(self, edit proposed: List<Share>, helper: Size) -> Size {
  proved require @is_by_helper(), can_replace(@shares, proposed)
  claim can_replace(@shares, proposed)
  claim every delivery: Delivery {
    surplus(@shares, proposed, delivery) == surplus(@shares, old proposed, delivery)
  }

  if proposed.find_where(share => share.helper == helper) is some(index) { return index }
  proposed.push(@shares[helper])
  proposed.size - 1
}

// A way to add a visit to a round, and the walking that it adds.
data Insertion { index: Size, is_reversed: Bool, metres: Int }

// Returns false if it fits nowhere. Refills may count in whether there's time, but never in
// choosing the place. They're worked out again once every visit is back.
fn put_back(
  work: Workload,
  edit proposed: [Share],
  visit: Visit,
  counts_refills: Bool,
  edit rng: random.Rng,
) -> Bool {
  claim helpers(proposed) == helpers(old proposed)
  claim every delivery: Delivery {
    times_shared(proposed, delivery)
      == times_shared(old proposed, delivery) + if result { times([visit], delivery) } else { 0 }
  }

  insertions = proposed.map(share => cheap_insertion(work, share.round, visit, edit rng))
  var choices = List.filled_by(proposed.size, index => index)
  loop {
    invariant helpers(proposed) == helpers(old proposed)

    best = choices.find_min_by(index => {
      effort = proposed[index].effort
      strain(F64(effort + insertions[index].metres + visit.effort())) - strain(F64(effort))
    }) else return false

    choice = choices.remove(best)
    if proposed[choice].try_insert(work, visit, insertions[choice], counts_refills) { return true }
  }
}

fn Share.try_insert(
  edit self,
  work: Workload,
  visit: Visit,
  insertion: Insertion,
  counts_refills: Bool,
) -> Bool {
  claim @helper == old @helper
  claim every delivery: Delivery {
    times(@round, delivery)
      == times(old @round, delivery) + if result { times([visit], delivery) } else { 0 }
  }

  estimate = @effort + insertion.metres + visit.effort()
  if visit.leaflets > @limits.bag or not @limits.has_time_for(estimate) { return false }
  @round.insert(insertion.index, if insertion.is_reversed { visit.reversed() } else { visit })
  if counts_refills and refills.takes_too_long(work, @limits, @round) {
    _ = @round.remove(insertion.index)
    return false
  }

  @effort = estimate
  true
}

// It sometimes overlooks the cheapest, or an order that walks farther to refill more cheaply would
// never be tried.
fn cheap_insertion(
  work: Workload,
  round: [Visit],
  visit: Visit,
  edit rng: random.Rng,
) -> Insertion {
  distances = work.distances
  var best: Insertion? = none
  for index in 0..=round.size {
    before = if index == 0 { work.start.spot } else { round[index - 1].exit }
    after = if index == round.size { work.start.spot } else { round[index].entry }
    direct = distances.between(before, after)
    for is_reversed in [false, true] {
      (entry, exit) = if is_reversed {
        (visit.exit, visit.entry)
      } else {
        (visit.entry, visit.exit)
      }

      metres = distances.between(entry, before) + distances.between(exit, after) - direct
      if best is some(other) and (metres >= other.metres or rng.chance(oversight)) { continue }
      best = Insertion { index, is_reversed, metres }
    }
  }

  best else panic("even an empty round has a position")
}
