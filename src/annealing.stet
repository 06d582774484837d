// Shortens the rounds and evens them out, by simulated annealing. Each try picks a few runs of
// visits in one part of the map. It turns some around, and takes the others out, to put each of
// their visits back where it fits best.

import random
import ./refills
import ./rounds { Delivery, Visit, Workload, times, times_in_all }

const tries_per_visit = 1000
const neighbor_count = 24
const longest_run = 10
const oversight = 0.05

// Limits the time on a large job. A try counts as the number of visits in the rounds that it
// changes.
const work_limit = 40_000_000

// One helper's round.
data Share { helper: Size, round: List<Visit>, effort: Int }

type Search {
  shares: List<Share>,  // By helper.
  helper_by_job: List<Size>,
  neighbors: List<List<Size>>,  // For each job, the jobs nearest to it.
  rng: random.Rng,
}

spec fn times_shared(shares: [Share], delivery: Delivery) -> Int {
  shares.sum(share => times(share.round, delivery))
}

spec fn Search.is_by_helper(self) -> Bool {
  every helper, share in @shares { share.helper == helper }
}

// Whether each draft is for a different one of the helpers.
spec fn are_drafts(shares: [Share], drafts: [Share]) -> Bool {
  numbers = helpers(drafts)
  every i, helper in numbers {
    helper < shares.size and every j in 0..i { numbers[j] != helper }
  }
}

// How many more times a delivery would be made if the drafts replaced their helpers' shares.
spec fn surplus(shares: [Share], drafts: [Share], delivery: Delivery) -> Int {
  times_shared(drafts, delivery) - helpers(drafts).sum(helper => times_by(shares, helper, delivery))
}

spec fn helpers(drafts: [Share]) -> [Size] { drafts.map(draft => draft.helper) }

spec fn times_by(shares: [Share], helper: Int, delivery: Delivery) -> Int {
  if shares.get(helper) is some(share) { times(share.round, delivery) } else { 0 }
}

// The seed is fixed, so the same map and options always give the same rounds.
pub fn improve(work: Workload, first_rounds: [List<Visit>]) -> List<List<Visit>> {
  // No delivery is lost, repeated or made up, and no more helpers are needed.
  claim every delivery: Delivery {
    times_in_all(result, delivery) == times_in_all(first_rounds, delivery)
  }

  claim result.size == first_rounds.size

  if work.visits.is_empty() { return copy first_rounds }
  var search = Search(work, first_rounds), tries = 0, work_done = 0
  var current = total_strain(search.shares), least = current, best = copy search.shares
  mean_metres = F64(work.visits.sum(visit => visit.metres)) / F64(work.visits.size)
  loop {
    invariant every delivery: Delivery {
      times_shared(search.shares, delivery) == times_in_all(first_rounds, delivery)
        and times_shared(best, delivery) == times_in_all(first_rounds, delivery)
    }

    progress =
      max(F64(tries) / F64(tries_per_visit * work.visits.size), F64(work_done) / F64(work_limit))
    if progress >= 1.0 { return best.map(share => share.round) }
    drafts = search.propose(work)
    tries += 1
    work_done += drafts.sum(draft => draft.round.size)

    // A try may make things worse, by about a block's walk at first, and by very little at the end.
    allowance = mean_metres * F64(0.03).pow(progress) * -(1.0 - search.rng.float()).ln()
    old_efforts = drafts.map(draft => F64(search.shares[draft.helper].effort))
    rise = total_strain(drafts) - old_efforts.sum(effort => strain(effort))
    typical = old_efforts.sum() / F64(old_efforts.size)
    if rise > strain(typical + allowance) - strain(typical) { continue }

    search.accept(drafts)
    current += rise
    if current < least {
      least = current
      best = copy search.shares
    }
  }
}

// The search makes the total of this small. It rises steeply, so that the rounds come out even as
// well as short. With only a square, one helper could be left with an hour more than another.
fn strain(effort: F64) -> F64 { effort.powi(6) }

fn total_strain(shares: [Share]) -> F64 { shares.sum(share => strain(F64(share.effort))) }

fn Search.new(work: Workload, first_rounds: [List<Visit>]) -> Search {
  claim result.is_by_helper() and result.shares.size == first_rounds.size
  claim every delivery: Delivery {
    times_shared(result.shares, delivery) == times_in_all(first_rounds, delivery)
  }

  shares = List.filled_by(first_rounds.size, helper => {
    round = first_rounds[helper]
    Share { helper, round, effort: refills.round_effort(work, round) }
  })

  var search = Search {
    shares,
    helper_by_job: List.filled(work.visits.size, Size(0)),
    neighbors: work.visits.map(visit => nearest_jobs(work, visit)),
    rng: random.new(1),
  }

  search.accept(shares)
  search
}

fn nearest_jobs(work: Workload, visit: Visit) -> List<Size> {
  var jobs = work.visits.map(other => other.job)
  jobs.sort_by_int(job => {
    work.metres_to(visit.entry, work.visits[job]) + work.metres_to(visit.exit, work.visits[job])
  })

  copy jobs.first_items(neighbor_count)
}

fn Search.accept(edit self, take changed: List<Share>) {
  proved require @is_by_helper(), are_drafts(@shares, changed)
  claim @is_by_helper() and @shares.size == old @shares.size
  claim every delivery: Delivery {
    times_shared(@shares, delivery)
      == times_shared(old @shares, delivery) + surplus(old @shares, old changed, delivery)
  }

  for at, share in take changed {
    invariant every i in at..(old changed).size {
      @shares[(old changed)[i].helper] == (old @shares)[(old changed)[i].helper]
    }

    invariant every delivery: Delivery {
      times_shared(@shares, delivery)
        == times_shared(old @shares, delivery) + surplus(old @shares, (old changed)[..at], delivery)
    }

    for visit in share.round { @helper_by_job[visit.job] = share.helper }
    @shares[share.helper] = share
  }
}

// Returns new versions of a few helpers' shares, which have the same visits between them.
fn Search.propose(edit self, work: Workload) -> List<Share> {
  proved require @is_by_helper()
  claim @shares == old @shares and are_drafts(@shares, result)
  claim every delivery: Delivery { surplus(@shares, result, delivery) == 0 }

  center = @rng.below(work.visits.size)
  var drafts = List<Share>(), loose = List<Visit>()
  for _ in 0..1 + @rng.below(3) {
    invariant every delivery: Delivery {
      surplus(@shares, drafts, delivery) + times(loose, delivery) == 0
    }

    job = @neighbors[center][@rng.below(@neighbors[center].size)]
    index = @draft_of(edit drafts, @helper_by_job[job])
    spec before = drafts
    loosen(edit drafts[index].round, job, edit loose, edit @rng)
    prove helpers(drafts) == helpers(before)
  }

  // This gives a helper who has too little to do a chance of some work from elsewhere.
  if @rng.chance(0.1) { _ = @draft_of(edit drafts, @rng.below(@shares.size)) }

  update_efforts(work, edit drafts)
  @rng.shuffle(edit loose)
  for at, visit in loose {
    invariant every delivery: Delivery {
      surplus(@shares, drafts, delivery) + times(loose[at..], delivery) == 0
    }

    put_back(work, edit drafts, visit, edit @rng)
  }

  update_efforts(work, edit drafts)

  drafts
}

// Picks a run of visits around a job, and turns it around or takes it out.
fn loosen(edit round: List<Visit>, job: Size, edit loose: List<Visit>, edit rng: random.Rng) {
  claim every delivery: Delivery {
    times(round, delivery) + times(loose, delivery)
      == times(old round, delivery) + times(old loose, delivery)
  }

  at = round.find_where(visit => visit.job == job) else return
  size = 1 + rng.below(longest_run)
  begin = max(at - rng.below(size), 0)
  end = min(begin + size, round.size)
  if rng.chance(0.2) {
    turn_around(edit round[begin..end])
  } else {
    loose.extend(round[begin..end])
    round.remove_range(begin, end)
  }
}

fn turn_around(edit run: [Visit]) {
  claim every delivery: Delivery { times(run, delivery) == times(old run, delivery) }

  run.reverse()
  for edit visit in run { visit = visit.reversed() }
}

fn update_efforts(work: Workload, edit drafts: [Share]) {
  claim helpers(drafts) == helpers(old drafts)
  claim every delivery: Delivery {
    times_shared(drafts, delivery) == times_shared(old drafts, delivery)
  }

  for edit draft in drafts { draft.effort = refills.round_effort(work, draft.round) }
}

// Returns where a helper's share is among the drafts, and adds it if it isn't there yet.
fn Search.draft_of(self, edit drafts: List<Share>, helper: Size) -> Size {
  proved require @is_by_helper(), are_drafts(@shares, drafts)
  claim are_drafts(@shares, drafts)
  claim every delivery: Delivery {
    surplus(@shares, drafts, delivery) == surplus(@shares, old drafts, delivery)
  }

  if drafts.find_where(draft => draft.helper == helper) is some(index) { return index }
  drafts.push(@shares[helper])
  drafts.size - 1
}

// A way to add a visit to a round, and the walking that it adds.
data Insertion { index: Size, is_reversed: Bool, metres: Int }

// Refills are ignored here. They're worked out again once every visit is back.
fn put_back(work: Workload, edit drafts: [Share], visit: Visit, edit rng: random.Rng) {
  claim helpers(drafts) == helpers(old drafts)
  claim every delivery: Delivery {
    times_shared(drafts, delivery) == times_shared(old drafts, delivery) + times([visit], delivery)
  }

  insertions = drafts.map(draft => cheap_insertion(work, draft.round, visit, edit rng))
  best = List.filled_by(drafts.size, index => index).min_by(index => {
    effort = drafts[index].effort
    strain(F64(effort + insertions[index].metres + visit.effort())) - strain(F64(effort))
  }) else panic("the visit came from one of the drafts")

  insertion = insertions[best]
  drafts[best].round.insert(
    insertion.index,
    if insertion.is_reversed { visit.reversed() } else { visit },
  )
  drafts[best].effort += insertion.metres + visit.effort()
}

// It sometimes overlooks the cheapest, or an order that walks farther to refill more cheaply would
// never be tried.
fn cheap_insertion(
  work: Workload,
  round: [Visit],
  visit: Visit,
  edit rng: random.Rng,
) -> Insertion {
  distances = work.distances
  var best: Insertion? = none
  for index in 0..=round.size {
    before = if index == 0 { work.start.spot } else { round[index - 1].exit }
    after = if index == round.size { work.start.spot } else { round[index].entry }
    direct = distances.between(before, after)
    for is_reversed in [false, true] {
      (entry, exit) = if is_reversed {
        (visit.exit, visit.entry)
      } else {
        (visit.entry, visit.exit)
      }

      metres = distances.between(entry, before) + distances.between(exit, after) - direct
      if best is some(other) and (metres >= other.metres or rng.chance(oversight)) { continue }
      best = Insertion { index, is_reversed, metres }
    }
  }

  best else panic("even an empty round has a position")
}
