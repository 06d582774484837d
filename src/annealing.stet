// Shortens the rounds and evens them out, by simulated annealing. Each try picks a few runs of
// visits in one part of the map. It turns some around, and takes the others out, to put each of
// their visits back where it fits best.

import random
import ./refills
import ./rounds { Visit, Workload }

const tries_per_visit = 1000
const neighbor_count = 24
const longest_run = 10
const oversight = 0.05

// Limits the time on a large job. A try counts as the number of visits in the rounds that it
// changes.
const work_limit = 40_000_000

// One helper's round.
data Share { helper: Size, round: List<Visit>, effort: Int }

type Search {
  shares: List<Share>,  // By helper.
  helper_by_job: List<Size>,
  neighbors: List<List<Size>>,  // For each job, the jobs nearest to it.
  rng: random.Rng,
}

// The seed is fixed, so the same map and options always give the same rounds.
pub fn improve(work: Workload, first_rounds: [List<Visit>]) -> List<List<Visit>> {
  if work.visits.is_empty() { return [] }
  var search = Search(work, first_rounds), tries = 0, work_done = 0
  var current = total_strain(search.shares), least = current, best = copy search.shares
  mean_metres = F64(work.visits.sum(visit => visit.metres)) / F64(work.visits.size)
  loop {
    progress =
      max(F64(tries) / F64(tries_per_visit * work.visits.size), F64(work_done) / F64(work_limit))
    if progress >= 1.0 { return best.map(share => share.round) }
    drafts = search.propose(work)
    tries += 1
    work_done += drafts.sum(draft => draft.round.size)

    // A try may make things worse, by about a block's walk at first, and by very little at the end.
    allowance = mean_metres * F64(0.03).pow(progress) * -(1.0 - search.rng.float()).ln()
    old_efforts = drafts.map(draft => F64(search.shares[draft.helper].effort))
    rise = total_strain(drafts) - old_efforts.sum(effort => strain(effort))
    typical = old_efforts.sum() / F64(old_efforts.size)
    if rise > strain(typical + allowance) - strain(typical) { continue }

    search.accept(drafts)
    current += rise
    if current < least {
      least = current
      best = copy search.shares
    }
  }
}

// The search makes the total of this small. It rises steeply, so that the rounds come out even as
// well as short. With only a square, one helper could be left with an hour more than another.
fn strain(effort: F64) -> F64 { effort.powi(6) }

fn total_strain(shares: [Share]) -> F64 { shares.sum(share => strain(F64(share.effort))) }

fn Search.new(work: Workload, first_rounds: [List<Visit>]) -> Search {
  shares = List.filled_by(first_rounds.size, helper => {
    round = first_rounds[helper]
    Share { helper, round, effort: refills.round_effort(work, round) }
  })

  var search = Search {
    shares,
    helper_by_job: List.filled(work.visits.size, Size(0)),
    neighbors: work.visits.map(visit => nearest_jobs(work, visit)),
    rng: random.new(1),
  }

  search.accept(shares)
  search
}

fn nearest_jobs(work: Workload, visit: Visit) -> List<Size> {
  var jobs = work.visits.map(other => other.job)
  jobs.sort_by_int(job => {
    work.metres_to(visit.entry, work.visits[job]) + work.metres_to(visit.exit, work.visits[job])
  })

  copy jobs.first_items(neighbor_count)
}

fn Search.accept(edit self, take changed: List<Share>) {
  for share in take changed {
    for visit in share.round { @helper_by_job[visit.job] = share.helper }
    @shares[share.helper] = share
  }
}

// Returns new versions of a few helpers' shares, which have the same visits between them.
fn Search.propose(edit self, work: Workload) -> List<Share> {
  center = @rng.below(work.visits.size)
  var drafts = List<Share>(), loose = List<Visit>()
  for _ in 0..=@rng.below(3) {
    job = @neighbors[center][@rng.below(@neighbors[center].size)]
    index = @draft_of(edit drafts, @helper_by_job[job])
    edit round = drafts[index].round
    at = round.find_where(visit => visit.job == job) else continue
    size = 1 + @rng.below(longest_run)
    begin = max(at - @rng.below(size), 0)
    end = min(begin + size, round.size)
    if @rng.chance(0.2) {
      round[begin..end].reverse()
      for edit visit in round[begin..end] { visit = visit.reversed() }
    } else {
      loose.extend(round[begin..end])
      round.remove_range(begin, end)
    }
  }

  // This gives a helper who has too little to do a chance of some work from elsewhere.
  if @rng.chance(0.1) { _ = @draft_of(edit drafts, @rng.below(@shares.size)) }

  for edit draft in drafts { draft.effort = refills.round_effort(work, draft.round) }
  @rng.shuffle(edit loose)
  for visit in loose { put_back(work, edit drafts, visit, edit @rng) }
  for edit draft in drafts { draft.effort = refills.round_effort(work, draft.round) }

  drafts
}

// Returns where a helper's share is among the drafts, and adds it if it isn't there yet.
fn Search.draft_of(self, edit drafts: List<Share>, helper: Size) -> Size {
  if drafts.find_where(draft => draft.helper == helper) is some(index) { return index }
  drafts.push(@shares[helper])
  drafts.size - 1
}

// A way to add a visit to a round, and the walking that it adds.
data Insertion { index: Size, is_reversed: Bool, metres: Int }

// Refills are ignored here. They're worked out again once every visit is back.
fn put_back(work: Workload, edit drafts: [Share], visit: Visit, edit rng: random.Rng) {
  insertions = drafts.map(draft => cheap_insertion(work, draft.round, visit, edit rng))
  best = List.filled_by(drafts.size, index => index).min_by(index => {
    effort = drafts[index].effort
    strain(F64(effort + insertions[index].metres + visit.effort())) - strain(F64(effort))
  }) else panic("the visit came from one of the drafts")

  insertion = insertions[best]
  drafts[best].round.insert(
    insertion.index,
    if insertion.is_reversed { visit.reversed() } else { visit },
  )
  drafts[best].effort += insertion.metres + visit.effort()
}

// It sometimes overlooks the cheapest, or an order that walks farther to refill more cheaply would
// never be tried.
fn cheap_insertion(
  work: Workload,
  round: [Visit],
  visit: Visit,
  edit rng: random.Rng,
) -> Insertion {
  distances = work.distances
  var best: Insertion? = none
  for index in 0..=round.size {
    before = if index == 0 { work.start.spot } else { round[index - 1].exit }
    after = if index == round.size { work.start.spot } else { round[index].entry }
    direct = distances.between(before, after)
    for is_reversed in [false, true] {
      (entry, exit) = if is_reversed {
        (visit.exit, visit.entry)
      } else {
        (visit.entry, visit.exit)
      }

      metres = distances.between(entry, before) + distances.between(exit, after) - direct
      if best is some(other) and (metres >= other.metres or rng.chance(oversight)) { continue }
      best = Insertion { index, is_reversed, metres }
    }
  }

  best else panic("even an empty round has a position")
}
