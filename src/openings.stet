// An opening is a few sides that are together worth their walk from the start, and so could be the
// whole of a plan. Nothing here may look at the time limits, since the planner relies on getting
// the same openings however long the helpers have.

part of selection

// Limits the time on a large map. Adding a side counts as the number of corners and candidates.
const opening_work_limit = 10_000_000

// How many ways to complete a trial are tried after each of its sides.
const max_endings = 3

// The first of many openings that `is_doable` accepts.
pub fn find_opening(
  walks: Sidewalks,
  campaign: Campaign,
  is_doable: fn([Side]) -> Bool,
) -> List<Side>? {
  claim if result is some(opening) { is_sound(walks, campaign, opening) }

  candidates = candidates_beside(walks, campaign, [])
  var area = Area(walks, campaign, [], candidates), tried: Tried = Map()
  for lone in candidates {
    if area.gain(walks, campaign, lone) >= 0 and is_doable([lone.side]) { return [lone.side] }
  }

  // The helper with the largest bag may have the least time.
  var counts_tried = Set<Int>()
  for limits in campaign.team_limits() {
    fitting = candidates.filter(other => other.leaflets <= limits.bag)
    if counts_tried.has(fitting.size) { continue }
    counts_tried.add(fitting.size)
    start = Area(walks, campaign, [], fitting)
    if start.opening(walks, campaign, is_doable) is some(opening) { return opening }
  }

  // This is how `choose` begins.
  if area.grow(walks, campaign, edit tried) and is_doable(area.chosen) { area.chosen } else { none }
}

// Tries along each road from the start, and then from each side, nearest first.
fn Area.opening(
  self,
  walks: Sidewalks,
  campaign: Campaign,
  is_doable: fn([Side]) -> Bool,
) -> List<Side>? {
  proved require @is_sound(walks, campaign)
  claim if result is some(opening) { is_sound(walks, campaign, opening) }

  for blocks in @paying_stretches(walks, campaign) {
    var road = copy self
    road.add_blocks(walks, blocks)
    if is_doable(road.chosen) { return road.chosen }
  }

  var steps_left = opening_work_limit / (walks.corner_count + @candidates.size)
  surplus = @candidates.sum(candidate => candidate.surplus(campaign))
  for first in @candidates.sorted_by(candidate => candidate.metres_from_start) {
    if steps_left <= 0 { break }
    gain = @gain(walks, campaign, first)
    if gain >= 0 or gain + surplus < 0 { continue }
    for taste in Taste.all {
      found = @opening_from(walks, campaign, first, taste, edit steps_left, is_doable)
      if found is some(opening) { return opening }
    }
  }

  none
}

// Crowded sides pay soonest, but a helper with a short day may only have time for those that are
// near one another, or near the start.
type Taste = best_bargain | nearest | quickest_alone

// Keeps adding sides that don't yet make up for the walk to the first. After each, it tries ending
// with the quickest of those that would.
fn Area.opening_from(
  self,
  walks: Sidewalks,
  campaign: Campaign,
  first: Candidate,
  taste: Taste,
  edit steps_left: Int,
  is_doable: fn([Side]) -> Bool,
) -> List<Side>? {
  proved require @is_sound(walks, campaign), @candidates.has(first)
  claim if result is some(opening) { is_sound(walks, campaign, opening) }

  var trial = Trial { area: self, gain: 0 }, next: Candidate? = first
  while next is some(candidate) and steps_left > 0 {
    invariant trial.area.is_sound(walks, campaign)
    invariant if next is some(other) { trial.area.candidates.has(other) }

    steps_left -= 1
    trial.gain = trial.gain_with(walks, campaign, candidate)
    trial.area.add(walks, candidate)

    // A side that it's better to go straight to would only pay for a needless walk.
    onward = trial.area.candidates.filter(other => {
      trial.gain_with(walks, campaign, other) >= @gain(walks, campaign, other)
    })

    endings = onward.filter(other => trial.gain_with(walks, campaign, other) >= 0)
    for last in endings.sorted_by(other => trial.area.effort_of(other)).first_items(max_endings) {
      opening = trial.area.sides_with(last)
      if is_doable(opening) { return opening }
    }

    too_little = onward.filter(other => trial.gain_with(walks, campaign, other) < 0)
    next = too_little.min_by(other => match taste {
      :best_bargain => trial.area.price(other)
      :nearest => F64(trial.area.out_and_back(other))
      :quickest_alone => F64(@effort_of(other))
    })
  }

  none
}

fn Area.sides_with(self, candidate: Candidate) -> List<Side> {
  proved require @candidates.has(candidate)
  claim every walks: Sidewalks {
    every campaign: Campaign {
      if @is_sound(walks, campaign) { is_sound(walks, campaign, result) }
    }
  }

  @chosen + [candidate.side]
}

// The effort of going out from the area to deliver a side, and coming back.
fn Area.effort_of(self, candidate: Candidate) -> Int {
  @out_and_back(candidate) + candidate.metres + effort.per_leaflet * candidate.leaflets
}
