// An opening is a few sides that are together worth their walk from the start, and so could be the
// whole of a plan. Nothing here may look at the time limits, since the planner relies on getting
// the same openings however long the helpers have.

import ./areas { Area, Candidate, Trial, candidates_beside }
import ./campaign { Campaign }
import ./selection
import ./sidewalks { Sidewalks }
import ./streets { Side }
import ./terms { is_sound }

// Limits the time on a large map. Adding a side counts as the number of corners and candidates.
const opening_work_limit = 10_000_000

// How many ways to complete a trial are tried after each of its sides.
const max_endings = 3

// The first of many openings that `is_doable` accepts.
pub fn find_opening(
  walks: Sidewalks,
  campaign: Campaign,
  is_doable: fn([Side]) -> Bool,
) -> List<Side>? {
  claim if result is some(opening) { is_sound(walks, campaign, opening) }

  candidates = candidates_beside(walks, campaign, [])
  area = Area(walks, campaign, [], candidates)
  for lone in candidates {
    if area.gain(walks, campaign, lone) >= 0 and is_doable([lone.side]) { return [lone.side] }
  }

  // The helper with the largest bag may have the least time.
  var counts_tried = Set<Int>()
  for limits in campaign.team_limits() {
    in_a_bag = candidates.filter(other => other.leaflets <= limits.bag)
    if counts_tried.has(in_a_bag.size) { continue }
    counts_tried.add(in_a_bag.size)
    start = Area(walks, campaign, [], in_a_bag)
    if opening_in(walks, campaign, start, is_doable) is some(opening) { return opening }
  }

  first = try selection.first_growth(walks, campaign, area)
  if is_doable(first.chosen) { first.chosen } else { none }
}

// Tries along each road from the start, and then from each side, nearest first.
fn opening_in(
  walks: Sidewalks,
  campaign: Campaign,
  area: Area,
  is_doable: fn([Side]) -> Bool,
) -> List<Side>? {
  proved require area.is_sound(walks, campaign)
  claim if result is some(opening) { is_sound(walks, campaign, opening) }

  for blocks in selection.paying_stretches(walks, campaign, area) {
    var road = copy area
    road.add_blocks(walks, blocks)
    if is_doable(road.chosen) { return road.chosen }
  }

  var steps_left = opening_work_limit / (walks.corner_count + area.candidates.size)
  surplus = area.candidates.sum(candidate => candidate.surplus(campaign))
  for first in area.candidates.sorted_by(candidate => candidate.metres_from_start) {
    if steps_left <= 0 { break }
    gain = area.gain(walks, campaign, first)
    if gain >= 0 or gain + surplus < 0 { continue }
    for taste in Taste.all {
      found = opening_from(walks, campaign, area, first, taste, edit steps_left, is_doable)
      if found is some(opening) { return opening }
    }
  }

  none
}

// Crowded sides pay soonest, but a helper with a short day may only have time for those that are
// near one another, or near the start.
type Taste = best_bargain | nearest | quickest_alone

// Keeps adding sides that don't yet make up for the walk to the first. After each, it tries ending
// with the quickest of those that would.
fn opening_from(
  walks: Sidewalks,
  campaign: Campaign,
  area: Area,
  first: Candidate,
  taste: Taste,
  edit steps_left: Int,
  is_doable: fn([Side]) -> Bool,
) -> List<Side>? {
  proved require area.is_sound(walks, campaign), area.candidates.has(first)
  claim if result is some(opening) { is_sound(walks, campaign, opening) }

  var trial = Trial(area), next: Candidate? = first
  while next is some(candidate) and steps_left > 0 {
    invariant trial.area.is_sound(walks, campaign)
    invariant if next is some(other) { trial.area.candidates.has(other) }

    steps_left -= 1
    trial.add(walks, campaign, candidate)

    // A side that it's better to go straight to would only pay for a needless walk.
    onward = trial.area.candidates.filter(other => {
      trial.gain_with(walks, campaign, other) >= area.gain(walks, campaign, other)
    })

    endings = onward.filter(other => trial.gain_with(walks, campaign, other) >= 0)
    for last in endings.sorted_by(other => trial.area.effort_of(other)).first_items(max_endings) {
      opening = trial.area.sides_with(last)
      if is_doable(opening) { return opening }
    }

    too_little = onward.filter(other => trial.gain_with(walks, campaign, other) < 0)
    next = too_little.min_by(other => match taste {
      :best_bargain => trial.area.price(other)
      :nearest => F64(trial.area.out_and_back(other))
      :quickest_alone => F64(area.effort_of(other))
    })
  }

  none
}
