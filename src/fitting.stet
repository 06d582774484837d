// Fits the work to helpers whose time is short, or whose bags differ.

import ./campaign { Campaign }
import ./dealing
import ./drafts { Draft, Filling, all_but, no_draft, touch_up_haste }
import ./estates
import ./free_time { out_of_time }
import ./openings { find_opening }
import ./plan { Route }
import ./rounds { Workload }
import ./routing { routes_for, same_sides }
import ./sidewalks { Sidewalks }
import ./streets { Side }

const max_rival_estates = 3
const max_second_chances = 8

// Whether there's a plan at all mustn't be left to the search, whose luck changes with the limits.
// There's one just if the helpers have time for an opening, and that stays true if they have
// longer.
pub fn fitted_draft(walks: Sidewalks, campaign: Campaign) -> Draft {
  claim result.is_sound(walks, campaign)

  no_time = out_of_time(walks, campaign, [])
  opening = find_opening(walks, campaign, sides => {
    not sides.any(side => no_time.has(side)) and dealt_routes(walks, campaign, sides) is not none
  }) else return no_draft

  draft = searched_draft(walks, campaign)
  if not draft.chosen.is_empty() { return draft }

  routes = dealt_routes(walks, campaign, opening) else panic("they were found before")
  Draft { chosen: opening, routes }.revised(walks, campaign, opening)
    .filled(walks, campaign, Set()).draft
}

// Routes that cover all of a few sides, if dealing them out finds a way within the limits.
fn dealt_routes(walks: Sidewalks, campaign: Campaign, sides: [Side]) -> List<Route>? {
  work = Workload(walks, sides)
  team = free_time.days(walks.map, campaign, [], idle: sides.size).map(day => day.limits)
  shares = try dealing.share_whole(work, team)
  proof same_sides(walks.map, work.visits, shares)
  routes_for(walks, work, team, shares)
}

// The search moves a few sides at a time, so it can't trade one estate for another. So where it
// leaves a large one out altogether, it's run again with that estate first.
fn searched_draft(walks: Sidewalks, campaign: Campaign) -> Draft {
  claim result.is_sound(walks, campaign)

  Filling { draft, considered } = no_draft.filled(walks, campaign, Set())
  var best = draft
  for sides in large_misses(walks, best.chosen, considered) {
    begun = no_draft.filled(walks, campaign, all_but(walks.map, sides), touch_up_haste).draft
    rival = begun.filled(walks, campaign, all_but(walks.map, considered), touch_up_haste).draft
    if beats(walks, rival, best) { best = rival.revised(walks, campaign, rival.chosen) }
  }

  with_second_chances(walks, campaign, best, considered)
}

// An estate may have been given up only because it had to share the time with another that was
// given up too. So the best few that there's still time for are each offered alone.
fn with_second_chances(
  walks: Sidewalks,
  campaign: Campaign,
  best: Draft,
  considered: [Side],
) -> Draft {
  proved require best.is_sound(walks, campaign)
  claim result.is_sound(walks, campaign)

  settled = out_of_time(walks, campaign, best.routes).union(Set.of(best.chosen))
  unsettled = estates.among(walks, considered.filter(side => not settled.has(side)))
  var draft = best
  for estate in unsettled.first_items(max_second_chances) {
    draft = draft.filled(walks, campaign, all_but(walks.map, estate), touch_up_haste).draft
  }

  draft
}

// The largest few estates that have no chosen side, and all such estates together, since hamlets
// may only pay that way. Each has at least a quarter as many leaflets as are chosen.
fn large_misses(walks: Sidewalks, chosen: [Side], considered: [Side]) -> List<List<Side>> {
  (map, covered) = (walks.map, Set.of(chosen))
  missed = estates.among(walks, considered)
    .filter(estate => not estate.any(side => covered.has(side)))
    .sorted_by(estate => -map.leaflets_for(estate))
  var groups = copy missed.first_items(max_rival_estates)
  if missed.size > 1 { groups.push(missed.flat_map(estate => estate)) }
  groups.filter(sides => 4 * map.leaflets_for(sides) >= map.leaflets_for(chosen))
}

// Whether a rival delivers more, and still does when distant mailboxes count for less.
fn beats(walks: Sidewalks, rival: Draft, best: Draft) -> Bool {
  walks.map.leaflets_for(rival.chosen) > walks.map.leaflets_for(best.chosen)
    and value_of(walks, rival.chosen) > value_of(walks, best.chosen)
}

fn value_of(walks: Sidewalks, sides: [Side]) -> Int {
  work = Workload(walks, sides)
  work.value(work.visits)
}
