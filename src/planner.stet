// Makes a plan: chooses the sides, shares them out, and joins them into loops.

import ./annealing
import ./campaign { Campaign, anybody }
import ./dealing
import ./effort
import ./first_rounds
import ./free_time { out_of_time }
import ./plan { Plan, Route, mailboxes_served }
import ./rounds { Visit, Workload }
import ./routing { routes_for, same_sides, visits_to }
import ./rules
import ./selection
import ./sidewalks { Sidewalks }
import ./streets { Side, StreetMap }

const max_passes = 8
const max_rival_estates = 3
const max_second_chances = 8

// A small change to a draft gets this many times less searching than a first draft.
const touch_up_haste = 100

pub fn make_plan(walks: Sidewalks, campaign: Campaign) -> Plan {
  claim result == unchecked_plan(walks, campaign)
  claim rules.broken_rule(walks, campaign, result) is none

  // Nobody's route takes longer than their own limit. This does lean on the check.
  claim every route in result.routes {
    campaign.limits_of(route.helper).allows(route.milliseconds(walks.map))
  }

  plan = unchecked_plan(walks, campaign)
  if rules.broken_rule(walks, campaign, plan) is some(rule) {
    panic("the plan breaks a rule: {rule}")
  }

  plan
}

// The claims are here, and not on `make_plan`, so that they can't lean on its check.
fn unchecked_plan(walks: Sidewalks, campaign: Campaign) -> Plan {
  claim selection.is_sound(walks, campaign, result.selection.chosen)
  claim are_routes_for(walks, campaign, result.selection.chosen, result.routes)

  spec late = out_of_time(walks, campaign, result.routes)
  claim selection.is_complete(walks, campaign, result.selection.chosen, late)
  claim result.selection.is_explained(walks, campaign, late)

  // No side is said to be left out for time while some helper has time for it.
  claim every entry in result.selection.left_out {
    if entry.obstacle is :no_time {
      free_time.nobody_has_time(walks, campaign, result.routes, entry.side)
    }
  }

  var draft = unhurried_draft(walks, campaign) else fitted_draft(walks, campaign)

  // Any time that's left goes to sides that are worth their walk alone, so none is taken out again.
  loop {
    invariant draft.is_sound(walks, campaign)

    no_time = out_of_time(walks, campaign, draft.routes)
    extras = selection.worth_adding_alone(walks, campaign, draft.chosen, no_time)
    if extras.is_empty() {
      return Plan {
        selection: selection.explain(walks, campaign, draft.chosen, no_time),
        routes: draft.routes,
      }
    }

    offered = draft.offer(walks, campaign, all_but(walks.map, extras))
    larger = draft.revised(walks, campaign, offered, touch_up_haste)
    if larger.chosen.size <= draft.chosen.size { panic("somebody has time for each extra side") }
    draft = larger
  }
}

// What the helpers would do with fewer limits on their time, if it keeps within them all anyway.
fn unhurried_draft(walks: Sidewalks, campaign: Campaign) -> Draft? {
  claim if result is some(draft) { draft.is_sound(walks, campaign) }

  are_alike = campaign.has_equal_bags() and not campaign.has_own_time_limits()
  draft = try if are_alike or campaign.minutes is none {
    draft_without_limits(walks, campaign)
  } else {
    draft_without_minutes(walks, campaign)
  }

  for route in draft.routes {
    if not campaign.limits_of(route.helper).has_time_for(route.effort(walks.map)) { return none }
  }

  draft
}

// It's none if the helpers' bags differ, or it's plain that they haven't time for it.
fn draft_without_limits(walks: Sidewalks, campaign: Campaign) -> Draft? {
  claim if result is some(draft) { draft.is_sound(walks, campaign) }

  if not campaign.has_equal_bags() { return none }
  bag = campaign.largest_bag()
  if campaign.has_time_limit()
      and is_too_much_to_share(campaign, least_effort_at_home(walks, campaign, bag)) {
    return none
  }

  unhurried = Campaign { ..campaign, bag, minutes: none, team: [anybody] }
  chosen = selection.choose(walks, unhurried)
  if is_too_much_to_share(campaign, effort.of_delivering_all(walks.map, chosen)) { return none }

  no_draft.revised(walks, unhurried, chosen)
}

// Whether somebody hasn't time for an equal share of this much effort.
fn is_too_much_to_share(campaign: Campaign, work: Int) -> Bool {
  not campaign.team_limits().all(limits => limits.has_time_for(work / campaign.helpers))
}

// A team's plan with only their own limits. It's none if it's plain that they haven't time for it.
fn draft_without_minutes(walks: Sidewalks, campaign: Campaign) -> Draft? {
  claim if result is some(draft) { draft.is_sound(walks, campaign) }

  unhurried = Campaign { ..campaign, minutes: none }
  days = free_time.days(walks.map, campaign, [], idle: 1)
  if is_sure_to_exceed(walks, unhurried, days.filter_map(day => day.spare_effort()).sum()) {
    return none
  }

  plan = unchecked_plan(walks, unhurried)
  Draft { chosen: plan.selection.chosen, routes: plan.routes }
}

// Whether it's certain, without a search, that a team's plan takes more effort than this in all. It
// goes by the sides that a helper with no limit can carry.
fn is_sure_to_exceed(walks: Sidewalks, campaign: Campaign, most: Int) -> Bool {
  map = walks.map
  unlimited = campaign.team_limits().filter(limits => limits.minutes is none)
  bag = unlimited.map(limits => limits.bag).max() else return false
  if least_effort_at_home(walks, campaign, bag) > most { return true }

  // The first offer is taken whole, if that helper can carry each of its sides.
  offered = no_draft.offer(walks, campaign, out_of_time(walks, campaign, []))
  offered.all(side => map.leaflets(side) <= bag) and effort.of_delivering_all(map, offered) > most
}

// The least effort that a plan takes if a helper with this bag has no time limit. The estate at the
// start is then all covered, unless too few leaflets are left for one of its sides.
fn least_effort_at_home(walks: Sidewalks, campaign: Campaign, bag: Int) -> Int {
  home = selection.home_estate(walks, campaign, bag)
  least_used = campaign.leaflets - (home.map(side => walks.map.leaflets(side)).max() else 0)
  min(effort.of_delivering_all(walks.map, home), least_used * effort.per_leaflet)
}

// Whether there's a plan at all mustn't be left to the search, whose luck changes with the limits.
// There's one just if the helpers have time for an opening, and that stays true if they have
// longer.
fn fitted_draft(walks: Sidewalks, campaign: Campaign) -> Draft {
  claim result.is_sound(walks, campaign)

  no_time = out_of_time(walks, campaign, [])
  opening = selection.find_opening(walks, campaign, sides => {
    not sides.any(side => no_time.has(side)) and routes_for_all(walks, campaign, sides) is not none
  }) else return no_draft

  draft = searched_draft(walks, campaign)
  if not draft.chosen.is_empty() { return draft }

  routes = routes_for_all(walks, campaign, opening) else panic("they were found before")
  Draft { chosen: opening, routes }.revised(walks, campaign, opening)
    .filled(walks, campaign, Set()).draft
}

fn routes_for_all(walks: Sidewalks, campaign: Campaign, sides: [Side]) -> List<Route>? {
  work = Workload(walks, sides)
  team = free_time.days(walks.map, campaign, [], idle: sides.size).map(day => day.limits)
  shares = try dealing.share_whole(work, team)
  proof same_sides(walks.map, work.visits, shares)
  routes_for(walks, work, team, shares)
}

// The search moves a few sides at a time, so it can't trade one estate for another. So where it
// leaves a large one out altogether, it's run again with that estate first.
fn searched_draft(walks: Sidewalks, campaign: Campaign) -> Draft {
  claim result.is_sound(walks, campaign)

  Filling { draft, considered } = no_draft.filled(walks, campaign, Set())
  var best = draft
  for sides in large_misses(walks, best.chosen, considered) {
    begun = no_draft.filled(walks, campaign, all_but(walks.map, sides), touch_up_haste).draft
    rival = begun.filled(walks, campaign, all_but(walks.map, considered), touch_up_haste).draft
    if rival.beats(walks, best) { best = rival.revised(walks, campaign, rival.chosen) }
  }

  best.with_second_chances(walks, campaign, considered)
}

// An estate may have been given up only because it had to share the time with another that was
// given up too. So the best few that there's still time for are each offered alone.
fn Draft.with_second_chances(
  self,
  walks: Sidewalks,
  campaign: Campaign,
  considered: [Side],
) -> Draft {
  proved require @is_sound(walks, campaign)
  claim result.is_sound(walks, campaign)

  settled = out_of_time(walks, campaign, @routes).union(Set.of(@chosen))
  estates = selection.estates_among(walks, considered.filter(side => not settled.has(side)))
  var draft = self
  for estate in estates.first_items(max_second_chances) {
    draft = draft.filled(walks, campaign, all_but(walks.map, estate), touch_up_haste).draft
  }

  draft
}

// The largest few estates that have no chosen side, and all such estates together, since hamlets
// may only pay that way. Each has at least a quarter as many leaflets as are chosen.
fn large_misses(walks: Sidewalks, chosen: [Side], considered: [Side]) -> List<List<Side>> {
  (map, covered) = (walks.map, Set.of(chosen))
  missed = selection.estates_among(walks, considered)
    .filter(estate => not estate.any(side => covered.has(side)))
    .sorted_by(estate => -map.leaflets_for(estate))
  var groups = copy missed.first_items(max_rival_estates)
  if missed.size > 1 { groups.push(missed.flat_map(estate => estate)) }
  groups.filter(sides => 4 * map.leaflets_for(sides) >= map.leaflets_for(chosen))
}

// Whether it delivers more, and still does when distant mailboxes count for less.
fn Draft.beats(self, walks: Sidewalks, other: Draft) -> Bool {
  walks.map.leaflets_for(@chosen) > walks.map.leaflets_for(other.chosen)
    and @value(walks) > other.value(walks)
}

fn Draft.value(self, walks: Sidewalks) -> Int {
  work = Workload(walks, @chosen)
  work.value(work.visits)
}

// A draft, and every side that was offered on the way to it, best first.
data Filling { draft: Draft, considered: List<Side> }

// Each pass offers the helpers more sides than they may have time for, and keeps those that they
// take. One pass is usually enough, unless its sides suited only some of the team.
fn Draft.filled(
  self,
  walks: Sidewalks,
  campaign: Campaign,
  barred: Set<Side>,
  least_haste: Int = 1,
) -> Filling {
  proved require @is_sound(walks, campaign)
  claim result.draft.is_sound(walks, campaign)

  var draft = copy self, given_up = barred, considered = Set<Side>()
  for pass in 1..=max_passes {
    invariant draft.is_sound(walks, campaign)

    offered =
      draft.offer(walks, campaign, out_of_time(walks, campaign, draft.routes).union(given_up))
    if offered.size == draft.chosen.size { break }
    considered.extend(offered)
    larger = draft.revised(walks, campaign, offered, haste: max(pass.pow(3), least_haste))
    if larger.chosen.size == offered.size {
      draft = larger
      break
    }

    // A distant side may only have been worth its walk along with others that there's no time for.
    worthwhile = selection.choose(walks, campaign, draft.chosen, all_but(walks.map, larger.chosen))
    if worthwhile.size == larger.chosen.size {
      draft = larger
    } else {
      for estate in selection.estates_among(
        walks,
        offered.filter(side => not worthwhile.has(side)),
      ) {
        if estate.any(side => larger.chosen.has(side)) { given_up.extend(estate) }
      }

      draft = larger.revised(walks, campaign, worthwhile, touch_up_haste)
    }
  }

  Filling { draft, considered: considered.keys() }
}

fn all_but(map: StreetMap, sides: [Side]) -> Set<Side> {
  Set.of(map.sides()).difference(Set.of(sides))
}

spec fn are_routes_for(
  walks: Sidewalks,
  campaign: Campaign,
  chosen: [Side],
  routes: [Route],
) -> Bool {
  // Each chosen side is delivered exactly once, and no other side is.
  deliver_once = every side: Side {
    routes.sum(route => route.times_delivered(side)) == Int(chosen.has(side))
  }

  // Each route is one unbroken walk from the start and back, and crosses busy roads only at listed
  // crossings.
  are_loops = every route in routes { route.is_loop(walks) }

  // No stretch between refills needs more than that helper's bag holds.
  fit_the_bags = every route in routes {
    every leg in route.legs {
      mailboxes_served(walks.map, leg.moves) <= campaign.limits_of(route.helper).bag
    }
  }

  // Each route has a helper of its own, and they're in order.
  have_helpers = routes.size <= campaign.helpers and every i, route in routes {
    route.helper < campaign.helpers and every j in 0..i { routes[j].helper < route.helper }
  }

  deliver_once and are_loops and fit_the_bags and have_helpers
}

// A plan that may yet get more sides.
data Draft { chosen: List<Side>, routes: List<Route> }

const no_draft = Draft { chosen: [], routes: [] }

spec fn Draft.is_sound(self, walks: Sidewalks, campaign: Campaign) -> Bool {
  selection.is_sound(walks, campaign, @chosen) and are_routes_for(walks, campaign, @chosen, @routes)
}

// Its sides, and the best of those that aren't barred. The search is slow with many sides, so they
// need no more leaflets than the helpers could hand out if walking took no time.
fn Draft.offer(self, walks: Sidewalks, campaign: Campaign, barred: Set<Side>) -> List<Side> {
  proved require selection.is_sound(walks, campaign, @chosen)
  claim selection.is_sound(walks, campaign, result)

  days = free_time.days(walks.map, campaign, @routes, idle: walks.map.sides().size)
  more = days.sum(
    day => day.spare_effort().map(spare => spare / effort.per_leaflet) else campaign.leaflets
  )
  if more <= 0 { return @chosen }
  leaflets = min(campaign.leaflets, walks.map.leaflets_for(@chosen) + more)
  selection.choose(walks, Campaign { ..campaign, leaflets }, @chosen, barred)
}

// Beginning from this draft's routes, covers as many of the `offered` sides as there's time for.
fn Draft.revised(
  self,
  walks: Sidewalks,
  campaign: Campaign,
  offered: [Side],
  haste: Int = 1,
) -> Draft {
  proved require selection.is_sound(walks, campaign, offered)
  claim result.is_sound(walks, campaign)

  work = Workload(walks, offered)
  days = free_time.days(walks.map, campaign, @routes, idle: offered.size)
  first = first_rounds.sketch(walks.map, work, days, @routes)
  team = days.map(day => day.limits)
  sharing = annealing.improve(work, team, first, Set.of(@chosen), haste)
  proof same_sides(walks.map, work.visits, sharing.rounds + [sharing.waiting])
  prove every side: Side { visits_to(work.visits, side) == offered.count_of(side) }
  prove every side: Side { offered.count_of(side) == Int(offered.has(side)) }
  prove every side: Side {
    sharing.rounds.sum(round => visits_to(round, side)) + visits_to(sharing.waiting, side)
      == Int(offered.has(side))
  }

  routes = routes_for(walks, work, team, sharing.rounds)
  Draft { chosen: without(offered, sharing.waiting), routes }
}

fn without(sides: [Side], visits: [Visit]) -> List<Side> {
  claim every side: Side {
    result.has(side) == (sides.has(side) and visits_to(visits, side) == 0)
  }

  sides.filter(side => visits.all(visit => visit.from.side() != side))
}
