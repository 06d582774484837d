// Makes a plan. A time limit that's kept anyway mustn't change any route, so the planner first
// drafts a plan with the limits relaxed. Only if that overruns does it fit the work to the time.

import ./campaign { Campaign, anybody }
import ./drafts { Draft, are_routes_for, no_draft }
import ./effort
import ./estates
import ./fitting
import ./free_time { out_of_time }
import ./plan { Plan }
import ./reasons
import ./rules
import ./selection
import ./sidewalks { Sidewalks }
import ./terms

pub fn make_plan(walks: Sidewalks, campaign: Campaign) -> Plan {
  claim result == unchecked_plan(walks, campaign)
  claim rules.broken_rule(walks, campaign, result) is none

  // Nobody's route takes longer than their own limit. This does lean on the check.
  claim every route in result.routes {
    campaign.limits_of(route.helper).allows(route.milliseconds(walks.map))
  }

  plan = unchecked_plan(walks, campaign)
  if rules.broken_rule(walks, campaign, plan) is some(rule) {
    panic("the plan breaks a rule: {rule}")
  }

  plan
}

// The claims are here, and not on `make_plan`, so that they can't lean on its check.
fn unchecked_plan(walks: Sidewalks, campaign: Campaign) -> Plan {
  claim terms.is_sound(walks, campaign, result.selection.chosen)
  claim are_routes_for(walks, campaign, result.selection.chosen, result.routes)

  spec late = out_of_time(walks, campaign, result.routes)
  claim terms.is_complete(walks, campaign, result.selection.chosen, late)
  claim result.selection.is_explained(walks, campaign, late)

  // No side is said to be left out for time while some helper has time for it.
  claim every entry in result.selection.left_out {
    if entry.obstacle is :no_time {
      free_time.nobody_has_time(walks, campaign, result.routes, entry.side)
    }
  }

  var draft = kept_or_fitted(walks, campaign, relaxed_draft(walks, campaign))
  no_time = draft.top_up(walks, campaign)
  Plan { selection: reasons.explain(walks, campaign, draft.chosen, no_time), routes: draft.routes }
}

// Keeps a relaxed draft if everyone has time for it, and otherwise begins again.
fn kept_or_fitted(walks: Sidewalks, campaign: Campaign, take relaxed: Draft?) -> Draft {
  proved require if relaxed is some(draft) { draft.is_sound(walks, campaign) }
  claim result.is_sound(walks, campaign)

  match take relaxed {
    some(draft) if draft.is_in_time(walks.map, campaign) => draft
    else => fitting.fitted_draft(walks, campaign)
  }
}

// With `--minutes`, this is the plan that there would be without that option. Otherwise it's the
// helpers' own limits that are relaxed.
fn relaxed_draft(walks: Sidewalks, campaign: Campaign) -> Draft? {
  claim if result is some(draft) { draft.is_sound(walks, campaign) }

  helpers_differ = campaign.has_own_time_limits() or not campaign.has_equal_bags()
  if campaign.minutes is not none and helpers_differ {
    draft_keeping_own_limits(walks, campaign)
  } else {
    draft_ignoring_time(walks, campaign)
  }
}

// Treats the helpers as alike, with all the time that they need. It's none if their bags differ, or
// it's plain that they haven't time for it.
fn draft_ignoring_time(walks: Sidewalks, campaign: Campaign) -> Draft? {
  claim if result is some(draft) { draft.is_sound(walks, campaign) }

  if not campaign.has_equal_bags() { return none }
  bag = campaign.largest_bag()

  // The estate at the start can only rule it out if just handing out all the leaflets would.
  if is_too_much_to_share(campaign, campaign.leaflets * effort.per_leaflet)
      and is_too_much_to_share(campaign, least_effort_at_home(walks, campaign, bag)) {
    return none
  }

  untimed = Campaign { ..campaign, bag, minutes: none, team: [anybody] }
  chosen = selection.choose(walks, untimed)
  if is_too_much_to_share(campaign, effort.of_delivering_all(walks.map, chosen)) { return none }

  no_draft.revised(walks, untimed, chosen)
}

// Plans in full without `--minutes`, by the same steps as `unchecked_plan`, so it can take as long.
// It's none if it's plain that the helpers haven't time for it.
fn draft_keeping_own_limits(walks: Sidewalks, campaign: Campaign) -> Draft? {
  claim if result is some(draft) { draft.is_sound(walks, campaign) }

  relaxed = Campaign { ..campaign, minutes: none }
  most = campaign.team_limits().filter_map(limits => limits.most_effort()).sum()
  if is_sure_to_exceed(walks, relaxed, most) { return none }

  var draft = kept_or_fitted(walks, relaxed, draft_ignoring_time(walks, relaxed))
  _ = draft.top_up(walks, relaxed)
  draft
}

// ## Quick tests that save making a relaxed draft

// Whether somebody hasn't time for an equal share of this much effort.
fn is_too_much_to_share(campaign: Campaign, work: Int) -> Bool {
  not campaign.team_limits().all(limits => limits.has_time_for(work / campaign.helpers))
}

// Whether it's certain, without a search, that a team's plan takes more effort than this in all. It
// goes by the sides that a helper with no limit can carry.
fn is_sure_to_exceed(walks: Sidewalks, campaign: Campaign, most: Int) -> Bool {
  map = walks.map
  unlimited = campaign.team_limits().filter(limits => limits.minutes is none)
  bag = unlimited.map(limits => limits.bag).max() else return false
  if least_effort_at_home(walks, campaign, bag) > most { return true }

  // The first offer is taken whole, if that helper can carry each of its sides.
  offered = no_draft.offer(walks, campaign, out_of_time(walks, campaign, []))
  offered.all(side => map.leaflets(side) <= bag) and effort.of_delivering_all(map, offered) > most
}

// The least effort that a plan takes if a helper with this bag has no time limit. The estate at the
// start is then all covered, unless too few leaflets are left for one of its sides.
fn least_effort_at_home(walks: Sidewalks, campaign: Campaign, bag: Int) -> Int {
  eligible = reasons.available_sides(walks, campaign, [])
  home = estates.at_start(walks, eligible.filter(side => walks.map.leaflets(side) <= bag))
  least_used = campaign.leaflets - (home.map(side => walks.map.leaflets(side)).max() else 0)
  min(effort.of_delivering_all(walks.map, home), least_used * effort.per_leaflet)
}
