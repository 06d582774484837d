// Picks the street sides to cover, by growing an area outward from the start.

import ./areas { Area, Candidate, Trial, candidates_beside }
import ./campaign { Campaign }
import ./estates
import ./sidewalks { Sidewalks }
import ./streets { Arm, Side }
import ./terms { adjoins, is_available, is_complete, is_sound }

// Limits the time and memory of a trial that makes one loss after another.
const max_fallbacks = 50

// Going out along one side of a quiet road and back along the other takes two crossings.
const crossing_over_metres = 2 * sidewalks.quiet_crossing_metres

// Adds sides that aren't `barred` to those that are `covered` already, best first.
pub fn choose(
  walks: Sidewalks,
  campaign: Campaign,
  covered: [Side] = [],
  barred: Set<Side> = Set(),
) -> List<Side> {
  proved require is_sound(walks, campaign, covered)
  claim is_sound(walks, campaign, result)
  claim is_complete(walks, campaign, result, barred)
  claim every side in result { covered.has(side) or not barred.has(side) }

  allowed = candidates_beside(walks, campaign, covered).filter(other => not barred.has(other.side))
  area = grow_area(walks, campaign, Area(walks, campaign, covered, allowed))
  prove every side: Side {
    if is_available(walks, campaign, area.chosen, side) and not barred.has(side) {
      any candidate in area.candidates { candidate.side == side }
    }
  }

  area.chosen
}

// The sides that aren't barred, and that are each worth their walk from those that are chosen.
pub fn worth_adding_alone(
  walks: Sidewalks,
  campaign: Campaign,
  chosen: [Side],
  barred: Set<Side>,
) -> List<Side> {
  proved require is_sound(walks, campaign, chosen)
  claim if result.is_empty() { is_complete(walks, campaign, chosen, barred) }

  area = Area(walks, campaign, chosen, candidates_beside(walks, campaign, chosen))
  area.candidates
    .filter(other => not barred.has(other.side) and area.gain(walks, campaign, other) >= 0)
    .map(other => other.side)
}

// An area with the side, or the few sides, that `choose` would add to it first.
pub fn first_growth(walks: Sidewalks, campaign: Campaign, take area: Area) -> Area? {
  proved require area.is_sound(walks, campaign)
  claim if result is some(larger) { larger.is_sound(walks, campaign) }

  var tried: Tried = Map()
  if grow(walks, campaign, edit area, edit tried) { area } else { none }
}

// Keeps adding the best bargain that there are leaflets for, until no side is worth its walk.
fn grow_area(walks: Sidewalks, campaign: Campaign, take area: Area) -> Area {
  proved require area.is_sound(walks, campaign)
  claim result.is_sound(walks, campaign) and result.grew_from(old area)
  claim has_no_neighbors(walks, result)

  var tried: Tried = Map()
  loop {
    invariant area.is_sound(walks, campaign) and area.grew_from(old area)

    if not grow(walks, campaign, edit area, edit tried) { return area }
  }
}

// Adds one side that's worth its walk, or several that only are together. Returns false if it finds
// none. Each way of growing is for what those before it miss:
// 1. The best bargain, with a trial of the sides that it leads to if it doesn't pay alone.
// 2. An estate, from its nearest side, since a trial may have come into it at its far end.
// 3. A stretch of road, as a whole. A trial charges each of its hamlets for a walk back and for
//    crossings, though one walk out and back serves them all.
fn grow(walks: Sidewalks, campaign: Campaign, edit area: Area, edit tried: Tried) -> Bool {
  proved require area.is_sound(walks, campaign)
  claim area.is_sound(walks, campaign) and area.grew_from(old area)
  claim result or has_no_neighbors(walks, area)

  add_best_bargain(walks, campaign, edit area, edit tried)
    or add_an_estate(walks, campaign, edit area)
    or add_stretches(walks, campaign, edit area)
}

spec fn has_no_neighbors(walks: Sidewalks, area: Area) -> Bool {
  every candidate in area.candidates { not adjoins(walks, area.chosen, candidate.side) }
}

// ## 1. The best bargain

fn add_best_bargain(
  walks: Sidewalks,
  campaign: Campaign,
  edit area: Area,
  edit tried: Tried,
) -> Bool {
  proved require area.is_sound(walks, campaign)
  claim area.is_sound(walks, campaign) and area.grew_from(old area)
  claim result or has_no_neighbors(walks, area)

  loop {
    best = area.best_bargain(other => not has_tried(walks, campaign, area, tried, other))
      else return false
    if area.gain(walks, campaign, best) >= 0 {
      area.add(walks, best)
      return true
    }

    if after_trial(walks, campaign, area, best, edit tried) is some(larger) {
      area = larger
      return true
    }
  }
}

// The sides that have been in a trial, each with the gain that it then offered the area by itself.
type Tried = Map<Side, Int>

// A side that makes a loss isn't tried again until the area has come nearer to it.
fn has_tried(
  walks: Sidewalks,
  campaign: Campaign,
  area: Area,
  tried: Tried,
  candidate: Candidate,
) -> Bool {
  tried.get(candidate.side) is some(gain)
    and gain < 0
    and gain == area.gain(walks, campaign, candidate)
}

// The first side of a distant estate isn't worth its walk, but leads to others that make up for it.
// So this adds the best bargains that it leads to, until they're worth their walk together. Before
// each side that makes a loss it keeps a fallback, to go back to if nothing makes up for it.
fn after_trial(
  walks: Sidewalks,
  campaign: Campaign,
  area: Area,
  first: Candidate,
  edit tried: Tried,
) -> Area? {
  proved require area.is_sound(walks, campaign), area.candidates.has(first)
  claim if result is some(larger) { larger.is_sound(walks, campaign) and larger.grew_from(area) }

  var trial = Trial(area), fallbacks = List<Trial>(), next: Candidate? = first
  loop {
    invariant trial.area.is_sound(walks, campaign) and trial.area.grew_from(area)
    invariant every fallback in fallbacks {
      fallback.area.is_sound(walks, campaign) and fallback.area.grew_from(area)
    }

    invariant if next is some(candidate) { trial.area.candidates.has(candidate) }

    if next is some(candidate) {
      tried[candidate.side] = area.gain(walks, campaign, candidate)
      if trial.area.gain(walks, campaign, candidate) < 0 { fallbacks.push(trial) }
      trial.add(walks, campaign, candidate)
      if trial.gain >= 0 { return trial.area }
    } else {
      trial = fallbacks.pop() else panic("a trial that hasn't paid has made a loss")
      if fallbacks.is_empty() { return none }
    }

    // A side that it's better to go straight to from a fallback would only pay for a needless walk.
    next = trial.area.best_bargain(other => {
      gain = trial.gain_with(walks, campaign, other)
      (gain >= trial.gain or fallbacks.size < max_fallbacks)
        and fallbacks.all(fallback => fallback.gain_with(walks, campaign, other) <= gain)
        and not has_tried(walks, campaign, area, tried, other)
    })
  }
}

// ## 2. An estate

// Adds as much of an estate as it takes to pay for the walk to it.
fn add_an_estate(walks: Sidewalks, campaign: Campaign, edit area: Area) -> Bool {
  proved require area.is_sound(walks, campaign)
  claim area.is_sound(walks, campaign) and area.grew_from(old area)
  claim result or identical(area, old area)

  for estate in estates.group(walks, area.candidates, candidate => candidate.side) {
    nearest = estate.min_by(candidate => area.out_and_back(candidate)) else panic("it has a side")
    surplus = estate.sum(candidate => candidate.surplus(campaign))
    if surplus < area.out_and_back(nearest) { continue }

    // There may not be leaflets for all of it.
    var trial = Trial(area)
    trial.add(walks, campaign, nearest)
    while trial.gain < 0 {
      invariant trial.area.is_sound(walks, campaign) and trial.area.grew_from(area)

      next = trial.area.best_bargain(other => trial.area.is_adjoining(walks, other)) else break
      trial.add(walks, campaign, next)
    }

    if trial.gain >= 0 {
      area = trial.area
      return true
    }
  }

  false
}

// ## 3. A stretch of road

// Each stretch would send every side beyond it through its trial again, so they're taken in a row.
fn add_stretches(walks: Sidewalks, campaign: Campaign, edit area: Area) -> Bool {
  proved require area.is_sound(walks, campaign)
  claim area.is_sound(walks, campaign) and area.grew_from(old area)
  claim result or identical(area, old area)

  var has_grown = false
  while paying_stretches(walks, campaign, area).first() is some(blocks) {
    invariant area.is_sound(walks, campaign) and area.grew_from(old area)
    invariant has_grown or identical(area, old area)

    area.add_blocks(walks, blocks)
    has_grown = true
  }

  has_grown
}

// The shortest stretch that pays, on each road that leads out of the area and has one.
pub fn paying_stretches(walks: Sidewalks, campaign: Campaign, area: Area) -> List<Set<Size>> {
  by_block = area.candidates.group_by(candidate => candidate.side.block)
  walks.map.junctions
    .flat_map(junction => junction.arms.filter(arm => area.has_reached(walks, arm)))
    .filter_map(arm => paying_stretch(walks, campaign, area, by_block, arm))
}

// The blocks of a quiet road, from an arm to the first junction where their sides are worth the
// walk there and back. It's none if a fork, the area or the last of the leaflets comes first.
fn paying_stretch(
  walks: Sidewalks,
  campaign: Campaign,
  area: Area,
  by_block: Map<Size, List<Candidate>>,
  first: Arm,
) -> Set<Size>? {
  var blocks = Set<Size>(), arm = first, leaflets = 0, walk = crossing_over_metres
  loop {
    block = walks.map.blocks[arm.block]
    if by_block.get(arm.block) is some(sides) { leaflets += sides.sum(side => Int(side.leaflets)) }
    if block.is_busy or leaflets > area.leaflets_left { return none }
    blocks.add(arm.block)
    walk += 2 * block.metres
    if leaflets * campaign.worth >= walk { return blocks }
    arm = try walks.map.only_way_on(arm)
    if area.has_reached(walks, arm) { return none }
  }
}
