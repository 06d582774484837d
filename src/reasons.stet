// Why a side is left out.

import ./campaign { Amount, Campaign }
import ./sidewalks { Sidewalks }
import ./streets { Side }
import ./terms { adjoins, can_be_reached, is_complete, left_over }

pub type Obstacle = unreachable | more_than_a_bag | too_sparse | no_time | too_far

// A side that has mailboxes which take leaflets, and why it isn't chosen.
pub data LeftOut { side: Side, obstacle: Obstacle }

pub data Selection { chosen: List<Side>, left_out: List<LeftOut> }

// Gives the reason for each side that isn't chosen. `no_time` has those that nobody has time for.
pub fn explain(
  walks: Sidewalks,
  campaign: Campaign,
  chosen: [Side],
  no_time: Set<Side>,
) -> Selection {
  proved require is_complete(walks, campaign, chosen, no_time)
  claim result.chosen == chosen and result.is_explained(walks, campaign, no_time)

  screen = Screen(walks, campaign, chosen)
  var left_out = List<LeftOut>()
  sides = walks.map.sides()
  for at, side in sides {
    invariant every other: Side {
      left_out.count(entry => entry.side == other) <= sides[..at].count_of(other)
    }

    invariant every done in sides[..at] {
      if 0 < walks.map.takers(done) <= left_over(walks, campaign, chosen) {
        chosen.has(done) or any entry in left_out { entry.side == done }
      }
    }

    invariant every entry in left_out { is_true_reason(walks, campaign, chosen, no_time, entry) }

    match screen.standing(walks, side) {
      :settled => {}
      :ineligible(obstacle) => left_out.push(LeftOut { side, obstacle })
      :available if no_time.has(side) => left_out.push(LeftOut { side, obstacle: :no_time })
      :available => left_out.push(LeftOut { side, obstacle: :too_far })
    }
  }

  Selection { chosen: copy chosen, left_out }
}

// The eligible sides that aren't chosen, and that there are enough leaflets left over for.
pub fn available_sides(walks: Sidewalks, campaign: Campaign, chosen: [Side]) -> List<Side> {
  screen = Screen(walks, campaign, chosen)
  walks.map.sides().filter(side => screen.standing(walks, side) is :available)
}

// Sorts out which sides could be added to those that are chosen.
data Screen {
  chosen: Set<Side>,
  leaflets_left: Int,
  reached: Set<Size>,
  bag: Amount,
  worth: Amount,
}

// A side is settled if it's chosen, or takes no leaflets, or needs more than are left over.
type Standing = settled | ineligible(Obstacle) | available

fn Screen.new(walks: Sidewalks, campaign: Campaign, chosen: [Side]) -> Screen {
  Screen {
    chosen: Set.of(chosen),
    leaflets_left: campaign.leaflets - walks.map.leaflets_for(chosen),
    reached: walks.corners_reached(walks.start_corner()),
    bag: campaign.largest_bag(),
    worth: campaign.worth,
  }
}

fn Screen.standing(self, walks: Sidewalks, side: Side) -> Standing {
  leaflets = walks.map.leaflets(side)
  if leaflets == 0 or @chosen.has(side) { return :settled }
  (first, last) = walks.ends(side)
  if not @reached.has(first) and not @reached.has(last) { return :ineligible(:unreachable) }
  if leaflets > @bag { return :ineligible(:more_than_a_bag) }
  if walks.map.blocks[side.block].metres > leaflets * @worth { return :ineligible(:too_sparse) }
  if leaflets > @leaflets_left { :settled } else { :available }
}

// ## Terms for the claims

pub spec fn Selection.is_explained(
  self,
  walks: Sidewalks,
  campaign: Campaign,
  no_time: Set<Side>,
) -> Bool {
  // No side goes missing while there are leaflets for it.
  has_all = every side: Side {
    if 0 < walks.map.takers(side) <= left_over(walks, campaign, @chosen) {
      @chosen.has(side) or any entry in @left_out { entry.side == side }
    }
  }

  // No side is listed twice, or both chosen and listed, or listed if it takes no leaflets.
  has_no_extras = (every side: Side { @left_out.count(entry => entry.side == side) <= 1 })
    and every entry in @left_out {
      walks.map.takers(entry.side) > 0 and not @chosen.has(entry.side)
    }

  has_all
    and has_no_extras
    and every entry in @left_out { is_true_reason(walks, campaign, @chosen, no_time, entry) }
}

spec fn is_true_reason(
  walks: Sidewalks,
  campaign: Campaign,
  chosen: [Side],
  no_time: Set<Side>,
  entry: LeftOut,
) -> Bool {
  side = entry.side
  block = walks.map.blocks.get(side.block) else return false
  fits_a_bag = walks.map.takers(side) <= campaign.largest_bag()
  is_sparse = block.metres > walks.map.takers(side) * campaign.worth
  is_wanted =
    fits_a_bag and not is_sparse and walks.map.takers(side) <= left_over(walks, campaign, chosen)
  match entry.obstacle {
    :unreachable => not can_be_reached(walks, side)
    :more_than_a_bag => not fits_a_bag
    :too_sparse => fits_a_bag and is_sparse
    :no_time => is_wanted and no_time.has(side)
    :too_far => is_wanted and not no_time.has(side) and not adjoins(walks, chosen, side)
  }
}
