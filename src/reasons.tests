import ./map_file
import ./selection { choose }
import ./slow_terms { corners_reached, ends, passed_over }
import ./towns { Block, straight_roads }

test "a side that can't be chosen is listed with the reason" {
  island = "junction p 0 50\njunction q 90 50\nstreet Island p q 90 left 8 right 0"
  walks = straight_roads([[Block(100, 51), Block(201, 2), Block(200, 20)]], island)
  campaign = Campaign { leaflets: 1000, helpers: 1, bag: 50, worth: 100 }
  expect explain(walks, campaign, choose(walks, campaign), Set()) == Selection {
    chosen: [Side { block: 3, hand: :left }],
    left_out: [
      LeftOut { side: Side { block: 0, hand: :left }, obstacle: :unreachable },
      LeftOut { side: Side { block: 1, hand: :left }, obstacle: :more_than_a_bag },
      LeftOut { side: Side { block: 2, hand: :left }, obstacle: :too_sparse },
    ],
  }
}

type TownSize = Int where 2 <= it <= 6
type Leaflets = Int where 1 <= it <= 1000
type Bag = Int where 15 <= it <= 30

test "each side is covered, or listed once with a true reason, or needs more than is left" (
  seed: Int,
  size: TownSize,
  leaflets: Leaflets,
  bag: Bag,
) {
  walks = Sidewalks(map_file.parse(towns.random_town(seed, size)))
  reachable = corners_reached(walks, [], may_walk_blocks: true)
  for worth in towns.worths {
    campaign = Campaign { leaflets, helpers: 1, bag, worth }
    picked = explain(walks, campaign, choose(walks, campaign), Set())
    left_over = leaflets - picked.chosen.sum(side => Int(walks.map.leaflets(side)))
    for side in walks.map.sides() {
      needed = walks.map.leaflets(side)
      mentions = picked.chosen.count(other => other == side)
        + picked.left_out.count(entry => entry.side == side)
      expect mentions <= min(needed, 1)
      if 1 <= needed <= left_over { expect mentions == 1 }
    }

    eligible_rest = passed_over(walks, campaign, picked.chosen)
    for entry in picked.left_out {
      needed = walks.map.leaflets(entry.side)
      expect match entry.obstacle {
        :unreachable => not ends(walks, entry.side).any(corner => reachable.has(corner))
        :more_than_a_bag => needed > bag
        :too_sparse => walks.map.blocks[entry.side.block].metres > worth * needed
        :no_time => false
        :too_far => eligible_rest.has(entry.side)
      }
    }
  }
}
