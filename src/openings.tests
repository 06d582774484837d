import random
import ./slow_terms { ends }
import ./towns { straight_roads }

test "every opening is worth its walk, whatever the time limits" (seed: Int) {
  var rng = random.new(seed)
  walks = straight_roads([towns.hamlets(edit rng), towns.hamlets(edit rng)])
  campaign = Campaign { leaflets: 150, helpers: 1, bag: 30, worth: 100 }
  from_start = walks.metres_from(walks.start_corner())
  lists = [campaign, Campaign { ..campaign, minutes: 1 + rng.below(100) }].map(either => {
    var openings = List<List<Side>>()
    _ = find_opening(walks, either, sides => {
      openings.push(copy sides)
      false
    })

    openings
  })

  expect lists[0] == lists[1]
  for sides in lists[0] {
    // The walk out to the nearest of them and back, and along each.
    nearest =
      sides.flat_map(side => ends(walks, side)).filter_map(corner => from_start[corner]).min()
    along = sides.sum(side => Int(walks.map.blocks[side.block].metres))
    expect nearest is some(metres) and 2 * metres + along <= 100 * walks.map.leaflets_for(sides)
  }
}
