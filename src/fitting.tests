import ./planner
import ./towns { Block, straight_roads }

test "if the search finds nothing that pays, the plan begins with an opening" {
  near = [Block(284, 0), Block(120, 1), Block(145, 3), Block(152, 9)]
  far = [Block(485, 0), Block(183, 14), Block(179, 15)]
  walks = straight_roads([near[..] + far])
  campaign = Campaign { leaflets: 1000, helpers: 3, bag: 250, worth: 100, minutes: 40 }
  expect searched_draft(walks, campaign).chosen.is_empty()
  expect walks.map.leaflets_for(planner.make_plan(walks, campaign).selection.chosen) == 26
}
