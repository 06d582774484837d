import ./towns { Block, straight_roads }

// Blocks 0 to 3 lead east from the start, and block 4 leads west.
fn two_ways() -> Sidewalks {
  straight_roads([List.filled(4, Block(100, 10)), [Block(100, 10)]])
}

fn left_sides(blocks: [Size]) -> List<Side> { blocks.map(block => Side { block, hand: :left }) }

test "a gap parts two estates, and each keeps the order of its sides" {
  expect among(two_ways(), left_sides([3, 4, 2, 0])) == [left_sides([3, 2]), left_sides([4, 0])]
}

test "the estate at the start stops at a gap, and may have no sides" {
  expect at_start(two_ways(), left_sides([3, 1, 0, 4])) == left_sides([1, 0, 4])
  expect at_start(two_ways(), left_sides([1, 2])).is_empty()
}
