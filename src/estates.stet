// An estate is a group of sides that adjoin one another.

import graph
import ./sidewalks { Sidewalks }
import ./streets { Side }

// Groups some items by the estates that their sides make. Both the groups and their items keep the
// order that they came in.
pub fn group<T: Plain + Equal>(
  walks: Sidewalks,
  items: [T],
  side_of: fn(T) -> Side,
) -> List<List<T>> {
  claim every estate in result {
    every item in estate { items.has(item) }
  }

  var links = graph.UnionFind()
  for item in items {
    [first, last] = clusters_of(walks, side_of(item))
    _ = links.union(first, last)
  }

  estate_by_cluster = links.labels(walks.corner_count)
  items.group_by(item => estate_by_cluster[clusters_of(walks, side_of(item))[0]]).values()
}

pub fn among(walks: Sidewalks, sides: [Side]) -> List<List<Side>> {
  group(walks, sides, side => side)
}

// Those of the sides that adjoin the start, or adjoin those, and so on.
pub fn at_start(walks: Sidewalks, sides: [Side]) -> List<Side> {
  start = walks.cluster(walks.start_corner())
  among(walks, sides).first_where(estate => estate.any(side => clusters_of(walks, side).has(start)))
    else []
}

fn clusters_of(walks: Sidewalks, side: Side) -> [Size; 2] {
  (first, last) = walks.ends(side)
  [walks.cluster(first), walks.cluster(last)]
}
