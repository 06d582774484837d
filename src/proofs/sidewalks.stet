// Lemmas about walks, each by induction on a walk's last move.

part of sidewalks

pub proof fn walks_join(
  walks: Sidewalks,
  from: Int,
  first: [Move],
  via: Int,
  second: [Move],
  to: Int,
) {
  require walks.is_walk(from, first, via), walks.is_walk(via, second, to)
  claim walks.is_walk(from, first + second, to)

  if second.last() is some(last) {
    walks_join(walks, from, first, via, second[..second.size - 1], walks.corner(last.from))
  }
}

spec fn Sidewalks.has_no_way_out(self, corners: Set<Size>) -> Bool {
  every move: Move {
    if is_safe_walking(@map, move) and corners.has(@corner(move.from)) {
      corners.has(@corner(move.to()))
    }
  }
}

proof fn stays_inside(walks: Sidewalks, corners: Set<Size>, from: Size, moves: [Move], to: Size) {
  require walks.has_no_way_out(corners), corners.has(from)
  claim if walks.is_walk(from, moves, to) { corners.has(to) }

  if moves.last() is some(last) and is_safe(walks.map, last) {
    stays_inside(walks, corners, from, moves[..moves.size - 1], walks.corner(last.from))
    walked = if last.action is :deliver { Move { ..last, action: :walk } } else { last }
    prove is_safe_walking(walks.map, walked)
      and walked.to() == last.to()
      and walked.from == last.from
    prove if corners.has(walks.corner(walked.from)) { corners.has(walks.corner(walked.to())) }
  }
}

pub proof fn crossings_stay_in_a_cluster(walks: Sidewalks, from: Size, to: Size) {
  about walks.is_just_across(from, to)
  claim if walks.is_just_across(from, to) { walks.share_a_cluster(from, to) }

  prove every moves: List<Move> {
    if walks.is_walk(from, moves, to) and are_crossings(moves) { walks.share_a_cluster(from, to) }
  } by {
    each_crossing_stays(walks, from, moves, to)
  }
}

spec fn Sidewalks.share_a_cluster(self, one: Size, other: Size) -> Bool {
  @cluster_by_corner.get(one) == @cluster_by_corner.get(other)
}

proof fn each_crossing_stays(walks: Sidewalks, from: Size, moves: [Move], to: Size) {
  require walks.is_walk(from, moves, to), are_crossings(moves)
  claim walks.share_a_cluster(from, to)

  if moves.last() is some(last) {
    each_crossing_stays(walks, from, moves[..moves.size - 1], walks.corner(last.from))
  }
}

// `bounds` has a number for each corner. This says that a move raises it by no more than its
// length.
spec fn Sidewalks.is_relaxed(self, bounds: [Int], move: Move) -> Bool {
  bound_at(bounds, @corner(move.to())) <= bound_at(bounds, @corner(move.from)) + length(@map, move)
}

spec fn bound_at(bounds: [Int], corner: Int) -> Int { bounds.get(corner) else 0 }

spec fn Sidewalks.are_relaxed(self, bounds: [Int]) -> Bool {
  every move: Move {
    if is_safe_walking(@map, move) { @is_relaxed(bounds, move) }
  }
}

proof fn no_walk_is_shorter(walks: Sidewalks, origin: Size, bounds: [Int]) {
  require walks.are_relaxed(bounds), bound_at(bounds, origin) == 0
  claim every corner: Size { walks.are_apart(origin, corner, bound_at(bounds, corner)) }

  prove every corner: Size {
    every moves: List<Move> {
      if walks.is_walk(origin, moves, corner) or walks.is_walk(corner, moves, origin) {
        bound_at(bounds, corner) <= metres_walked(walks.map, moves)
      }
    }
  } by {
    ends_are_close(walks, bounds, origin, moves, corner)
    ends_are_close(walks, bounds, corner, moves, origin)
  }
}

proof fn ends_are_close(walks: Sidewalks, bounds: [Int], from: Size, moves: [Move], to: Size) {
  require walks.are_relaxed(bounds)
  claim if walks.is_walk(from, moves, to) {
    (bound_at(bounds, to) - bound_at(bounds, from)).abs() <= metres_walked(walks.map, moves)
  }

  if moves.last() is some(last) and is_safe(walks.map, last) {
    ends_are_close(walks, bounds, from, moves[..moves.size - 1], walks.corner(last.from))
    forth = if last.action is :deliver { Move { ..last, action: :walk } } else { last }
    back = Move { ..forth, from: forth.to() }
    prove forth.to() == last.to() and back.to() == last.from
    prove walks.is_relaxed(bounds, forth) and walks.is_relaxed(bounds, back)
  }
}
