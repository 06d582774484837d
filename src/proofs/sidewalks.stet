// Lemmas about walks, each by induction on a walk's last move.

part of sidewalks

pub proof fn walks_join(
  walks: Sidewalks,
  from: Int,
  first: [Move],
  via: Int,
  second: [Move],
  to: Int,
) {
  require walks.is_walk(from, first, via), walks.is_walk(via, second, to)
  claim walks.is_walk(from, first + second, to)

  if second.last() is some(last) {
    walks_join(walks, from, first, via, second[..second.size - 1], walks.corner(last.from))
  }
}

spec fn Sidewalks.has_no_way_out(self, corners: Set<Size>) -> Bool {
  every move: Move {
    if is_safe_walking(@map, move) and corners.has(@corner(move.from)) {
      corners.has(@corner(move.to()))
    }
  }
}

proof fn stays_inside(walks: Sidewalks, corners: Set<Size>, from: Size, moves: [Move], to: Size) {
  require walks.has_no_way_out(corners), corners.has(from)
  claim if walks.is_walk(from, moves, to) { corners.has(to) }

  if moves.last() is some(last) and is_safe(walks.map, last) {
    stays_inside(walks, corners, from, moves[..moves.size - 1], walks.corner(last.from))
    walked = if last.action is :deliver { Move { ..last, action: :walk } } else { last }
    prove is_safe_walking(walks.map, walked)
      and walked.to() == last.to()
      and walked.from == last.from
    prove if corners.has(walks.corner(walked.from)) { corners.has(walks.corner(walked.to())) }
  }
}

pub proof fn crossings_stay_in_a_cluster(walks: Sidewalks, from: Size, to: Size) {
  about walks.is_just_across(from, to)
  claim if walks.is_just_across(from, to) { walks.share_a_cluster(from, to) }

  prove every moves: List<Move> {
    if walks.is_walk(from, moves, to) and are_crossings(moves) { walks.share_a_cluster(from, to) }
  } by {
    each_crossing_stays(walks, from, moves, to)
  }
}

spec fn Sidewalks.share_a_cluster(self, one: Size, other: Size) -> Bool {
  @cluster_by_corner.get(one) == @cluster_by_corner.get(other)
}

proof fn each_crossing_stays(walks: Sidewalks, from: Size, moves: [Move], to: Size) {
  require walks.is_walk(from, moves, to), are_crossings(moves)
  claim walks.share_a_cluster(from, to)

  if moves.last() is some(last) {
    each_crossing_stays(walks, from, moves[..moves.size - 1], walks.corner(last.from))
  }
}
