// Where a person can walk: the sides of the streets, joined at corners and by crossings.

part proofs/sidewalks

import graph
import ./compass { Heading }
import ./corners { Corners, Stance, corner_is_clear, is_clear_between }
import ./streets { Arm, End, Hand, Place, Side, StreetMap }

pub const quiet_crossing_metres = 10
const busy_crossing_metres = 20

// One end of one side of a block, so a block has four.
pub data Curb { block: Size, end: End, hand: Hand }

// To walk or deliver is to go along a side to its other end. To cross is to go over the block.
pub type Action = walk | deliver | cross

pub data Move { from: Curb, action: Action }

pub fn curb_of(side: Side, end: End) -> Curb { Curb { block: side.block, end, hand: side.hand } }

pub fn Curb.side(self) -> Side { Side { block: @block, hand: @hand } }

pub fn Curb.arm(self) -> Arm { Arm { block: @block, end: @end } }

// The hand that the houses are on, for someone who walks along the block from here.
pub fn Curb.houses(self) -> Hand {
  if @end is :first { @hand } else { @hand.other() }
}

fn Curb.number(self) -> Size { 4 * @block + 2 * Int(@end) + Int(@hand) }

fn Curb.numbered(number: Size) -> Curb {
  Curb { block: number / 4, end: End.all[number / 2 % 2], hand: Hand.all[number % 2] }
}

fn Curb.stance(self, map: StreetMap) -> Stance {
  Stance {
    junction: map.blocks[@block].junction(@end),
    heading: map.heading(@arm()),
    hand: @houses(),
  }
}

// A place is never in line with a road, so either hand would do.
fn stance_at(place: Place) -> Stance {
  Stance { junction: place.junction, heading: place.corner.heading(), hand: :right }
}

pub fn Move.to(self) -> Curb {
  match @action {
    :walk | :deliver => Curb { ..@from, end: @from.end.other() }
    :cross => Curb { ..@from, hand: @from.hand.other() }
  }
}

pub spec fn metres_walked(map: StreetMap, moves: [Move]) -> Int {
  moves.sum(move => length(map, move))
}

spec fn length(map: StreetMap, move: Move) -> Int {
  block = map.blocks.get(move.from.block) else return 0
  if move.action is not :cross { block.metres } else if block.is_busy { 20 } else { 10 }
}

pub fn Move.metres(self, map: StreetMap) -> Int {
  claim result == length(map, self)

  block = map.blocks[@from.block]
  match @action {
    :walk | :deliver => block.metres
    :cross => if block.is_busy { busy_crossing_metres } else { quiet_crossing_metres }
  }
}

pub fn Move.heading(self, map: StreetMap) -> Heading {
  along = map.heading(@from.arm())
  if @action is not :cross { return along }
  if @from.houses() is :left { along.turned_right() } else { along.turned_left() }
}

// Whether a move is on the map, and crosses a busy road only at a listed crossing.
pub spec fn is_safe(map: StreetMap, move: Move) -> Bool {
  block = map.blocks.get(move.from.block) else return false
  move.action is not :cross or not block.is_busy or block.crossings.has(move.from.end)
}

spec fn is_safe_walking(map: StreetMap, move: Move) -> Bool {
  is_safe(map, move) and move.action is not :deliver
}

// Whether some moves are a safe, unbroken walk from one corner to another.
pub spec fn Sidewalks.is_walk(self, from: Int, moves: [Move], to: Int) -> Bool {
  last = moves.last() else return from == to
  is_safe(@map, last)
    and @corner(last.to()) == to
    and @is_walk(from, moves[..moves.size - 1], @corner(last.from))
}

pub spec fn Sidewalks.has_walk(self, from: Int, to: Int) -> Bool {
  any moves: List<Move> { @is_walk(from, moves, to) }
}

// Whether safe crossings alone lead from one corner to another, or they're the same corner.
pub spec fn Sidewalks.is_just_across(self, from: Int, to: Int) -> Bool {
  any moves: List<Move> { @is_walk(from, moves, to) and are_crossings(moves) }
}

spec fn are_crossings(moves: [Move]) -> Bool {
  every move in moves { move.action is :cross }
}

// The network's nodes are corners, and its edges are numbered as `moves` is.
pub type Sidewalks {
  pub readonly map: StreetMap,
  pub readonly corner_count: Size,
  corners: Corners,
  corner_by_curb: List<Size>,
  cluster_by_corner: List<Size>,
  moves: List<Move>,
  costs: List<u32>,
  network: graph.Network,
}
  // Each curb is at the corner that the map's angles put it at.
  claim @corners.spokes.size == @map.junctions.size
  claim every junction, roads in @corners.spokes { roads == @map.spokes(junction) }
  claim @corner_by_curb.size == 4 * @map.blocks.size
  claim every curb: Curb {
    if curb.block < @map.blocks.size {
      @corners.is_at(curb.stance(@map), @corner_by_curb[curb.number()])
    }
  }
  // The network has all the safe moves, and no others.
  claim every move in @moves { is_safe_walking(@map, move) }
  claim has_every_move(@map, @corner_by_curb, @network)
  // Each edge costs its move's length.
  claim @network.graph.node_count == @corner_count and @costs.size == @moves.size
  claim every move: Move {
    if is_safe_walking(@map, move) { @moves.has(move) }
  }
  claim every edge, move in @moves {
    @costs[edge] == length(@map, move)
      and @network.has_numbered_edge(
        @corner_by_curb[move.from.number()],
        @corner_by_curb[move.to().number()],
        edge,
      )
  }
  // A safe crossing never leads out of a cluster.
  claim every move: Move {
    if is_safe(@map, move) and move.action is :cross {
      @cluster_by_corner.get(@corner_by_curb[move.from.number()])
        == @cluster_by_corner.get(@corner_by_curb[move.to().number()])
    }
  }

spec fn has_every_move(map: StreetMap, corner_by_curb: [Size], network: graph.Network) -> Bool {
  every move: Move {
    if is_safe_walking(map, move) {
      corner_by_curb[move.to().number()] < network.graph.node_count
        and network.graph.has_edge(
          corner_by_curb[move.from.number()],
          u32(corner_by_curb[move.to().number()]),
        )
    }
  }
}

pub fn Sidewalks.new(take map: StreetMap) -> Sidewalks {
  corners = Corners(map)
  corner_count = corners.count
  corner_by_curb = corners_of_curbs(map, corners)
  moves = possible_moves(map)
  edges: List<(Int, Int)> = moves.map(move => {
    (Int(corner_by_curb[move.from.number()]), Int(corner_by_curb[move.to().number()]))
  })

  network = graph.Network.from_edges(corner_count, edges) else panic("every curb is at a corner")
  costs = moves.map(move => u32(move.metres(map)))
  var clusters = graph.UnionFind()
  for edge, (from, to) in edges {
    invariant every done in 0..edge {
      if moves[done].action is :cross {
        clusters.smallest_in_set(edges[done].0) == clusters.smallest_in_set(edges[done].1)
      }
    }

    if moves[edge].action is :cross { _ = clusters.union(from, to) }
  }

  cluster_by_corner = clusters.labels(corner_count)
  Sidewalks { map, corner_count, corners, corner_by_curb, cluster_by_corner, moves, costs, network }
}

fn corners_of_curbs(map: StreetMap, corners: Corners) -> List<Size> {
  claim result.size == 4 * map.blocks.size
  claim every curb: Curb {
    if curb.block < map.blocks.size { corners.is_at(curb.stance(map), result[curb.number()]) }
  }

  List.filled_by(4 * map.blocks.size, number => corners.at(Curb.numbered(number).stance(map)))
}

fn possible_moves(map: StreetMap) -> List<Move> {
  claim every move: Move { result.has(move) == is_safe_walking(map, move) }

  var moves = List<Move>()
  for number, block in map.blocks {
    for end in End.all {
      for hand in Hand.all {
        from = Curb { block: number, end, hand }
        moves.push(Move { from, action: :walk })
        if not block.is_busy or block.crossings.has(end) {
          moves.push(Move { from, action: :cross })
        }
      }
    }
  }

  moves
}

pub fn Sidewalks.corner(self, curb: Curb) -> Size { @corner_by_curb[curb.number()] }

// The corners at a side's first and last ends.
pub fn Sidewalks.ends(self, side: Side) -> (Size, Size) {
  (@corner(curb_of(side, :first)), @corner(curb_of(side, :last)))
}

// Corners are in one cluster if crossings alone lead from one to the other. Its number is less than
// `corner_count`.
pub fn Sidewalks.cluster(self, corner: Size) -> Size { @cluster_by_corner[corner] }

pub fn Sidewalks.corner_of(self, place: Place) -> Size { @corners.at(stance_at(place)) }

// A walk goes on from a curb or a place to another at the same corner. That step is never to
// another junction, and never over a road.
pub proof fn no_road_is_stepped_over(walks: Sidewalks, curb: Curb, next: Curb, place: Place) {
  require walks.map.is_joined_up(),
    curb.block < walks.map.blocks.size,
    next.block < walks.map.blocks.size
  claim if walks.corner(curb) == walks.corner(next) {
    is_clear_step(walks.map, curb.stance(walks.map), next.stance(walks.map))
  }

  claim if walks.corner_of(place) returns corner and corner == walks.corner(curb) {
    is_clear_step(walks.map, curb.stance(walks.map), stance_at(place))
  }

  here = curb.stance(walks.map)
  if walks.corners.is_at(next.stance(walks.map), walks.corner(curb)) {
    corner_is_clear(walks.corners, walks.corner(curb), here, next.stance(walks.map))
  }

  if walks.corners.is_at(stance_at(place), walks.corner(curb)) {
    corner_is_clear(walks.corners, walks.corner(curb), here, stance_at(place))
  }
}

spec fn is_clear_step(map: StreetMap, from: Stance, to: Stance) -> Bool {
  from.junction == to.junction and is_clear_between(from, to, map.spokes(from.junction))
}

pub fn Sidewalks.start_corner(self) -> Size { @corner_of(@map.places[streets.start]) }

// The shortest walk between two corners, or none if there's no safe one.
pub fn Sidewalks.shortest_walk(self, from: Size, to: Size) -> List<Move>? {
  claim if result is some(moves) {
    @is_walk(from, moves, to) and every move in moves { move.action is not :deliver }
  }

  arrivals = try @arrivals(from, to)
  var backward = List<Move>(), corner = to
  while corner != from {
    // Each move ends where the one after it begins, whatever the search did.
    invariant @is_walk(corner, backward.reversed(), to)

    move = arrivals[corner]
    proof walks_join(self, @corner(move.from), [move], corner, backward.reversed(), to)
    backward.push(move)
    corner = @corner(move.from)
  }

  backward.reversed()
}

// The last move of the shortest walk to `to`, and to each corner on the way. The graph's own
// `shortest_path` finds the same walk, but doesn't claim that its edges join up.
fn Sidewalks.arrivals(self, from: Size, to: Size) -> Map<Size, Move>? {
  claim if result is some(arrivals) {
    every corner, move in arrivals { is_safe_walking(@map, move) and @corner(move.to()) == corner }
  }

  var search = graph.Search.new(@network.graph.node_count), arrivals = Map<Size, Move>()

  // allow(slow-guard): the guard loops over a list of one.
  search.start([graph.Step { to: from, cost: 0 }])
  while search.next() is some((corner, _)) {
    if corner == to { return arrivals }
    for edge in @network.out_edges(corner) {
      move = @moves[edge]
      next = @corner(move.to())
      if search.relax(graph.Step { to: next, cost: @costs[edge] }) { arrivals[next] = move }
    }
  }

  none
}

// Every corner that a safe walk leads to.
pub fn Sidewalks.corners_reached(self, origin: Size) -> Set<Size> {
  claim every corner: Size {
    if @has_walk(origin, corner) { result.has(corner) }
  }

  // allow(slow-guard): the guard loops over a list of one.
  reached = Set.of(@network.graph.reachable([origin]).map(corner => Size(corner)))
  prove reached.has(origin)
  prove @has_no_way_out(reached)
  prove every corner: Size {
    every moves: List<Move> {
      if @is_walk(origin, moves, corner) { reached.has(corner) }
    }
  } by {
    stays_inside(self, reached, origin, moves, corner)
  }

  reached
}

// Calls `reach` with each corner and its distance from the nearest of `origins`, nearest first. The
// search goes on through a corner only if `reach` returns true.
pub fn Sidewalks.explore(self, origins: [Size], reach: fn(Size, Int) -> Bool) {
  var search = graph.Search.new(@network.graph.node_count)

  // allow(slow-guard): the guard loops over the origins, as the search does anyway.
  search.start(origins.map(corner => graph.Step { to: corner, cost: 0 }))
  while search.next() is some((corner, metres)) {
    if reach(corner, metres) { search.relax_out_edges(@network, @costs, _ => 0) }
  }
}

// The distance to each corner, or none where there's no safe walk.
pub fn Sidewalks.metres_from(self, origin: Size) -> List<Int?> {
  claim every corner, distance in result {
    if distance is some(metres) { @are_apart(origin, corner, metres) }
  }

  // allow(slow-guard): the guard loops over a list of one.
  paths = @network.shortest_paths([origin], @costs)
  spec bounds = range_list(0, @corner_count).map(corner => paths.cost_spec(corner))
  proof no_walk_is_shorter(self, origin, bounds)
  List.filled_by(@corner_count, corner => paths.cost(corner))
}

// Whether every safe walk between two corners, either way, is at least this long.
pub spec fn Sidewalks.are_apart(self, one: Int, other: Int, metres: Int) -> Bool {
  every moves: List<Move> {
    if @is_walk(one, moves, other) or @is_walk(other, moves, one) {
      metres <= metres_walked(@map, moves)
    }
  }
}
