// A finished plan, move by move.

import ./campaign { Campaign, Rest }
import ./effort
import ./reasons { Selection }
import ./sidewalks { Move, Sidewalks, metres_walked }
import ./streets { Side, StreetMap }

// There's a route for each helper who's needed, in the helpers' order.
pub data Plan { selection: Selection, routes: List<Route> }

pub data Route { helper: Size, legs: List<Leg> }

// The part of a route between two of the map's places, which is done with one filling of the bag.
pub data Leg { from: Size, to: Size, moves: List<Move> }

pub fn Leg.delivered(self) -> List<Side> {
  @moves.filter(move => move.action is :deliver).map(move => move.from.side())
}

// What the sheet says to put in the bag.
pub fn Leg.leaflets(self, map: StreetMap) -> Int {
  claim result == mailboxes_served(map, @moves)

  @delivered().sum(side => Int(map.leaflets(side)))
}

pub fn Route.leaflets(self, map: StreetMap) -> Int { @legs.sum(leg => leg.leaflets(map)) }

pub fn Route.metres(self, map: StreetMap) -> Int {
  @legs.sum(leg => leg.moves.sum(move => move.metres(map)))
}

pub fn Route.effort(self, map: StreetMap) -> Int {
  claim effort.milliseconds(result, 0, 0) == @milliseconds(map)

  @metres(map) + effort.per_leaflet * @leaflets(map) + effort.per_bag * @legs.size
}

pub fn Route.rest(self, map: StreetMap, campaign: Campaign) -> Rest? {
  campaign.limits_of(@helper).rest_for(@effort(map))
}

// How long its helper is out, with any rest.
pub fn Route.minutes(self, map: StreetMap, campaign: Campaign) -> Int {
  claim result == campaign.limits_of(@helper).with_rest(@milliseconds(map)).ceil_div(60_000)

  @effort(map).ceil_div(effort.per_minute) + (@rest(map, campaign) else 0)
}

pub fn Plan.legs(self) -> List<Leg> { @routes.flat_map(route => route.legs) }

// ## Terms for the planner's claims

pub spec fn mailboxes_served(map: StreetMap, moves: [Move]) -> Int {
  moves.sum(move => if move.action is :deliver { map.takers(move.from.side()) } else { 0 })
}

pub spec fn times_delivered(moves: [Move], side: Side) -> Int {
  moves.count(move => move.action is :deliver and move.from.side() == side)
}

pub spec fn Route.times_delivered(self, side: Side) -> Int {
  @legs.sum(leg => times_delivered(leg.moves, side))
}

// Whether its moves are a safe, unbroken walk from one of its places to the other.
pub spec fn Leg.is_walk(self, walks: Sidewalks) -> Bool {
  @from < walks.map.places.size
    and @to < walks.map.places.size
    and walks.is_walk(
      walks.corner_of(walks.map.places[@from]),
      @moves,
      walks.corner_of(walks.map.places[@to]),
    )
}

// Whether each leg is a walk from where the last one ended, from the start and back to it.
pub spec fn Route.is_loop(self, walks: Sidewalks) -> Bool {
  not @legs.is_empty()
    and @legs[0].from == streets.start
    and @legs[@legs.size - 1].to == streets.start
    and (every i in 1..@legs.size { @legs[i - 1].to == @legs[i].from })
    and every leg in @legs { leg.is_walk(walks) }
}

pub spec fn Route.milliseconds(self, map: StreetMap) -> Int {
  effort.milliseconds(
    @legs.sum(leg => metres_walked(map, leg.moves)),
    @legs.sum(leg => mailboxes_served(map, leg.moves)),
    @legs.size,
  )
}
