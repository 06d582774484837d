// A finished plan, move by move.

import ./effort
import ./selection { Selection }
import ./sidewalks { Move }
import ./streets { Side, StreetMap }

// There's a route for each helper who's needed.
pub data Plan { selection: Selection, routes: List<Route> }

pub data Route { legs: List<Leg> }

// The stretch between two of the map's places, which is done with one filling of the bag.
pub data Leg { from: Size, to: Size, moves: List<Move> }

pub fn Leg.delivered(self) -> List<Side> {
  @moves.filter(move => move.action is :deliver).map(move => move.from.side())
}

pub fn Leg.leaflets(self, map: StreetMap) -> Int {
  @delivered().sum(side => Int(map.leaflets(side)))
}

pub fn Route.leaflets(self, map: StreetMap) -> Int { @legs.sum(leg => leg.leaflets(map)) }

pub fn Route.metres(self, map: StreetMap) -> Int {
  @legs.sum(leg => leg.moves.sum(move => move.metres(map)))
}

pub fn Route.minutes(self, map: StreetMap) -> Int {
  total = @metres(map) + effort.per_leaflet * @leaflets(map) + effort.per_bag * @legs.size
  total.ceil_div(effort.per_minute)
}

pub fn Plan.legs(self) -> List<Leg> { @routes.flat_map(route => route.legs) }
