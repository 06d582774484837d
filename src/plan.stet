// A finished plan, move by move.

import ./selection { Selection }
import ./sidewalks { Move }
import ./streets { Side }

// There's a route for each helper who's needed.
pub data Plan { selection: Selection, routes: List<Route> }

pub data Route { legs: List<Leg> }

// The stretch between two of the map's places, which is done with one filling of the bag.
pub data Leg { from: Size, to: Size, moves: List<Move> }

pub fn Leg.delivered(self) -> List<Side> {
  @moves.filter(move => move.action is :deliver).map(move => move.from.side())
}

pub fn Plan.legs(self) -> List<Leg> { @routes.flat_map(route => route.legs) }
