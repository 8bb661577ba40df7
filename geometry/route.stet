// Several legs, end to end.

import math { ExactSum }
import ./leg { Leg }
import ./measures { Latitude, Length, OutOfRange }
import ./position { Position }
import ./radius { Radius }
import ./reason { NoSingleLeg }
import ./route_leg { RouteLeg, Stage }

pub type Route {
  radius: Radius,
  // Each leg starts at the waypoint that has the same index.
  legs: List<RouteLeg>,
  waypoints: List<Position>,
  runs: List<Length>,
}
  claim @legs.size >= 1 and @waypoints.size == @legs.size + 1 and @runs.size == @legs.size + 1

pub fn through(start: Position, stages: [Stage], radius: Radius) -> Route
    fails OutOfRange | NoSingleLeg {
  var legs = List<RouteLeg>(), from = start
  for index, stage in stages {
    leg = stage.leg_from(from, radius) catch reason { fail NoSingleLeg { leg: index, reason } }
    from = leg.to()
    legs.push(leg)
  }

  joining(start, legs, radius)
}

fn joining(start: Position, take legs: List<RouteLeg>, radius: Radius) -> Route fails OutOfRange {
  if legs.is_empty() { fail :waypoints(1) }

  // A plain sum's rounding grows faster than the allowance past the end does, so a long route could
  // refuse the length of the same route in reverse.
  var total = ExactSum.new(), waypoints: List<Position> = [start], arcs: List<F64> = [0.0]
  for leg in legs {
    total.add(leg.arc())
    waypoints.push(leg.to())
    arcs.push(total.value())
  }

  Route { radius, legs, waypoints, runs: arcs.map(arc => radius.length_of_many_turns(arc)) }
}

pub fn Route.legs(self) -> [RouteLeg] { @legs }
pub fn Route.waypoints(self) -> [Position] { @waypoints }

// Each waypoint's distance along the route.
pub fn Route.runs(self) -> [Length] { @runs }

pub fn Route.from(self) -> Position { @waypoints[0] }
pub fn Route.to(self) -> Position { @waypoints[@legs.size] }
pub fn Route.length(self) -> Length { @runs[@legs.size] }

// The farthest north that the route gets.
pub fn Route.highest_latitude(self) -> Latitude {
  peaks = @legs.map(leg => leg.highest_latitude())
  peaks.max_by(peak => peak.degrees) else panic("a route has a leg")
}

// The farthest south that the route gets.
pub fn Route.lowest_latitude(self) -> Latitude {
  troughs = @legs.map(leg => leg.lowest_latitude())
  troughs.min_by(trough => trough.degrees) else panic("a route has a leg")
}
