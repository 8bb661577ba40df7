// Several legs, end to end. This file builds a route and describes it as a whole, and its parts
// answer the other questions about one.

part route/headings, route/plans, route/points, route/spots

import math { ExactSum }
import ./degrees { tolerance }
import ./great_circle { GreatCircleLeg }
import ./leg { Fraction, Leg, share }
import ./measures { Bearing, Latitude, Length, OutOfRange }
import ./planning/minutes { is_at_whole_minutes }
import ./planning/ordinary
import ./planning/steering { limit_in_degrees }
import ./planning/whole_minutes
import ./position { Position }
import ./progress { Progress }
import ./radius { Radius }
import ./reason { NoSingleAnswer, NoSingleLeg, NoWholeMinutePlan }
import ./rhumb { RhumbLeg }
import ./route_leg { RouteLeg, Spot, Stage }

pub type Route {
  radius: Radius,
  // Each leg starts at the waypoint that has the same index.
  legs: List<RouteLeg>,
  waypoints: List<Position>,
  runs: List<Length>,
  // The runs in degrees, which keep their digits on a sphere of any size.
  arcs: List<F64>,
  // The index of the leg that each waypoint belongs to.
  owners: List<Size>,
  // The poles that its great circles pass over, in order.
  poles: List<PolePassed>,
}
  claim @legs.size >= 1 and @waypoints.size == @legs.size + 1
  claim @runs.size == @waypoints.size and @arcs.size == @waypoints.size
  claim @owners.size == @waypoints.size and every owner in @owners { owner < @legs.size }
  claim every at, leg in @legs { identical(@waypoints[at + 1], leg.to()) }

pub fn through(start: Position, stages: [Stage], radius: Radius) -> Route
    fails OutOfRange | NoSingleLeg {
  claim if stages.is_empty() { fails OutOfRange.waypoints(_) }
  claim if succeeds {
    identical(result.from(), start) and result.legs.size == stages.size
  }

  claim if succeeds {
    every at, stage in stages {
      stage.is_taken_by(result.legs[at])
        and identical(result.waypoints[at + 1], result.legs[at].to())
    }
  }

  var legs = List<RouteLeg>(), from = start
  for index, stage in stages {
    invariant legs.size == index and every at in 0..index { stages[at].is_taken_by(legs[at]) }

    leg = stage.leg_from(from, radius) catch reason { fail NoSingleLeg { leg: index, reason } }
    from = leg.to()
    legs.push(leg)
  }

  joining(start, legs, radius)
}

fn joining(start: Position, take legs: List<RouteLeg>, radius: Radius) -> Route fails OutOfRange {
  claim if succeeds {
    identical(result.from(), start) and identical(result.legs, old legs)
  }

  claim never (fails :limit(_))

  if legs.is_empty() { fail :waypoints(1) }

  // A plain sum's rounding grows faster than the allowance past the end does, so a long route could
  // refuse the length of the same route in reverse.
  var total = ExactSum.new(), waypoints: List<Position> = [start], arcs: List<F64> = [0.0]
  for leg in legs {
    total.add(leg.arc())
    waypoints.push(leg.to())
    arcs.push(total.value())
  }

  runs = arcs.map(arc => radius.length_of_many_turns(arc))
  owners = owners_of_waypoints(legs)
  poles = poles_passed(legs, runs)
  Route { radius, legs, waypoints, runs, arcs, owners, poles }
}

// A waypoint belongs to the next leg that goes somewhere, or else to the last one that does, or
// else to the first leg.
fn owners_of_waypoints(legs: [RouteLeg]) -> List<Size> {
  var owners = List<Size>(), latest: Size = 0
  for index, leg in legs {
    if leg.goes_somewhere() {
      owners.grow_to(index + 1, index)
      latest = index
    }
  }

  owners.grow_to(legs.size + 1, latest)
  owners
}

pub fn Route.legs(self) -> [RouteLeg] { @legs }
pub fn Route.waypoints(self) -> [Position] { @waypoints }

// Each waypoint's distance along the route.
pub fn Route.runs(self) -> [Length] { @runs }

pub fn Route.from(self) -> Position { @waypoints[0] }
pub fn Route.to(self) -> Position { @waypoints[@legs.size] }
pub fn Route.length(self) -> Length { @runs[@legs.size] }

// The farthest north that the route gets.
pub fn Route.highest_latitude(self) -> Latitude {
  claim every leg in @legs { leg.highest_latitude().degrees <= result.degrees }
  claim any leg in @legs { leg.highest_latitude() == result }

  peaks = @legs.map(leg => leg.highest_latitude())
  peaks.max_by(peak => peak.degrees) else panic("a route has a leg")
}

// The farthest south that the route gets.
pub fn Route.lowest_latitude(self) -> Latitude {
  claim every leg in @legs { leg.lowest_latitude().degrees >= result.degrees }
  claim any leg in @legs { leg.lowest_latitude() == result }

  troughs = @legs.map(leg => leg.lowest_latitude())
  troughs.min_by(trough => trough.degrees) else panic("a route has a leg")
}
