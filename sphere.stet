// Routes on a sphere: distances, bearings, waypoints and crossings for great-circle legs, which are
// the shortest routes, and rhumb legs, which hold one compass heading.

pub module

must only panic explicitly

import math { tau }
import ./geometry/great_circle
import ./geometry/leg
import ./geometry/measures
import ./geometry/nearest
import ./geometry/position
import ./geometry/progress
import ./geometry/radius { Radius }
import ./geometry/reason
import ./geometry/rhumb
import ./geometry/route
import ./geometry/route_leg
import ./geometry/view

pub type Latitude = measures.Latitude
pub type Longitude = measures.Longitude
pub type Bearing = measures.Bearing
pub type Length = measures.Length
pub type OutOfRange = measures.OutOfRange
pub type Position = position.Position
pub trait Leg = leg.Leg
pub type GreatCircleLeg = great_circle.GreatCircleLeg
pub type RhumbLeg = rhumb.RhumbLeg
pub type Fraction = leg.Fraction
pub type Nearest = nearest.Nearest
pub type NoSingleAnswer = reason.NoSingleAnswer
pub type Route = route.Route
pub type Stage = route_leg.Stage
pub type RouteLeg = route_leg.RouteLeg
pub type Progress = progress.Progress
pub type NoSingleLeg = reason.NoSingleLeg
pub type NoWholeMinutePlan = reason.NoWholeMinutePlan

const earth_mean_radius_meters = 6_371_008.8

pub type Sphere { size: Radius }

pub fn Sphere.new(radius: Length) -> Sphere fails OutOfRange {
  claim succeeds == (radius.meters > 0.0 and (tau * radius.meters).is_finite())
  claim if succeeds { result.radius() == radius }

  Sphere { size: Radius(radius) }
}

// A sphere of Earth's mean radius. The real Earth is flattened, so its lengths differ from this
// one's by up to about 0.6%.
pub fn Sphere.earth() -> Sphere {
  Sphere(Length.from_meters(earth_mean_radius_meters)) catch _ { panic("Earth has a valid radius") }
}

pub fn Sphere.radius(self) -> Length { @size.length }

// The length of the shortest route. Opposite points have one too, which is half the circumference.
pub fn Sphere.distance(self, from: Position, to: Position) -> Length {
  @size.length_of(view.arc_between(from, to))
}

// The shortest route. It fails with `:opposite_ends` if every direction is equally short.
pub fn Sphere.great_circle(self, from: Position, to: Position) -> GreatCircleLeg
    fails NoSingleAnswer {
  claim if are_opposite(from, to, within: 1e-12) { fails :opposite_ends }
  claim if not are_opposite(from, to, within: 1e-12) { succeeds }
  claim if succeeds {
    identical(result.from(), from) and identical(result.to(), to)
  }

  great_circle.between(from, to, @size)
}

// The shortest route that holds one heading. It fails with `:opposite_ends` or `:east_or_west` if
// there's more than one.
pub fn Sphere.rhumb(self, from: Position, to: Position) -> RhumbLeg fails NoSingleAnswer {
  claim if are_opposite(from, to, within: 1e-12) { fails :opposite_ends }
  claim if not are_opposite(from, to, within: 1e-12) {
    if are_half_a_turn_apart(from, to, within: 1e-12) and not has_pole(from, to) {
      fails :east_or_west
    } else {
      succeeds
    }
  }

  claim if succeeds {
    identical(result.from(), from) and identical(result.to(), to)
  }

  rhumb.between(from, to, @size)
}

// The length of the shortest route that holds one heading, even where there's more than one.
pub fn Sphere.rhumb_distance(self, from: Position, to: Position) -> Length {
  @size.length_of(rhumb.arc_between(from, to))
}

// The route that leaves `start`, with a leg for each stage. It fails with NoSingleLeg if a leg has
// no single answer, and is out of range if it has no stages or is too long to hold.
pub fn Sphere.route(self, start: Position, stages: [Stage]) -> Route
    fails OutOfRange | NoSingleLeg {
  route.through(start, stages, @size)
}

// The latitudes mirror each other, and away from the poles the longitudes are half a turn apart.
spec fn are_opposite(a: Position, b: Position, within: F64) -> Bool {
  (a.latitude.degrees + b.latitude.degrees).abs() <= within
    and (has_pole(a, b) or are_half_a_turn_apart(a, b, within))
}

spec fn are_half_a_turn_apart(a: Position, b: Position, within: F64) -> Bool {
  ((a.longitude.degrees - b.longitude.degrees).abs() - 180.0).abs() <= within
}

spec fn has_pole(a: Position, b: Position) -> Bool {
  a.latitude.degrees.abs() == 90.0 or b.latitude.degrees.abs() == 90.0
}
