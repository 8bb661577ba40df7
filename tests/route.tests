// A model of the shortest route between two places, which is as accurate for nearly opposite ends
// as for any others. It calls none of the package's geometry, and its angles are in radians.

import sphere { Position }
import vectors { Vec3 }
import ./model
import ./precise

pub data Route { from: Position, to: Position, axis: Vec3<F64> }

pub fn Route.new(from: Position, to: Position) -> Route {
  Route { from, to, axis: precise.axis(from, to) }
}

pub fn Route.arc(self) -> F64 { model.angle(@from, @to) }

// The direction of travel at one of the route's points.
pub fn Route.heading(self, point: Vec3<F64>) -> Vec3<F64> { @axis.cross(point) }

pub fn Route.point_at(self, fraction: F64) -> Vec3<F64> {
  (start, arc) = (model.vector(@from), fraction * @arc())
  start.scale(arc.cos()) + @heading(start).scale(arc.sin())
}

// The angle from a point to the nearest part of the route.
pub fn Route.angle_to(self, point: Vec3<F64>) -> F64 {
  (start, end) = (model.vector(@from), model.vector(@to))
  (ahead, across) = (point.dot(@heading(start)), point.dot(@axis))
  if 0.0 < ahead.atan2(point.dot(start)) < @arc() and @from != @to {
    return across.abs().atan2(ahead.hypot(point.dot(start)))
  }

  min(model.angle_between(point, start), model.angle_between(point, end))
}

// The angle along the route's circle to where a place is abreast, which is under 0 behind the
// start.
pub fn Route.run_to(self, place: Position) -> F64 {
  (middle, point) = (@point_at(0.5), model.vector(place))
  @arc() / 2.0 + point.dot(@heading(middle)).atan2(point.dot(middle))
}

// The angle from a point to whichever of two routes is farther from it.
pub fn Route.angle_to_both(self, other: Route, point: Vec3<F64>) -> F64 {
  max(@angle_to(point), other.angle_to(point))
}

// Whether two routes meet, give or take rounding. If they do, it's at an end or where their planes
// meet.
pub fn Route.meets(self, other: Route) -> Bool {
  var points = [@from, @to, other.from, other.to].map(end => model.vector(end))

  // Taking away one axis doesn't change the product, and keeps its digits at a shallow crossing.
  lean = other.axis - @axis.scale(@axis.dot(other.axis).sign())
  if @axis.cross(lean).normalize() is some(line) { points.extend([line, -line]) }
  points.any(point => @angle_to_both(other, point) <= model.rounding)
}
