// A model of one great-circle leg, which is as accurate for nearly opposite ends as for any others.
// It calls none of the package's geometry, and its angles are in radians.

import sphere { Position }
import vectors { Vec3 }
import ./model
import ./precise

pub data ModelLeg { from: Position, to: Position, axis: Vec3<F64> }

pub fn ModelLeg.new(from: Position, to: Position) -> ModelLeg {
  ModelLeg { from, to, axis: precise.axis(from, to) }
}

pub fn ModelLeg.arc(self) -> F64 { model.angle(@from, @to) }

// The direction of travel at one of the leg's points.
pub fn ModelLeg.heading(self, point: Vec3<F64>) -> Vec3<F64> { @axis.cross(point) }

pub fn ModelLeg.point_at(self, fraction: F64) -> Vec3<F64> {
  (start, arc) = (model.vector(@from), fraction * @arc())
  start.scale(arc.cos()) + @heading(start).scale(arc.sin())
}

// The angle from a point to the nearest part of the leg.
pub fn ModelLeg.angle_to(self, point: Vec3<F64>) -> F64 {
  (start, end) = (model.vector(@from), model.vector(@to))
  (ahead, across) = (point.dot(@heading(start)), point.dot(@axis))
  if 0.0 < ahead.atan2(point.dot(start)) < @arc() and @from != @to {
    return across.abs().atan2(ahead.hypot(point.dot(start)))
  }

  min(model.angle_between(point, start), model.angle_between(point, end))
}

// The angle along the leg's circle to where a place is abreast, which is under 0 behind the start.
pub fn ModelLeg.run_to(self, place: Position) -> F64 {
  (middle, point) = (@point_at(0.5), model.vector(place))
  @arc() / 2.0 + point.dot(@heading(middle)).atan2(point.dot(middle))
}

// The angle from a point to whichever of two legs is farther from it.
pub fn ModelLeg.angle_to_both(self, other: ModelLeg, point: Vec3<F64>) -> F64 {
  max(@angle_to(point), other.angle_to(point))
}

// Whether two legs meet, give or take rounding. If they do, it's at an end or where their planes
// meet.
pub fn ModelLeg.meets(self, other: ModelLeg) -> Bool {
  var points = [@from, @to, other.from, other.to].map(end => model.vector(end))

  // Taking away one axis doesn't change the product, and keeps its digits at a shallow crossing.
  lean = other.axis - @axis.scale(@axis.dot(other.axis).sign())
  if @axis.cross(lean).normalize() is some(line) { points.extend([line, -line]) }
  points.any(point => @angle_to_both(other, point) <= model.rounding)
}
