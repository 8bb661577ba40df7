// A model of the shortest route between two places, which is as accurate for nearly opposite ends
// as for any others. It calls none of the package's geometry, and its angles are in radians.

import sphere { Position }
import vectors { Vec3 }
import ./model
import ./precise

pub data Route { from: Position, to: Position, axis: Vec3<F64> }

pub fn Route.new(from: Position, to: Position) -> Route {
  Route { from, to, axis: precise.axis(from, to) }
}

pub fn Route.arc(self) -> F64 { model.angle(@from, @to) }

// The direction of travel at one of the route's points.
pub fn Route.heading(self, point: Vec3<F64>) -> Vec3<F64> { @axis.cross(point) }

pub fn Route.point_at(self, fraction: F64) -> Vec3<F64> {
  (start, arc) = (model.vector(@from), fraction * @arc())
  start.scale(arc.cos()) + @heading(start).scale(arc.sin())
}
