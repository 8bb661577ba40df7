// How one place looks from another. Working from a leg's own end, and not in axes that are fixed to
// the sphere, keeps the direction of a very short or a nearly opposite leg accurate.

import vectors { Vec2, vec2 }
import ./degrees { atan2, sin, sin_cos, tolerance }
import ./position { Position }

// A place on the unit sphere, in the axes of an observer who stands on it.
internal data View {
  // The part along the observer's horizon, with x to the east and y to the north. At a pole, these
  // are the directions that hold just short of it on the prime meridian.
  level: Vec2<F64>,
  // The part along the line from the sphere's center to the observer.
  up: F64,
}

internal fn View.of(target: Position, observer: Position) -> View {
  (from, to) = (observer.latitude.degrees, target.latitude.degrees)
  (sin_from, cos_from) = sin_cos(from)
  (sin_to, cos_to) = sin_cos(to)
  (sin_gap, cos_gap) = sin_cos(observer.longitude_gap(target))
  up = sin_from * sin_to + cos_from * cos_to * cos_gap

  // Both northward parts equal cos_from * sin_to - sin_from * cos_to * cos_gap, which loses its
  // digits when the places are close together or nearly opposite. So a place is measured from the
  // observer if it's on the same half of the sphere, and otherwise from the observer's opposite.
  // Either way the small angles are exact, where one near 180 degrees would be rounded.
  level = if up >= 0.0 {
    vec2(cos_to * sin_gap, sin(to - from) + sin_from * cos_to * versine(sin_gap, cos_gap))
  } else {
    (sin_past, cos_past) = sin_cos(observer.longitude_gap_from_opposite(target))
    vec2(-cos_to * sin_past, sin(to + from) - sin_from * cos_to * versine(sin_past, cos_past))
  }

  View { level, up }
}

// One minus an angle's cosine, in a form that keeps its digits when the angle is small.
fn versine(sine: F64, cosine: F64) -> F64 {
  if cosine > 0.0 { sine * sine / (1.0 + cosine) } else { 1.0 - cosine }
}

// The angle between two places, in degrees at the sphere's center. It's never a NaN, which would
// fail every comparison, so that legs would silently miss each other.
pub type Arc = F64 where 0.0 <= it <= 180.0

internal fn View.arc(self) -> Arc {
  Arc.of(atan2(@level.x.hypot(@level.y), @up)) else panic("an arc is at most half a circle")
}

pub fn arc_between(from: Position, to: Position) -> Arc { View.of(to, from).arc() }

// The place that's seen, which undoes `View.of`.
internal fn View.target(self, observer: Position) -> Position {
  (sin_from, cos_from) = sin_cos(observer.latitude.degrees)
  along_axis = @up * sin_from + @level.y * cos_from
  out_from_axis = @up * cos_from - @level.y * sin_from
  Position.computed(
    atan2(along_axis, out_from_axis.hypot(@level.x)),
    observer.longitude.degrees + atan2(@level.x, out_from_axis),
  )
}

// Whether two answers are too far from each other to both be within the tolerance of one place.
pub fn are_apart(a: Position, b: Position) -> Bool { arc_between(a, b) > 2.0 * tolerance }
