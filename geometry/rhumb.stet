// Legs that hold one compass heading, which are straight lines on a Mercator chart.

import vectors { Vec2, vec2 }
import ./degrees { cos, sin, tolerance }
import ./leg { Leg }
import ./measures { Bearing, Latitude, Length }
import ./position { Position }
import ./radius { Radius }
import ./reason { NoSingleAnswer }

pub type RhumbLeg {
  from: Position,
  to: Position,
  length: Length,
  // The degrees of arc that the leg covers to the east (x) and to the north (y).
  run: Vec2<F64>,
}

pub fn between(from: Position, to: Position, radius: Radius) -> RhumbLeg fails NoSingleAnswer {
  if from.is_opposite(to) { fail :opposite_ends }
  if not has_pole(from, to) and from.is_on_opposite_meridian(to) { fail :east_or_west }
  RhumbLeg { from, to, length: radius.length_of(arc_between(from, to)), run: run_between(from, to) }
}

// The length of a shortest rhumb line, in degrees of arc.
pub fn arc_between(from: Position, to: Position) -> F64 {
  run = run_between(from, to)
  run.x.hypot(run.y)
}

pub RhumbLeg is Leg {
  fn from(self) -> Position { @from }
  fn to(self) -> Position { @to }
  fn length(self) -> Length { @length }

  fn point_between_ends(self, fraction: F64) -> Position {
    (first, last) = (@from.latitude.degrees, @to.latitude.degrees)

    // Rounding mustn't carry the point past an end, where there may be a pole.
    latitude = (first + fraction * @run.y).clamp(min(first, last), max(first, last))
    if @from.is_pole() { return Position.computed(latitude, @to.longitude.degrees) }
    if @to.is_pole() { return Position.computed(latitude, @from.longitude.degrees) }

    swept = fraction * @run.x * mean_stretch(first, latitude)
    Position.computed(latitude, @from.longitude.degrees + swept)
  }

  fn turning_latitude(self) -> Latitude? { none }
}

// The heading that's held for the whole leg.
pub fn RhumbLeg.bearing(self) -> Bearing fails NoSingleAnswer {
  if @run.length() <= tolerance { fail :same_place }
  Bearing.toward(@run)
}

fn run_between(from: Position, to: Position) -> Vec2<F64> {
  (first, last) = (from.latitude.degrees, to.latitude.degrees)

  // Other headings reach a pole too, in a spiral, but the meridian is the shortest.
  east = if has_pole(from, to) { 0.0 } else { from.longitude_gap(to) / mean_stretch(first, last) }
  vec2(east, last - first)
}

fn has_pole(from: Position, to: Position) -> Bool { from.is_pole() or to.is_pole() }

// How many degrees of longitude make a degree of arc, on average between two latitudes that aren't
// poles. That's their distance apart on a Mercator chart over their distance apart on the sphere.
fn mean_stretch(first: F64, last: F64) -> F64 {
  rise = last - first

  // A smaller rise could underflow below. It's either 0 or at the equator, so this is exact.
  if rise.abs() < 1e-100 { return 1.0 / cos(first) }

  // This is asinh(tan(last)) - asinh(tan(first)), which as written would lose its digits on a leg
  // that runs almost due east.
  sine_rise = 2.0 * cos((first + last) / 2.0) * sin(rise / 2.0)
  (sine_rise / (cos(first) * cos(last))).asinh() / rise.to_radians()
}
