// Legs that hold one compass heading, which are straight lines on a Mercator chart.

import vectors { Vec2, vec2 }
import ./bisection { around_sign_change }
import ./degrees { cos, sin, tolerance }
import ./leg { Fraction, Leg }
import ./measures { Bearing, Latitude, Length }
import ./position { Position }
import ./radius { Radius }
import ./reason { NoSingleAnswer }
import ./view { View }

pub type RhumbLeg {
  from: Position,
  to: Position,
  radius: Radius,
  // The degrees of arc that the leg covers to the east (x) and to the north (y).
  displacement: Vec2<F64>,
}

pub fn between(from: Position, to: Position, radius: Radius) -> RhumbLeg fails NoSingleAnswer {
  if from.is_opposite(to) { fail :opposite_ends }
  if not has_pole(from, to) and from.is_on_opposite_meridian(to) { fail :east_or_west }
  RhumbLeg { from, to, radius, displacement: displacement_between(from, to) }
}

// The length of a shortest rhumb line, in degrees of arc.
pub fn arc_between(from: Position, to: Position) -> F64 {
  displacement = displacement_between(from, to)
  displacement.x.hypot(displacement.y)
}

pub RhumbLeg is Leg {
  fn from(self) -> Position { @from }
  fn to(self) -> Position { @to }
  fn length(self) -> Length { @radius.length_of(@arc()) }
  fn radius(self) -> Radius { @radius }
  fn arc(self) -> F64 { @displacement.x.hypot(@displacement.y) }
  fn goes_somewhere(self) -> Bool { @displacement.length() > tolerance }
  fn heading_at(self, _fraction: Fraction) -> Bearing fails NoSingleAnswer { @bearing() }

  fn point_between_ends(self, fraction: Fraction) -> Position {
    (latitude, longitude) = @coordinates(fraction)
    Position.computed(latitude, longitude)
  }

  fn turning_latitude(self) -> Latitude? { none }

  fn closing_rate(self, fraction: Fraction, bystander: Position) -> F64 {
    // Turning the sphere to put the point on the prime meridian keeps the heading true at a pole.
    (latitude, longitude) = @coordinates(fraction)
    turned = Position.computed(bystander.latitude.degrees, bystander.longitude.degrees - longitude)
    seen = View.of(turned, observer: Position.computed(latitude, 0.0))
    @displacement.normalize_or_zero().dot(seen.level)
  }

  fn dip_between_ends(self, bystander: Position) -> Fraction? {
    // A leg that starts by closing in and ends by drawing away is sure to have a dip, even if
    // rounding puts it just outside the bystander's half of the sphere.
    if @closing_rate(0.0, bystander) > 0.0 and @closing_rate(1.0, bystander) < 0.0 {
      return around_sign_change(fraction => @closing_rate(fraction, bystander)).1
    }

    // Any other leg may still dip, before or after a farthest point.
    if @side_of_dip(0.0, bystander) <= 0.0 or @side_of_dip(1.0, bystander) >= 0.0 { return none }
    (before, after) = around_sign_change(fraction => @side_of_dip(fraction, bystander))

    // If there's no dip, the search ends at the edge of the bystander's half of the sphere.
    is_dip = @closing_rate(before, bystander) > 0.0 and @closing_rate(after, bystander) <= 0.0
    if is_dip { after } else { none }
  }
}

// The latitude and longitude at a point. The longitude isn't wrapped, so it changes smoothly.
fn RhumbLeg.coordinates(self, fraction: Fraction) -> (F64, F64) {
  (first, last) = (@from.latitude.degrees, @to.latitude.degrees)

  // Rounding mustn't carry the point past an end, where there may be a pole.
  latitude = (first + fraction * @displacement.y).clamp(min(first, last), max(first, last))
  if @from.is_pole() { return (latitude, @to.longitude.degrees) }
  if @to.is_pole() { return (latitude, @from.longitude.degrees) }
  (latitude, @from.longitude.degrees + fraction * @displacement.x * mean_stretch(first, latitude))
}

// Over 0 if any dip comes after this point, and under 0 if it comes before.
//
// Along a rhumb line, the closing rate over the latitude's cosine falls while the line is within 90
// degrees of the bystander's longitude, and rises elsewhere. So a dip can only be in that half of
// the sphere, and there the rate changes sign at most once.
fn RhumbLeg.side_of_dip(self, fraction: Fraction, bystander: Position) -> F64 {
  // The leg spans under 180 degrees, so it can only enter the half that's nearest to its middle.
  middle = @from.longitude.degrees + @from.longitude_gap(@to) / 2.0
  middle_offset = (middle - bystander.longitude.degrees + 180.0).floor_mod(360.0) - 180.0
  offset = middle_offset + (@coordinates(fraction).1 - middle)
  if offset.abs() <= 90.0 {
    @closing_rate(fraction, bystander)
  } else {
    -offset * @displacement.x.sign()
  }
}

// The heading that's held for the whole leg.
pub fn RhumbLeg.bearing(self) -> Bearing fails NoSingleAnswer {
  if not @goes_somewhere() { fail :same_place }
  Bearing.toward(@displacement)
}

fn displacement_between(from: Position, to: Position) -> Vec2<F64> {
  (first, last) = (from.latitude.degrees, to.latitude.degrees)

  // Other headings reach a pole too, in a spiral, but the meridian is the shortest.
  east = if has_pole(from, to) { 0.0 } else { from.longitude_gap(to) / mean_stretch(first, last) }
  vec2(east, last - first)
}

fn has_pole(from: Position, to: Position) -> Bool { from.is_pole() or to.is_pole() }

// How many degrees of longitude make a degree of arc, on average between two latitudes that aren't
// poles. That's their distance apart on a Mercator chart over their distance apart on the sphere.
fn mean_stretch(first: F64, last: F64) -> F64 {
  rise = last - first

  // A smaller rise could underflow below. It's either 0 or at the equator, so this is exact.
  if rise.abs() < 1e-100 { return 1.0 / cos(first) }

  // Near a pole, the sum of the latitudes would round away most of what their mean's cosine depends
  // on. Their angles from that pole are exact.
  side = 1.0.copysign(first + last)
  mean_cosine = sin(((90.0 - side * first) + (90.0 - side * last)) / 2.0)

  // This is asinh(tan(last)) - asinh(tan(first)), which as written would lose its digits on a leg
  // that runs almost due east.
  sine_rise = 2.0 * mean_cosine * sin(rise / 2.0)
  (sine_rise / (cos(first) * cos(last))).asinh() / rise.to_radians()
}
