// Legs that take the shortest route.

import vectors { Vec2, vec2 }
import ./degrees { atan2, sin_cos, tolerance }
import ./leg { Fraction, Leg, share }
import ./measures { Bearing, Latitude, Length }
import ./nearest { is_on, passes }
import ./position { Position }
import ./radius { Radius }
import ./reason { NoSingleAnswer }
import ./view { View, are_apart }

pub type GreatCircleLeg {
  from: Position,
  to: Position,
  radius: Radius,
  // The leg's length in degrees.
  arc: F64,
  // The directions of travel, as unit vectors in the View from each end. They can be zero if the
  // ends are the same place.
  departure: Vec2<F64>,
  arrival: Vec2<F64>,
}

pub fn between(from: Position, to: Position, radius: Radius) -> GreatCircleLeg
    fails NoSingleAnswer {
  if from.is_opposite(to) { fail :opposite_ends }
  ahead = View.of(to, observer: from)
  behind = View.of(from, observer: to)
  GreatCircleLeg {
    from,
    to,
    radius,
    arc: ahead.arc(),
    departure: ahead.level.normalize_or_zero(),
    arrival: -behind.level.normalize_or_zero(),
  }
}

pub GreatCircleLeg is Leg {
  fn from(self) -> Position { @from }
  fn to(self) -> Position { @to }
  fn length(self) -> Length { @radius.length_of(@arc) }
  fn radius(self) -> Radius { @radius }
  fn arc(self) -> F64 { @arc }
  fn goes_somewhere(self) -> Bool { @arc > tolerance }
  fn point_between_ends(self, fraction: Fraction) -> Position { @around_circle(fraction * @arc) }

  fn heading_at(self, fraction: Fraction) -> Bearing fails NoSingleAnswer {
    // A leg that starts or ends at a pole holds one heading.
    if fraction == 1.0 or @to.is_pole() { return @final_bearing() }
    if fraction == 0.0 or @from.is_pole() { return @initial_bearing() }

    // These are the heading's eastward and northward parts, each times the cosine of the latitude.
    (sin_from, cos_from) = sin_cos(@from.latitude.degrees)
    (sine, cosine) = sin_cos(fraction * @arc)
    @bearing_of(vec2(@departure.x * cos_from, @departure.y * cos_from * cosine - sin_from * sine))
  }

  fn turning_latitude(self) -> Latitude? {
    if @from.is_pole() or @to.is_pole() { return none }
    northward = @departure.y.sign()
    if northward * @arrival.y >= 0.0 { return none }

    // By Clairaut's rule, a heading's eastward part times the latitude's cosine never changes.
    (sine, cosine) = sin_cos(@from.latitude.degrees)
    tilt = atan2(@departure.y.hypot(@departure.x * sine), (@departure.x * cosine).abs())
    Latitude(northward * tilt) catch _ { panic("a circle tilts by at most a right angle") }
  }

  fn closing_rate(self, fraction: Fraction, bystander: Position) -> F64 {
    (sine, cosine) = sin_cos(fraction * @arc)
    seen = View.of(bystander, observer: @from)
    @departure.dot(seen.level) * cosine - seen.up * sine
  }

  fn dip_between_ends(self, bystander: Position) -> Fraction? {
    if @closing_rate(0.0, bystander) <= 0.0 or @closing_rate(1.0, bystander) >= 0.0 { return none }

    // The rates put the dip before the end, but rounding can put its arc just past it.
    share(min(@arc_to_abreast(bystander), @arc), @arc)
  }
}

// How many degrees past `from` the leg's whole circle is nearest to a place, from -180 to 180.
internal fn GreatCircleLeg.arc_to_abreast(self, place: Position) -> F64 {
  seen = View.of(place, observer: @from)
  atan2(@departure.dot(seen.level), seen.up)
}

// The point that's some degrees past `from`, on the whole circle that the leg is a part of.
fn GreatCircleLeg.around_circle(self, arc: F64) -> Position {
  (sine, cosine) = sin_cos(arc)
  View { level: @departure.scale(sine), up: cosine }.target(observer: @from)
}

// The two places that are 90 degrees from all of a leg that goes somewhere, to its left and right.
internal fn GreatCircleLeg.ends_of_axis(self) -> (Position, Position) {
  left = vec2(-@departure.y, @departure.x)
  (
    View { level: left, up: 0.0 }.target(observer: @from),
    View { level: -left, up: 0.0 }.target(observer: @from),
  )
}

// Where the leg passes within the tolerance of a pole between its ends, and the heading on leaving
// that pole.
internal fn GreatCircleLeg.over_pole(self) -> (Fraction, Bearing)? {
  peak = (try @turning_latitude()).degrees
  if 90.0 - peak.abs() > tolerance or not @goes_somewhere() { return none }
  pole = Position.computed(90.0.copysign(peak), 0.0)
  (nearest.choose(self, pole).fraction, Bearing.toward(away_from_pole(pole)))
}

// The heading on leaving `from`. Every way out of a pole is due south or due north.
pub fn GreatCircleLeg.initial_bearing(self) -> Bearing fails NoSingleAnswer {
  @bearing_of(if @from.is_pole() { away_from_pole(@from) } else { @departure })
}

fn away_from_pole(pole: Position) -> Vec2<F64> { vec2(0.0, -pole.latitude.degrees.sign()) }

// The heading on reaching `to`. Every way into a pole is due north or due south.
pub fn GreatCircleLeg.final_bearing(self) -> Bearing fails NoSingleAnswer {
  @bearing_of(if @to.is_pole() { vec2(0.0, @to.latitude.degrees.sign()) } else { @arrival })
}

fn GreatCircleLeg.bearing_of(self, heading: Vec2<F64>) -> Bearing fails NoSingleAnswer {
  if not @goes_somewhere() { fail :same_place }
  Bearing.toward(heading)
}

// Where two legs cross or touch, or none if they don't meet. It fails with `:overlap` if they meet
// at more than one point. The radius plays no part, so the legs may come from different spheres.
pub fn GreatCircleLeg.crossing(self, other: GreatCircleLeg) -> Position? fails NoSingleAnswer {
  spec ends = [@from, @to, other.from, other.to]

  // A crossing is on both legs.
  claim if succeeds and result is some(point) { both_pass(self, other, point) }

  // Legs that have an end in common never miss each other.
  claim if succeeds and (any end in [@from, @to] { end == other.from or end == other.to }) {
    result is not none
  }

  // If an end is found on both legs, a single answer is an unchanged end at that same place.
  claim if succeeds {
    every touching in ends {
      if is_on_both(self, other, touching) {
        result is some(point)
          and not are_apart(touching, point)
          and any end in ends { identical(end, point) }
      }
    }
  }

  // Legs are only said to overlap if they have two separate places in common.
  claim if fails {
    fails :overlap and any a in ends {
      any b in ends {
        are_apart(a, b) and both_pass(self, other, a) and both_pass(self, other, b)
      }
    }
  }

  // Legs that overlap do so from one end to another. Trying the ends first also means that legs
  // which only touch get that end unchanged, and can't miss each other by rounding.
  shared_ends = [@from, @to, other.from, other.to].filter(end => is_on_both(self, other, end))
  if shared_ends.first() is some(first) {
    if shared_ends.any(end => are_apart(end, first)) { fail :overlap }
    return first
  }

  meeting = @first_meeting_of_circles(other)
  if is_on_both(self, other, meeting) { meeting } else { none }
}

spec fn both_pass(a: GreatCircleLeg, b: GreatCircleLeg, place: Position) -> Bool {
  passes(a, place) and passes(b, place)
}

fn is_on_both(a: GreatCircleLeg, b: GreatCircleLeg, place: Position) -> Bool {
  is_on(a, place) and is_on(b, place)
}

// The whole circles meet at two opposite points. A leg is under half a circle, so it can only reach
// the first of them.
fn GreatCircleLeg.first_meeting_of_circles(self, other: GreatCircleLeg) -> Position {
  // At an arc around this circle, the offset is at_start * cos(arc) + at_quarter * sin(arc).
  at_start = other.sideways_offset(@from)
  at_quarter = other.sideways_offset(@around_circle(90.0))
  @around_circle(atan2(-at_start, at_quarter).floor_mod(180.0))
}

// How far a place on the unit sphere is to the left of the leg's plane.
fn GreatCircleLeg.sideways_offset(self, place: Position) -> F64 {
  @departure.cross(View.of(place, observer: @from).level)
}
