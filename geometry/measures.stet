// Angles and lengths. Each kind has a type of its own, so that one can't be passed as another, and
// each is in range however it was made.

import vectors { Vec2 }
import ./degrees { atan2 }

// A number that can't stand for what it was given as.
pub type OutOfRange =
  | latitude(F64)
  | longitude(F64)
  | bearing(F64)
  | length(F64)
  | radius(F64)
  | fraction(F64)
  | past_the_end(F64)
  | parts(Int)
  | waypoints(Int)
  | limit(F64)

OutOfRange is Shown {
  fn text(self) -> LogLine {
    match self {
      :latitude(degrees) => "a latitude must be from -90 to 90 degrees, not {degrees}"
      :longitude(degrees) => "a longitude must be finite, not {degrees}"
      :bearing(degrees) => "a bearing must be finite, not {degrees}"
      :length(meters) => "a length must be finite and at least 0, not {meters} m"
      :radius(meters) => "a radius must be over 0 and give a finite circumference, not {meters} m"
      :fraction(fraction) => "a fraction of a leg must be from 0 to 1, not {fraction}"
      :past_the_end(meters) => "the leg is shorter than {meters} m"
      :parts(parts) => "a leg must be divided into at least 1 part, not {parts}"
      :waypoints(count) => "a route must have at least 2 waypoints, not {count}"
      :limit(meters) => "a limit must be at least a ten-millionth of the radius, not {meters} m"
    }
  }
}

// Degrees north of the equator. South is negative.
pub type Latitude { pub readonly degrees: F64 }
  claim -90.0 <= @degrees <= 90.0

Latitude is Equal

Latitude is Shown {
  fn text(self) -> Text { "{@degrees.abs()}°{if @degrees < 0.0 { "S" } else { "N" }}" }
}

pub fn Latitude.new(degrees: F64) -> Latitude fails OutOfRange {
  claim succeeds == (-90.0 <= degrees <= 90.0)
  claim if succeeds { result.degrees == degrees }

  if not (-90.0 <= degrees <= 90.0) { fail :latitude(degrees) }
  Latitude { degrees: without_negative_zero(degrees) }
}

// Degrees east of the prime meridian. West is negative, and the 180th meridian is positive.
pub type Longitude { pub readonly degrees: F64 }
  claim -180.0 < @degrees <= 180.0

Longitude is Equal

Longitude is Shown {
  fn text(self) -> Text { "{@degrees.abs()}°{if @degrees < 0.0 { "W" } else { "E" }}" }
}

// Accepts any number of turns, so 350 is the same as -10.
pub fn Longitude.new(degrees: F64) -> Longitude fails OutOfRange {
  claim succeeds == degrees.is_finite()
  claim if -180.0 < degrees <= 180.0 { succeeds and result.degrees == degrees }

  if not degrees.is_finite() { fail :longitude(degrees) }

  // Wrapping would round off the last digits of a small western longitude.
  if -180.0 < degrees <= 180.0 { return Longitude { degrees: without_negative_zero(degrees) } }
  east = within_one_turn(degrees)
  Longitude { degrees: if east > 180.0 { east - 360.0 } else { east } }
}

// A compass direction, in degrees clockwise from true north.
pub type Bearing { pub readonly degrees: F64 }
  claim 0.0 <= @degrees < 360.0

Bearing is Equal

Bearing is Shown {
  fn text(self) -> Text { "{@degrees}°" }
}

// Accepts any number of turns, so -90 is the same as 270.
pub fn Bearing.new(degrees: F64) -> Bearing fails OutOfRange {
  claim succeeds == degrees.is_finite()

  if not degrees.is_finite() { fail :bearing(degrees) }
  Bearing { degrees: within_one_turn(degrees) }
}

// The bearing of a direction whose x is to the east and whose y is to the north.
internal fn Bearing.toward(direction: Vec2<F64>) -> Bearing {
  Bearing { degrees: within_one_turn(atan2(direction.x, direction.y)) }
}

const meters_per_kilometer = 1000.0
const meters_per_nautical_mile = 1852.0

pub type Length { pub readonly meters: F64 }
  claim @meters.is_finite() and @meters >= 0.0

Length is Equal

Length is Shown {
  fn text(self) -> Text { "{@meters} m" }
}

pub fn Length.from_meters(meters: F64) -> Length fails OutOfRange {
  claim succeeds == (meters.is_finite() and meters >= 0.0)
  claim if succeeds { result.meters == meters }

  if not meters.is_finite() or meters < 0.0 { fail :length(meters) }
  Length { meters: without_negative_zero(meters) }
}

pub fn Length.from_kilometers(kilometers: F64) -> Length fails OutOfRange {
  Length.from_meters(kilometers * meters_per_kilometer)
}

pub fn Length.from_nautical_miles(miles: F64) -> Length fails OutOfRange {
  Length.from_meters(miles * meters_per_nautical_mile)
}

pub fn Length.kilometers(self) -> F64 { @meters / meters_per_kilometer }
pub fn Length.nautical_miles(self) -> F64 { @meters / meters_per_nautical_mile }

// Whether this length gives the other, when it's taken out in some unit and made a length again.
internal fn Length.may_come_back_as(self, other: Length) -> Bool {
  [1.0, meters_per_kilometer, meters_per_nautical_mile].any(
    unit => @meters / unit * unit == other.meters
  )
}

fn within_one_turn(degrees: F64) -> F64 {
  wrapped = degrees.floor_mod(360.0)
  if not (0.0 <= wrapped < 360.0) { panic("a finite angle's remainder is less than a turn") }
  without_negative_zero(wrapped)
}

// With one zero, measures that are equal also print alike and give the same answers.
fn without_negative_zero(number: F64) -> F64 {
  if number == 0.0 { 0.0 } else { number }
}
