// Places on a sphere of any size.

import ./degrees { tolerance }
import ./measures { Latitude, Longitude, OutOfRange }

// Each place has just one Position, so a pole's longitude is always 0.
pub type Position { pub readonly latitude: Latitude, pub readonly longitude: Longitude }
  claim if @latitude.degrees.abs() == 90.0 { @longitude.degrees == 0.0 }

Position is Equal

Position is Shown {
  fn text(self) -> Text { "{@latitude} {@longitude}" }
}

// Takes degrees north and degrees east.
pub fn Position.new(latitude: F64, longitude: F64) -> Position fails OutOfRange {
  claim succeeds == (-90.0 <= latitude <= 90.0 and longitude.is_finite())
  claim if succeeds { result.latitude.degrees == latitude }
  claim if succeeds and -90.0 < latitude < 90.0 and -180.0 < longitude <= 180.0 {
    result.longitude.degrees == longitude
  }

  parallel = Latitude(latitude)
  meridian = Longitude(longitude)
  Position {
    latitude: parallel,
    longitude: if latitude.abs() == 90.0 { Longitude(0.0) } else { meridian },
  }
}

// For coordinates that this package worked out, which only a bug could put out of range.
internal fn Position.computed(latitude: F64, longitude: F64) -> Position {
  Position(latitude, longitude) catch _ { panic("a computed position is in range") }
}

pub fn Position.is_pole(self) -> Bool { @latitude.degrees.abs() == 90.0 }

// How many degrees of longitude `other` lies to the east, the short way around.
internal fn Position.longitude_gap(self, other: Position) -> F64 {
  (from, to) = (@longitude.degrees, other.longitude.degrees)

  // Measuring each side from the 180th meridian keeps a small gap across it exact.
  if to - from > 180.0 { return (to - 180.0) - (from + 180.0) }
  if to - from < -180.0 { return (to + 180.0) - (from - 180.0) }
  to - from
}

// How many degrees of longitude `other` lies to the east of the meridian that's opposite this one.
internal fn Position.longitude_gap_from_opposite(self, other: Position) -> F64 {
  (from, to) = (@longitude.degrees, other.longitude.degrees)

  // If the gap is small, the larger longitude is about 90 or more, so turning that one is exact.
  if to.abs() >= from.abs() { return (to - 180.0.copysign(to)) - from }
  to - (from - 180.0.copysign(from))
}

// Whether two places are at the ends of a line through the sphere's center.
pub fn Position.is_opposite(self, other: Position) -> Bool {
  (@latitude.degrees + other.latitude.degrees).abs() <= tolerance
    and (@is_pole() or other.is_pole() or @is_on_opposite_meridian(other))
}

internal fn Position.is_on_opposite_meridian(self, other: Position) -> Bool {
  (@longitude.degrees - other.longitude.degrees).abs().is_near(180.0, tolerance)
}
