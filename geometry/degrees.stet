// Trigonometry in degrees. Unlike radians, degrees can hold a right angle exactly, so poles,
// meridians and the equator get exact answers.

// Angles that are this close, in degrees, count as the same. It's several times the rounding error
// of this package's formulas, and about a ten-thousandth of a millimeter on Earth.
pub const tolerance = 1e-12

pub fn sin_cos(degrees: F64) -> (F64, F64) {
  // Taking out whole right angles is exact, and has to come before the conversion, which isn't.
  right_angles = (degrees / 90.0).round()
  rest = (degrees - 90.0 * right_angles).to_radians()
  (sine, cosine) = (rest.sin(), rest.cos())
  quadrant = right_angles.to_int() else panic("an angle is within a few turns of zero")
  match quadrant.floor_mod(4) {
    0 => (sine, cosine)
    1 => (cosine, -sine)
    2 => (-sine, -cosine)
    else => (-cosine, sine)
  }
}

pub fn sin(degrees: F64) -> F64 { sin_cos(degrees).0 }
pub fn cos(degrees: F64) -> F64 { sin_cos(degrees).1 }
pub fn atan2(y: F64, x: F64) -> F64 { y.atan2(x).to_degrees() }

// A number that no angle has as its cosine gives the angle that comes closest.
pub fn acos(cosine: F64) -> F64 {
  if cosine >= 1.0 { 0.0 } else if cosine > -1.0 { cosine.acos().to_degrees() } else { 180.0 }
}
