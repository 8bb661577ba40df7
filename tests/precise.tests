// The plane through two places, worked out to about 50 digits. In floats, the textbook formula
// loses all of its digits when the places are nearly the same or nearly opposite.

import big { Integer }
import sphere { Position }
import vectors { Vec3, vec3 }

// Each Integer here stands for itself over 2 to this power.
const fraction_bits = 192

const one = Integer.from_int(1).shl(fraction_bits)
const radians_per_degree = pi_over_180()

// The unit vector that the shortest route turns around, counterclockwise. It's zero if the ends are
// the same place.
pub fn axis(from: Position, to: Position) -> Vec3<F64> {
  (a, b) = (vector(from), vector(to))
  vec3(
    to_float(times(a.y, b.z).sub(times(a.z, b.y))),
    to_float(times(a.z, b.x).sub(times(a.x, b.z))),
    to_float(times(a.x, b.y).sub(times(a.y, b.x))),
  ).normalize_or_zero()
}

data Vector { x: Integer, y: Integer, z: Integer }

fn vector(place: Position) -> Vector {
  (sin_latitude, cos_latitude) = sin_cos(place.latitude.degrees)
  (sin_longitude, cos_longitude) = sin_cos(place.longitude.degrees)
  Vector {
    x: times(cos_latitude, cos_longitude),
    y: times(cos_latitude, sin_longitude),
    z: sin_latitude,
  }
}

// Adds up the two Taylor series, which take turns at the terms angle^n / n!.
fn sin_cos(degrees: F64) -> (Integer, Integer) {
  angle = times(from_float(degrees), radians_per_degree)
  var sine = Integer.from_int(0), cosine = Integer.from_int(0), term = copy one, power = 0
  while not term.is_zero() {
    match power % 4 {
      0 => cosine = cosine.add(term)
      1 => sine = sine.add(term)
      2 => cosine = cosine.sub(term)
      else => sine = sine.sub(term)
    }

    power += 1
    term = over(times(term, angle), Integer.from_int(power))
  }

  (sine, cosine)
}

fn pi_over_180() -> Integer {
  digits = "3141592653589793238462643383279502884197169399375105820974944"
  scaled_pi = Integer.parse_decimal(digits) else panic("they're digits")
  over(scaled_pi.mul(one), Integer.from_int(10).pow(digits.size - 1).mul_int(180))
}

fn times(a: Integer, b: Integer) -> Integer { a.mul(b).shr(fraction_bits) }

fn over(number: Integer, divisor: Integer) -> Integer {
  number.div_rem_truncated(divisor)?.quotient else panic("no divisor is zero")
}

fn from_float(number: F64) -> Integer {
  Integer.from_float(number.ldexp(fraction_bits).round()) else panic("a coordinate is finite")
}

fn to_float(number: Integer) -> F64 {
  number.divide_to_float(one) else panic("no number here is large")
}

test "the series are right far past a float's last digit" {
  half = one.shr(1)
  expect to_float(sin_cos(30.0).0.sub(half)).abs() <= 1e-50
  expect to_float(sin_cos(-120.0).1.add(half)).abs() <= 1e-50
}
