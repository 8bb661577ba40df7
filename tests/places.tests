// Random places that lean toward where formulas break: the poles, the equator, the 180th meridian,
// and pairs that are nearly the same or nearly opposite.

import random { Rng }
import sphere { Position }
import ./model

pub fn any_place(edit rng: Rng) -> Position {
  on_grid = Position(45.0 * F64(rng.below(5) - 2), 45.0 * F64(rng.below(8)))
  match rng.below(4) {
    0 => on_grid
    1 => near(edit rng, on_grid)
    else => ordinary_place(edit rng)
  }
}

pub fn ordinary_place(edit rng: Rng) -> Position {
  Position(170.0 * rng.float() - 85.0, 360.0 * rng.float() - 180.0)
}

// A place that's often in some special relation to `other`.
pub fn related_place(edit rng: Rng, other: Position) -> Position {
  fresh = any_place(edit rng)
  related = match rng.below(10) {
    0 => other
    1 => model.opposite(other)
    2 => Position(other.latitude.degrees, fresh.longitude.degrees)
    3 => Position(fresh.latitude.degrees, other.longitude.degrees)
    4 => Position(fresh.latitude.degrees, other.longitude.degrees + 180.0)
    else => return fresh
  }

  if rng.chance(0.3) { related } else { near(edit rng, related) }
}

pub fn any_pair(edit rng: Rng) -> (Position, Position) {
  first = any_place(edit rng)
  (first, related_place(edit rng, first))
}

// As `any_pair`, but about half of these are within a degree of opposite.
pub fn leg_ends(edit rng: Rng) -> (Position, Position) {
  if rng.chance(0.5) { return any_pair(edit rng) }
  first = any_place(edit rng)
  (first, near(edit rng, model.opposite(first)))
}

// Two places around the same pole, from a degree away down to a float's last digit.
pub fn polar_pair(edit rng: Rng) -> (Position, Position) {
  (pole, reach) = (if rng.chance(0.5) { 90.0 } else { -90.0 }, 10.0.powi(-rng.below(14)))
  (around_pole(edit rng, pole, reach), around_pole(edit rng, pole, reach))
}

fn around_pole(edit rng: Rng, pole: F64, reach: F64) -> Position {
  Position(pole - pole.sign() * reach * rng.float(), 360.0 * rng.float())
}

pub fn near(edit rng: Rng, place: Position) -> Position {
  latitude = place.latitude.degrees + nudge(edit rng)
  Position(latitude.clamp(-90.0, 90.0), place.longitude.degrees + nudge(edit rng))
}

// Up to a degree either way, with every order of magnitude down to a float's last digit.
fn nudge(edit rng: Rng) -> F64 { (2.0 * rng.float() - 1.0) * 10.0.powi(-rng.below(16)) }

// Every combination of coordinates at the limits of what a float can hold.
pub fn extreme_places() -> List<Position> {
  latitudes = [-90.0, -89.99999999999999, -5e-324, 0.0, 1e-160, 1e-99, 89.99999999999999, 90.0]
  longitudes = [-179.99999999999997, -5e-324, 0.0, 1e-160, 90.0, 180.0]
  latitudes.flat_map(latitude => longitudes.map(longitude => Position(latitude, longitude)))
}
