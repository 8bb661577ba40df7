// Both sides of README.md's rule that anything within 1e-12 degrees counts as exact.

import random
import sphere { Leg, Position }
import ./model { rounding, unit_sphere }
import ./places

const inside = 0.9e-12
const outside = 1.1e-12

const origin = Position(0.0, 0.0)

test "ends count as opposite only within the tolerance" {
  (north, east) = each((1.0, 0.0), (-1.0, 0.0), (0.0, 1.0), (0.0, -1.0))
  expect origin.is_opposite(Position(north * inside, 180.0 + east * inside))
  expect not origin.is_opposite(Position(north * outside, 180.0 + east * outside))
}

test "ends count as the same only within the tolerance" {
  (north, east, bearing) = each((1.0, 0.0, 0.0), (0.0, -1.0, 270.0))
  same = Position(north * inside, east * inside)
  expect unit_sphere().great_circle(origin, same).initial_bearing() fails :same_place
  expect unit_sphere().great_circle(origin, same).final_bearing() fails :same_place
  expect unit_sphere().rhumb(origin, same).bearing() fails :same_place

  apart = Position(north * outside, east * outside)
  expect unit_sphere().great_circle(origin, apart).initial_bearing().degrees == bearing
  expect unit_sphere().great_circle(origin, apart).final_bearing().degrees == bearing
  expect unit_sphere().rhumb(origin, apart).bearing().degrees == bearing
}

test "legs touch only within the tolerance" {
  equator = unit_sphere().great_circle(origin, Position(0.0, 40.0))
  (touching, short, far) = (Position(inside, 20.0), Position(outside, 20.0), Position(30.0, 20.0))
  expect equator.crossing(unit_sphere().great_circle(touching, far)) == touching
  expect equator.crossing(unit_sphere().great_circle(short, far)) is none
}

// Moving the bystander west takes it as far from one end as it brings it toward the other.
fn expect_tie_only_within_tolerance(leg: any Leg) {
  expect leg.nearest_point(Position(0.0, 180.0 - inside / 2.0)) fails :equally_near(first)
    and first.position == leg.from()
  expect leg.nearest_point(Position(0.0, 180.0 - outside / 2.0)).position == leg.to()
}

test "ends are equally near only within the tolerance" {
  (from, to) = (Position(0.0, -80.0), Position(0.0, 80.0))
  expect_tie_only_within_tolerance(unit_sphere().great_circle(from, to))
  expect_tie_only_within_tolerance(unit_sphere().rhumb(from, to))
}

test "the ends of any leg tie for a bystander who's opposite its middle" (seed: u32) {
  var rng = random.new(seed)
  for _ in 0..20 {
    (from, to) = (places.any_place(edit rng), places.ordinary_place(edit rng))
    leg = unit_sphere().great_circle(from, to)
    expect leg.nearest_point(model.opposite(leg.point_at(0.5))) fails :equally_near(first)
      and first.position == from
  }
}

// All of such a leg is as near as a float can tell, but only its middle is abreast.
test "a very short leg that passes a bystander isn't a tie" {
  half = each(1e-7, 1e-9, 1e-11)
  (from, to, bystander) = (Position(0.0, -half), Position(0.0, half), Position(30.0, 0.0))
  on_shortest = unit_sphere().great_circle(from, to).nearest_point(bystander)
  on_steady = unit_sphere().rhumb(from, to).nearest_point(bystander)
  expect model.angle(on_shortest.position, origin) <= rounding
  expect model.angle(on_steady.position, origin) <= rounding
}

test "nearly opposite legs that touch at both ends have no single crossing" {
  pole = Position(90.0, 0.0)
  first = unit_sphere().great_circle(pole, Position(-89.999999999, 0.0))
  expect first.crossing(
    unit_sphere().great_circle(pole, Position(-89.999999999, 0.01))
  ) fails :overlap
  expect first.crossing(unit_sphere().great_circle(pole, Position(-89.999999999, 1.0))) == pole
}
