import math { pi }
import random { Rng }
import sphere { Leg, Nearest, Position }
import ./model { rounding, unit_sphere }
import ./places
import ./model_leg { ModelLeg }

fn any_nearest(leg: any Leg, bystander: Position) -> Nearest {
  leg.nearest_point(bystander) catch :equally_near(first) { first }
}

// Along the equator, both kinds of leg take the same route.
fn nearest_on_equator(bystander: Position) -> Nearest {
  (from, to) = (Position(0.0, 10.0), Position(0.0, 50.0))
  if each(true, false) {
    unit_sphere().great_circle(from, to).nearest_point(bystander)
  } else {
    unit_sphere().rhumb(from, to).nearest_point(bystander)
  }
}

test "the nearest point is abreast of the bystander" {
  nearest = nearest_on_equator(Position(30.0, 20.0))
  expect model.angle(nearest.position, Position(0.0, 20.0)) <= rounding
  expect nearest.fraction.is_near(0.25, rounding)
  expect nearest.distance.meters.is_near(pi / 6.0, rounding)
}

test "the nearest point is an end if the leg stops short" {
  expect nearest_on_equator(Position(5.0, each(10.0, 0.0, -149.0))).position == Position(0.0, 10.0)
  expect nearest_on_equator(Position(5.0, each(60.0, -151.0))).position == Position(0.0, 50.0)
}

test "a point just inside an end isn't mistaken for the end" {
  longitude = each(10.00000001, 49.99999999)
  nearest = nearest_on_equator(Position(30.0, longitude))
  expect model.angle(nearest.position, Position(0.0, longitude)) <= rounding
}

// This leg is 8 cm long on Earth, so its ends are as near as each other to the last digit.
test "a short leg's end is nearest to a distant bystander who's abreast of it" {
  end = Position(0.0, 7e-7)
  leg = unit_sphere().great_circle(Position(0.0, 0.0), end)
  expect leg.nearest_point(Position(46.0, 7e-7)).position == end
}

// The bystander is 90 degrees of longitude away, at the edge of the half where a dip can be.
test "a short rhumb leg's end beside a pole is nearest to a bystander who's abreast of it" {
  end = Position(89.99999999999999, 127.84553094848776)
  leg = unit_sphere().rhumb(Position(89.99999911021868, 127.84553094848775), end)
  nearest = leg.nearest_point(Position(27.488080667808337, 37.845530948487784))
  expect model.angle(nearest.position, end) <= rounding
}

// On the great-circle leg to 80°S 120°E, rounding puts the dip just past the end.
test "a leg's end is its own nearest point, whichever way rounding goes" {
  for latitude in -80..=80 by 10 {
    for longitude in 10..=170 by 10 {
      (from, to) = (Position(10.0, 0.0), Position(F64(latitude), F64(longitude)))
      expect_own_nearest(unit_sphere().great_circle(from, to), 1.0)
      expect_own_nearest(unit_sphere().rhumb(from, to), 1.0)
    }
  }
}

test "a tie between the ends, or among all points, is reported with the first" {
  bystander = each(Position(20.0, -150.0), Position(90.0, 0.0), Position(-90.0, 0.0))
  expect nearest_on_equator(bystander) fails :equally_near(first) and first.fraction == 0.0
}

test "a leg that circles the bystander is a tie, despite rounding" {
  parallel = unit_sphere().rhumb(Position(70.0, 0.0), Position(70.0, 100.0))
  expect parallel.nearest_point(Position(90.0, 0.0)) fails :equally_near(_)
  for tenths in 0..900 {
    (from, to) = (Position(-20.0, F64(tenths) / 10.0), Position(50.0, F64(tenths) / 10.0))
    bystander = Position(0.0, F64(tenths + 900) / 10.0)
    expect unit_sphere().great_circle(from, to).nearest_point(bystander) fails :equally_near(_)
    expect unit_sphere().rhumb(from, to).nearest_point(bystander) fails :equally_near(_)
  }
}

// Within the tolerance, these legs get nearer all the way, or farther all the way.
test "a leg that all but circles the bystander is a tie too, from its start" {
  (from, to) = (Position(20.0, 0.0), Position(50.0, 0.0))
  bystander = Position(0.0, 90.0 + each(-5e-13, 5e-13))
  expect unit_sphere().great_circle(from, to).nearest_point(bystander) fails :equally_near(first)
    and first.position == from
  expect unit_sphere().rhumb(from, to).nearest_point(bystander) fails :equally_near(first)
    and first.position == from
}

// The search for a dip stops halfway along this leg, which is as near as its end to the tolerance.
test "a rhumb leg that's still closing in as it leaves the bystander's half has no dip there" {
  leg = unit_sphere().rhumb(Position(-1e-11, -1e-11), Position(1e-11, 1e-11))
  expect leg.nearest_point(Position(46.0, -90.0)).position == leg.to()
}

test "a leg that goes nowhere has one nearest point" {
  place = each(Position(90.0, 0.0), Position(1.0, 2.0))
  expect unit_sphere().great_circle(place, place).nearest_point(Position(0.0, 0.0)).position
    == place
  expect unit_sphere().rhumb(place, place).nearest_point(Position(0.0, 0.0)).position == place
}

fn expect_nothing_nearer(edit rng: Rng, leg: any Leg) {
  bystander = places.related_place(edit rng, leg.point_at(F64(rng.below(9)) / 8.0))
  nearest = any_nearest(leg, bystander)
  searched = model.least(fraction => model.angle(leg.point_at(fraction), bystander))
  expect nearest.position == leg.point_at(nearest.fraction)
  expect nearest.distance.meters.is_near(model.angle(nearest.position, bystander), rounding)
  expect nearest.distance.meters <= searched + model.tolerance + rounding
}

test "a search along the leg finds nothing nearer" (seed: u32) {
  var rng = random.new(seed)
  for _ in 0..20 {
    (from, to) = places.any_pair(edit rng)
    expect_nothing_nearer(edit rng, unit_sphere().great_circle(from, to) catch _ { continue })
    expect_nothing_nearer(edit rng, unit_sphere().rhumb(from, to) catch _ { continue })
  }
}

// Distance barely changes around the nearest point, so a search can't say where it is. These tests
// start from a point of the leg, and step straight out to the side to place the bystander.
fn expect_nearest_at(leg: any Leg, bystander: Position, foot: Position) {
  // A leg that's only a few times the tolerance may be a tie.
  if leg.length().meters <= 5.0 * model.tolerance { return }
  expect model.angle(leg.nearest_point(bystander).position, foot) <= 2.0 * rounding
}

fn end_or_middle(edit rng: Rng) -> F64 { (3.0 * rng.float() - 1.0).clamp(0.0, 1.0) }

test "the nearest point is where the bystander is abreast, on a leg of any length" (seed: u32) {
  var rng = random.new(seed)
  for _ in 0..20 {
    (from, to) = places.any_pair(edit rng)
    (fraction, aside) = (end_or_middle(edit rng), 2.0 * rng.float() - 1.0)

    shortest = unit_sphere().great_circle(from, to) catch :opposite_ends { continue }
    truth = ModelLeg(from, to)
    abreast = truth.point_at(fraction).scale(aside.cos()) + truth.axis.scale(aside.sin())
    expect_nearest_at(shortest, model.position(abreast), shortest.point_at(fraction))

    // A rhumb leg curls around a pole, so its bystander has to be nearer to it than that pole is.
    steady = unit_sphere().rhumb(from, to) catch :east_or_west { continue }
    bearing = steady.bearing() catch :same_place { continue }
    from_pole = 90.0 - max(from.latitude.degrees.abs(), to.latitude.degrees.abs())
    foot = steady.point_at(fraction)
    beside = model.travel(foot, bearing.degrees + 90.0, aside * from_pole.to_radians() / 2.0)
    expect_nearest_at(steady, model.position(beside), foot)
  }
}

// Here a bystander can be exactly abreast of an end, so the last digit decides which side it's on.
test "the nearest point of a leg along the equator has the bystander's longitude" (seed: u32) {
  var rng = random.new(seed)
  for _ in 0..500 {
    from = Position(0.0, 0.0)
    to = Position(0.0, (2.0 * rng.float() - 1.0) * 10.0.powi(2 - rng.below(14)))
    foot = Position(0.0, end_or_middle(edit rng) * to.longitude.degrees)
    bystander = Position(120.0 * rng.float() - 60.0, foot.longitude.degrees)
    expect_nearest_at(unit_sphere().great_circle(from, to), bystander, foot)
    expect_nearest_at(unit_sphere().rhumb(from, to), bystander, foot)
  }
}

fn expect_own_nearest(leg: any Leg, fraction: F64) {
  point = leg.point_at(fraction)
  expect model.angle(leg.nearest_point(point).position, point) <= model.tolerance + rounding
}

test "a point of the leg is its own nearest point, and never a tie" (seed: u32) {
  var rng = random.new(seed)
  for _ in 0..50 {
    (from, to) = places.any_pair(edit rng)
    fraction = F64(rng.below(8)) / 7.0
    expect_own_nearest(unit_sphere().great_circle(from, to) catch _ { continue }, fraction)
    expect_own_nearest(unit_sphere().rhumb(from, to) catch _ { continue }, fraction)
  }
}
