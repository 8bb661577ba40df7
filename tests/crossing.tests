import random
import sphere { GreatCircleLeg, Leg, Position, Sphere }
import ./model { rounding, unit_sphere }
import ./places
import ./model_leg { ModelLeg }

fn leg(from: (F64, F64), to: (F64, F64)) -> GreatCircleLeg {
  unit_sphere().great_circle(Position(from.0, from.1), Position(to.0, to.1))
}

fn either_way(given: GreatCircleLeg) -> GreatCircleLeg {
  each(given, unit_sphere().great_circle(given.to(), given.from()))
}

// Neither the order of the legs nor their directions should matter, so this tries them all.
fn crossing(a: GreatCircleLeg, b: GreatCircleLeg) -> Position? {
  (first, second) = each((a, b), (b, a))
  either_way(first).crossing(either_way(second))
}

test "legs cross on the equator, on the 180th meridian and at a pole" {
  (a, b, expected) = each(
    (leg((0.0, 0.0), (0.0, 40.0)), leg((-10.0, 10.0), (10.0, 20.0)), Position(0.0, 15.0)),
    (leg((-9.0, 170.0), (9.0, -170.0)), leg((9.0, 170.0), (-9.0, -170.0)), Position(0.0, 180.0)),
    (leg((60.0, 0.0), (70.0, 180.0)), leg((80.0, 77.0), (-10.0, -103.0)), Position(90.0, 0.0)),
    (leg((0.0, 0.0), (0.0, 179.999999)), leg((-1e-9, 170.0), (1e-9, 170.0)), Position(0.0, 170.0)),
  )

  expect crossing(a, b) is some(point) and model.angle(point, expected) <= rounding
}

test "legs from different spheres can cross" {
  on_earth = Sphere.earth().great_circle(Position(0.0, 0.0), Position(0.0, 40.0))
  on_unit_sphere = leg((-10.0, 10.0), (10.0, 20.0))
  (first, second) = each((on_earth, on_unit_sphere), (on_unit_sphere, on_earth))
  expect first.crossing(second) is some(point)
    and model.angle(point, Position(0.0, 15.0)) <= model.tolerance
}

test "legs that only touch meet exactly at the end that touches" {
  (other, end) = each(
    (leg((0.0, 12.3), (30.0, 50.0)), Position(0.0, 12.3)),
    (leg((0.0, 40.1), (30.0, 50.0)), Position(0.0, 40.1)),
    (leg((0.0, 40.1), (0.0, -150.0)), Position(0.0, 40.1)),
    (leg((0.0, 12.3), (0.0, 12.3)), Position(0.0, 12.3)),
  )

  expect crossing(leg((0.0, 0.0), (0.0, 40.1)), other) == end
}

test "legs that stop short, or are on opposite sides of the sphere, don't cross" {
  other = each(
    leg((1e-11, 20.0), (30.0, 20.0)),
    leg((-10.0, 40.00000000001), (10.0, 40.00000000001)),
    leg((-10.0, -160.0), (10.0, -160.0)),
    leg((0.0, 50.0), (0.0, -140.0)),
    leg((5.0, 20.0), (5.0, 20.0)),
  )

  expect crossing(leg((0.0, 0.0), (0.0, 40.0)), other) is none
}

test "legs that share a stretch have no single crossing" {
  other =
    each(leg((0.0, 0.0), (0.0, 40.0)), leg((0.0, 10.0), (0.0, 20.0)), leg((0.0, 39.9), (0.0, 90.0)))
  expect crossing(leg((0.0, 0.0), (0.0, 40.0)), other) fails :overlap
}

test "crossings agree with the line where two planes meet" (seed: u32) {
  var rng = random.new(seed)
  for _ in 0..50 {
    [a, b, c, d] = List.filled_by(4, _ => places.ordinary_place(edit rng)) else panic("four ends")
    found = unit_sphere().great_circle(a, b).crossing(unit_sphere().great_circle(c, d))
    if model.crossing(a, b, c, d) is some(expected) {
      // A shallow crossing magnifies rounding along the legs.
      expect found is some(point) and (model.vector(point) - expected).length() <= 1e-10
    } else {
      expect found is none
    }
  }
}

fn is_on(route: GreatCircleLeg, place: Position) -> Bool {
  model.least(fraction => model.angle(route.point_at(fraction), place))
    <= model.tolerance + rounding
}

// Checks the answer, in both orders, against the true routes between the legs' ends.
fn expect_crossing_of_model(a: GreatCircleLeg, b: GreatCircleLeg) {
  (first, second) = (ModelLeg(a.from(), a.to()), ModelLeg(b.from(), b.to()))
  for (one, other) in [(a, b), (b, a)] {
    found = one.crossing(other) catch :overlap {
      expect shared_span(first, second, model.tolerance + rounding)
        > 2.0 * model.tolerance - rounding
      continue
    }

    expect shared_span(first, second, model.tolerance - rounding)
      <= 4.0 * model.tolerance + rounding
    if found is some(point) {
      expect first.angle_to_both(second, model.vector(point)) <= model.tolerance + rounding
    } else {
      expect not first.meets(second)
    }
  }
}

// The greatest angle between two ends that are each within some angle of both routes.
fn shared_span(a: ModelLeg, b: ModelLeg, within: F64) -> F64 {
  ends = [a.from, a.to, b.from, b.to].filter(end => a.angle_to_both(b, model.vector(end)) <= within)
  ends.flat_map(end => ends.map(other => model.angle(end, other))).max() else 0.0
}

test "legs meet when their true routes do, however nearly opposite their ends" (seed: u32) {
  var rng = random.new(seed)
  for _ in 0..10 {
    (from, to) = places.leg_ends(edit rng)
    first = unit_sphere().great_circle(from, to) catch :opposite_ends { continue }
    start = places.related_place(edit rng, first.point_at(F64(rng.below(8)) / 7.0))
    end = match rng.below(3) {
      0 => places.near(edit rng, model.opposite(start))
      1 => places.related_place(edit rng, start)
      else => first.point_at(rng.float())
    }

    second = unit_sphere().great_circle(start, end) catch :opposite_ends { continue }
    expect_crossing_of_model(first, second)
  }
}

test "legs between extreme places meet when their true routes do" {
  other = each(
    leg((0.0, -10.0), (0.0, 100.0)),
    leg((90.0, 0.0), (-89.999999999, 90.0)),
    leg((-20.0, 100.0), (20.000000001, -80.000000001)),
  )

  for from in places.extreme_places() {
    for to in places.extreme_places() {
      extreme = unit_sphere().great_circle(from, to) catch :opposite_ends { continue }
      expect_crossing_of_model(extreme, other)
    }
  }
}

test "a leg that's drawn through a point of another meets it, on both legs" (seed: u32) {
  var rng = random.new(seed)
  for _ in 0..20 {
    (from, to) = places.any_pair(edit rng)
    first = unit_sphere().great_circle(from, to) catch _ { continue }
    shared = first.point_at(F64(rng.below(8)) / 7.0)

    // Every way from the start to its opposite is a great circle, so this one carries straight on.
    start = places.related_place(edit rng, if rng.chance(0.5) { from } else { shared })
    onward = unit_sphere().great_circle(shared, model.opposite(start)) catch _ { continue }
    end = onward.point_at(rng.float() / 2.0)

    second = unit_sphere().great_circle(start, end) catch :opposite_ends { continue }

    // Rounding the ends of a nearly opposite leg swings its middle, so that it may really miss.
    if model.angle(start, end) > 3.0 {
      expect_crossing_of_model(first, second)
      continue
    }

    found = first.crossing(second) catch :overlap {
      expect [from, to, start, end].count(point => is_on(first, point) and is_on(second, point))
        >= 2
      continue
    }

    expect found is some(point) and is_on(first, point) and is_on(second, point)
  }
}

test "pieces of one slanting leg overlap, touch or miss" (seed: u32) {
  var rng = random.new(seed)
  globe = unit_sphere()
  points =
    globe.great_circle(places.ordinary_place(edit rng), places.ordinary_place(edit rng)).divide(4)
  first_half = globe.great_circle(points[0], points[2])
  expect first_half.crossing(globe.great_circle(points[1], points[3])) fails :overlap
  expect first_half.crossing(globe.great_circle(points[2], points[4])) == points[2]
  expect first_half.crossing(globe.great_circle(points[3], points[4])) is none
}
