import random
import sphere { Leg, Position }
import vectors { vec3 }
import ./model { unit_sphere }
import ./places
import ./model_leg { ModelLeg }

const rounding_degrees = model.rounding.to_degrees()

fn reach(leg: any Leg) -> (F64, F64) {
  (leg.lowest_latitude().degrees, leg.highest_latitude().degrees)
}

// Halfway between these ends, the latitude's tangent is 1 / cos(45°).
test "a great-circle leg bows toward the nearer pole" {
  peak = 2.0.sqrt().atan().to_degrees()
  northern = reach(unit_sphere().great_circle(Position(45.0, 0.0), Position(45.0, 90.0)))
  southern = reach(unit_sphere().great_circle(Position(-45.0, 0.0), Position(-45.0, -90.0)))
  expect northern.0 == 45.0 and northern.1.is_near(peak, rounding_degrees)
  expect southern.1 == -45.0 and southern.0.is_near(-peak, rounding_degrees)
}

test "the waypoint at the top of a leg's bow isn't above its highest latitude" {
  leg = unit_sphere().great_circle(Position(40.0, 0.0), Position(40.0, 70.0))
  expect leg.point_at(0.5).latitude.degrees <= leg.highest_latitude().degrees
}

test "poles, the equator and ends are reached exactly" {
  (from, to, expected) = each(
    (Position(10.0, 0.0), Position(20.0, 10.0), (10.0, 20.0)),
    (Position(60.0, 10.0), Position(70.0, -170.0), (60.0, 90.0)),
    (Position(10.0, 0.0), Position(-70.0, 180.0), (-90.0, 10.0)),
    (Position(90.0, 0.0), Position(-30.0, 170.0), (-30.0, 90.0)),
    (Position(-90.0, 0.0), Position(30.0, 170.0), (-90.0, 30.0)),
    (Position(0.0, 0.0), Position(0.0, 170.0), (0.0, 0.0)),
    (Position(12.3, 4.0), Position(12.3, 4.0), (12.3, 12.3)),
    (Position(-90.0, 0.0), Position(-90.0, 0.0), (-90.0, -90.0)),
  )

  expect reach(unit_sphere().great_circle(from, to)) == expected
  expect reach(unit_sphere().great_circle(to, from)) == expected
}

test "a rhumb leg gets no farther than its ends" {
  expect reach(unit_sphere().rhumb(Position(46.0, 0.0), Position(45.0, 170.0))) == (45.0, 46.0)
}

fn expect_reach_of_search(leg: any Leg) {
  lowest = model.least(fraction => leg.point_at(fraction).latitude.degrees)
  highest = -model.least(fraction => -leg.point_at(fraction).latitude.degrees)
  expect leg.lowest_latitude().degrees.is_near(lowest, rounding_degrees)
  expect leg.highest_latitude().degrees.is_near(highest, rounding_degrees)
}

test "a search along the leg finds the same highest and lowest latitudes" (seed: u32) {
  var rng = random.new(seed)
  for _ in 0..10 {
    (from, to) = places.any_pair(edit rng)
    expect_reach_of_search(unit_sphere().great_circle(from, to) catch _ { continue })
    expect_reach_of_search(unit_sphere().rhumb(from, to) catch _ { continue })
  }
}

// The search relies on the leg's own points, and this doesn't.
test "a great-circle leg gets as near to each pole as its true route does" (seed: u32) {
  var rng = random.new(seed)
  for _ in 0..10 {
    (from, to) = places.leg_ends(edit rng)
    (lowest, highest) =
      reach(unit_sphere().great_circle(from, to) catch :opposite_ends { continue })
    truth = ModelLeg(from, to)
    expect highest.is_near(
      90.0 - truth.angle_to(vec3(0.0, 0.0, 1.0)).to_degrees(),
      rounding_degrees,
    )
    expect lowest.is_near(
      truth.angle_to(vec3(0.0, 0.0, -1.0)).to_degrees() - 90.0,
      rounding_degrees,
    )
  }
}
