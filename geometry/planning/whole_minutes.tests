import random
import ../nearest
import ./courses { course_between, rhumb_between }

fn fits(course: GreatCircleLeg, leg: RhumbLeg, leeway: F64) -> Bool {
  WholeMinutePlanner { course, leeway }.fits(leg)
}

// The search seldom picks a leg that passes behind an end of its course, so this tries such a leg
// on the check itself.
fn expect_measured_past_ends(ends: [(F64, F64)]) {
  [from, to, first, second] = ends.map(((north, east)) => Position(north, east))
    else panic("a course's ends, and then a leg's")
  (course, leg) = (course_between(from, to), rhumb_between(first, second))
  for turn in [first, second] {
    abreast = course.nearest_point(turn)
    expect 0.0 < abreast.fraction < 1.0 and abreast.distance.meters.to_degrees() < 1.0 / 60.0
  }

  arcs = leg.divide(1000).map(point => nearest.choose(course, point).arc)
  farthest = arcs.max() else panic("a leg has points")
  expect stray_sideways(course, leg) < 0.99 * farthest
  expect not fits(course, leg, 0.9999 * farthest)
  expect fits(course, leg, 1.0001 * farthest)
}

test "a leg that curls around a pole can be farthest from its course behind an end" {
  expect_measured_past_ends([(89.991, 60.0), (89.994, 2.0), (89.993, -162.0), (89.982, 11.0)])
}

test "a leg that goes around the far side of the sphere is farthest from its course there" {
  expect_measured_past_ends([(0.0, 0.0), (0.001, 179.999), (0.005, -0.004), (0.004, 180.001)])
}

// Every place at whole minutes that's abreast of a course and near enough, in order. The course has
// to be within 60 degrees of the equator, and the leeway under half a minute.
fn every_turn(course: GreatCircleLeg, leeway: F64) -> List<Position> {
  var places = Set<(Int, Int)>()
  for point in course.divide(1 + in_minutes(2.0 * course.arc())) {
    (north, east) = (in_minutes(point.latitude.degrees), in_minutes(point.longitude.degrees))
    for up in -1..=1 {
      for across in -2..=2 { places.add((north + up, east + across)) }
    }
  }

  marks = places.keys().filter_map(((north, east)) => {
    position = Position(F64(north) / 60.0, F64(east) / 60.0)
    closest = nearest.choose(course, position)
    is_near = closest.arc <= leeway and 0.0 < closest.fraction < 1.0
    if is_near { Mark { fraction: closest.fraction, position } } else { none }
  })

  marks.sorted_by(mark => mark.fraction).map(mark => mark.position)
}

fn in_minutes(degrees: F64) -> Int { (degrees * 60.0).round().to_int() else panic("an angle") }

// Whether any of those turns make a plan, by trying a leg between every two of them.
fn has_a_plan(course: GreatCircleLeg, leeway: F64) -> Bool {
  var reached: List<Position> = [course.from()]
  for turn in every_turn(course, leeway) + [course.to()] {
    is_reached = reached.reversed().any(from => { fits(course, rhumb_between(from, turn), leeway) })

    if is_reached { reached.push(turn) }
  }

  reached.has(course.to())
}

test "a plan in whole minutes is refused just when trying every turn finds none" (seed: u32) {
  var rng = random.new(seed)
  north = if rng.chance(0.3) { -2.0 * rng.float() } else { 110.0 * rng.float() - 55.0 }
  from = Position(north, rng.float())
  to = Position(north + 4.0 * rng.float().powi(3), 1.0 + 3.0 * rng.float())
  course = course_between(from, to)

  // One leg is never enough, and most of these limits are close to the tightest that has a plan.
  whole = stray_sideways(course, rhumb_between(from, to))
  limit = min(whole, 0.4 / 60.0) * (0.1 + 0.89 * rng.float())
  if legs_along(course, limit) is none {
    expect not has_a_plan(course, Margins(limit).marks)
  } else {
    expect has_a_plan(course, Margins(limit).leeway)
  }
}
