import random { Rng }
import ../nearest
import ../view { View }
import ./courses { course_between, rhumb_between }

// Its angle from a pole, a meridian or the equator may be as small as a corridor's width.
fn any_course(edit rng: Rng) -> GreatCircleLeg {
  (north, south) = (90.0 - small(edit rng, 90.0), small(edit rng, 90.0) - 90.0)
  (from, to) = match rng.below(4) {
    0 => ((north, 0.0), (south, 360.0 * rng.float()))
    1 => ((north, 0.0), (180.0 * rng.float() - 90.0, small(edit rng, 90.0)))
    2 => ((north, 0.0), (180.0 * rng.float() - 90.0, 179.9999 - small(edit rng, 90.0)))
    else => ((90.0 - north, 0.0), (-90.0 - south, 179.0 * rng.float()))
  }

  (up, across, east) = (any_sign(edit rng), any_sign(edit rng), 360.0 * rng.float())
  ends = [from, to].map(end => Position(up * end.0, east + across * end.1))
  first = rng.below(2)
  course_between(ends[first], ends[1 - first])
}

fn small(edit rng: Rng, most: F64) -> F64 { most * 10.0.pow(-6.0 * rng.float()) }

fn any_sign(edit rng: Rng) -> F64 {
  if rng.chance(0.5) { 1.0 } else { -1.0 }
}

// The place that's `offset` degrees to the left of a point of a course.
fn beside(course: GreatCircleLeg, fraction: F64, offset: F64) -> Position {
  forward = View.of(course.to(), observer: course.from()).level.normalize_or_zero()
  (sine, cosine) = sin_cos(fraction * course.arc())
  (aside, ahead) = sin_cos(offset)
  level = forward.scale(ahead * sine) + vec2(-forward.y, forward.x).scale(aside)
  View { level, up: ahead * cosine }.target(observer: course.from())
}

// How far the rhumb leg between two marks gets from the course's circle.
fn stray(course: GreatCircleLeg, from: Mark, to: Mark) -> F64 {
  leg = rhumb_between(from.position, to.position)
  (left, right) = course.ends_of_axis()
  90.0 - min(nearest.choose(leg, left).arc, nearest.choose(leg, right).arc)
}

fn sees(course: GreatCircleLeg, width: F64, from: Mark, to: Mark) -> Bool {
  corridor = Corridor(course, width)
  corridor.sight_from(corridor.point_of(from)).has(corridor.point_of(to))
}

fn expect_seen_if_it_fits(course: GreatCircleLeg, from: Mark, to: Mark) {
  width = stray(course, from, to)
  expect sees(course, 1.0001 * width + 1e-12, from, to)

  // A corridor has to hold the marks, and is never narrower than the least limit.
  offset = max(nearest.choose(course, from.position).arc, nearest.choose(course, to.position).arc)
  if 0.9999 * width > max(offset, 5e-6) { expect not sees(course, 0.9999 * width, from, to) }
}

fn expect_sight(course: GreatCircleLeg, from: Mark, to: Mark) {
  gap = from.position.longitude_gap(to.position)
  if gap * course.from().longitude_gap(course.to()).sign() < -90.0 {
    // The leg goes around the other side of a pole.
    expect not sees(course, 90.0, from, to)
  } else {
    expect_seen_if_it_fits(course, from, to)
  }
}

test "one mark sees another just when the rhumb leg between them is in the strip" (seed: u32) {
  var rng = random.new(seed)
  for _ in 0..50 {
    course = any_course(edit rng)
    clear_of_poles =
      90.0 - max(course.highest_latitude().degrees, -course.lowest_latitude().degrees)
    reach = min(small(edit rng, 1.0 / 60.0), clear_of_poles / 2.0)
    first = if rng.chance(0.3) { 0.0 } else { rng.float() }
    last = if rng.chance(0.3) { 1.0 } else { first + (1.0 - first) * rng.float() }
    [from, to] = [first, last].map(fraction => {
      Mark { fraction, position: beside(course, fraction, reach * (2.0 * rng.float() - 1.0)) }
    }) else panic("two marks")

    expect_sight(course, from, to)
  }
}

test "a patch is only hidden if each of its points is" (seed: u32) {
  var rng = random.new(seed)
  for _ in 0..50 {
    (course, width) = (any_course(edit rng), small(edit rng, 1.0))
    (corridor, middle, spread) = (Corridor(course, width), rng.float(), small(edit rng, 1.0))
    points = List.filled_by(5, _ => {
      fraction = middle + spread * (rng.float() - middle)
      position = beside(course, fraction, width * (2.0 * rng.float() - 1.0))
      corridor.point_of(Mark { fraction, position })
    })

    sight = corridor.sight_from(corridor.point_of(Mark { fraction: 0.0, position: course.from() }))
    if sight.hides_all(Patch.around(points)) { expect not points.any(point => sight.has(point)) }
  }
}

test "a wall that doubles back hides nothing beyond the pole" {
  course = course_between(Position(29.5, 28.2), Position(0.0, -160.2))
  from = Mark { fraction: 0.24, position: course.point(0.24) }
  expect_sight(course, from, Mark { fraction: 1.0, position: course.to() })
}

test "no mark sees another around the other side of a pole" {
  course = course_between(Position(-45.0, 0.0), Position(54.0, 179.9997))
  from = Mark { fraction: 0.0, position: course.from() }
  expect_sight(course, from, Mark { fraction: 1.0, position: Position(54.0, -179.9999) })
}

test "a pole in the strip sees along meridians, and is seen along them" {
  side = each(1.0, -1.0)
  (from, to) = (Position(side * -40.0, 10.0), Position(side * 45.0, each(-170.001, -169.999)))
  course = course_between(from, to)
  pole = Position(side * 90.0, 0.0)
  turn = Mark { fraction: nearest.choose(course, pole).fraction, position: pole }
  expect_seen_if_it_fits(course, Mark { fraction: 0.0, position: from }, turn)
  expect_seen_if_it_fits(course, turn, Mark { fraction: 1.0, position: to })
}

test "a strip that covers the sphere hides nothing" {
  (from, to) = (Position(80.0, 0.0), Position(-70.0, 170.0))
  (start, end) = (Mark { fraction: 0.0, position: from }, Mark { fraction: 1.0, position: to })
  course = course_between(from, to)
  expect sees(course, each(90.0, 1e300, F64.infinity()), start, end)
}
