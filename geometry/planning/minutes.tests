import random
import ./courses { course_between }

test "a row along a parallel gives all but those that are behind the start or past the end" {
  north = each(-0.004, 0.004)
  course = course_between(Position(north, 0.01), Position(each(north, -north), 0.975))
  expect marks_beside(course, 0.005).map(mark => mark.position)
    == List.filled_by(58, at => Position(0.0, F64(at + 1) / 60.0))
}

test "a row that's out of reach gives none" {
  expect marks_beside(course_between(Position(0.004, 0.01), Position(0.004, 0.975)), 0.003)
    .is_empty()
}

test "marks come in the course's order, and wrap at the 180th meridian" {
  course = course_between(Position(10.04, -179.96), Position(9.96, 179.96))
  expect marks_beside(course, 0.001).map(mark => mark.position) == [
    Position(602.0 / 60.0, -10798.0 / 60.0),
    Position(601.0 / 60.0, -10799.0 / 60.0),
    Position(10.0, 180.0),
    Position(599.0 / 60.0, 10799.0 / 60.0),
    Position(598.0 / 60.0, 10798.0 / 60.0),
  ]
}

test "any short course has just the marks that trying every place finds" (seed: u32) {
  var rng = random.new(seed)
  (north, east) = (rng.below(10_000) - 5000, rng.below(21_600))
  from = Position((F64(north) + rng.float()) / 60.0, (F64(east) + rng.float()) / 60.0)
  to = Position((F64(north) + 20.0 * rng.float()) / 60.0, (F64(east) + 20.0 * rng.float()) / 60.0)
  (course, reach) = (course_between(from, to), rng.float() / 60.0)
  marks = marks_beside(course, reach)
  expect marks.map(mark => mark.fraction).is_sorted()

  for row in north - 2..north + 23 {
    places = List.filled_by(50, at => place_at(row, east - 15 + at)).filter(place => {
      nearest = course.nearest_point(place)
      0.0 < nearest.fraction < 1.0 and nearest.distance.meters <= reach.to_radians()
    })

    found =
      marks.map(mark => mark.position).filter(place => place.latitude.degrees == F64(row) / 60.0)
    expect found.all(place => places.has(place))
    expect places.all(place => found.has(place))
  }
}
