import ./great_circle
import ./leg { Leg }
import ./measures { Length }
import ./position { Position }
import ./radius { Radius }

test "a way goes as far as it can, and backs out of dead ends and legs that don't fit" {
  radius = Radius(Length.from_meters(1.0))
  course = great_circle.between(Position(0.0, 0.0), Position(0.0, 5.0), radius)
  marks = course.divide(5).map(position => {
    Mark { fraction: position.longitude.degrees.round() / 5.0, position }
  })

  // Every mark sees every other, and only these legs fit.
  (legs, expected): (List<(F64, F64)>, List<Size>?) = each(
    ([(0.0, 0.2), (0.0, 0.6), (0.2, 1.0), (0.6, 1.0)], [0, 3, 5]),
    ([(0.0, 0.2), (0.0, 0.8), (0.2, 0.6), (0.6, 1.0)], [0, 1, 3, 5]),
    ([(0.0, 0.6), (0.6, 0.2), (0.2, 1.0)], none),
  )

  fitting = through(Corridor(course, 1.0), marks, (a, b) => legs.has((a.fraction, b.fraction)))
  expect fitting == expected
}
