import ../leg { Leg }
import ../position { Position }
import ./courses { course_between }

test "a way goes as far as it can, and backs out of dead ends and legs that don't fit" {
  course = course_between(Position(0.0, 0.0), Position(0.0, 5.0))
  marks = course.divide(5).map(position => {
    Mark { fraction: position.longitude.degrees.round() / 5.0, position }
  })

  // Every mark sees every other, and only these legs fit.
  (legs, expected): (List<(F64, F64)>, List<Size>?) = each(
    ([(0.0, 0.2), (0.0, 0.6), (0.2, 1.0), (0.6, 1.0)], [2]),
    ([(0.0, 0.2), (0.0, 0.8), (0.2, 0.6), (0.6, 1.0)], [0, 2]),
    ([(0.0, 0.6), (0.6, 0.2), (0.2, 1.0)], none),
  )

  fitting = turns_between(marks[0], marks[5], marks[1..5], Corridor(course, 1.0), (from, to) => {
    legs.has((from.fraction, to.fraction))
  })

  expect fitting == expected
}
