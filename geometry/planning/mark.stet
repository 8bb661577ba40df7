// The places where a plan may start, turn or end.

import ../degrees { tolerance }
import ../great_circle { GreatCircleLeg }
import ../leg { Fraction, Leg }
import ../nearest
import ../position { Position }

const poles = [Position.computed(90.0, 0.0), Position.computed(-90.0, 0.0)]

// A place on or beside a course, and how much of the course comes before it.
pub data Mark { fraction: Fraction, position: Position }

pub fn start_of(course: GreatCircleLeg) -> Mark { Mark { fraction: 0.0, position: course.from() } }

// What a plan makes for, in order. No rhumb leg passes over a pole, but one can end there. So these
// are the poles that are on the course, or are abreast of it and within `reach` degrees, and then
// the course's end.
pub fn goals_along(course: GreatCircleLeg, reach: F64) -> List<Mark> {
  claim every goal in result {
    goal.position.is_pole() or identical(goal.position, course.to())
  }

  claim result.size >= 1 and identical(result[result.size - 1].position, course.to())

  var goals = poles_near(course, reach)
  goals.push(Mark { fraction: 1.0, position: course.to() })
  goals
}

fn poles_near(course: GreatCircleLeg, reach: F64) -> List<Mark> {
  claim every mark in result { mark.position.is_pole() }

  marks = poles.filter_map(pole => {
    closest = nearest.choose(course, pole)
    if closest.arc <= tolerance or (closest.arc <= reach and 0.0 < closest.fraction < 1.0) {
      Mark { fraction: closest.fraction, position: pole }
    } else {
      none
    }
  })

  marks.sorted_by(mark => mark.fraction)
}
