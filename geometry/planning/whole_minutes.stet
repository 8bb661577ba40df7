// The whole-minute planner, whose turns are at whole minutes of latitude and longitude.
//
// A course can have tens of thousands of whole minutes beside it, and it's slow to measure how far
// a leg strays. So a quick test picks the legs, and only those are measured:
// 1. minutes.stet lists the *marks*, which are all the whole minutes that are near to the course.
// 2. corridor.stet draws a wall on each side of the course, on a chart where rhumb legs are
//    straight. A leg that stays between the walls is a line of *sight*, which is quick to test.
// 3. way.stet searches for a *way* to the next pole or the end, from mark to mark by sight.
// 4. Sight only proposes a leg. The search takes it if `fits` then measures it as near enough.
// 5. The way's legs are added to the plan. Each is measured again, so that the claims here don't
//    depend on the search, and any turn that isn't needed is dropped.

import ../great_circle { GreatCircleLeg }
import ../leg { Leg }
import ../position { Position }
import ../radius { Radius }
import ../rhumb { RhumbLeg }
import ./corridor { Corridor }
import ./mark { Mark, goals_along, start_of }
import ./minutes { is_at_whole_minutes, minutes_per_degree }
import ./steering { Planner }
import ./straying { stray_past_ends, stray_sideways }
import ./way

// How many degrees a turn may be from its course: a minute, less a little for rounding.
const farthest_turn = 0.999 / minutes_per_degree

// How many degrees from the course each step of the search allows. A plan is promised whenever one
// keeps within 99.9% of the limit, so all three lie between that and the whole limit.
data Margins {
  // About 99.91% of the limit. Marks are looked for this near to the course.
  marks: F64,
  // About 99.93%. The corridor's walls are a little farther out, so that rounding can't put a mark
  // outside them.
  walls: F64,
  // 99.95%. A leg may stray a little farther still, so that rounding can't show the search
  // thousands of legs that then don't fit. The rest of the limit is for rounding in measuring them.
  leeway: F64,
}

fn Margins.new(limit: F64) -> Margins {
  // The prover only follows rounding on numbers of moderate size.
  claim if 1e-50 <= limit <= 1e50 {
    0.999 * limit < result.marks < result.walls < result.leeway < limit
  }

  leeway = 0.9995 * limit
  Margins { marks: 0.9996 * leeway, walls: 0.9998 * leeway, leeway }
}

// A leg may stray by `leeway` degrees.
type WholeMinutePlanner { course: GreatCircleLeg, leeway: F64 }

WholeMinutePlanner is Planner {
  fn radius(self) -> Radius { @course.radius() }

  fn fits(self, leg: RhumbLeg) -> Bool {
    stray_sideways(@course, leg) <= @leeway and stray_past_ends(@course, leg) <= @leeway
  }
}

// Rhumb legs from one end of the course to the other, which stray from it by less than `limit`
// degrees. They meet at whole minutes, within a minute of the course, and no two in a row could be
// one. There are none only if no such legs keep within 99.9% of the limit.
pub fn legs_along(course: GreatCircleLeg, limit: F64) -> List<RhumbLeg>? {
  spec leeway = 0.9995 * limit

  claim if result is some(legs) {
    every leg in legs {
      stray_sideways(course, leg) <= leeway and stray_past_ends(course, leg) <= leeway
    }
  }

  claim if result is some(legs) {
    every leg in legs {
      is_at_whole_minutes(leg.to()) or identical(leg.to(), course.to())
    }
  }

  claim if result is some(legs) {
    legs.size >= 1 and identical(legs[legs.size - 1].to(), course.to())
  }

  margins = Margins(limit)
  planner = WholeMinutePlanner { course, leeway: margins.leeway }
  if planner.fitting_leg(course.from(), course.to()) is some(whole) { return [whole] }

  reach = min(margins.marks, farthest_turn)
  marks = minutes.marks_beside(course, reach)
  corridor = Corridor(course, margins.walls)

  var legs = List<RhumbLeg>(), reached = start_of(course)
  for goal in goals_along(course, reach) {
    if goal.position.is_pole() {
      proof minutes.pole_is_whole(goal.position)
    }

    for end in try planner.way_to(goal, reached, marks, corridor) {
      leg = planner.fitting_leg(reached.position, end.position) else panic("each leg of a way fits")
      planner.add(edit legs, leg)
      reached = end
    }
  }

  legs
}

// The marks to turn at after `start`, and then the goal, or none if no legs that fit lead there.
fn WholeMinutePlanner.way_to(
  self,
  goal: Mark,
  start: Mark,
  marks: [Mark],
  corridor: Corridor,
) -> List<Mark>? {
  proved require @may_stop_at(goal.position)
  proved require every mark in marks { is_at_whole_minutes(mark.position) }

  claim if result is some(ends) {
    every end in ends { @may_stop_at(end.position) }
  }

  claim if result is some(ends) { ends.size >= 1 and identical(ends[ends.size - 1], goal) }

  between = marks.filter(mark => start.fraction <= mark.fraction <= goal.fraction)
  turns = try way.turns_between(start, goal, between, corridor, (from, to) => {
    @fitting_leg(from.position, to.position) is not none
  })

  var ends = turns.map(at => between.get(at) else panic("a turn is one of the marks"))
  ends.push(goal)
  ends
}

spec fn WholeMinutePlanner.may_stop_at(self, place: Position) -> Bool {
  is_at_whole_minutes(place) or identical(place, @course.to())
}
