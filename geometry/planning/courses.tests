// Legs on the unit sphere, for the tests of the planners' parts.

import ../great_circle { GreatCircleLeg }
import ../measures { Length }
import ../position { Position }
import ../radius { Radius }
import ../rhumb { RhumbLeg }

fn unit_radius() -> Radius { Radius(Length.from_meters(1.0)) }

pub fn course_between(from: Position, to: Position) -> GreatCircleLeg {
  great_circle.between(from, to, unit_radius())
}

pub fn rhumb_between(from: Position, to: Position) -> RhumbLeg {
  rhumb.between(from, to, unit_radius())
}
