// A leg of either kind, so that a route can mix them.

import ./great_circle { GreatCircleLeg }
import ./leg { Fraction, Leg }
import ./measures { Bearing, Latitude, Length }
import ./position { Position }
import ./radius { Radius }
import ./reason { NoSingleAnswer }
import ./rhumb { RhumbLeg }

// A route's next waypoint, and the kind of leg that leads to it.
pub type Stage = great_circle(Position) | rhumb(Position)

pub type RouteLeg = great_circle(GreatCircleLeg) | rhumb(RhumbLeg)

// A point of a route, as a leg's index and how much of that leg comes before the point.
pub data Spot { leg: Size, fraction: Fraction }

internal spec fn Stage.is_taken_by(self, leg: RouteLeg) -> Bool {
  match self {
    :great_circle(to) => leg is :great_circle(_) and identical(leg.to(), to)
    :rhumb(to) => leg is :rhumb(_) and identical(leg.to(), to)
  }
}

internal fn Stage.leg_from(self, from: Position, radius: Radius) -> RouteLeg fails NoSingleAnswer {
  claim if succeeds { identical(result.from(), from) and @is_taken_by(result) }

  match self {
    :great_circle(to) => :great_circle(great_circle.between(from, to, radius))
    :rhumb(to) => :rhumb(rhumb.between(from, to, radius))
  }
}

pub RouteLeg is Leg {
  fn from(self) -> Position {
    match self {
      :great_circle(leg) => leg.from()
      :rhumb(leg) => leg.from()
    }
  }

  fn to(self) -> Position {
    match self {
      :great_circle(leg) => leg.to()
      :rhumb(leg) => leg.to()
    }
  }

  fn length(self) -> Length {
    match self {
      :great_circle(leg) => leg.length()
      :rhumb(leg) => leg.length()
    }
  }

  fn radius(self) -> Radius {
    match self {
      :great_circle(leg) => leg.radius()
      :rhumb(leg) => leg.radius()
    }
  }

  fn arc(self) -> F64 {
    match self {
      :great_circle(leg) => leg.arc()
      :rhumb(leg) => leg.arc()
    }
  }

  fn goes_somewhere(self) -> Bool {
    match self {
      :great_circle(leg) => leg.goes_somewhere()
      :rhumb(leg) => leg.goes_somewhere()
    }
  }

  fn heading_at(self, fraction: Fraction) -> Bearing fails NoSingleAnswer {
    match self {
      :great_circle(leg) => leg.heading_at(fraction)
      :rhumb(leg) => leg.heading_at(fraction)
    }
  }

  fn point_between_ends(self, fraction: Fraction) -> Position {
    match self {
      :great_circle(leg) => leg.point_between_ends(fraction)
      :rhumb(leg) => leg.point_between_ends(fraction)
    }
  }

  fn turning_latitude(self) -> Latitude? {
    match self {
      :great_circle(leg) => leg.turning_latitude()
      :rhumb(leg) => leg.turning_latitude()
    }
  }

  fn closing_rate(self, fraction: Fraction, bystander: Position) -> F64 {
    match self {
      :great_circle(leg) => leg.closing_rate(fraction, bystander)
      :rhumb(leg) => leg.closing_rate(fraction, bystander)
    }
  }

  fn dip_between_ends(self, bystander: Position) -> Fraction? {
    match self {
      :great_circle(leg) => leg.dip_between_ends(bystander)
      :rhumb(leg) => leg.dip_between_ends(bystander)
    }
  }
}
