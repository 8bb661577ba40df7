// Why a fair question has more than one answer, or none.

import ./nearest { Nearest }
import ./progress { Progress }

pub type NoSingleAnswer =
  // The ends are opposite each other, so no one route between them is the shortest.
  | opposite_ends
  // The ends are on opposite meridians, so a rhumb leg is as short eastward as it is westward.
  | east_or_west
  // The ends are the same place, so the leg points in no one direction.
  | same_place
  // Several points of the leg are nearest to the bystander. This is the first that it passes.
  | equally_near(Nearest)
  // Two legs meet at more than one point. They share a stretch, or they're nearly opposite and
  // touch at both ends.
  | overlap
  // Several points of the route are nearest to the ship. This is the first that it passes.
  | equally_near_on_route(Progress)

NoSingleAnswer is Shown {
  fn text(self) -> LogLine {
    match self {
      :opposite_ends => "the ends are exactly opposite, so there is no unique shortest route"
      :east_or_west => "the ends are on opposite meridians, so east and west are equally short"
      :same_place => "the ends are the same place, so the leg has no bearing"
      :equally_near(_) => "several points of the leg are equally near"
      :overlap => "the legs overlap, so they meet at more than one point"
      :equally_near_on_route(_) => "several points of the route are equally near"
    }
  }
}

// Why there's no route: the first of its legs that has no single answer, counted from 0.
pub data NoSingleLeg { leg: Int, reason: NoSingleAnswer }

NoSingleLeg is Shown {
  fn text(self) -> LogLine { "on the leg at index {@leg}, {@reason}" }
}

// Why there's no plan in whole minutes: the first of the route's legs, counted from 0, that no
// turns at whole minutes can steer within the limit.
pub data NoWholeMinutePlan { leg: Int }

NoWholeMinutePlan is Shown {
  fn text(self) -> LogLine {
    "on the leg at index {@leg}, the limit is too tight for turns at whole minutes"
  }
}
