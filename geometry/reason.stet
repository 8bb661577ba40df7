// Why a fair question has more than one answer.

pub type NoSingleAnswer =
  // The ends are opposite each other, so no one route between them is the shortest.
  | opposite_ends
  // The ends are the same place, so the leg points in no one direction.
  | same_place

NoSingleAnswer is Shown {
  fn text(self) -> LogLine {
    match self {
      :opposite_ends => "the ends are exactly opposite, so there is no unique shortest route"
      :same_place => "the ends are the same place, so the leg has no bearing"
    }
  }
}
