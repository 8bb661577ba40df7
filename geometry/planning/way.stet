// The search for a way along a corridor, from one mark to another.

import ./corridor { Corridor, Patch, Point, Sight }
import ./mark { Mark }

// A course can have over 50,000 marks, which makes about as many batches as there are marks in one.
const batch_size = 256

// The indexes of the marks at which a way from the start to the goal turns, in order. Each leg is
// in sight and `fits`, and goes as far as it can, unless there's no way on from there.
//
// A mark is only tried from the first stop that sees it, and `fits` is only asked about a leg that
// leads somewhere new. So the slow work grows with the number of marks, and not with its square.
pub fn turns_between(
  start: Mark,
  goal: Mark,
  marks: [Mark],
  corridor: Corridor,
  fits: fn(Mark, Mark) -> Bool,
) -> List<Int>? {
  var stops = List.filled_by(marks.size, index => Stop(index, marks[index], corridor))
  stops.push(Stop(marks.size, goal, corridor))
  var unseen = stops.chunks(batch_size).map(chunk => Batch(chunk))

  // The stops that are still to try, farthest last, each with how much of the way leads to it.
  var pending: List<(Stop, Size)> = [(Stop(-1, start, corridor), 0)], way = List<Stop>()
  while pending.pop() is some((here, depth)) {
    way.truncate(depth)
    lookout = Lookout { index: here.index, sight: corridor.sight_from(here.point) }
    is_goal = here.index == marks.size
    if not is_goal and not unseen.any(batch => lookout.sees_any_of(batch)) { continue }

    // Sight can be too hopeful right beside a pole. Another stop may still reach this one.
    if way.last() is some(before) and not fits(before.mark, here.mark) {
      for edit batch in unseen { batch.put_back(here) }
      continue
    }

    if is_goal {
      return way.map(stop => stop.index).filter(index => index >= 0)
    }

    way.push(here)
    for edit batch in unseen {
      if not lookout.sees_any_of(batch) { continue }
      for stop in replace(edit batch.stops, []) {
        if lookout.sees(stop) { pending.push((stop, way.size)) } else { batch.stops.push(stop) }
      }
    }
  }

  none
}

// The start's index is -1, and the goal's comes after the marks'.
data Stop { index: Int, mark: Mark, point: Point }

fn Stop.new(index: Int, mark: Mark, corridor: Corridor) -> Stop {
  Stop { index, mark, point: corridor.point_of(mark) }
}

// What's left of the stops from one index to another, and a patch around them.
data Batch { first: Int, last: Int, stops: List<Stop>, patch: Patch }

fn Batch.new(stops: [Stop]) -> Batch {
  start = stops.first() else panic("a batch has a stop")
  Batch {
    first: start.index,
    last: stops[stops.size - 1].index,
    stops: copy stops,
    patch: Patch.around(stops.map(stop => stop.point)),
  }
}

fn Batch.put_back(edit self, stop: Stop) {
  if @first <= stop.index <= @last {
    @stops.insert(@stops.partition_point(other => other.index < stop.index), stop)
  }
}

// The view from the stop at some index, of those that come after it.
data Lookout { index: Int, sight: Sight }

fn Lookout.sees(self, stop: Stop) -> Bool { stop.index > @index and @sight.has(stop.point) }

fn Lookout.sees_any_of(self, batch: Batch) -> Bool {
  if batch.last <= @index or batch.stops.is_empty() { return false }
  not @sight.hides_all(batch.patch) and batch.stops.any(stop => @sees(stop))
}
