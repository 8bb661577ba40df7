// The search for a way along a corridor, from one mark to another.

import arrays
import vectors { vec2 }
import ./corridor { Corridor, Point, Sight }
import ./leg { Mark }

// A course can have over 50,000 marks, which makes about as many batches as there are marks in one.
const batch_size = 256

// A way from the first of some marks to the last, in order, as the indexes of those that it stops
// at, including both. Each leg is in sight and `fits`, and goes as far as it can, unless there's no
// way on from there.
//
// A mark is only tried from the first stop that sees it, and `fits` is only asked about a leg that
// leads somewhere new. So the slow work grows with the number of marks, and not with its square.
pub fn through(corridor: Corridor, marks: [Mark], fits: fn(Mark, Mark) -> Bool) -> List<Size>? {
  require marks.size >= 2

  stops =
    List.filled_by(marks.size, index => Stop { index, point: corridor.point_of(marks[index]) })
  var unseen = stops[1..].chunks(batch_size).map(chunk => Batch(chunk))

  // The stops that are still to try, farthest last, each with how much of the way leads to it.
  var pending: List<(Stop, Size)> = [(stops[0], 0)], way = List<Size>()
  while pending.pop() is some((here, depth)) {
    way.truncate(depth)
    lookout = Lookout { index: here.index, sight: corridor.sight_from(here.point) }
    is_last = here.index == marks.size - 1
    if not is_last and not unseen.any(batch => lookout.sees_any_of(batch)) { continue }

    // Sight can be too hopeful right beside a pole. Another stop may still reach this one.
    if way.last() is some(before) and not fits(marks[before], marks[here.index]) {
      for edit batch in unseen { batch.put_back(here) }
      continue
    }

    way.push(here.index)
    if is_last { return way }
    for edit batch in unseen {
      if not lookout.sees_any_of(batch) { continue }
      for stop in replace(edit batch.stops, []) {
        if lookout.sees(stop) { pending.push((stop, way.size)) } else { batch.stops.push(stop) }
      }
    }
  }

  none
}

data Stop { index: Size, point: Point }

// What's left of the stops from one index to another, and the corners of a box around them.
data Batch { first: Size, last: Size, stops: List<Stop>, corners: [Point; 4] }

fn Batch.new(stops: [Stop]) -> Batch {
  start = stops.first() else panic("a batch has a stop")
  var low = start.point.at, high = start.point.at
  for stop in stops {
    low = low.min(stop.point.at)
    high = high.max(stop.point.at)
  }

  corners = [low, vec2(low.x, high.y), vec2(high.x, low.y), high]
  Batch {
    first: start.index,
    last: stops[stops.size - 1].index,
    stops: copy stops,
    corners: arrays.map(corners, at => Point { angle: start.point.angle, at }),
  }
}

fn Batch.put_back(edit self, stop: Stop) {
  if @first <= stop.index <= @last {
    @stops.insert(@stops.partition_point(other => other.index < stop.index), stop)
  }
}

// The view from the stop at some index, of those that come after it.
data Lookout { index: Size, sight: Sight }

fn Lookout.sees(self, stop: Stop) -> Bool { stop.index > @index and @sight.has(stop.point) }

fn Lookout.sees_any_of(self, batch: Batch) -> Bool {
  if batch.last <= @index or batch.stops.is_empty() { return false }
  not @sight.hides_all(batch.corners) and batch.stops.any(stop => @sees(stop))
}
