// The search for a way along a corridor, from a start to a goal by way of some marks. It's steps 3
// and 4 of those that whole_minutes.stet lists.
//
// The search goes depth first. From where it stands, it makes for the goal if it can, and otherwise
// for the farthest mark in sight. At a dead end, it backs up to the next farthest.
//
// A mark is only tried from the first place that sees it, since the way on from it is the same
// however it's reached. A leg is only measured if it leads somewhere new. So the slow work grows
// with the number of marks, and not with its square.

import ./corridor { Corridor, Patch, Point, Sight }
import ./mark { Mark }

// A course can have over 50,000 marks, which makes about as many batches as there are marks in one.
const batch_size = 256

// The indexes of the marks at which a way from the start to the goal turns, in order. Each leg is
// in sight and `fits`, and goes as far as it can, unless there's no way on from there.
pub fn turns_between(
  start: Mark,
  goal: Mark,
  marks: [Mark],
  corridor: Corridor,
  fits: fn(Mark, Mark) -> Bool,
) -> List<Size>? {
  var search = Search(start, goal, marks, corridor)
  var lookout = Lookout { sight: corridor.sight_from(corridor.point_of(start)), first_ahead: 0 }
  while not (lookout.sight.has(search.goal) and fits(search.here(), goal)) {
    search.add_leads_from(lookout)
    lookout = try search.follow_next_lead(fits)
  }

  search.turns.map(turn => turn.index)
}

// One of the marks, with its index among them and its place in the corridor.
data Target { index: Size, mark: Mark, point: Point }

// A target that's been seen, and how many turns lead to the place that it was seen from.
data Lead { target: Target, turns_before: Size }

type Search {
  corridor: Corridor,
  start: Mark,
  goal: Point,
  // The way so far.
  turns: List<Target>,
  // The targets that are still to try. The last is tried first.
  leads: List<Lead>,
  unseen: List<Batch>,
}

fn Search.new(start: Mark, goal: Mark, marks: [Mark], corridor: Corridor) -> Search {
  targets = List.filled_by(marks.size, index => {
    Target { index, mark: marks[index], point: corridor.point_of(marks[index]) }
  })

  unseen = targets.chunks(batch_size).map(chunk => Batch(chunk))
  Search { corridor, start, goal: corridor.point_of(goal), turns: [], leads: [], unseen }
}

fn Search.here(self) -> Mark { @turns.last()?.mark else @start }

// Makes a lead of each unseen target that's in sight from here, with the farthest last.
fn Search.add_leads_from(edit self, lookout: Lookout) {
  for edit batch in @unseen {
    if not lookout.sees_any_of(batch) { continue }
    for target in replace(edit batch.targets, []) {
      if lookout.sees(target) {
        @leads.push(Lead { target, turns_before: @turns.size })
      } else {
        batch.targets.push(target)
      }
    }
  }
}

// Turns at the next lead that sees something new and that a fitting leg reaches, and returns the
// view from there. It returns none if the leads run out.
fn Search.follow_next_lead(edit self, fits: fn(Mark, Mark) -> Bool) -> Lookout? {
  while @leads.pop() is some(Lead { target, turns_before }) {
    @turns.truncate(turns_before)
    lookout = Lookout { sight: @corridor.sight_from(target.point), first_ahead: target.index + 1 }
    if @is_dead_end(lookout) { continue }

    if fits(@here(), target.mark) {
      @turns.push(target)
      return lookout
    }

    // Sight can be too hopeful right beside a pole. The target may still be reached from elsewhere.
    for edit batch in @unseen { batch.put_back(target) }
  }

  none
}

fn Search.is_dead_end(self, lookout: Lookout) -> Bool {
  not lookout.sight.has(@goal) and not @unseen.any(batch => lookout.sees_any_of(batch))
}

// The unseen targets from one index to another, in order. The patch is drawn around all that the
// batch starts with, so that one test can show that they're all hidden.
data Batch { first: Size, last: Size, targets: List<Target>, patch: Patch }

fn Batch.new(targets: [Target]) -> Batch {
  first = targets.first() else panic("a batch has a target")
  Batch {
    first: first.index,
    last: targets[targets.size - 1].index,
    targets: copy targets,
    patch: Patch.around(targets.map(target => target.point)),
  }
}

// This does nothing with a target that came from another batch.
fn Batch.put_back(edit self, target: Target) {
  if @first <= target.index <= @last {
    @targets.insert(@targets.partition_point(other => other.index < target.index), target)
  }
}

// The view from the start or from a turn. A plan never goes backward, so it only takes in the
// targets from `first_ahead` on.
data Lookout { sight: Sight, first_ahead: Int }

fn Lookout.sees(self, target: Target) -> Bool {
  target.index >= @first_ahead and @sight.has(target.point)
}

fn Lookout.sees_any_of(self, batch: Batch) -> Bool {
  if batch.last < @first_ahead or batch.targets.is_empty() { return false }
  not @sight.hides_all(batch.patch) and batch.targets.any(target => @sees(target))
}
