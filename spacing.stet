// How far apart a setting's values are, once a revision may have left its steps uneven.
//
// Distances are counted in the steps that the setting was first declared with.

// This is far more than revisions can reach. Proofs about floats need some range.
const max_place = 1e9

pub type Place = F64 where -max_place <= it <= max_place

// Where each of a setting's values stands, from the easiest to the hardest.
pub type Places = List<Place> where it.size >= 2 and it.is_sorted()

// A Place, or the level that stands for one in a setting that has never been revised.
pub type AnyPlace = F64 where -1e17 <= it <= 1e17

pub type Distance = F64 where 0.0 <= it <= 2e17

pub fn distance(from: AnyPlace, to: AnyPlace) -> Distance {
  claim never panics

  (to - from).abs()
}

// The length of each of `count` even steps.
pub fn share(whole: Distance, count: Size) -> Distance {
  require count >= 1

  claim never panics

  prove 1.0 <= F64(count) <= 1e17
  prove 0.0 <= whole / F64(count) <= 2e17
  whole / F64(count)
}

// Places a revised list of values, with the one at `level` at 0. `before` has the old place of each
// value that's kept. New values between two of those are evenly spaced. Each new step past the
// first or last of them is `stride` long, until that end has used its half of what's left of
// `max_span`.
pub fn revised(before: [AnyPlace?], level: Size, stride: Distance, max_span: Distance) -> Places {
  require before.size >= 2, level < before.size

  claim result.size == before.size and result[level] == 0.0

  var steps = List<Distance>.filled(before.size - 1, 0.0)
  var previous: (Size, AnyPlace)? = none
  for to, found in before {
    end = found else continue
    if previous is some((from, start)) {
      for at in from..to { steps[at] = share(distance(start, end), to - from) }
    }

    previous = (to, end)
  }

  // In a setting that starts afresh, every step leads away from `level`.
  first = before.find_where(found => found is not none) else level
  last = before.find_last_where(found => found is not none) else level
  room = (max_span - steps.sum()) / 2.0
  for at in 0..first { steps[at] = outer_step(first - 1 - at, stride, room) }
  for at in last..steps.size { steps[at] = outer_step(at - last, stride, room) }

  lay_out(steps, level)
}

// The length of a new step past an end, once `taken` others have been.
fn outer_step(taken: Size, stride: Distance, room: F64) -> Distance {
  left = room - stride * F64(taken)
  if left > 0.0 { min(stride, left) } else { 0.0 }
}

// Walks outward from `level`, which is at 0.
fn lay_out(steps: [Distance], level: Size) -> Places {
  require steps.size >= 1, level <= steps.size

  claim result.size == steps.size + 1 and result[level] == 0.0

  var places = List<Place>.filled(steps.size + 1, 0.0)
  for at in level..steps.size {
    invariant places[level] == 0.0 and every done in level..at { places[done] <= places[done + 1] }

    places[at + 1] = min(places[at] + steps[at], max_place)
  }

  for at in reverse 0..level {
    invariant places[level] == 0.0
    invariant every done in at..steps.size { places[done] <= places[done + 1] }

    places[at] = max(places[at + 1] - steps[at], -max_place)
  }

  places
}
