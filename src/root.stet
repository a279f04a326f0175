// Finds where a function crosses zero, between two points on either side of it.

pub data Point { x: F64, y: F64 }

// Returns an x whose y is within `tolerance` of zero, or else one where the floats ran out, as they
// do at a jump. `f` has to be negative at `low` and positive at `high`, and is called only between.
//
// This is the Illinois form of false position, which bisects whenever that makes slow progress.
pub fn find<E>(low: Point, high: Point, tolerance: F64, f: fn(F64) -> F64 fails E) -> F64 {
  claim if succeeds and low.x <= high.x { low.x <= result <= high.x }

  if low.y.abs() <= tolerance { return low.x }
  if high.y.abs() <= tolerance { return high.x }

  var below = low, above = high, was_below: Bool? = none
  var width_to_beat = (high.x - low.x) / 2.0, slow_steps = 0
  loop {
    invariant if low.x <= high.x { low.x <= below.x <= above.x <= high.x }

    width = above.x - below.x
    var x = below.x + width * below.y / (below.y - above.y)
    if slow_steps >= 3 or not (below.x < x < above.x) { x = below.x + width / 2.0 }
    if not (below.x < x < above.x) { return below.x }

    y = f(x)
    if y.abs() <= tolerance { return x }

    // An end that stays put twice gets half the weight, which pulls the next guess toward it.
    if y < 0.0 {
      below = Point { x, y }
      if was_below == true { above.y /= 2.0 }
    } else {
      above = Point { x, y }
      if was_below == false { below.y /= 2.0 }
    }

    was_below = y < 0.0
    slow_steps += 1
    if above.x - below.x <= width_to_beat {
      (width_to_beat, slow_steps) = ((above.x - below.x) / 2.0, 0)
    }
  }
}
