// Finds the air ratios at which soot becomes stable, between the rows of a sweep.
import ./burner { Burner }
import ./flame { Cooled }
import ./furnace { Balance }
import ./species { Species }
import ./sweep { Ratio, Run }

pub data Side { ratio: Ratio, kelvin: F64, has_soot: Bool }

// Soot is stable on just one side. The sides are as close as two ratios can be, unless unsolved
// ratios keep them apart.
pub data SootLimit { less_air: Side, more_air: Side }

pub fn SootLimit.is_exact(self) -> Bool { (@more_air.ratio - @less_air.ratio).units == 1 }

// Returns the limits that are found between the rows, in order.
pub fn find_all(known: [Species], setup: Burner, runs: [Run]) -> List<SootLimit> {
  proved require is_sweep(runs, known, setup)
  proved require setup.has_main_products(known)
  claim every limit in result { is_real(limit, known, setup) }
  claim every limit in result { is_narrowest(limit, known, setup) }
  claim every limit in result { lies_between(limit, runs[0], runs[runs.size - 1]) }
  claim are_in_order(result)
  claim has_each_change(result, runs)

  first = runs.first() else return []
  var walk = Walk { start: first.ratio, last_solved: side_of(first) }
  for index in 1..runs.size {
    // This is what makes each limit real, narrow and in order.
    invariant walk.start == first.ratio and walk.is_at(runs[index - 1], known, setup)
    invariant every run in runs[..index] { walk.has_passed(run) }
    invariant has_each_change(walk.limits, runs[..index])

    walk.cross(known, setup, runs[index - 1], runs[index])
  }

  walk.limits
}

// Goes from less air to more, and notes a limit wherever an exhaust differs in soot from the last.
type Walk { start: Ratio, last_solved: Side?, limits: List<SootLimit> = [] }

// Goes on from `less` to `more`, halving the step for as long as its ends differ. They also differ
// if one is out of range, since the exhausts that lead up to it may hold a limit.
fn Walk.cross(edit self, known: [Species], setup: Burner, less: Run, more: Run) {
  proved require @is_at(less, known, setup)
  proved require is_run_of(more, known, setup) and less.ratio < more.ratio
  proved require setup.has_main_products(known)
  claim @is_at(more, known, setup) and @follows(old self)

  width = more.ratio - less.ratio
  if width.units > 1 and not are_alike(less, more) {
    middle = sweep.run(known, setup, less.ratio + width.div(2, :down))
    @cross(known, setup, less, middle)
    @cross(known, setup, middle, more)
    return
  }

  more_air = side_of(more) else return
  if @last_solved is some(less_air) and less_air.has_soot != more_air.has_soot {
    @limits.push(SootLimit { less_air, more_air })
  }

  @last_solved = more_air
}

fn are_alike(one: Run, other: Run) -> Bool {
  match one.outcome {
    :burns(found) => other.exhaust()?.has_soot() == found.has_soot()
    :heats(balance) => other.exhaust()?.has_soot() == balance.cooled.exhaust.has_soot()
    :unsolved(why) => other.outcome is :unsolved(other_why) and other_why == why
  }
}

fn side_of(run: Run) -> Side? {
  claim match run.outcome {
    :unsolved(_) => result is none
    :burns(found) | :heats(Balance { cooled: Cooled { exhaust: found, .. }, .. }) => result
        is some(side)
      and side.ratio == run.ratio
      and identical(side.kelvin, found.kelvin)
      and side.has_soot == (found.soot_moles > 0.0)
  }

  found = try run.exhaust()
  Side { ratio: run.ratio, kelvin: found.kelvin, has_soot: found.has_soot() }
}

// ## What the claims mean

// The rows are this burner's, and their ratios rise.
pub spec fn is_sweep(runs: [Run], known: [Species], setup: Burner) -> Bool {
  (every run in runs { is_run_of(run, known, setup) })
    and every i in 1..runs.size { runs[i - 1].ratio < runs[i].ratio }
}

spec fn is_run_of(run: Run, known: [Species], setup: Burner) -> Bool {
  identical(run, sweep.run(known, setup, run.ratio))
}

// Both sides are this burner's exhausts, and just one has soot.
pub spec fn is_real(limit: SootLimit, known: [Species], setup: Burner) -> Bool {
  is_exhaust(limit.less_air, known, setup)
    and is_exhaust(limit.more_air, known, setup)
    and limit.less_air.has_soot != limit.more_air.has_soot
    and limit.less_air.ratio < limit.more_air.ratio
}

spec fn is_exhaust(side: Side, known: [Species], setup: Burner) -> Bool {
  any run: Run {
    is_run_of(run, known, setup) and identical(side_of(run), some(side))
  }
}

// The sides are a millionth apart, or else the ratio a millionth inside each of them is unsolved.
pub spec fn is_narrowest(limit: SootLimit, known: [Species], setup: Burner) -> Bool {
  (less, more) = (limit.less_air.ratio.units, limit.more_air.ratio.units)
  less + 1 == more or (is_unsolved(less + 1, known, setup) and is_unsolved(more - 1, known, setup))
}

spec fn is_unsolved(millionths: Int, known: [Species], setup: Burner) -> Bool {
  any run: Run {
    is_run_of(run, known, setup) and run.ratio.units == millionths and run.outcome is :unsolved(_)
  }
}

pub spec fn lies_between(limit: SootLimit, less: Run, more: Run) -> Bool {
  less.ratio <= limit.less_air.ratio and limit.more_air.ratio <= more.ratio
}

// No two limits overlap, so none is given twice.
pub spec fn are_in_order(limits: [SootLimit]) -> Bool {
  every i in 1..limits.size { limits[i - 1].more_air.ratio <= limits[i].less_air.ratio }
}

// There's a limit between any two rows' exhausts of which just one has soot.
pub spec fn has_each_change(limits: [SootLimit], runs: [Run]) -> Bool {
  every j, more in runs {
    every less in runs[..j] {
      if side_of(less) is some(one)
          and side_of(more) is some(other)
          and one.has_soot != other.has_soot {
        any limit in limits { lies_between(limit, less, more) }
      }
    }
  }
}

// ## What the walk keeps true

// The walk has come as far as this run, and its limits so far are right.
spec fn Walk.is_at(self, run: Run, known: [Species], setup: Burner) -> Bool {
  is_run_of(run, known, setup)
    and @start <= run.ratio
    and if @last_solved is some(last) {
      is_exhaust(last, known, setup)
        and @start <= last.ratio
        and are_in_order(@limits)
        and (every limit in @limits {
          is_real(limit, known, setup)
            and is_narrowest(limit, known, setup)
            and @start <= limit.less_air.ratio
            and limit.more_air.ratio <= last.ratio
        })
        and if side_of(run) is some(side) {
          identical(last, side)
        } else {
          last.ratio < run.ratio and is_unsolved(last.ratio.units + 1, known, setup)
        }
    } else {
      side_of(run) is none and @limits.is_empty()
    }
}

// If the run is solved, the last solved one is like it in soot, or a limit has been noted since.
spec fn Walk.has_passed(self, run: Run) -> Bool {
  side = side_of(run) else return true
  @last_solved is some(last)
    and side.ratio <= last.ratio
    and (side.has_soot == last.has_soot
      or (@limits.last() is some(limit) and side.ratio <= limit.less_air.ratio))
}

spec fn Walk.follows(self, earlier: Walk) -> Bool {
  @start == earlier.start
    and earlier.limits.size <= @limits.size
    and (every i, limit in earlier.limits { identical(@limits[i], limit) })
    and every run: Run {
      if earlier.has_passed(run) { @has_passed(run) }
    }
}
