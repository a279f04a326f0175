// Finds the air ratios at which soot becomes stable, between the rows of a sweep.
import ./burner { Burner }
import ./species { Species }
import ./sweep { Ratio, Run }

pub data Side { ratio: Ratio, kelvin: F64, has_soot: Bool }

// Soot is stable on just one side. The sides are as close as two ratios can be, unless the search
// met a ratio that has no flame.
pub data SootLimit { less_air: Side, more_air: Side }

pub fn SootLimit.is_exact(self) -> Bool { (@more_air.ratio - @less_air.ratio).units == 1 }

// Returns a limit wherever soot comes or goes from one flame to the next.
pub fn find_all(known: [Species], setup: Burner, runs: [Run]) -> List<SootLimit> {
  proved require is_sweep(runs, known, setup)
  claim has_each_limit(result, runs.filter_map(run => side_of(run)), known, setup)
  claim every limit in result { is_narrowest(limit, known, setup) }

  sides = runs.filter_map(run => side_of(run))
  var limits = List<SootLimit>()
  for index in 1..sides.size {
    invariant limits.size == changes(sides, index).size
    invariant every k, at in changes(sides, index) {
      lies_between(limits[k], sides[at - 1], sides[at], known, setup)
    }

    (less_air, more_air) = (sides[index - 1], sides[index])
    if less_air.has_soot != more_air.has_soot {
      limits.push(narrow(known, setup, SootLimit { less_air, more_air }))
    }
  }

  limits
}

fn side_of(run: Run) -> Side? {
  claim match run.outcome {
    :unsolved(_) => result is none
    :burns(found) => result is some(side)
      and side.ratio == run.ratio
      and identical(side.kelvin, found.kelvin)
      and side.has_soot == (found.soot_moles > 0.0)
  }

  found = try run.flame()
  Side { ratio: run.ratio, kelvin: found.kelvin, has_soot: found.has_soot() }
}

fn narrow(known: [Species], setup: Burner, wide: SootLimit) -> SootLimit {
  require wide.less_air.has_soot != wide.more_air.has_soot
  claim lies_between(result, wide.less_air, wide.more_air, known, setup)

  var limit = wide
  while not limit.is_exact() {
    ratio = limit.less_air.ratio + (limit.more_air.ratio - limit.less_air.ratio).div(2, :down)
    middle = side_of(sweep.run(known, setup, ratio)) else break
    if middle.has_soot == wide.less_air.has_soot {
      limit.less_air = middle
    } else {
      limit.more_air = middle
    }
  }

  limit
}

// ## What the claims mean

// The rows are this burner's, and their ratios rise.
pub spec fn is_sweep(runs: [Run], known: [Species], setup: Burner) -> Bool {
  (every run in runs { is_run_of(run, known, setup) })
    and every i in 1..runs.size { runs[i - 1].ratio < runs[i].ratio }
}

spec fn is_run_of(run: Run, known: [Species], setup: Burner) -> Bool {
  identical(run, sweep.run(known, setup, run.ratio))
}

// There's one limit for each change, in order, and no other.
pub spec fn has_each_limit(
  limits: [SootLimit],
  sides: [Side],
  known: [Species],
  setup: Burner,
) -> Bool {
  positions = changes(sides, sides.size)
  limits.size == positions.size and every k, at in positions {
    lies_between(limits[k], sides[at - 1], sides[at], known, setup)
  }
}

// The positions before `end` at which a flame differs in soot from the one before it.
spec fn changes(sides: [Side], end: Int) -> [Int] {
  claim every at in result { 1 <= at < sides.size }

  range_list(1, end).filter(at => at < sides.size and sides[at - 1].has_soot != sides[at].has_soot)
}

// The limit is between the two flames, and has its soot on the same side as they do.
spec fn lies_between(
  limit: SootLimit,
  less: Side,
  more: Side,
  known: [Species],
  setup: Burner,
) -> Bool {
  is_real(limit.less_air, less, known, setup)
    and is_real(limit.more_air, more, known, setup)
    and limit.less_air.has_soot == less.has_soot
    and limit.more_air.has_soot == more.has_soot
    and (less.ratio >= more.ratio
      or less.ratio <= limit.less_air.ratio < limit.more_air.ratio <= more.ratio)
}

// The side is the one that was given, or else the burner's flame at its ratio.
spec fn is_real(side: Side, given: Side, known: [Species], setup: Burner) -> Bool {
  identical(side, given) or identical(side_of(sweep.run(known, setup, side.ratio)), some(side))
}

// The sides are a millionth apart, or else there's no flame a millionth inside either of them.
pub spec fn is_narrowest(limit: SootLimit, known: [Species], setup: Burner) -> Bool {
  (less, more) = (limit.less_air.ratio.units, limit.more_air.ratio.units)
  less + 1 == more
    or (has_no_flame(less + 1, known, setup) and has_no_flame(more - 1, known, setup))
}

spec fn has_no_flame(millionths: Int, known: [Species], setup: Burner) -> Bool {
  any run: Run {
    is_run_of(run, known, setup) and run.ratio.units == millionths and run.outcome is :unsolved(_)
  }
}
