// Finds the air ratios at which soot becomes stable, between the rows of a sweep.
import ./burner { Burner }
import ./species { Species }
import ./sweep { Ratio, Run }

pub data Side { ratio: Ratio, kelvin: F64, has_soot: Bool }

// Soot is stable on just one side. The sides are as close as two ratios can be, unless the search
// met a ratio that has no flame.
pub data SootLimit { less_air: Side, more_air: Side }

pub fn SootLimit.is_exact(self) -> Bool { (@more_air.ratio - @less_air.ratio).units == 1 }

// Returns a limit wherever soot comes or goes from one flame to the next.
pub fn find_all(known: [Species], setup: Burner, runs: [Run]) -> List<SootLimit> {
  sides = runs.filter_map(run => side_of(run))
  var limits = List<SootLimit>()
  for index in 1..sides.size {
    (less_air, more_air) = (sides[index - 1], sides[index])
    if less_air.has_soot != more_air.has_soot {
      limits.push(narrow(known, setup, SootLimit { less_air, more_air }))
    }
  }

  limits
}

fn side_of(run: Run) -> Side? {
  found = try run.flame()
  Side { ratio: run.ratio, kelvin: found.kelvin, has_soot: found.has_soot() }
}

fn narrow(known: [Species], setup: Burner, wide: SootLimit) -> SootLimit {
  var limit = wide
  while not limit.is_exact() {
    ratio = limit.less_air.ratio + (limit.more_air.ratio - limit.less_air.ratio).div(2, :down)
    middle = side_of(sweep.run(known, setup, ratio)) else break
    if middle.has_soot == wide.less_air.has_soot {
      limit.less_air = middle
    } else {
      limit.more_air = middle
    }
  }

  limit
}
