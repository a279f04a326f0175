// Runs a burner at each air ratio in a range.
import ./burner { Burner }
import ./flame { Exhaust, Unsolved }
import ./furnace { Balance }
import ./laws
import ./species { Species }

// A decimal, so that steps of 0.1 land exactly on the last ratio.
pub type Ratio = Decimal(6)

fn to_float(ratio: Ratio) -> F64 { F64(ratio.units) / 1e6 }

// A burner `heats` if it has a furnace, and otherwise `burns`.
pub type Outcome = burns(Exhaust) | heats(Balance) | unsolved(Unsolved)
pub data Run { ratio: Ratio, air_moles: F64, outcome: Outcome }

// Every row is held in memory, at about 2 KB each.
pub const max_rows = 10_000_000

// Returns first, first + step and so on, as far as `last`.
pub fn ratios(first: Ratio, last: Ratio, step: Ratio) -> List<Ratio> {
  require 0 < first <= last and step > 0
  proved require (last - first).units / step.units < max_rows
  claim result.size <= max_rows
  claim every index, ratio in result { ratio == first + step * index }
  claim result.last() is some(top) and top <= last < top + step

  List.filled_by((last - first).units / step.units + 1, index => first + step * index)
}

pub fn run(known: [Species], setup: Burner, ratio: Ratio) -> Run {
  spec feed = setup.feed(F64(ratio.units) / 1e6)
  claim result.ratio == ratio
  claim identical(result.air_moles, setup.air_moles(F64(ratio.units) / 1e6))

  // A row's flame obeys the laws for that row's feed, at the burner's pressure.
  claim if result.outcome is :burns(found) {
    laws.is_equilibrium(found, known, feed, setup.bar) and laws.keeps_energy(found, known, feed)
  }

  // So does a furnace's exhaust, and a flame is never given in its place.
  claim if result.outcome is :burns(_) { setup.furnace is none }
  claim if result.outcome is :heats(found) {
    setup.furnace is some(fired) and fired.is_lawful(found, known, feed, setup.bar)
  }

  claim if result.outcome is :unsolved(why) {
    if setup.furnace is some(fired) {
      flame.solve_at(known, feed, setup.bar, fired.exit_kelvin) fails reason
        and identical(reason, why)
    } else {
      flame.solve(known, feed, setup.bar) fails reason and identical(reason, why)
    }
  }

  air_ratio = to_float(ratio)
  Run { ratio, air_moles: setup.air_moles(air_ratio), outcome: burn(known, setup, air_ratio) }
}

fn burn(known: [Species], setup: Burner, air_ratio: F64) -> Outcome {
  feed = setup.feed(air_ratio)
  if setup.furnace is some(fired) {
    balance = fired.balance(known, feed, setup.bar) catch why { return :unsolved(why) }
    return :heats(balance)
  }

  found = flame.solve(known, feed, setup.bar) catch why { return :unsolved(why) }
  :burns(found)
}

// The mixture that leaves, whose soot and gases are the row's.
pub fn Run.exhaust(self) -> read Exhaust? {
  match @outcome {
    :burns(found) => found
    :heats(balance) => balance.cooled.exhaust
    :unsolved(_) => none
  }
}

// Where the heat went, if the burner has a furnace and its exhaust is known.
pub fn Run.balance(self) -> read Balance? {
  if @outcome is :heats(balance) { balance } else { none }
}

// The temperature with no heat lost.
pub fn Run.flame_kelvin(self) -> F64? {
  match @outcome {
    :burns(found) => found.kelvin
    :heats(balance) => if balance.flame is :known(kelvin) { kelvin } else { none }
    :unsolved(_) => none
  }
}

// Why the exhaust or the flame is unknown, if either is.
pub fn Run.reason(self) -> read Unsolved? {
  match @outcome {
    :burns(_) => none
    :heats(balance) => if balance.flame is :unknown(why) { why } else { none }
    :unsolved(why) => why
  }
}

expect ratios(0.1, 0.3, 0.1) == [0.1, 0.2, 0.3]
expect ratios(1, 2, 0.4) == [1, 1.4, 1.8]
expect ratios(1, 1, 5) == [1]
