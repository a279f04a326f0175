// Finds the temperature at which the equilibrium exhaust holds the same energy as the feed, or the
// heat that it gives up to reach some other temperature.
part proofs/flame

import math
import ./capacity
import ./equilibrium { Mixture, Problem, Soot }
import ./inlet { Stream }
import ./laws
import ./products { Limit }
import ./root { Point }
import ./species { Properties, Species }
import ./vessel { Gas, NotConverged }

const gas_constant = 8.314462618  // J/(mol K)

// These are in joules for each mole of atoms, of which it takes about 10 to raise the flame by 1 K.
const search_tolerance = 1e-4
const energy_tolerance = 1e-2

// What a feed has become, in the flame or at some other temperature. Amounts are for the whole
// feed. `gases` has every gas that the feed's elements could form.
pub data Exhaust { kelvin: F64, gases: List<Amount>, soot_moles: F64 }
pub data Amount { name: Text, moles: F64 }

pub fn Exhaust.gas_moles(self) -> F64 { @gases.sum(gas => gas.moles) }
pub fn Exhaust.has_soot(self) -> Bool { @soot_moles > 0.0 }

// The gas has to be one that can form.
pub fn Exhaust.moles_of(self, name: Str) -> F64 {
  gas = @gases.first_where(gas => gas.name == name)
    else panic("an exhaust lists every gas that can form")
  gas.moles
}

// A gas's share of all the gas, by mole.
pub fn Exhaust.fraction(self, name: Str) -> F64 { @moles_of(name) / @gas_moles() }

// An exhaust that has given up `heat` joules of its feed's energy, or gained them if that's
// negative.
pub data Cooled { exhaust: Exhaust, heat: F64 }

// Why a flame, or an exhaust at a set temperature, is unknown.
pub type Unsolved =
  | too_cold(Limit)
  | too_hot(Limit)
  | no_shared_range(Limit, Limit)
  | no_room_for(Text)
  | too_much_air
  | too_little(Text)
  | not_converged

Unsolved is Shown {
  fn text(self) -> Text {
    match self {
      :too_cold(start) =>
        "out of range: below {start.kelvin} K, where the table starts for {start.name}"
      :too_hot(end) => "out of range: above {end.kelvin} K, where the table ends for {end.name}"
      :no_shared_range(start, end) =>
        "out of range: the table ends for {end.name} before it starts for {start.name}"
      :no_room_for(symbol) => "no mixture of the table's products can hold all of the {symbol}"
      :too_much_air => "the amount of air is too large to compute with"
      :too_little(symbol) => "the amount of {symbol} is too small to compute with"
      :not_converged => "the search found no mixture that passes the checks"
    }
  }
}

// A feed and what it can become. `elements` gives the order of `supply`, and of each gas's atoms.
type Chemistry {
  known: [Species],
  feed: read Stream,
  elements: List<Text>,
  supply: List<F64>,
  bar: F64,
  gases: List<Species>,
  soot: Species?,
}
  claim identical(@elements, @feed.atoms.keys()) and identical(@supply, @feed.atoms.values())
  claim identical(@gases, laws.gases_for(@known, @feed))
  claim identical(@soot, laws.soot_for(@known, @feed))

fn Chemistry.new(known: [Species], feed: Stream, bar: F64, possible: [Species]) -> Chemistry {
  proved require identical(
    possible,
    known.filter(one => one.role != :inlet and products.is_made_of(one, feed.atoms.keys())),
  )

  proof filter_twice(known, feed)
  Chemistry {
    known,
    feed,
    elements: feed.atoms.keys(),
    supply: feed.atoms.values(),
    bar,
    gases: possible.filter(one => one.role == :gas),
    soot: possible.first_where(one => one.role == :soot),
  }
}

// The exhaust at the flame's temperature, with no heat lost.
pub fn solve(known: [Species], feed: Stream, bar: F64) -> Exhaust {
  // The exhaust has a gas only if all of its elements were supplied, and has every such gas.
  claim if succeeds {
    every gas in result.gases {
      any one in known {
        one.name == gas.name and products.is_made_of(one, feed.atoms.keys())
      }
    }
  }

  claim if succeeds {
    every one in known {
      if one.role == :gas and products.is_made_of(one, feed.atoms.keys()) {
        any gas in result.gases { gas.name == one.name }
      }
    }
  }

  // The flame's temperature is within the rows of every product that it could have.
  claim if succeeds { laws.is_within_rows(result.kelvin, known, feed.atoms.keys()) }

  // Every atom that goes in comes out, and no other mixture has a lower free energy there.
  claim if succeeds { laws.is_equilibrium(result, known, feed, bar) }

  // The exhaust holds the same energy as the feed.
  claim if succeeds { laws.keeps_energy(result, known, feed) }

  // A flame is called out of range only if it's beyond the row that's named.
  claim if fails Unsolved.too_cold(start) {
    laws.is_first_row(start, known, feed) and laws.is_colder_than(start.kelvin, known, feed, bar)
  }

  claim if fails Unsolved.too_hot(end) {
    laws.is_last_row(end, known, feed) and laws.is_hotter_than(end.kelvin, known, feed, bar)
  }

  claim if fails Unsolved.no_shared_range(start, end) {
    laws.is_first_row(start, known, feed)
      and laws.is_last_row(end, known, feed)
      and end.kelvin < start.kelvin
  }

  possible = products.possible(known, feed.atoms.keys())
  chemistry = Chemistry(known, feed, bar, possible)
  chemistry.check_room(possible)
  (start, end) = products.shared_range(possible)

  // Stating these once keeps the proofs of the three claims on the range short.
  prove laws.is_first_row(start, known, feed) and laws.is_last_row(end, known, feed)

  if start.kelvin > end.kelvin { fail Unsolved.no_shared_range(start, end) }

  found = chemistry.balance_energy(start, end) catch NotConverged(_) { fail Unsolved.not_converged }
  proof names_match(found, known, feed)
  found
}

// The equilibrium at this temperature, and the heat that has to leave for the feed to end there.
pub fn solve_at(known: [Species], feed: Stream, bar: F64, kelvin: F64) -> Cooled {
  claim if succeeds { identical(result.exhaust.kelvin, kelvin) }
  claim if succeeds { laws.is_within_rows(kelvin, known, feed.atoms.keys()) }

  // As in a flame, just the possible gases are listed, atoms are kept and free energy is lowest.
  claim if succeeds { laws.is_equilibrium(result.exhaust, known, feed, bar) }

  // The exhaust holds the feed's energy, less the heat.
  claim if succeeds { laws.gives_heat(result.exhaust, result.heat, known, feed) }

  possible = products.possible(known, feed.atoms.keys())
  chemistry = Chemistry(known, feed, bar, possible)
  chemistry.check_room(possible)
  check_range(possible, kelvin)

  exhaust = chemistry.exhaust_at(kelvin) catch NotConverged(_) { fail Unsolved.not_converged }
  held = chemistry.enthalpy(exhaust)
  heat = feed.enthalpy - held

  // This only fails if the enthalpies are too large to subtract.
  if not (((held + heat - feed.enthalpy) / chemistry.supply.sum()).abs() <= energy_tolerance) {
    fail Unsolved.not_converged
  }

  Cooled { exhaust, heat }
}

// Fails unless the temperature is within the rows of all of these products.
pub fn check_range(possible: [Species], kelvin: F64) {
  claim succeeds == every one in possible {
    one.rows[0].kelvin <= kelvin <= one.rows[one.rows.size - 1].kelvin
  }

  if possible.is_empty() { return }
  (start, end) = products.shared_range(possible)
  if not (start.kelvin <= kelvin) { fail Unsolved.too_cold(start) }
  if not (kelvin <= end.kelvin) { fail Unsolved.too_hot(end) }
}

fn Chemistry.check_room(self, possible: [Species]) {
  if not math.sum(@supply).is_finite() { fail Unsolved.too_much_air }
  if @supply.find_where(moles => moles <= 0.0) is some(element) {
    fail Unsolved.too_little(@elements[element])
  }

  if capacity.leftover_element(@supply, possible.map(one => @counts(one))) is some(element) {
    fail Unsolved.no_room_for(@elements[element])
  }
}

fn Chemistry.counts(self, one: Species) -> List<Int> {
  @elements.map(symbol => one.formula.count(symbol))
}

// The exhaust's enthalpy rises with its temperature, so the two limits show whether the flame lies
// between them, with no need to look beyond.
fn Chemistry.balance_energy(self, start: Limit, end: Limit) -> Exhaust {
  claim if succeeds { laws.is_equilibrium(result, @known, @feed, @bar) }
  claim if succeeds { laws.keeps_energy(result, @known, @feed) }
  claim if succeeds and start.kelvin <= end.kelvin { start.kelvin <= result.kelvin <= end.kelvin }
  claim if fails Unsolved.too_cold(limit) {
    identical(limit, start) and laws.is_colder_than(start.kelvin, @known, @feed, @bar)
  }

  claim if fails Unsolved.too_hot(limit) {
    identical(limit, end) and laws.is_hotter_than(end.kelvin, @known, @feed, @bar)
  }

  low = Point { x: start.kelvin, y: @surplus(@exhaust_at(start.kelvin)) }
  if low.y > search_tolerance { fail Unsolved.too_cold(start) }
  high = Point { x: end.kelvin, y: @surplus(@exhaust_at(end.kelvin)) }
  if high.y < -search_tolerance { fail Unsolved.too_hot(end) }

  found = @exhaust_at(root.find(low, high, search_tolerance, x => @surplus(@exhaust_at(x))))
  if not (@surplus(found).abs() <= energy_tolerance) { fail NotConverged {} }
  found
}

// The equilibrium at this temperature, whatever energy it holds.
fn Chemistry.exhaust_at(self, kelvin: F64) -> Exhaust {
  claim if succeeds {
    identical(result.kelvin, kelvin) and laws.is_equilibrium(result, @known, @feed, @bar)
  }

  problem = @problem_at(kelvin)
  mixture = equilibrium.solve(problem)
  gases = List.filled_by(@gases.size, gas => {
    Amount { name: @gases[gas].name, moles: mixture.gas_moles[gas] }
  })

  exhaust = Exhaust { kelvin, gases, soot_moles: mixture.soot_moles }
  proof atoms_carry_over(self, problem, mixture, exhaust)
  proof potentials_carry_over(self, problem, mixture, exhaust)
  exhaust
}

// How far the exhaust's enthalpy is above the feed's, in joules for each mole of atoms.
fn Chemistry.surplus(self, exhaust: Exhaust) -> F64 {
  claim identical(result, laws.energy_gained(exhaust, @known, @feed))

  (@enthalpy(exhaust) - @feed.enthalpy) / @supply.sum()
}

fn Chemistry.enthalpy(self, exhaust: Exhaust) -> F64 {
  claim identical(result, laws.energy_held(exhaust, @known, @feed))

  var enthalpy = 0.0
  for i, gas in @gases {
    invariant identical(
      enthalpy,
      range_list(0, i)
        .map(k => laws.moles_at(exhaust, k) * laws.tabulated(@gases[k], exhaust.kelvin).enthalpy)
        .sum(),
    )

    enthalpy += exhaust.gases[i].moles * properties(gas, exhaust.kelvin).enthalpy
  }

  if @soot is some(soot) {
    enthalpy += exhaust.soot_moles * properties(soot, exhaust.kelvin).enthalpy
  }

  enthalpy
}

// Pressure raises a gas's free energy from its value at 1 bar, and hardly affects a solid's.
fn Chemistry.problem_at(self, kelvin: F64) -> Problem {
  claim @poses(result, kelvin)

  Problem {
    supply: @supply,
    gases: @gases.map(gas => Gas {
      atoms: @counts(gas).map(count => F64(count)),
      free_energy: free_energy(gas, kelvin) + @bar.ln(),
    }),
    soot: @soot.map(soot => Soot {
      carbon: @elements.find("C") else panic("soot is only possible if carbon is supplied"),
      free_energy: free_energy(soot, kelvin),
    }),
  }
}

// In units of RT per mole, at 1 bar.
fn free_energy(one: Species, kelvin: F64) -> F64 {
  claim identical(result, laws.free_energy(one, kelvin))

  at = properties(one, kelvin)
  (at.enthalpy / kelvin - at.entropy) / gas_constant
}

fn properties(one: Species, kelvin: F64) -> Properties {
  claim identical(result, laws.tabulated(one, kelvin))

  one.properties_at(kelvin) else panic("the search stays within every product's rows")
}
