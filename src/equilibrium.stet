// Finds the mixture with the lowest free energy at one temperature and pressure.
import math
import ./root { Point }
import ./vessel { Gas, NotConverged, Vessel }

// `supply` is the moles of each element, and every gas lists its atoms in that order.
pub data Problem { supply: List<F64>, gases: List<Gas>, soot: Soot? = none }

// Solid carbon, and carbon's place in the supply. Some other element has to be supplied too.
pub data Soot { carbon: Size, free_energy: F64 }

// The potentials, one for each element, are the evidence that no mixture is lower.
pub data Mixture { gas_moles: List<F64>, soot_moles: F64 = 0.0, potentials: List<F64> }

// Soot is the difference of two totals, so under this share of the carbon, it can't be told from 0.
const least_soot = 1e-10

// The products have to be able to hold the supply, or this fails.
pub fn solve(problem: Problem) -> Mixture {
  claim if succeeds {
    conserves_atoms(problem, result) and is_lowest(problem, result)
  }

  mixture = search(problem)
  if not (conserves_atoms(problem, mixture) and is_lowest(problem, mixture)) {
    fail NotConverged {}
  }

  mixture
}

// Checks that no amount is negative, and that each element is kept to one part in a billion.
pub fn conserves_atoms(problem: Problem, mixture: Mixture) -> Bool {
  if mixture.gas_moles.size != problem.gases.size { return false }
  if not (mixture.soot_moles >= 0.0 and mixture.gas_moles.all(moles => moles >= 0.0)) {
    return false
  }

  every element, supplied in problem.supply {
    in_soot = if problem.soot?.carbon == element { mixture.soot_moles } else { 0.0 }
    ((in_gas(problem, mixture.gas_moles, element) + in_soot) / supplied - 1.0).abs() <= 1e-9
  }
}

fn in_gas(problem: Problem, gas_moles: [F64], element: Size) -> F64 {
  claim identical(
    result,
    range_list(0, problem.gases.size)
      .map(i => problem.gases[i].atoms[element] * gas_moles[i])
      .sum(),
  )

  var held = 0.0
  for i, gas in problem.gases { held += gas.atoms[element] * gas_moles[i] }
  held
}

// Checks that the chemical potential of whatever is present is the sum of its atoms' potentials,
// and that absent soot's is no less. Free energy is convex, so no other mixture is then lower.
pub fn is_lowest(problem: Problem, mixture: Mixture) -> Bool {
  if mixture.potentials.size != problem.supply.size { return false }
  total = mixture.gas_moles.sum()
  are_gases_settled = every index, gas in problem.gases {
    fraction = mixture.gas_moles[index] / total
    expected = (potential_of(gas, mixture.potentials) - gas.free_energy).exp()
    (fraction - expected).abs() <= 1e-7 * fraction + 1e-100
  }

  if not are_gases_settled { return false }

  soot = problem.soot else return mixture.soot_moles == 0.0
  drive = mixture.potentials[soot.carbon] - soot.free_energy
  drive <= 1e-7 and (mixture.soot_moles == 0.0 or drive >= -1e-7)
}

fn potential_of(gas: Gas, potentials: [F64]) -> F64 {
  claim identical(
    result,
    range_list(0, potentials.size).map(k => gas.atoms[k] * potentials[k]).sum(),
  )

  var total = 0.0
  for k, potential in potentials { total += gas.atoms[k] * potential }
  total
}

// Looks for the volume that the gases just fill at the burner's pressure.
fn search(problem: Problem) -> Mixture {
  var trials = Trials {
    clean: Vessel(problem.supply, problem.gases),
    sooty: problem.soot.map(soot => vessel_over_soot(problem, soot)),
  }

  (smallest, largest) = log_volume_bounds(problem)
  low = Point { x: smallest, y: trials.spare_room(problem, smallest) }
  high = Point { x: largest, y: trials.spare_room(problem, largest) }
  trials.settle(problem, root.find(low, high, 1e-11, x => trials.spare_room(problem, x)))
}

// The same gases, with no soot and with as much as they want.
type Trials { clean: Vessel, sooty: Vessel? }

// Soot fixes carbon's potential, so carbon drops out of the balance and into the free energies.
fn vessel_over_soot(problem: Problem, soot: Soot) -> Vessel {
  var supply = copy problem.supply, gases = copy problem.gases
  _ = supply.remove(soot.carbon)
  for edit gas in gases {
    gas.free_energy -= gas.atoms.remove(soot.carbon) * soot.free_energy
  }

  Vessel(supply, gases)
}

// Soot is stable if the gas above it leaves some of the carbon over.
fn Trials.settle(edit self, problem: Problem, log_volume: F64) -> Mixture {
  soot = problem.soot else {
    @clean.settle(log_volume)
    return without_soot(@clean)
  }

  edit sooty = @sooty else panic("there's a vessel for soot")
  sooty.settle(log_volume)
  gas_moles = sooty.moles()
  var potentials = copy sooty.potentials
  potentials.insert(soot.carbon, soot.free_energy)

  carbon = problem.supply[soot.carbon]
  spare = carbon - in_gas(problem, gas_moles, soot.carbon)
  if spare > least_soot * carbon { return Mixture { gas_moles, soot_moles: spare, potentials } }
  if spare >= -least_soot * carbon { return Mixture { gas_moles, potentials } }

  // The two vessels only disagree about soot if the gases tie a trace of carbon to plentiful
  // elements. Then many potentials fit, and those just below soot's show that it isn't stable.
  @clean.settle(log_volume)
  if @clean.potentials[soot.carbon] > soot.free_energy { @clean.settle_near(potentials) }
  without_soot(@clean)
}

fn without_soot(gases: Vessel) -> Mixture {
  Mixture { gas_moles: gases.moles(), potentials: gases.potentials }
}

// This is negative if the mixture's pressure in this volume is above the burner's.
fn Trials.spare_room(edit self, problem: Problem, log_volume: F64) -> F64 {
  log_volume - math.sum(@settle(problem, log_volume).gas_moles).ln()
}

// The gas takes the least room if it's only what can't be soot, all in the largest molecules, and
// the most as single atoms.
fn log_volume_bounds(problem: Problem) -> (F64, F64) {
  most_atoms = problem.gases.map(gas => math.sum(gas.atoms)).max() else panic("there's a gas")
  var volatile = copy problem.supply
  if problem.soot is some(soot) { volatile[soot.carbon] = 0.0 }
  ((math.sum(volatile) / most_atoms).ln() - 1.0, math.sum(problem.supply).ln() + 1.0)
}
