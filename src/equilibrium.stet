// Finds the mixture with the lowest free energy at one temperature and pressure.
import math
import ./root { Point }
import ./vessel { Gas, NotConverged, Vessel }

// `supply` is the moles of each element, and every gas lists its atoms in that order.
pub data Problem { supply: List<F64>, gases: List<Gas> }

// The potentials, one for each element, are the evidence that no mixture is lower.
pub data Mixture { gas_moles: List<F64>, potentials: List<F64> }

// The products have to be able to hold the supply, or this fails.
pub fn solve(problem: Problem) -> Mixture {
  claim if succeeds {
    conserves_atoms(problem, result) and is_lowest(problem, result)
  }

  mixture = search(problem)
  if not (conserves_atoms(problem, mixture) and is_lowest(problem, mixture)) {
    fail NotConverged {}
  }

  mixture
}

// Checks that no amount is negative, and that each element is kept to one part in a billion.
pub fn conserves_atoms(problem: Problem, mixture: Mixture) -> Bool {
  mixture.gas_moles.all(moles => moles >= 0.0) and every element, supplied in problem.supply {
    held = math.sum_of_pairs(
      problem.gases,
      mixture.gas_moles,
      (gas, moles) => gas.atoms[element] * moles,
    )
    (held / supplied - 1.0).abs() <= 1e-9
  }
}

// Checks that each gas's chemical potential is the sum of its atoms' potentials. Free energy is
// convex, so no other mixture of the same atoms is then lower.
pub fn is_lowest(problem: Problem, mixture: Mixture) -> Bool {
  total = math.sum(mixture.gas_moles)
  every index, gas in problem.gases {
    fraction = mixture.gas_moles[index] / total
    expected = (math.dot(gas.atoms, mixture.potentials) - gas.free_energy).exp()
    (fraction - expected).abs() <= 1e-7 * fraction + 1e-100
  }
}

// Looks for the volume that the gases just fill at the burner's pressure.
fn search(problem: Problem) -> Mixture {
  var gases = Vessel(problem.supply, problem.gases)
  (smallest, largest) = log_volume_bounds(problem)
  low = Point { x: smallest, y: spare_room(settle(edit gases, smallest), smallest) }
  high = Point { x: largest, y: spare_room(settle(edit gases, largest), largest) }
  log_volume = root.find(low, high, 1e-11, x => spare_room(settle(edit gases, x), x))
  settle(edit gases, log_volume)
}

fn settle(edit gases: Vessel, log_volume: F64) -> Mixture {
  gases.settle(log_volume)
  Mixture { gas_moles: gases.moles(), potentials: gases.potentials }
}

// This is negative if the mixture's pressure is above the burner's.
fn spare_room(mixture: Mixture, log_volume: F64) -> F64 {
  log_volume - math.sum(mixture.gas_moles).ln()
}

// The gas takes the least room if it's all in the largest molecules, and the most as single atoms.
fn log_volume_bounds(problem: Problem) -> (F64, F64) {
  most_atoms = problem.gases.map(gas => math.sum(gas.atoms)).max() else panic("there's a gas")
  atoms = math.sum(problem.supply)
  ((atoms / most_atoms).ln() - 1.0, atoms.ln() + 1.0)
}
