// Finds the mixture of ideal gases with the lowest free energy in a vessel of fixed volume.
//
// At that minimum, each element has a potential, and for every gas
//
//     ln(moles) = ln(volume) + atoms · potentials - free_energy
//
// So the search is over the few potentials, until the gases hold exactly the supply. That's the
// minimum of the convex function `total moles - supply · potentials`, and every step lowers it.
// Amounts are kept as logarithms, so none is ever negative, and traces keep their precision.
import math
import ./matrix

// The free energy is that of the pure gas at the burner's pressure, in units of RT per mole.
pub data Gas { atoms: List<F64>, free_energy: F64 }

pub data NotConverged {}

const rounding = 1e-14  // as a share of an element's supply
const max_rounds = 500

// The tolerance is a share of each element's supply. Damping keeps Newton's equations solvable
// where the main gases tie two elements together, as they do in a cool flame with just enough air.
// A rough search is so damped that it leaves such ties alone, and still passes the final check on
// atoms.
table Search | tolerance: F64 | damping: F64 {
  precise    | 1e-11          | 1e-14
  rough      | 5e-10          | 1e-6
}

// Volume is measured by the moles of gas that would fill it at the burner's pressure. A gas with no
// atoms, as carbon vapor is over soot, may have an infinite amount, so sums skip their zero terms.
pub type Vessel {
  supply: List<F64>,
  atoms: List<List<F64>>,
  log_volume: F64,
  log_moles: List<F64>,
  pub readonly potentials: List<F64>,
}

pub fn Vessel.new(supply: [F64], gases: [Gas]) -> Vessel {
  Vessel {
    supply,
    atoms: gases.map(gas => gas.atoms),
    log_volume: 0.0,
    log_moles: gases.map(gas => -gas.free_energy),
    potentials: List.filled(supply.size, 0.0),
  }
}

pub fn Vessel.moles(self) -> List<F64> { @log_moles.map(amount => amount.exp()) }

// Brings the gases to equilibrium in this volume, starting from the potentials of the last one.
pub fn Vessel.settle(edit self, log_volume: F64) {
  for edit amount in @log_moles { amount += log_volume - @log_volume }
  @log_volume = log_volume
  if not (@balance(:precise) or @balance(:rough)) { fail NotConverged {} }
}

// Where many potentials fit the supply, finds some that are close to these.
pub fn Vessel.settle_near(edit self, potentials: [F64]) {
  @move(List.filled_by(potentials.size, element => potentials[element] - @potentials[element]), 1.0)
  if not @balance(:rough) { fail NotConverged {} }
}

// Returns whether the gases came to hold the supply.
fn Vessel.balance(edit self, search: Search) -> Bool {
  for _ in 0..max_rounds {
    for element in 0..@supply.size { @balance_alone(element) }
    moles = @moles()
    shortfall = @shortfall(moles)
    if every i, missing in shortfall { missing.abs() <= search.tolerance * @supply[i] } {
      return true
    }

    @balance_together(moles, shortfall, search.damping)
  }

  false
}

// The moles of each element that are supplied, but that the gases don't hold. Mere rounding
// counts as none, since chasing it in a plentiful element would keep a scarce one from settling.
fn Vessel.shortfall(self, moles: [F64]) -> List<F64> {
  List.filled_by(@supply.size, element => {
    var held = 0.0
    for gas, atoms in @atoms {
      if atoms[element] > 0.0 { held += atoms[element] * moles[gas] }
    }

    missing = @supply[element] - held
    if missing.abs() <= rounding * @supply[element] { 0.0 } else { missing }
  })
}

// Moves one element's potential until that element balances. A step from below may overshoot, and
// from then on they approach from above.
fn Vessel.balance_alone(edit self, element: Size) {
  for _ in 0..max_rounds {
    change = @step_alone(element)
    @potentials[element] += change
    for gas, atoms in @atoms { @log_moles[gas] += change * atoms[element] }
    if not (change.abs() > 1e-6) { return }
  }
}

// A Newton step on the logarithm of what the gases hold of one element. That works from any
// distance, even where the amounts would overflow or vanish.
fn Vessel.step_alone(self, element: Size) -> F64 {
  var largest = -F64.infinity()
  for gas, atoms in @atoms {
    if atoms[element] > 0.0 { largest = max(largest, @log_moles[gas]) }
  }

  var held = 0.0, slope = 0.0
  for gas, atoms in @atoms {
    if atoms[element] == 0.0 { continue }
    share = atoms[element] * (@log_moles[gas] - largest).exp()
    held += share
    slope += share * atoms[element]
  }

  ((@supply[element] / held).ln() - largest) * held / slope
}

// Moves all of the potentials by a Newton step, which is halved until it's an improvement.
fn Vessel.balance_together(edit self, moles: [F64], shortfall: [F64], damping: F64) {
  direction = matrix.solve(@curvature(moles, damping), copy shortfall)
  growth = @atoms.map(atoms => math.dot(atoms, direction))
  descent = math.dot(shortfall, direction)

  var length = 1.0
  while not (@excess(moles, growth, length) <= 0.9 * length * descent) {
    length /= 2.0
    if length == 0.0 { return }
  }

  @move(direction, length)
}

fn Vessel.move(edit self, direction: [F64], length: F64) {
  for element, change in direction { @potentials[element] += length * change }
  for gas, atoms in @atoms { @log_moles[gas] += length * math.dot(atoms, direction) }
}

// How quickly each element's holdings rise with each potential.
fn Vessel.curvature(self, moles: [F64], damping: F64) -> List<List<F64>> {
  var rows = List.filled(@supply.size, List.filled(@supply.size, 0.0))
  for gas, atoms in @atoms {
    for row, count in atoms {
      if count == 0.0 { continue }
      for column, other in atoms { rows[row][column] += count * other * moles[gas] }
    }
  }

  for element, edit row in rows { row[element] += damping * (row[element] + @supply[element]) }
  rows
}

// How far the total moles after a step exceed their linear prediction. Subtracting two totals would
// lose this to rounding near the answer.
fn Vessel.excess(self, moles: [F64], growth: [F64], length: F64) -> F64 {
  var total = 0.0
  for gas, amount in moles {
    change = length * growth[gas]
    if change == 0.0 { continue }
    total += if change < 1.0 {
      amount * (change.expm1() - change)
    } else {
      // The amount may have underflowed.
      (@log_moles[gas] + change).exp() - amount * (1.0 + change)
    }
  }

  total
}
