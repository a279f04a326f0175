import random

// With a share s of A2 split into atoms, the equilibrium constant is 4 s^2 / (1 - s^2).
test "a molecule splits as it should at constant pressure" {
  energy = each(-10.0, 0.0, 2.5, 300.0)
  gases: List<Gas> = [
    Gas { atoms: [2.0], free_energy: 0.0 },
    Gas { atoms: [1.0], free_energy: energy / 2.0 },
  ]
  split = (1.0 / (1.0 + 4.0 * energy.exp())).sqrt()
  moles = solve(Problem { supply: [2.0], gases }).gas_moles
  expect (moles[0] - (1.0 - split)).abs() < 1e-10
  expect (moles[1] / (2.0 * split) - 1.0).abs() < 1e-9
}

test "the checks refuse wrong answers" {
  twin = Gas { atoms: [1.0], free_energy: 0.0 }
  problem = Problem { supply: [2.0], gases: [twin, twin] }
  right = solve(problem)
  expect not conserves_atoms(problem, Mixture {
    ..right,
    gas_moles: [1.0, each(1.00000001, F64.nan())],
  })

  expect not conserves_atoms(problem, Mixture { ..right, gas_moles: [3.0, -1.0] })
  expect not conserves_atoms(problem, Mixture { ..right, gas_moles: [1.0, 1.0, 1.0] })
  expect not is_lowest(problem, Mixture { ..right, gas_moles: [1.00001, 0.99999] })
  expect not is_lowest(problem, Mixture { ..right, gas_moles: [2.0, 0.0] })
  expect not is_lowest(problem, Mixture { ..right, potentials: [each(0.0, 1e9, F64.nan())] })
  expect not is_lowest(problem, Mixture { ..right, potentials: [] })
}

// The free energy of a mixture, straight from its definition.
fn free_energy(problem: Problem, gas_moles: [F64]) -> F64 {
  var total = 0.0
  for index, moles in gas_moles {
    if moles > 0.0 {
      total += moles * (problem.gases[index].free_energy + (moles / gas_moles.sum()).ln())
    }
  }

  total
}

// Makes up some gases and a mixture of them, whose atoms are the supply. Many amounts are zero,
// whole or tiny, so that elements are often tied together or present only as traces.
fn made_up(seed: u64) -> (Problem, List<F64>) {
  var rng = random.new(seed)
  elements = 1 + rng.below(5)
  spread = [1.0, 30.0, 600.0][rng.below(3)]
  var problem = Problem { supply: List.filled(elements, 0.0), gases: [] }, amounts = List<F64>()
  for index in 0..elements + rng.below(10) {
    var atoms = List.filled_by(elements, _ => F64([0, 0, 0, 1, 1, 2, 3, 8][rng.below(8)]))
    atoms[index % elements] += 1.0
    sizes = [1.0, rng.float() + 0.01, (-30.0 * rng.float()).exp(), 0.0]
    moles = sizes[rng.below(if index < elements { 3 } else { 4 })]
    for element, count in atoms { problem.supply[element] += count * moles }
    problem.gases.push(Gas { atoms, free_energy: spread * (rng.float() - 0.5) })
    amounts.push(moles)
  }

  (problem, amounts)
}

test "made-up gases always settle, and no rival mixture is lower" (seed: u64) {
  (problem, rival) = made_up(seed)
  found = solve(problem).gas_moles
  for share in [1.0, 0.1, 0.001] {
    blend = List.filled_by(found.size, i => (1.0 - share) * found[i] + share * rival[i])
    expect free_energy(problem, found) <= free_energy(problem, blend) + 1e-8 * problem.supply.sum()
  }
}

// Steps that overshot, crawls under too much damping, and traces that rounding kept unsettled.
test "cases that earlier searches gave up on" {
  for seed in [
    6372, 24622, 33167, 36160, 36988, 38843, 41090, 42316, 48488, 52454, 57439, 65248, 65980, 72888,
    80980, 83472, 89639, 90401, 99286,
  ] {
    expect solve(made_up(u64(seed)).0) succeeds
  }
}

// The elements are C and O, and the gases are CO and CO2. Over soot, C + CO2 = 2 CO makes the
// square of CO's fraction half of CO2's, so each is half of the gas, with 2 C for every 3 O.
fn boudouard(carbon: F64) -> Problem {
  Problem {
    supply: [carbon, 3.0],
    gases: [
      Gas { atoms: [1.0, 1.0], free_energy: -10.0 },
      Gas { atoms: [1.0, 2.0], free_energy: -17.0 - F64(2).ln() },
    ],
    soot: Soot { carbon: 0, free_energy: -3.0 },
  }
}

test "soot takes the carbon that the gas can't keep" {
  carbon = each(2.000001, 2.5, 3.0, 1000.0)
  mixture = solve(boudouard(carbon))
  expect (mixture.soot_moles - (carbon - 2.0)).abs() < 1e-9
  expect mixture.gas_moles.all(moles => (moles - 1.0).abs() < 1e-9)
}

test "there's no soot while the gas can keep all of the carbon" {
  expect solve(boudouard(each(1.5, 1.8, 1.999999))).soot_moles == 0.0
}

test "soot counts from one ten-billionth of the carbon" {
  expect solve(boudouard(2.0 * (1.0 + 0.7e-10))).soot_moles == 0.0
  expect solve(boudouard(2.0 * (1.0 + 1.3e-10))).soot_moles.is_near(2.6e-10, 5e-11)
}

test "soot that would boil away isn't stable" {
  var problem = boudouard(1000.0)
  problem.gases.push(Gas { atoms: [1.0, 0.0], free_energy: -4.0 })
  expect solve(problem).soot_moles == 0.0
}

test "the check refuses soot that's missing, or that isn't stable" {
  expect not is_lowest(boudouard(2.5), solve(Problem { ..boudouard(2.5), soot: none }))
  expect not is_lowest(boudouard(1.8), Mixture { ..solve(boudouard(1.8)), soot_moles: 0.1 })
}

// Lets the first element of some made-up gases be solid too, with perhaps more of it supplied.
fn with_soot(gas_only: Problem, seed: u64) -> (Problem, F64) {
  var rng = random.new(seed), problem = copy gas_only
  extra = [0.0, 1e-6, 3.0][rng.below(3)] * problem.supply[0]
  problem.supply[0] += extra
  problem.soot = Soot {
    carbon: 0,
    free_energy: [1.0, 30.0, 300.0][rng.below(3)] * (rng.float() - 0.5),
  }

  (problem, extra)
}

test "made-up gases settle with soot too, and a rival mixture isn't lower" (seed: u64) {
  (gas_only, rival) = made_up(seed)
  if gas_only.supply.size == 1 { return }
  (problem, rival_soot) = with_soot(gas_only, ~seed)
  soot = problem.soot else panic("it was just added")
  found = solve(problem)
  expect free_energy(problem, found.gas_moles) + found.soot_moles * soot.free_energy
    <= free_energy(problem, rival) + rival_soot * soot.free_energy + 1e-7 * problem.supply.sum()
}

// Carbon vapor that overflowed, traces of carbon that were tied to other elements, and a search
// that stalled just short of its tolerance.
test "cases with soot that earlier searches gave up on" {
  for seed in [u64(8431), 8500, 2775, 11409, 13442, 122198, 1213261, 1534716, 877800] {
    expect solve(with_soot(made_up(seed).0, ~seed).0) succeeds
  }
}
