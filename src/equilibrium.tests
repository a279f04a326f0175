import random

// With a share s of A2 split into atoms, the equilibrium constant is 4 s^2 / (1 - s^2).
test "a molecule splits as it should at constant pressure" {
  energy = each(-10.0, 0.0, 2.5, 300.0)
  gases: List<Gas> = [
    Gas { atoms: [2.0], free_energy: 0.0 },
    Gas { atoms: [1.0], free_energy: energy / 2.0 },
  ]
  split = (1.0 / (1.0 + 4.0 * energy.exp())).sqrt()
  moles = solve(Problem { supply: [2.0], gases }).gas_moles
  expect (moles[0] - (1.0 - split)).abs() < 1e-10
  expect (moles[1] / (2.0 * split) - 1.0).abs() < 1e-9
}

test "the checks refuse wrong answers" {
  twin = Gas { atoms: [1.0], free_energy: 0.0 }
  problem = Problem { supply: [2.0], gases: [twin, twin] }
  right = solve(problem)
  expect not conserves_atoms(problem, Mixture {
    ..right,
    gas_moles: [1.0, each(1.00000001, F64.nan())],
  })

  expect not conserves_atoms(problem, Mixture { ..right, gas_moles: [3.0, -1.0] })
  expect not is_lowest(problem, Mixture { ..right, gas_moles: [1.00001, 0.99999] })
  expect not is_lowest(problem, Mixture { ..right, gas_moles: [2.0, 0.0] })
  expect not is_lowest(problem, Mixture { ..right, potentials: [each(0.0, 1e9, F64.nan())] })
}

// The free energy of a mixture, straight from its definition.
fn free_energy(problem: Problem, gas_moles: [F64]) -> F64 {
  var total = 0.0
  for index, moles in gas_moles {
    if moles > 0.0 {
      total += moles * (problem.gases[index].free_energy + (moles / gas_moles.sum()).ln())
    }
  }

  total
}

// Makes up some gases and a mixture of them, whose atoms are the supply. Many amounts are zero,
// whole or tiny, so that elements are often tied together or present only as traces.
fn made_up(seed: u64) -> (Problem, List<F64>) {
  var rng = random.new(seed)
  elements = 1 + rng.below(5)
  spread = [1.0, 30.0, 600.0][rng.below(3)]
  var problem = Problem { supply: List.filled(elements, 0.0), gases: [] }, amounts = List<F64>()
  for index in 0..elements + rng.below(10) {
    var atoms = List.filled_by(elements, _ => F64([0, 0, 0, 1, 1, 2, 3, 8][rng.below(8)]))
    atoms[index % elements] += 1.0
    sizes = [1.0, rng.float() + 0.01, (-30.0 * rng.float()).exp(), 0.0]
    moles = sizes[rng.below(if index < elements { 3 } else { 4 })]
    for element, count in atoms { problem.supply[element] += count * moles }
    problem.gases.push(Gas { atoms, free_energy: spread * (rng.float() - 0.5) })
    amounts.push(moles)
  }

  (problem, amounts)
}

test "made-up gases always settle, and no rival mixture is lower" (seed: u64) {
  (problem, rival) = made_up(seed)
  found = solve(problem).gas_moles
  for share in [1.0, 0.1, 0.001] {
    blend = List.filled_by(found.size, i => (1.0 - share) * found[i] + share * rival[i])
    expect free_energy(problem, found) <= free_energy(problem, blend) + 1e-8 * problem.supply.sum()
  }
}

// Steps that overshot, crawls under too much damping, and traces that rounding kept unsettled.
test "cases that earlier searches gave up on" {
  for seed in [
    6372, 24622, 33167, 36160, 36988, 38843, 41090, 42316, 48488, 52454, 57439, 65248, 65980, 72888,
    80980, 83472, 89639, 90401, 99286,
  ] {
    _ = solve(made_up(u64(seed)).0)
  }
}
