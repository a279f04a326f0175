fn settled(supply: [F64], gases: [Gas], volume: F64 = 1.0) -> List<F64> {
  var vessel = Vessel(supply, gases)
  vessel.settle(volume.ln())
  vessel.moles()
}

fn expect_moles(found: [F64], expected: [F64]) {
  expect found.size == expected.size
  for gas, amount in expected { expect (found[gas] - amount).abs() <= 1e-10 }
}

// For A2 = 2 A, moles(A)^2 / moles(A2) is a constant, which gives a quadratic equation.
test "a molecule splits as the law of mass action says" {
  (energy, volume) = (each(-20.0, -1.0, 0.0, 3.0, 400.0), each(0.01, 1.0, 50.0))
  gases = [Gas { atoms: [2.0], free_energy: 0.0 }, Gas { atoms: [1.0], free_energy: energy / 2.0 }]
  constant = volume * (-energy).exp()
  single = 4.0 / (1.0 + (1.0 + 16.0 / constant).sqrt())
  moles = settled([2.0], gases, volume)
  expect (moles[1] / single - 1.0).abs() < 1e-10
  expect_moles(moles, [1.0 - single / 2.0, single])
}

// The elements are H and O.
const water = Gas { atoms: [2.0, 1.0], free_energy: -900.0 }
const hydrogen = Gas { atoms: [2.0, 0.0], free_energy: -15.0 }
const oxygen = Gas { atoms: [0.0, 2.0], free_energy: -25.0 }

test "a reaction runs to its end, however far from it the search starts" {
  expect_moles(settled([2.0, 3.0], [water, hydrogen, oxygen]), [1.0, 0.0, 1.0])
  expect_moles(settled([2.0, 1.0], [water, hydrogen, oxygen]), [1.0, 0.0, 0.0])
  expect_moles(settled([2.0, 1.0 - 1e-8], [water, hydrogen, oxygen]), [1.0 - 1e-8, 1e-8, 0.0])
}

test "there may be fewer gases than elements, or one that has to be absent" {
  expect_moles(settled([2.0, 1.0], [water]), [1.0])
  expect_moles(settled([2.0, 1.0], [water, oxygen]), [1.0, 0.0])
}

test "a supply that the gases can't hold never settles" {
  expect settled([2.0, 0.5], [water, oxygen]) fails NotConverged {}
}
