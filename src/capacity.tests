// The elements are C, H and O, and the products are CO2, H2O and O2.
const complete: List<List<Int>> = [[1, 0, 2], [0, 2, 1], [0, 0, 2]]

test "complete products hold a lean flame, but not a rich one" {
  expect leftover_element([1.0, 4.0, each(4.0, 4.1, 1e30)], complete) is none
  expect leftover_element([1.0, 4.0, each(3.99999999999, 3.999999999, 2.0, 1e-30)], complete)
    is some(0 | 1)
}

test "a supply that misses only by rounding fits" {
  expect leftover_element([0.1 + 0.2, 1.2, 1.2], complete) is none
}

test "even a trace of an element has to go somewhere" {
  expect leftover_element([2.0, 1e-300], [[2, 0]]) == 1
  expect leftover_element([2.0], []) == 0
}

type Few = Int where 0 <= it <= 5

// With two elements, the supply fits if its ratio lies between those of two products.
test "agrees with plane geometry" (pairs: List<(Few, Few)>, first: Few, second: Few) {
  products = pairs.filter(((a, b)) => a + b > 0)
  (x, y) = (first + 1, second + 1)
  fits = products.any(((a, b)) => a * y <= b * x) and products.any(((a, b)) => a * y >= b * x)
  atoms: List<List<Int>> = products.map(((a, b)) => [a, b])
  expect (leftover_element([F64(x) / 7.0, F64(y) / 7.0], atoms) is none) == fits
}

test "whatever is made from the products fits" (mixture: List<([Few; 4], Few)>) {
  var products: List<List<Int>> = [[1, 1, 1, 1]], supply = [0.1; 4]
  for (atoms, tenths) in mixture {
    products.push(atoms.map(count => Int(count)))
    for element, count in atoms { supply[element] += F64(count * tenths) / 10.0 }
  }

  expect leftover_element(supply, products) is none
}
