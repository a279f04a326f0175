import tasks

// The elements are C, H and O, and the products are CO2, H2O and O2.
const complete: List<List<Int>> = [[1, 0, 2], [0, 2, 1], [0, 0, 2]]

test "complete products hold a lean flame, but not a rich one" {
  expect leftover_element([1.0, 4.0, each(4.0, 4.1, 1e30)], complete) is none
  expect leftover_element([1.0, 4.0, each(3.99999999999, 3.999999999, 2.0, 1e-30)], complete)
    is some(0 | 1)
}

test "a supply that misses only by rounding fits" {
  expect leftover_element([0.1 + 0.2, 1.2, 1.2], complete) is none
}

test "even a trace of an element has to go somewhere" {
  expect leftover_element([2.0, 1e-300], [[2, 0]]) == 1
  expect leftover_element([2.0], []) == 0
}

// The first cycles if a tie always goes to the first row, and the second if it goes to the last.
test "ties don't send the search round in circles" {
  products: List<List<Int>> = each(
    [
      [9, 3, 9, 1, 6, 2],
      [20, 3, 8, 2, 0, 8],
      [2, 0, 3, 1, 0, 0],
      [0, 3, 20, 20, 1, 0],
      [3, 1, 3, 1, 8, 8],
      [20, 0, 8, 2, 3, 0],
      [1, 8, 1, 2, 0, 1],
      [3, 20, 0, 0, 3, 3],
    ],
    [
      [3, 5, 7, 6, 7],
      [0, 8, 3, 1, 2],
      [2, 20, 1, 8, 0],
      [0, 3, 2, 2, 3],
      [20, 20, 8, 8, 8],
      [1, 20, 3, 2, 2],
      [8, 20, 20, 0, 0],
    ],
  )
  supply = products[0].map(count => F64(count))
  limits = tasks.Limits { cpu: :total(5s) }
  expect tasks.isolated(limits: limits, () => leftover_element(supply, products)) is none
}

type Few = Int where 0 <= it <= 5

// With two elements, the supply fits if its ratio lies between those of two products.
test "agrees with plane geometry" (pairs: List<(Few, Few)>, first: Few, second: Few) {
  products = pairs.filter(((a, b)) => a + b > 0)
  (x, y) = (first + 1, second + 1)
  fits = products.any(((a, b)) => a * y <= b * x) and products.any(((a, b)) => a * y >= b * x)
  atoms: List<List<Int>> = products.map(((a, b)) => [a, b])
  expect (leftover_element([F64(x) / 7.0, F64(y) / 7.0], atoms) is none) == fits
}

test "whatever is made from the products fits" (mixture: List<([Few; 4], Few)>) {
  var products: List<List<Int>> = [[1, 1, 1, 1]], supply = [0.1; 4]
  for (atoms, tenths) in mixture {
    products.push(atoms.map(count => Int(count)))
    for element, count in atoms { supply[element] += F64(count * tenths) / 10.0 }
  }

  expect leftover_element(supply, products) is none
}
