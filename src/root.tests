// Returns the root between 0 and 10, and how many calls it took.
fn search(f: fn(F64) -> F64) -> (F64, Int) {
  var calls = 0
  x = find(Point { x: 0.0, y: f(0.0) }, Point { x: 10.0, y: f(10.0) }, 1e-12, x => {
    expect 0.0 < x < 10.0
    calls += 1
    f(x)
  })

  (x, calls)
}

test "a smooth function takes few calls" {
  (x, calls) = search(x => x * x - 2.0)
  expect x.is_near(F64(2).sqrt(), 1e-12) and calls < 20
}

test "a very lopsided function is still solved" {
  (x, calls) = search(x => (70.0 * (x - 1.0)).exp() - 1.0)
  expect x.is_near(1.0, 1e-12) and calls < 60
}

test "a root at either end takes no calls" {
  expect search(x => x) == (0.0, 0)
  expect search(x => x - 10.0) == (10.0, 0)
}

test "the search ends at a jump, even one to NaN" {
  beyond = each(1.0, F64.infinity(), F64.nan())
  expect search(x => if x < 3.0 { -1.0 } else { beyond }).0 == F64(3).nextafter(0.0)
}
