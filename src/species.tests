// A gas whose heat capacity is 20 J/(mol K) up to 1000 K, and 30 above that.
fn exact(kelvin: F64) -> Properties {
  capacity = if kelvin <= 1000.0 { 20.0 } else { 30.0 }
  Properties {
    enthalpy: capacity * (kelvin - 1000.0),
    entropy: 200.0 + capacity * (kelvin / 1000.0).ln(),
  }
}

fn tabulated(temperatures: [F64]) -> Species {
  rows = temperatures.map(kelvin => Row { kelvin, properties: exact(kelvin) })
  Species { name: "Ar", formula: formula.parse("Ar"), role: :gas, rows }
}

test "a constant heat capacity is followed exactly between rows" {
  kelvin = each(300.0, 300.001, 650.0, 1000.0, 1000.5, 2999.0, 3000.0)
  found = tabulated([300.0, 1000.0, 3000.0]).properties_at(kelvin) else panic("it's in range")
  expect (found.enthalpy - exact(kelvin).enthalpy).abs() < 1e-9
  expect (found.entropy - exact(kelvin).entropy).abs() < 1e-12
}

test "there are no properties even just outside the rows" {
  kelvin = each(F64(300).nextafter(0.0), F64(3000).nextafter(4000.0), 0.0, F64.nan())
  expect tabulated([300.0, 1000.0, 3000.0]).properties_at(kelvin) is none
}

test "a single row covers just its own temperature" {
  expect tabulated([298.15]).properties_at(298.15) == exact(298.15)
  expect tabulated([298.15]).properties_at(each(298.0, 298.2)) is none
}
