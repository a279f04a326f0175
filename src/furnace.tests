import ./inlet
import ./samples

// The furnace is set up from the whole sample table, and its exhaust may have only `known`.
fn fire(known: [Species], air: Str, air_ratio: F64, exit_kelvin: F64) -> Balance {
  (whole, feed) = (samples.all(), samples.burner_of("CH4", air).feed(air_ratio))
  fuel = inlet.read_blend(whole, "CH4", 298.15).ingredients
  Furnace(whole, fuel, feed.atoms.keys(), exit_kelvin).balance(known, feed, 100.0)
}

test "a lean exhaust that's cooled to 298.15 K gives up the whole heating value" {
  found = fire(samples.all(), "O2:21,N2:79", each(1.0, 1.1, 50.0), 298.15)
  percents = found.percents else panic("the table has all that's needed")
  expect percents.heat.is_near(100.0, 1e-6)
  expect percents.flue.abs() < 1e-6 and percents.unburnt.abs() < 1e-6
}

test "there's a balance even if the flame is too hot for the table" {
  found = fire(samples.all(), "O2", 1.0, 1000.0)
  expect found.flame is :unknown(:too_hot(_))
  expect found.cooled.exhaust.kelvin == 1000.0 and found.percents is not none
}

test "there's no balance if the products can't hold the atoms, even if there are no products" {
  expect fire(samples.only(each("CO2 H2O O2", "Ar")), "O2", 0.5, 1000.0) fails Unsolved.no_room_for(
    _
  )
}

// The solver's rounding, of up to one part in 10^11, is then worth more than the last printed
// place.
test "the books balance with a billion moles of recycled exhaust" {
  found = fire(samples.all(), "O2,CO2,H2O", each(1e7, 1e8, 1e9), each(298.15, 450.0, 2500.0))
  percents = found.percents else panic("the table has all that's needed")
  expect (percents.heat + percents.flue + percents.unburnt).is_near(100.0, 0.001)
}
