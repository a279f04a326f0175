import ./flame { Amount }
import ./samples

fn reference(known: [Species], fuel: Str, elements: Str, fuel_kelvin: F64 = 298.15) -> Reference {
  blend = inlet.read_blend(known, fuel, fuel_kelvin)
  Reference(known, blend.ingredients, samples.elements(elements))
}

// A table with these rows and oxygen, which every burner supplies.
fn table_of(rows: Str) -> List<Species> { samples.table_of("O2,gas,298.15,0,205 {rows}") }

test "well-known lower heating values" {
  (fuel, kilojoules) = each(
    ("CH4", 802.3),
    ("H2", 241.8),
    ("CO", 283.0),
    ("C(s)", 393.5),
    ("NH3", 316.8),
    ("C2H5OH(l)", 1234.8),
    ("H2:1,N2:1,Ar:1,CO2:1", 241.8 / 4.0),
  )
  expect reference(samples.all(), fuel, "C H O N Ar").fuel_value.is_near(1000.0 * kilojoules, 500.0)
}

test "sulfur burns to SO2, and nitrogen to N2" {
  known = table_of("SO2,gas,298.15,-297,248 N2,gas,298.15,1,192 S4N4(s),inlet,298.15,460,")
  expect reference(known, "S4N4(s)", "S N O").fuel_value == 1000.0 * (460.0 + 4.0 * 297.0 - 2.0)
}

test "steam is the first gas with its atoms, however that's spelled" {
  known = table_of(
    "H2,inlet,298.15,0, H2O(l),inlet,298.15,-286, H4O2,gas,298.15,-500,290 "
      + "HOH(g),gas,298.15,-240,189 H2O,gas,298.15,-242,189"
  )
  expect reference(known, "H2", "H O").fuel_value == 240_000.0
}

const hydrogen_rows = "H2,inlet,298.15,0, H2O,gas,298.15,-240,189"

test "a burnt gas is needed at 298.15 K just if its element is supplied" {
  known = table_of("{hydrogen_rows} CO2,gas,400,-390,225 SO2,gas,400,-293,260 N2,gas,400,3,200")
  expect reference(known, "H2", "H O Ar") succeeds
  (symbol, gas) = each(("C", "CO2"), ("S", "SO2"), ("N", "N2"))
  expect reference(known, "H2", "H O {symbol}") fails Lacking { name } and name == gas
}

test "a fuel or a product is needed at 298.15 K just if it takes part" {
  known = table_of("{hydrogen_rows} H2,inlet,300,0.05, H2O2(l),inlet,300,-188, Ar,gas,300,0,155")
  expect reference(known, "H2:1,H2O2(l):0", "H O") succeeds
  expect reference(known, "H2,H2O2(l)", "H O", fuel_kelvin: 300.0) fails Lacking { name: "H2O2(l)" }
  expect reference(known, "H2", "H O Ar") fails Lacking { name: "Ar" }

  sooty = table_of("{hydrogen_rows} CO2,gas,298.15,-394,214 C(s),soot,300,0,6")
  expect reference(sooty, "H2", "H O C") fails Lacking { name: "C(s)" }
}

// A quarter of the carbon is left as soot, which takes 100 of its 400 kJ. The air brings 20 kJ
// more.
test "percents that can be worked out by hand" {
  known = table_of("CO2,gas,298.15,-398,214 C(s),soot,298.15,2,6")
  feed = Stream { atoms: Map.of_pairs([("C", 1.0), ("O", 1.5)]), enthalpy: 22_000.0 }
  exhaust = Exhaust {
    kelvin: 2000.0,
    gases: [Amount { name: "CO2", moles: 0.75 }],
    soot_moles: 0.25,
  }

  found = reference(known, "C(s)", "C O").percents(Cooled { exhaust, heat: 200_000.0 }, feed)
  expect found == Percents { heat: 50.0, flue: 30.0, unburnt: 25.0 }
}

fn Reference.has_percents(self) -> Bool {
  exhaust = Exhaust { kelvin: 400.0, gases: [], soot_moles: 0.0 }
  @percents(Cooled { exhaust, heat: 1000.0 }, Stream {}) is not none
}

// It takes all of the hydrogen's 240 kJ to dry six moles of water.
test "a fuel that only just dries its own water has no percents, however its parts round" {
  known = table_of("{hydrogen_rows} H2O(l),inlet,298.15,-280,")
  (hydrogen, water) = each(("1", "6"), ("0.1", "0.6"), ("0.7", "4.2"), ("1.1", "6.6"))
  even = reference(known, "H2:{hydrogen},H2O(l):{water}", "H O")
  expect even.fuel_value == 0.0 and not even.has_percents()
  expect reference(known, "H2:1,H2O(l):5.999999", "H O").has_percents()
  expect not reference(known, "H2:1,H2O(l):6.000001", "H O").has_percents()
}

test "a percent that overflows a float isn't given" {
  trace = reference(table_of("{hydrogen_rows} Ar,gas,298.15,0,155"), "Ar:1,H2:1e-315", "H O Ar")
  expect trace.fuel_value > 0.0 and not trace.has_percents()
}
