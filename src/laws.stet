// The laws that an exhaust has to obey, stated from the table and the feed. Only claims use them.
//
// They repeat their sums, limits and constants on purpose. If they shared the solver's, one slip
// would change both the answer and what judges it.
import ./flame { Exhaust }
import ./inlet { Stream }
import ./products { Limit }
import ./species { Properties, Species }

// The gases that this feed could form, in the table's order.
pub spec fn gases_for(known: [Species], feed: Stream) -> [Species] {
  known.filter(one => one.role == :gas and products.is_made_of(one, feed.atoms.keys()))
}

pub spec fn soot_for(known: [Species], feed: Stream) -> Species? {
  known.first_where(one => one.role == :soot and products.is_made_of(one, feed.atoms.keys()))
}

// Each of C, H, N, O and S that's supplied has its main product among the table's gases.
pub spec fn has_main_products(known: [Species], elements: [Text]) -> Bool {
  (not elements.has("C") or any one in known { is_gas(one, "C", 1, oxygen: 2) })
    and (not elements.has("H") or any one in known { is_gas(one, "H", 2, oxygen: 1) })
    and (not elements.has("N") or any one in known { is_gas(one, "N", 2, oxygen: 0) })
    and (not elements.has("O") or any one in known { is_gas(one, "O", 2, oxygen: 2) })
    and (not elements.has("S") or any one in known { is_gas(one, "S", 1, oxygen: 2) })
}

// It's a gas with these counts of the element and of oxygen, and no other atoms.
pub spec fn is_gas(one: Species, element: Text, count: Int, oxygen: Int) -> Bool {
  opaque
  one.role == :gas and every symbol: Text {
    one.formula.count(symbol)
      == if symbol == element { count } else if symbol == "O" { oxygen } else { 0 }
  }
}

// The exhaust lists each of those gases once, and has soot only if that could form.
pub spec fn lists_products(exhaust: Exhaust, known: [Species], feed: Stream) -> Bool {
  gases = gases_for(known, feed)
  exhaust.gases.size == gases.size
    and (every i, gas in gases { exhaust.gases[i].name == gas.name })
    and (soot_for(known, feed) is not none or exhaust.soot_moles == 0.0)
}

// No amount is negative, and each element comes out as it went in, to one part in a billion.
pub spec fn keeps_atoms(exhaust: Exhaust, known: [Species], feed: Stream) -> Bool {
  gases = gases_for(known, feed)
  lists_products(exhaust, known, feed)
    and exhaust.soot_moles >= 0.0
    and (every gas in exhaust.gases { gas.moles >= 0.0 })
    and every symbol, supplied in feed.atoms {
      in_gas = range_list(0, gases.size)
        .map(i => F64(gases[i].formula.count(symbol)) * exhaust.gases[i].moles)
        .sum()
      in_soot = if symbol == "C" and soot_for(known, feed) is not none {
        exhaust.soot_moles
      } else {
        0.0
      }

      ((in_gas + in_soot) / supplied - 1.0).abs() <= 1e-9
    }
}

// The enthalpy of the exhaust's gases and soot, in joules.
pub spec fn energy_held(exhaust: Exhaust, known: [Species], feed: Stream) -> F64 {
  opaque
  gases = gases_for(known, feed)
  in_gas = range_list(0, gases.size)
    .map(i => moles_at(exhaust, i) * tabulated(gases[i], exhaust.kelvin).enthalpy)
    .sum()
  if soot_for(known, feed) is some(soot) {
    in_gas + exhaust.soot_moles * tabulated(soot, exhaust.kelvin).enthalpy
  } else {
    in_gas
  }
}

// How far the exhaust's enthalpy is above the feed's, in joules for each mole of atoms.
pub spec fn energy_gained(exhaust: Exhaust, known: [Species], feed: Stream) -> F64 {
  opaque
  (energy_held(exhaust, known, feed) - feed.enthalpy) / feed.atoms.values().sum()
}

pub spec fn keeps_energy(exhaust: Exhaust, known: [Species], feed: Stream) -> Bool {
  energy_gained(exhaust, known, feed).abs() <= 0.01
}

// The exhaust and the heat together hold the feed's energy, as closely as a flame does alone.
pub spec fn gives_heat(exhaust: Exhaust, heat: F64, known: [Species], feed: Stream) -> Bool {
  gained = energy_held(exhaust, known, feed) + heat - feed.enthalpy
  (gained / feed.atoms.values().sum()).abs() <= 0.01
}

// The temperature is within the rows of every product that these elements could form.
pub spec fn is_within_rows(kelvin: F64, known: [Species], elements: [Text]) -> Bool {
  every one in known {
    if one.role != :inlet and products.is_made_of(one, elements) {
      one.rows[0].kelvin <= kelvin <= one.rows[one.rows.size - 1].kelvin
    }
  }
}

pub spec fn moles_at(exhaust: Exhaust, index: Int) -> F64 {
  exhaust.gases.get(index)?.moles else F64.nan()
}

// Beyond a species' rows these aren't numbers, so no law holds there.
pub spec fn tabulated(one: Species, kelvin: F64) -> Properties {
  opaque
  one.properties_at(kelvin) else Properties { enthalpy: F64.nan(), entropy: F64.nan() }
}

// Each element, in the feed's order, has a potential, in units of RT. Whatever is present has the
// chemical potential of its atoms, and soot that's absent has no less. Free energy is convex, so no
// other mixture is then lower.
pub spec fn is_lowest(
  exhaust: Exhaust,
  known: [Species],
  feed: Stream,
  bar: F64,
  potentials: [F64],
) -> Bool {
  opaque
  elements = feed.atoms.keys()
  total = exhaust.gases.map(gas => gas.moles).sum()
  potentials.size == elements.size
    and (every i, gas in gases_for(known, feed) {
      of_atoms = range_list(0, elements.size)
        .map(k => F64(gas.formula.count(elements[k])) * potentials[k])
        .sum()
      fraction = moles_at(exhaust, i) / total
      expected = (of_atoms - (free_energy(gas, exhaust.kelvin) + bar.ln())).exp()
      (fraction - expected).abs() <= 1e-7 * fraction + 1e-100
    })
    and if soot_for(known, feed) is some(soot) {
      any k, symbol in elements {
        drive = potentials[k] - free_energy(soot, exhaust.kelvin)
        symbol == "C" and drive <= 1e-7 and (exhaust.soot_moles == 0.0 or drive >= -1e-7)
      }
    } else {
      true
    }
}

pub spec fn is_equilibrium(exhaust: Exhaust, known: [Species], feed: Stream, bar: F64) -> Bool {
  keeps_atoms(exhaust, known, feed)
    and any potentials: List<F64> { is_lowest(exhaust, known, feed, bar, potentials) }
}

// (H - TS) / RT, at 1 bar.
pub spec fn free_energy(one: Species, kelvin: F64) -> F64 {
  opaque
  at = tabulated(one, kelvin)
  (at.enthalpy / kelvin - at.entropy) / 8.314462618
}

// The equilibrium at this temperature holds less energy than the feed, so the flame is hotter.
pub spec fn is_hotter_than(kelvin: F64, known: [Species], feed: Stream, bar: F64) -> Bool {
  opaque
  any exhaust: Exhaust {
    identical(exhaust.kelvin, kelvin)
      and is_equilibrium(exhaust, known, feed, bar)
      and energy_gained(exhaust, known, feed) < 0.0
  }
}

pub spec fn is_colder_than(kelvin: F64, known: [Species], feed: Stream, bar: F64) -> Bool {
  opaque
  any exhaust: Exhaust {
    identical(exhaust.kelvin, kelvin)
      and is_equilibrium(exhaust, known, feed, bar)
      and energy_gained(exhaust, known, feed) > 0.0
  }
}

// The limit is the first row of a product that this feed could form.
pub spec fn is_first_row(start: Limit, known: [Species], feed: Stream) -> Bool {
  opaque
  any one in known {
    one.role != :inlet
      and products.is_made_of(one, feed.atoms.keys())
      and products.starts_at(one, start)
  }
}

pub spec fn is_last_row(end: Limit, known: [Species], feed: Stream) -> Bool {
  opaque
  any one in known {
    one.role != :inlet
      and products.is_made_of(one, feed.atoms.keys())
      and products.ends_at(one, end)
  }
}
