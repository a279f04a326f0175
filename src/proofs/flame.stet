// Lemmas that carry the solver's checks, which go by position, over to the laws, which go by
// symbol.
part of flame

proof fn filter_twice(known: [Species], feed: Stream) {
  spec possible =
    known.filter(one => one.role != :inlet and products.is_made_of(one, feed.atoms.keys()))
  claim identical(possible.filter(one => one.role == :gas), laws.gases_for(known, feed))

  if known.size > 0 { filter_twice(known[..known.size - 1], feed) }
}

proof fn names_match(exhaust: Exhaust, known: [Species], feed: Stream) {
  require laws.lists_products(exhaust, known, feed)
  claim every gas in exhaust.gases {
    any one in known {
      one.name == gas.name and products.is_made_of(one, feed.atoms.keys())
    }
  }

  claim every one in known {
    if one.role == :gas and products.is_made_of(one, feed.atoms.keys()) {
      any gas in exhaust.gases { gas.name == one.name }
    }
  }
}

// The problem is this chemistry at this temperature.
spec fn Chemistry.poses(self, problem: Problem, kelvin: F64) -> Bool {
  identical(problem.supply, @supply)
    and problem.gases.size == @gases.size
    and (every i, gas in @gases {
      posed = problem.gases[i]
      identical(posed.free_energy, laws.free_energy(gas, kelvin) + @bar.ln())
        and posed.atoms.size == @elements.size
        and every k, symbol in @elements {
          identical(posed.atoms[k], F64(gas.formula.count(symbol)))
        }
    })
    and if @soot is some(soot) {
      problem.soot is some(posed)
        and @elements.get(posed.carbon) == "C"
        and identical(posed.free_energy, laws.free_energy(soot, kelvin))
    } else {
      problem.soot is none
    }
}

// The exhaust is the mixture, with its gases named.
spec fn Chemistry.names(self, exhaust: Exhaust, mixture: Mixture) -> Bool {
  identical(exhaust.soot_moles, mixture.soot_moles)
    and exhaust.gases.size == @gases.size
    and mixture.gas_moles.size == @gases.size
    and every i, gas in exhaust.gases {
      gas.name == @gases[i].name and identical(gas.moles, mixture.gas_moles[i])
    }
}

proof fn atoms_carry_over(
  chemistry: Chemistry,
  problem: Problem,
  mixture: Mixture,
  exhaust: Exhaust,
) {
  require chemistry.poses(problem, exhaust.kelvin), chemistry.names(exhaust, mixture)
  require equilibrium.conserves_atoms(problem, mixture)
  require problem.soot is not none or mixture.soot_moles == 0.0
  claim laws.keeps_atoms(exhaust, chemistry.known, chemistry.feed)

  gases = chemistry.gases
  prove every k, symbol in chemistry.elements {
    identical(
      range_list(0, gases.size)
        .map(i => F64(gases[i].formula.count(symbol)) * exhaust.gases[i].moles),
      range_list(0, gases.size).map(i => problem.gases[i].atoms[k] * mixture.gas_moles[i]),
    )
  }

  prove every k, symbol in chemistry.elements {
    (problem.soot?.carbon == k) == (symbol == "C" and chemistry.soot is not none)
  }
}

proof fn potentials_carry_over(
  chemistry: Chemistry,
  problem: Problem,
  mixture: Mixture,
  exhaust: Exhaust,
) {
  require chemistry.poses(problem, exhaust.kelvin), chemistry.names(exhaust, mixture)
  require equilibrium.is_lowest(problem, mixture)
  claim laws.is_lowest(exhaust, chemistry.known, chemistry.feed, chemistry.bar, mixture.potentials)

  (elements, potentials) = (chemistry.elements, mixture.potentials)
  prove identical(exhaust.gases.map(gas => gas.moles), mixture.gas_moles)
  prove every i, gas in chemistry.gases {
    identical(
      range_list(0, elements.size).map(k => F64(gas.formula.count(elements[k])) * potentials[k]),
      range_list(0, elements.size).map(k => problem.gases[i].atoms[k] * potentials[k]),
    )
  }

  prove every i, gas in problem.gases {
    fraction = mixture.gas_moles[i] / mixture.gas_moles.sum()
    of_atoms = range_list(0, potentials.size).map(k => gas.atoms[k] * potentials[k]).sum()
    (fraction - (of_atoms - gas.free_energy).exp()).abs() <= 1e-7 * fraction + 1e-100
  }

  prove every i, gas in chemistry.gases {
    by_symbol =
      range_list(0, elements.size).map(k => F64(gas.formula.count(elements[k])) * potentials[k])
    by_position = range_list(0, potentials.size).map(k => problem.gases[i].atoms[k] * potentials[k])
    own = laws.free_energy(gas, exhaust.kelvin) + chemistry.bar.ln()
    identical(
      (by_symbol.sum() - own).exp(),
      (by_position.sum() - problem.gases[i].free_energy).exp(),
    )
  }
}
