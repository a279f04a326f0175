// A flue gas analyzer, which takes the steam out of its sample before it reads some of the gases.
part proofs/analyzer

import ./flame { Amount, Exhaust }
import ./laws
import ./main_product { MainProduct }
import ./products
import ./species { Species }

const least_dry_share = 1e-6  // of the wet gas

// Both lists hold names, as the table spells them.
pub type Analyzer { pub readonly gases: List<Text>, steam: List<Text> }
  // Steam never gets a dry figure.
  claim every name in @gases { not @steam.has(name) }

pub data BadGas { message: Text }

fn refuse(message: Str) -> never { fail BadGas { message } }

// `list` names the gases that it reads, as in "O2, CO2". It leaves out any that can't form from the
// supplied `elements`, so that one list serves every fuel.
pub fn Analyzer.new(known: [Species], list: Str, elements: [Text]) -> Analyzer {
  spec names = read_names(list)
  claim succeeds
    == (names.all_distinct(name => name) and every name in names { is_dry_gas(known, name) })
  claim if succeeds {
    result.gases == names.filter(name => can_form(known, name, elements))
  }

  claim if succeeds {
    every name: Text { result.steam.has(name) == names_steam(known, name) }
  }

  gases = read_names(list)
  steam = known.filter(one => MainProduct.steam.matches(one)).map(one => one.name)
  for index, name in gases {
    if name.is_empty() { refuse("a name is empty: expected gases such as O2,CO2") }
    if not known.any(one => one.name == name and one.role == :gas) {
      refuse("{name} isn't in the table with the role gas")
    }

    if steam.has(name) { refuse("{name} is steam, which dry figures leave out") }
    if gases[..index].has(name) { refuse("{name} is given twice") }
  }

  possible = products.possible(known, elements)
  Analyzer { gases: gases.filter(name => possible.any(one => one.name == name)), steam }
}

fn read_names(list: Str) -> List<Text> { list.split(',').map(name => "{name.trim()}") }

// Returns each of its gases' share of the dry gas, by mole, or none if there's too little dry gas.
// The exhaust has to come from the elements that the analyzer was given.
pub fn Analyzer.fractions(self, exhaust: Exhaust) -> List<F64>? {
  spec dry_total = exhaust.gases.filter(gas => not @steam.has(gas.name)).sum(gas => gas.moles)
  claim (result is not none) == (dry_total / exhaust.gases.sum(gas => gas.moles) >= 1e-6)
  claim if result is some(shares) {
    shares.size == @gases.size and every i, name in @gases {
      exhaust.gases.first_where(gas => gas.name == name) is some(gas)
        and identical(shares[i], gas.moles / dry_total)
    }
  }

  // No figure is negative, or above 100%.
  claim if result is some(shares) and (every gas in exhaust.gases { gas.moles >= 0.0 }) {
    every share in shares { 0.0 <= share <= 1.0 }
  }

  // Subtracting the steam from the total would lose digits where the gas is nearly all steam.
  dry_moles = exhaust.gases.filter(gas => not @steam.has(gas.name)).sum(gas => gas.moles)
  if not (dry_moles / exhaust.gas_moles() >= least_dry_share) { return none }
  proof shares_are_within_one(exhaust.gases, @steam)
  @gases.map(name => exhaust.moles_of(name) / dry_moles)
}

// ## What the claims mean

spec fn names_steam(known: [Species], name: Text) -> Bool {
  any one in known { one.name == name and laws.is_gas(one, "H", 2, oxygen: 1) }
}

spec fn is_dry_gas(known: [Species], name: Text) -> Bool {
  not name.is_empty()
    and (any one in known { one.name == name and one.role == :gas })
    and not names_steam(known, name)
}

spec fn can_form(known: [Species], name: Text, elements: [Text]) -> Bool {
  any one in known {
    one.name == name and one.role != :inlet and products.is_made_of(one, elements)
  }
}
