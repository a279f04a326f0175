// The gas that each common element mostly ends up as. Without it, other products may still hold the
// element's atoms, in a flame that keeps every law and is badly wrong.
import ./formula { Count }
import ./laws
import ./species { Species }

pub table MainProduct | element: Str | formula: Str | atoms: [(Text, Count)] {
  carbon_dioxide      | "C"          | "CO2"        | [("C", 1), ("O", 2)]
  steam               | "H"          | "H2O"        | [("H", 2), ("O", 1)]
  nitrogen            | "N"          | "N2"         | [("N", 2)]
  oxygen              | "O"          | "O2"         | [("O", 2)]
  sulfur_dioxide      | "S"          | "SO2"        | [("S", 1), ("O", 2)]
}

// Any gas with the right atoms matches, however it's spelled.
pub fn MainProduct.matches(self, one: Species) -> Bool {
  claim result == match self {
    :carbon_dioxide => laws.is_gas(one, "C", 1, oxygen: 2)
    :steam => laws.is_gas(one, "H", 2, oxygen: 1)
    :nitrogen => laws.is_gas(one, "N", 2, oxygen: 0)
    :oxygen => laws.is_gas(one, "O", 2, oxygen: 2)
    :sulfur_dioxide => laws.is_gas(one, "S", 1, oxygen: 2)
  }

  one.role == :gas and one.formula.atoms == Map.of_pairs(@atoms)
}

// Returns the first species in the table that matches.
pub fn MainProduct.find(self, known: [Species]) -> read Species? {
  known.first_where(one => @matches(one))
}

// Returns the first of them whose element is supplied, but that isn't in the table.
pub fn first_missing(known: [Species], elements: [Text]) -> MainProduct? {
  claim (result is none) == laws.has_main_products(known, elements)

  MainProduct.all.first_where(
    product => elements.has(product.element) and product.find(known) is none
  )
}
