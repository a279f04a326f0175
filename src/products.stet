// Chooses the species that a feed can turn into, and the temperatures that their rows all cover.
import ./species { Species }

// Returns the gases and soot whose elements are all supplied, in the table's order.
pub fn possible(known: [Species], elements: [Text]) -> List<Species> {
  claim identical(result, known.filter(one => one.role != :inlet and is_made_of(one, elements)))
  claim every one in result { is_made_of(one, elements) and one.role != :inlet }
  claim every one in result {
    any listed in known { identical(listed, one) }
  }

  claim every listed in known {
    if is_made_of(listed, elements) and listed.role != :inlet {
      any one in result { identical(listed, one) }
    }
  }

  known.filter(
    one => one.role != :inlet and one.formula.atoms.all((symbol, _) => elements.has(symbol))
  )
}

pub spec fn is_made_of(one: Species, elements: [Text]) -> Bool {
  every symbol, _ in one.formula.atoms { elements.has(symbol) }
}

// A temperature at which a species' rows begin or end.
pub data Limit { kelvin: F64, name: Text }

pub spec fn starts_at(one: Species, limit: Limit) -> Bool {
  one.name == limit.name and one.rows[0].kelvin == limit.kelvin
}

pub spec fn ends_at(one: Species, limit: Limit) -> Bool {
  one.name == limit.name and one.rows[one.rows.size - 1].kelvin == limit.kelvin
}

// Returns the limits of the temperatures that every product's rows cover. If there are no such
// temperatures, the first limit is above the second.
pub fn shared_range(products: [Species]) -> (Limit, Limit) {
  require products.size > 0
  claim every one in products {
    one.coldest() <= result.0.kelvin and result.1.kelvin <= one.hottest()
  }

  claim any one in products { starts_at(one, result.0) }
  claim any one in products { ends_at(one, result.1) }

  starts_last = products.max_by(one => one.coldest()) else panic("there's a product")
  ends_first = products.min_by(one => one.hottest()) else panic("there's a product")
  (
    Limit { kelvin: starts_last.coldest(), name: starts_last.name },
    Limit { kelvin: ends_first.hottest(), name: ends_first.name },
  )
}
