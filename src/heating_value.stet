// Finds a fuel's lower heating value, and what share of it goes where.
import ./flame { Cooled, Exhaust }
import ./inlet { Ingredient, Stream }
import ./laws
import ./main_product { MainProduct }
import ./products
import ./species { Species }

pub const reference_kelvin = 298.15

// Heating values that cancel on paper may leave this share of the enthalpies behind them.
const rounding = 1e-13

// What a fuel burns to. Oxygen, like any other element, counts as ending with no enthalpy.
const burnt_products: List<MainProduct> = [:carbon_dioxide, :steam, :sulfur_dioxide, :nitrogen]

// The table doesn't give this species at the reference temperature.
pub data Lacking { name: Text }

// Enthalpies at the reference temperature, in joules.
pub type Reference {
  by_product: Map<Text, F64>,    // for a mole of each possible product
  by_element: Map<Text, F64>,    // for what a mole of each supplied C, H, S or N burns to
  pub readonly fuel_value: F64,  // the lower heating value of a mole of fuel
}

// Each is a percent of the fuel's lower heating value.
pub data Percents { heat: F64, flue: F64, unburnt: F64 }

// `elements` are those of both the fuel and the air.
pub fn Reference.new(known: [Species], fuel: [Ingredient], elements: [Text]) -> Reference {
  proved require laws.has_main_products(known, elements)

  possible = products.possible(known, elements)
  by_product = Map.of_pairs(possible.map(one => (one.name, reference_enthalpy(one))))

  var by_element = Map<Text, F64>()
  for product in burnt_products {
    if not elements.has(product.element) { continue }
    gas = product.find(known) else panic("the table has each supplied element's main product")
    by_element[product.element] = reference_enthalpy(gas) / F64(gas.formula.count(product.element))
  }

  Reference { by_product, by_element, fuel_value: value_of(fuel, by_element) }
}

fn reference_enthalpy(one: Species) -> F64 {
  one.properties_at(reference_kelvin)?.enthalpy else fail Lacking { name: one.name }
}

fn value_of(fuel: [Ingredient], by_element: Map<Text, F64>) -> F64 {
  var value = 0.0, gross = 0.0
  for ingredient in fuel {
    mole = inlet.one_mole(ingredient.species, reference_kelvin) catch _ {
      fail Lacking { name: ingredient.species.name }
    }

    value += (mole.enthalpy - burnt_enthalpy(mole, by_element)) * ingredient.fraction
    gross += mole.enthalpy.abs() * ingredient.fraction
  }

  if value.abs() <= rounding * gross { 0.0 } else { value }
}

// The enthalpy of the CO2, steam, SO2 and N2 that the stream would burn to.
fn burnt_enthalpy(stream: Stream, by_element: Map<Text, F64>) -> F64 {
  by_element.map((symbol, joules) => joules * (stream.atoms.get(symbol) else 0.0)).sum()
}

// Returns none if the fuel's heating value isn't above 0, or is so small that a percent overflows.
pub fn Reference.percents(self, cooled: Cooled, feed: Stream) -> Percents? {
  claim if result is some(found) { @fuel_value > 0.0 and @is_balanced(found, cooled, feed) }

  if not (@fuel_value > 0.0) { return none }

  // The exhaust has the feed's atoms, so it burns to the same. Counting them in the feed keeps the
  // solver's own rounding out of the books.
  (cold, burnt) = (@enthalpy(cooled.exhaust), burnt_enthalpy(feed, @by_element))
  heat = 100.0 * (cooled.heat / @fuel_value)
  flue = 100.0 * ((feed.enthalpy - cooled.heat - cold) / @fuel_value)
  unburnt = 100.0 * ((cold - burnt) / @fuel_value)
  if not (heat.is_finite() and flue.is_finite() and unburnt.is_finite()) { return none }
  Percents { heat, flue, unburnt }
}

// What the exhaust would hold at the reference temperature, with its makeup unchanged.
fn Reference.enthalpy(self, exhaust: Exhaust) -> F64 {
  in_soot = if exhaust.has_soot() { exhaust.soot_moles * @by_product["C(s)"] } else { 0.0 }
  in_soot + exhaust.gases.sum(gas => gas.moles * @by_product[gas.name])
}

// ## What the claims mean

// The percents add up to the inlets' heating values and what it took to warm them. That's the
// feed's enthalpy less that of what it burns to. Rounding grows with the numbers, so they have
// bounds here, which no furnace comes near.
pub spec fn Reference.is_balanced(self, found: Percents, cooled: Cooled, feed: Stream) -> Bool {
  opaque
  (cold, burnt) = (@enthalpy(cooled.exhaust), burnt_enthalpy(feed, @by_element))
  is_modest = 1e3 <= @fuel_value <= 1e11
    and feed.enthalpy.abs() <= 1e11
    and cooled.heat.abs() <= 1e11
    and cold.abs() <= 1e11
    and burnt.abs() <= 1e11
  brought = 100.0 * ((feed.enthalpy - burnt) / @fuel_value)
  not is_modest or (found.heat + found.flue + found.unburnt - brought).abs() <= 1e-4
}
