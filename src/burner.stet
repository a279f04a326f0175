// A burner's two inlets, and what they feed it at each air ratio.
import ./furnace { Furnace }
import ./inlet { Ingredient, Stream }
import ./laws
import ./species { Species }

pub table BadBurner | message: Str {
  nothing_to_burn   | "the fuel needs no oxygen, so there's no air ratio"
  no_oxygen         | "the air has no oxygen to spare"
}

// Each stream is one mole. With no furnace, no heat leaves the flame.
pub type Burner {
  pub readonly fuel: Stream,
  pub readonly air: Stream,
  pub readonly bar: F64,
  pub readonly furnace: Furnace? = none,
}

pub fn Burner.new(fuel: Stream, air: Stream, bar: F64) -> Burner {
  claim succeeds == (air.oxygen_demand < 0.0 < fuel.oxygen_demand)
  claim if succeeds {
    identical((result.fuel, result.air, result.bar), (fuel, air, bar))
  }

  if not (fuel.oxygen_demand > 0.0) { fail BadBurner.nothing_to_burn }
  if not (air.oxygen_demand < 0.0) { fail BadBurner.no_oxygen }
  Burner { fuel, air, bar }
}

// `fuel` is what the fuel's stream was made from.
pub fn Burner.add_furnace(edit self, known: [Species], fuel: [Ingredient], exit_kelvin: F64) {
  proved require @has_main_products(known)
  claim succeeds == laws.is_within_rows(exit_kelvin, known, (old self).elements())
  claim if succeeds {
    @furnace is some(fired) and identical(fired.exit_kelvin, exit_kelvin)
  }

  claim identical((@fuel, @air, @bar), (old @fuel, old @air, old @bar))

  @furnace = Furnace(known, fuel, @elements(), exit_kelvin)
}

// Moles of air for each mole of fuel. At a ratio of 1, there's just enough to burn it completely.
pub fn Burner.air_moles(self, air_ratio: F64) -> F64 {
  air_ratio * @fuel.oxygen_demand / -@air.oxygen_demand
}

// One mole of fuel with its air.
pub fn Burner.feed(self, air_ratio: F64) -> Stream {
  claim inlet.is_mix(result, @fuel, @air, @air_moles(air_ratio))
  claim every known: List<Species> {
    if @has_main_products(known) { laws.has_main_products(known, result.atoms.keys()) }
  }

  var feed = copy @fuel
  feed.add(@air, @air_moles(air_ratio))
  feed
}

// The symbols of the supplied elements, which are the same at every air ratio.
pub fn Burner.elements(self) -> List<Text> {
  claim every symbol: Text {
    result.has(symbol) == (@fuel.atoms.has(symbol) or @air.atoms.has(symbol))
  }

  claim every air_ratio: F64 {
    every symbol: Text { result.has(symbol) == @feed(air_ratio).atoms.has(symbol) }
  }

  @fuel.atoms.keys() + @air.atoms.keys().filter(symbol => not @fuel.atoms.has(symbol))
}

// ## What the claims mean

pub spec fn Burner.has_main_products(self, known: [Species]) -> Bool {
  laws.has_main_products(known, @fuel.atoms.keys())
    and laws.has_main_products(known, @air.atoms.keys())
}
