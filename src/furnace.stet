// A furnace, which takes heat from the flame until the exhaust leaves at a set temperature.
import ./flame { Cooled, Unsolved }
import ./heating_value { Percents, Reference }
import ./inlet { Ingredient, Stream }
import ./laws
import ./products
import ./species { Species }

// What percents are measured against, or else a species that the table lacks for that.
pub type Basis = known(Reference) | lacks(Text)

pub type Furnace { pub readonly exit_kelvin: F64, pub readonly basis: Basis }

// The temperature with no heat lost.
pub type FlameKelvin = known(F64) | unknown(Unsolved)

pub data Balance { flame: FlameKelvin, cooled: Cooled, percents: Percents? }

// `elements` are those of both the fuel and the air.
pub fn Furnace.new(
  known: [Species],
  fuel: [Ingredient],
  elements: [Text],
  exit_kelvin: F64,
) -> Furnace {
  proved require laws.has_main_products(known, elements)
  claim succeeds == laws.is_within_rows(exit_kelvin, known, elements)
  claim if succeeds { identical(result.exit_kelvin, exit_kelvin) }

  flame.check_range(products.possible(known, elements), exit_kelvin)
  basis = Basis.known(Reference(known, fuel, elements)) catch e { Basis.lacks(e.name) }
  Furnace { exit_kelvin, basis }
}

// Fails if the exhaust is unknown, whether or not the flame is.
pub fn Furnace.balance(self, known: [Species], feed: Stream, bar: F64) -> Balance {
  claim if succeeds { @is_lawful(result, known, feed, bar) }
  claim if fails why {
    flame.solve_at(known, feed, bar, @exit_kelvin) fails reason and identical(reason, why)
  }

  cooled = flame.solve_at(known, feed, bar, @exit_kelvin)
  Balance {
    flame: flame_kelvin(known, feed, bar),
    percents: if @basis is :known(reference) { reference.percents(cooled, feed) } else { none },
    cooled,
  }
}

fn flame_kelvin(known: [Species], feed: Stream, bar: F64) -> FlameKelvin {
  claim is_flame_of(result, known, feed, bar)

  found = flame.solve(known, feed, bar) catch why { return :unknown(why) }
  :known(found.kelvin)
}

// ## What the claims mean

// The exhaust leaves at the exit temperature, and keeps a flame's laws but for the heat. The flame
// is the one with no heat lost, and the books balance.
pub spec fn Furnace.is_lawful(
  self,
  found: Balance,
  known: [Species],
  feed: Stream,
  bar: F64,
) -> Bool {
  opaque
  exhaust = found.cooled.exhaust
  identical(exhaust.kelvin, @exit_kelvin)
    and laws.is_within_rows(@exit_kelvin, known, feed.atoms.keys())
    and laws.is_equilibrium(exhaust, known, feed, bar)
    and laws.gives_heat(exhaust, found.cooled.heat, known, feed)
    and is_flame_of(found.flame, known, feed, bar)
    and if found.percents is some(percents) {
      @basis is :known(reference)
        and reference.fuel_value > 0.0
        and reference.is_balanced(percents, found.cooled, feed)
    } else {
      true
    }
}

spec fn is_flame_of(given: FlameKelvin, known: [Species], feed: Stream, bar: F64) -> Bool {
  opaque
  match given {
    :known(kelvin) =>
      flame.solve(known, feed, bar) returns found and identical(found.kelvin, kelvin)
    :unknown(why) => flame.solve(known, feed, bar) fails reason and identical(reason, why)
  }
}
