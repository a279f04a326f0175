import ./formula
import ./property_table
import ./samples

const air = "O2:21,N2:79"

fn burn(fuel: Str, air_ratio: F64, oxidizer: Str = air, known: [Species] = []) -> Exhaust {
  feed = samples.burner_of(fuel, oxidizer).feed(air_ratio)
  if known.is_empty() { solve(samples.all(), feed, 1.01325) } else { solve(known, feed, 1.01325) }
}

fn Exhaust.moles(self, name: Str) -> F64 {
  @gases.first_where(gas => gas.name == name)?.moles else panic("there's no {name}")
}

// Textbooks give these for 25 °C and 1 atm, and differ among themselves by a few kelvins.
test "well-known flame temperatures" {
  (fuel, oxidizer, kelvin) = each(
    ("CH4", air, 2226.0),
    ("C3H8", air, 2267.0),
    ("C2H2", air, 2539.0),
    ("H2", air, 2382.0),
    ("CH4", "O2", 3053.0),
    ("H2", "O2", 3079.0),
  )
  expect (burn(fuel, 1.0, oxidizer).kelvin - kelvin).abs() < 5.0
}

// With a heat capacity of 40 J/(mol K) for steam and 30 for oxygen, the 240 kJ from a mole of
// hydrogen heats a mole of steam and two of spare oxygen by 240,000 / 100 K.
test "a flame that can be worked out by hand" {
  known = property_table.parse("""
    species,role,T_K,H_kJ_mol,S_J_mol_K
    H2,inlet,300,0,
    O2,gas,300,0,205
    O2,gas,3300,90,277
    H2O,gas,300,-240,189
    H2O,gas,3300,-120,285
    """)
  var feed = inlet.read_blend(known, "H2", 300.0).stream
  feed.add(inlet.read_blend(known, "O2", 300.0).stream, 2.5)
  flame = solve(known, feed, 1.0)
  expect (flame.kelvin - 2700.0).abs() < 1e-3
  expect (flame.moles("H2O") - 1.0).abs() < 1e-9 and (flame.moles("O2") - 2.0).abs() < 1e-9
}

test "complete products burn hotter, and can't hold a rich flame" {
  flame = burn("CH4", 1.0, known: samples.only("CO2 H2O O2 N2"))
  expect (flame.kelvin - 2326.0).abs() < 3.0
  expect flame.moles("O2") < 1e-9 and not flame.has_soot()
  expect burn("CH4", 0.999, known: samples.only("CO2 H2O O2 N2")) fails Unsolved.no_room_for(_)
  expect burn("CH4", 1.0, known: samples.only("CO2 H2O O2")) fails Unsolved.no_room_for("N")
  expect burn("CH4", 1.0, known: samples.only("CO2 O2 N2")) fails Unsolved.no_room_for("H")
  expect burn("CH4", 1.0, known: samples.only("H2O O2 N2")) fails Unsolved.no_room_for("C")
  expect burn("CH4", 1.0, known: samples.only("Ar")) fails Unsolved.no_room_for(_)
}

// CO2 = C(s) + O2 takes 396 kJ/mol, so at 2326 K about a billionth of the CO2 splits.
test "with no CO in the table, CO2 splits into a trace of soot" {
  flame = burn("CH4", 1.0, known: samples.only("CO2 H2O O2 N2 C(s)"))
  expect 1e-9 < flame.soot_moles < 2e-9 and (flame.soot_moles - flame.moles("O2")).abs() < 1e-10
}

// Methane's exhaust with only the rows of CO from `low` to `high` K.
fn with_short_rows(low: F64, high: F64) -> List<Species> {
  samples.trimmed(samples.only("CO CO2 H2O O2 N2"), "CO", low, high)
}

fn verdict(known: [Species]) -> Text {
  _ = burn("CH4", 1.0, known: known) catch Unsolved(why) { return "{why}" }
  "burns"
}

test "a flame beyond even one product's rows is out of range" {
  expect verdict(with_short_rows(0.0, 2200.0))
    == "out of range: above 2200 K, where the table ends for CO"
  expect verdict(with_short_rows(2400.0, 9000.0))
    == "out of range: below 2400 K, where the table starts for CO"
  expect verdict(with_short_rows(2200.0, 2400.0)) == "burns"
  expect verdict(with_short_rows(0.0, 500.0) + hot_only("H2"))
    == "out of range: the table ends for CO before it starts for H2"
}

fn hot_only(name: Str) -> List<Species> {
  samples.trimmed(samples.only(name), name, coldest: 3000.0)
}

test "the rows of a product that's left out don't limit the range" {
  expect burn("CH4", 1.0, known: samples.only("CO2 H2O O2 N2") + hot_only("Ar")) succeeds
}

test "a gas that's left out is none of the exhaust" {
  expect not burn("H2", 1.0).gases.any(gas => gas.name == "CO2")
}

test "each reason that a row has no flame is put in words" {
  expect verdict(samples.only("CO2 H2O O2"))
    == "no mixture of the table's products can hold all of the N"
  expect "{Unsolved.too_much_air}" == "the amount of air is too large to compute with"
  expect "{Unsolved.not_converged}" == "the search found no mixture that passes the checks"
}

test "more air than a float can count is reported" {
  expect burn("CH4", 1.0, "O2:1e-308,N2:1") fails Unsolved.too_much_air
}

test "an element whose amount rounds to 0 is reported, and not left out" {
  expect burn("H2:1e10,CH4:1e-320", 1.0) fails Unsolved.too_little("C")
  expect burn("CH4", 1e-6, "O2:1,Ar:1e-320") fails Unsolved.too_little("Ar")
  expect burn("CH4", 1e-6, "O2:1,Ar:1e-300").moles("Ar").is_near(2e-306, 1e-315)
}

fn argon(joules: F64) -> Stream {
  Stream { atoms: Map.of_pairs([("Ar", 1.0)]), enthalpy: joules }
}

// It takes 20 J to warm this gas by 1 K.
test "a flame at the table's very end is in range, and one a ten-thousandth of a kelvin past isn't" {
  known = property_table.parse("""
    species,role,T_K,H_kJ_mol,S_J_mol_K
    Ar,gas,300,0,155
    Ar,gas,2000,34,193
    """)
  kelvin = each(300.0, 300.0001, 301.0, 1999.0, 1999.9999, 2000.0)
  expect solve(known, argon(20.0 * (kelvin - 300.0)), 1.0).kelvin.is_near(kelvin, 1e-5)
  expect solve(known, argon(-0.002), 1.0) fails Unsolved.too_cold(_)
  expect solve(known, argon(34_000.002), 1.0) fails Unsolved.too_hot(_)
}

test "soot's rows limit the range even where it isn't stable" {
  known = samples.trimmed(samples.only("CO CO2 H2O O2 N2 C(s)"), "C(s)", hottest: 2000.0)
  expect verdict(known) == "out of range: above 2000 K, where the table ends for C(s)"
}

// No float lies between the two middle rows, so no temperature has an enthalpy between theirs.
test "a flame whose energy is off by more than 0.01 J isn't given" {
  known = property_table.parse("""
    species,role,T_K,H_kJ_mol,S_J_mol_K
    Ar,gas,300,0,155
    Ar,gas,1000,14.5,180
    Ar,gas,1000.0000000000001,14.501,180
    Ar,gas,2000,35,194
    """)
  expect solve(known, argon(14_500.009), 1.0).kelvin == 1000.0
  expect solve(known, argon(each(14_500.011, 14_500.5)), 1.0) fails Unsolved.not_converged
}

test "an exhaust gives up heat below its flame's temperature, and takes it in above" {
  (known, feed) = (samples.all(), samples.burner_of("CH4").feed(each(0.2, 1.0, 3.0)))
  kelvin = solve(known, feed, 1.0).kelvin
  expect solve_at(known, feed, 1.0, kelvin).heat.abs() < 0.1
  expect solve_at(known, feed, 1.0, kelvin - 1.0).heat > 100.0
  expect solve_at(known, feed, 1.0, kelvin + 1.0).heat < -100.0
}

test "an exhaust has to be within every product's rows" {
  (known, feed) = (with_short_rows(400.0, 2200.0), samples.burner_of("CH4").feed(1.0))
  expect solve_at(known, feed, 1.0, each(400.0, 2200.0)) succeeds
  expect solve_at(known, feed, 1.0, 399.999) fails Unsolved.too_cold(Limit { name: "CO", .. })
  expect solve_at(known, feed, 1.0, 2200.001) fails Unsolved.too_hot(Limit { name: "CO", .. })
}

test "heat that overflows a float isn't given" {
  feed = Stream { atoms: Map.of_pairs([("Ar", 1e305)]) }
  expect solve_at(samples.all(), feed, 1.0, 300.0) succeeds
  expect solve_at(samples.all(), feed, 1.0, 3000.0) fails Unsolved.not_converged
}

// ## A model that checks an exhaust against the laws, with none of the solver's code

fn atoms_out(exhaust: Exhaust, symbol: Str) -> F64 {
  soot = if symbol == "C" { exhaust.soot_moles } else { 0.0 }
  soot + exhaust.gases.sum(gas => gas.moles * F64(formula.parse(gas.name).count(symbol)))
}

fn tabulated(known: [Species], name: Str, kelvin: F64) -> Properties {
  one = known.first_where(one => one.name == name) else panic("there's no {name}")
  one.properties_at(kelvin) else panic("{name} is out of range")
}

// The change in free energy over RT as a reaction goes forward, which is 0 at equilibrium.
fn drive(known: [Species], exhaust: Exhaust, bar: F64, reaction: [(F64, Str)]) -> F64 {
  reaction.sum(((count, name)) => {
    at = tabulated(known, name, exhaust.kelvin)
    activity = if name == "C(s)" { 1.0 } else { bar * exhaust.moles(name) / exhaust.gas_moles() }
    count * (
      (at.enthalpy - exhaust.kelvin * at.entropy) / (8.314462618 * exhaust.kelvin) + activity.ln()
    )
  })
}

// Together with the one for soot, these make up every reaction among the sample table's products.
const reactions: List<List<(F64, Str)>> = [
  [(-2.0, "CO2"), (2.0, "CO"), (1.0, "O2")],
  [(-1.0, "CO"), (-1.0, "H2O"), (1.0, "CO2"), (1.0, "H2")],
  [(-2.0, "H2O"), (2.0, "OH"), (1.0, "H2")],
  [(-1.0, "H2"), (2.0, "H")],
  [(-1.0, "O2"), (2.0, "O")],
  [(-1.0, "N2"), (-1.0, "O2"), (2.0, "NO")],
  [(-1.0, "CH4"), (-1.0, "H2O"), (1.0, "CO"), (3.0, "H2")],
  [(-2.0, "CH4"), (1.0, "C2H2"), (3.0, "H2")],
  [(-1.0, "N2"), (-3.0, "H2"), (2.0, "NH3")],
  [(-1.0, "C2H2"), (-1.0, "N2"), (2.0, "HCN")],
]

table Fuel             | blend: Str {
  methane              | "CH4"
  octane               | "CH3(CH2)6CH3(l)"
  acetylene            | "C2H2"
  wet_coke             | "C(s):9,H2O(l):1"
  producer_gas         | "CO:20,H2:15,CO2:10,N2:55"
  ammonia_with_a_trace | "NH3:1,CH4:1e-9"
}

type Percent = Int where 5 <= it <= 400
type Doublings = Int where -6 <= it <= 6

test "a flame keeps its atoms and its energy, and no reaction would go further" (
  fuel: Fuel,
  air_percent: Percent,
  doublings: Doublings,
) {
  known = samples.all()
  feed = samples.burner_of(fuel.blend, "O2:21,N2:78,Ar:1").feed(F64(air_percent) / 100.0)
  bar = F64(doublings).exp2()
  expect_lawful(solve(known, feed, bar), known, feed, bar)
}

type ExitKelvin = Int where 250 <= it <= 3500

test "an exhaust at any temperature keeps the laws of a flame, but for the heat that it gave up" (
  fuel: Fuel,
  air_percent: Percent,
  doublings: Doublings,
  kelvin: ExitKelvin,
) {
  known = samples.all()
  feed = samples.burner_of(fuel.blend, "O2:21,N2:78,Ar:1").feed(F64(air_percent) / 100.0)
  bar = F64(doublings).exp2()
  Cooled { exhaust, heat } = solve_at(known, feed, bar, F64(kelvin))
  expect exhaust.kelvin == F64(kelvin)
  expect_lawful(exhaust, known, Stream { ..feed, enthalpy: feed.enthalpy - heat }, bar)
}

fn expect_lawful(exhaust: Exhaust, known: [Species], feed: Stream, bar: F64) {
  for symbol, moles in feed.atoms {
    expect (atoms_out(exhaust, symbol) / moles - 1.0).abs() < 1e-9
  }

  enthalpy = exhaust.soot_moles * tabulated(known, "C(s)", exhaust.kelvin).enthalpy
    + exhaust.gases.sum(gas => gas.moles * tabulated(known, gas.name, exhaust.kelvin).enthalpy)
  expect (enthalpy - feed.enthalpy).abs() < 0.1

  for reaction in reactions { expect drive(known, exhaust, bar, reaction).abs() < 1e-6 }
  sooting = drive(known, exhaust, bar, [(-2.0, "CO"), (1.0, "CO2"), (1.0, "C(s)")])
  expect if exhaust.has_soot() { sooting.abs() < 1e-6 } else { sooting > -1e-6 }
}
