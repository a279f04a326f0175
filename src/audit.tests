// Checks a printed row against the laws, as an engineer would by hand. It uses none of the
// program's code: the atoms are written out here, and it reads the sample table for itself.
import ./samples

// The atoms are C, H, O and N.
pub table Molecule | formula: Str | atoms: [F64; 4] {
  nitrogen         | "N2"         | [0.0, 0.0, 0.0, 2.0]
  oxygen           | "O2"         | [0.0, 0.0, 2.0, 0.0]
  dioxide          | "CO2"        | [1.0, 0.0, 2.0, 0.0]
  steam            | "H2O"        | [0.0, 2.0, 1.0, 0.0]
  monoxide         | "CO"         | [1.0, 0.0, 1.0, 0.0]
  hydrogen         | "H2"         | [0.0, 2.0, 0.0, 0.0]
  hydroxyl         | "OH"         | [0.0, 1.0, 1.0, 0.0]
  hydrogen_atom    | "H"          | [0.0, 1.0, 0.0, 0.0]
  oxygen_atom      | "O"          | [0.0, 0.0, 1.0, 0.0]
  nitric_oxide     | "NO"         | [0.0, 0.0, 1.0, 1.0]
  methane          | "CH4"        | [1.0, 4.0, 0.0, 0.0]
  acetylene        | "C2H2"       | [2.0, 2.0, 0.0, 0.0]
  ammonia          | "NH3"        | [0.0, 3.0, 0.0, 1.0]
  cyanide          | "HCN"        | [1.0, 1.0, 0.0, 1.0]
  soot             | "C(s)"       | [1.0, 0.0, 0.0, 0.0]
  propane          | "C3H8"       | [3.0, 8.0, 0.0, 0.0]
}

pub data Portion { molecule: Molecule, moles: F64, kelvin: F64 }

// Scales parts of each molecule to `moles` in all.
pub fn portions(parts: [(Molecule, Int)], moles: F64, kelvin: F64) -> List<Portion> {
  total = F64(parts.sum(((_, count)) => count))
  parts.map(((molecule, count)) => Portion { molecule, moles: moles * F64(count) / total, kelvin })
}

fn atoms(mixture: [Portion], element: Size) -> F64 {
  mixture.sum(part => part.moles * part.molecule.atoms[element])
}

// Propane is only an inlet.
pub fn can_form(molecule: Molecule, feed: [Portion]) -> Bool {
  molecule != :propane
    and every element, count in molecule.atoms { count == 0.0 or atoms(feed, element) > 0.0 }
}

// The oxygen atoms that are missing from making all of its carbon CO2, and its hydrogen H2O.
pub fn missing_oxygen(mixture: [Portion]) -> F64 {
  2.0 * atoms(mixture, 0) + atoms(mixture, 1) / 2.0 - atoms(mixture, 2)
}

pub fn number(text: Str) -> F64 { text.to_float() else panic("{text} isn't a number") }

// Returns the enthalpy in J/mol, and the entropy.
fn look_up(part: Portion) -> (F64, F64) {
  rows = samples.table_bytes.utf8_lossy()
    .lines()
    .filter(line => line.starts_with("{part.molecule.formula},"))
    .map(line => line.split(',').map(cell => cell.to_float() else 0.0))
  above = rows.find_where(row => row[2] > part.kelvin) else panic("it's too hot")
  (low, high) = (rows[above - 1], rows[above])
  capacity = 1000.0 * (high[3] - low[3]) / (high[2] - low[2])
  (
    1000.0 * low[3] + capacity * (part.kelvin - low[2]),
    low[4] + (high[4] - low[4]) * (part.kelvin / low[2]).ln() / (high[2] / low[2]).ln(),
  )
}

fn enthalpy(mixture: [Portion]) -> F64 { mixture.sum(part => part.moles * look_up(part).0) }

// A printed row, by column. The checks here take rows of CSV.
pub type Printed = Map<Text, Text>

fn exhaust_kelvin(row: Printed) -> F64 { number(row.get("exit_K") else row["T_K"]) }

// The chemical potential over RT.
fn potential(row: Printed, molecule: Molecule, bar: F64) -> F64 {
  kelvin = exhaust_kelvin(row)
  (heat, entropy) = look_up(Portion { molecule, moles: 1.0, kelvin })
  activity = if molecule == :soot { 1.0 } else { bar * number(row[molecule.formula]) }
  (heat / kelvin - entropy) / 8.314462618 + activity.ln()
}

// The tolerances allow for seven digits in an amount, and three places in the temperature.
pub fn expect_lawful(row: Printed, fuel: [Portion], air: [Portion], bar: F64) {
  feed = fuel + air
  var exhaust = List<Portion>()
  for molecule in Molecule.all {
    is_possible = can_form(molecule, feed)
    expect row.has(molecule.formula) == (is_possible and molecule != :soot)
    if not is_possible { continue }
    moles = if molecule == :soot {
      number(row["soot_mol"])
    } else {
      number(row["gas_mol"]) * number(row[molecule.formula])
    }

    exhaust.push(Portion { molecule, moles, kelvin: exhaust_kelvin(row) })
  }

  for element in 0..4 {
    expect atoms(exhaust, element).is_near(atoms(feed, element), 2e-6 * atoms(feed, element))
  }

  slack = 0.5 * exhaust.sum(part => part.moles)
  if row.get("heat_kJ") is some(heat) {
    expect (enthalpy(exhaust) + 1000.0 * number(heat)).is_near(enthalpy(feed), slack + 0.5)
    expect_books_balance(row, fuel, air, exhaust, slack)
  } else {
    expect enthalpy(exhaust).is_near(enthalpy(feed), slack)
  }

  // Each element's potential follows from one gas, and then every other gas has to agree.
  of = List.filled_by(4, element => if atoms(feed, element) > 0.0 {
    element_potential(row, element, bar)
  } else {
    0.0
  })

  for part in exhaust {
    excess = potential(row, part.molecule, bar)
      - List.filled_by(4, i => part.molecule.atoms[i] * of[i]).sum()
    expect excess > -1e-3 and (part.moles == 0.0 or excess < 1e-3)
  }
}

fn cold_enthalpy(mixture: [Portion]) -> F64 {
  enthalpy(mixture.map(part => Portion { ..part, kelvin: 298.15 }))
}

fn warmth(mixture: [Portion]) -> F64 { enthalpy(mixture) - cold_enthalpy(mixture) }

fn heating_value(mixture: [Portion]) -> F64 {
  cold_enthalpy(mixture) - enthalpy([
    Portion { molecule: :dioxide, moles: atoms(mixture, 0), kelvin: 298.15 },
    Portion { molecule: :steam, moles: atoms(mixture, 1) / 2.0, kelvin: 298.15 },
    Portion { molecule: :nitrogen, moles: atoms(mixture, 3) / 2.0, kelvin: 298.15 },
  ])
}

// The printed exhaust's enthalpy is good to `slack` joules, and each percent to three places.
fn expect_books_balance(
  row: Printed,
  fuel: [Portion],
  air: [Portion],
  exhaust: [Portion],
  slack: F64,
) {
  percent = heating_value(fuel) / 100.0
  (heat, flue, unburnt) =
    (number(row["heat_pct"]), number(row["flue_pct"]), number(row["unburnt_pct"]))
  expect heat.is_near(1000.0 * number(row["heat_kJ"]) / percent, 0.00051 + 0.5 / percent)
  expect flue.is_near(warmth(exhaust) / percent, 0.00051 + slack / percent)
  expect unburnt.is_near(heating_value(exhaust) / percent, 0.00051 + slack / percent)

  brought = heating_value(fuel) + heating_value(air) + warmth(fuel) + warmth(air)
  expect (heat + flue + unburnt).is_near(brought / percent, 0.00151)
}

fn element_potential(row: Printed, element: Size, bar: F64) -> F64 {
  if element == 0 {
    return potential(row, :monoxide, bar) - potential(row, :oxygen, bar) / 2.0
  }

  potential(row, [Molecule.hydrogen, :oxygen, :nitrogen][element - 1], bar) / 2.0
}

// Works out each dry figure from the row's wet ones, which have seven digits.
pub fn expect_dried(row: Printed, names: [Text]) {
  gases = Molecule.all.filter(molecule => molecule != :steam).map(molecule => molecule.formula)
  dry_share = gases.sum(gas => wet_fraction(row, gas))
  for name in names {
    cell = row["{name}_dry"]
    if cell.is_empty() {
      expect dry_share < 1.000001e-6
    } else {
      expected = wet_fraction(row, name) / dry_share
      expect dry_share > 0.999999e-6 and number(cell).is_near(expected, 2e-6 * expected)
    }
  }
}

// This is 0 for a gas that was left out, or in a row that has no figures.
fn wet_fraction(row: Printed, gas: Str) -> F64 {
  if row.get(gas) is some(cell) and not cell.is_empty() { number(cell) } else { 0.0 }
}
