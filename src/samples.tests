// The sample table and small made-up ones, for the tests of other modules.
import ./burner { Burner }
import ./inlet
import ./property_table
import ./species { Species }

pub const table_bytes: [u8] = embed "../examples/properties.csv"

pub fn all() -> List<Species> { property_table.parse(table_bytes.utf8_lossy()) }

pub fn named(name: Str) -> Species {
  all().first_where(one => one.name == name) else panic("the sample table has no {name}")
}

// Just these species, in this order. The names are separated by spaces.
pub fn only(names: Str) -> List<Species> { names.words().map(name => named(name)) }

// The same table, but the species with this name has only its rows from `coldest` to `hottest` K.
pub fn trimmed(
  known: [Species],
  name: Str,
  coldest: F64 = 0.0,
  hottest: F64 = F64.infinity(),
) -> List<Species> {
  var all_species = copy known
  edit one = all_species.first_where(one => one.name == name) else panic("there's no {name}")
  one.rows.retain(row => coldest <= row.kelvin <= hottest)
  all_species
}

// A table with these rows, which are separated by spaces.
pub fn table_of(rows: Str) -> List<Species> {
  property_table.parse("species,role,T_K,H_kJ_mol,S_J_mol_K\n{rows.words().list().join("\n")}")
}

// A table whose numbers don't matter. The species, such as "CO2,gas", are separated by spaces.
pub fn table_listing(species: Str) -> List<Species> {
  table_of(species.words().map(one => "{one},1000,0,0").join(" "))
}

// The symbols are separated by spaces.
pub fn elements(symbols: Str) -> List<Text> { symbols.words().map(symbol => "{symbol}") }

// A burner at 1 atm, with both inlets at 25 °C.
pub fn burner_of(fuel: Str, air: Str = "O2:21,N2:79") -> Burner {
  Burner(
    inlet.read_blend(all(), fuel, 298.15).stream,
    inlet.read_blend(all(), air, 298.15).stream,
    1.01325,
  )
}

// The JANAF tables give these, in kJ/mol with the enthalpy of formation, and J/(mol K).
test "the sample table is close to the standard values" {
  (name, kelvin, enthalpy, entropy) = each(
    ("N2", 1500.0, 38.405, 241.880),
    ("O2", 1500.0, 40.599, 258.068),
    ("H2", 2000.0, 52.951, 188.418),
    ("CO", 1500.0, -110.527 + 38.850, 248.426),
    ("CO2", 2500.0, -393.522 + 121.917, 322.890),
    ("H2O", 1500.0, -241.826 + 48.151, 250.620),
    ("C(s)", 1000.0, 11.795, 24.457),
  )
  found = named(name).properties_at(kelvin) else panic("it's in range")
  expect (found.enthalpy / 1000.0 - enthalpy).abs() < 0.2
  expect (found.entropy - entropy).abs() < 0.2
}
