// Reads the table of heat properties, a CSV file with a row for each species and temperature.
import csv
import ./formula { Formula }
import ./laws
import ./main_product { MainProduct }
import ./species { Properties, Role, Row, Species }

pub data BadTable { message: Text }

data Line { name: Text, role: Role, kelvin: F64, enthalpy: F64, entropy: F64? }

Line is csv.Csv {
  name as "species", kelvin as "T_K", enthalpy as "H_kJ_mol", entropy as "S_J_mol_K"
}

const phase_tags: List<Text> = ["(g)", "(l)", "(s)"]

// Returns the species in the order in which they first appear.
pub fn parse(text: Str) -> List<Species> {
  claim if succeeds {
    every one in result { is_sound(one) }
  }

  // Steam and CO2 have about their well-known enthalpies at room temperature.
  claim if succeeds {
    every one in result {
      every row in one.rows { fits_known_enthalpy(one, row) }
    }
  }

  // A name picks out one species.
  claim if succeeds { result.all_distinct(one => one.name) }

  // No gas takes part twice, once with its tag and once without.
  claim if succeeds {
    every one in result {
      every other in result { not is_tagged_twin(one, other) }
    }
  }

  var by_name = Map<Text, Species>()
  for (number, line) in read_lines(text) {
    add_line(edit by_name, line) catch e {
      fail BadTable { message: "line {number}: {line.name}: {e.message}" }
    }
  }

  if by_name.is_empty() { fail BadTable { message: "there are no rows" } }
  by_name.values()
}

// Reads a species' name, which is its formula and then perhaps a tag for its phase.
pub fn parse_name(name: Str) -> Formula {
  claim if succeeds {
    any tag in ["", "(g)", "(l)", "(s)"] {
      name.ends_with(tag)
        and formula.parse(name.trim_suffix(tag)) returns spelled
        and identical(spelled, result)
    }
  }

  tag = phase_tags.first_where(tag => name.ends_with(tag)) else return formula.parse(name)
  formula.parse(name.trim_suffix(tag))
}

fn read_lines(text: Str) -> List<(Int, Line)> {
  var lines = List<(Int, Line)>()
  {
    var reader = csv.named_reader(text, ',')
    while reader.next() {
      lines.push((reader.line, reader.decode<Line>(csv.RecordOptions { trim_cells: true })))
    }
  } catch e {
    fail BadTable { message: "{e}" }
  }

  lines
}

fn refuse(message: Str) -> never { fail BadTable { message } }

fn add_line(edit by_name: Map<Text, Species>, line: Line) {
  proved require every name, one in by_name { one.name == name and is_sound(one) }
  proved require has_no_twins(by_name), fit_known_enthalpies(by_name)
  claim if succeeds {
    every name, one in by_name { one.name == name and is_sound(one) }
  }

  claim if succeeds { has_no_twins(by_name) }
  claim if succeeds { fit_known_enthalpies(by_name) }

  row = read_row(line)
  if edit by_name.get(line.name) is some(known) {
    extend_species(edit known, line.role, row)
  } else {
    by_name[line.name] = start_species(by_name, line, row)
  }
}

fn start_species(by_name: Map<Text, Species>, line: Line, row: Row) -> Species {
  atoms = parse_name(line.name) catch e { refuse("{e}") }
  check_role(line.name, line.role)
  if line.role == :gas { check_no_twin(by_name, line.name) }

  started = Species { name: line.name, formula: atoms, role: line.role, rows: [row] }
  check_known_enthalpy(started, row)
  started
}

fn extend_species(edit known: Species, role: Role, row: Row) {
  if role != known.role { refuse("its earlier rows have the role {known.role.name}") }
  check_known_enthalpy(known, row)
  check_step(known.rows[known.rows.size - 1], row, role)
  if role != :inlet { check_rise_together(known.rows, row) }
  known.rows.push(row)
}

fn read_row(line: Line) -> Row {
  if line.entropy is none and line.role != :inlet { refuse("a product needs an entropy") }

  // Nothing reads an inlet's entropy.
  properties = Properties { enthalpy: line.enthalpy * 1000.0, entropy: line.entropy else 0.0 }
  if not [line.kelvin, properties.enthalpy, properties.entropy].all(value => value.is_finite()) {
    refuse("a number is too large")
  }

  if not (line.kelvin > 0.0) { refuse("the temperature has to be above 0 K") }
  Row { kelvin: line.kelvin, properties }
}

fn check_role(name: Str, role: Role) {
  if role == :gas and (name.ends_with("(l)") or name.ends_with("(s)")) {
    refuse("a liquid or a solid can't have the role gas")
  }

  if role == :soot and name != "C(s)" { refuse("only C(s) can have the role soot") }
}

// Checks that a new gas isn't in the table already, with or without the tag (g).
fn check_no_twin(by_name: Map<Text, Species>, name: Str) {
  claim if succeeds {
    every listed, one in by_name {
      one.role != :gas
        or (listed.bytes != name.bytes + "(g)".bytes and name.bytes != listed.bytes + "(g)".bytes)
    }
  }

  for twin in ["{name}(g)", "{name.trim_suffix("(g)")}"] {
    if by_name.get(twin)?.role == :gas { refuse("this gas is already in the table as {twin}") }
  }
}

// Steam's and CO2's enthalpies at room temperature are well known, so they show up a table that's
// all in other units, or measured from another zero.
fn check_known_enthalpy(one: Species, row: Row) {
  claim succeeds == fits_known_enthalpy(one, row)

  if not (270.0 <= row.kelvin <= 320.0) { return }
  if MainProduct.steam.matches(one) { check_enthalpy_within(row, -247.0, -237.0) }
  if MainProduct.carbon_dioxide.matches(one) { check_enthalpy_within(row, -399.0, -389.0) }
}

// The limits are in kJ/mol.
fn check_enthalpy_within(row: Row, least: F64, most: F64) {
  if not (least * 1000.0 <= row.properties.enthalpy <= most * 1000.0) {
    refuse(
      "from 270 to 320 K, its enthalpy has to be from {least} to {most}: "
        + "enthalpies are in kJ/mol and include the enthalpy of formation at 298.15 K"
    )
  }
}

// Checks that a row can follow the one before it, which catches many slips in typing.
fn check_step(before: Row, row: Row, role: Role) {
  if row.kelvin <= before.kelvin { refuse("its temperatures have to rise from row to row") }
  if row.properties.enthalpy < before.properties.enthalpy {
    refuse("its enthalpy falls as the temperature rises")
  }

  if role != :inlet and row.properties.entropy < before.properties.entropy {
    refuse("its entropy falls as the temperature rises")
  }
}

// As dH = T dS, the heat between two rows over the gain in entropy lies between their temperatures.
// That shows up a table with just one of the two in other units. The factor of 2 and the 500 J/mol
// leave room for coarse rounding. That would hide anything between close rows, so this looks 1, 2,
// 4 and so on rows back.
fn check_rise_together(earlier: [Row], row: Row) {
  var back = 1
  while back <= earlier.size {
    before = earlier[earlier.size - back]
    heat = row.properties.enthalpy - before.properties.enthalpy
    gain = row.properties.entropy - before.properties.entropy
    if heat < gain * before.kelvin / 2.0 - 500.0 or heat > gain * row.kelvin * 2.0 + 500.0 {
      refuse("its enthalpy and entropy don't rise together: are they in kJ/mol and J/(mol K)?")
    }

    back *= 2
  }
}

// ## What the claims mean

// The species has the atoms that its name spells, its temperatures rise, and only carbon is soot.
pub spec fn is_sound(one: Species) -> Bool {
  (parse_name(one.name) returns spelled and identical(spelled, one.formula))
    and (every i in 1..one.rows.size { one.rows[i - 1].kelvin < one.rows[i].kelvin })
    and (one.role != :soot or one.name == "C(s)")
}

pub spec fn fits_known_enthalpy(one: Species, row: Row) -> Bool {
  joules = row.properties.enthalpy
  not (270.0 <= row.kelvin <= 320.0)
    or ((not laws.is_gas(one, "H", 2, oxygen: 1) or -247e3 <= joules <= -237e3)
      and (not laws.is_gas(one, "C", 1, oxygen: 2) or -399e3 <= joules <= -389e3))
}

pub spec fn is_tagged_twin(one: Species, other: Species) -> Bool {
  one.role == :gas and other.role == :gas and one.name.bytes == other.name.bytes + "(g)".bytes
}

spec fn has_no_twins(by_name: Map<Text, Species>) -> Bool {
  every _, one in by_name {
    every _, other in by_name { not is_tagged_twin(one, other) }
  }
}

spec fn fit_known_enthalpies(by_name: Map<Text, Species>) -> Bool {
  every _, one in by_name {
    every row in one.rows { fits_known_enthalpy(one, row) }
  }
}
