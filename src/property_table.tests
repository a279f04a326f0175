const header = "species,role,T_K,H_kJ_mol,S_J_mol_K\n"

fn refusal(rows: Str) -> Text {
  _ = parse(header + rows) catch e { return e.message }
  "accepted"
}

test "rows are gathered by species, in joules" {
  all = parse(
    header + """
      N2, gas, 300, 0.054, 191.79
      C(s), soot, 300, 0.016, 5.79
      N2, gas, 1000, 21.463, 228.17

      CH3(CH2)6CH3(l), inlet, 298.15, -250.1,
      """
  )
  expect all.map(one => (one.name, one.role, one.rows.size))
    == [("N2", :gas, 2), ("C(s)", :soot, 1), ("CH3(CH2)6CH3(l)", :inlet, 1)]
  expect all[0].properties_at(1000.0) == Properties { enthalpy: 21463.0, entropy: 228.17 }
  expect all[2].formula.count("H") == 18
}

test "a spreadsheet's byte-order mark, line endings and extra columns are accepted" {
  text = "\u{feff}role,species,source,T_K,S_J_mol_K,H_kJ_mol\r\ngas,N2,JANAF,300,191.79,0.054\r\n"
  expect parse(text)[0].name == "N2"
}

test "a bad row is refused, with its line" {
  expect refusal("") == "there are no rows"
  expect refusal("AR,gas,300,0,155")
    == "line 2: AR: at character 1, there's no element with this symbol"
  expect refusal("N2,gas,0,-8.67,0") == "line 2: N2: the temperature has to be above 0 K"
  expect refusal("N2,gas,300,1e308,191") == "line 2: N2: a number is too large"
  expect refusal("N2,gas,300,0,") == "line 2: N2: a product needs an entropy"
  expect refusal("H2O(l),gas,300,-286,70")
    == "line 2: H2O(l): a liquid or a solid can't have the role gas"
  expect refusal("SiO2(s),soot,300,-911,42") == "line 2: SiO2(s): only C(s) can have the role soot"
  expect refusal(each("N2,plasma,300,0,191", "N2,gas,hot,0,191", "N2,gas,300", "N2,gas,NaN,0,191"))
    .contains("line 2")
}

test "a row that can't follow the one before it is refused" {
  first = "N2,gas,300,0.054,191.79\n"
  expect refusal(first + each("N2,gas,300,0.054,191.79", "N2,gas,200,-2.857,179.98"))
    == "line 3: N2: its temperatures have to rise from row to row"
  expect refusal(first + "N2,inlet,400,2.971,200.18")
    == "line 3: N2: its earlier rows have the role gas"
  expect refusal(first + "N2,gas,400,-2.971,200.18")
    == "line 3: N2: its enthalpy falls as the temperature rises"
  expect refusal(first + "N2,gas,400,2.971,100.18")
    == "line 3: N2: its entropy falls as the temperature rises"
}

test "the wrong units are caught, and coarse rounding isn't" {
  in_joules = "N2,gas,300,54,191.79\nN2,gas,400,2971,200.18"
  in_kilocalories = "N2,gas,300,0.013,191.79\nN2,gas,400,0.710,200.18"
  expect refusal(each(in_joules, in_kilocalories)).ends_with("in kJ/mol and J/(mol K)?")
  expect refusal("N2,gas,298.15,0,192\nN2,gas,300,0.1,192") == "accepted"
}

test "a phase tag isn't part of the formula, and only a gas's may have the role gas" {
  tag = each("", "(g)", "(l)", "(s)")
  expect parse(header + "Ca(OH)2{tag},inlet,300,-986,")[0].formula == formula.parse("CaO2H2")
  expect (refusal("Ca(OH)2{tag},gas,300,-611,286") == "accepted") == (tag is "" | "(g)")
}

test "soot's rows are checked like a gas's, and an inlet's enthalpy can't fall either" {
  first = "C(s),soot,300,0.016,5.79\n"
  expect refusal("C(s),soot,300,0.016,") == "line 2: C(s): a product needs an entropy"
  expect refusal(first + "C(s),soot,400,1.039,4.71")
    .ends_with("its entropy falls as the temperature rises")
  expect refusal("CH4,inlet,300,-74.5,\nCH4,inlet,400,-75,")
    == "line 3: CH4: its enthalpy falls as the temperature rises"
}

// A gain of 100 J/(mol K) between 1000 and 2000 K takes from 100 to 200 kJ/mol.
test "enthalpy and entropy may be out of step by a factor of 2, and no more" {
  first = "N2,gas,1000,0,200\n"
  expect refusal(first + "N2,gas,2000,{each(50, 400)},300") == "accepted"
  expect refusal(first + "N2,gas,2000,{each(49, 401)},300").contains("don't rise together")
  expect refusal(first + "N2,gas,1000.1,0,200") == "accepted"
}

test "a gas can't be listed both with its tag and without" {
  expect refusal("H2O,gas,300,-241.8,189\nH2O(g),gas,300,-241.8,189")
    == "line 3: H2O(g): this gas is already in the table as H2O"
  expect refusal("H2O(g),gas,300,-241.8,189\nH2O,gas,300,-241.8,189")
    == "line 3: H2O: this gas is already in the table as H2O(g)"
}

test "isomers aren't taken for one gas, and nor are a gas and an inlet" {
  expect refusal("HCN,gas,300,131,202\nHNC,gas,300,194,205") == "accepted"
  (first, second) = each(("gas", "inlet"), ("inlet", "gas"))
  expect refusal("H2O,{first},300,-241.8,189\nH2O(g),{second},300,-241.8,189") == "accepted"
}

test "entropy in kJ/(mol K) is caught in rows that are 10 K apart" {
  rows = "N2,gas,300,0.054,0.19179\nN2,gas,310,0.345,0.19274\nN2,gas,320,0.637,0.19367"
  expect refusal(rows).contains("don't rise together")
}

type Spacing = Int where 1 <= it <= 100
type Capacity = Int where 20 <= it <= 200

// Rows from 300 K to about 1500 K, in units that are `sizes` times a kJ/mol and a J/(mol K).
fn rows_in_units(spacing: Spacing, capacity: Capacity, sizes: (F64, F64), places: Int) -> Text {
  var rows = ""
  for index in 0..=1200 / spacing {
    kelvin = F64(300 + index * spacing)
    enthalpy = F64(capacity) * (kelvin - 300.0) / 1000.0 / sizes.0
    entropy = (200.0 + F64(capacity) * (kelvin / 300.0).ln()) / sizes.1
    rows.add("N2,gas,{kelvin},{enthalpy.to_fixed(places)},{entropy.to_fixed(places)}\n")
  }

  rows
}

test "however close the rows are, just the right units pass" (
  spacing: Spacing,
  capacity: Capacity,
) {
  for places in [1, 3] {
    expect refusal(rows_in_units(spacing, capacity, (1.0, 1.0), places)) == "accepted"
  }

  for sizes in [(0.001, 1.0), (4.184, 1.0), (1.0, 1000.0), (1.0, 4.184), (1.0, 8.314)] {
    expect refusal(rows_in_units(spacing, capacity, sizes, 6)).contains("don't rise together")
  }
}

fn has_wrong_enthalpy(rows: Str) -> Bool {
  refusal(rows).ends_with("enthalpy of formation at 298.15 K")
}

test "steam and CO2 have a range of enthalpies from 270 to 320 K, with all ends included" {
  (name, least, most) = each(
    ("H2O", -247.0, -237.0),
    ("HOH(g)", -247.0, -237.0),
    ("CO2", -399.0, -389.0),
    ("OCO", -399.0, -389.0),
  )
  (kelvin, outside) = (each(270.0, 298.15, 320.0), each(least - 1e-13, most + 1e-13, 0.0))
  expect refusal("{name},gas,{kelvin},{each(least, most)},200") == "accepted"
  expect has_wrong_enthalpy("{name},gas,{kelvin},{outside},200")
  expect refusal("{name},gas,{each(269.999, 320.001)},{outside},200") == "accepted"
}

test "an inlet, or a gas other than steam and CO2, may have any enthalpy at room temperature" {
  species = each("H2O(l),inlet", "H2O,inlet", "CO2,inlet", "(H2O)2,gas", "H2O2,gas", "CO,gas")
  expect refusal("{species},298.15,-68.3,200") == "accepted"
}

test "the first row of steam or CO2 with a wrong enthalpy is named, even if it's also out of step" {
  rows = "CO2,gas,250,-395.2,207.4\nH2O,gas,280,-242.4,186.7\n\n"
    + "H2O,gas,300,{each(-57.8, -2418.0)},189\nCO2,gas,300,-94,214"
  expect has_wrong_enthalpy(rows) and refusal(rows).starts_with("line 5: H2O: ")
}
