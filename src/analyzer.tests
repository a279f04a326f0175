import ./property_table

// Steam is spelled in three ways, next to gases and inlets that are nearly steam.
fn known() -> List<Species> {
  gases =
    "N2 O2 CO2(g) H2O(g) HOH OH2 OH H2O2 (H2O)2 CH2O".words().map(name => "{name},gas,300,0,0\n")
  property_table.parse(
    "species,role,T_K,H_kJ_mol,S_J_mol_K\n{gases.join("")}"
      + "C(s),soot,300,0,0\nH2O(l),inlet,300,0,\nC3H8,inlet,300,0,\n"
  )
}

fn refusal(list: Str) -> Text {
  _ = Analyzer(known(), list) catch BadGas(e) { return e.message }
  "accepted"
}

test "the gases keep their order, and spaces around a name are ignored" {
  expect Analyzer(known(), each("CO2(g),O2,N2", " CO2(g) ,  O2,N2 ")).gases
    == ["CO2(g)", "O2", "N2"]
}

test "a name has to be a gas, spelled as in the table" {
  name = each("SO2", "CO2", "O2(g)", "o2", "O 2", "O2:1", "C(s)", "C3H8", "H2O(l)", "H2O")
  expect refusal("N2,{name}") == "{name} isn't in the table with the role gas"
}

test "steam is refused, however it's spelled" {
  name = each("H2O(g)", "HOH", "OH2")
  expect refusal("N2,{name}") == "{name} is steam, which dry figures leave out"
}

test "a gas with other atoms isn't steam" { expect refusal("OH,H2O2,(H2O)2,CH2O") == "accepted" }

test "a name can't be given twice" {
  expect refusal(each("O2,O2", "O2,N2, O2 ")) == "O2 is given twice"
}

test "a name can't be empty" {
  expect refusal(each("", " ", ",", "O2,", ",O2", "O2, ,N2"))
    == "a name is empty: expected gases such as O2,CO2"
}
