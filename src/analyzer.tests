import ./flame { Amount }
import ./samples

// Steam is spelled in three ways, next to gases and inlets that are nearly steam.
fn known() -> List<Species> {
  gases = "N2 O2 CO2(g) H2O(g) HOH OH2 OH H2O2 (H2O)2 CH2O".words().map(name => "{name},gas")
  samples.table_listing("{gases.join(" ")} C(s),soot H2O(l),inlet C3H8,inlet")
}

fn analyzer_of(list: Str, elements: Str = "C H N O") -> Analyzer {
  Analyzer(known(), list, samples.elements(elements))
}

fn refusal(list: Str, elements: Str = "C H N O") -> Text {
  _ = analyzer_of(list, elements) catch BadGas(e) { return e.message }
  "accepted"
}

test "the gases keep their order, and spaces around a name are ignored" {
  expect analyzer_of(each("CO2(g),O2,N2", " CO2(g) ,  O2,N2 ")).gases == ["CO2(g)", "O2", "N2"]
}

test "a name has to be a gas, spelled as in the table" {
  name = each("SO2", "CO2", "O2(g)", "o2", "O 2", "O2:1", "C(s)", "C3H8", "H2O(l)", "H2O")
  expect refusal("N2,{name}") == "{name} isn't in the table with the role gas"
}

test "steam is refused, however it's spelled" {
  name = each("H2O(g)", "HOH", "OH2")
  expect refusal("N2,{name}") == "{name} is steam, which dry figures leave out"
}

test "a gas with other atoms isn't steam" { expect refusal("OH,H2O2,(H2O)2,CH2O") == "accepted" }

test "a name can't be given twice" {
  expect refusal(each("O2,O2", "O2,N2, O2 ")) == "O2 is given twice"
}

test "a name can't be empty" {
  expect refusal(each("", " ", ",", "O2,", ",O2", "O2, ,N2"))
    == "a name is empty: expected gases such as O2,CO2"
}

test "a gas that can't form is left out, but its name is still checked" {
  expect analyzer_of("OH,CO2(g),N2,CH2O,O2", "H O").gases == ["OH", "O2"]
  expect refusal("N2,O2,N2", "O") == "N2 is given twice"
  expect refusal("HOH", "O") == "HOH is steam, which dry figures leave out"
  expect refusal("C(s)", "O") == "C(s) isn't in the table with the role gas"
}

fn reading(list: Str, gases: [(Str, F64)], soot_moles: F64 = 0.0) -> List<F64>? {
  amounts = gases.map(((name, moles)) => Amount { name, moles })
  analyzer_of(list).fractions(Exhaust { kelvin: 300.0, gases: amounts, soot_moles })
}

test "every spelling of steam is taken out, and no other gas" {
  gases = [
    ("H2O(g)", 3.0),
    ("N2", 4.0),
    ("HOH", 5.0),
    ("O2", 1.0),
    ("OH", 1.0),
    ("(H2O)2", 2.0),
    ("OH2", 7.0),
  ]
  expect reading("O2,(H2O)2,N2", gases) == [0.125, 0.25, 0.5]
}

test "soot isn't part of the dry gas" {
  expect reading("O2", [("N2", 3.0), ("O2", 1.0)], soot_moles: each(0.0, 4.0, 1e9)) == [0.25]
}

test "there are figures down to a millionth of the wet gas" {
  expect reading("O2", [("O2", 1.0), ("HOH", 999_999.0)]) == [1.0]
  expect reading("O2", [("O2", 1.0), ("HOH", 999_999.001)]) is none
  expect reading("O2", [("HOH", 1.0)]) is none
}

test "a gas that's nearly all steam keeps its digits" {
  expect reading("O2", [("O2", 1e-6), ("HOH", 1.0), ("N2", 1e-6)]) == [0.5]
}
