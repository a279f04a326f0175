import ./samples

fn blend(text: Str, kelvin: F64 = 298.15) -> Stream {
  read_blend(samples.all(), text, kelvin).stream
}

fn refusal(text: Str, kelvin: F64 = 298.15) -> Text {
  _ = blend(text, kelvin) catch BadInlet(e) { return e.message }
  "accepted"
}

test "a blend is scaled to one mole" {
  text = each(
    "CH4:3,CO2:1",
    "CH4: 75, CO2: 25",
    "CH4:1,CO2:1,CH4:2",
    " CH4 :3, CO2 :1 ",
    "CH4, CO2 ,CH4,CH4",
  )
  expect blend(text) == Stream {
    atoms: Map.of_pairs([("C", 1.0), ("H", 3.0), ("O", 0.5)]),
    enthalpy: 0.75 * -74_600.0 + 0.25 * -393_508.0,
    oxygen_demand: 1.5,
  }
}

test "a species with 0 parts supplies no element, and needn't be in range" {
  expect blend("O2:1,Ar:0,H2O(l):0", 400.0).atoms.keys() == ["O"]
}

test "a blend's ingredients are its species that have parts, in order" {
  known = samples.all()
  found = read_blend(known, "H2:3,Ar:0,CH4:1", 298.15).ingredients
  expect found.map(one => (one.species.name, one.fraction)) == [("H2", 0.75), ("CH4", 0.25)]
}

test "preheating adds enthalpy" {
  expect (blend("O2", 1000.0).enthalpy - 22_703.0).abs() < 10.0
}

test "an inlet temperature outside the table is out of range" {
  expect refusal("CH4,C3H8", 1000.5)
    == "1000.5 K is out of range: the table has C3H8 for 250 to 1000 K"
  expect refusal("CH4", 249.0) == "249 K is out of range: the table has CH4 for 250 to 3500 K"
  expect refusal("C2H5OH(l)", 300.0)
    == "300 K is out of range: the table has C2H5OH(l) for only 298.15 K"
}

test "an isomer isn't taken for another" {
  expect refusal("CH3OCH3") == "CH3OCH3 isn't in the table (with the same atoms, it has C2H5OH(l))"
  expect refusal(each("H2S", "CH4:1,H2S:0")) == "H2S isn't in the table"
}

test "a badly written blend is refused" {
  expect refusal("C(H4") == "C(H4: at character 2, this parenthesis is never closed"
  expect refusal("C9223372036854775807C")
    == "C9223372036854775807C: there are too many atoms to count"
  expect refusal(each("", "CH4,", ":3")) == "expected a formula, or a blend such as CH4:90,C2H6:10"
  expect refusal(each("CH4:-1", "CH4:", "CH4:NaN", "CH4:90%"))
    == "CH4: its parts have to be a number, 0 or more"
  expect refusal("CH4:0") == "every species has 0 parts"
  expect refusal("CH4:1e308,H2:1e308") == "the parts are too large to add up"
}

test "only carbon, hydrogen and sulfur need oxygen" {
  symbol = each("N", "Ar", "He", "F", "Cl", "Br", "B", "Si", "P", "Na", "Al", "Fe", "Co", "Se")
  expect oxygen_demand(formula.parse("C3H8S2O4{symbol}7")) == 5.0
}

type Parts = Int where 0 <= it <= 3
type Written = List<Parts?> where 1 <= it.size <= 4

test "a blend has just the numbers that were written, or equal parts if none was" (
  written: Written,
) {
  names = ["CH4", "H2", "CO", "N2"]
  endings = written.map(parts => parts.map(number => ": {number}") else "")
  text = List.filled_by(written.size, i => " {names[i]} {endings[i]}").join(",")
  numbers = written.filter_map(parts => parts)
  if written.find_where(parts => parts is none) is some(first) and not numbers.is_empty() {
    expect refusal(text).starts_with("{names[first]} has no number")
  } else {
    expect read_shares(text) == List.filled_by(written.size, i => {
      Share { name: names[i], parts: if numbers.is_empty() { 1.0 } else { F64(numbers[i]) } }
    })
  }
}
