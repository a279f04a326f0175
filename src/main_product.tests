import ./samples

// Argon keeps the table from being empty.
fn missing(species: Str, elements: Str) -> Str? {
  first_missing(samples.table_listing("Ar,gas {species}"), samples.elements(elements))?.formula
}

test "the first main product that's missing is named, whatever order the elements come in" {
  names = ["CO2", "H2O", "N2", "O2", "SO2"]
  listed = each(0..=5)
  gases = names[..listed].map(name => "{name},gas").join(" ")
  expect missing(gases, each("C H N O S", "S O N H C")) == names.get(listed)
}

test "an element needs just its own main product, however that's spelled" {
  (element, formula, other) = each(
    ("C", "CO2", "OCO"),
    ("H", "H2O", "HOH"),
    ("N", "N2", "NN"),
    ("O", "O2", "(O)2"),
    ("S", "SO2", "O2S"),
  )
  expect missing("{each(formula, other)}{each("", "(g)")},gas", element) is none
  expect missing("{formula},inlet ({formula})2,gas {formula}Ar,gas {element},gas", element)
    == formula
}

test "an element other than C, H, N, O and S needs no product" {
  expect missing("", "Ar Cl Co Si") is none
}
