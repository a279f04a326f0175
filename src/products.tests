import ./property_table
import ./samples

fn names(fuel: Str, air: Str) -> Text {
  possible(samples.all(), samples.burner_of(fuel, air).elements()).map(one => one.name).join(" ")
}

test "a product with an element that wasn't supplied is left out" {
  expect names("H2", each("O2", "O2:1,N2:0")) == "O2 H2O H2 OH H O"
  expect names("CO", "O2,Ar") == "O2 Ar CO2 CO O C(s)"
}

test "a trace of an element is enough, and an inlet is never a product" {
  expect names("H2:1,C3H8:1e-30", "O2") == "O2 CO2 H2O CO H2 OH H O CH4 C2H2 C(s)"
}

test "the shared range names the species that limit it" {
  known = property_table.parse("""
    species,role,T_K,H_kJ_mol,S_J_mol_K
    He,gas,300,0,126
    He,gas,2000,35,166
    Ne,gas,500,4,157
    Ne,gas,3000,56,194
    """)
  expect shared_range(known)
    == (Limit { kelvin: 500.0, name: "Ne" }, Limit { kelvin: 2000.0, name: "He" })
}
