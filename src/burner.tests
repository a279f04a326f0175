import ./samples

test "an air ratio of 1 is just enough to burn the fuel" {
  (fuel, oxygen) = each(
    ("CH4", 2.0),
    ("CH3(CH2)6CH3(l)", 12.5),
    ("C2H5OH(l)", 3.0),
    ("NH3", 0.75),
    ("CO,N2", 0.25),
  )
  expect samples.burner_of(fuel).air_moles(1.0).is_near(oxygen / 0.21, 1e-12)
}

test "the feed has the atoms and the enthalpy of both inlets" {
  feed = samples.burner_of("CH4", "O2,CO2").feed(1.5)
  expect feed.atoms == Map.of_pairs([("C", 4.0), ("H", 4.0), ("O", 12.0)])
  expect feed.enthalpy == -74_600.0 + 3.0 * -393_508.0
}

test "there has to be something to burn, and oxygen to burn it" {
  expect samples.burner_of(each("N2", "CO2:1,H2O:2", "O2")) fails BadBurner.nothing_to_burn
  expect samples.burner_of("CH4", each("N2", "H2O", "H2")) fails BadBurner.no_oxygen
}
