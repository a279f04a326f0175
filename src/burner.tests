import ./flame { Unsolved }
import ./property_table
import ./samples

test "an air ratio of 1 is just enough to burn the fuel" {
  (fuel, oxygen) = each(
    ("CH4", 2.0),
    ("CH3(CH2)6CH3(l)", 12.5),
    ("C2H5OH(l)", 3.0),
    ("NH3", 0.75),
    ("CO,N2", 0.25),
  )
  expect samples.burner_of(fuel).air_moles(1.0).is_near(oxygen / 0.21, 1e-12)
}

test "the air is in proportion to the ratio, however far that is from 1" {
  ratio = each(1e-6, 0.5, 3.0, 1e9)
  expect samples.burner_of("CH4", "O2").air_moles(ratio) == 2.0 * ratio
}

// The only products are the burnt ones and oxygen, so too little air leaves atoms with no place.
const burnt_products = """
  species,role,T_K,H_kJ_mol,S_J_mol_K
  CO2,gas,200,-397,200
  CO2,gas,9000,130,430
  H2O,gas,200,-245,175
  H2O,gas,9000,195,365
  SO2,gas,200,-300,233
  SO2,gas,9000,185,442
  N2,gas,200,-3,180
  N2,gas,9000,305,313
  O2,gas,200,-3,193
  O2,gas,9000,325,335
  H2S,inlet,300,-20.6,
  CS2,inlet,300,116.7,
  COS,inlet,300,-138.4,
  S8(s),inlet,300,0,
  CH3SH,inlet,300,-22.9,
  CH3NO2(l),inlet,300,-112.6,
  """

test "an air ratio of 1 turns sulfur into SO2, with no oxygen missing or left over" {
  (fuel, sulfur) =
    each(("H2S", 1.0), ("CS2", 2.0), ("COS", 1.0), ("S8(s)", 8.0), ("CH3SH:1,CH3NO2(l):3", 0.25))
  known = property_table.parse(burnt_products)
  setup = Burner(
    inlet.read_blend(known, fuel, 300.0).stream,
    inlet.read_blend(known, each("O2:21,N2:79", "O2:2,SO2:0,CO2:3,H2O:3"), 300.0).stream,
    1.0,
  )
  found = flame.solve(known, setup.feed(1.0), 1.0)
  expect (found.moles_of("SO2") - sulfur).abs() < 1e-8
  expect found.fraction("O2") < 1e-9
  expect flame.solve(known, setup.feed(0.999999), 1.0) fails Unsolved.no_room_for(_)
}

test "either inlet can supply an element" {
  setup = samples.burner_of("H2:1,NH3:1,Ar:0", "O2,CO2")
  expect setup.elements() == samples.elements("H N O C")
}

test "the feed has the atoms and the enthalpy of both inlets" {
  feed = samples.burner_of("CH4", "O2,CO2").feed(1.5)
  expect feed.atoms == Map.of_pairs([("C", 4.0), ("H", 4.0), ("O", 12.0)])
  expect feed.enthalpy == -74_600.0 + 3.0 * -393_508.0
}

test "there has to be something to burn, and oxygen to burn it" {
  expect samples.burner_of(each("N2", "CO2:1,H2O:2", "O2")) fails BadBurner.nothing_to_burn
  expect samples.burner_of("CH4", each("N2", "H2O", "H2")) fails BadBurner.no_oxygen
}

// Shares such as a sixth are rounded, so these blends' demands don't cancel exactly as floats.
test "a blend with exactly its own oxygen is neither a fuel nor air" {
  blend = each("C3H8:1,O2:5", "C2H6:2,O2:7,N2:26", "CH4:0.1,H2:0.2,O2:0.3")
  expect samples.burner_of(blend) fails BadBurner.nothing_to_burn
  expect samples.burner_of("CH4", blend) fails BadBurner.no_oxygen
}

type Parts = Int where 1 <= it <= 1000

test "a millionth of a part either way makes a blend with its own oxygen a fuel or air" (
  propane: Parts,
  hydrogen: Parts,
  nitrogen: Parts,
) {
  rest = "C3H8:{propane},H2:{2 * hydrogen},N2:{nitrogen}"
  oxygen = 5 * propane + hydrogen
  (rich, exact, lean) =
    ("{rest},O2:{oxygen - 1}.999999", "{rest},O2:{oxygen}", "{rest},O2:{oxygen}.000001")
  expect samples.burner_of(rich, lean) succeeds
  expect samples.burner_of(exact, lean) fails BadBurner.nothing_to_burn
  expect samples.burner_of(rich, exact) fails BadBurner.no_oxygen
}

test "a trace of fuel or oxygen isn't taken for rounding" {
  expect samples.burner_of("CH4:1,O2:1.999999999999", "CH4:1,O2:2.000000000001") succeeds
  expect samples.burner_of("N2:1,CH4:1e-30", "N2:1,O2:1e-30").air_moles(1.0).is_near(2.0, 1e-12)
}
