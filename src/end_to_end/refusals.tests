// Gives the command a bad option, blend or table.
import server/scenarios { CommandResult, run_command, write_file }
import ../main { refused, run_on, with_tool }
import ./tables { coarse_table, with_numbers, with_rows, with_steam_raised }

test "bad input is refused before anything is printed" with scenarios {
  with_tool(() => {
    write_file("bad", "species,role,T_K,H_kJ_mol,S_J_mol_K\nC02,gas,300,-393,214\n")
    expect run_command("absent --fuel CH4") == refused("absent: no such file or folder")
    expect run_command("bad --fuel CH4")
      == refused("bad: line 2: C02: at character 2, a count can't start with 0")
    expect run_command("table --fuel H2S") == refused("fuel: H2S isn't in the table")
    expect run_command("table --fuel CH4 --air-temp 5000")
      == refused("air: 5000 K is out of range: the table has O2 for 250 to 3500 K")
    expect run_command("table --fuel CH4 --air N2") == refused("the air has no oxygen to spare")
    expect run_command("table --fuel CH4 --from 2.000001")
      == refused("--from is above --to (see --help)")
    expect run_command("table --fuel CH4 --from 3") == refused("--from is above --to (see --help)")
    expect run_command("table --fuel CH4 --step 0")
      == refused("--step: has to be above 0 (see --help)")
    expect run_command("table --fuel CH4 --pressure 0")
      == refused("--pressure: has to be a number above 0 (see --help)")
  })
}

// ## Options

test "a range with more rows than could be held is refused" with scenarios {
  too_many = refused("the range has over 10 million rows, so use a larger --step (see --help)")
  with_tool(() => {
    expect run_command("table --fuel CH4 --to 9000000000 --step 0.001") == too_many

    // The longest range gets as far as looking for its table.
    expect run_command("absent --fuel CH4 --from 1 --step 1 --to 10000001") == too_many
    expect run_command("absent --fuel CH4 --from 1 --step 1 --to 10000000.9")
      == refused("absent: no such file or folder")
  })
}

test "an option that takes a value can't be given twice" with scenarios {
  (option, value) = each(
    ("--fuel", "H2"),
    ("--fuel-temp", "400"),
    ("--air", "O2:1,N2:4"),
    ("--air-temp", "400"),
    ("--pressure", "2"),
    ("--exit-temp", "450"),
    ("--from", "1"),
    ("--to", "1"),
    ("--step", "1"),
    ("--dry", "O2"),
  )
  fuel = if option == "--fuel" { "" } else { "--fuel CH4" }
  with_tool(() => {
    expect run_command("table {option} {value} {fuel} {option}{each(" ", "=")}{value}")
      == refused("{option} was given twice (see --help)")
  })
}

test "a second fuel doesn't replace the first" with scenarios {
  with_tool(() => {
    expect run_on(coarse_table, "--fuel CH4 --fuel H2 --from 1 --to 1")
      == refused("--fuel was given twice (see --help)")
  })
}

test "a second --csv is harmless" with scenarios {
  with_tool(() => {
    once = run_command("table --fuel CH4 --from 2 --csv")
    expect run_command("table --csv --fuel CH4 --from 2 --csv") == once and once.exit_code == 0
  })
}

// ## Blends

test "a long formula doesn't crowd out the reason that it's refused" with scenarios {
  name = "CH2".repeat(1000) + "x"
  reason = "at character 3001, expected an element's symbol or an opening parenthesis"
  with_tool(() => {
    expect run_command("table --fuel {name}") == refused("fuel: {name}: {reason}")
  })
}

test "a blend is refused if one of its numbers is left out" with scenarios {
  with_tool(() => {
    expect run_on(coarse_table, "--fuel CH4 --air O2:21,N2 --from 3 --to 3")
      == refused("air: N2 has no number: give parts for every species, or for none")
    expect run_on(coarse_table, "--fuel CH4,H2:3")
      == refused("fuel: CH4 has no number: give parts for every species, or for none")
  })
}

test "an inlet that's only just colder than its rows is refused" with scenarios {
  with_tool(() => {
    expect run_on(coarse_table, "--fuel CH4 --fuel-temp 298")
      == refused("fuel: 298 K is out of range: the table has CH4 for 298.15 to 2600 K")
  })
}

// ## Tables

fn lacks(product: Str, element: Str) -> CommandResult {
  refused("{element} is supplied, but the table has no {product} with the role gas")
}

test "a table is refused if a main product's name is mistyped" with scenarios {
  (rows, options) = (coarse_table.utf8_lossy(), "--fuel CH4 --from 1 --to 1")
  with_tool(() => {
    expect run_on(rows.replace("H2O,gas", "H20,gas"), options) == lacks("H2O", "H")
    expect run_on(rows.replace("CO2,gas", "Co2,gas"), options) == lacks("CO2", "C")
  })
}

test "either inlet can call for a main product, but not with 0 parts" with scenarios {
  rows = coarse_table.utf8_lossy().replace("CO2,gas", "CO2,inlet") + "\nH2S,inlet,298.15,-20.6,"
  rest = "--from 2{each("", " --csv", " --exit-temp 450")}"
  with_tool(() => {
    expect run_on(rows, "--fuel H2 --air O2:1,CO2:4 {rest}") == lacks("CO2", "C")
    expect run_on(rows, "--fuel H2:1,H2S:1e-320 {rest}") == lacks("SO2", "S")
    expect run_on(rows.replace("N2,gas", "N2,inlet"), "--fuel H2 {rest}") == lacks("N2", "N")

    plain = run_on(coarse_table, "--fuel H2 {rest}")
    expect run_on(rows, "--fuel H2:1,H2S:0 --air O2:21,N2:79,CO2:0 {rest}") == plain
    expect plain.exit_code == 0
  })
}

test "a furnace that burns sulfur is refused if the table has no SO2" with scenarios {
  rows = with_rows("H2S,inlet,298.15,-20.502,")
  with_tool(() => {
    expect run_on(rows, "--fuel CH4:19,H2S:1 --exit-temp 500") == lacks("SO2", "S")
  })
}

fn wrong_enthalpy(line: Str, range: Str) -> CommandResult {
  refused(
    "given: {line}: from 270 to 320 K, its enthalpy has to be from {range}: "
      + "enthalpies are in kJ/mol and include the enthalpy of formation at 298.15 K"
  )
}

test "a table in calories is refused" with scenarios {
  rows = with_numbers((_, enthalpy, entropy) => (enthalpy / 4.184, entropy / 4.184))
  with_tool(() => {
    expect run_on(rows, "--fuel CH4 --from 1 --to 1")
      == wrong_enthalpy("line 14: CO2", "-399 to -389")
  })
}

test "a table is refused if its steam is measured from another zero, even if no steam can form"
    with scenarios {
  with_tool(() => {
    expect run_on(with_steam_raised(4.925), "--fuel CO --from 1 --to 1")
      == wrong_enthalpy("line 20: H2O", "-247 to -237")
  })
}
