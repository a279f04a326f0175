// These tests run the real main on a simulated machine.
import tasks
import server/scenarios { CommandResult, run_command, start_command, write_file }
import ./audit { number }
import ./end_to_end/printed { csv_rows, grid_rows }
import ./samples

// Runs a test's commands on a machine where the sample table is in the file "table", and the same
// without its soot is in "no-soot".
pub fn with_tool(scene: fn()) {
  scenarios.run(main, autostart: false, () => {
    write_file("table", samples.table_bytes)
    rows = samples.table_bytes.utf8_lossy().lines().map(line => "{line}")
    write_file("no-soot", rows.filter(row => not row.starts_with("C(s)")).join("\n"))
    scene()
  })
}

pub fn run_on(properties: [u8], options: Str) -> CommandResult {
  write_file("given", properties)
  run_command("given {options}")
}

pub fn refused(message: Str) -> CommandResult {
  CommandResult { exit_code: 2, stderr: "flame: {message}\n" }
}

test "a range of air supplies" with scenarios {
  expected = """
      Air     Air   Flame    Soot      N2     O2    CO2     H2O     CO      H2     OH      H      O     NO    CH4    NH3
    ratio     mol       K     mol       %      %      %       %      %       %      %      %      %      %      %      %
      0.2   1.905   910.2  0.4095  39.716  0.000  3.111   6.467  8.429  38.211  0.000  0.000  0.000  0.000  4.048  0.017
      0.6   5.714  1783.6       -  60.073  0.000  3.471  15.158  9.836  11.450  0.001  0.010  0.000  0.000  0.000  0.000
      1.0   9.524  2223.4       -  70.870  0.452  8.541  18.329  0.891   0.357  0.316  0.038  0.021  0.186  0.000  0.000
      1.4  13.333  1859.7       -  73.338  5.437  6.963  13.896  0.011   0.005  0.094  0.000  0.005  0.249  0.000  0.000

    As the air is cut, soot becomes stable at an air ratio of 0.3043 and 973.9 K.
    Air and soot are per mole of fuel. Gases are percent of the wet gas, by mole.
    Under 0.001% in every row: C2H2, HCN.

    """
  with_tool(() => {
    expect run_command("table --fuel CH4 --to 1.5 --step 0.4") == CommandResult { stdout: expected }
  })
}

// Returns the flame temperature that's printed for methane with just enough air.
fn kelvin_with(options: Str) -> F64 {
  result = run_command("table --fuel CH4 --from 1 --to 1 {options}")
  number(grid_rows(result.stdout)[0]["Flame K"])
}

// These come from a separate program, which used Gordon and McBride's method on the polynomials
// behind the sample table.
test "preheating and pressure make the flame hotter" with scenarios {
  with_tool(() => {
    expect (kelvin_with("--air-temp 600") - 2347.82).abs() < 0.5
    expect (kelvin_with("--fuel-temp 600") - 2243.88).abs() < 0.5
    expect (kelvin_with("--pressure 10") - 2266.09).abs() < 0.5
  })
}

test "a row that's out of range has no numbers, and the others are still printed" with scenarios {
  with_tool(() => {
    result = run_command("table --fuel H2 --air O2 --pressure 50 --from 1 --to 3.25 --step 2.25")
    lines = result.stdout.lines()
    expect result.exit_code == 1
    expect lines[1].words().map(word => "{word}").join(" ") == "ratio mol K mol % % % % % %"
    expect lines[2] == " 1.00  0.500  out of range: above 3500 K, where the table ends for O2"
    expect lines[3].starts_with(" 3.25  1.625  2847.3 ")
  })
}

test "the exit code is 1 if only a later row has no flame" with scenarios {
  with_tool(() => {
    result =
      run_command("table --fuel H2 --air O2 --pressure 50 --from 0.25 --to 1 --step 0.75 --csv")
    expect (result.exit_code, csv_rows(result.stdout)[0]["status"]) == (1, "ok")
  })
}

test "the note on soot" with scenarios {
  with_tool(() => {
    expect run_command("table --fuel CH4 --to 0.3").stdout
      .contains("\nSoot is stable in all of these")
    expect run_command("table --fuel CH4 --from 1").stdout
      .contains("\nSoot isn't stable in any of these")
    expect run_command("no-soot --fuel H2").stdout.contains("\nSoot isn't stable in any of these")

    unknown = run_command("no-soot --fuel CH4 --to 0.2").stdout
    expect unknown.contains("  ?  ") and unknown.contains("\nSoot wasn't considered")

    // This flame is too hot for the table between the ratios that soot and those that don't.
    expect run_command(
      "table --fuel C2H2 --air O2 --pressure 30 --from 0.1 --to 5 --step 0.7"
    ).stdout
      .contains(
        "As the air is cut, soot becomes stable somewhere between air ratios of 0.267956 and 2.212658,"
      )
  })
}

// The flames from 0.4 to 1.3 are too hot for the table, but the one at the limit isn't.
test "soot's limit is found next to rows that are out of range" with scenarios {
  with_tool(() => {
    for range in [
      "--from 0.34 --to 0.35 --step 0.01",
      "--to 2",
      "--to 1",
      "--from 0.1 --to 5 --step 0.7",
    ] {
      expect run_command("table --fuel C2H2 --air O2 --pressure 5 {range} --csv").stderr
        == "As the air is cut, soot becomes stable at an air ratio of 0.3468 and 3440.3 K.\n"
    }
  })
}

test "soot that's only an inlet isn't considered as a product" with scenarios {
  with_tool(() => {
    write_file("coke", samples.table_bytes.utf8_lossy().replace("C(s),soot", "C(s),inlet"))
    result = run_command("coke --fuel 'C(s)' --from 1 --to 1 --csv")
    expect (result.exit_code, csv_rows(result.stdout)[0]["soot_mol"]) == (0, "")
  })
}

test "both ends of a sooty band are noted" with scenarios {
  notes = """
    As the air is raised, soot becomes stable at an air ratio of 0.0318 and 824.3 K.
    As the air is cut, soot becomes stable at an air ratio of 0.8301 and 646.1 K.

    """
  with_tool(() => {
    command = "table --fuel H2 --air O2:1,CO2:30 --from 0.01 --step 0.5"
    expect run_command(command).stdout.contains("\n\n{notes}")
    expect run_command("{command} --csv").stderr == notes
  })
}

test "soot is unknown, and not 0, if either inlet has carbon and the table has no soot"
    with scenarios {
  note = "Soot wasn't considered, since the table has none.\n"
  with_tool(() => {
    for inlets in ["--fuel CH4", "--fuel H2 --air O2,CO2"] {
      command = "no-soot {inlets} --to 0.2"
      printed = run_command(command).stdout
      expect grid_rows(printed)[0]["Soot mol"] == "?" and printed.contains("\n\n{note}")

      result = run_command("{command} --csv")
      row = csv_rows(result.stdout)[0]
      expect (row["status"], row["soot_mol"]) == ("ok", "")
      expect (result.exit_code, result.stderr) == (0, note)
    }

    carbon_free = run_command("no-soot --fuel H2 --air O2:1,CO2:0 --to 0.2 --csv")
    expect csv_rows(carbon_free.stdout)[0]["soot_mol"] == "0.000000e+00"
  })
}

test "CSV has a cell in every column, and its notes go to standard error" with scenarios {
  expected = """
    air_ratio,air_mol,status,T_K,soot_mol,gas_mol,O2,H2O,H2,OH,H,O
    1,5.000000e-01,"out of range: above 3500 K, where the table ends for O2",,,,,,,,,
    3,1.500000e+00,ok,2929.085,0.000000e+00,2.038653e+00,4.759157e-01,4.622353e-01,3.324457e-03,4.888956e-02,1.031052e-03,8.603898e-03

    """
  with_tool(() => {
    expect run_command("table --fuel H2 --air O2 --pressure 50 --from 1 --to 3 --step 2 --csv")
      == CommandResult {
        exit_code: 1,
        stdout: expected,
        stderr: "Soot isn't stable in any of these flames.\n",
      }
  })
}

// The columns come from the first flame, so every flame has to have the same gases.
test "CSV has a gas even if there's too little of it for the first row" with scenarios {
  with_tool(() => {
    result = run_command("table --fuel CH4 --air O2:1,Ar:1e-320 --from 0.000001 --step 1 --csv")
    row = csv_rows(result.stdout)[0]
    expect row["status"] == "the amount of Ar is too small to compute with"
    expect row["Ar"] == "" and result.exit_code == 1
  })
}

// Changes one byte of the sample table, or cuts it off there.
test "a damaged table neither hangs nor crashes the program" (position: u16, new_byte: u8?) {
  var bytes = copy samples.table_bytes
  index = Int(position) % bytes.size
  if new_byte is some(byte) { bytes[index] = byte } else { bytes.truncate(index) }
  known = property_table.parse(bytes.utf8_lossy()) catch _ { return }
  setup = samples.burner_of("CH4")
  limits = tasks.Limits { cpu: :total(5s), memory: 1 << 28 }
  expect tasks.isolated(limits: limits, () => sweep.run(known, setup, 0.3)) succeeds
}

test "a reader that goes away ends the tool with 141" with scenarios {
  with_tool(() => {
    process = start_command("table --fuel CH4")
    process.close_output()
    expect process.wait_for_exit(1m) == 141
  })
}
