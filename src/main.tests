// Runs the real main on a simulated machine. The tests here are of a plain sweep, and end_to_end/
// has a file for each other topic.
import tasks
import server/scenarios { CommandResult, run_command, start_command, write_file }
import ./audit { number }
import ./end_to_end/printed { csv_rows, grid_rows }
import ./end_to_end/tables { with_rows, without }
import ./samples

// Runs a test's commands on a machine where the sample table is in the file "table", and the same
// without its soot is in "no-soot".
pub fn with_tool(scene: fn()) {
  scenarios.run(main, autostart: false, () => {
    write_file("table", samples.table_bytes)
    rows = samples.table_bytes.utf8_lossy().lines().map(line => "{line}")
    write_file("no-soot", rows.filter(row => not row.starts_with("C(s)")).join("\n"))
    scene()
  })
}

pub fn run_on(properties: [u8], options: Str) -> CommandResult {
  write_file("given", properties)
  run_command("given {options}")
}

pub fn refused(message: Str) -> CommandResult {
  CommandResult { exit_code: 2, stderr: "flame: {message}\n" }
}

test "a range of air supplies" with scenarios {
  expected = """
      Air     Air   Flame    Soot      N2     O2    CO2     H2O     CO      H2     OH      H      O     NO    CH4    NH3
    ratio     mol       K     mol       %      %      %       %      %       %      %      %      %      %      %      %
      0.2   1.905   910.2  0.4095  39.716  0.000  3.111   6.467  8.429  38.211  0.000  0.000  0.000  0.000  4.048  0.017
      0.6   5.714  1783.6       -  60.073  0.000  3.471  15.158  9.836  11.450  0.001  0.010  0.000  0.000  0.000  0.000
      1.0   9.524  2223.4       -  70.870  0.452  8.541  18.329  0.891   0.357  0.316  0.038  0.021  0.186  0.000  0.000
      1.4  13.333  1859.7       -  73.338  5.437  6.963  13.896  0.011   0.005  0.094  0.000  0.005  0.249  0.000  0.000

    As the air is cut, soot becomes stable at an air ratio of 0.3043 and 973.9 K.
    Air and soot are per mole of fuel. Gases are percent of the wet gas, by mole.
    Under 0.001% in every row: C2H2, HCN.

    """
  with_tool(() => {
    expect run_command("table --fuel CH4 --to 1.5 --step 0.4") == CommandResult { stdout: expected }
  })
}

// Returns the flame temperature that's printed for methane with just enough air.
fn kelvin_with(options: Str) -> F64 {
  result = run_command("table --fuel CH4 --from 1 --to 1 {options}")
  number(grid_rows(result.stdout)[0]["Flame K"])
}

// These come from a separate program, which used Gordon and McBride's method on the polynomials
// behind the sample table.
test "preheating and pressure make the flame hotter" with scenarios {
  with_tool(() => {
    expect (kelvin_with("--air-temp 600") - 2347.82).abs() < 0.5
    expect (kelvin_with("--fuel-temp 600") - 2243.88).abs() < 0.5
    expect (kelvin_with("--pressure 10") - 2266.09).abs() < 0.5
  })
}

test "a liquid fuel with nested parentheses, in preheated air at 10 bar" with scenarios {
  options = "--fuel '((CH3)3C)2O(l)' --air-temp 600 --pressure 10 --from 0.3 --to 1.3 --step 0.5"
  rows = with_rows("((CH3)3C)2O(l),inlet,298.15,-399.6,")
  stdout = """
      Air     Air   Flame    Soot      N2     O2    CO2     H2O      CO      H2     OH     NO    CH4
    ratio     mol       K     mol       %      %      %       %       %       %      %      %      %
      0.3  17.143  1182.2  0.3952  46.037  0.000  1.322   1.942  23.288  26.170  0.000  0.000  1.241
      0.8  45.714  2341.2       -  67.951  0.003  8.143  14.719   6.912   2.182  0.071  0.019  0.000
      1.3  74.286  2187.2       -  73.673  4.266  9.995  11.216   0.084   0.018  0.212  0.536  0.000

    As the air is cut, soot becomes stable at an air ratio of 0.3149 and 1192.9 K.
    Air and soot are per mole of fuel. Gases are percent of the wet gas, by mole.

    """
  with_tool(() => { expect run_on(rows, options) == CommandResult { stdout } })
}

test "a row that's out of range has no numbers, and the others are still printed" with scenarios {
  with_tool(() => {
    result = run_command("table --fuel H2 --air O2 --pressure 50 --from 1 --to 3.25 --step 2.25")
    lines = result.stdout.lines()
    expect result.exit_code == 1
    expect lines[1].words().map(word => "{word}").join(" ") == "ratio mol K mol % % % % % %"
    expect lines[2] == " 1.00  0.500  out of range: above 3500 K, where the table ends for O2"
    expect lines[3].starts_with(" 3.25  1.625  2847.3 ")
  })
}

test "the exit code is 1 if only a later row has no flame" with scenarios {
  with_tool(() => {
    result =
      run_command("table --fuel H2 --air O2 --pressure 50 --from 0.25 --to 1 --step 0.75 --csv")
    expect (result.exit_code, csv_rows(result.stdout)[0]["status"]) == (1, "ok")
  })
}

test "CSV has a cell in every column, and its notes go to standard error" with scenarios {
  expected = """
    air_ratio,air_mol,status,T_K,soot_mol,gas_mol,O2,H2O,H2,OH,H,O
    1,5.000000e-01,"out of range: above 3500 K, where the table ends for O2",,,,,,,,,
    3,1.500000e+00,ok,2929.085,0.000000e+00,2.038653e+00,4.759157e-01,4.622353e-01,3.324457e-03,4.888956e-02,1.031052e-03,8.603898e-03

    """
  with_tool(() => {
    expect run_command("table --fuel H2 --air O2 --pressure 50 --from 1 --to 3 --step 2 --csv")
      == CommandResult {
        exit_code: 1,
        stdout: expected,
        stderr: "Soot isn't stable in any of these flames.\n",
      }
  })
}

test "a row says so if the table's products can't hold its atoms" with scenarios {
  options = "--fuel H2 --from 0.5 --to 2 --step 1.5 --csv"
  rows = without("CO2 CO H2 OH NO CH4 C(s) H2O(l)") + "H2,inlet,298.15,0,\n"
  stderr = "Soot isn't stable in any of these flames.\n"
  stdout = """
    air_ratio,air_mol,status,T_K,soot_mol,gas_mol,N2,O2,H2O
    0.5,1.190476e+00,no mixture of the table's products can hold all of the H,,,,,,
    2,4.761905e+00,ok,1641.151,0.000000e+00,5.261905e+00,7.149321e-01,9.502262e-02,1.900452e-01

    """
  with_tool(() => {
    expect run_on(rows, options) == CommandResult { exit_code: 1, stdout, stderr }
  })
}

// The columns come from the first exhaust, so every exhaust has to have the same gases.
test "CSV has a gas even if there's too little of it for the first row" with scenarios {
  with_tool(() => {
    result = run_command("table --fuel CH4 --air O2:1,Ar:1e-320 --from 0.000001 --step 1 --csv")
    row = csv_rows(result.stdout)[0]
    expect row["status"] == "the amount of Ar is too small to compute with"
    expect row["Ar"] == "" and result.exit_code == 1
  })
}

// Changes one byte of the sample table, or cuts it off there.
test "a damaged table neither hangs nor crashes the program" (position: u16, new_byte: u8?) {
  var bytes = copy samples.table_bytes
  index = Int(position) % bytes.size
  if new_byte is some(byte) { bytes[index] = byte } else { bytes.truncate(index) }
  known = property_table.parse(bytes.utf8_lossy()) catch _ { return }
  setup = samples.burner_of("CH4")
  limits = tasks.Limits { cpu: :total(5s), memory: 1 << 28 }
  expect tasks.isolated(limits: limits, () => sweep.run(known, setup, 0.3)) succeeds
}

test "a reader that goes away ends the tool with 141" with scenarios {
  with_tool(() => {
    process = start_command("table --fuel CH4")
    process.close_output()
    expect process.wait_for_exit(1m) == 141
  })
}
