// Runs the command with --dry.
import csv
import server/scenarios { CommandResult, run_command }
import ../audit { Molecule, number }
import ../main { refused, run_on, with_tool }
import ./drawn { ExitKelvin, Few, Percent, blend_text }
import ./printed { csv_rows, words_by_line }
import ./tables { coarse_table, with_steam_raised, with_tagged_steam }

test "a furnace's exhaust, as an analyzer reads it" with scenarios {
  options = "--fuel CH4 --from 1.1 --to 1.5 --step 0.2 --exit-temp 450 --dry O2,CO2,CO"
  stdout = """
      Air     Air   Flame    Heat   Heat  Flue  Unburnt  Soot      N2     O2    CO2     H2O      O2      CO2      CO
    ratio     mol       K  kJ/mol   %LHV  %LHV     %LHV   mol       %      %      %       %    %dry     %dry    %dry
      1.1  10.476  2143.5   747.5  93.14  6.86     0.00     -  72.116  1.743  8.714  17.427  2.1106  10.5528  0.0000
      1.3  12.381  1947.2   738.9  92.07  7.93     0.00     -  73.096  4.484  7.473  14.947  5.2720   8.7866  0.0000
      1.5  14.286  1777.1   730.3  91.00  9.00     0.00     -  73.832  6.542  6.542  13.084  7.5269   7.5269  0.0000

    Soot isn't stable in any of these exhausts.
    The exhaust leaves at 450.0 K. The fuel's lower heating value (LHV) is 802.6 kJ/mol.
    Air and soot are per mole of fuel. Gases are percent of the wet gas, by mole.
    Columns in %dry leave out the steam.
    Under 0.001% in every row: CO, H2, OH, NO, CH4.

    """
  with_tool(() => {
    expect run_on(coarse_table, options) == CommandResult { stdout }
  })
}

test "dry figures of flames, in the order given" with scenarios {
  options = "--fuel CH4:9,N2:1 --from 0.8 --to 1.2 --step 0.2 --dry NO,CO,O2"
  stdout = """
      Air     Air   Flame  Soot      N2     O2    CO2     H2O     CO     H2     OH     NO      NO      CO      O2
    ratio     mol       K   mol       %      %      %       %      %      %      %      %    %dry    %dry    %dry
      0.8   6.857  2079.4     -  67.126  0.001  5.677  18.373  5.274  3.510  0.035  0.005  0.0063  6.4610  0.0009
      1.0   8.571  2213.5     -  71.221  0.431  8.492  18.189  0.848  0.341  0.299  0.178  0.2175  1.0366  0.5268
      1.2  10.286  2032.6     -  72.654  3.036  7.888  15.795  0.078  0.033  0.209  0.307  0.3642  0.0923  3.6058

    Soot isn't stable in any of these flames.
    Air and soot are per mole of fuel. Gases are percent of the wet gas, by mole.
    Columns in %dry leave out the steam.
    Under 0.001% in every row: CH4.

    """
  with_tool(() => {
    expect run_on(coarse_table, options) == CommandResult { stdout }
  })
}

test "soot isn't part of the dry gas" with scenarios {
  options = "--fuel CH4 --to 0.4 --step 0.2 --dry H2,CH4"
  stdout = """
      Air    Air   Flame    Soot      N2    CO2    H2O      CO      H2    CH4       H2     CH4
    ratio    mol       K     mol       %      %      %       %       %      %     %dry    %dry
      0.2  1.905   909.5  0.4101  39.753  3.126  6.511   8.371  38.154  4.086  40.8109  4.3702
      0.4  3.810  1268.2       -  50.080  2.504  7.480  14.136  25.800  0.000  27.8857  0.0004

    As the air is cut, soot becomes stable at an air ratio of 0.3044 and 973.8 K.
    Air and soot are per mole of fuel. Gases are percent of the wet gas, by mole.
    Columns in %dry leave out the steam.
    Under 0.001% in every row: O2, OH, NO.

    """
  with_tool(() => {
    expect run_on(coarse_table, options) == CommandResult { stdout }
  })
}

test "dry figures as CSV, with a row that's out of range" with scenarios {
  options = "--fuel H2 --air O2:1,N2:1 --from 1 --to 3 --step 2 --csv --dry O2,NO"
  stdout = """
    air_ratio,air_mol,status,T_K,soot_mol,gas_mol,N2,O2,H2O(g),H2,OH,NO,O2_dry,NO_dry
    1,1.000000e+00,"out of range: above 2600 K, where the table ends for N2",,,,,,,,,,,
    3,3.000000e+00,ok,2123.336,0.000000e+00,3.507027e+00,4.232429e-01,2.790356e-01,2.811347e-01,3.671509e-04,7.279944e-03,8.939753e-03,3.881611e-01,1.243592e-02

    """
  stderr = "Soot isn't stable in any of these flames.\n"
  with_tool(() => {
    expect run_on(with_tagged_steam(), options) == CommandResult { exit_code: 1, stdout, stderr }
  })
}

test "there are no dry figures if the exhaust is all steam" with scenarios {
  options =
    "--fuel H2 --air O2:1,H2O:4 --air-temp 400 --from 0.9 --to 1.1 --exit-temp 600 --dry O2,H2"
  stdout = """
      Air    Air   Flame    Heat   Heat   Flue  Unburnt  Soot     O2      H2O     H2        O2        H2
    ratio    mol       K  kJ/mol   %LHV   %LHV     %LHV   mol      %        %      %      %dry      %dry
      0.9  2.250  2136.4   196.2  81.13  12.09    10.00     -  0.000   96.429  3.571    0.0000  100.0000
      1.0  2.500  2129.0   219.0  90.55  13.03     0.00     -  0.000  100.000  0.000         ?         ?
      1.1  2.750  2054.1   217.3  89.85  14.09     0.00     -  1.538   98.462  0.000  100.0000    0.0000

    Soot isn't stable in any of these exhausts.
    The exhaust leaves at 600.0 K. The fuel's lower heating value (LHV) is 241.8 kJ/mol.
    Air and soot are per mole of fuel. Gases are percent of the wet gas, by mole.
    Columns in %dry leave out the steam.
    Under 0.001% in every row: OH.

    """
  with_tool(() => {
    expect run_on(coarse_table, options) == CommandResult { stdout }
  })
}

// A mole of methane takes 2 of oxygen, and makes 1 of CO2 and 2 of steam.
test "with methane, 3% O2 is 15% excess air when dry, and 18% when wet" with scenarios {
  options = "--fuel CH4 --from 1.15 --to 1.18 --step 0.03 --exit-temp 450 --dry O2 --csv"
  with_tool(() => {
    rows = csv_rows(run_command("table {options}").stdout)
    expect number(rows[0]["O2_dry"]).is_near(0.3 / (2.3 / 0.21 - 1.0), 1e-8)  // 3.01%
    expect number(rows[1]["O2"]).is_near(0.36 / (2.36 / 0.21 + 1.0), 1e-8)    // 2.94%
  })
}

test "a bad list of dry gases is refused" with scenarios {
  with_tool(() => {
    expect run_on(with_tagged_steam(), "--fuel CH4 --dry 'O2,H2O(g)'")
      == refused("--dry: H2O(g) is steam, which dry figures leave out")
    expect run_on(coarse_table, "--fuel CH4 --dry 'O2,C(s)'")
      == refused("--dry: C(s) isn't in the table with the role gas")
    expect run_on(coarse_table, "--fuel CH4 --dry CO,O2,CO") == refused("--dry: CO is given twice")
    expect run_on(coarse_table, "--fuel CH4 --dry ''")
      == refused("--dry: a name is empty: expected gases such as O2,CO2")
  })
}

test "a gas that can't form gets no dry column, and the others keep their order" with scenarios {
  options = "--fuel CH4,H2 --air O2:1,CO2:3 --from 0.9 --to 1.3 --step 0.4 --dry O2,NO,CO"
  stdout = """
      Air    Air   Flame  Soot     O2     CO2     H2O     CO     H2     OH      O2      CO
    ratio    mol       K   mol      %       %       %      %      %      %    %dry    %dry
      0.9  4.500  1960.1     -  0.023  67.841  27.344  4.212  0.515  0.066  0.0311  5.7968
      1.3  6.500  1729.9     -  5.173  74.083  20.649  0.031  0.003  0.061  6.5189  0.0394

    Soot isn't stable in any of these flames.
    Air and soot are per mole of fuel. Gases are percent of the wet gas, by mole.
    Columns in %dry leave out the steam.
    Under 0.001% in every row: CH4.

    """

  // That puts steam at -237 kJ/mol, the most that's accepted.
  with_tool(() => {
    expect run_on(with_steam_raised(4.825), options) == CommandResult { stdout }
  })
}

test "a fuel with 0 parts brings no dry column to CSV, and needs no main product" with scenarios {
  options = "--fuel H2:1,CH4:0 --from 1.5 --to 2 --step 0.5 --csv --dry NO,CO,O2"
  lines = coarse_table.utf8_lossy().lines().map(line => line.replace("H2O,gas", "HOH,gas"))
  rows = lines.filter(line => not line.starts_with("CO2,")).join("\n")
  stdout = """
    air_ratio,air_mol,status,T_K,soot_mol,gas_mol,N2,O2,HOH,H2,OH,NO,NO_dry,O2_dry
    1.5,3.571429e+00,ok,1954.358,0.000000e+00,4.073975e+00,6.908674e-01,5.926011e-02,2.442102e-01,2.020081e-04,2.096616e-03,3.363717e-03,4.450599e-03,7.840819e-02
    2,4.761905e+00,ok,1636.365,0.000000e+00,5.262320e+00,7.141534e-01,9.422004e-02,1.898723e-01,6.195436e-06,3.034616e-04,1.444627e-03,1.783209e-03,1.163027e-01

    """
  stderr = "Soot isn't stable in any of these flames.\n"
  with_tool(() => {
    expect run_on(rows, options) == CommandResult { stdout, stderr }
  })
}

test "with no dry column left, there's no line about them" with scenarios {
  options = "--fuel H2 --from 1.2 --to 1.2 --exit-temp 500 --dry CO2,CO"
  stdout = """
      Air    Air   Flame    Heat   Heat  Flue  Unburnt  Soot      N2     O2     H2O
    ratio    mol       K  kJ/mol   %LHV  %LHV     %LHV   mol       %      %       %
      1.2  2.857  2213.1   220.7  91.28  8.72     0.00     -  67.234  2.979  29.787

    Soot isn't stable in any of these exhausts.
    The exhaust leaves at 500.0 K. The fuel's lower heating value (LHV) is 241.8 kJ/mol.
    Air and soot are per mole of fuel. Gases are percent of the wet gas, by mole.
    Under 0.001% in every row: H2, OH, NO.

    """
  with_tool(() => {
    expect run_on(coarse_table, options) == CommandResult { stdout }
  })
}

test "asking for a gas that can't form changes nothing, even if no row has figures" with scenarios {
  inlets = each("--from 2", "--air O2 --pressure 50 --from 1 --to 1")
  command = "table --fuel H2 {inlets}{each("", " --csv")}"
  with_tool(() => {
    expect run_command("{command} --dry CO2") == run_command(command)
    expect run_command("{command} --dry O2,CO2") == run_command("{command} --dry O2")
  })
}

type Flammable = Int where 0 <= it <= 3

test "no column or note names a gas that can't form, and any other that's asked for is there" (
  pick: Flammable,
  in_air: [Bool; 3],
  exit: ExitKelvin?,
) with scenarios {
  fuels = [Molecule.hydrogen, :monoxide, :methane, :ammonia]
  diluents = [Molecule.nitrogen, :dioxide, :steam]
  fuel = List.filled_by(4, i => (fuels[i], if i == pick { 1 } else { 0 }))
  air = List.filled_by(3, i => (diluents[i], if in_air[i] { 1 } else { 0 }))
    + [(Molecule.oxygen, 1)]
  feed = audit.portions(fuel + air, 1.0, 298.15)
  gases = Molecule.all.filter(molecule => molecule is not :soot | :propane)
  asked = gases.filter(gas => gas != :steam)

  // In pure oxygen, some of these flames are too hot for the table, and then no row has figures.
  burner_only =
    "table --fuel {blend_text(fuel)} --air {blend_text(air)} --pressure 50 --to 1 --from 1 "
      + "--dry {asked.map(gas => gas.formula).join(",")}"
  command = if exit is some(kelvin) { "{burner_only} --exit-temp {kelvin}" } else { burner_only }

  with_tool(() => {
    for format in ["", " --csv"] {
      result = run_command(command + format)
      printed = result.stdout + result.stderr
      words = printed.split_in(ascii_set(" \n,._\"")).list()
      for gas in gases {
        if not audit.can_form(gas, feed) {
          expect not words.has(gas.formula)
        } else if asked.has(gas) {
          expect words.has(gas.formula)
        }
      }
    }
  })
}

type DryGas = Int where 0 <= it <= 5

test "dry figures are the wet ones without the steam, and change nothing else" (
  methane: Few,
  air_parts: [Few; 2],
  percent: Percent,
  exit: ExitKelvin?,
  picks: [DryGas; 3],
) with scenarios {
  var names = List<Text>()
  for pick in picks {
    names.push_unique(["O2", "CO2", "CO", "NO", "H2", "Ar"][pick])
  }

  air = "O2:1,N2:{air_parts[0]},H2O:{air_parts[1]}"
  burner_only = "table --fuel H2:1,CH4:{3 * methane} --air {air} --pressure 50 "
    + "--from {F64(percent / 5) / 20.0} --step 0.5"
  command = if exit is some(kelvin) { "{burner_only} --exit-temp {kelvin}" } else { burner_only }

  with_tool(() => expect_dry_figures(command, names))
}

// These have rows with no flame, with only an exhaust, with soot, and on both sides of a millionth.
test "dry figures follow the wet ones in rows at the edges" with scenarios {
  options = each(
    "--fuel H2 --air O2 --pressure 50 --step 0.4",
    "--fuel H2 --air O2 --pressure 50 --step 0.4 --exit-temp 500",
    "--fuel C2H2 --air O2 --from 0.05 --to 0.5",
    "--fuel H2 --air O2 --from 0.999997 --to 1.000004 --step 0.000001 --exit-temp 400",
  )
  with_tool(() => expect_dry_figures("table {options}", ["H2", "CO", "O2"]))
}

fn expect_dry_figures(command: Str, asked: [Text]) {
  with_dry = "{command} --dry {asked.join(",")}"
  rows = csv_rows(run_command("{with_dry} --csv").stdout)
  expect not rows.is_empty()

  // In CSV, just the gases that can form have a wet column.
  names = asked.filter(name => rows[0].has(name))
  for row in rows { audit.expect_dried(row, names) }
  expect_only_additions(command, with_dry, names)
}

// The command with --dry prints what it does without, but for these columns at the end and one
// note.
fn expect_only_additions(command: Str, with_dry: Str, names: [Text]) {
  (before, after) = (run_command("{command} --csv"), run_command("{with_dry} --csv"))
  expect (after.exit_code, after.stderr) == (before.exit_code, before.stderr)
  expect csv.rows(after.stdout, ',').map(cells => copy cells[..cells.size - names.size])
    == csv.rows(before.stdout, ',')

  (plain, dried) = (run_command(command), run_command(with_dry))
  expect (dried.exit_code, dried.stderr) == (plain.exit_code, plain.stderr)
  if names.is_empty() {
    expect (dried, after) == (plain, before)
    return
  }

  var lines = words_by_line(plain.stdout)
  lines[0].extend(names)
  lines[1].append(names.map(_ => "%dry"))
  printed = words_by_line(dried.stdout)
  for index, row in csv_rows(after.stdout) {
    if row["gas_mol"].is_empty() { continue }
    at = lines[0].size - names.size
    for offset, name in names {
      (cell, fraction) = (printed[index + 2][at + offset], row["{name}_dry"])
      expect if fraction.is_empty() {
        cell == "?"
      } else {
        number(cell).is_near(100.0 * number(fraction), 0.000056)
      }

      lines[index + 2].insert(at + offset, cell)
    }
  }

  legend = lines.find_where(words => words.has("wet")) else panic("there's no note on wet gas")
  lines.insert(legend + 1, "Columns in %dry leave out the steam.".words().map(word => "{word}"))
  expect printed == lines
}
