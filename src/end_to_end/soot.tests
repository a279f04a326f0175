// Checks what the command says of soot in a flame.
import server/scenarios { CommandResult, run_command, write_file }
import ../main { run_on, with_tool }
import ../samples
import ./printed { csv_rows, grid_rows }
import ./tables { coarse_table, without }

test "the note on soot says whether it's stable, unknown, or starts among unknown flames"
    with scenarios {
  with_tool(() => {
    expect run_command("table --fuel CH4 --to 0.3").stdout
      .contains("\nSoot is stable in all of these")
    expect run_command("table --fuel CH4 --from 1").stdout
      .contains("\nSoot isn't stable in any of these")
    expect run_command("no-soot --fuel H2").stdout.contains("\nSoot isn't stable in any of these")

    unknown = run_command("no-soot --fuel CH4 --to 0.2").stdout
    expect unknown.contains("  ?  ") and unknown.contains("\nSoot wasn't considered")

    // This flame is too hot for the table between the ratios that soot and those that don't.
    expect run_command(
      "table --fuel C2H2 --air O2 --pressure 30 --from 0.1 --to 5 --step 0.7"
    ).stdout
      .contains(
        "As the air is cut, soot becomes stable somewhere between air ratios of 0.267956 and 2.212658,"
      )
  })
}

// The flames from 0.4 to 1.3 are too hot for the table, but the one at the limit isn't.
test "soot's limit is found next to rows that are out of range" with scenarios {
  with_tool(() => {
    for range in [
      "--from 0.34 --to 0.35 --step 0.01",
      "--to 2",
      "--to 1",
      "--from 0.1 --to 5 --step 0.7",
    ] {
      expect run_command("table --fuel C2H2 --air O2 --pressure 5 {range} --csv").stderr
        == "As the air is cut, soot becomes stable at an air ratio of 0.3468 and 3440.3 K.\n"
    }
  })
}

test "both ends of a sooty band are noted" with scenarios {
  notes = """
    As the air is raised, soot becomes stable at an air ratio of 0.0318 and 824.3 K.
    As the air is cut, soot becomes stable at an air ratio of 0.8301 and 646.1 K.

    """
  with_tool(() => {
    command = "table --fuel H2 --air O2:1,CO2:30 --from 0.01 --step 0.5"
    expect run_command(command).stdout.contains("\n\n{notes}")
    expect run_command("{command} --csv").stderr == notes
  })
}

test "a sooty row between two clean ones has a limit on each side" with scenarios {
  options = "--fuel H2 --air O2:1,CO2:30 --from 0.01 --to 1.01 --step 0.5"
  stdout = """
      Air     Air  Flame    Soot     O2     CO2     H2O     CO      H2     CH4
    ratio     mol      K     mol      %       %       %      %       %       %
     0.01   0.155  847.5       -  0.000   2.970  24.273  2.366  59.963  10.428
     0.51   7.905  667.5  0.1345  0.000  87.702  10.303  0.710   1.080   0.204
     1.01  15.655  643.9       -  0.031  93.779   6.190  0.000   0.000   0.000

    As the air is raised, soot becomes stable at an air ratio of 0.0316 and 823.5 K.
    As the air is cut, soot becomes stable at an air ratio of 0.8353 and 643.9 K.
    Air and soot are per mole of fuel. Gases are percent of the wet gas, by mole.
    Under 0.001% in every row: OH.

    """
  with_tool(() => {
    expect run_on(coarse_table, options) == CommandResult { stdout }
  })
}

test "soot is unknown, and not 0, if either inlet has carbon and the table has no soot"
    with scenarios {
  note = "Soot wasn't considered, since the table has none.\n"
  with_tool(() => {
    for inlets in ["--fuel CH4", "--fuel H2 --air O2,CO2"] {
      command = "no-soot {inlets} --to 0.2"
      printed = run_command(command).stdout
      expect grid_rows(printed)[0]["Soot mol"] == "?" and printed.contains("\n\n{note}")

      result = run_command("{command} --csv")
      row = csv_rows(result.stdout)[0]
      expect (row["status"], row["soot_mol"]) == ("ok", "")
      expect (result.exit_code, result.stderr) == (0, note)
    }

    carbon_free = run_command("no-soot --fuel H2 --air O2:1,CO2:0 --to 0.2 --csv")
    expect csv_rows(carbon_free.stdout)[0]["soot_mol"] == "0.000000e+00"
  })
}

test "a table with no soot still gives rich and lean flames" with scenarios {
  options = "--fuel CH4 --fuel-temp 700 --from 0.25 --to 1.25 --step 1"
  stdout = """
      Air     Air   Flame  Soot      N2     O2    CO2     H2O      CO      H2     OH     NO    CH4
    ratio     mol       K   mol       %      %      %       %       %       %      %      %      %
     0.25   2.381   959.4     ?  41.502  0.000  1.738   2.111  16.479  34.322  0.000  0.000  3.848
     1.25  11.905  2029.1     ?  72.637  3.697  7.675  15.348   0.067   0.028  0.213  0.335  0.000

    Soot wasn't considered, since the table has none.
    Air and soot are per mole of fuel. Gases are percent of the wet gas, by mole.

    """
  with_tool(() => {
    expect run_on(without("C(s)"), options) == CommandResult { stdout }
  })
}

test "soot that's only an inlet isn't considered as a product" with scenarios {
  with_tool(() => {
    write_file("coke", samples.table_bytes.utf8_lossy().replace("C(s),soot", "C(s),inlet"))
    result = run_command("coke --fuel 'C(s)' --from 1 --to 1 --csv")
    expect (result.exit_code, csv_rows(result.stdout)[0]["soot_mol"]) == (0, "")
  })
}
