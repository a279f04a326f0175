// Checks what the command says of soot in a flame.
import server/scenarios { run_command, write_file }
import ../main { with_tool }
import ../samples
import ./printed { csv_rows, grid_rows }

test "the note on soot says whether it's stable, unknown, or starts among unknown flames"
    with scenarios {
  with_tool(() => {
    expect run_command("table --fuel CH4 --to 0.3").stdout
      .contains("\nSoot is stable in all of these")
    expect run_command("table --fuel CH4 --from 1").stdout
      .contains("\nSoot isn't stable in any of these")
    expect run_command("no-soot --fuel H2").stdout.contains("\nSoot isn't stable in any of these")

    unknown = run_command("no-soot --fuel CH4 --to 0.2").stdout
    expect unknown.contains("  ?  ") and unknown.contains("\nSoot wasn't considered")

    // This flame is too hot for the table between the ratios that soot and those that don't.
    expect run_command(
      "table --fuel C2H2 --air O2 --pressure 30 --from 0.1 --to 5 --step 0.7"
    ).stdout
      .contains(
        "As the air is cut, soot becomes stable somewhere between air ratios of 0.267956 and 2.212658,"
      )
  })
}

// The flames from 0.4 to 1.3 are too hot for the table, but the one at the limit isn't.
test "soot's limit is found next to rows that are out of range" with scenarios {
  with_tool(() => {
    for range in [
      "--from 0.34 --to 0.35 --step 0.01",
      "--to 2",
      "--to 1",
      "--from 0.1 --to 5 --step 0.7",
    ] {
      expect run_command("table --fuel C2H2 --air O2 --pressure 5 {range} --csv").stderr
        == "As the air is cut, soot becomes stable at an air ratio of 0.3468 and 3440.3 K.\n"
    }
  })
}

test "both ends of a sooty band are noted" with scenarios {
  notes = """
    As the air is raised, soot becomes stable at an air ratio of 0.0318 and 824.3 K.
    As the air is cut, soot becomes stable at an air ratio of 0.8301 and 646.1 K.

    """
  with_tool(() => {
    command = "table --fuel H2 --air O2:1,CO2:30 --from 0.01 --step 0.5"
    expect run_command(command).stdout.contains("\n\n{notes}")
    expect run_command("{command} --csv").stderr == notes
  })
}

test "soot is unknown, and not 0, if either inlet has carbon and the table has no soot"
    with scenarios {
  note = "Soot wasn't considered, since the table has none.\n"
  with_tool(() => {
    for inlets in ["--fuel CH4", "--fuel H2 --air O2,CO2"] {
      command = "no-soot {inlets} --to 0.2"
      printed = run_command(command).stdout
      expect grid_rows(printed)[0]["Soot mol"] == "?" and printed.contains("\n\n{note}")

      result = run_command("{command} --csv")
      row = csv_rows(result.stdout)[0]
      expect (row["status"], row["soot_mol"]) == ("ok", "")
      expect (result.exit_code, result.stderr) == (0, note)
    }

    carbon_free = run_command("no-soot --fuel H2 --air O2:1,CO2:0 --to 0.2 --csv")
    expect csv_rows(carbon_free.stdout)[0]["soot_mol"] == "0.000000e+00"
  })
}

test "soot that's only an inlet isn't considered as a product" with scenarios {
  with_tool(() => {
    write_file("coke", samples.table_bytes.utf8_lossy().replace("C(s),soot", "C(s),inlet"))
    result = run_command("coke --fuel 'C(s)' --from 1 --to 1 --csv")
    expect (result.exit_code, csv_rows(result.stdout)[0]["soot_mol"]) == (0, "")
  })
}
