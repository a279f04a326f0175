// Audits the rows that the command prints for drawn inlets.
import server/scenarios { run_command }
import ../audit { Molecule, Printed, number }
import ../main { with_tool }
import ./drawn { Bar, ExitKelvin, Few, Kelvin, Percent, blend_text }
import ./printed { csv_rows, grid_rows }

test "a printed flame obeys the laws for the inlets on the command line" (
  fuel_parts: [Few; 5],
  air_parts: [Few; 3],
  kelvins: (Kelvin, Kelvin),
  percent: Percent,
  bar: Bar,
) with scenarios {
  expect_lawful_rows(fuel_parts, air_parts, kelvins, percent, bar, none)
}

test "a furnace's printed exhaust obeys the laws, and its books balance" (
  fuel_parts: [Few; 5],
  air_parts: [Few; 3],
  kelvins: (Kelvin, Kelvin),
  percent: Percent,
  bar: Bar,
  exit: ExitKelvin,
) with scenarios {
  expect_lawful_rows(fuel_parts, air_parts, kelvins, percent, bar, exit)
}

fn expect_lawful_rows(
  fuel_parts: [Few; 5],
  air_parts: [Few; 3],
  kelvins: (Kelvin, Kelvin),
  percent: Percent,
  bar: Bar,
  exit: ExitKelvin?,
) {
  fuel: List<(Molecule, Int)> = [
    (:hydrogen, fuel_parts[0] + 1),
    (:methane, fuel_parts[1]),
    (:propane, fuel_parts[2]),
    (:monoxide, fuel_parts[3]),
    (:ammonia, fuel_parts[4]),
  ]
  air: List<(Molecule, Int)> = [
    (:oxygen, 1),
    (:steam, air_parts[0] + 1),
    (:nitrogen, air_parts[1]),
    (:dioxide, air_parts[2]),
  ]
  (fuel_kelvin, air_kelvin) = (F64(kelvins.0), F64(kelvins.1))
  ratios = [percent, percent + 40, percent + 80].map(hundredths => F64(hundredths) / 100.0)
  burner_only = "table --fuel {blend_text(fuel)} --fuel-temp {fuel_kelvin} --air {blend_text(air)} "
    + "--air-temp {air_kelvin} --pressure {bar} --from {ratios[0]} --to {ratios[2]} --step 0.4"
  command = if exit is some(kelvin) { "{burner_only} --exit-temp {kelvin}" } else { burner_only }

  with_tool(() => {
    result = run_command("{command} --csv")
    rows = csv_rows(result.stdout)
    expect result.exit_code == 0 and rows.map(row => number(row["air_ratio"])) == ratios

    one_mole = audit.portions(fuel, 1.0, fuel_kelvin)
    enough_air =
      audit.missing_oxygen(one_mole) / -audit.missing_oxygen(audit.portions(air, 1.0, air_kelvin))
    for index, row in rows {
      air_moles = ratios[index] * enough_air
      expect number(row["air_mol"]).is_near(air_moles, 1e-6 * air_moles)
      audit.expect_lawful(row, one_mole, audit.portions(air, air_moles, air_kelvin), F64(bar))
    }

    expect_same_numbers(grid_rows(run_command(command).stdout), rows)
    if exit is some(kelvin) {
      expect rows.all(row => number(row["exit_K"]) == F64(kelvin))
      flames = csv_rows(run_command("{burner_only} --csv").stdout)
      expect rows.map(row => row["T_K"]) == flames.map(row => row["T_K"])
    }
  })
}

// Each has its heading in the table for people, its name in CSV, and how far rounding parts them.
const flame_columns: List<(Text, Text, F64)> = [
  ("Air ratio", "air_ratio", 0.0),
  ("Air mol", "air_mol", 0.0006),
  ("Flame K", "T_K", 0.051),
]

const furnace_columns: List<(Text, Text, F64)> = [
  ("Heat kJ/mol", "heat_kJ", 0.051),
  ("Heat %LHV", "heat_pct", 0.0056),
  ("Flue %LHV", "flue_pct", 0.0056),
  ("Unburnt %LHV", "unburnt_pct", 0.0056),
]

// The table for people has the same numbers as the CSV, and leaves out only gases that are traces.
fn expect_same_numbers(grid: [Printed], rows: [Printed]) {
  names = rows[0].keys()
  last_total = names.find("gas_mol") else panic("the gases follow gas_mol")
  gases = names[last_total + 1..].filter(gas => rows.any(row => number(row[gas]) >= 1e-5))
  columns = if names.has("exit_K") { flame_columns + furnace_columns } else { flame_columns }
  headings = columns.map(column => column.0) + ["Soot mol"] + gases.map(gas => "{gas} %")
  expect grid.size == rows.size

  for index, row in rows {
    cells = grid[index]
    expect cells.keys() == headings
    for (heading, name, tolerance) in columns {
      expect number(cells[heading]).is_near(number(row[name]), tolerance)
    }

    match cells["Soot mol"] {
      "-" => expect number(row["soot_mol"]) == 0.0
      "<0.0001" => expect 0.0 < number(row["soot_mol"]) <= 0.0001
      else => expect number(cells["Soot mol"]).is_near(number(row["soot_mol"]), 0.000051)
    }

    for gas in gases {
      expect number(cells["{gas} %"]).is_near(100.0 * number(row[gas]), 0.00051)
    }
  }
}
