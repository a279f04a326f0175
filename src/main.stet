// flame TABLE --fuel BLEND [options]
import cli
import io
import system
import ./analyzer { Analyzer }
import ./burner { Burner }
import ./flame
import ./inlet
import ./laws
import ./main_product
import ./property_table
import ./report
import ./soot_limit
import ./species { Species }
import ./sweep { Ratio }

// No flame or exhaust is worked out from a table that lacks a supplied element's main product.
claim before flame.solve(known, feed, _) { laws.has_main_products(known, feed.atoms.keys()) }

claim before flame.solve_at(known, feed, _, _) { laws.has_main_products(known, feed.atoms.keys()) }

type Positive = F64 where 0.0 < it and it.is_finite(), "has to be a number above 0"
type AirRatio = Ratio where it > 0, "has to be above 0"

// Finds a burner's flame temperature and exhaust at equilibrium, across a range of air supplies.
data Options {
  properties: cli.File,  // a CSV file with the columns species, role, T_K, H_kJ_mol and S_J_mol_K
  fuel: Text,  // a formula, or formulas and their parts by mole, as in CH4:90,C2H6:10
  fuel_temp: Positive = 298.15,  // the fuel's inlet temperature
  air: Text = "O2:21,N2:79",  // what the air is made of, written like the fuel
  air_temp: Positive = 298.15,  // the air's inlet temperature
  pressure: Positive = 1.01325,  // the absolute pressure in the burner
  exit_temp: Positive?,  // the temperature at which the exhaust leaves, for a heat balance
  first: AirRatio = 0.2,  // the first air ratio, where 1 is just enough air to burn the fuel
  last: AirRatio = 2,  // the last air ratio
  step: AirRatio = 0.1,  // the step between air ratios
  dry: Text?,  // the gases that an analyzer reads with the steam taken out, as in O2,CO2,CO,NO
  csv: Bool,  // print CSV, with every gas and more digits
}
  where first <= last, "--from is above --to",
    (last - first).units / step.units < sweep.max_rows,
    "the range has over 10 million rows, so use a larger --step"

Options is cli.Cli {
  properties as "TABLE",
  fuel as "--fuel BLEND",
  fuel_temp as "--fuel-temp KELVIN",
  air as "--air BLEND",
  air_temp as "--air-temp KELVIN",
  pressure as "--pressure BAR",
  exit_temp as "--exit-temp KELVIN",
  first as "--from RATIO",
  last as "--to RATIO",
  step as "--step RATIO",
  dry as "--dry GASES"
}

// Each case holds the message for the user.
type Failure = bad_input(Text) | write_failed(Text)

fn read_table(file: cli.File) -> List<Species> {
  text = io.read_text(file.path()) catch e { fail Failure.bad_input(e.unquoted()) }
  property_table.parse(text) catch e { fail Failure.bad_input("{file.text()}: {e.message}") }
}

fn set_up(known: [Species], options: Options) -> Burner {
  claim if succeeds { result.has_main_products(known) }

  fuel = inlet.read_blend(known, options.fuel, options.fuel_temp) catch e {
    fail Failure.bad_input("fuel: {e.message}")
  }

  air = inlet.read_blend(known, options.air, options.air_temp) catch e {
    fail Failure.bad_input("air: {e.message}")
  }

  var setup = Burner(fuel.stream, air.stream, options.pressure) catch e {
    fail Failure.bad_input(e.message)
  }

  if main_product.first_missing(known, setup.elements()) is some(missing) {
    fail Failure.bad_input(
      "{missing.element} is supplied, but the table has no {missing.formula} with the role gas"
    )
  }

  if options.exit_temp is some(kelvin) {
    setup.add_furnace(known, fuel.ingredients, kelvin) catch why {
      fail Failure.bad_input("the exit temperature is {why}")
    }
  }

  setup
}

// Returns none if there's no dry column to show.
fn set_up_analyzer(known: [Species], setup: Burner, options: Options) -> Analyzer? {
  gases = try options.dry
  reader = Analyzer(known, gases, setup.elements()) catch e {
    fail Failure.bad_input("--dry: {e.message}")
  }

  if reader.gases.is_empty() { none } else { reader }
}

// Returns whether every air ratio had a flame and an exhaust.
fn run(options: Options) -> Bool {
  known = read_table(options.properties)
  setup = set_up(known, options)
  reader = set_up_analyzer(known, setup, options)
  runs = sweep.ratios(options.first, options.last, options.step)
    .map(ratio => sweep.run(known, setup, ratio))
  results = report.Results {
    runs,
    soot_limits: soot_limit.find_all(known, setup, runs),
    is_soot_unknown: setup.elements().has("C") and not known.any(one => one.role == :soot),
    furnace: setup.furnace,
    analyzer: reader,
  }

  output = if options.csv { report.csv_text(results) } else { report.text(results) }
  io.with_stdout(add => add(output)) catch e {
    fail Failure.write_failed("the output is incomplete: {e.text()}")
  }

  if options.csv {
    for note in report.notes(results) { write_note(note) }
  }

  results.runs.all(one => one.reason() is none)
}

fn write_note(note: report.Note) {
  if Stderr.write("{note.text}\n") is :failed(_) {
    fail Failure.write_failed("the note on {note.topic} couldn't be written")
  }
}

// Prints the message on standard error, with any control characters escaped, and returns the code.
fn report_error(exit_code: u8, message: Str) -> u8 {
  io.report(exit_code, "flame: {system.unquoted_line(message)}")
}

fn main() -> u8 {
  options = cli.read<Options>("flame", reject_repeats: true) catch e { return cli.report(e) }
  is_complete = run(options) catch failure {
    return match failure {
      :bad_input(message) => report_error(2, message)
      :write_failed(message) => report_error(3, message)
    }
  }

  if is_complete { 0 } else { 1 }
}
