// Lays out the results, for a person to read or as CSV.
import csv
import printf
import unicode
import ./analyzer { Analyzer }
import ./flame { Exhaust }
import ./furnace { Furnace }
import ./heating_value { Percents }
import ./soot_limit { SootLimit }
import ./sweep { Ratio, Run }

const least_percent = 0.001  // the last place that's printed

pub data Results {
  runs: List<Run>,
  soot_limits: List<SootLimit>,
  is_soot_unknown: Bool,  // Carbon is supplied, but the table has no soot.
  furnace: Furnace? = none,
  analyzer: Analyzer? = none,
}

pub fn text(results: Results) -> Text {
  (shown, traces) = split_gases(results.runs)
  footer = notes(results).map(note => note.text) + legend(results, traces)
  "{grid(results, shown)}\n{footer.join("\n")}\n"
}

// Has every possible gas, as a mole fraction. A number that isn't known is left blank.
pub fn csv_text(results: Results) -> Text {
  gases = first_exhaust(results.runs)?.gases.map(gas => gas.name) else List<Text>()
  columns = results.columns(gases)
  var out = csv.Writer.for_programs(',', line_ending: :lf)
  out.write_row(columns.map(column => column.csv_name()))
  for run in results.runs {
    row = results.row(run)
    out.write_row(columns.map(column => row.csv_cell(column) else ""))
  }

  out.take_text()
}

fn grid(results: Results, shown: [Text]) -> Text {
  places = results.runs.map(run => places_needed(run.ratio)).max() else 0
  columns = results.columns(shown).filter(column => column.heading() is not none)
  headings = columns.filter_map(column => column.heading())
  var rows = List<List<Text>>()
  rows.push(headings.map(heading => heading.title))
  rows.push(headings.map(heading => heading.unit))
  heading_lines = rows.size

  for run in results.runs {
    row = results.row(run)

    // With no exhaust, a row stops after its air, where its reason will go.
    unknown: Text? = if run.exhaust() is none { none } else { "?" }
    rows.push(columns.filter_map(column => row.grid_cell(column, max(places, 1)) else unknown))
  }

  // A reason goes in after the table is laid out, or it would widen a column.
  layout = unicode.format_table(rows, List.filled(columns.size, unicode.Align.right))
  var lines = ""
  for index, line in layout.lines() {
    lines.add(line)
    if results.runs.get(index - heading_lines)?.reason() is some(why) { lines.add("  {why}") }
    lines.add("\n")
  }

  lines
}

fn first_exhaust(runs: [Run]) -> read Exhaust? {
  runs.first_where(run => run.exhaust() is not none)?.exhaust()
}

// Returns the names of the gases that are worth a column, and of the rest.
fn split_gases(runs: [Run]) -> (List<Text>, List<Text>) {
  var is_shown = Map<Text, Bool>()
  for run in runs {
    found = run.exhaust() else continue
    for gas in found.gases {
      edit shown = is_shown.get_or_insert(gas.name, false)
      shown = shown or percent(found, gas.name) >= least_percent
    }
  }

  (
    is_shown.filter_map((name, shown) => if shown { name } else { none }),
    is_shown.filter_map((name, shown) => if shown { none } else { name }),
  )
}

// ## Columns

type Column =
  | air_ratio
  | air_moles
  | status
  | flame
  | exit
  | heat
  | heat_percent
  | flue_percent
  | unburnt_percent
  | soot
  | gas_moles
  | wet(Text)
  | dry(Text, Size)  // The number is the gas's place among the analyzer's.

// The columns of both formats, in order. Each of `gases` gets a wet one.
fn Results.columns(self, gases: [Text]) -> List<Column> {
  var columns: List<Column> = [:air_ratio, :air_moles, :status, :flame]
  if @furnace is not none {
    columns.append([:exit, :heat, :heat_percent, :flue_percent, :unburnt_percent])
  }

  columns.append([:soot, :gas_moles])
  for name in gases { columns.push(:wet(name)) }
  if @analyzer is some(reader) {
    for place, name in reader.gases { columns.push(:dry(name, place)) }
  }

  columns
}

fn Column.csv_name(self) -> Text {
  match self {
    :air_ratio => "air_ratio"
    :air_moles => "air_mol"
    :status => "status"
    :flame => "T_K"
    :exit => "exit_K"
    :heat => "heat_kJ"
    :heat_percent => "heat_pct"
    :flue_percent => "flue_pct"
    :unburnt_percent => "unburnt_pct"
    :soot => "soot_mol"
    :gas_moles => "gas_mol"
    :wet(name) => name
    :dry(name, _) => "{name}_dry"
  }
}

data Heading { title: Text, unit: Text }

// The grid leaves out a column that has no heading.
fn Column.heading(self) -> Heading? {
  match self {
    :air_ratio => Heading { title: "Air", unit: "ratio" }
    :air_moles => Heading { title: "Air", unit: "mol" }
    :flame => Heading { title: "Flame", unit: "K" }
    :heat => Heading { title: "Heat", unit: "kJ/mol" }
    :heat_percent => Heading { title: "Heat", unit: "%LHV" }
    :flue_percent => Heading { title: "Flue", unit: "%LHV" }
    :unburnt_percent => Heading { title: "Unburnt", unit: "%LHV" }
    :soot => Heading { title: "Soot", unit: "mol" }
    :wet(name) => Heading { title: name, unit: "%" }
    :dry(name, _) => Heading { title: name, unit: "%dry" }
    :status | :exit | :gas_moles => none
  }
}

// ## Cells

// A run and its figures, each of which is none where it isn't known.
type Row {
  run: read Run,
  heat: F64?,
  percents: Percents?,
  soot_moles: F64?,
  dry_fractions: List<F64>?,
}

fn Results.row(self, run: Run) -> Row {
  Row {
    run,
    heat: run.balance()?.cooled.heat,
    percents: run.balance()?.percents,
    soot_moles: if @is_soot_unknown { none } else { run.exhaust()?.soot_moles },
    dry_fractions: if run.exhaust() is some(found) { @analyzer?.fractions(found) } else { none },
  }
}

// Returns none for a number that isn't known.
fn Row.csv_cell(self, column: Column) -> Text? {
  match column {
    :air_ratio => @run.ratio.text().without_trailing_zeros()
    :air_moles => scientific(@run.air_moles)
    :status => if @run.reason() is some(why) { "{why}" } else { "ok" }
    :flame => @run.flame_kelvin()?.to_fixed(3)
    :exit => @run.exhaust()?.kelvin.to_fixed(3)
    :heat => kilojoules(try @heat, 3)
    :heat_percent => fixed(try @percents?.heat, 3)
    :flue_percent => fixed(try @percents?.flue, 3)
    :unburnt_percent => fixed(try @percents?.unburnt, 3)
    :soot => scientific(try @soot_moles)
    :gas_moles => scientific(try @run.exhaust()?.gas_moles())
    :wet(name) => scientific(try @run.exhaust()?.fraction(name))
    :dry(_, place) => scientific((try @dry_fractions)[place])
  }
}

// Returns none for a number that isn't known.
fn Row.grid_cell(self, column: Column, ratio_places: Int) -> Text? {
  match column {
    :air_ratio => ratio_text(@run.ratio, ratio_places)
    :air_moles => @run.air_moles.to_fixed(3)
    :flame => @run.flame_kelvin()?.to_fixed(1)
    :heat => kilojoules(try @heat, 1)
    :heat_percent => fixed(try @percents?.heat, 2)
    :flue_percent => fixed(try @percents?.flue, 2)
    :unburnt_percent => fixed(try @percents?.unburnt, 2)
    :soot => soot_cell(try @soot_moles)
    :wet(name) => percent(try @run.exhaust(), name).to_fixed(3)
    :dry(_, place) => (100.0 * (try @dry_fractions)[place]).to_fixed(4)
    :status | :exit | :gas_moles => panic("the grid has no such column")
  }
}

fn scientific(value: F64) -> Text { printf.format_double(value, 'e', 6) }

// A number that rounds to zero has no minus sign.
fn fixed(value: F64, places: Int) -> Text {
  digits = value.to_fixed(places)
  if digits.to_float() == 0.0 { digits.trim_prefix("-") } else { digits }
}

fn kilojoules(joules: F64, places: Int) -> Text { fixed(joules / 1000.0, places) }

fn percent(found: Exhaust, name: Str) -> F64 { 100.0 * found.fraction(name) }

fn places_needed(ratio: Ratio) -> Int {
  (_, decimals) = ratio.text().without_trailing_zeros().cut('.')
  decimals?.size else 0
}

fn ratio_text(ratio: Ratio, places: Int) -> Text {
  require 1 <= places <= Ratio.places

  rounded = ratio.round(places, :half_up) else panic("no ratio rounds up past the largest")
  digits = rounded.text()
  digits.first_bytes(digits.size - (Ratio.places - places))
}

// Stable soot never looks like none.
fn soot_cell(moles: F64) -> Text {
  if not (moles > 0.0) { return "-" }
  if moles < 0.0001 { "<0.0001" } else { moles.to_fixed(4) }
}

// ## Notes

// The topic is what a message calls the note, as in "the note on soot".
pub data Note { topic: Text, text: Text }

// What the rows don't show. `text` has these in it, and with CSV they're printed separately.
pub fn notes(results: Results) -> List<Note> {
  var all = soot_notes(results).map(line => Note { topic: "soot", text: line })
  if results.furnace is some(fired) {
    all.push(Note { topic: "the furnace", text: furnace_note(fired) })
  }

  all
}

// How to read the grid.
fn legend(results: Results, traces: [Text]) -> List<Text> {
  var lines: List<Text> = [
    "Air and soot are per mole of fuel. Gases are percent of the wet gas, by mole.",
  ]
  if results.analyzer is not none { lines.push("Columns in %dry leave out the steam.") }
  if not traces.is_empty() {
    lines.push("Under {least_percent}% in every row: {traces.join(", ")}.")
  }

  lines
}

fn soot_notes(results: Results) -> List<Text> {
  if results.is_soot_unknown { return ["Soot wasn't considered, since the table has none."] }
  mixtures = if results.furnace is none { "flames" } else { "exhausts" }
  if not results.soot_limits.is_empty() {
    return results.soot_limits.map(limit => limit_note(limit, mixtures))
  }

  // With no limit, every exhaust is like the first.
  first = first_exhaust(results.runs) else return []
  if first.has_soot() {
    ["Soot is stable in all of these {mixtures}."]
  } else {
    ["Soot isn't stable in any of these {mixtures}."]
  }
}

fn limit_note(limit: SootLimit, mixtures: Str) -> Text {
  (less, more) = (limit.less_air, limit.more_air)
  opening = "As the air is {if less.has_soot { "cut" } else { "raised" }}, soot becomes stable"
  if limit.is_exact() {
    "{opening} at an air ratio of {ratio_text(less.ratio, 4)} and {less.kelvin.to_fixed(1)} K."
  } else {
    (low, high) =
      (less.ratio.text().without_trailing_zeros(), more.ratio.text().without_trailing_zeros())
    "{opening} somewhere between air ratios of {low} and {high}, where some {mixtures} are unknown."
  }
}

fn furnace_note(fired: Furnace) -> Text {
  basis = match fired.basis {
    :known(reference) =>
      "The fuel's lower heating value (LHV) is {kilojoules(reference.fuel_value, 1)} kJ/mol."
    :lacks(name) => "The table lacks {name} at {heating_value.reference_kelvin} K."
  }

  "The exhaust leaves at {fired.exit_kelvin.to_fixed(1)} K. {basis}"
}
