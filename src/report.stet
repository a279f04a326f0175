// Lays out the results, for a person to read or as CSV.
import csv
import printf
import unicode
import ./analyzer { Analyzer }
import ./flame { Exhaust }
import ./furnace { Balance, Furnace }
import ./heating_value
import ./soot_limit { SootLimit }
import ./sweep { Ratio, Run }

const least_percent = 0.001  // the last place that's printed

pub data Results {
  runs: List<Run>,
  soot_limits: List<SootLimit>,
  is_soot_unknown: Bool,  // Carbon is supplied, but the table has no soot.
  furnace: Furnace? = none,
  analyzer: Analyzer? = none,
}

// The topic is what a message calls the note, as in "the note on soot".
pub data Note { topic: Text, text: Text }

pub fn text(results: Results) -> Text {
  (shown, traces) = split_gases(results.runs)
  footer = notes(results).map(note => note.text) + legend(results, traces)
  "{grid(results, shown)}\n{footer.join("\n")}\n"
}

// Has every possible gas, as a mole fraction. A number that isn't known is left blank.
pub fn csv_text(results: Results) -> Text {
  gases = first_exhaust(results.runs)?.gases.map(gas => gas.name) else List<Text>()
  var header: List<Text> = ["air_ratio", "air_mol", "status", "T_K"]
  if results.furnace is not none {
    header.append(["exit_K", "heat_kJ", "heat_pct", "flue_pct", "unburnt_pct"])
  }

  header.append(["soot_mol", "gas_mol"] + gases)
  if results.analyzer is some(reader) { header.append(reader.gases.map(name => "{name}_dry")) }
  var out = csv.Writer.for_programs(',', line_ending: :lf)
  out.write_row(header)
  for run in results.runs {
    var row: List<Text> = [run.ratio.text().without_trailing_zeros(), scientific(run.air_moles)]
    row.push(if run.reason() is some(why) { "{why}" } else { "ok" })
    if run.exhaust() is some(found) {
      row.push(run.flame_kelvin()?.to_fixed(3) else "")
      if run.outcome is :heats(balance) {
        row.append([found.kelvin.to_fixed(3), kilojoules(balance.cooled.heat, 3)])
        row.append(percent_cells(balance, 3, unknown: ""))
      }

      soot = if results.is_soot_unknown { "" } else { scientific(found.soot_moles) }
      row.append([soot, scientific(found.gas_moles())])
      for name in gases { row.push(scientific(found.fraction(name))) }
      if results.analyzer?.fractions(found) is some(dry) {
        row.append(dry.map(fraction => scientific(fraction)))
      }
    }

    row.grow_to(header.size, "")
    out.write_row(row)
  }

  out.take_text()
}

fn scientific(value: F64) -> Text { printf.format_double(value, 'e', 6) }

fn kilojoules(joules: F64, places: Int) -> Text { fixed(joules / 1000.0, places) }

// A number that rounds to zero has no minus sign.
fn fixed(value: F64, places: Int) -> Text {
  digits = value.to_fixed(places)
  if digits.to_float() == 0.0 { digits.trim_prefix("-") } else { digits }
}

fn percent_cells(balance: Balance, places: Int, unknown: Str) -> List<Text> {
  percents = balance.percents else return [unknown, unknown, unknown]
  [percents.heat, percents.flue, percents.unburnt].map(value => fixed(value, places))
}

fn dry_cells(reader: Analyzer, found: Exhaust) -> List<Text> {
  fractions = reader.fractions(found) else return reader.gases.map(_ => "?")
  fractions.map(fraction => (100.0 * fraction).to_fixed(4))
}

fn first_exhaust(runs: [Run]) -> read Exhaust? {
  runs.first_where(run => run.exhaust() is not none)?.exhaust()
}

fn grid(results: Results, shown: [Text]) -> Text {
  places = results.runs.map(run => places_needed(run.ratio)).max() else 0
  var titles: List<Text> = ["Air", "Air", "Flame"], units: List<Text> = ["ratio", "mol", "K"]
  if results.furnace is not none {
    titles.append(["Heat", "Heat", "Flue", "Unburnt"])
    units.append(["kJ/mol", "%LHV", "%LHV", "%LHV"])
  }

  titles.append(["Soot"] + shown)
  units.append(["mol"] + shown.map(_ => "%"))
  if results.analyzer is some(reader) {
    titles.extend(reader.gases)
    units.append(reader.gases.map(_ => "%dry"))
  }

  var rows: List<List<Text>> = [titles, units]
  for run in results.runs {
    var row: List<Text> = [ratio_text(run.ratio, max(places, 1)), run.air_moles.to_fixed(3)]
    if run.exhaust() is some(found) {
      row.push(run.flame_kelvin()?.to_fixed(1) else "?")
      if run.outcome is :heats(balance) {
        row.push(kilojoules(balance.cooled.heat, 1))
        row.append(percent_cells(balance, 2, unknown: "?"))
      }

      row.push(if results.is_soot_unknown { "?" } else { soot_cell(found) })
      for name in shown { row.push(percent(found, name).to_fixed(3)) }
      if results.analyzer is some(reader) { row.append(dry_cells(reader, found)) }
    }

    rows.push(row)
  }

  // A reason goes in after the table is laid out, or it would widen a column.
  layout = unicode.format_table(rows, List.filled(rows[0].size, unicode.Align.right))
  var lines = ""
  for index, line in layout.lines() {
    lines.add(line)
    if results.runs.get(index - 2)?.reason() is some(why) { lines.add("  {why}") }
    lines.add("\n")
  }

  lines
}

// What the rows don't show. `text` has these in it, and with CSV they're printed separately.
pub fn notes(results: Results) -> List<Note> {
  var all = soot_notes(results).map(line => Note { topic: "soot", text: line })
  if results.furnace is some(fired) {
    all.push(Note { topic: "the furnace", text: furnace_note(fired) })
  }

  all
}

// How to read the grid.
fn legend(results: Results, traces: [Text]) -> List<Text> {
  var lines: List<Text> = [
    "Air and soot are per mole of fuel. Gases are percent of the wet gas, by mole.",
  ]
  if results.analyzer is not none { lines.push("Columns in %dry leave out the steam.") }
  if not traces.is_empty() {
    lines.push("Under {least_percent}% in every row: {traces.join(", ")}.")
  }

  lines
}

fn soot_notes(results: Results) -> List<Text> {
  if results.is_soot_unknown { return ["Soot wasn't considered, since the table has none."] }
  mixtures = if results.furnace is none { "flames" } else { "exhausts" }
  if not results.soot_limits.is_empty() {
    return results.soot_limits.map(limit => limit_note(limit, mixtures))
  }

  // With no limit, every exhaust is like the first.
  first = first_exhaust(results.runs) else return []
  if first.has_soot() {
    ["Soot is stable in all of these {mixtures}."]
  } else {
    ["Soot isn't stable in any of these {mixtures}."]
  }
}

fn limit_note(limit: SootLimit, mixtures: Str) -> Text {
  (less, more) = (limit.less_air, limit.more_air)
  opening = "As the air is {if less.has_soot { "cut" } else { "raised" }}, soot becomes stable"
  if limit.is_exact() {
    "{opening} at an air ratio of {ratio_text(less.ratio, 4)} and {less.kelvin.to_fixed(1)} K."
  } else {
    (low, high) =
      (less.ratio.text().without_trailing_zeros(), more.ratio.text().without_trailing_zeros())
    "{opening} somewhere between air ratios of {low} and {high}, where some {mixtures} are unknown."
  }
}

fn furnace_note(fired: Furnace) -> Text {
  basis = match fired.basis {
    :known(reference) =>
      "The fuel's lower heating value (LHV) is {kilojoules(reference.fuel_value, 1)} kJ/mol."
    :lacks(name) => "The table lacks {name} at {heating_value.reference_kelvin} K."
  }

  "The exhaust leaves at {fired.exit_kelvin.to_fixed(1)} K. {basis}"
}

// Returns the names of the gases that are worth a column, and of the rest.
fn split_gases(runs: [Run]) -> (List<Text>, List<Text>) {
  var is_shown = Map<Text, Bool>()
  for run in runs {
    found = run.exhaust() else continue
    for gas in found.gases {
      edit shown = is_shown.get_or_insert(gas.name, false)
      shown = shown or percent(found, gas.name) >= least_percent
    }
  }

  (
    is_shown.filter_map((name, shown) => if shown { name } else { none }),
    is_shown.filter_map((name, shown) => if shown { none } else { name }),
  )
}

fn percent(found: Exhaust, name: Str) -> F64 { 100.0 * found.fraction(name) }

fn places_needed(ratio: Ratio) -> Int {
  (_, decimals) = ratio.text().without_trailing_zeros().cut('.')
  decimals?.size else 0
}

fn ratio_text(ratio: Ratio, places: Int) -> Text {
  require 1 <= places <= Ratio.places

  rounded = ratio.round(places, :half_up) else panic("no ratio rounds up past the largest")
  digits = rounded.text()
  digits.first_bytes(digits.size - (Ratio.places - places))
}

// Stable soot never looks like none.
fn soot_cell(found: Exhaust) -> Text {
  if not found.has_soot() { return "-" }
  if found.soot_moles < 0.0001 { "<0.0001" } else { found.soot_moles.to_fixed(4) }
}
