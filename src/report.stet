// Lays out the results for a person to read.
import unicode
import ./flame { Flame }
import ./sweep { Ratio, Run }

const least_percent = 0.001  // the last place that's printed

pub fn text(runs: [Run]) -> Text {
  (shown, traces) = split_gases(runs)
  places = runs.map(run => places_needed(run.ratio)).max() else 0
  var rows: List<List<Text>> = [
    ["Air", "Air", "Flame", "Soot"] + shown,
    ["ratio", "mol", "K", "mol"] + shown.map(_ => "%"),
  ]
  for run in runs { rows.push(cells(run, places, shown)) }

  // A reason goes after the table is laid out, or it would widen a column.
  layout = unicode.format_table(rows, List.filled(rows[0].size, unicode.Align.right))
  var report = ""
  for index, line in layout.lines() {
    report.add(line)
    if runs.get(index - 2)?.outcome is some(:unsolved(why)) { report.add("  {why}") }
    report.add("\n")
  }

  report.add("\nAir and soot are per mole of fuel. Gases are percent of the wet gas, by mole.\n")
  if not traces.is_empty() {
    report.add("Under {least_percent}% in every row: {traces.join(", ")}.\n")
  }

  report
}

// Returns the names of the gases that are worth a column, and of the rest.
fn split_gases(runs: [Run]) -> (List<Text>, List<Text>) {
  var is_shown = Map<Text, Bool>()
  for run in runs {
    found = run.flame() else continue
    for gas in found.gases {
      edit shown = is_shown.get_or_insert(gas.name, false)
      shown = shown or percent(found, gas.name) >= least_percent
    }
  }

  (
    is_shown.filter_map((name, shown) => if shown { name } else { none }),
    is_shown.filter_map((name, shown) => if shown { none } else { name }),
  )
}

fn percent(found: Flame, name: Str) -> F64 { 100.0 * found.fraction(name) }

fn places_needed(ratio: Ratio) -> Int {
  (_, decimals) = ratio.text().without_trailing_zeros().cut('.')
  decimals?.size else 0
}

fn cells(run: Run, places: Int, shown: [Text]) -> List<Text> {
  exact = run.ratio.text()
  var row: List<Text> = [
    exact[..exact.size - (Ratio.places - max(places, 1))],
    run.air_moles.to_fixed(3),
  ]
  found = run.flame() else return row
  row
    + [found.kelvin.to_fixed(1), soot_cell(found)]
    + shown.map(name => percent(found, name).to_fixed(3))
}

// Stable soot never looks like none.
fn soot_cell(found: Flame) -> Text {
  if not found.has_soot() { return "-" }
  if found.soot_moles < 0.0001 { "<0.0001" } else { found.soot_moles.to_fixed(4) }
}
