import ./flame { Amount, Cooled }
import ./furnace { Balance }
import ./samples
import ./soot_limit { Side }
import ./sweep { Outcome }

test "a trace of soot doesn't look like none" {
  cells = [0.0, 1e-9, 0.00009, 0.0001, 0.25].map(moles => soot_cell(moles))
  expect cells == ["-", "<0.0001", "<0.0001", "0.0001", "0.2500"]
}

// That can happen if the air brings carbon too, as recirculated exhaust does.
test "soot that comes with more air is reported that way round" {
  limit = SootLimit {
    less_air: Side { ratio: 0.05, kelvin: 700.0, has_soot: false },
    more_air: Side { ratio: 0.050001, kelvin: 700.0, has_soot: true },
  }

  expect limit_note(limit, "flames")
    == "As the air is raised, soot becomes stable at an air ratio of 0.0500 and 700.0 K."
}

test "a limit that couldn't be narrowed is given with both of its ratios" {
  limit = SootLimit {
    less_air: Side { ratio: 0.1, kelvin: 3000.0, has_soot: true },
    more_air: Side { ratio: 2.25, kelvin: 3400.0, has_soot: false },
  }

  expect limit_note(limit, "flames").contains(" somewhere between air ratios of 0.1 and 2.25, ")
}

fn results_of(outcomes: [Outcome]) -> Results {
  runs = List.filled_by(outcomes.size, index => {
    Run { ratio: Ratio(1) + Ratio(0.000001) * index, air_moles: 2.0, outcome: outcomes[index] }
  })

  Results { runs, soot_limits: [], is_soot_unknown: false }
}

// A flame with this mole fraction of NO.
fn with_trace(fraction: F64) -> Outcome {
  gases: List<Amount> = [
    Amount { name: "N2", moles: 1.0 - fraction },
    Amount { name: "NO", moles: fraction },
  ]
  :burns(Exhaust { kelvin: 3100.0, gases, soot_moles: 0.0 })
}

test "each reason stays on its own row, and close ratios can be told apart" {
  results =
    results_of([:unsolved(:too_little("C")), with_trace(1.1e-5), :unsolved(:too_little("N"))])
  expect text(results) == """
         Air    Air   Flame  Soot      N2     NO
       ratio    mol       K   mol       %      %
    1.000000  2.000  the amount of C is too small to compute with
    1.000001  2.000  3100.0     -  99.999  0.001
    1.000002  2.000  the amount of N is too small to compute with

    Soot isn't stable in any of these flames.
    Air and soot are per mole of fuel. Gases are percent of the wet gas, by mole.

    """
}

test "a gas that's always under 0.001% is named in place of a column" {
  printed = text(results_of([with_trace(0.9e-5)]))
  expect printed.lines()[0].ends_with("N2")
    and printed.ends_with("\nUnder 0.001% in every row: NO.\n")
}

test "nothing is said of soot if there's no flame" {
  expect soot_notes(results_of([:unsolved(:not_converged)])).is_empty()
}

test "a large ratio keeps its last digits" {
  expect ratio_text(100000000000.000001, 6) == "100000000000.000001"
  expect ratio_text(9223372036854.775807, 4) == "9223372036854.7758"
}

test "a limit's ratio is rounded to the nearest" {
  expect ratio_text(each(0.99995, 1.000049), 4) == "1.0000"
}

test "a row's ratio reads back as itself" (ratio: Ratio) {
  run = Run { ratio, air_moles: 2.0, outcome: :unsolved(:not_converged) }
  row = grid(Results { runs: [run], soot_limits: [], is_soot_unknown: false }, []).lines()[2]
  expect Ratio.read(row.trim().cut(' ').0) == ratio
}

test "only a number that rounds to zero loses its minus sign" {
  expect fixed(each(-0.0, -1e-300, -0.00499, 0.00499), 2) == "0.00"
  expect (fixed(-0.005, 2), kilojoules(-49.0, 1), kilojoules(-51.0, 1)) == ("-0.01", "0.0", "-0.1")
}

// The first row has everything, the second only its exhaust and heat, and the third nothing.
fn furnace_results() -> Results {
  exhaust = Exhaust { kelvin: 450.0, gases: [Amount { name: "N2", moles: 1.0 }], soot_moles: 0.0 }
  percents = Percents { heat: 101.5, flue: -1.5, unburnt: -1e-9 }
  whole = Balance { flame: :known(2000.0), cooled: Cooled { exhaust, heat: -0.1 }, percents }
  partial = Balance { ..whole, flame: :unknown(:not_converged), percents: none }
  known = samples.table_of("O2,gas,298.15,0,205 O2,gas,450,4.5,217 SO2,gas,450,-290,266")
  Results {
    ..results_of([:heats(whole), :heats(partial), :unsolved(:too_little("N"))]),
    furnace: Furnace(known, [], samples.elements("S O"), 450.0),
  }
}

test "a furnace's rows have as much as is known" {
  expect text(furnace_results()) == """
         Air    Air   Flame    Heat    Heat   Flue  Unburnt  Soot       N2
       ratio    mol       K  kJ/mol    %LHV   %LHV     %LHV   mol        %
    1.000000  2.000  2000.0     0.0  101.50  -1.50     0.00     -  100.000
    1.000001  2.000       ?     0.0       ?      ?        ?     -  100.000  the search found no mixture that passes the checks
    1.000002  2.000  the amount of N is too small to compute with

    Soot isn't stable in any of these exhausts.
    The exhaust leaves at 450.0 K. The table lacks SO2 at 298.15 K.
    Air and soot are per mole of fuel. Gases are percent of the wet gas, by mole.

    """
  expect csv_text(furnace_results()) == """
    air_ratio,air_mol,status,T_K,exit_K,heat_kJ,heat_pct,flue_pct,unburnt_pct,soot_mol,gas_mol,N2
    1,2.000000e+00,ok,2000.000,450.000,0.000,101.500,-1.500,0.000,0.000000e+00,1.000000e+00,1.000000e+00
    1.000001,2.000000e+00,the search found no mixture that passes the checks,,450.000,0.000,,,,0.000000e+00,1.000000e+00,1.000000e+00
    1.000002,2.000000e+00,the amount of N is too small to compute with,,,,,,,,,

    """
}

test "a furnace's limit that couldn't be narrowed speaks of exhausts" {
  limit = SootLimit {
    less_air: Side { ratio: 0.1, kelvin: 450.0, has_soot: true },
    more_air: Side { ratio: 2, kelvin: 450.0, has_soot: false },
  }

  expect soot_notes(Results { ..furnace_results(), soot_limits: [limit] })[0]
    .ends_with(" 0.1 and 2, where some exhausts are unknown.")
}

test "the notes on soot come before the furnace's, and each has its topic" {
  expect notes(furnace_results()).map(note => note.topic) == ["soot", "the furnace"]
}

fn analyzer_of(list: Str) -> Analyzer {
  Analyzer(samples.all(), list, samples.burner_of("H2").elements())
}

// The first row's exhaust is half steam, the second's is all steam, and the third has none.
fn dry_results() -> Results {
  outcomes = [0.5, 0.0].map(dry_moles => {
    gases: List<Amount> = [
      Amount { name: "N2", moles: dry_moles * 0.999996 },
      Amount { name: "H2O", moles: 0.5 },
      Amount { name: "NO", moles: dry_moles * 0.000004 },
    ]
    Outcome.burns(Exhaust { kelvin: 2000.0, gases, soot_moles: 0.0 })
  })

  Results {
    ..results_of(outcomes + [Outcome.unsolved(:too_little("N"))]),
    analyzer: analyzer_of("NO,N2"),
  }
}

test "dry figures come last, in the rows that have enough dry gas" {
  expect text(dry_results()) == """
         Air    Air   Flame  Soot      N2      H2O      NO       N2
       ratio    mol       K   mol       %        %    %dry     %dry
    1.000000  2.000  2000.0     -  50.000   50.000  0.0004  99.9996
    1.000001  2.000  2000.0     -   0.000  100.000       ?        ?
    1.000002  2.000  the amount of N is too small to compute with

    Soot isn't stable in any of these flames.
    Air and soot are per mole of fuel. Gases are percent of the wet gas, by mole.
    Columns in %dry leave out the steam.
    Under 0.001% in every row: NO.

    """
  expect csv_text(dry_results()) == """
    air_ratio,air_mol,status,T_K,soot_mol,gas_mol,N2,H2O,NO,NO_dry,N2_dry
    1,2.000000e+00,ok,2000.000,0.000000e+00,1.000000e+00,4.999980e-01,5.000000e-01,2.000000e-06,4.000000e-06,9.999960e-01
    1.000001,2.000000e+00,ok,2000.000,0.000000e+00,5.000000e-01,0.000000e+00,1.000000e+00,0.000000e+00,,
    1.000002,2.000000e+00,the amount of N is too small to compute with,,,,,,,,

    """
}

test "a row whose flame is unknown has its dry figures before the reason" {
  results = Results { ..furnace_results(), analyzer: analyzer_of("N2") }
  expect text(results)
    .lines()[3]
    .ends_with("  100.000  100.0000  the search found no mixture that passes the checks")
}

test "the dry columns are there even if no row has figures" {
  results = Results { ..dry_results(), runs: results_of([:unsolved(:too_little("N"))]).runs }
  expect text(results) == """
      Air    Air  Flame  Soot    NO    N2
    ratio    mol      K   mol  %dry  %dry
      1.0  2.000  the amount of N is too small to compute with

    Air and soot are per mole of fuel. Gases are percent of the wet gas, by mole.
    Columns in %dry leave out the steam.

    """
  expect csv_text(results) == """
    air_ratio,air_mol,status,T_K,soot_mol,gas_mol,NO_dry,N2_dry
    1,2.000000e+00,the amount of N is too small to compute with,,,,,

    """
}
