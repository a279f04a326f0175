import ./inlet
import ./samples

fn limits(
  known: [Species],
  fuel: Str,
  ratios: [Ratio],
  air: Str = "O2:21,N2:79",
) -> List<SootLimit> {
  setup = samples.burner_of(fuel, air)
  find_all(known, setup, ratios.map(ratio => sweep.run(known, setup, ratio)))
}

// A separate program, which used Gordon and McBride's method, put it at 0.30425 and 973.95 K.
test "methane's limit doesn't depend on the rows around it" {
  (rich, lean): (Ratio, Ratio) = each((0.3, 0.4), (0.01, 50))
  [limit] = limits(samples.all(), "CH4", [rich, lean]) else panic("there's one limit")
  expect limit.is_exact() and limit.less_air.has_soot and not limit.more_air.has_soot
  expect 0.3042 < limit.less_air.ratio < 0.3043
  expect (limit.less_air.kelvin - 973.95).abs() < 0.5
}

// In a hot flame, each oxygen atom keeps one carbon atom as CO. For acetylene, that's a ratio of
// 0.4.
test "a hot flame soots once it has more carbon than oxygen" {
  [limit] = limits(samples.only("N2 O2 CO2 H2O CO H2 H C(s)"), "C2H2", [0.3, 0.5, 1])
    else panic("there's one limit")
  expect 0.4 <= limit.less_air.ratio < 0.4001
}

// Spare hydrogen turns the air's CO2 into soot. That takes some air, but not enough to burn it all.
test "a sooty band has a limit on each side" {
  (known, air) = (samples.all(), "O2:1,CO2:30")
  [start, end] = limits(known, "H2", [0.01, 0.02, 0.3, 0.5, 1, 2], air) else panic("there are two")
  expect 0.02 < start.less_air.ratio < 0.3 and 0.5 < end.less_air.ratio < 1
  expect [start, end].all(limit => limit.more_air.ratio - limit.less_air.ratio == 0.000001)

  setup = samples.burner_of("H2", air)
  for (side, is_sooty) in [
    (start.less_air, false),
    (start.more_air, true),
    (end.less_air, true),
    (end.more_air, false),
  ] {
    :burns(found) = sweep.run(known, setup, side.ratio).outcome else panic("it's in range")
    expect (found.soot_moles > 0.0, side.has_soot, side.kelvin)
      == (is_sooty, is_sooty, found.kelvin)
  }
}

test "there's no limit if the rows agree" {
  expect limits(samples.all(), "CH4", [0.1, 0.2]).is_empty()
  expect limits(samples.all(), each("CH4", "H2"), [0.4, 1]).is_empty()
}

test "the search goes on past a flame that's out of range" {
  known = samples.trimmed(samples.all(), "N2", hottest: 2000.0)
  [limit] = limits(known, "CH4", [0.2, 1, 1.8]) else panic("there's one limit")
  expect (limit.less_air.ratio, limit.more_air.ratio) == (0.304269, 0.30427)
}

test "a limit that's beyond the table is given by the nearest flames that aren't" {
  known = samples.trimmed(samples.all(), "N2", hottest: 900.0)
  [limit] = limits(known, "CH4", each([0.1, 6], [0.1, 1, 2, 6])) else panic("there's one limit")
  expect limit.less_air.has_soot and not limit.more_air.has_soot and not limit.is_exact()
  expect [limit.less_air, limit.more_air].all(side => 899.99 < side.kelvin <= 900.0)
}

test "a flame that leaves the table isn't taken for a limit" {
  known = samples.trimmed(samples.all(), "N2", hottest: 900.0)
  expect limits(known, "CH4", each([0.1, 1], [1, 6], [1, 2])).is_empty()
}

// Methane's flame warms from about 600 K at 0.01 to 2223 K at 1, and cools to about 1140 K at 3.
test "a limit that's within the table is found, whichever flames around it aren't" {
  (coldest, hottest) = (each(250.0, 900.0), each(1000.0, 1400.0, 2000.0))
  known = samples.trimmed(samples.all(), "N2", coldest, hottest)
  rich: Ratio = each(0.01, 0.3)
  leaner: List<Ratio> = each([0.31], [1], [1.8], [3], [0.5, 1], [1, 3])

  found = limits(known, "CH4", [rich] + leaner)
  expect found.size == 1
  expect found[0].is_exact() and 0.3042 < found[0].less_air.ratio < 0.3043
}

// At 1400 K, each oxygen atom keeps one carbon atom as CO. For methane, that's a ratio of 0.25.
test "a furnace's limit is its exhaust's, whether or not the flames are in range" {
  known = samples.trimmed(samples.all(), "N2", coldest: each(250.0, 1400.0))
  var setup = samples.burner_of("CH4")
  setup.add_furnace(known, inlet.read_blend(known, "CH4", 298.15).ingredients, 1400.0)
  ratios: List<Ratio> = each([0.2, 0.3], [0.1, 1])

  [limit] = find_all(known, setup, ratios.map(ratio => sweep.run(known, setup, ratio)))
    else panic("there's one limit")
  expect limit.is_exact() and limit.less_air.has_soot and limit.less_air.kelvin == 1400.0
  expect 0.249 < limit.less_air.ratio < 0.251
}
