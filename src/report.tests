import ./soot_limit { Side }

test "a trace of soot doesn't look like none" {
  cells =
    [0.0, 1e-9, 0.25].map(soot_moles => soot_cell(Flame { kelvin: 900.0, gases: [], soot_moles }))
  expect cells == ["-", "<0.0001", "0.2500"]
}

// That can happen if the air brings carbon too, as recirculated exhaust does.
test "soot that comes with more air is reported that way round" {
  limit = SootLimit {
    less_air: Side { ratio: 0.05, kelvin: 700.0, has_soot: false },
    more_air: Side { ratio: 0.050001, kelvin: 700.0, has_soot: true },
  }

  expect limit_note(limit)
    == "As the air is raised, soot becomes stable at an air ratio of 0.0500 and 700.0 K."
}
