// Whatever the files are allowed to say, the plan for them has to keep the rules.
import json
import ./input
import ./plain
import ./planner
import ./samples { loads_csv }
import ./sharing { max_kwh }
import ./site { Bore, Limits }
import ./tables { Tables }

// Holes in rows of three, each in a group of its own.
fn holes_csv(count: Int, spacing_m: F64) -> Text {
  var text = "name,x_m,y_m,group\n"
  for index in 0..count {
    text.add("h{index},{spacing_m * F64(index % 3)},{spacing_m * F64(index / 3)},g{index}\n")
  }

  text
}

// Unless the site is refused, plain summation has to agree with its plan, and find every hole
// within its limits.
fn expect_refused_or_right(written: input.Settings, holes: Str, requests: [Int]) {
  settings = input.read_settings(json.encode(written)) catch _ { return }
  site = input.read_holes(holes, settings)
  schedule = input.read_loads(loads_csv(requests), settings)
  tables = Tables(site, schedule.requests.size)
  months = planner.plan(site, tables, schedule.requests, samples.readings_by_hole)

  Limits { min_c, max_c } = settings.limits
  tolerance = 1e-6 * max((max_c - min_c) / 100.0, 1.0)
  expected = plain.temperatures(site, months.map(month => month.shares.loads))
  for reading in expected.flatten() {
    expect min_c <= reading.wall <= max_c and min_c <= reading.fluid <= max_c
  }

  for index, month in months {
    for hole, reading in month.kept {
      plain.Reading { wall, fluid } = expected[index][hole]
      expect reading.wall_c.is_near(wall, tolerance) and reading.fluid_c.is_near(fluid, tolerance)
    }
  }
}

test "a hole whose heat takes years to reach its wall isn't sent past its limits" {
  settings = input.Settings {
    soil: samples.insulator,
    bore: Bore { ..samples.wide_bore, radius_m: 2.5 },
    limits: samples.usual_limits,
    years: 1,
    rest_years: 0,
  }

  expect_refused_or_right(settings, holes_csv(1, 0.0), List.filled(12, max_kwh))
}
