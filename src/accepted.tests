// Whatever the files are allowed to say, the plan for them has to keep the rules.
import json
import random
import ./input
import ./plain
import ./planner
import ./samples { loads_csv }
import ./sharing { max_kwh }
import ./site { Bore, Limits, Soil }
import ./tables { Tables }

// Holes in rows of three, each in a group of its own.
fn holes_csv(count: Int, spacing_m: F64) -> Text {
  var text = "name,x_m,y_m,group\n"
  for index in 0..count {
    text.add("h{index},{spacing_m * F64(index % 3)},{spacing_m * F64(index / 3)},g{index}\n")
  }

  text
}

// Unless the site is refused, plain summation has to agree with its plan, and find every hole
// within its limits, and every working group at a temperature that the network can use.
fn expect_refused_or_right(
  written: input.Settings,
  holes: Str,
  requests: [Int],
  network_cells: [Str] = [],
  first: Size? = none,
) {
  settings = input.read_settings(json.encode(written)) catch _ { return }
  site = input.read_holes(holes, settings)
  schedule = input.read_loads(loads_csv(requests, network_cells), settings)
  tables = Tables(site, schedule.requests.size)
  months = planner.plan(
    site, tables, schedule.requests, schedule.networks, samples.readings_by_hole, first,
  )

  Limits { min_c, max_c } = settings.limits
  tolerance = 1e-6 * max((max_c - min_c) / 100.0, 1.0)
  expected = plain.temperatures(site, months.map(month => month.shares.loads))
  for reading in expected.flatten() {
    expect min_c <= reading.wall_c <= max_c and min_c <= reading.fluid_c <= max_c
  }

  for index, month in months {
    for hole, reading in month.kept {
      plain.Reading { wall_c, fluid_c } = expected[index][hole]
      expect reading.wall_c.is_near(wall_c, tolerance)
        and reading.fluid_c.is_near(fluid_c, tolerance)
    }

    network_c = month.network_c else continue
    for group, fluid_c in plain.group_fluids(site, expected[index]) {
      expect F64(month.shares.loads[group]) * (network_c - fluid_c) >= 0.0
    }
  }
}

test "a hole whose heat takes years to reach its wall isn't sent past its limits" {
  settings = input.Settings {
    soil: samples.insulator,
    bore: Bore { ..samples.wide_bore, radius_m: 2.5 },
    limits: samples.usual_limits,
    years: 1,
    rest_years: 0,
  }

  expect_refused_or_right(settings, holes_csv(1, 0.0), List.filled(12, max_kwh))
}

// Either end of a range, or anywhere in it by orders of magnitude.
fn anywhere(edit rng: random.Rng, low: F64, high: F64) -> F64 {
  match rng.below(6) {
    0 => low
    1 => high
    else => min(low * (high / low).pow(rng.float()), high)
  }
}

test "any soil and bore is either refused, or planned right when it's overloaded" (seed: u64) {
  var rng = random.new(seed)
  soil = Soil {
    conductivity_w_mk: anywhere(edit rng, 0.01, 100.0),
    heat_capacity_mj_m3k: anywhere(edit rng, 0.01, 100.0),
    temperature_c: 10.0,
  }

  bore = Bore {
    length_m: anywhere(edit rng, 1.0, 10_000.0),
    top_m: if rng.below(2) == 0 { 0.0 } else { anywhere(edit rng, 0.1, 10_000.0) },
    radius_m: anywhere(edit rng, 0.001, 10.0),
    resistance_mk_w: if rng.below(2) == 0 { 0.0 } else { anywhere(edit rng, 1e-4, 100.0) },
  }

  limits = Limits {
    min_c: 10.0 - anywhere(edit rng, 1.0, 280.0),
    max_c: 10.0 + anywhere(edit rng, 1.0, 990.0),
  }

  settings = input.Settings { soil, bore, limits, years: 1, rest_years: rng.below(2) }
  holes = holes_csv(1 + rng.below(9), bore.radius_m * anywhere(edit rng, 2.01, 100.0))
  requests = List.filled_by(12, _ => (rng.below(3) - 1) * max_kwh)
  expect_refused_or_right(settings, holes, requests)

  networks = requests.map(kwh => "{10.0 + F64(kwh.sign()) * anywhere(edit rng, 0.01, 280.0)}")
  expect_refused_or_right(settings, holes, requests, networks.map(cell => cell[..]))

  // Some months are met, with or without help from the other groups.
  modest = requests.map(kwh => kwh >> rng.below(50))
  expect_refused_or_right(settings, holes, modest, first: 0)
  expect_refused_or_right(settings, holes, modest, networks.map(cell => cell[..]), 0)
}
