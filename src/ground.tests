import random
import ./plain
import ./samples { bore, granite, grid, hole }
import ./site { Bore, Limits, Site, Soil }

pub const wide = Limits { min_c: -273.0, max_c: 1000.0 }

pub fn watching(tables: Tables, site: Site, is_watched: Bool) -> Ground {
  Ground(tables, site.soil.temperature_c, List.filled(tables.tiles.size, is_watched))
}

pub type Outcome = taken(Summary) | refused(List<Checkpoint>)

// Takes the loads if they're safe.
pub fn offer(edit ground: Ground, loads: [Int]) -> Outcome {
  match ground.try_loads(loads) {
    :safe(safe) => :taken(ground.take_loads(take safe))
    :refused(breaches) => :refused(breaches)
  }
}

// Runs the loads, and returns the furthest that any temperature is from plain summation's.
fn worst_error(site: Site, loads: [List<Int>]) -> F64 {
  tables = Tables(site, loads.size)
  var ground = watching(tables, site, false), worst = 0.0
  for month, expected in plain.temperatures(site, loads) {
    :taken(_) = offer(edit ground, loads[month]) else panic("the limits are wide")
    readings = samples.readings_by_hole(ground)
    expect readings.size == expected.size
    for index, reading in readings {
      worst = max(worst, (reading.wall_c - expected[index].wall_c).abs())
      worst = max(worst, (reading.fluid_c - expected[index].fluid_c).abs())
    }

    fluids = ground.group_fluids(site)
    for group, fluid_c in plain.group_fluids(site, expected) {
      worst = max(worst, (fluids[group] - fluid_c).abs())
    }
  }

  worst
}

// Up to 1,500 kWh either way for each hole, which is 20 W/m, with more stored than drawn.
fn random_loads(site: Site, months: Int, seed: u64) -> List<List<Int>> {
  var rng = random.new(seed)
  List.filled_by(
    months,
    _ => site.groups.map(group => group.members.size * (rng.below(2500) - 1000)),
  )
}

test "a field of several tiles matches plain summation" {
  site = grid(40, 8, each(1, 3, 40), wide)
  expect worst_error(site, random_loads(site, 20, 1)) < 1e-6
}

test "a century matches plain summation" {
  site = grid(3, 3, 2, wide)
  expect worst_error(site, random_loads(site, 1200, 2)) < 1e-6
}

test "months of rest between loads match plain summation" {
  site = grid(2, 2, 2, wide)
  var loads = random_loads(site, 12, 4)
  for month in [0, 2, 5, 6, 11] { loads[month].fill(0) }
  expect worst_error(site, loads) < 1e-6
}

test "the shortest studies match plain summation" {
  site = grid(2, 2, 2, wide)
  expect worst_error(site, random_loads(site, each(1..7), 3)) < 1e-6
}

test "scattered holes in any soil match plain summation" (seed: u64) {
  var rng = random.new(seed)
  soil = Soil {
    conductivity_w_mk: 0.5 + 6.0 * rng.float(),
    heat_capacity_mj_m3k: 1.0 + 3.0 * rng.float(),
    temperature_c: 30.0 * rng.float(),
  }

  drilled = Bore {
    length_m: 40.0 + 400.0 * rng.float(),
    top_m: F64(rng.below(20)),
    radius_m: 0.03 + 0.2 * rng.float(),
    resistance_mk_w: 0.3 * rng.float(),
  }

  var site = Site(soil, drilled)
  for index in 0..3 {
    (x, y) = (3.0 * (F64(index) + 0.8 * rng.float()), 20.0 * rng.float())
    site.add_hole(hole("h{index}", 500_000.0 + x, 6_000_000.0 + y, wide), "g{rng.below(2)}")
  }

  expect worst_error(site, random_loads(site, 18, seed)) < 1e-6
}

test "loads that overheat or freeze a hole are refused, and leave no trace" {
  site = grid(2, 2, 2)
  tables = Tables(site, 12)
  var ground = watching(tables, site, each(false, true)), untouched = watching(tables, site, false)
  expect offer(edit ground, [0, 20_000]) == :refused([Checkpoint { hole: 1, delay: 0 }])
  expect offer(edit ground, [-5000, 0]) == :refused([Checkpoint { hole: 0, delay: 0 }])
  for _ in 0..12 {
    expect offer(edit ground, [9, -9]) == offer(edit untouched, [9, -9])
    expect samples.readings_by_hole(ground) == samples.readings_by_hole(untouched)
  }
}

test "loads that were found safe can still be taken after others are tried" {
  (site, is_watched) = (grid(2, 2, 2), each(false, true))
  tables = Tables(site, 12)
  var ground = watching(tables, site, is_watched), direct = watching(tables, site, is_watched)
  for _ in 0..12 {
    :safe(safe) = ground.try_loads([900, 0]) else panic("the load is modest")
    expect ground.try_loads([0, 500]) is :safe(_) and ground.try_loads([0, 20_000]) is :refused(_)
    expect offer(edit direct, [900, 0]) == :taken(ground.take_loads(take safe))
    expect samples.readings_by_hole(ground) == samples.readings_by_hole(direct)
    for delay in 0..if is_watched { 12 - ground.month } else { 0 } {
      point = Checkpoint { hole: 1, delay }
      expect ground.room(point, true) == direct.room(point, true)
    }
  }
}

test "a load is refused if its heat would reach a neighbor's limit months later" {
  var site = Site(granite, bore)
  site.add_hole(hole("store", 0.0, 0.0), "store")
  site.add_hole(hole("well", 10.0, 0.0, Limits { min_c: 0.0, max_c: 10.1 }), "well")
  var loads = List.filled(24, List.filled(2, 0))
  loads[0][0] = 10_000
  well = plain.temperatures(site, loads).map(month => month[1].fluid_c)
  expect well[0] < 10.001
  expect well.find_max_by(celsius => celsius) == 8  // A pulse peaks at r² / 4α, or 8.4 months.

  tables = Tables(site, 24)
  var ground = watching(tables, site, true)
  expect offer(edit ground, loads[0]) == :refused([Checkpoint { hole: 1, delay: 8 }])
}

// A month's lowest and highest fluid are taken over whole tiles.
test "a tile's spare lanes have its last hole's temperatures" {
  site = grid(19, 5, 3, wide)
  tables = Tables(site, 20)
  var ground = watching(tables, site, each(false, true))
  for loads in random_loads(site, 20, 5) {
    expect offer(edit ground, loads) is :taken(_)
    fluid_c = ground.readings(1).fluid_c
    expect fluid_c[3..].all(celsius => celsius == fluid_c[2])
  }
}
