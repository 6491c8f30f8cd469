import random
import ./plain
import ./plain_planner
import ./samples { grid, random_field }

fn Tables.warming(self, group: Size, hole: Size, delay: Size) -> F64 {
  var rates = simd_math.zero_rows(@tiling.sources.size)
  @add_warming(hole, delay, edit rates)
  value_at(rates, group)
}

// 19 holes fill one tile and part of another, and 18 months reach into the third era.
test "each entry is what plain summation gives for one month's load on one group" {
  site = grid(19, 5, 3)
  tables = Tables(site, 18)
  group = each(0..3)
  var loads = List.filled(18, List.filled(3, 0))
  loads[0][group] = 100_000
  for delay, readings in plain.temperatures(site, loads) {
    for hole, reading in readings {
      expect (10.0 + 100_000.0 * tables.warming(group, hole, delay)).is_near(reading.fluid_c, 1e-6)
    }
  }
}

test "each entry is the plain planner's, in fields narrow and wide" (seed: u64) {
  var rng = random.new(seed)
  site = random_field(edit rng, 1 + rng.below(40), [0.3, 4.0, 30.0, 3000.0][rng.below(4)])
  months = 1 + rng.below(70)
  tables = Tables(site, months)
  for delay, by_hole in plain_planner.warming(site, months) {
    for hole, rates in by_hole {
      for group, rate in rates {
        expect tables.warming(group, hole, delay).is_near(rate, 5e-16)
      }
    }
  }
}

test "there's a band for every delay, and no more" {
  (months, count) = each((1, 0), (2, 1), (4, 2), (5, 3), (16, 4), (17, 5), (600, 6), (1025, 7))
  expect Tables(grid(1, 1, 1), months).bands.size == count
}
