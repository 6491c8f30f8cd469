import ./plain
import ./samples { grid }

// 19 holes fill one tile and part of another, and 18 months reach into the third era.
test "each entry is what plain summation gives for one month's load on one group" {
  site = grid(19, 5, 3)
  tables = Tables(site, 18)
  group = each(0..3)
  var loads = List.filled(18, List.filled(3, 0))
  loads[0][group] = 100_000
  for delay, readings in plain.temperatures(site, loads) {
    for hole, reading in readings {
      expect (10.0 + 100_000.0 * tables.warming(group, hole, delay)).is_near(reading.fluid, 1e-6)
    }
  }
}

test "there's an era for every delay, and no more" {
  (months, eras) = each((1, 1), (4, 1), (5, 2), (16, 2), (17, 3), (600, 5))
  expect Tables(grid(1, 1, 1), months).era_count == eras
}
