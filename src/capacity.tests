import random
import ./samples { bore, granite, grid, hole }
import ./tables { Tables }

// Whether the first month is settled at a corner. If not, it takes the general solver, and the
// next month has no corner to start from either.
fn finds_a_corner(site: Site) -> Bool {
  tables = Tables(site, 1)
  ground = Ground(tables, site.soil.temperature_c, List.filled(tables.tiles.size, false))
  var solver = Solver(ground, site), ahead = Lookahead()
  _ = solver.largest_loads(ground, site, max_kwh, none, edit ahead)
  solver.corners[0] is not none
}

test "a square field with a group for each hole doesn't need the general solver" {
  expect finds_a_corner(grid(900, 30, 900))
}

// Holes that are 4 m apart or more warm themselves far more than each other, so there's one best
// split, and nothing for rounding to magnify.
test "no field in exact rows of a usual spacing needs the general solver" (seed: u64) {
  var rng = random.new(seed), site = Site(granite, bore)
  (columns, rows, spacing) = (1 + rng.below(20), 1 + rng.below(20), 4.0 + 0.5 * F64(rng.below(8)))
  shift = [0.0, 0.5][rng.below(2)]
  for index in 0..columns * rows {
    (column, row) = (index % columns, index / columns)
    (x, y) = (spacing * (F64(column) + shift * F64(row % 2)), spacing * F64(row))
    site.add_hole(hole("h{index}", x, y), "g{index}")
  }

  expect finds_a_corner(site)
}
