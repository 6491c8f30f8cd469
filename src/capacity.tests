import ./samples { grid }
import ./tables { Tables }

// Whether the first month is settled at a corner. If not, it takes the general solver, and the
// next month has no corner to start from either.
fn finds_a_corner(site: Site) -> Bool {
  tables = Tables(site, 1)
  ground = Ground(tables, site.soil.temperature_c, List.filled(tables.tiles.size, false))
  var solver = Solver(ground, site)
  _ = solver.capacities(ground, site, [], max_kwh, 1.0)
  solver.corners[0] is not none
}

test "a square field with a group for each hole doesn't need the general solver" {
  expect finds_a_corner(grid(900, 30, 900))
}
