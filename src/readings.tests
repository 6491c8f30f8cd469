import ./samples { grid }
import ./tiling { Tiling }

test "a tally leaves out the lanes that only repeat the last hole" {
  tile = Tiling(grid(2, 2, 1)).tiles[0]
  var wall_c = [20.0; lanes], fluid_c = [25.0; lanes], tally = Tally()
  (wall_c[0], fluid_c[0]) = (10.0, 5.0)
  tally.add(Readings.checked(tile, wall_c, fluid_c), 2)
  expect tally.summary()
    == Summary { count: 2, wall_total_c: 30.0, min_fluid_c: 5.0, max_fluid_c: 25.0 }
}
