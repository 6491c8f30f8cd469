import random
import ./samples { grid, random_field }

test "each hole has a lane of its own, with its position, its limits and its group" (seed: u64) {
  var rng = random.new(seed)
  site = random_field(edit rng, 1 + rng.below(100), 4.0)
  tiling = Tiling(site)
  expect tiling.tiles.sum(tile => tile.holes.size) == site.holes.size
  for index, hole in site.holes {
    (tile, lane) = (tiling.tiles[tiling.places[index].tile], tiling.places[index].lane)
    expect tile.holes[lane] == index and tile.numbers[lane] == F64(index)
    expect (tile.x_m[lane], tile.y_m[lane]) == (hole.x_m, hole.y_m)
    expect (tile.min_c[lane], tile.max_c[lane]) == (hole.limits.min_c, hole.limits.max_c)
    expect site.groups[tile.groups[lane]].members.has(index)
  }
}

test "every distance is between its gap and the span" (seed: u64) {
  var rng = random.new(seed)
  tiling = Tiling(random_field(edit rng, 1 + rng.below(60), 4.0))
  for tile in tiling.tiles {
    for sources in tiling.sources {
      gaps = tile.squared_gaps(sources)
      for index, x in sources.x_m {
        for lane in 0..lanes {
          squared = (tile.x_m[lane] - x).powi(2) + (tile.y_m[lane] - sources.y_m[index]).powi(2)
          expect gaps[index] <= squared <= tiling.span_m2 * (1.0 + 1e-12)
        }
      }
    }
  }
}

test "a square field is cut into square tiles" {
  for tile in Tiling(grid(256, 16, 1)).tiles {
    for row in [tile.x_m, tile.y_m] { expect (row.max() else 0.0) - (row.min() else 0.0) == 12.0 }
  }
}
