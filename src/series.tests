import random
import ./samples { random_field }
import ./tiling { Tiling }

test "weighted moments are the sum of the function over the sources" (seed: u64) {
  var rng = random.new(seed)
  tiling = Tiling(random_field(edit rng, 1 + rng.below(60), [1.0, 4.0, 30.0][rng.below(3)]))
  scale = Scale { nearest_m2: 0.01, reach_m2: 7000.0, bend_m2: 768.0 }
  falloff = 1.0 / (12.0 + 180.0 * rng.float())
  weights = moment_weights(scale.coefficients(falloff), 48)
  var moments = Moments(scale, 48)
  tile = tiling.tiles[rng.below(tiling.tiles.size)]
  for sources in tiling.sources {
    gaps = tile.squared_gaps(sources)
    moments.sum(tile, sources, gaps)
    for lane in 0..lanes {
      var expected = 0.0, total = 0.0
      for index, x in sources.x_m {
        squared = (tile.x_m[lane] - x).powi(2) + (tile.y_m[lane] - sources.y_m[index]).powi(2)
        expected += (-falloff * max(squared - 0.01, 0.0)).exp()
      }

      for index, weight in weights { total += weight * moments.sums[index][lane] }
      expect total.is_near(expected, 1e-12)
    }
  }
}
