import random
import ./ground { Outcome, offer, watching, wide }
import ./samples { bore, granite, grid, hole }
import ./site { Limits, Site }
import ./tables { Tables }

fn watched_outcomes(tables: Tables, site: Site, loads: [List<Int>]) -> List<Outcome> {
  var ground = watching(tables, site, true)
  loads.map(month => offer(edit ground, month))
}

test "if watching a tile would have refused some loads, it's doubtful" (seed: u64) {
  var rng = random.new(seed), site = Site(granite, bore)
  site.add_hole(hole("store", 0.0, 0.0, wide), "store")
  limits = Limits { min_c: 9.99 - rng.float(), max_c: 10.01 + rng.float() }
  site.add_hole(hole("well", 4.0 + 12.0 * rng.float(), 0.0, limits), "well")
  loads: List<List<Int>> = List.filled_by(1 + rng.below(16), _ => [5000 * (rng.below(5) - 2), 0])
  tables = Tables(site, loads.size + rng.below(30))
  var ground = watching(tables, site, false)
  outcomes =
    loads.filter_map(month => if ground.has_strayed { none } else { offer(edit ground, month) })
  expect outcomes == watched_outcomes(tables, site, loads) or doubtful_tiles(ground) == [0]
}

test "a store that's far from its limits isn't doubtful" {
  site = grid(20, 5, 2)
  tables = Tables(site, 40)
  var ground = watching(tables, site, false)
  for month in 0..40 {
    expect offer(edit ground, List.filled(2, if month % 12 < 5 { 30_000 } else { -10_000 }))
      is :taken(_)
  }

  expect doubtful_tiles(ground).is_empty()
}
