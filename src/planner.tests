// The tests that need the planner's inner steps. Those of whole plans are in rules/.
import random
import ./samples { field_with_wells, no_networks }
import ./rules/studies { random_seasons, random_summers, scattered_tiles, values_of }

// This is why rule 3 in NOTES.md holds. With every tile watched, no month's plan depends on a later
// request.
fn expect_as_if_all_were_watched(
  edit rng: random.Rng,
  site: Site,
  requests: [Request],
  networks: [Celsius?],
  first: Size? = none,
) {
  tables = Tables(site, requests.size)
  all = List.filled(tables.tiles.size, true)
  (expected, _) = attempt(site, tables, requests, networks, all, samples.readings_by_hole, first)
  expect values_of(plan(site, tables, requests, networks, samples.readings_by_hole, first))
    == values_of(expected)

  // Whichever tiles are watched, an attempt that differs from that plan has a doubtful one.
  is_watched = all.map(_ => rng.below(4) > 0)
  (months, doubtful) =
    attempt(site, tables, requests, networks, is_watched, samples.readings_by_hole, first)
  expect values_of(months) == values_of(expected) or not doubtful.is_empty()
  expect doubtful.all(tile => not is_watched[tile])
}

test "a plan is the one that watching every tile gives, to the last bit" (seed: u64) {
  var rng = random.new(seed)
  site = if rng.below(2) == 0 {
    scattered_tiles(edit rng)
  } else {
    field_with_wells(edit rng, 150 + rng.below(100), 1 + rng.below(12), 80)
  }

  size = site.holes.size * [30, 300, 3000][rng.below(3)]
  requests = List.filled_by(1 + rng.below(20), _ => Request(size * (rng.below(6) - 2)))
  study = requests + List.filled(rng.below(20), Request(0))
  expect_as_if_all_were_watched(edit rng, site, study, no_networks(study))
}

test "with a network, a plan is the one that watching every tile gives" (seed: u64) {
  var rng = random.new(seed)
  site = scattered_tiles(edit rng)
  (requests, networks) = random_seasons(edit rng, site.holes.size, 1 + rng.below(16))
  expect_as_if_all_were_watched(edit rng, site, requests, networks)
}

test "with a first group, a plan is the one that watching every tile gives" (seed: u64) {
  var rng = random.new(seed)
  site = scattered_tiles(edit rng)
  (requests, networks) = random_summers(edit rng, site.holes.size, 2 + rng.below(14))
  first = rng.below(site.groups.size)
  expect_as_if_all_were_watched(edit rng, site, requests, networks, first)
}

// Returns each month's shares, and those that it would have from the same ground with no first
// group.
pub fn with_and_without(
  site: Site,
  requests: [Request],
  networks: [Celsius?],
  first: Size,
) -> List<(Shares, Shares)> {
  tables = Tables(site, requests.size)
  var ground = Ground(tables, site.soil.temperature_c, List.filled(tables.tiles.size, true))
  var solver = Solver(ground, site), pairs = List<(Shares, Shares)>()
  for now, request in requests {
    var same_ground = copy ground, same_solver = copy solver
    usual =
      plan_month(edit same_ground, edit same_solver, site, request, networks[now], none, _ => 0)
    month = plan_month(edit ground, edit solver, site, request, networks[now], first, _ => 0)
    pairs.push((month.shares, usual.shares))
  }

  pairs
}
