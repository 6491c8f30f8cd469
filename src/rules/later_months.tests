// Rule 3 in NOTES.md: later months never change an earlier one.
import random
import ../plain { Reading }
import ../planner { Month, plan }
import ../samples { field_with_wells, no_networks }
import ../sharing { Request }
import ../site { Site }
import ../tables { Tables }
import ./studies {
  checked_plan, random_requests, random_row, random_seasons, random_summers, scattered_tiles,
  values_of,
}

test "later requests change nothing earlier, to the last bit" (seed: u64) {
  var rng = random.new(seed)
  site = random_row(edit rng)
  past = random_requests(edit rng, 1 + rng.below(20))
  first = checked_plan(site, past + random_requests(edit rng, 8))
  second = checked_plan(site, past + random_requests(edit rng, 8))
  expect values_of(first[..past.size]) == values_of(second[..past.size])
}

// Also returns which tiles were watched, in the attempt that stood.
fn plan_and_watched(
  site: Site,
  tables: Tables,
  requests: [Request],
) -> (List<Month<List<Reading>>>, List<Bool>) {
  var is_watched = List<Bool>()
  months = plan(site, tables, requests, no_networks(requests), ground => {
    is_watched = List.filled_by(tables.tiles.size, tile => ground.is_watching(tile))
    samples.readings_by_hole(ground)
  })

  (months, is_watched)
}

test "later requests change nothing earlier, even if each future has other tiles watched" (
  seed: u64,
) {
  var rng = random.new(seed)
  site = scattered_tiles(edit rng)
  past = List.filled_by(1 + rng.below(6), _ => Request(rng.below(6000) - 2000))
  tables = Tables(site, past.size + 14)
  plans = [0, 1_500_000, -300_000].map(kwh => {
    plan_and_watched(
      site,
      tables,
      past + List.filled(2, Request(kwh)) + List.filled(12, Request(0)),
    )
  })

  for index, (months, is_watched) in plans {
    for (other_months, other_watched) in plans[..index] {
      expect is_watched != other_watched and is_watched.has(false)
      expect values_of(months[..past.size]) == values_of(other_months[..past.size])
    }
  }
}

test "later network temperatures change nothing earlier, to the last bit" (seed: u64) {
  var rng = random.new(seed)
  site = field_with_wells(edit rng, 1 + rng.below(40), 1 + rng.below(8), 16)
  (requests, networks) = random_seasons(edit rng, site.holes.size, 20)
  now = 1 + rng.below(19)
  past = if rng.below(3) == 0 { no_networks(requests[..now]) } else { networks[..now].list() }
  plans = [networks, no_networks(requests), random_seasons(edit rng, 0, 20).1].map(future => {
    values_of(checked_plan(site, requests, past + future[now..])[..now])
  })

  expect plans[0] == plans[1] and plans[0] == plans[2]
}

test "with a first group, later months change nothing earlier" (seed: u64) {
  var rng = random.new(seed)
  site = scattered_tiles(edit rng)
  (requests, networks) = random_summers(edit rng, site.holes.size, 2 + rng.below(14))
  (first, now) = (rng.below(site.groups.size), 1 + rng.below(requests.size - 1))
  (later, later_networks) = random_summers(edit rng, site.holes.size, requests.size - now)
  changed = checked_plan(site, requests[..now] + later, networks[..now] + later_networks, first)
  expect values_of(changed[..now])
    == values_of(checked_plan(site, requests, networks, first)[..now])
}
