// What the tests of the rules share: a way to plan, and random sites and requests to plan for.
import random
import ../plain { Reading }
import ../planner { Month, plan }
import ../readings { Summary }
import ../samples { bore, granite, hole, no_networks }
import ../sharing { Request, Shares, max_kwh }
import ../site { Celsius, Limits, Site }
import ../tables { Tables }

// Plans an ordinary site, where no month may fall back on halving its capacities.
pub fn checked_plan(
  site: Site,
  requests: [Request],
  networks: [Celsius?] = [],
  first: Size? = none,
) -> List<Month<List<Reading>>> {
  (tables, by_month) = (Tables(site, requests.size), or_no_networks(networks, requests))
  months = plan(site, tables, requests, by_month, samples.readings_by_hole, first)
  expect_within_limits(site, months)
  expect months.all(month => month.halvings == 0)
  months
}

// A test that has no use for a network leaves its temperatures out.
pub fn or_no_networks(networks: [Celsius?], requests: [Request]) -> List<Celsius?> {
  if networks.is_empty() { no_networks(requests) } else { networks.list() }
}

pub fn expect_within_limits(site: Site, months: [Month<List<Reading>>]) {
  for month in months {
    expect month.kept.size == site.holes.size
    for index, reading in month.kept {
      Limits { min_c, max_c } = site.holes[index].limits
      expect min_c <= reading.wall_c <= max_c and min_c <= reading.fluid_c <= max_c
    }
  }
}

pub fn loads_of<T>(months: [Month<T>]) -> List<List<Int>> {
  months.map(month => month.shares.loads)
}

// All that the months hold, apart from what's only there for proofs.
pub fn values_of<T: Copy>(months: [Month<T>]) -> List<(Shares, Size, Summary, T)> {
  months.map(month => (month.shares, month.halvings, month.summary, month.kept))
}

// A row of holes 3 m apart. Some have limits so tight that their neighbors' heat is what counts.
pub fn random_row(edit rng: random.Rng) -> Site {
  var site = Site(granite, bore)
  for index in 0..1 + rng.below(5) {
    (below, above) = if rng.below(3) == 0 { (rng.float(), rng.float()) } else { (10.0, 50.0) }
    limits = Limits { min_c: 9.99 - below, max_c: 10.01 + above }
    site.add_hole(hole("h{index}", 3.0 * F64(index), 0.0, limits), "g{rng.below(4)}")
  }

  site
}

// Twelve tiles in a line, too far apart to feel each other. Each has a group, and a few also have a
// well. Some wells can't stand much heat, and the others can't stand much cold.
pub fn scattered_tiles(edit rng: random.Rng) -> Site {
  var site = Site(granite, bore), tiles = List.filled_by(12, tile => tile)
  rng.shuffle(edit tiles)
  for turn, tile in tiles {
    for index in 0..16 {
      (name, x, y) =
        ("h{tile}-{index}", 300.0 * F64(tile) + 4.0 * F64(index % 4), 4.0 * F64(index / 4))
      if index < 15 or turn >= 4 {
        site.add_hole(hole(name, x, y), "g{tile}")
        continue
      }

      limits = if turn % 2 == 0 {
        Limits { min_c: 0.0, max_c: 10.5 + 0.5 * rng.float() }
      } else {
        Limits { min_c: 9.8 - 0.1 * rng.float(), max_c: 60.0 }
      }

      site.add_hole(hole(name, x + 4.0 + rng.float(), y, limits), "wells")
    }
  }

  site
}

pub fn random_requests(edit rng: random.Rng, count: Int) -> List<Request> {
  List.filled_by(count, _ => {
    size = [0, 3, 500, 20_000, max_kwh][rng.below(5)]
    Request(rng.below(2 * size + 1) - size)
  })
}

// Seasons of storing and drawing. The network is mostly near the ground's temperature, where one
// group's load can decide whether another may work.
pub fn random_seasons(
  edit rng: random.Rng,
  holes: Int,
  count: Int,
) -> (List<Request>, List<Celsius?>) {
  var requests = List<Request>(), networks = List<Celsius?>()
  for month in 0..count {
    kwh = [0, holes * rng.below(3000), max_kwh, max_kwh, max_kwh][rng.below(5)]
    requests.push(Request(if month % 12 < 4 { kwh } else { -kwh }))
    above = if month % 12 < 2 { 60.0 } else { [1.0, 4.0, 16.0][rng.below(3)] }
    networks.push(if rng.below(6) == 0 { none } else { Celsius(10.0 + above * rng.float()) })
  }

  (requests, networks)
}

// Requests to store heat that run from what one group can take to more than the field can.
pub fn random_summers(
  edit rng: random.Rng,
  holes: Int,
  count: Int,
) -> (List<Request>, List<Celsius?>) {
  (seasons, networks) = random_seasons(edit rng, holes, count)
  requests = seasons.map(kwh => {
    if kwh > 0 and rng.below(4) > 0 {
      Request(rng.below(holes * [1000, 8000][rng.below(2)]))
    } else {
      kwh
    }
  })

  (requests, if rng.below(2) == 0 { networks } else { no_networks(requests) })
}
