// Plans are those of the slow planner in plain_planner.tests.
import random
import ../plain_planner
import ../samples { bore, granite, hole, random_field, usual_limits }
import ../sharing { Request }
import ../site { Bore, Celsius, Limits, Site, Soil }
import ./studies {
  checked_plan, or_no_networks, random_requests, random_row, random_seasons, random_summers,
}

pub fn expect_plain_plan(
  site: Site,
  requests: [Request],
  networks: [Celsius?] = [],
  first: Size? = none,
) {
  months = checked_plan(site, requests, networks, first)
  (by_month, preferred) = (or_no_networks(networks, requests), months.map(month => month.shares))
  expected = plain_planner.plan(site, requests, by_month, preferred, first)
  for index, month in months {
    expect month.shares == expected[index].shares
    for hole, reading in month.kept {
      expect reading.fluid_c.is_near(expected[index].fluid_c[hole], 1e-9)
    }
  }
}

test "a row of holes gets the plain planner's plan" (seed: u64) {
  var rng = random.new(seed)
  site = random_row(edit rng)
  expect_plain_plan(site, random_requests(edit rng, 1 + rng.below(30)))
}

test "a field with seasons gets the plain planner's plan" (seed: u64) {
  var rng = random.new(seed)
  site = random_field(edit rng, 1 + rng.below(40), [1.0, 4.0, 30.0][rng.below(3)])
  requests = List.filled_by(1 + rng.below(80), month => {
    kwh = site.holes.size * rng.below(5000)
    Request(if month % 12 < 5 { kwh } else if month % 12 < 11 { -kwh / 2 } else { 0 })
  })

  expect_plain_plan(site, requests + List.filled(rng.below(20), Request(0)))
}

// Eleven tiles, of which only those with a well need to be watched.
test "a large field with a few wells gets the plain planner's plan" {
  var rng = random.new(each(1, 2, 3)), site = Site(granite, bore)
  wells = List.filled_by(3, _ => rng.below(170))
  for index in 0..170 {
    limits = if wells.has(index) {
      Limits { min_c: 0.0, max_c: 10.2 + rng.float() }
    } else {
      usual_limits
    }

    group = if wells.has(index) { "wells" } else { "g{index / 30}" }
    site.add_hole(hole("h{index}", 8.0 * (F64(index) + rng.float() / 4.0), 0.0, limits), group)
  }

  expect_plain_plan(site, List.filled(6, Request(700_000)) + List.filled(8, Request(0)))
}

test "holes so wide that heat takes years to reach their walls get the plain planner's plan" {
  soil = Soil { ..granite, conductivity_w_mk: 0.01, heat_capacity_mj_m3k: each(1.0, 100.0) }
  var site = Site(soil, Bore { ..bore, radius_m: 5.0, resistance_mk_w: 0.0 })
  site.add_hole(hole("a", 0.0, 0.0), "a")
  site.add_hole(hole("b", 12.0, 0.0), "b")
  expect_plain_plan(site, List.filled(20, Request(1_000_000_000)))
}

fn plan_seasons_plainly(seed: u64) {
  var rng = random.new(seed)
  site = random_field(edit rng, 1 + rng.below(20), [1.0, 2.0, 4.0][rng.below(3)])
  (requests, networks) = random_seasons(edit rng, site.holes.size, 1 + rng.below(26))
  expect_plain_plan(site, requests, networks)
}

test "with a network, a field gets one of the plain planner's plans" (seed: u64) {
  plan_seasons_plainly(seed)
}

test "with a network, a full hole that barely feels the group it limits gets a plain plan" {
  plan_seasons_plainly(4_128_768)
}

fn store_first_plainly(seed: u64) {
  var rng = random.new(seed)
  site = random_field(edit rng, 1 + rng.below(20), [1.0, 4.0, 10.0, 30.0][rng.below(4)])
  (requests, networks) = random_summers(edit rng, site.holes.size, 1 + rng.below(16))
  expect_plain_plan(site, requests, networks, rng.below(site.groups.size))
}

test "with a first group, a field gets the plain planner's plan" (seed: u64) {
  store_first_plainly(seed)
}
