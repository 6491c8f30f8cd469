// Rule 5 in NOTES.md: demand is only unmet when the field can't safely take it.
import random
import ../ceiling
import ../ground { Ground }
import ../plain
import ../planner { Month, plan }
import ../samples { Quirks, Rows, bore, field_with_wells, granite, hole, no_networks, usual_limits }
import ../sharing { Request, max_kwh }
import ../site { Bore, Limits, Site, Soil }
import ../tables { Tables }
import ./studies { checked_plan, expect_within_limits, loads_of, random_requests, random_row }
import ./summation { room_ahead, worst_excess }

// Months with a network temperature have a rule of their own, in network.tests.
pub fn expect_no_better_split<T>(site: Site, months: [Month<T>]) {
  (rates, loads) = (plain.warming(site, months.size), loads_of(months))
  for now, month in months {
    if month.shares.unmet == 0 or month.network_c is not none { continue }
    most = ceiling.most_kwh(room_ahead(site, rates, loads[..now], month.shares.request > 0))
    expect most <= F64(loads[now].sum().abs() + site.groups.size)
  }
}

test "when demand is unmet, no group could have taken more" (seed: u64) {
  var rng = random.new(seed)
  site = random_row(edit rng)
  requests = random_requests(edit rng, 3) + List.filled(5, Request(0))
  months = checked_plan(site, requests)
  for now, month in months {
    if month.shares.unmet == 0 { continue }
    for group in 0..site.groups.size {
      var more = loads_of(months[..=now]) + List.filled(7 - now, List.filled(site.groups.size, 0))

      // A kilowatt-hour on each group makes up for rounding down, and the second goes over.
      for edit load in more[now] { load += requests[now].sign() }
      more[now][group] += requests[now].sign()
      expect worst_excess(site, more) > -2e-5
    }
  }
}

fn overload_a_field(seed: u64) {
  var rng = random.new(seed)
  site = field_with_wells(edit rng, 1 + rng.below(36), 1 + rng.below(8), 8)
  requests = random_requests(edit rng, 1 + rng.below(8))
    .map(kwh => if kwh.abs() > 500 { Request(kwh.sign() * max_kwh) } else { kwh })

  expect_no_better_split(site, checked_plan(site, requests + List.filled(rng.below(8), Request(0))))
}

test "when demand is unmet, no other split could have taken more" (seed: u64) {
  overload_a_field(seed)
}

// Here a near tie once spoiled a corner's prices, and a month took 18% less than it could have.
test "after a near tie, no other split could have taken more" {
  overload_a_field(9_434_212_632_843_277_827)
}

// There are more groups than a row has lanes, and the second year starts from the first's answers.
test "in a field of many tiles and groups, no other split could have taken more in any year" {
  var rng = random.new(each(1, 2))
  site = field_with_wells(edit rng, 70, 20, each(10, 1000))
  requests = List.filled_by(18, month => Request(if month % 12 < 5 { max_kwh } else { -max_kwh }))
  expect_no_better_split(site, checked_plan(site, requests + List.filled(6, Request(0))))
}

// Asks a row of touchy holes for far more than it can take, for years. A group that's too far away
// for them to feel could meet every request alone, so nothing should be unmet.
fn unmet_with_a_distant_group(seed: u64) -> Int {
  var rng = random.new(seed), site = Site(granite, bore)
  for index in 0..12 {
    limits = if index % 2 == 0 { Limits { min_c: 9.99, max_c: 10.01 } } else { usual_limits }
    site.add_hole(
      hole("h{index}", 20.0 * (F64(index) + rng.float() / 2.0), 0.0, limits),
      "g{index}",
    )
  }

  site.add_hole(hole("far", 1e6, 0.0, Limits { min_c: -200.0, max_c: 200.0 }), "far")
  requests = List.filled(180, Request(15_000))
  checked_plan(site, requests).sum(month => month.shares.unmet.abs())
}

test "holes that stay at their limits never hold back a distant group" (seed: u64) {
  expect unmet_with_a_distant_group(seed) == 0
}

// Here forecasts once crept to within rounding of a limit, and then every group was cut back.
expect unmet_with_a_distant_group(13_092_492_465_404_161_890) == 0

// Piles in exact rows, whose groups are runs of them.
fn piles(
  drilled: Bore,
  limits: Limits,
  count: Int,
  columns: Int,
  spacing: F64,
  groups: Int,
) -> Site {
  soil = Soil { ..granite, temperature_c: 9.0 }
  Rows { holes: count, columns, groups, spacing, is_banded: true, soil, drilled }.site(
    () => Quirks { limits }
  )
}

test "piles that mirror each other get all the heat that they can take" {
  drilled = Bore { ..bore, length_m: 3000.0, radius_m: 1.2, resistance_mk_w: 0.01 }
  site = piles(drilled, Limits { min_c: 6.0, max_c: 300.0 }, 24, 8, 4.0, 15)
  expect_no_better_split(site, checked_plan(site, [Request(max_kwh)] + List.filled(23, Request(0))))
}

test "piles that mirror each other get a plan, year after year" {
  drilled = Bore { ..bore, length_m: 300.0, radius_m: 1.2, resistance_mk_w: 0.0 }
  site = piles(drilled, Limits { min_c: 6.0, max_c: 70.0 }, 72, 9, 2.5, 72)
  year = [0, 1, 0, 1, -1, 1, 0, -1, 1, 0, -1, 1].map(sign => Request(sign * max_kwh))
  expect checked_plan(site, year + year + List.filled(12, Request(0))).size == 36
}

// Here the largest request breaks both limits: one by its heat, and the other by rounding. The
// capacities were once halved for the rounding's sake, which left most of the hole's room unused.
test "a hole whose heat takes years to reach its wall is still filled" {
  var site = Site(samples.insulator, samples.wide_bore)
  site.add_hole(hole("a", 0.0, 0.0), "a")
  request = Request(each(max_kwh, -max_kwh))
  expect_no_better_split(site, checked_plan(site, [request] + List.filled(239, Request(0))))
}

// Too little heat reaches this hole's wall within the study to limit its capacity. But the
// tables' rounding, times the largest request, comes to more cooling than it has room for.
test "when rounding defeats the margin, capacities are halved until they fit" {
  var site = Site(samples.insulator, samples.wide_bore)
  site.add_hole(hole("a", 0.0, 0.0, Limits { min_c: 9.99, max_c: 1000.0 }), "a")
  requests = [Request(max_kwh)] + List.filled(17, Request(0))
  tables = Tables(site, requests.size)
  months = plan(site, tables, requests, no_networks(requests), samples.readings_by_hole)
  expect_within_limits(site, months)

  Month { shares, halvings, .. } = months[0]
  expect halvings > 0 and shares.loads == [max_kwh >> halvings] and months[0].may_fall_short()

  // They weren't halved once too often, and the next month starts afresh.
  var ground = Ground(tables, site.soil.temperature_c, [true])
  expect ground.try_loads([max_kwh >> (halvings - 1)]) is :refused(_)
  expect months[1..].all(month => month.halvings == 0)
}
