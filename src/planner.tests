import math
import random
import ./ceiling
import ./packing { Constraint }
import ./plain
import ./plain_planner
import ./samples {
  Quirks, Rows, bore, field_with_wells, granite, grid, hole, no_networks, random_field,
  usual_limits,
}
import ./sharing { max_kwh }
import ./site { Bore, Limits, Soil, min_leeway }

fn allows(limits: Limits, celsius: F64) -> Bool { limits.min_c <= celsius <= limits.max_c }

// It also checks that every temperature in the plan is within its own hole's limits.
fn plan_any_site(
  site: Site,
  requests: [Request],
  networks: [Celsius?],
  first: Size? = none,
) -> List<Month<List<plain.Reading>>> {
  months =
    plan(site, Tables(site, requests.size), requests, networks, samples.readings_by_hole, first)
  for month in months {
    expect month.kept.size == site.holes.size
    for index, hole in site.holes {
      expect allows(hole.limits, month.kept[index].wall_c)
        and allows(hole.limits, month.kept[index].fluid_c)
    }
  }

  months
}

// On an ordinary site, no month may fall back on halving its capacities.
fn plan_for_network(
  site: Site,
  requests: [Request],
  networks: [Celsius?],
  first: Size? = none,
) -> List<Month<List<plain.Reading>>> {
  months = plan_any_site(site, requests, networks, first)
  expect months.all(month => month.halvings == 0)
  months
}

fn plan_holes(site: Site, requests: [Request]) -> List<Month<List<plain.Reading>>> {
  plan_for_network(site, requests, no_networks(requests))
}

fn loads_of<T>(months: [Month<T>]) -> List<List<Int>> { months.map(month => month.shares.loads) }

// All that the months hold, apart from what's only there for proofs.
fn values_of<T: Copy>(months: [Month<T>]) -> List<(Shares, Size, Summary, T)> {
  months.map(month => (month.shares, month.halvings, month.summary, month.kept))
}

// The most that plain summation has any temperature outside its limits. It's negative if none is.
fn worst_excess(site: Site, loads: [List<Int>]) -> F64 {
  var worst = -F64.infinity()
  for readings in plain.temperatures(site, loads) {
    for index, reading in readings {
      limits = site.holes[index].limits
      worst = max(worst, max(reading.wall_c, reading.fluid_c) - limits.max_c)
      worst = max(worst, limits.min_c - min(reading.wall_c, reading.fluid_c))
    }
  }

  worst
}

// A row of holes 3 m apart. Some have limits so tight that their neighbors' heat is what counts.
fn random_site(edit rng: random.Rng) -> Site {
  var site = Site(granite, bore)
  for index in 0..1 + rng.below(5) {
    (below, above) = if rng.below(3) == 0 { (rng.float(), rng.float()) } else { (10.0, 50.0) }
    limits = Limits { min_c: 9.99 - below, max_c: 10.01 + above }
    site.add_hole(hole("h{index}", 3.0 * F64(index), 0.0, limits), "g{rng.below(4)}")
  }

  site
}

fn random_requests(edit rng: random.Rng, count: Int) -> List<Request> {
  List.filled_by(count, _ => {
    size = [0, 3, 500, 20_000, max_kwh][rng.below(5)]
    Request(rng.below(2 * size + 1) - size)
  })
}

test "by plain summation, no hole leaves its limits, even once the loads stop" (seed: u64) {
  var rng = random.new(seed)
  site = random_site(edit rng)
  requests = random_requests(edit rng, 10) + List.filled(10, Request(0))
  expect worst_excess(site, loads_of(plan_holes(site, requests))) <= 0.0
}

fn expect_plain_plan(site: Site, requests: [Request]) {
  expect_plain_plan_for_network(site, requests, no_networks(requests))
}

fn expect_plain_plan_for_network(
  site: Site,
  requests: [Request],
  networks: [Celsius?],
  first: Size? = none,
) {
  months = plan_for_network(site, requests, networks, first)
  expected = plain_planner.plan(site, requests, networks, months.map(month => month.shares), first)
  for index, month in months {
    expect month.shares == expected[index].shares
    for hole, reading in month.kept {
      expect reading.fluid_c.is_near(expected[index].fluid_c[hole], 1e-9)
    }
  }
}

test "a row of holes gets the plain planner's plan" (seed: u64) {
  var rng = random.new(seed)
  site = random_site(edit rng)
  expect_plain_plan(site, random_requests(edit rng, 1 + rng.below(30)))
}

test "a field with seasons gets the plain planner's plan" (seed: u64) {
  var rng = random.new(seed)
  site = random_field(edit rng, 1 + rng.below(40), [1.0, 4.0, 30.0][rng.below(3)])
  requests = List.filled_by(1 + rng.below(80), month => {
    kwh = site.holes.size * rng.below(5000)
    Request(if month % 12 < 5 { kwh } else if month % 12 < 11 { -kwh / 2 } else { 0 })
  })

  expect_plain_plan(site, requests + List.filled(rng.below(20), Request(0)))
}

// Eleven tiles, of which only those with a well need to be watched.
test "a large field with a few wells gets the plain planner's plan" {
  var rng = random.new(each(1, 2, 3)), site = Site(granite, bore)
  wells = List.filled_by(3, _ => rng.below(170))
  for index in 0..170 {
    limits = if wells.has(index) {
      Limits { min_c: 0.0, max_c: 10.2 + rng.float() }
    } else {
      usual_limits
    }

    group = if wells.has(index) { "wells" } else { "g{index / 30}" }
    site.add_hole(hole("h{index}", 8.0 * (F64(index) + rng.float() / 4.0), 0.0, limits), group)
  }

  expect_plain_plan(site, List.filled(6, Request(700_000)) + List.filled(8, Request(0)))
}

test "holes so wide that heat takes years to reach their walls get the plain planner's plan" {
  soil = Soil { ..granite, conductivity_w_mk: 0.01, heat_capacity_mj_m3k: each(1.0, 100.0) }
  var site = Site(soil, Bore { ..bore, radius_m: 5.0, resistance_mk_w: 0.0 })
  site.add_hole(hole("a", 0.0, 0.0), "a")
  site.add_hole(hole("b", 12.0, 0.0), "b")
  expect_plain_plan(site, List.filled(20, Request(1_000_000_000)))
}

test "later requests change nothing earlier, to the last bit" (seed: u64) {
  var rng = random.new(seed)
  site = random_site(edit rng)
  past = random_requests(edit rng, 1 + rng.below(20))
  first = plan_holes(site, past + random_requests(edit rng, 8))
  second = plan_holes(site, past + random_requests(edit rng, 8))
  expect values_of(first[..past.size]) == values_of(second[..past.size])
}

// Twelve tiles in a line, too far apart to feel each other. Each has a group, and a few also have a
// well. Some wells can't stand much heat, and the others can't stand much cold.
fn scattered_tiles(edit rng: random.Rng) -> Site {
  var site = Site(granite, bore), tiles = List.filled_by(12, tile => tile)
  rng.shuffle(edit tiles)
  for turn, tile in tiles {
    for index in 0..16 {
      (name, x, y) =
        ("h{tile}-{index}", 300.0 * F64(tile) + 4.0 * F64(index % 4), 4.0 * F64(index / 4))
      if index < 15 or turn >= 4 {
        site.add_hole(hole(name, x, y), "g{tile}")
        continue
      }

      limits = if turn % 2 == 0 {
        Limits { min_c: 0.0, max_c: 10.5 + 0.5 * rng.float() }
      } else {
        Limits { min_c: 9.8 - 0.1 * rng.float(), max_c: 60.0 }
      }

      site.add_hole(hole(name, x + 4.0 + rng.float(), y, limits), "wells")
    }
  }

  site
}

// Also returns which tiles were watched, in the attempt that stood.
fn plan_and_watched(
  site: Site,
  tables: Tables,
  requests: [Request],
) -> (List<Month<List<plain.Reading>>>, List<Bool>) {
  var is_watched = List<Bool>()
  months = plan(site, tables, requests, no_networks(requests), ground => {
    is_watched = List.filled_by(tables.tiles.size, tile => ground.is_watching(tile))
    samples.readings_by_hole(ground)
  })

  (months, is_watched)
}

test "nor do they when each future has other tiles watched" (seed: u64) {
  var rng = random.new(seed)
  site = scattered_tiles(edit rng)
  past = List.filled_by(1 + rng.below(6), _ => Request(rng.below(6000) - 2000))
  tables = Tables(site, past.size + 14)
  plans = [0, 1_500_000, -300_000].map(kwh => {
    plan_and_watched(
      site,
      tables,
      past + List.filled(2, Request(kwh)) + List.filled(12, Request(0)),
    )
  })

  for index, (months, is_watched) in plans {
    for (other_months, other_watched) in plans[..index] {
      expect is_watched != other_watched and is_watched.has(false)
      expect values_of(months[..past.size]) == values_of(other_months[..past.size])
    }
  }
}

// This is why rule 3 holds. With every tile watched, no month's plan depends on a later request.
fn expect_as_if_all_were_watched(
  edit rng: random.Rng,
  site: Site,
  requests: [Request],
  networks: [Celsius?],
  first: Size? = none,
) {
  tables = Tables(site, requests.size)
  all = List.filled(tables.tiles.size, true)
  (expected, _) = attempt(site, tables, requests, networks, all, samples.readings_by_hole, first)
  expect values_of(plan(site, tables, requests, networks, samples.readings_by_hole, first))
    == values_of(expected)

  // Whichever tiles are watched, an attempt that differs from that plan has a doubtful one.
  is_watched = all.map(_ => rng.below(4) > 0)
  (months, doubtful) =
    attempt(site, tables, requests, networks, is_watched, samples.readings_by_hole, first)
  expect values_of(months) == values_of(expected) or not doubtful.is_empty()
  expect doubtful.all(tile => not is_watched[tile])
}

test "a plan is the one that watching every tile gives, to the last bit" (seed: u64) {
  var rng = random.new(seed)
  site = if rng.below(2) == 0 {
    scattered_tiles(edit rng)
  } else {
    field_with_wells(edit rng, 150 + rng.below(100), 1 + rng.below(12), 80)
  }

  size = site.holes.size * [30, 300, 3000][rng.below(3)]
  requests = List.filled_by(1 + rng.below(20), _ => Request(size * (rng.below(6) - 2)))
  study = requests + List.filled(rng.below(20), Request(0))
  expect_as_if_all_were_watched(edit rng, site, study, no_networks(study))
}

test "when demand is unmet, no group could have taken more" (seed: u64) {
  var rng = random.new(seed)
  site = random_site(edit rng)
  requests = random_requests(edit rng, 3) + List.filled(5, Request(0))
  months = plan_holes(site, requests)
  for now, month in months {
    if month.shares.unmet == 0 { continue }
    for group in 0..site.groups.size {
      var more = loads_of(months[..=now]) + List.filled(7 - now, List.filled(site.groups.size, 0))

      // A kilowatt-hour on each group makes up for rounding down, and the second goes over.
      for edit load in more[now] { load += requests[now].sign() }
      more[now][group] += requests[now].sign()
      expect worst_excess(site, more) > -2e-5
    }
  }
}

// What plain summation leaves each hole in each month to come, before this month's loads. It's less
// the margin that NOTES.md gives, and the tolerance. The margin narrows each month, so there's
// always a little room.
fn room_ahead(
  site: Site,
  rates: [List<List<F64>>],
  earlier: [List<Int>],
  is_storing: Bool,
) -> List<Constraint> {
  margin = 1e-5 + 1e-7 * F64(rates.size - earlier.size) + 1e-6
  var constraints = List<Constraint>()
  for month in earlier.size..rates.size {
    for index, hole in site.holes {
      var celsius: F64 = site.soil.temperature_c
      for then, loads in earlier {
        celsius += math.dot(rates[month - then][index], loads.map(load => F64(load)))
      }

      gap = if is_storing { hole.limits.max_c - celsius } else { celsius - hole.limits.min_c }
      constraints.push(Constraint {
        rates: rates[month - earlier.size][index],
        room: max(gap - margin, 1e-8),
      })
    }
  }

  constraints
}

// Months with a network temperature have a rule of their own, in `expect_network_rules`.
fn expect_no_better_split<T>(site: Site, months: [Month<T>]) {
  (rates, loads) = (plain.warming(site, months.size), loads_of(months))
  for now, month in months {
    if month.shares.unmet == 0 or month.network_c is not none { continue }
    most = ceiling.most_kwh(room_ahead(site, rates, loads[..now], month.shares.request > 0))
    expect most <= F64(loads[now].sum().abs() + site.groups.size)
  }
}

fn overload_a_field(seed: u64) {
  var rng = random.new(seed)
  site = field_with_wells(edit rng, 1 + rng.below(36), 1 + rng.below(8), 8)
  requests = random_requests(edit rng, 1 + rng.below(8))
    .map(kwh => if kwh.abs() > 500 { Request(kwh.sign() * max_kwh) } else { kwh })

  expect_no_better_split(site, plan_holes(site, requests + List.filled(rng.below(8), Request(0))))
}

test "when demand is unmet, no other split could have taken more" (seed: u64) {
  overload_a_field(seed)
}

// Here a near tie once spoiled a corner's prices, and a month took 18% less than it could have.
test "nor could one after a near tie" { overload_a_field(9_434_212_632_843_277_827) }

// There are more groups than a row has lanes, and the second year starts from the first's answers.
test "nor could one in a field of many tiles and groups, year after year" {
  var rng = random.new(each(1, 2))
  site = field_with_wells(edit rng, 70, 20, each(10, 1000))
  requests = List.filled_by(18, month => Request(if month % 12 < 5 { max_kwh } else { -max_kwh }))
  expect_no_better_split(site, plan_holes(site, requests + List.filled(6, Request(0))))
}

test "a hole alone takes what brings it to its limit" {
  site = grid(1, 1, 1)

  // A kilowatt-hour adds 0.003264994 degrees at the wall, and 0.001368925 more in the fluid. So
  // 50 degrees less the margin is just under 10,790 kWh.
  expect loads_of(plan_holes(site, [1_000_000])) == [[10_789]]
  expect loads_of(plan_holes(site, [-1_000_000])) == [[-2157]]
  expect loads_of(plan_holes(site, [10_789])) == [[10_789]]
}

test "a modest request is met, and the group with more room takes more" {
  var site = Site(granite, bore)
  site.add_hole(hole("a", 0.0, 0.0, Limits { min_c: -5.0, max_c: 20.0 }), "a")
  site.add_hole(hole("b", 900.0, 0.0, Limits { min_c: 5.0, max_c: 40.0 }), "b")
  for (request, expected) in [(4000, [1000, 3000]), (-2000, [-1500, -500])] {
    shares = plan_holes(site, [Request(request)])[0].shares
    expect shares.unmet == 0
    expect (shares.loads[0] - expected[0]).abs() <= 1
  }
}

test "heat goes to a far group when a near one's would later overheat a well" {
  var site = Site(granite, bore)
  site.add_hole(hole("near", 10.0, 0.0), "near")
  site.add_hole(hole("far", 900.0, 0.0), "far")
  site.add_hole(hole("well", 0.0, 0.0, Limits { min_c: 0.0, max_c: 10.02 }), "well")
  months = plan_holes(site, [Request(11_000)] + List.filled(23, Request(0)))
  expect months[0].shares.unmet == 0 and months[0].shares.loads[1] > 9500
  expect -0.01 < worst_excess(site, loads_of(months)) <= 0.0
}

test "a symmetric field with a group for each hole is filled to its limits" {
  site = grid(25, 5, 25)
  months = plan_holes(
    site,
    List.filled_by(12, month => Request(if month < 6 { max_kwh } else { -max_kwh })),
  )
  expect worst_excess(site, loads_of(months)) <= 0.0
  expect months[5].kept.all(reading => reading.fluid_c > 59.99)
  expect months[11].kept.all(reading => reading.fluid_c < 0.01)
}

// Asks a row of touchy holes for far more than it can take, for years. A group that's too far away
// for them to feel could meet every request alone, so nothing should be unmet.
fn unmet_with_a_distant_group(seed: u64) -> Int {
  var rng = random.new(seed), site = Site(granite, bore)
  for index in 0..12 {
    limits = if index % 2 == 0 { Limits { min_c: 9.99, max_c: 10.01 } } else { usual_limits }
    site.add_hole(
      hole("h{index}", 20.0 * (F64(index) + rng.float() / 2.0), 0.0, limits),
      "g{index}",
    )
  }

  site.add_hole(hole("far", 1e6, 0.0, Limits { min_c: -200.0, max_c: 200.0 }), "far")
  requests = List.filled(180, Request(15_000))
  plan_holes(site, requests).sum(month => month.shares.unmet.abs())
}

test "holes that stay at their limits never hold back a distant group" (seed: u64) {
  expect unmet_with_a_distant_group(seed) == 0
}

// Here forecasts once crept to within rounding of a limit, and then every group was cut back.
expect unmet_with_a_distant_group(13_092_492_465_404_161_890) == 0

test "limits can be as near to the soil's temperature as is allowed, in the longest study" {
  site = grid(1, 1, 1, Limits { min_c: 10.0 - min_leeway, max_c: 60.0 })
  expect plan_holes(site, [Request(5000)] + List.filled(23_999, Request(0)))[0].shares.unmet == 0
}

// Too little heat reaches this hole's wall within the study to limit its capacity. But the
// tables' rounding, times the largest request, comes to more cooling than it has room for.
test "when rounding defeats the margin, capacities are halved until they fit" {
  var site = Site(samples.insulator, samples.wide_bore)
  site.add_hole(hole("a", 0.0, 0.0, Limits { min_c: 9.99, max_c: 1000.0 }), "a")
  requests = [Request(max_kwh)] + List.filled(17, Request(0))
  months = plan_any_site(site, requests, no_networks(requests))
  Month { shares, halvings, .. } = months[0]
  expect halvings > 0 and shares.loads == [max_kwh >> halvings] and months[0].may_fall_short()

  // They weren't halved once too often, and the next month starts afresh.
  tables = Tables(site, months.size)
  var ground = Ground(tables, site.soil.temperature_c, [true])
  expect ground.try_loads([max_kwh >> (halvings - 1)]) is :refused(_)
  expect months[1..].all(month => month.halvings == 0)
}

// Here the largest request breaks both limits: one by its heat, and the other by rounding. The
// capacities were once halved for the rounding's sake, which left most of the hole's room unused.
test "a hole whose heat takes years to reach its wall is still filled" {
  var site = Site(samples.insulator, samples.wide_bore)
  site.add_hole(hole("a", 0.0, 0.0), "a")
  request = Request(each(max_kwh, -max_kwh))
  expect_no_better_split(site, plan_holes(site, [request] + List.filled(239, Request(0))))
}

// Piles in exact rows, whose groups are runs of them.
fn piles(
  drilled: Bore,
  limits: Limits,
  count: Int,
  columns: Int,
  spacing: F64,
  groups: Int,
) -> Site {
  soil = Soil { ..granite, temperature_c: 9.0 }
  Rows { holes: count, columns, groups, spacing, is_banded: true, soil, drilled }.site(
    () => Quirks { limits }
  )
}

test "piles that mirror each other get all the heat that they can take" {
  drilled = Bore { ..bore, length_m: 3000.0, radius_m: 1.2, resistance_mk_w: 0.01 }
  site = piles(drilled, Limits { min_c: 6.0, max_c: 300.0 }, 24, 8, 4.0, 15)
  expect_no_better_split(site, plan_holes(site, [Request(max_kwh)] + List.filled(23, Request(0))))
}

test "piles that mirror each other get a plan, year after year" {
  drilled = Bore { ..bore, length_m: 300.0, radius_m: 1.2, resistance_mk_w: 0.0 }
  site = piles(drilled, Limits { min_c: 6.0, max_c: 70.0 }, 72, 9, 2.5, 72)
  year = [0, 1, 0, 1, -1, 1, 0, -1, 1, 0, -1, 1].map(sign => Request(sign * max_kwh))
  expect plan_holes(site, year + year + List.filled(12, Request(0))).size == 36
}

// Seasons of storing and drawing. The network is mostly near the ground's temperature, where one
// group's load can decide whether another may work.
fn random_seasons(edit rng: random.Rng, holes: Int, count: Int) -> (List<Request>, List<Celsius?>) {
  var requests = List<Request>(), networks = List<Celsius?>()
  for month in 0..count {
    kwh = [0, holes * rng.below(3000), max_kwh, max_kwh, max_kwh][rng.below(5)]
    requests.push(Request(if month % 12 < 4 { kwh } else { -kwh }))
    above = if month % 12 < 2 { 60.0 } else { [1.0, 4.0, 16.0][rng.below(3)] }
    networks.push(if rng.below(6) == 0 { none } else { Celsius(10.0 + above * rng.float()) })
  }

  (requests, networks)
}

fn plan_seasons_plainly(seed: u64) {
  var rng = random.new(seed)
  site = random_field(edit rng, 1 + rng.below(20), [1.0, 2.0, 4.0][rng.below(3)])
  (requests, networks) = random_seasons(edit rng, site.holes.size, 1 + rng.below(26))
  expect_plain_plan_for_network(site, requests, networks)
}

test "with a network, a field gets one of the plain planner's plans" (seed: u64) {
  plan_seasons_plainly(seed)
}

test "so does one where a full hole barely feels the group that it limits" {
  plan_seasons_plainly(4_128_768)
}

// What the network asks of each group, from the holes' rates and temperatures by plain summation.
// It's less the margin and the tolerance.
fn plain_conditions(
  site: Site,
  rates: [List<List<F64>>],
  earlier: [List<Int>],
  network_c: F64,
  sign: F64,
) -> List<Constraint> {
  margin = 1e-5 + 1e-7 * F64(rates.size - earlier.size) + 1e-6
  site.groups.map(group => {
    var total_c = 0.0, own = List.filled(site.groups.size, 0.0)
    for hole in group.members {
      for source, edit rate in own { rate += rates[0][hole][source] / F64(group.members.size) }
      for then, loads in earlier {
        total_c += math.dot(rates[earlier.size - then][hole], loads.map(load => F64(load)))
      }
    }

    at_rest = site.soil.temperature_c + total_c / F64(group.members.size)
    Constraint { rates: own, room: sign * (network_c - at_rest) - margin }
  })
}

// By plain summation, it checks the limits, the network's condition, and that demand is only unmet
// if the working groups couldn't take more, alone or with one more started.
fn expect_network_rules(
  site: Site,
  requests: [Request],
  networks: [Celsius?],
  first: Size? = none,
) {
  months = plan_for_network(site, requests, networks, first)
  (rates, loads) = (plain.warming(site, months.size), loads_of(months))
  expect worst_excess(site, loads) <= 0.0
  for now, readings in plain.temperatures(site, loads) {
    network_c = networks[now] else continue
    for group, fluid_c in plain.group_fluids(site, readings) {
      if loads[now][group] < 0 { expect fluid_c >= network_c + 9e-6 }
      if loads[now][group] > 0 { expect fluid_c <= network_c - 9e-6 }
    }

    if months[now].shares.unmet == 0 { continue }
    limits = room_ahead(site, rates, loads[..now], requests[now] > 0)
    conditions = plain_conditions(site, rates, loads[..now], network_c, F64(requests[now].sign()))
    groups = List.filled_by(site.groups.size, group => group)
    for started in groups {
      if conditions[started].room < 0.0 { continue }
      working = groups.filter(group => loads[now][group] != 0 or group == started)
      constraints = (limits + working.map(group => conditions[group])).map(each => {
        Constraint { rates: working.map(group => each.rates[group]), room: max(each.room, 1e-8) }
      })

      expect ceiling.most_kwh(constraints) <= F64(loads[now].sum().abs() + site.groups.size)
    }
  }
}

test "with a network, groups only work where it can use them, and take all that they can" (
  seed: u64,
) {
  var rng = random.new(seed)
  site = field_with_wells(edit rng, 1 + rng.below(24), 1 + rng.below(8), [8, 1000][rng.below(2)])
  (requests, networks) = random_seasons(edit rng, site.holes.size, 1 + rng.below(10))
  expect_network_rules(site, requests, networks)
}

// After a few months of loads, the network leaves one group between no room and a few degrees.
fn leave_a_group_little_room(seed: u64) {
  var rng = random.new(seed)
  site = random_field(edit rng, 2 + rng.below(16), [0.5, 1.0, 2.0][rng.below(3)])
  sign = [1, -1][rng.below(2)]
  past = List.filled(1 + rng.below(3), Request(-sign * max_kwh))
  rested = plain.temperatures(site, loads_of(plan_holes(site, past + [Request(0)])))[past.size]
  fluid_c = plain.group_fluids(site, rested)[rng.below(site.groups.size)]
  network_c = Celsius(fluid_c + F64(sign) * 4.0 * (-9.0 * rng.float()).exp())
  (requests, networks) = (past + [Request(sign * max_kwh)], no_networks(past) + [some(network_c)])
  expect_network_rules(site, requests, networks)
  expect_plain_plan_for_network(site, requests, networks)
}

test "so do those of a close field, when one has hardly any room" (seed: u64) {
  leave_a_group_little_room(seed)
}

test "a group that rested for another's sake is started again" {
  leave_a_group_little_room(16_835_956_265_691_470_176)
}

// There are more groups than a row has lanes, and the second year starts from the first's answers.
test "so do those of a field of many tiles and groups, year after year" {
  var rng = random.new(each(1, 2))
  site = field_with_wells(edit rng, 50, 20, each(10, 1000))
  (requests, networks) = random_seasons(edit rng, site.holes.size, 20)
  expect_network_rules(site, requests, networks)
}

test "a network that no group can work for leaves a month wholly unmet, with no halving" {
  (request, network_c) = each((5000, 10.0), (-5000, 10.0), (5000, -273.15), (-5000, 1000.0))
  shares = plan_for_network(grid(4, 2, 2), [Request(request)], [Celsius(network_c)])[0].shares
  expect shares.loads == [0, 0] and shares.unmet == request
}

test "a network beyond the limits changes no load" {
  site = grid(6, 3, 3)
  requests = [Request(max_kwh), Request(-max_kwh)]
  expect loads_of(plan_for_network(site, requests, [1000.0, -273.15]))
    == loads_of(plan_holes(site, requests))
}

test "later network temperatures change nothing earlier, to the last bit" (seed: u64) {
  var rng = random.new(seed)
  site = field_with_wells(edit rng, 1 + rng.below(40), 1 + rng.below(8), 16)
  (requests, networks) = random_seasons(edit rng, site.holes.size, 20)
  now = 1 + rng.below(19)
  past = if rng.below(3) == 0 { no_networks(requests[..now]) } else { networks[..now].list() }
  plans = [networks, no_networks(requests), random_seasons(edit rng, 0, 20).1].map(future => {
    values_of(plan_for_network(site, requests, past + future[now..])[..now])
  })

  expect plans[0] == plans[1] and plans[0] == plans[2]
}

test "with a network too, a plan is the one that watching every tile gives" (seed: u64) {
  var rng = random.new(seed)
  site = scattered_tiles(edit rng)
  (requests, networks) = random_seasons(edit rng, site.holes.size, 1 + rng.below(16))
  expect_as_if_all_were_watched(edit rng, site, requests, networks)
}

// Six of the edge's holes ring the core, and the rest stand alone.
test "a cool edge doesn't hold back a warm core that it feels more than itself" {
  var site = Site(granite, bore)
  site.add_hole(hole("core", 0.0, 0.0), "core")
  for index in 0..36 {
    (radius, angle) = (if index < 6 { 0.7 } else { 10.0 * F64(index) }, F64(index) * math.pi / 3.0)
    site.add_hole(hole("h{index}", radius * angle.cos(), radius * angle.sin()), "edge")
  }

  requests = [Request(max_kwh), Request(max_kwh), Request(-max_kwh)]
  rested = plain.temperatures(site, loads_of(plan_holes(site, requests[..2] + [Request(0)])))[2]
  edge_c = plain.group_fluids(site, rested)[1]
  with_room = [-0.05, 0.05, 1.0].map(room => {
    networks: List<Celsius?> = [none, none, Celsius(edge_c - room)]
    expect_network_rules(site, requests, networks)
    loads_of(plan_for_network(site, requests, networks))[2]
  })

  // A little room for the edge costs the core nothing, and with more the edge can outdo it.
  expect with_room[1][0] < with_room[0][0] < -1000 and with_room[1][1] == 0
  expect with_room[2][0] == 0 and with_room[2][1] < with_room[1][0]
}

// Requests to store heat that run from what one group can take to more than the field can.
fn random_summers(edit rng: random.Rng, holes: Int, count: Int) -> (List<Request>, List<Celsius?>) {
  (seasons, networks) = random_seasons(edit rng, holes, count)
  requests = seasons.map(kwh => {
    if kwh > 0 and rng.below(4) > 0 {
      Request(rng.below(holes * [1000, 8000][rng.below(2)]))
    } else {
      kwh
    }
  })

  (requests, if rng.below(2) == 0 { networks } else { no_networks(requests) })
}

fn store_first_plainly(seed: u64) {
  var rng = random.new(seed)
  site = random_field(edit rng, 1 + rng.below(20), [1.0, 4.0, 10.0, 30.0][rng.below(4)])
  (requests, networks) = random_summers(edit rng, site.holes.size, 1 + rng.below(16))
  expect_plain_plan_for_network(site, requests, networks, rng.below(site.groups.size))
}

test "with a group that's stored in first, a field gets the plain planner's plan" (seed: u64) {
  store_first_plainly(seed)
}

// Returns each month's shares, and those that it would have from the same ground with no first
// group.
fn with_and_without(
  site: Site,
  requests: [Request],
  networks: [Celsius?],
  first: Size,
) -> List<(Shares, Shares)> {
  tables = Tables(site, requests.size)
  var ground = Ground(tables, site.soil.temperature_c, List.filled(tables.tiles.size, true))
  var solver = Solver(ground, site), pairs = List<(Shares, Shares)>()
  for now, request in requests {
    var same_ground = copy ground, same_solver = copy solver
    usual =
      plan_month(edit same_ground, edit same_solver, site, request, networks[now], none, _ => 0)
    month = plan_month(edit ground, edit solver, site, request, networks[now], first, _ => 0)
    pairs.push((month.shares, usual.shares))
  }

  pairs
}

fn expect_usual_proportions(shares: Shares, usual: Shares, first: Size) {
  expect shares.unmet == 0 and shares.loads[first] >= usual.loads[first]

  // Each of the two splits is rounded, and so is the first group's usual load.
  part = F64(shares.request - shares.loads[first]) / F64(usual.request - usual.loads[first])
  for group, load in shares.loads {
    if group != first {
      expect F64(load).is_near(part * F64(usual.loads[group]), 3.0)
    }
  }
}

// The first group takes a request alone if plain summation says that it can. If not, the option
// costs the month no heat, the others keep their proportions, and there's no room to give it more.
fn expect_first_rules(site: Site, requests: [Request], networks: [Celsius?], first: Size) {
  months = plan_for_network(site, requests, networks, first)
  expect_no_better_split(site, months)
  expect_network_rules(site, requests, networks, first)

  (rates, loads) = (plain.warming(site, months.size), loads_of(months))
  for now, (shares, usual) in with_and_without(site, requests, networks, first) {
    expect shares == months[now].shares
    if shares.request <= 0 or shares.loads[first] == shares.request { continue }

    limits = room_ahead(site, rates, loads[..now], true)
    conditions = networks[now].map(
      celsius => plain_conditions(site, rates, loads[..now], celsius, 1.0)
    ) else []
    own = limits + [first].filter_map(group => conditions.get(group))
    expect own.any(each => each.rates[first] * F64(shares.request) > each.room)
    if usual.unmet > 0 {
      expect shares == usual
      continue
    }

    expect_usual_proportions(shares, usual, first)

    // Rounding the other way could add up to 2 kWh to each other group's share.
    more = List.filled_by(site.groups.size, group => {
      F64(shares.loads[group] + if group == first { 1 } else { 2 })
    })

    expect (own + conditions.filter(each => each.room > 0.0)).any(
      each => math.dot(each.rates, more) > each.room
    )
  }
}

fn store_first_among_wells(seed: u64) {
  var rng = random.new(seed)
  site = field_with_wells(edit rng, 1 + rng.below(24), 1 + rng.below(8), [8, 1000][rng.below(2)])
  (requests, networks) = random_summers(edit rng, site.holes.size, 1 + rng.below(10))
  expect_first_rules(site, requests, networks, rng.below(site.groups.size))
}

test "the first group gets all that it can, while the others keep their usual proportions" (
  seed: u64,
) {
  store_first_among_wells(seed)
}

// There are more groups than a row has lanes, and the second year starts from the first's answers.
test "so does one in a field of many tiles and groups, year after year" {
  var rng = random.new(each(1, 2))
  site = field_with_wells(edit rng, 50, 20, each(10, 1000))
  (requests, networks) = random_summers(edit rng, site.holes.size, 18)
  expect_first_rules(site, requests, networks, 17)
}

fn store_first_once(site: Site, first: Size, kwh: Int, rest_months: Int = 0) -> Shares {
  requests = [Request(kwh)] + List.filled(rest_months, Request(0))
  plan_for_network(site, requests, no_networks(requests), first)[0].shares
}

// One hole alone takes 10,789 kWh, and then has no room for the heat of another that's 4 m away.
test "a full group gives way to its neighbor, rather than leave demand unmet" {
  site = grid(2, 2, 2)
  expect store_first_once(site, 1, 10_789).loads == [0, 10_789]
  expect store_first_once(site, 1, 10_790).loads == [1, 10_789]

  shares = store_first_once(site, 1, 15_000)
  expect shares.unmet == 0 and 10_700 < shares.loads[1] < 10_789
  expect store_first_once(site, 1, max_kwh) == plan_holes(site, [max_kwh])[0].shares
}

// The well is as far from one hole as from the other, and is all that limits their sum.
test "a month that can't be met is split as usual, even if another split is as good" {
  var site = Site(granite, bore)
  for (group, x) in [("west", -2.0), ("east", 2.0)] { site.add_hole(hole(group, x, 0.0), group) }
  site.add_hole(hole("well", 0.0, 6.0, Limits { min_c: 0.0, max_c: 10.7 }), "well")
  usual = plan_holes(site, [Request(max_kwh)] + List.filled(5, Request(0)))[0].shares
  expect store_first_once(site, each(0, 1), max_kwh, 5) == usual
}

test "the first group takes no heat that would later overheat a well" {
  var site = Site(granite, bore)
  site.add_hole(hole("near", 10.0, 0.0), "near")
  site.add_hole(hole("far", 900.0, 0.0), "far")
  site.add_hole(hole("well", 0.0, 0.0, Limits { min_c: 0.0, max_c: 10.02 }), "well")
  shares = store_first_once(site, 0, 5000, 23)
  expect shares.unmet == 0 and shares.loads[0] > 0
  for (extra, is_safe) in [(0, true), (1, false)] {
    loads = [[shares.loads[0] + extra, 0, 0].list()] + List.filled(23, List.filled(3, 0))
    expect (worst_excess(site, loads) < -1.24e-5) == is_safe
  }
}

test "with a first group, later months change nothing earlier, and nor does what's watched" (
  seed: u64,
) {
  var rng = random.new(seed)
  site = scattered_tiles(edit rng)
  (requests, networks) = random_summers(edit rng, site.holes.size, 2 + rng.below(14))
  (first, now) = (rng.below(site.groups.size), 1 + rng.below(requests.size - 1))
  expect_as_if_all_were_watched(edit rng, site, requests, networks, first)

  (later, later_networks) = random_summers(edit rng, site.holes.size, requests.size - now)
  changed = plan_for_network(site, requests[..now] + later, networks[..now] + later_networks, first)
  expect values_of(changed[..now])
    == values_of(plan_for_network(site, requests, networks, first)[..now])
}
