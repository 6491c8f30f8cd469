// Rules 7 and 5 in NOTES.md, for a month with a network temperature: groups only work where the
// network can use them, and take all that they can.
import math
import random
import ../ceiling
import ../packing { Constraint }
import ../plain
import ../samples { bore, field_with_wells, granite, grid, hole, no_networks, random_field }
import ../sharing { Request, max_kwh }
import ../site { Celsius, Site }
import ./plain_plans { expect_plain_plan }
import ./studies { checked_plan, loads_of, random_seasons }
import ./summation { plain_conditions, room_ahead, worst_excess }

// By plain summation, it checks the limits, the network's condition, and that demand is only unmet
// if the working groups couldn't take more, alone or with one more started.
pub fn expect_network_rules(
  site: Site,
  requests: [Request],
  networks: [Celsius?],
  first: Size? = none,
) {
  months = checked_plan(site, requests, networks, first)
  (rates, loads) = (plain.warming(site, months.size), loads_of(months))
  expect worst_excess(site, loads) <= 0.0
  for now, readings in plain.temperatures(site, loads) {
    network_c = networks[now] else continue
    for group, fluid_c in plain.group_fluids(site, readings) {
      if loads[now][group] < 0 { expect fluid_c >= network_c + 9e-6 }
      if loads[now][group] > 0 { expect fluid_c <= network_c - 9e-6 }
    }

    if months[now].shares.unmet == 0 { continue }
    limits = room_ahead(site, rates, loads[..now], requests[now] > 0)
    conditions = plain_conditions(site, rates, loads[..now], network_c, F64(requests[now].sign()))
    groups = List.filled_by(site.groups.size, group => group)
    for started in groups {
      if conditions[started].room < 0.0 { continue }
      working = groups.filter(group => loads[now][group] != 0 or group == started)
      constraints = (limits + working.map(group => conditions[group])).map(each => {
        Constraint { rates: working.map(group => each.rates[group]), room: max(each.room, 1e-8) }
      })

      expect ceiling.most_kwh(constraints) <= F64(loads[now].sum().abs() + site.groups.size)
    }
  }
}

test "with a network, groups only work where it can use them, and take all that they can" (
  seed: u64,
) {
  var rng = random.new(seed)
  site = field_with_wells(edit rng, 1 + rng.below(24), 1 + rng.below(8), [8, 1000][rng.below(2)])
  (requests, networks) = random_seasons(edit rng, site.holes.size, 1 + rng.below(10))
  expect_network_rules(site, requests, networks)
}

// There are more groups than a row has lanes, and the second year starts from the first's answers.
test "a field of many tiles and groups keeps the network's rules, year after year" {
  var rng = random.new(each(1, 2))
  site = field_with_wells(edit rng, 50, 20, each(10, 1000))
  (requests, networks) = random_seasons(edit rng, site.holes.size, 20)
  expect_network_rules(site, requests, networks)
}

// After a few months of loads, the network leaves one group between no room and a few degrees.
fn leave_a_group_little_room(seed: u64) {
  var rng = random.new(seed)
  site = random_field(edit rng, 2 + rng.below(16), [0.5, 1.0, 2.0][rng.below(3)])
  sign = [1, -1][rng.below(2)]
  past = List.filled(1 + rng.below(3), Request(-sign * max_kwh))
  rested = plain.temperatures(site, loads_of(checked_plan(site, past + [Request(0)])))[past.size]
  fluid_c = plain.group_fluids(site, rested)[rng.below(site.groups.size)]
  network_c = Celsius(fluid_c + F64(sign) * 4.0 * (-9.0 * rng.float()).exp())
  (requests, networks) = (past + [Request(sign * max_kwh)], no_networks(past) + [some(network_c)])
  expect_network_rules(site, requests, networks)
  expect_plain_plan(site, requests, networks)
}

test "a close field keeps the network's rules when one group has hardly any room" (seed: u64) {
  leave_a_group_little_room(seed)
}

test "a group that rested for another's sake is started again" {
  leave_a_group_little_room(16_835_956_265_691_470_176)
}

test "a network that no group can work for leaves a month wholly unmet, with no halving" {
  (request, network_c) = each((5000, 10.0), (-5000, 10.0), (5000, -273.15), (-5000, 1000.0))
  shares = checked_plan(grid(4, 2, 2), [Request(request)], [Celsius(network_c)])[0].shares
  expect shares.loads == [0, 0] and shares.unmet == request
}

test "a network beyond the limits changes no load" {
  site = grid(6, 3, 3)
  requests = [Request(max_kwh), Request(-max_kwh)]
  expect loads_of(checked_plan(site, requests, [1000.0, -273.15]))
    == loads_of(checked_plan(site, requests))
}

// Six of the edge's holes ring the core, and the rest stand alone.
test "a cool edge doesn't hold back a warm core that it feels more than itself" {
  var site = Site(granite, bore)
  site.add_hole(hole("core", 0.0, 0.0), "core")
  for index in 0..36 {
    (radius, angle) = (if index < 6 { 0.7 } else { 10.0 * F64(index) }, F64(index) * math.pi / 3.0)
    site.add_hole(hole("h{index}", radius * angle.cos(), radius * angle.sin()), "edge")
  }

  requests = [Request(max_kwh), Request(max_kwh), Request(-max_kwh)]
  rested = plain.temperatures(site, loads_of(checked_plan(site, requests[..2] + [Request(0)])))[2]
  edge_c = plain.group_fluids(site, rested)[1]
  with_room = [-0.05, 0.05, 1.0].map(room => {
    networks: List<Celsius?> = [none, none, Celsius(edge_c - room)]
    expect_network_rules(site, requests, networks)
    loads_of(checked_plan(site, requests, networks))[2]
  })

  // A little room for the edge costs the core nothing, and with more the edge can outdo it.
  expect with_room[1][0] < with_room[0][0] < -1000 and with_room[1][1] == 0
  expect with_room[2][0] == 0 and with_room[2][1] < with_room[1][0]
}
