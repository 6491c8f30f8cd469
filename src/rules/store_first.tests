// Rule 8 in NOTES.md, and the three steps of `--store-first` in README.md.
import math
import random
import ../plain
import ../planner { with_and_without }
import ../samples { bore, field_with_wells, granite, grid, hole }
import ../sharing { Request, Shares, max_kwh }
import ../site { Celsius, Limits, Site }
import ./network { expect_network_rules }
import ./studies { checked_plan, loads_of, random_summers }
import ./summation { plain_conditions, room_ahead, worst_excess }
import ./unmet_demand { expect_no_better_split }

fn expect_usual_proportions(shares: Shares, usual: Shares, first: Size) {
  expect shares.unmet == 0 and shares.loads[first] >= usual.loads[first]

  // Each of the two splits is rounded, and so is the first group's usual load.
  part = F64(shares.request - shares.loads[first]) / F64(usual.request - usual.loads[first])
  for group, load in shares.loads {
    if group != first {
      expect F64(load).is_near(part * F64(usual.loads[group]), 3.0)
    }
  }
}

// The first group takes a request alone if plain summation says that it can. If not, the option
// costs the month no heat, the others keep their proportions, and there's no room to give it more.
fn expect_first_rules(site: Site, requests: [Request], networks: [Celsius?], first: Size) {
  months = checked_plan(site, requests, networks, first)
  expect_no_better_split(site, months)
  expect_network_rules(site, requests, networks, first)

  (rates, loads) = (plain.warming(site, months.size), loads_of(months))
  for now, (shares, usual) in with_and_without(site, requests, networks, first) {
    expect shares == months[now].shares
    if shares.request <= 0 or shares.loads[first] == shares.request { continue }

    limits = room_ahead(site, rates, loads[..now], true)
    conditions = networks[now].map(
      celsius => plain_conditions(site, rates, loads[..now], celsius, 1.0)
    ) else []
    own = limits + [first].filter_map(group => conditions.get(group))
    expect own.any(each => each.rates[first] * F64(shares.request) > each.room)
    if usual.unmet > 0 {
      expect shares == usual
      continue
    }

    expect_usual_proportions(shares, usual, first)

    // Rounding the other way could add up to 2 kWh to each other group's share.
    more = List.filled_by(site.groups.size, group => {
      F64(shares.loads[group] + if group == first { 1 } else { 2 })
    })

    expect (own + conditions.filter(each => each.room > 0.0)).any(
      each => math.dot(each.rates, more) > each.room
    )
  }
}

fn store_first_among_wells(seed: u64) {
  var rng = random.new(seed)
  site = field_with_wells(edit rng, 1 + rng.below(24), 1 + rng.below(8), [8, 1000][rng.below(2)])
  (requests, networks) = random_summers(edit rng, site.holes.size, 1 + rng.below(10))
  expect_first_rules(site, requests, networks, rng.below(site.groups.size))
}

test "the first group gets all that it can, while the others keep their usual proportions" (
  seed: u64,
) {
  store_first_among_wells(seed)
}

// There are more groups than a row has lanes, and the second year starts from the first's answers.
test "a field of many tiles and groups keeps the first group's rules, year after year" {
  var rng = random.new(each(1, 2))
  site = field_with_wells(edit rng, 50, 20, each(10, 1000))
  (requests, networks) = random_summers(edit rng, site.holes.size, 18)
  expect_first_rules(site, requests, networks, 17)
}

fn store_first_once(site: Site, first: Size, kwh: Int, rest_months: Int = 0) -> Shares {
  requests = [Request(kwh)] + List.filled(rest_months, Request(0))
  checked_plan(site, requests, first: first)[0].shares
}

// One hole alone takes 10,789 kWh, and then has no room for the heat of another that's 4 m away.
test "a full group gives way to its neighbor, rather than leave demand unmet" {
  site = grid(2, 2, 2)
  expect store_first_once(site, 1, 10_789).loads == [0, 10_789]
  expect store_first_once(site, 1, 10_790).loads == [1, 10_789]

  shares = store_first_once(site, 1, 15_000)
  expect shares.unmet == 0 and 10_700 < shares.loads[1] < 10_789
  expect store_first_once(site, 1, max_kwh) == checked_plan(site, [max_kwh])[0].shares
}

// The well is as far from one hole as from the other, and is all that limits their sum.
test "a month that can't be met is split as usual, even if another split is as good" {
  var site = Site(granite, bore)
  for (group, x) in [("west", -2.0), ("east", 2.0)] { site.add_hole(hole(group, x, 0.0), group) }
  site.add_hole(hole("well", 0.0, 6.0, Limits { min_c: 0.0, max_c: 10.7 }), "well")
  usual = checked_plan(site, [Request(max_kwh)] + List.filled(5, Request(0)))[0].shares
  expect store_first_once(site, each(0, 1), max_kwh, 5) == usual
}

test "the first group takes no heat that would later overheat a well" {
  var site = Site(granite, bore)
  site.add_hole(hole("near", 10.0, 0.0), "near")
  site.add_hole(hole("far", 900.0, 0.0), "far")
  site.add_hole(hole("well", 0.0, 0.0, Limits { min_c: 0.0, max_c: 10.02 }), "well")
  shares = store_first_once(site, 0, 5000, 23)
  expect shares.unmet == 0 and shares.loads[0] > 0
  for (extra, is_safe) in [(0, true), (1, false)] {
    loads = [[shares.loads[0] + extra, 0, 0].list()] + List.filled(23, List.filled(3, 0))
    expect (worst_excess(site, loads) < -1.24e-5) == is_safe
  }
}
