// Rule 2 in NOTES.md: no hole ever leaves its limits. `checked_plan` also holds every plan to that.
import random
import ../samples { bore, granite, grid, hole }
import ../sharing { Request, max_kwh }
import ../site { Limits, Site, min_leeway }
import ./studies { checked_plan, loads_of, random_requests, random_row }
import ./summation { worst_excess }

test "by plain summation, no hole leaves its limits, even once the loads stop" (seed: u64) {
  var rng = random.new(seed)
  site = random_row(edit rng)
  requests = random_requests(edit rng, 10) + List.filled(10, Request(0))
  expect worst_excess(site, loads_of(checked_plan(site, requests))) <= 0.0
}

test "a hole alone takes what brings it to its limit" {
  site = grid(1, 1, 1)

  // A kilowatt-hour adds 0.003264994 degrees at the wall, and 0.001368925 more in the fluid. So
  // 50 degrees less the margin is just under 10,790 kWh.
  expect loads_of(checked_plan(site, [1_000_000])) == [[10_789]]
  expect loads_of(checked_plan(site, [-1_000_000])) == [[-2157]]
  expect loads_of(checked_plan(site, [10_789])) == [[10_789]]
}

test "a modest request is met, and the group with more room takes more" {
  var site = Site(granite, bore)
  site.add_hole(hole("a", 0.0, 0.0, Limits { min_c: -5.0, max_c: 20.0 }), "a")
  site.add_hole(hole("b", 900.0, 0.0, Limits { min_c: 5.0, max_c: 40.0 }), "b")
  for (request, expected) in [(4000, [1000, 3000]), (-2000, [-1500, -500])] {
    shares = checked_plan(site, [Request(request)])[0].shares
    expect shares.unmet == 0
    expect (shares.loads[0] - expected[0]).abs() <= 1
  }
}

test "heat goes to a far group when a near one's would later overheat a well" {
  var site = Site(granite, bore)
  site.add_hole(hole("near", 10.0, 0.0), "near")
  site.add_hole(hole("far", 900.0, 0.0), "far")
  site.add_hole(hole("well", 0.0, 0.0, Limits { min_c: 0.0, max_c: 10.02 }), "well")
  months = checked_plan(site, [Request(11_000)] + List.filled(23, Request(0)))
  expect months[0].shares.unmet == 0 and months[0].shares.loads[1] > 9500
  expect -0.01 < worst_excess(site, loads_of(months)) <= 0.0
}

test "a symmetric field with a group for each hole is filled to its limits" {
  site = grid(25, 5, 25)
  months = checked_plan(
    site,
    List.filled_by(12, month => Request(if month < 6 { max_kwh } else { -max_kwh })),
  )
  expect worst_excess(site, loads_of(months)) <= 0.0
  expect months[5].kept.all(reading => reading.fluid_c > 59.99)
  expect months[11].kept.all(reading => reading.fluid_c < 0.01)
}

test "limits can be as near to the soil's temperature as is allowed, in the longest study" {
  site = grid(1, 1, 1, Limits { min_c: 10.0 - min_leeway, max_c: 60.0 })
  expect checked_plan(site, [Request(5000)] + List.filled(23_999, Request(0)))[0].shares.unmet == 0
}
