import random
import ./samples { bore, granite, grid, hole }

test "holes join the group that they name" {
  expect grid(5, 3, 2).groups
    == [Group { name: "g0", members: [0, 2, 4] }, Group { name: "g1", members: [1, 3] }]
}

test "holes may touch, but not overlap or share a name" {
  var site = Site(granite, bore)
  site.add_hole(hole("a", 0.0, 0.0), "all")
  expect site.add_hole(hole("a", 9.0, 0.0), "all") fails :repeated_name
  expect site.add_hole(hole("b", 0.08, 0.08), "all") fails :overlaps("a")
  expect site.add_hole(hole("b", 0.12, 0.0), "all") succeeds
}

test "the soil's own temperature has to be clearly between a hole's limits" {
  (min_c, max_c) =
    each((9.996, 60.0), (0.0, 10.004), (10.0, 60.0), (0.0, 10.0), (20.0, 60.0), (60.0, 0.0))
  var site = Site(granite, bore)
  expect site.add_hole(
    hole("a", 0.0, 0.0, Limits { min_c, max_c }),
    "all",
  ) fails :limits_exclude_soil
}

// What comparing a hole with each earlier one in turn finds.
fn plain_problem(site: Site, added: Hole) -> HoleProblem? {
  for other in site.holes {
    if other.name == added.name { return :repeated_name }
    if (other.x_m - added.x_m).hypot(other.y_m - added.y_m) < 0.12 { return :overlaps(other.name) }
  }

  none
}

fn problem_adding(edit site: Site, added: Hole) -> HoleProblem? {
  site.add_hole(added, "all") catch problem { return problem }
  none
}

test "crowded holes around a corner of four cells meet the earliest problem" (seed: u64) {
  var rng = random.new(seed), site = Site(granite, bore)
  for _ in 0..60 {
    added = hole("h{rng.below(100)}", rng.float() - 0.5, rng.float() - 0.5)
    expected = plain_problem(site, added)
    expect problem_adding(edit site, added) == expected
  }
}

test "limits of 8.095 and 8.105 are far enough from soil at 8.1" {
  var site = Site(Soil { ..granite, temperature_c: 8.1 }, bore)
  expect site.add_hole(hole("a", 0.0, 0.0, Limits { min_c: 8.095, max_c: 8.105 }), "all") succeeds
}

test "holes may touch away from the origin" {
  var site = Site(granite, bore)
  site.add_hole(hole("a", 10.0, 0.0), "all")
  expect site.add_hole(hole("b", 10.12, 0.0), "all") succeeds
}

// The float that a file gives for a number with three places.
fn written(thousandths: Int) -> F64 { F64(thousandths) / 1000.0 }

test "a value on a bound is accepted wherever it is, and a thousandth past it is refused" (
  seed: u64,
) {
  var rng = random.new(seed)
  (soil, x, radius) =
    (rng.below(1_200_000) - 250_000, rng.below(10.pow(1 + rng.below(10))), 1 + rng.below(1000))
  var site = Site(
    Soil { ..granite, temperature_c: written(soil) },
    Bore { ..bore, radius_m: written(radius) },
  )
  (below, above) = each((5, 5), (4, 5), (5, 4))
  limits = Limits { min_c: written(soil - below), max_c: written(soil + above) }
  first = problem_adding(edit site, hole("a", written(x), 0.0, limits))
  if min(below, above) < 5 {
    expect first == :limits_exclude_soil
    return
  }

  expect first is none
  expect problem_adding(edit site, hole("b", written(x + 2 * radius - 1), 0.0, limits))
    == :overlaps("a")
  expect problem_adding(edit site, hole("b", written(x + 2 * radius), 0.0, limits)) is none
}
