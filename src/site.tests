import ./samples { bore, granite, grid, hole }

test "holes join the group that they name" {
  expect grid(5, 3, 2).groups
    == [Group { name: "g0", members: [0, 2, 4] }, Group { name: "g1", members: [1, 3] }]
}

test "holes may touch, but not overlap or share a name" {
  var site = Site(granite, bore)
  site.add_hole(hole("a", 0.0, 0.0), "all")
  expect site.add_hole(hole("a", 9.0, 0.0), "all") fails :repeated_name
  expect site.add_hole(hole("b", 0.08, 0.08), "all") fails :overlaps("a")
  expect site.add_hole(hole("b", 0.12, 0.0), "all") succeeds
}

test "the soil's own temperature has to be clearly between a hole's limits" {
  (min_c, max_c) =
    each((9.996, 60.0), (0.0, 10.004), (10.0, 60.0), (0.0, 10.0), (20.0, 60.0), (60.0, 0.0))
  var site = Site(granite, bore)
  expect site.add_hole(
    hole("a", 0.0, 0.0, Limits { min_c, max_c }),
    "all",
  ) fails :limits_exclude_soil
}
