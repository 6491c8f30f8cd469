#!/usr/bin/env python3
"""Changes the example a little, and checks that its split beside a first group barely moves."""
from harness import example_rows, example_year_kwh, run, write_holes, write_loads, write_site


def plan(edge_max_c, extra_kwh, is_reversed):
    """Returns each group's load and fluid, by month and group."""
    holes = [
        (name, x, y, group, edge_max_c if group == "edge" else max_c)
        for name, x, y, group, max_c in example_rows("holes.csv")
    ]
    first_kwh, *later_kwh = example_year_kwh()
    write_site()
    write_holes(holes[::-1] if is_reversed else holes)
    write_loads([first_kwh + extra_kwh, *later_kwh], first_month=5)
    rows = run("groups", "--store-first", "core").rows()
    return {(month, group): (int(kwh), float(fluid)) for month, group, kwh, fluid, _ in rows}


# The example's edge is limited to 55 degrees. With the site's own limit, it takes more of the rest.
for edge_max_c, middle_kwh in [(55, 39_801), (70, 33_628)]:
    usual = plan(edge_max_c, 0, False)
    for change in [(0, False), (1, False), (2, False), (0, True)]:
        changed = plan(edge_max_c, *change)
        for group, kwh in [("middle", middle_kwh), ("core", 186_945)]:
            assert abs(changed["2030-07", group][0] - kwh) <= 3, (change, changed["2030-07", group])

        for key, (kwh, fluid_c) in usual.items():
            assert abs(changed[key][0] - kwh) <= 10, (change, key, kwh, changed[key])
            assert abs(changed[key][1] - fluid_c) <= 0.005, (change, key, fluid_c, changed[key])
