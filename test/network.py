#!/usr/bin/env python3
"""Plans 1,000 holes in 100 groups for 50 years with network temperatures, and prints the time.

It checks the network's condition in the report by group, and that report against the others. Then
it does the same with a group that's stored in first.
"""
import random

from harness import run, write_holes, write_loads, write_site

HOLES, GROUPS, YEARS, REST_YEARS = 1000, 100, 50, 10
WELL, FIRST = 500, 50
KINDS = ["months", "groups", "holes"]
YEAR_KWH = [gwh * 1_000_000 for gwh in [4, 6, 7, 6, 3, -1, -3, -4, -5, -4, -3, -1]]
YEAR_NETWORK_C = [45, 50, 55, "", 40, 25, 24, 22, 20, 18, 16, 15]


def report(kind, *options):
    ran = run(kind, *options)
    print(kind, *options, f"took {ran.seconds:.3f} s")
    return ran.rows()


# Blocks of 2 by 5 holes. One hole is a well, which keeps the blocks around it cooler than the rest.
random.seed(1)
holes = []
for i in range(HOLES):
    column, row = i % 40, i // 40
    x, y = 3 * column + random.random(), 3 * row + random.random()
    holes.append((f"h{i}", x, y, f"g{column // 2 + 20 * (row // 5)}", 25 if i == WELL else ""))

write_holes(holes)
write_loads(YEAR_KWH, YEAR_NETWORK_C)
write_site(years=YEARS, rest_years=REST_YEARS)

networks = YEAR_NETWORK_C * YEARS + [""] * (12 * REST_YEARS)
members = [[i for i, hole in enumerate(holes) if hole[3] == f"g{g}"] for g in range(GROUPS)]


def check(*options):
    """Returns the report by month."""
    by_month, by_group, by_hole = (report(kind, *options) for kind in KINDS)
    assert (len(by_month), len(by_group)) == (len(networks), len(networks) * GROUPS)
    at_network, resting_past_it = 0, 0
    for index, (date, name, load, fluid, network) in enumerate(by_group):
        month, group = divmod(index, GROUPS)
        assert (date, name, load) == (by_month[month][0], f"g{group}", by_month[month][2 + group])
        assert network == ("" if networks[month] == "" else f"{networks[month]:.3f}")

        # Both reports are rounded to three places.
        fluids = [float(by_hole[month * HOLES + hole][3]) for hole in members[group]]
        assert abs(sum(fluids) / len(fluids) - float(fluid)) <= 0.001001, (date, name)

        if network:
            room = (float(network) - float(fluid)) * (1 if YEAR_KWH[month % 12] > 0 else -1)
            assert load == "0" or room >= 0, (date, name)
            at_network += load != "0" and room == 0
            resting_past_it += room < 0

    # Both kinds of group are common, so the checks above had something to catch.
    assert min(at_network, resting_past_it) > 500, (at_network, resting_past_it)
    assert max(float(row[3]) for row in by_hole[WELL::HOLES]) <= 25
    return by_month


usual, with_first = check(), check("--store-first", f"g{FIRST}")

# The ground is the same until the first month's loads. The first group gets more of them, and the
# field takes as much in all.
assert int(with_first[0][2 + FIRST]) > int(usual[0][2 + FIRST])
assert with_first[0][2 + GROUPS] == usual[0][2 + GROUPS] == "0"
