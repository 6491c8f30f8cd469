#!/usr/bin/env python3
"""Plans two large round stores with the built program, and prints how long each report takes.

Every report has to be, byte for byte, what the planner wrote before it was tuned.
"""
import math
import random

from harness import example_year_kwh, run, write_holes, write_loads, write_site

EXAMPLE_HOLES = 61


def write_store(holes, groups, load_scale):
    """The load on each hole is `load_scale` times the example's."""
    random.seed(1)
    steps = range(-math.isqrt(holes) - 3, math.isqrt(holes) + 3)
    lattice = [(4 * (i + j % 2 / 2), 4 * j * math.sqrt(3) / 2) for i in steps for j in steps]
    lattice.sort(key=lambda spot: math.hypot(*spot))
    spots = [[at + random.uniform(-0.3, 0.3) for at in spot] for spot in lattice[:holes]]
    spots.sort(key=lambda spot: math.hypot(*spot))
    write_holes(
        (f"B{i + 1:04}", f"{x:.2f}", f"{y:.2f}", f"ring{i * groups // holes + 1}", "")
        for i, (x, y) in enumerate(spots)
    )
    year_kwh = [round(kwh * holes / EXAMPLE_HOLES * load_scale) for kwh in example_year_kwh()]
    write_loads(year_kwh, first_month=5)
    write_site(years=50, rest_years=10)
    print(f"{holes} holes in {groups} groups")


def check(kind, digest):
    ran = run(kind)
    print(f"  {kind} took {ran.seconds:.3f} s")
    ran.expect_digest(digest)


write_store(5000, 40, 1)
check("years", "1c957379bb76f6cc12885a1c")
check("months", "1ff9d646f6f5a1688c58bd15")
check("holes", "4deeff4cf7d837384167e59d")

write_store(1000, 100, 1.5)
check("years", "267770a5c035ba09182a1b75")
check("months", "f3da6c83ea3bd94fc103ff6c")
check("holes", "79e1088ee6f1d2a4172a4582")
