#!/usr/bin/env python3
"""Checks that an option or a setting doesn't make a run many times slower than it is without it.

Runs are compared by their processor time, so that it holds on a slow or a busy machine.
"""
import hashlib
import json
import math
import os
import pathlib
import random
import resource
import subprocess

EXAMPLE = pathlib.Path(__file__).resolve().parent.parent / "example"
PERCENTS = [60, 90, 100, 80, 40, -15, -40, -60, -70, -60, -40, -10]
COOL_NETWORK_C = [35, 40, 45, 40, 35, 25, 22, 20, 18, 18, 16, 15]

# The start of the SHA-256 of some reports, as they were before these runs were made quick.
EXPECTED = {
    "interleaved groups with a well": "175b3ea5d43ba2974f0c0b27",
    "900 groups": "f6acd48217a51fee7717c433",
    "900 groups with a network": "d5f05de71ba4da10b3c1898c",
    "400 groups with a network": "c014322302c413309ac7d47a",
    "19,600 holes with 100 years of rest": "72e52090def36873ba06ce05",
}


def write_site(**settings):
    site = json.loads((EXAMPLE / "site.json").read_text())
    pathlib.Path("site.json").write_text(json.dumps(dict(site, **settings)))


def write_holes(count, columns, spacing, group_of, max_c_of=lambda _: ""):
    rows = [
        f"h{i},{spacing * (i % columns)},{spacing * (i // columns)},g{group_of(i)},{max_c_of(i)}\n"
        for i in range(count)
    ]
    pathlib.Path("holes.csv").write_text("name,x_m,y_m,group,max_c\n" + "".join(rows))


def write_loads(year_kwh, year_network_c=[""] * 12):
    rows = [f"2030-{i + 1:02},{year_kwh[i]},{year_network_c[i]}\n" for i in range(12)]
    pathlib.Path("loads.csv").write_text("month,kwh,network_c\n" + "".join(rows))


def seasons(peak):
    return [peak * percent // 100 for percent in PERCENTS]


def run(name, *options, limit=120):
    """Returns the seconds of processor time that a plan takes. It's stopped at the limit."""
    command = [os.environ["PROGRAM"], "site.json", "holes.csv", "loads.csv", "--report", "months"]
    stop = math.ceil(limit) + 1
    before = sum(os.times()[2:4])
    ran = subprocess.run(
        [*command, *options],
        capture_output=True,
        preexec_fn=lambda: resource.setrlimit(resource.RLIMIT_CPU, (stop, stop)),
    )
    seconds = sum(os.times()[2:4]) - before
    print(name, *options, f"took {seconds:.1f} s of processor time")
    assert seconds <= limit, f"{name}: over the limit of {limit:.1f} s"
    assert (ran.returncode, ran.stderr) == (0, b""), ran.stderr  # A halved capacity gets a warning.
    if name in EXPECTED and not options:
        assert hashlib.sha256(ran.stdout).hexdigest().startswith(EXPECTED[name]), name

    return seconds


def draw_field(rng):
    """Writes a field in exact rows, whose holes mirror each other. Returns its size and groups."""
    columns, rows = rng.randint(16, 24), rng.randint(16, 24)
    count = columns * rows
    groups = rng.choice([count, count, count, count // 2, count // 4])
    group_of = rng.choice([lambda i: i % groups, lambda i: i * groups // count])
    write_site(years=20)
    write_holes(count, columns, rng.choice([2, 2.5, 3, 4]), group_of)
    return count, groups


def time_first_group(name, first):
    run(name, "--store-first", f"g{first}", limit=2 * run(name) + 1)


def time_network(name, year_kwh):
    write_loads(year_kwh)
    limit = 10 * run(name) + 2
    write_loads(year_kwh, COOL_NETWORK_C)
    run(f"{name} with a network", limit=limit)


def time_rest(name, side, groups, years, rest_years):
    """A square field with the example's loads for each hole. A longer rest may cost its months."""
    write_holes(side * side, side, 4, lambda i: i * groups // (side * side))
    rows = (EXAMPLE / "loads.csv").read_text().split()[1:]
    write_loads([4 * side * side // 245 * int(row.split(",")[1]) for row in rows])
    write_site(years=years, rest_years=10)
    limit = 2 * run(name) * (years + rest_years) / (years + 10) + 1
    write_site(years=years, rest_years=rest_years)
    run(f"{name} with {rest_years} years of rest", limit=limit)


write_site(years=50)
write_holes(1000, 40, 2.5, lambda i: i % 100, lambda i: 30 if i == 507 else 90)
write_loads(seasons(12_000_000))
time_first_group("interleaved groups with a well", 0)

write_site()
write_holes(900, 30, 3, lambda i: i)
write_loads(seasons(6_300_000))
time_first_group("900 groups", 465)
time_network("900 groups", seasons(6_300_000))

write_holes(400, 20, 3, lambda i: i)
time_network("400 groups", seasons(2_800_000))

time_rest("19,600 holes", 140, 20, 100, 100)

for seed in range(12):
    rng = random.Random(seed)
    count, groups = draw_field(rng)
    year_kwh, first = seasons(count * rng.randint(3000, 12_000)), rng.randrange(groups)
    write_loads(year_kwh)
    time_first_group(f"field {seed}", first)
    time_network(f"field {seed}", year_kwh)
    time_first_group(f"field {seed} with a network", first)

for seed in range(3):
    rng = random.Random(seed)
    shape = rng.randint(60, 90), rng.randint(5, 20), rng.randint(20, 60), rng.randint(200, 600)
    time_rest(f"square {seed}", *shape)
