#!/usr/bin/env python3
"""Checks that an option or a setting doesn't make a run many times slower than it is without it.

Runs are compared by their processor time, so that it holds on a slow or a busy machine. The
digests are of reports as they were before these runs were made quick.
"""
import random

from harness import example_year_kwh, run, write_holes, write_loads, write_site

PERCENTS = [60, 90, 100, 80, 40, -15, -40, -60, -70, -60, -40, -10]
COOL_NETWORK_C = [35, 40, 45, 40, 35, 25, 22, 20, 18, 18, 16, 15]


def write_rows(count, columns, spacing, group_of, max_c_of=lambda _: ""):
    write_holes(
        (f"h{i}", spacing * (i % columns), spacing * (i // columns), f"g{group_of(i)}", max_c_of(i))
        for i in range(count)
    )


def seasons(peak):
    return [peak * percent // 100 for percent in PERCENTS]


def timed(name, *options, limit=120):
    """Plans with a limit on the seconds of processor time."""
    print(name, *options, end=" ", flush=True)
    ran = run("months", *options, processor_limit=limit)
    print(f"took {ran.seconds:.1f} s, and {ran.processor_seconds:.1f} s of processor time")
    return ran


def draw_field(rng):
    """Writes a field in exact rows, whose holes mirror each other. Returns its size and groups."""
    columns, rows = rng.randint(16, 24), rng.randint(16, 24)
    count = columns * rows
    groups = rng.choice([count, count, count, count // 2, count // 4])
    group_of = rng.choice([lambda i: i % groups, lambda i: i * groups // count])
    write_site(years=20)
    write_rows(count, columns, rng.choice([2, 2.5, 3, 4]), group_of)
    return count, groups


def time_first_group(name, first):
    """Returns the run without the option."""
    plain = timed(name)
    timed(name, "--store-first", f"g{first}", limit=2 * plain.processor_seconds + 1)
    return plain


def time_network(name, year_kwh):
    """Returns the run with the network, and leaves its loads written."""
    write_loads(year_kwh)
    limit = 10 * timed(name).processor_seconds + 2
    write_loads(year_kwh, COOL_NETWORK_C)
    return timed(f"{name} with a network", limit=limit)


def time_rest(name, side, groups, years, rest_years):
    """Returns the run with the long rest, which may cost as much as its months.

    The field is square, and has the example's loads for each hole.
    """
    write_rows(side * side, side, 4, lambda i: i * groups // (side * side))
    write_loads([4 * side * side // 245 * kwh for kwh in example_year_kwh()])
    write_site(years=years, rest_years=10)
    limit = 2 * timed(name).processor_seconds * (years + rest_years) / (years + 10) + 1
    write_site(years=years, rest_years=rest_years)
    return timed(f"{name} with {rest_years} years of rest", limit=limit)


write_site(years=50)
write_rows(1000, 40, 2.5, lambda i: i % 100, lambda i: 30 if i == 507 else 90)
write_loads(seasons(12_000_000))
time_first_group("interleaved groups with a well", 0).expect_digest("175b3ea5d43ba2974f0c0b27")

write_site()
write_rows(900, 30, 3, lambda i: i)
write_loads(seasons(6_300_000))
time_first_group("900 groups", 465).expect_digest("f6acd48217a51fee7717c433")
time_network("900 groups", seasons(6_300_000)).expect_digest("d5f05de71ba4da10b3c1898c")

write_rows(400, 20, 3, lambda i: i)
time_network("400 groups", seasons(2_800_000)).expect_digest("c014322302c413309ac7d47a")

time_rest("19,600 holes", 140, 20, 100, 100).expect_digest("72e52090def36873ba06ce05")

for seed in range(12):
    rng = random.Random(seed)
    count, groups = draw_field(rng)
    year_kwh, first = seasons(count * rng.randint(3000, 12_000)), rng.randrange(groups)
    write_loads(year_kwh)
    time_first_group(f"field {seed}", first)
    time_network(f"field {seed}", year_kwh)
    time_first_group(f"field {seed} with a network", first)

for seed in range(3):
    rng = random.Random(seed)
    shape = rng.randint(60, 90), rng.randint(5, 20), rng.randint(20, 60), rng.randint(200, 600)
    time_rest(f"square {seed}", *shape)
