#!/usr/bin/env python3
"""Plans a large field with the built program, so on real vector instructions and all cores.

It checks every month's sums and every hole's limits in what's printed, and works out a few holes'
temperatures again by plain summation.
"""
import math
import random

from harness import run, write_holes, write_loads, write_site

HOLES, GROUPS, YEARS, REST_YEARS = 1000, 16, 50, 10
CONDUCTIVITY, CAPACITY, SOIL_C = 2.5, 2.2, 9.0
LENGTH, TOP, RADIUS, RESISTANCE = 120.0, 2.0, 0.06, 0.1
MIN_C, MAX_C, WELL_MAX_C = 6.0, 70.0, 30.0
YEAR_KWH = [gwh * 1_000_000 + 1 for gwh in [5, 7, 8, 7, 3, -1, -3, -5, -6, -5, -3, -1]]
SECONDS_PER_MONTH = 730.5 * 3600

# Rings of holes about 4 m apart, and a well beside them that mustn't get as warm.
random.seed(1)
spots = [(4 * (i % 32) + random.random(), 4 * (i // 32) + random.random()) for i in range(HOLES)]
spots.sort(key=lambda spot: math.dist(spot, (64, 64)))
holes = [(f"h{i}", x, y, f"g{i * GROUPS // HOLES}", MAX_C) for i, (x, y) in enumerate(spots)]
holes.append(("well", -15.0, 64.0, "well", WELL_MAX_C))

write_holes(holes)
write_loads(YEAR_KWH)
write_site(
    soil=dict(conductivity_w_mk=CONDUCTIVITY, heat_capacity_mj_m3k=CAPACITY, temperature_c=SOIL_C),
    bore=dict(length_m=LENGTH, top_m=TOP, radius_m=RADIUS, resistance_mk_w=RESISTANCE),
    limits=dict(min_c=MIN_C, max_c=MAX_C),
    years=YEARS,
    rest_years=REST_YEARS,
)

months = run("months").rows_by_column()
requests = YEAR_KWH * YEARS + [0] * (12 * REST_YEARS)
groups = {hole[3]: [other for other in holes if other[3] == hole[3]] for hole in holes}
loads = [{group: int(month[f"load_{group}_kwh"]) for group in groups} for month in months]
assert len(months) == len(requests)
for month, by_group, request in zip(months, loads, requests):
    unmet = int(month["unmet_kwh"])
    assert sum(by_group.values()) + unmet == request, month
    assert all(kwh * request >= 0 for kwh in [unmet, *by_group.values()]), month

readings = [(float(wall), float(fluid)) for _, _, wall, fluid in run("holes").rows()]
assert len(readings) == len(months) * len(holes)
for index, reading in enumerate(readings):
    assert MIN_C <= min(reading) and max(reading) <= holes[index % len(holes)][4], index

# Each kind of limit is reached, so the checks above had something to catch.
fluids = [fluid for _, fluid in readings]
assert (min(fluids), max(fluids)) == (MIN_C, MAX_C)
assert max(fluids[HOLES :: len(holes)]) == WELL_MAX_C


def erf_integral(x):
    return x * math.erf(x) + math.expm1(-x * x) / math.sqrt(math.pi)


def pulse_terms(delay):
    """Terms of the finite line source for a month's watt per meter, by Gauss's rule in log time."""
    start, end = math.log(max(delay, 1e-6)), math.log(delay + 1)
    pieces = math.ceil((end - start) / 0.05)
    width = (end - start) / pieces
    for piece in range(pieces):
        for at, weight in [(-math.sqrt(0.6), 5 / 18), (0, 8 / 18), (math.sqrt(0.6), 5 / 18)]:
            seconds = math.exp(start + width * (piece + 0.5 + at / 2)) * SECONDS_PER_MONTH
            s = 1 / math.sqrt(4 * CONDUCTIVITY / (CAPACITY * 1e6) * seconds)
            h, d = LENGTH * s, TOP * s
            y = 2 * erf_integral(h) + 2 * erf_integral(h + 2 * d)
            y -= erf_integral(2 * h + 2 * d) + erf_integral(2 * d)
            yield s * s, width * weight * y / (2 * h) / (4 * math.pi * CONDUCTIVITY)


def watts_per_meter(month, group):
    return loads[month][group] * 3.6e6 / SECONDS_PER_MONTH / len(groups[group]) / LENGTH


for target, now in [(0, 591), (999, 596), (HOLES, 719)]:
    wall = SOIL_C
    for then in range(now + 1):
        terms = list(pulse_terms(now - then))
        for source in holes:
            squared = max(math.dist(source[1:3], holes[target][1:3]), RADIUS) ** 2
            rise = sum(weight * math.exp(-squared * falloff) for falloff, weight in terms)
            wall += watts_per_meter(then, source[3]) * rise
    fluid = wall + watts_per_meter(now, holes[target][3]) * RESISTANCE

    # Three places are printed.
    printed = readings[now * len(holes) + target]
    assert max(abs(printed[0] - wall), abs(printed[1] - fluid)) <= 0.000501, (printed, wall, fluid)
