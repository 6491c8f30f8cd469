#!/usr/bin/env python3
"""Plans two large round stores with the built program, and prints how long each report takes.

Every report has to be, byte for byte, what the planner wrote before it was tuned.
"""
import hashlib
import json
import math
import os
import pathlib
import random
import subprocess
import time

EXAMPLE = pathlib.Path(__file__).resolve().parent.parent / "example"
EXAMPLE_HOLES = 61

# Holes, groups, and the load on each hole as a multiple of the example's.
STORES = {"wide": (5000, 40, 1), "fine": (1000, 100, 1.5)}

# The start of each report's SHA-256.
EXPECTED = {
    ("wide", "years"): "1c957379bb76f6cc12885a1c",
    ("wide", "months"): "1ff9d646f6f5a1688c58bd15",
    ("wide", "holes"): "4deeff4cf7d837384167e59d",
    ("fine", "years"): "267770a5c035ba09182a1b75",
    ("fine", "months"): "f3da6c83ea3bd94fc103ff6c",
    ("fine", "holes"): "79e1088ee6f1d2a4172a4582",
}


def write_store(name, holes, groups, load_scale):
    random.seed(1)
    steps = range(-math.isqrt(holes) - 3, math.isqrt(holes) + 3)
    lattice = [(4 * (i + j % 2 / 2), 4 * j * math.sqrt(3) / 2) for i in steps for j in steps]
    lattice.sort(key=lambda spot: math.hypot(*spot))
    spots = [[at + random.uniform(-0.3, 0.3) for at in spot] for spot in lattice[:holes]]
    spots.sort(key=lambda spot: math.hypot(*spot))
    with open(f"{name}.holes", "w") as file:
        print("name,x_m,y_m,group", file=file)
        for i, (x, y) in enumerate(spots):
            print(f"B{i + 1:04},{x:.2f},{y:.2f},ring{i * groups // holes + 1}", file=file)

    with open(f"{name}.loads", "w") as file:
        print("month,kwh", file=file)
        for line in (EXAMPLE / "loads.csv").read_text().split()[1:]:
            month, kwh = line.split(",")
            print(f"{month},{round(int(kwh) * holes / EXAMPLE_HOLES * load_scale)}", file=file)

    site = json.loads((EXAMPLE / "site.json").read_text())
    with open(f"{name}.site", "w") as file:
        json.dump(dict(site, years=50, rest_years=10), file)


for name, shape in STORES.items():
    write_store(name, *shape)
    for report in ["years", "months", "holes"]:
        files = [f"{name}.{part}" for part in ["site", "holes", "loads"]]
        command = [os.environ["PROGRAM"], *files, "--report", report]
        with open("out", "wb") as out:
            start = time.perf_counter()
            ran = subprocess.run(command, stdout=out, stderr=subprocess.PIPE)
            print(f"{name} {report}: {time.perf_counter() - start:.3f} s")

        assert (ran.returncode, ran.stderr) == (0, b""), ran.stderr
        digest = hashlib.sha256(pathlib.Path("out").read_bytes()).hexdigest()
        assert digest.startswith(EXPECTED[name, report]), (name, report, digest)
