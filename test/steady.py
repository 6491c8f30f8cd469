#!/usr/bin/env python3
"""Changes the example a little, and checks that its split beside a first group barely moves."""
import csv
import os
import pathlib
import subprocess

EXAMPLE = pathlib.Path(__file__).resolve().parent.parent / "example"


def plan(edge_max_c, extra_kwh, is_reversed):
    """Returns each group's load and fluid, by month and group."""
    text = (EXAMPLE / "holes.csv").read_text()
    heading, *holes = text.replace("edge,55", f"edge,{edge_max_c}").split()
    pathlib.Path("holes.csv").write_text("\n".join([heading, *holes[:: -1 if is_reversed else 1]]))
    loads = (EXAMPLE / "loads.csv").read_text()
    assert "2030-05,170000" in loads
    pathlib.Path("loads.csv").write_text(loads.replace("05,170000", f"05,{170_000 + extra_kwh}"))
    files = [EXAMPLE / "site.json", "holes.csv", "loads.csv"]
    command = [os.environ["PROGRAM"], *files, "--report", "groups", "--store-first", "core"]
    rows = csv.reader(subprocess.check_output(command, text=True).splitlines()[1:])
    return {(month, group): (int(kwh), float(fluid)) for month, group, kwh, fluid, _ in rows}


# The example's edge is limited to 55 degrees. With the site's own limit, it takes more of the rest.
for edge_max_c, middle_kwh in [(55, 39_801), (70, 33_628)]:
    usual = plan(edge_max_c, 0, False)
    for change in [(0, False), (1, False), (2, False), (0, True)]:
        changed = plan(edge_max_c, *change)
        for group, kwh in [("middle", middle_kwh), ("core", 186_945)]:
            assert abs(changed["2030-07", group][0] - kwh) <= 3, (change, changed["2030-07", group])

        for key, (kwh, fluid_c) in usual.items():
            assert abs(changed[key][0] - kwh) <= 10, (change, key, kwh, changed[key])
            assert abs(changed[key][1] - fluid_c) <= 0.005, (change, key, fluid_c, changed[key])
