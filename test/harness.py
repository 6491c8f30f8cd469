"""Writes the three input files and runs the built program, for the scripts in this folder."""
import csv
import dataclasses
import hashlib
import json
import math
import os
import pathlib
import resource
import subprocess
import time

EXAMPLE = pathlib.Path(__file__).resolve().parent.parent / "example"


def example_rows(name):
    """Returns one of the example's CSV files, without its heading."""
    return list(csv.reader((EXAMPLE / name).read_text().splitlines()))[1:]


def example_year_kwh():
    """The example's twelve loads, which start in May."""
    return [int(kwh) for _, kwh in example_rows("loads.csv")]


def write_site(**settings):
    """Writes the example's site, with these settings in place of its own."""
    site = json.loads((EXAMPLE / "site.json").read_text())
    pathlib.Path("site.json").write_text(json.dumps(dict(site, **settings)))


def write_holes(holes):
    """Each hole is its name, x_m, y_m, group and max_c, which may be blank."""
    write_csv("holes.csv", "name,x_m,y_m,group,max_c", holes)


def write_loads(year_kwh, year_network_c=("",) * 12, first_month=1):
    """Writes twelve months, which start in 2030."""
    months = range(first_month - 1, first_month + 11)
    dates = [f"{2030 + month // 12}-{month % 12 + 1:02}" for month in months]
    write_csv("loads.csv", "month,kwh,network_c", zip(dates, year_kwh, year_network_c))


def write_csv(path, heading, rows):
    with open(path, "w", newline="") as file:
        csv.writer(file).writerows([heading.split(","), *rows])


@dataclasses.dataclass
class Run:
    report: bytes
    seconds: float
    processor_seconds: float

    def rows(self):
        """The report's cells, without its heading."""
        return list(csv.reader(self.report.decode().splitlines()))[1:]

    def rows_by_column(self):
        return list(csv.DictReader(self.report.decode().splitlines()))

    def expect_digest(self, start):
        """Checks the start of the report's SHA-256."""
        digest = hashlib.sha256(self.report).hexdigest()
        assert digest.startswith(start), f"expected {start}, but got {digest}"


def run(kind, *options, processor_limit=None):
    """Plans the files that were last written. It has to succeed, and with no warning."""

    def set_limit():
        if processor_limit is not None:
            stop = math.ceil(processor_limit) + 1
            resource.setrlimit(resource.RLIMIT_CPU, (stop, stop))

    command = [os.environ["PROGRAM"], "site.json", "holes.csv", "loads.csv", "--report", kind]
    with open("report", "wb") as out:
        start, processor_start = time.perf_counter(), sum(os.times()[2:4])
        ran = subprocess.run(
            [*command, *options], stdout=out, stderr=subprocess.PIPE, preexec_fn=set_limit
        )
        seconds, used = time.perf_counter() - start, sum(os.times()[2:4]) - processor_start

    if processor_limit is not None:
        assert used <= processor_limit, f"{used:.1f} s is over the limit of {processor_limit:.1f} s"

    assert (ran.returncode, ran.stderr) == (0, b""), ran.stderr  # A halved capacity gets a warning.
    return Run(pathlib.Path("report").read_bytes(), seconds, used)
