import random
import ./planner
import ./samples { bore, granite, hole }
import ./sharing { Request }
import ./site { Limits, Soil }
import ./tables { Tables }

// There can be several tiles and several batches of pages, and a name can take several words.
test "the report by hole is each checked reading, plainly written" (seed: u64) {
  var rng = random.new(seed), site = Site(Soil { ..granite, temperature_c: 1.0 }, bore)
  for index in 0..1 + rng.below(50) {
    name = "{["h", "é", "a,b", "\""][rng.below(4)].repeat(rng.below(12))}{index}"
    (x, y) = (4.0 * F64(index % 7), 4.0 * F64(index / 7))
    limits = Limits { min_c: -120.0 * rng.float(), max_c: 2.0 + 120.0 * rng.float() }
    site.add_hole(hole(name, x, y, limits), "g{rng.below(5)}")
  }

  requests =
    List.filled_by(1 + rng.below(140), _ => { Request((rng.below(3) - 1) * 10.pow(rng.below(9))) })

  first = YearMonth.parse("2030-05") else panic("it's a month")
  dates = first.through(first.plus_months(requests.size - 1) else panic("it's not far off"))
  (tables, networks) = (Tables(site, requests.size), samples.no_networks(requests))
  var expected = csv.Writer.for_programs(',', line_ending: :lf)
  expected.write_row(["month", "hole", "wall_c", "fluid_c"])
  for index, month in planner.plan(site, tables, requests, networks, samples.readings_by_hole) {
    for number, reading in month.kept {
      (wall, fluid) = (reading.wall_c.to_fixed(3), reading.fluid_c.to_fixed(3))
      expected.write_row(["{dates[index]}", site.holes[number].name, wall, fluid])
    }
  }

  var written = List<u8>()
  months =
    planner.plan(site, tables, requests, networks, ground => Details { holes: Rounded(ground) })
  by_hole(site, tables.tiling, dates, months, bytes => written.extend(bytes))
  expect written.utf8_lossy() == expected.take_text()
}
