// These tests run the real main on a simulated machine.
import json
import random
import server/scenarios { CommandResult, run_command, start_command, write_file }
import ./plain
import ./samples { bore, granite, hole, loads_csv, settings_json }
import ./site { Bore, Limits, Site, Soil }

const holes_csv = "name,x_m,y_m,group,max_c\na,0,0,in,\nb,3,0,in,\n\"c, east\",6,0,out,25\n"
const seasons = [9000, 30_000, 12_000, 5000, 0, -500, -4000, -20_000, -6000, -3000, -100, 1]

fn with_tool(scene: fn()) {
  loads = loads_csv(seasons)
  files: [(Str, [u8])] = [("site", settings_json), ("holes", holes_csv), ("loads", loads.bytes)]
  scenarios.run(main, autostart: false, files: files, scene)
}

// The same site as in the files.
fn sample_site() -> Site {
  var site = Site(granite, bore)
  site.add_hole(hole("a", 0.0, 0.0), "in")
  site.add_hole(hole("b", 3.0, 0.0), "in")
  site.add_hole(hole("c, east", 6.0, 0.0, Limits { min_c: 0.0, max_c: 25.0 }), "out")
  site
}

fn lines_of(report: Str) -> List<Text> {
  ran = run_command("site holes loads --report {report}")
  expect ran.exit_code == 0 and ran.stderr == ""
  ran.stdout.lines().map(line => "{line}")
}

fn whole(cell: Str) -> Int {
  cell.replace(",", "").to_int() else panic("not a whole number")
}

fn is_rounded(cell: Str, celsius: F64, to: F64) -> Bool {
  cell.to_float() is some(printed) and printed.is_near(celsius, to / 2.0 + 1e-6)
}

// Whether three cells are the mean wall and the lowest and highest fluid temperature.
fn summarizes(cells: [Str], readings: [plain.Reading], to: F64) -> Bool {
  var total = 0.0, lowest = 1e9, highest = -1e9
  for reading in readings {
    total += reading.wall
    (lowest, highest) = (min(lowest, reading.fluid), max(highest, reading.fluid))
  }

  cells.size == 3
    and is_rounded(cells[0], total / F64(readings.size), to)
    and is_rounded(cells[1], lowest, to)
    and is_rounded(cells[2], highest, to)
}

test "all four reports add up, and agree with plain summation" (seed: u64) with scenarios {
  var rng = random.new(seed)
  year = List.filled_by(12, _ => rng.below(40_000) - 15_000)
  requests = year + year + List.filled(12, 0)
  with_tool(() => {
    write_file("loads", loads_csv(year))
    months = lines_of("months")
    expect months.size == 1 + 36
    rows = months[1..].map(line => line.split(',').list())
    loads: List<List<Int>> = rows.map(row => row[2..4].map(cell => whole(cell)))
    expected = plain.temperatures(sample_site(), loads)
    for month, row in rows {
      expect whole(row[1]) == requests[month]
      expect loads[month].sum() + whole(row[4]) == requests[month]
      expect summarizes(row[5..], expected[month], 0.001)
    }

    groups = lines_of("groups")
    expect groups.size == 1 + 36 * 2
    for index, line in groups[1..] {
      (month, group, cells) = (index / 2, index % 2, line.split(',').list())
      expect cells[..3].join(",") == "{rows[month][0]},{["in", "out"][group]},{loads[month][group]}"
      fluid_c = plain.group_fluids(sample_site(), expected[month])[group]
      expect is_rounded(cells[3], fluid_c, 0.001) and cells[4..] == [""]
    }

    holes = lines_of("holes")
    expect holes.size == 1 + 36 * 3
    for index, line in holes[1..] {
      name = ["a", "b", "\"c, east\""][index % 3]
      some(rest) = line.strip_prefix("{rows[index / 3][0]},{name},") else panic("a wrong label")
      (wall, some(fluid)) = rest.cut(',') else panic("a missing cell")
      reading = expected[index / 3][index % 3]
      expect is_rounded(wall, reading.wall, 0.001) and is_rounded(fluid, reading.fluid, 0.001)
    }

    years = lines_of("years")
    expect years.size == 2 + 3 + 1
    for index, (start, end) in [(0, 12), (12, 24), (24, 36), (0, 36)] {
      cells = years[2 + index].words().list()
      met = loads[start..end].map(month => month.sum())
      (stored, drawn) = (met.sum(kwh => max(kwh, 0)), met.sum(kwh => max(-kwh, 0)))
      expect (whole(cells[1]), whole(cells[3])) == (stored, drawn)
      expect stored + whole(cells[2]) == requests[start..end].sum(kwh => max(kwh, 0))
      expect drawn + whole(cells[4]) == requests[start..end].sum(kwh => max(-kwh, 0))
      expect summarizes(cells[5..], expected[start..end].flat_map(month => month), 0.1)
    }
  })
}

test "each report's headings and labels" with scenarios {
  with_tool(() => {
    years = lines_of("years")
    expect run_command("site holes loads").stdout.lines() == years.map(line => line[..])
    expect years[0].words().list().join(" ")
      == "Year from Stored Unmet Drawn Unmet Mean wall Min fluid Max fluid"
    expect years[2..].map(line => line.cut(' ').0).join(" ") == "2030-05 2031-05 2032-05 All"

    months = lines_of("months")
    expect months[0]
      == "month,request_kwh,load_in_kwh,load_out_kwh,unmet_kwh,mean_wall_c,min_fluid_c,max_fluid_c"
    expect months[1].starts_with("2030-05,9000,") and months[36].starts_with("2033-04,0,0,0,0,")
    expect lines_of("groups")[0] == "month,group,load_kwh,fluid_c,network_c"
    expect lines_of("holes")[0] == "month,hole,wall_c,fluid_c"
  })
}

test "a group's name is quoted as a hole's is" with scenarios {
  name = each(`"a, b"`, `"6"" pipe"`, "=1+1", "#1", "söder")
  with_tool(() => {
    write_file("holes", "name,x_m,y_m,group\n{name},0,0,{name}\n")
    expect lines_of("holes")[1].starts_with("2030-05,{name},")
    expect lines_of("groups")[1].starts_with("2030-05,{name},9000,")
  })
}

test "each way of failing has its exit code, and prints no plan" with scenarios {
  with_tool(() => {
    write_file("empty", "")
    expect run_command("site empty loads")
      == CommandResult { exit_code: 1, stderr: "borehole: empty: there are no holes\n" }
    expect run_command("site holes x")
      == CommandResult { exit_code: 2, stderr: "borehole: x: no such file or folder\n" }
    expect run_command("site holes loads --report days").exit_code == 2
    expect run_command("--help").stdout.contains("usage")
  })
}

test "a reader that goes away ends the tool with 141" with scenarios {
  with_tool(() => {
    process = start_command("site holes loads")
    process.close_output()
    expect process.wait_for_exit(1m) == 141
  })
}

// The site is built here, since its file would be refused.
fn plan_a_wide_hole() {
  var site = Site(samples.insulator, samples.wide_bore)
  site.add_hole(hole("a", 0.0, 0.0), "a")
  loads = loads_csv(List.filled(12, 0) + List.filled(12, 999_999_999_999_999))
  schedule = input.read_loads(loads, input.read_settings(settings_json))
  tables = Tables(site, schedule.requests.size)
  warn_of_shortfall(schedule.months, planner.plan(site, tables, schedule.requests, _ => Details {}))
}

fn wide_main() -> u8 {
  plan_a_wide_hole() catch _ { return 1 }
  0
}

test "a plan that fell back on halving comes with a warning" with scenarios {
  scenarios.run(wide_main, autostart: false, () => {
    expect run_command("") == CommandResult {
      exit_code: 0,
      stderr: "borehole: warning: from 2031-05, rounding may leave demand unmet that the field could take\n",
    }
  })
}

// The owner's examples all have this site.
fn site_json(years: Int, rest_years: Int) -> Text {
  settings = input.Settings {
    soil: Soil { ..granite, temperature_c: 9.0 },
    bore: Bore { ..bore, length_m: 35.0 },
    limits: Limits { min_c: 4.0, max_c: 80.0 },
    years,
    rest_years,
  }

  json.encode(settings)
}

fn expect_report(kind: Str, site: Str, holes: Str, loads: Str, expected: Str) {
  files: [(Str, [u8])] = [("site", site), ("holes", holes), ("loads", loads)]
  scenarios.run(main, autostart: false, files: files, () => {
    expect run_command("site holes loads --report {kind}")
      == CommandResult { exit_code: 0, stdout: expected }
  })
}

test "the report by group needs no network temperatures, and has the years of rest" with scenarios {
  holes = """
    name,x_m,y_m,group
    A1,0,0,south
    B1,3,0,north
    A2,0,2.5,south

    """
  loads = """
    month,kwh
    2030-05,3000
    2030-06,6000
    2030-07,9000
    2030-08,14000
    2030-09,2000
    2030-10,0
    2030-11,-500
    2030-12,-2000
    2031-01,-4000
    2031-02,-4000
    2031-03,-1000
    2031-04,-100

    """
  expected = """
    month,group,load_kwh,fluid_c,network_c
    2030-05,south,1975,22.907,
    2030-05,north,1025,23.043,
    2030-06,south,3947,38.538,
    2030-06,north,2053,38.731,
    2030-07,south,5910,55.233,
    2030-07,north,3090,55.601,
    2030-08,south,8781,79.147,
    2030-08,north,4619,79.995,
    2030-09,south,1306,31.638,
    2030-09,north,694,31.093,
    2030-10,south,0,19.459,
    2030-10,north,0,18.975,
    2030-11,south,-332,14.508,
    2030-11,north,-168,14.273,
    2030-12,south,-1327,5.632,
    2030-12,north,-673,5.597,
    2031-01,south,-1247,4.061,
    2031-01,north,-644,4.007,
    2031-02,south,-1043,4.088,
    2031-02,north,-546,4.006,
    2031-03,south,-654,5.942,
    2031-03,north,-346,5.881,
    2031-04,south,-65,9.710,
    2031-04,north,-35,9.748,
    2031-05,south,0,10.313,
    2031-05,north,0,10.335,
    2031-06,south,0,10.367,
    2031-06,north,0,10.372,
    2031-07,south,0,10.349,
    2031-07,north,0,10.347,
    2031-08,south,0,10.302,
    2031-08,north,0,10.297,
    2031-09,south,0,10.244,
    2031-09,north,0,10.238,
    2031-10,south,0,10.183,
    2031-10,north,0,10.177,
    2031-11,south,0,10.122,
    2031-11,north,0,10.116,
    2031-12,south,0,10.064,
    2031-12,north,0,10.058,
    2032-01,south,0,10.009,
    2032-01,north,0,10.003,
    2032-02,south,0,9.957,
    2032-02,north,0,9.952,
    2032-03,south,0,9.909,
    2032-03,north,0,9.904,
    2032-04,south,0,9.863,
    2032-04,north,0,9.859,

    """
  expect_report("groups", site_json(1, 1), holes, loads, expected)
}
