// These tests run the real main on a simulated machine. The owner's cases, which each give a whole
// report, are in cases/.
import random
import server/scenarios { CommandResult, run_command, start_command, write_file }
import ./plain
import ./samples { bore, granite, hole, loads_csv, settings_json }
import ./site { Limits, Site }

const holes_csv = "name,x_m,y_m,group,max_c\na,0,0,in,\nb,3,0,in,\n\"c, east\",6,0,out,25\n"
const seasons = [9000, 30_000, 12_000, 5000, 0, -500, -4000, -20_000, -6000, -3000, -100, 1]

fn with_tool(scene: fn()) {
  loads = loads_csv(seasons)
  files: [(Str, [u8])] = [("site", settings_json), ("holes", holes_csv), ("loads", loads.bytes)]
  scenarios.run(main, autostart: false, files: files, scene)
}

pub data Files { site: Text, holes: Text, loads: Text }

pub fn expect_result(written: Files, options: Str, expected: CommandResult) {
  Files { site, holes, loads } = written
  files: [(Str, [u8])] = [("site", site), ("holes", holes), ("loads", loads)]
  scenarios.run(main, autostart: false, files: files, () => {
    expect run_command("site holes loads {options}") == expected
  })
}

pub fn expect_output(files: Files, options: Str, expected: Str) {
  expect_result(files, options, CommandResult { exit_code: 0, stdout: expected })
}

// The same site as in `with_tool`'s files.
fn sample_site() -> Site {
  var site = Site(granite, bore)
  site.add_hole(hole("a", 0.0, 0.0), "in")
  site.add_hole(hole("b", 3.0, 0.0), "in")
  site.add_hole(hole("c, east", 6.0, 0.0, Limits { min_c: 0.0, max_c: 25.0 }), "out")
  site
}

fn lines_of(report: Str, options: Str = "") -> List<Text> {
  ran = run_command("site holes loads --report {report} {options}")
  expect ran.exit_code == 0 and ran.stderr == ""
  ran.stdout.lines().map(line => "{line}")
}

fn whole(cell: Str) -> Int {
  cell.replace(",", "").to_int() else panic("not a whole number")
}

fn is_rounded(cell: Str, celsius: F64, to: F64) -> Bool {
  cell.to_float() is some(printed) and printed.is_near(celsius, to / 2.0 + 1e-6)
}

// Whether three cells are the mean wall and the lowest and highest fluid temperature.
fn summarizes(cells: [Str], readings: [plain.Reading], to: F64) -> Bool {
  var total = 0.0, lowest = 1e9, highest = -1e9
  for reading in readings {
    total += reading.wall_c
    (lowest, highest) = (min(lowest, reading.fluid_c), max(highest, reading.fluid_c))
  }

  cells.size == 3
    and is_rounded(cells[0], total / F64(readings.size), to)
    and is_rounded(cells[1], lowest, to)
    and is_rounded(cells[2], highest, to)
}

test "all four reports add up, and agree with plain summation" (seed: u64) with scenarios {
  var rng = random.new(seed)
  year = List.filled_by(12, _ => rng.below(40_000) - 15_000)
  requests = year + year + List.filled(12, 0)
  option = each("", "--store-first in", "--store-first out")
  with_tool(() => {
    write_file("loads", loads_csv(year))
    months = lines_of("months", option)
    expect months.size == 1 + 36
    rows = months[1..].map(line => line.split(',').list())
    loads: List<List<Int>> = rows.map(row => row[2..4].map(cell => whole(cell)))
    expected = plain.temperatures(sample_site(), loads)
    for month, row in rows {
      expect whole(row[1]) == requests[month]
      expect loads[month].sum() + whole(row[4]) == requests[month]
      expect summarizes(row[5..], expected[month], 0.001)
    }

    groups = lines_of("groups", option)
    expect groups.size == 1 + 36 * 2
    for index, line in groups[1..] {
      (month, group, cells) = (index / 2, index % 2, line.split(',').list())
      expect cells[..3].join(",") == "{rows[month][0]},{["in", "out"][group]},{loads[month][group]}"
      fluid_c = plain.group_fluids(sample_site(), expected[month])[group]
      expect is_rounded(cells[3], fluid_c, 0.001) and cells[4..] == [""]
    }

    holes = lines_of("holes", option)
    expect holes.size == 1 + 36 * 3
    for index, line in holes[1..] {
      name = ["a", "b", "\"c, east\""][index % 3]
      some(rest) = line.strip_prefix("{rows[index / 3][0]},{name},") else panic("a wrong label")
      (wall, some(fluid)) = rest.cut(',') else panic("a missing cell")
      reading = expected[index / 3][index % 3]
      expect is_rounded(wall, reading.wall_c, 0.001) and is_rounded(fluid, reading.fluid_c, 0.001)
    }

    years = lines_of("years", option)
    expect years.size == 2 + 3 + 1
    for index, (start, end) in [(0, 12), (12, 24), (24, 36), (0, 36)] {
      cells = years[2 + index].words().list()
      met = loads[start..end].map(month => month.sum())
      (stored, drawn) = (met.sum(kwh => max(kwh, 0)), met.sum(kwh => max(-kwh, 0)))
      expect (whole(cells[1]), whole(cells[3])) == (stored, drawn)
      expect stored + whole(cells[2]) == requests[start..end].sum(kwh => max(kwh, 0))
      expect drawn + whole(cells[4]) == requests[start..end].sum(kwh => max(-kwh, 0))
      expect summarizes(cells[5..], expected[start..end].flat_map(month => month), 0.1)
    }
  })
}

test "each report's headings and labels" with scenarios {
  with_tool(() => {
    years = lines_of("years")
    expect run_command("site holes loads").stdout.lines() == years.map(line => line[..])
    expect years[0].words().list().join(" ")
      == "Year from Stored Unmet Drawn Unmet Mean wall Min fluid Max fluid"
    expect years[2..].map(line => line.cut(' ').0).join(" ") == "2030-05 2031-05 2032-05 All"

    months = lines_of("months")
    expect months[0]
      == "month,request_kwh,load_in_kwh,load_out_kwh,unmet_kwh,mean_wall_c,min_fluid_c,max_fluid_c"
    expect months[1].starts_with("2030-05,9000,") and months[36].starts_with("2033-04,0,0,0,0,")
    expect lines_of("groups")[0] == "month,group,load_kwh,fluid_c,network_c"
    expect lines_of("holes")[0] == "month,hole,wall_c,fluid_c"
  })
}

test "a group's name is quoted as a hole's is" with scenarios {
  name = each(`"a, b"`, `"6"" pipe"`, "=1+1", "#1", "söder")
  with_tool(() => {
    write_file("holes", "name,x_m,y_m,group\n{name},0,0,{name}\n")
    expect lines_of("holes")[1].starts_with("2030-05,{name},")
    expect lines_of("groups")[1].starts_with("2030-05,{name},9000,")
  })
}

test "a blank network column changes no report" with scenarios {
  kind = each("years", "months", "groups", "holes")
  with_tool(() => {
    expected = lines_of(kind)
    write_file("loads", loads_csv(seasons, [""]))
    expect lines_of(kind) == expected
  })
}

test "each way of failing has its exit code, and prints no plan" with scenarios {
  with_tool(() => {
    write_file("empty", "")
    expect run_command("site empty loads")
      == CommandResult { exit_code: 1, stderr: "borehole: empty: there are no holes\n" }
    expect run_command("site holes x")
      == CommandResult { exit_code: 2, stderr: "borehole: x: no such file or folder\n" }
    expect run_command("site holes loads --report days").exit_code == 2
    help = run_command("--help").stdout
    expect help.contains("usage") and help.contains("network_c") and help.contains("groups, holes")
    expect help.contains("--store-first GROUP")
  })
}

test "a network temperature that isn't one is refused, with its column and line" with scenarios {
  (cell, problem) = each(("warm", "must be a number"), ("1000.5", "must be from -273.15 to 1000"))
  with_tool(() => {
    write_file("loads", loads_csv(List.filled(12, 1000), ["60", "60", "60", cell]))
    expect run_command("site holes loads") == CommandResult {
      exit_code: 1,
      stderr: "borehole: loads: network_c: {problem}, on line 5\n",
    }
  })
}

test "a reader that goes away ends the tool with 141" with scenarios {
  with_tool(() => {
    process = start_command("site holes loads")
    process.close_output()
    expect process.wait_for_exit(1m) == 141
  })
}

// The site is built here, since its file would be refused.
fn plan_a_wide_hole() {
  var site = Site(samples.insulator, samples.wide_bore)
  site.add_hole(hole("a", 0.0, 0.0), "a")
  loads = loads_csv(List.filled(12, 0) + List.filled(12, 999_999_999_999_999))
  schedule = input.read_loads(loads, input.read_settings(settings_json))
  tables = Tables(site, schedule.requests.size)
  warn_of_shortfall(
    schedule.months,
    planner.plan(site, tables, schedule.requests, schedule.networks, _ => Details {}),
  )
}

fn wide_main() -> u8 {
  plan_a_wide_hole() catch _ { return 1 }
  0
}

test "a plan that fell back on halving comes with a warning" with scenarios {
  scenarios.run(wide_main, autostart: false, () => {
    expect run_command("") == CommandResult {
      exit_code: 0,
      stderr: "borehole: warning: from 2031-05, rounding may leave demand unmet that the field could take\n",
    }
  })
}
