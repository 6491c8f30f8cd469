// These tests run the real main on a simulated machine.
import json
import random
import server/scenarios { CommandResult, run_command, start_command, write_file }
import ./plain
import ./samples { bore, granite, hole, loads_csv, settings_json }
import ./site { Bore, Limits, Site, Soil }

const holes_csv = "name,x_m,y_m,group,max_c\na,0,0,in,\nb,3,0,in,\n\"c, east\",6,0,out,25\n"
const seasons = [9000, 30_000, 12_000, 5000, 0, -500, -4000, -20_000, -6000, -3000, -100, 1]

fn with_tool(scene: fn()) {
  loads = loads_csv(seasons)
  files: [(Str, [u8])] = [("site", settings_json), ("holes", holes_csv), ("loads", loads.bytes)]
  scenarios.run(main, autostart: false, files: files, scene)
}

// The same site as in the files.
fn sample_site() -> Site {
  var site = Site(granite, bore)
  site.add_hole(hole("a", 0.0, 0.0), "in")
  site.add_hole(hole("b", 3.0, 0.0), "in")
  site.add_hole(hole("c, east", 6.0, 0.0, Limits { min_c: 0.0, max_c: 25.0 }), "out")
  site
}

// Other options may follow the report's name.
fn lines_of(report: Str) -> List<Text> {
  ran = run_command("site holes loads --report {report}")
  expect ran.exit_code == 0 and ran.stderr == ""
  ran.stdout.lines().map(line => "{line}")
}

fn whole(cell: Str) -> Int {
  cell.replace(",", "").to_int() else panic("not a whole number")
}

fn is_rounded(cell: Str, celsius: F64, to: F64) -> Bool {
  cell.to_float() is some(printed) and printed.is_near(celsius, to / 2.0 + 1e-6)
}

// Whether three cells are the mean wall and the lowest and highest fluid temperature.
fn summarizes(cells: [Str], readings: [plain.Reading], to: F64) -> Bool {
  var total = 0.0, lowest = 1e9, highest = -1e9
  for reading in readings {
    total += reading.wall
    (lowest, highest) = (min(lowest, reading.fluid), max(highest, reading.fluid))
  }

  cells.size == 3
    and is_rounded(cells[0], total / F64(readings.size), to)
    and is_rounded(cells[1], lowest, to)
    and is_rounded(cells[2], highest, to)
}

test "all four reports add up, and agree with plain summation" (seed: u64) with scenarios {
  var rng = random.new(seed)
  year = List.filled_by(12, _ => rng.below(40_000) - 15_000)
  requests = year + year + List.filled(12, 0)
  option = each("", "--store-first in", "--store-first out")
  with_tool(() => {
    write_file("loads", loads_csv(year))
    months = lines_of("months {option}")
    expect months.size == 1 + 36
    rows = months[1..].map(line => line.split(',').list())
    loads: List<List<Int>> = rows.map(row => row[2..4].map(cell => whole(cell)))
    expected = plain.temperatures(sample_site(), loads)
    for month, row in rows {
      expect whole(row[1]) == requests[month]
      expect loads[month].sum() + whole(row[4]) == requests[month]
      expect summarizes(row[5..], expected[month], 0.001)
    }

    groups = lines_of("groups {option}")
    expect groups.size == 1 + 36 * 2
    for index, line in groups[1..] {
      (month, group, cells) = (index / 2, index % 2, line.split(',').list())
      expect cells[..3].join(",") == "{rows[month][0]},{["in", "out"][group]},{loads[month][group]}"
      fluid_c = plain.group_fluids(sample_site(), expected[month])[group]
      expect is_rounded(cells[3], fluid_c, 0.001) and cells[4..] == [""]
    }

    holes = lines_of("holes {option}")
    expect holes.size == 1 + 36 * 3
    for index, line in holes[1..] {
      name = ["a", "b", "\"c, east\""][index % 3]
      some(rest) = line.strip_prefix("{rows[index / 3][0]},{name},") else panic("a wrong label")
      (wall, some(fluid)) = rest.cut(',') else panic("a missing cell")
      reading = expected[index / 3][index % 3]
      expect is_rounded(wall, reading.wall, 0.001) and is_rounded(fluid, reading.fluid, 0.001)
    }

    years = lines_of("years {option}")
    expect years.size == 2 + 3 + 1
    for index, (start, end) in [(0, 12), (12, 24), (24, 36), (0, 36)] {
      cells = years[2 + index].words().list()
      met = loads[start..end].map(month => month.sum())
      (stored, drawn) = (met.sum(kwh => max(kwh, 0)), met.sum(kwh => max(-kwh, 0)))
      expect (whole(cells[1]), whole(cells[3])) == (stored, drawn)
      expect stored + whole(cells[2]) == requests[start..end].sum(kwh => max(kwh, 0))
      expect drawn + whole(cells[4]) == requests[start..end].sum(kwh => max(-kwh, 0))
      expect summarizes(cells[5..], expected[start..end].flat_map(month => month), 0.1)
    }
  })
}

test "each report's headings and labels" with scenarios {
  with_tool(() => {
    years = lines_of("years")
    expect run_command("site holes loads").stdout.lines() == years.map(line => line[..])
    expect years[0].words().list().join(" ")
      == "Year from Stored Unmet Drawn Unmet Mean wall Min fluid Max fluid"
    expect years[2..].map(line => line.cut(' ').0).join(" ") == "2030-05 2031-05 2032-05 All"

    months = lines_of("months")
    expect months[0]
      == "month,request_kwh,load_in_kwh,load_out_kwh,unmet_kwh,mean_wall_c,min_fluid_c,max_fluid_c"
    expect months[1].starts_with("2030-05,9000,") and months[36].starts_with("2033-04,0,0,0,0,")
    expect lines_of("groups")[0] == "month,group,load_kwh,fluid_c,network_c"
    expect lines_of("holes")[0] == "month,hole,wall_c,fluid_c"
  })
}

test "a group's name is quoted as a hole's is" with scenarios {
  name = each(`"a, b"`, `"6"" pipe"`, "=1+1", "#1", "söder")
  with_tool(() => {
    write_file("holes", "name,x_m,y_m,group\n{name},0,0,{name}\n")
    expect lines_of("holes")[1].starts_with("2030-05,{name},")
    expect lines_of("groups")[1].starts_with("2030-05,{name},9000,")
  })
}

test "each way of failing has its exit code, and prints no plan" with scenarios {
  with_tool(() => {
    write_file("empty", "")
    expect run_command("site empty loads")
      == CommandResult { exit_code: 1, stderr: "borehole: empty: there are no holes\n" }
    expect run_command("site holes x")
      == CommandResult { exit_code: 2, stderr: "borehole: x: no such file or folder\n" }
    expect run_command("site holes loads --report days").exit_code == 2
    help = run_command("--help").stdout
    expect help.contains("usage") and help.contains("network_c") and help.contains("groups, holes")
    expect help.contains("--store-first GROUP")
  })
}

test "a reader that goes away ends the tool with 141" with scenarios {
  with_tool(() => {
    process = start_command("site holes loads")
    process.close_output()
    expect process.wait_for_exit(1m) == 141
  })
}

// The site is built here, since its file would be refused.
fn plan_a_wide_hole() {
  var site = Site(samples.insulator, samples.wide_bore)
  site.add_hole(hole("a", 0.0, 0.0), "a")
  loads = loads_csv(List.filled(12, 0) + List.filled(12, 999_999_999_999_999))
  schedule = input.read_loads(loads, input.read_settings(settings_json))
  tables = Tables(site, schedule.requests.size)
  warn_of_shortfall(
    schedule.months,
    planner.plan(site, tables, schedule.requests, schedule.networks, _ => Details {}),
  )
}

fn wide_main() -> u8 {
  plan_a_wide_hole() catch _ { return 1 }
  0
}

test "a plan that fell back on halving comes with a warning" with scenarios {
  scenarios.run(wide_main, autostart: false, () => {
    expect run_command("") == CommandResult {
      exit_code: 0,
      stderr: "borehole: warning: from 2031-05, rounding may leave demand unmet that the field could take\n",
    }
  })
}

// The owner's examples differ in no other settings.
fn site_json(
  years: Int,
  rest_years: Int,
  length_m: F64 = 35.0,
  limits: Limits = Limits { min_c: 4.0, max_c: 80.0 },
) -> Text {
  settings = input.Settings {
    soil: Soil { ..granite, temperature_c: 9.0 },
    bore: Bore { ..bore, length_m },
    limits,
    years,
    rest_years,
  }

  json.encode(settings)
}

fn expect_report(kind: Str, site: Str, holes: Str, loads: Str, expected: Str) {
  files: [(Str, [u8])] = [("site", site), ("holes", holes), ("loads", loads)]
  scenarios.run(main, autostart: false, files: files, () => {
    expect run_command("site holes loads --report {kind}")
      == CommandResult { exit_code: 0, stdout: expected }
  })
}

test "the report by group needs no network temperatures, and has the years of rest" with scenarios {
  holes = """
    name,x_m,y_m,group
    A1,0,0,south
    B1,3,0,north
    A2,0,2.5,south

    """
  loads = """
    month,kwh
    2030-05,3000
    2030-06,6000
    2030-07,9000
    2030-08,14000
    2030-09,2000
    2030-10,0
    2030-11,-500
    2030-12,-2000
    2031-01,-4000
    2031-02,-4000
    2031-03,-1000
    2031-04,-100

    """
  expected = """
    month,group,load_kwh,fluid_c,network_c
    2030-05,south,1975,22.907,
    2030-05,north,1025,23.043,
    2030-06,south,3947,38.538,
    2030-06,north,2053,38.731,
    2030-07,south,5910,55.233,
    2030-07,north,3090,55.601,
    2030-08,south,8781,79.147,
    2030-08,north,4619,79.995,
    2030-09,south,1306,31.638,
    2030-09,north,694,31.093,
    2030-10,south,0,19.459,
    2030-10,north,0,18.975,
    2030-11,south,-332,14.508,
    2030-11,north,-168,14.273,
    2030-12,south,-1327,5.632,
    2030-12,north,-673,5.597,
    2031-01,south,-1247,4.061,
    2031-01,north,-644,4.007,
    2031-02,south,-1043,4.088,
    2031-02,north,-546,4.006,
    2031-03,south,-654,5.942,
    2031-03,north,-346,5.881,
    2031-04,south,-65,9.710,
    2031-04,north,-35,9.748,
    2031-05,south,0,10.313,
    2031-05,north,0,10.335,
    2031-06,south,0,10.367,
    2031-06,north,0,10.372,
    2031-07,south,0,10.349,
    2031-07,north,0,10.347,
    2031-08,south,0,10.302,
    2031-08,north,0,10.297,
    2031-09,south,0,10.244,
    2031-09,north,0,10.238,
    2031-10,south,0,10.183,
    2031-10,north,0,10.177,
    2031-11,south,0,10.122,
    2031-11,north,0,10.116,
    2031-12,south,0,10.064,
    2031-12,north,0,10.058,
    2032-01,south,0,10.009,
    2032-01,north,0,10.003,
    2032-02,south,0,9.957,
    2032-02,north,0,9.952,
    2032-03,south,0,9.909,
    2032-03,north,0,9.904,
    2032-04,south,0,9.863,
    2032-04,north,0,9.859,

    """
  expect_report("groups", site_json(1, 1), holes, loads, expected)
}

test "one hole only works at temperatures that the network can use" with scenarios {
  holes = """
    name,x_m,y_m,group
    A1,0,0,only

    """
  loads = """
    month,kwh,network_c
    2030-05,1000,60
    2030-06,5000,60
    2030-07,5000,45.5
    2030-08,5000,
    2030-09,500,10
    2030-10,0,30
    2030-11,-100,11
    2030-12,-3000,10
    2031-01,-3000,35
    2031-02,-3000,
    2031-03,-3000,-5
    2031-04,100,8.5

    """
  expected = """
    month,group,load_kwh,fluid_c,network_c
    2030-05,only,1000,22.152,60.000
    2030-06,only,3816,59.990,60.000
    2030-07,only,2507,45.490,45.500
    2030-08,only,5000,78.829,
    2030-09,only,0,15.602,10.000
    2030-10,only,0,13.182,30.000
    2030-11,only,-81,11.009,11.000
    2030-12,only,-103,10.005,10.000
    2031-01,only,0,10.875,35.000
    2031-02,only,-502,4.013,
    2031-03,only,-456,4.006,-5.000
    2031-04,only,0,9.645,8.500

    """
  expect_report("groups", site_json(1, 0), holes, loads, expected)
}

test "a core and an edge share what the network can use" with scenarios {
  holes = """
    name,x_m,y_m,group
    A1,0,0,core
    A2,2,0,core
    A3,1,1.7,core
    B1,-2.5,-1,edge
    B2,4.2,-1.3,edge
    B3,1.2,4.6,edge
    B4,1,-2.4,edge

    """
  loads = """
    month,kwh,network_c
    2030-05,30000,70
    2030-06,30000,75
    2030-07,30000,75
    2030-08,30000,70
    2030-09,10000,65
    2030-10,-500,30
    2030-11,-6000,25
    2030-12,-6000,22
    2031-01,-6000,20.5
    2031-02,-6000,18
    2031-03,-2000,15
    2031-04,-1000,12

    """
  expected = """
    month,group,load_kwh,fluid_c,network_c
    2030-05,core,11104,69.996,70.000
    2030-05,edge,17272,69.997,70.000
    2030-06,core,9410,74.999,75.000
    2030-06,edge,16039,74.998,75.000
    2030-07,core,7947,74.995,75.000
    2030-07,edge,14189,74.590,75.000
    2030-08,core,6213,69.996,70.000
    2030-08,edge,11811,69.997,70.000
    2030-09,core,3362,55.862,65.000
    2030-09,edge,6638,53.771,65.000
    2030-10,core,-500,32.482,30.000
    2030-10,edge,0,29.548,30.000
    2030-11,core,-793,25.002,25.000
    2030-11,edge,-168,25.003,25.000
    2030-12,core,-568,22.004,22.000
    2030-12,edge,-216,22.003,22.000
    2031-01,core,-328,20.503,20.500
    2031-01,edge,-53,20.503,20.500
    2031-02,core,-439,18.001,18.000
    2031-02,edge,-340,18.001,18.000
    2031-03,core,-677,15.003,15.000
    2031-03,edge,-812,15.000,15.000
    2031-04,core,-415,14.729,12.000
    2031-04,edge,-585,14.492,12.000

    """
  expect_report("groups", site_json(1, 0), holes, loads, expected)
}

test "an edge that the core cools past the network rests, and doesn't hold the core back"
    with scenarios {
  holes = """
    name,x_m,y_m,group,max_c
    A1,0,0,core,
    A2,1.5,0,core,
    A3,0.7,1.3,core,
    B1,0.8,-1.8,edge,41

    """
  loads = """
    month,kwh,network_c
    2030-05,20000,75
    2030-06,20000,75
    2030-07,20000,75
    2030-08,20000,75
    2030-09,20000,75
    2030-10,-8000,26.1
    2030-11,0,
    2030-12,0,
    2031-01,0,
    2031-02,0,
    2031-03,0,
    2031-04,0,

    """
  expected = """
    month,group,load_kwh,fluid_c,network_c
    2030-05,core,11965,74.995,75.000
    2030-05,edge,1696,40.992,75.000
    2030-06,core,10235,74.996,75.000
    2030-06,edge,1175,40.993,75.000
    2030-07,core,9484,74.996,75.000
    2030-07,edge,928,40.999,75.000
    2030-08,core,9048,74.995,75.000
    2030-08,edge,778,40.987,75.000
    2030-09,core,8756,74.996,75.000
    2030-09,edge,676,40.988,75.000
    2030-10,core,-420,26.102,26.100
    2030-10,edge,0,25.835,26.100
    2030-11,core,0,22.378,
    2030-11,edge,0,21.438,
    2030-12,core,0,19.479,
    2030-12,edge,0,18.908,
    2031-01,core,0,17.601,
    2031-01,edge,0,17.217,
    2031-02,core,0,16.277,
    2031-02,edge,0,16.001,
    2031-03,core,0,15.291,
    2031-03,edge,0,15.082,
    2031-04,core,0,14.525,
    2031-04,edge,0,14.363,

    """
  expect_report("groups", site_json(1, 0), holes, loads, expected)
}

test "a hole's limits hold beside the network's, and a month may be wholly unmet" with scenarios {
  holes = """
    name,x_m,y_m,group,min_c,max_c
    A1,0,0,west,,
    A2,2,0,west,,
    B1,3.6,0.5,east,8.5,30
    C1,12,1,far,,

    """
  loads = """
    month,kwh,network_c
    2030-05,9000,65
    2030-06,9000,65
    2030-07,9000,
    2030-08,4000,17
    2030-09,4000,90
    2030-10,-5000,16
    2030-11,-5000,14
    2030-12,-5000,12
    2031-01,-5000,2
    2031-02,-300,2
    2031-03,0,
    2031-04,2000,40

    """
  expected = """
    month,request_kwh,load_west_kwh,load_east_kwh,load_far_kwh,unmet_kwh,mean_wall_c,min_fluid_c,max_fluid_c
    2030-05,9000,5317,779,2904,0,32.418,23.309,47.610
    2030-06,9000,5321,674,3005,0,35.939,25.374,51.848
    2030-07,9000,5479,393,3128,0,38.100,24.067,55.167
    2030-08,4000,0,50,225,3725,17.017,16.993,17.780
    2030-09,4000,2445,175,1380,0,24.596,18.709,32.499
    2030-10,-5000,0,0,0,-5000,14.652,13.010,15.501
    2030-11,-5000,0,0,0,-5000,13.375,12.132,13.939
    2030-12,-5000,-125,-70,0,-4805,12.113,11.677,12.087
    2031-01,-5000,-1136,-227,-560,-3077,7.027,4.008,8.513
    2031-02,-300,-177,-28,-95,0,10.159,9.439,10.712
    2031-03,0,0,0,0,0,10.836,10.606,11.046
    2031-04,2000,1072,327,601,0,15.994,16.070,18.877

    """
  expect_report("months", site_json(1, 0), holes, loads, expected)
}

test "the network's temperatures repeat with the last twelve months" with scenarios {
  holes = """
    name,x_m,y_m,group
    A1,0,0,core
    A2,2,0,core
    A3,1,1.7,core
    B1,-2.5,-1,edge
    B2,4.2,-1.3,edge
    B3,1.2,4.6,edge
    B4,1,-2.4,edge

    """
  loads = """
    month,kwh,network_c
    2030-05,5000,
    2030-06,12000,50
    2030-07,25000,75
    2030-08,25000,75
    2030-09,20000,70
    2030-10,8000,60
    2030-11,-1000,28
    2030-12,-5000,26
    2031-01,-8000,25
    2031-02,-9000,24
    2031-03,-7000,22
    2031-04,-3000,
    2031-05,2000,45
    2031-06,15000,60

    """
  expected = """
    Year from   Stored   Unmet   Drawn   Unmet  Mean wall  Min fluid  Max fluid
                   kWh     kWh     kWh     kWh         °C         °C         °C
    2030-05     92,979   2,021   4,129  28,871       33.0       11.0       79.9
    2031-05     88,362   6,638   5,517  27,483       36.3       13.4       79.9
    2032-05     85,837   9,163   6,968  26,032       37.2       14.4       79.8
    2033-05          0       0       0       0       16.7       14.5       19.4
    All        267,178  17,822  16,614  82,386       30.8       11.0       79.9

    """
  expect_report("years", site_json(3, 1), holes, loads, expected)
}

test "a network temperature that isn't one is refused, with its column and line" with scenarios {
  (cell, problem) = each(("warm", "must be a number"), ("1000.5", "must be from -273.15 to 1000"))
  with_tool(() => {
    write_file("loads", loads_csv(List.filled(12, 1000), ["60", "60", "60", cell]))
    expect run_command("site holes loads") == CommandResult {
      exit_code: 1,
      stderr: "borehole: loads: network_c: {problem}, on line 5\n",
    }
  })
}

test "a blank network column changes no report" with scenarios {
  kind = each("years", "months", "groups", "holes")
  with_tool(() => {
    expected = lines_of(kind)
    write_file("loads", loads_csv(seasons, [""]))
    expect lines_of(kind) == expected
  })
}

fn deep_site_json(years: Int, rest_years: Int) -> Text {
  site_json(years, rest_years, 120.0, Limits { min_c: 6.0, max_c: 70.0 })
}

const core_and_edge_csv = """
  name,x_m,y_m,group
  A,0,0,core
  B,4,0,core
  C,-4.5,1,edge
  D,8.5,-0.5,edge
  E,2,5,edge

  """

const far_apart_csv = """
  name,x_m,y_m,group,max_c
  A,0,0,north,
  B,5,0,north,
  C,2000,0,old,
  D,4000,0,south,40

  """

test "heat that the first group can take alone goes to it alone, and drawing is as usual"
    with scenarios {
  loads = """
    month,kwh
    2030-05,6000
    2030-06,9000
    2030-07,11000
    2030-08,8000
    2030-09,1
    2030-10,0
    2030-11,-2000
    2030-12,-4000
    2031-01,-9000
    2031-02,-3000
    2031-03,-1000
    2031-04,0

    """
  expected = """
    month,request_kwh,load_core_kwh,load_edge_kwh,unmet_kwh,mean_wall_c,min_fluid_c,max_fluid_c
    2030-05,6000,6000,0,0,12.365,9.059,20.729
    2030-06,9000,9000,0,0,14.603,9.332,27.619
    2030-07,11000,11000,0,0,16.437,9.712,32.720
    2030-08,8000,8000,0,0,15.514,10.105,28.044
    2030-09,1,1,0,0,11.377,10.311,12.781
    2030-10,0,0,0,0,10.953,10.275,11.783
    2030-11,-2000,-901,-1099,0,9.554,8.762,9.446
    2030-12,-4000,-1741,-2259,0,8.073,7.039,7.273
    2031-01,-9000,-2050,-2820,-4130,7.148,6.001,6.168
    2031-02,-3000,-1222,-1778,0,7.765,7.038,7.135
    2031-03,-1000,-399,-601,0,8.674,8.419,8.460
    2031-04,0,0,0,0,9.201,9.188,9.208
    2031-05,0,0,0,0,9.234,9.218,9.248
    2031-06,0,0,0,0,9.247,9.226,9.265
    2031-07,0,0,0,0,9.251,9.230,9.271
    2031-08,0,0,0,0,9.250,9.230,9.271
    2031-09,0,0,0,0,9.246,9.228,9.267
    2031-10,0,0,0,0,9.241,9.224,9.261
    2031-11,0,0,0,0,9.235,9.220,9.254
    2031-12,0,0,0,0,9.229,9.215,9.247
    2032-01,0,0,0,0,9.222,9.209,9.240
    2032-02,0,0,0,0,9.216,9.203,9.232
    2032-03,0,0,0,0,9.210,9.197,9.225
    2032-04,0,0,0,0,9.203,9.192,9.218

    """
  expect_report(
    "months --store-first core",
    deep_site_json(1, 1),
    core_and_edge_csv,
    loads,
    expected,
  )
}

test "the others share what the first group can't take" with scenarios {
  loads = """
    month,kwh
    2030-05,10000
    2030-06,20001
    2030-07,30000
    2030-08,90000
    2030-09,500
    2030-10,0
    2030-11,-1500
    2030-12,-30000
    2031-01,-700
    2031-02,0
    2031-03,0
    2031-04,25000

    """
  expected = """
    month,request_kwh,load_north_kwh,load_old_kwh,load_south_kwh,unmet_kwh,mean_wall_c,min_fluid_c,max_fluid_c
    2030-05,10000,0,10000,0,0,15.808,9.000,47.639
    2030-06,20001,3865,15149,987,0,23.247,12.814,69.999
    2030-07,30000,12384,14450,3166,0,31.117,21.476,69.999
    2030-08,90000,30276,14043,7784,37897,47.639,39.998,69.999
    2030-09,500,0,500,0,0,14.996,11.471,18.767
    2030-10,0,0,0,0,0,12.877,10.510,14.401
    2030-11,-1500,-795,-447,-258,0,10.950,9.097,11.375
    2030-12,-30000,-2902,-1607,-982,-24509,7.567,6.000,6.002
    2031-01,-700,-365,-204,-131,0,10.118,8.921,10.545
    2031-02,0,0,0,0,0,10.428,9.400,11.085
    2031-03,0,0,0,0,0,10.307,9.382,10.894
    2031-04,25000,7677,15342,1981,0,27.240,17.008,69.997

    """
  expect_report("months --store-first old", deep_site_json(1, 0), far_apart_csv, loads, expected)
}

test "the first group takes what the network allows, and rests when it's too hot" with scenarios {
  loads = """
    month,kwh,network_c
    2030-05,5000,45
    2030-06,15000,45
    2030-07,15000,35
    2030-08,4000,10.5
    2030-09,9000,
    2030-10,0,
    2030-11,-1000,9.5
    2030-12,-2000,9
    2031-01,0,
    2031-02,0,
    2031-03,0,
    2031-04,0,

    """
  expected = """
    month,group,load_kwh,fluid_c,network_c
    2030-05,north,0,9.000,45.000
    2030-05,old,5000,28.319,45.000
    2030-05,south,0,9.000,45.000
    2030-06,north,4190,17.127,45.000
    2030-06,old,8998,45.000,45.000
    2030-06,south,1812,16.001,45.000
    2030-07,north,5997,21.268,35.000
    2030-07,old,5969,34.997,35.000
    2030-07,south,3034,21.170,35.000
    2030-08,north,83,10.498,10.500
    2030-08,old,0,12.263,10.500
    2030-08,south,127,10.498,10.500
    2030-09,north,0,9.951,
    2030-09,old,9000,45.926,
    2030-09,south,0,9.648,
    2030-10,north,0,9.741,
    2030-10,old,0,12.837,
    2030-10,south,0,9.465,
    2030-11,north,-56,9.500,9.500
    2030-11,old,-540,9.501,9.500
    2030-11,south,0,9.363,9.500
    2030-12,north,-261,9.002,9.000
    2030-12,old,-481,9.002,9.000
    2030-12,south,-77,9.001,9.000
    2031-01,north,0,9.403,
    2031-01,old,0,10.436,
    2031-01,south,0,9.234,
    2031-02,north,0,9.365,
    2031-02,old,0,10.262,
    2031-02,south,0,9.208,
    2031-03,north,0,9.330,
    2031-03,old,0,10.113,
    2031-03,south,0,9.185,
    2031-04,north,0,9.301,
    2031-04,old,0,9.994,
    2031-04,south,0,9.167,

    """
  expect_report("groups --store-first old", deep_site_json(1, 0), far_apart_csv, loads, expected)
}

test "a core that's too hot for the network leaves the whole request to the edge" with scenarios {
  loads = """
    month,kwh,network_c
    2030-05,15000,65
    2030-06,15000,65
    2030-07,300,13
    2030-08,2000,40
    2030-09,0,
    2030-10,0,
    2030-11,-500,10
    2030-12,0,
    2031-01,0,
    2031-02,0,
    2031-03,0,
    2031-04,0,

    """
  expected = """
    month,group,load_kwh,fluid_c,network_c
    2030-05,core,15000,38.322,65.000
    2030-05,edge,0,9.175,65.000
    2030-06,core,15000,40.888,65.000
    2030-06,edge,0,9.784,65.000
    2030-07,core,0,13.263,13.000
    2030-07,edge,300,10.672,13.000
    2030-08,core,2000,15.886,40.000
    2030-08,edge,0,10.367,40.000
    2030-09,core,0,11.642,
    2030-09,edge,0,10.328,
    2030-10,core,0,11.100,
    2030-10,edge,0,10.229,
    2030-11,core,-383,10.000,10.000
    2030-11,edge,-92,10.000,10.000
    2030-12,core,0,10.432,
    2030-12,edge,0,10.004,
    2031-01,core,0,10.267,
    2031-01,edge,0,9.920,
    2031-02,core,0,10.132,
    2031-02,edge,0,9.849,
    2031-03,core,0,10.022,
    2031-03,edge,0,9.787,
    2031-04,core,0,9.930,
    2031-04,edge,0,9.733,

    """
  expect_report(
    "groups --store-first core",
    deep_site_json(1, 0),
    core_and_edge_csv,
    loads,
    expected,
  )
}

test "the first group's name is compared exactly" with scenarios {
  holes = """
    name,x_m,y_m,group
    A,0,0,core
    B,6,0,Core
    C,6,5,Core

    """
  loads = """
    month,kwh
    2030-05,4000
    2030-06,7000
    2030-07,8000
    2030-08,6000
    2030-09,2000
    2030-10,-500
    2030-11,-1500
    2030-12,-2500
    2031-01,-3000
    2031-02,-2000
    2031-03,-1000
    2031-04,0

    """
  expected = """
    Year from  Stored  Unmet   Drawn  Unmet  Mean wall  Min fluid  Max fluid
                  kWh    kWh     kWh    kWh         °C         °C         °C
    2030-05    27,000      0  10,337    163       11.2        6.0       26.0
    2031-05    27,000      0  10,487     13       11.3        6.0       26.3
    2032-05    27,000      0  10,500      0       11.5        6.1       26.4
    2033-05         0      0       0      0        9.5        9.4        9.6
    All        81,000      0  31,324    176       10.9        6.0       26.4

    """
  expect_report("years --store-first Core", deep_site_json(3, 1), holes, loads, expected)
}

test "a first group that the holes don't have is a wrong option" with scenarios {
  name = each("Core", "cor", "core,edge", "A", "")
  with_tool(() => {
    write_file("site", deep_site_json(1, 1))
    write_file("holes", core_and_edge_csv)
    write_file("loads", loads_csv([
      6000, 9000, 11_000, 8000, 1, 0, -2000, -4000, -9000, -3000, -1000, 0,
    ]))
    expect run_command("site holes loads --store-first={name}") == CommandResult {
      exit_code: 2,
      stderr: "borehole: --store-first: no hole is in a group named \"{name}\"\n",
    }
  })
}

const three_rings_csv = """
  name,x_m,y_m,group
  A,0,0,core
  B,3,0,core
  C,-3,1,middle
  D,6,-1,middle
  E,1,8,edge
  F,2,-8.5,edge
  G,12,2,edge

  """

test "beside a first group, the others keep the proportions that they'd have without it"
    with scenarios {
  loads = loads_csv([20_000, 39_200, 49_300, 29_300, 3000, 0, -5000, 0, 0, 0, 0, 0])
  expected = """
    month,request_kwh,load_core_kwh,load_middle_kwh,load_edge_kwh,unmet_kwh,mean_wall_c,min_fluid_c,max_fluid_c
    2030-05,20000,20000,0,0,0,17.438,9.000,48.852
    2030-06,39200,28540,4132,6528,0,26.871,17.436,69.999
    2030-07,49300,26146,8809,14345,0,33.190,28.185,69.999
    2030-08,29300,24735,1713,2852,0,27.512,14.636,69.999
    2030-09,3000,3000,0,0,0,17.433,10.959,28.385
    2030-10,0,0,0,0,0,15.124,10.928,19.528
    2030-11,-5000,-1987,-1627,-1386,0,12.249,9.200,13.345
    2030-12,0,0,0,0,0,13.379,10.900,15.501
    2031-01,0,0,0,0,0,13.000,10.945,14.685
    2031-02,0,0,0,0,0,12.666,10.942,14.035
    2031-03,0,0,0,0,0,12.379,10.916,13.515
    2031-04,0,0,0,0,0,12.134,10.878,13.091

    """
  expect_report("months --store-first core", deep_site_json(1, 0), three_rings_csv, loads, expected)
}

test "the split is much the same with the holes reversed and two more kilowatt-hours"
    with scenarios {
  holes = """
    name,x_m,y_m,group
    G,12,2,edge
    F,2,-8.5,edge
    E,1,8,edge
    D,6,-1,middle
    C,-3,1,middle
    B,3,0,core
    A,0,0,core

    """
  loads = loads_csv([20_002, 39_200, 49_300, 29_300, 3000, 0, -5000, 0, 0, 0, 0, 0])
  expected = """
    month,request_kwh,load_edge_kwh,load_middle_kwh,load_core_kwh,unmet_kwh,mean_wall_c,min_fluid_c,max_fluid_c
    2030-05,20002,0,0,20002,0,17.438,9.000,48.856
    2030-06,39200,6527,4133,28540,0,26.871,17.435,70.000
    2030-07,49300,14344,8810,26146,0,33.190,28.184,69.999
    2030-08,29300,2851,1714,24735,0,27.512,14.634,69.999
    2030-09,3000,0,0,3000,0,17.433,10.959,28.386
    2030-10,0,0,0,0,0,15.124,10.928,19.529
    2030-11,-5000,-1385,-1627,-1988,0,12.249,9.202,13.343
    2030-12,0,0,0,0,0,13.379,10.900,15.501
    2031-01,0,0,0,0,0,13.000,10.945,14.685
    2031-02,0,0,0,0,0,12.666,10.942,14.035
    2031-03,0,0,0,0,0,12.380,10.917,13.515
    2031-04,0,0,0,0,0,12.134,10.878,13.091

    """
  expect_report("months --store-first core", deep_site_json(1, 0), holes, loads, expected)
}

test "the others keep their proportions with a network too" with scenarios {
  loads = """
    month,kwh,network_c
    2030-05,15000,55
    2030-06,30300,55
    2030-07,9400,30
    2030-08,2200,15
    2030-09,0,
    2030-10,0,
    2030-11,-800,10
    2030-12,0,
    2031-01,0,
    2031-02,0,
    2031-03,0,
    2031-04,0,

    """
  expected = """
    month,group,load_kwh,fluid_c,network_c
    2030-05,core,15000,38.889,55.000
    2030-05,middle,0,9.813,55.000
    2030-05,edge,0,9.002,55.000
    2030-06,core,21522,54.999,55.000
    2030-06,middle,3402,17.977,55.000
    2030-06,edge,5376,15.983,55.000
    2030-07,core,7324,29.999,30.000
    2030-07,middle,752,14.140,30.000
    2030-07,edge,1324,11.400,30.000
    2030-08,core,70,14.998,15.000
    2030-08,middle,530,13.481,15.000
    2030-08,edge,1600,11.944,15.000
    2030-09,core,0,13.360,
    2030-09,middle,0,12.016,
    2030-09,edge,0,10.100,
    2030-10,core,0,12.496,
    2030-10,middle,0,11.602,
    2030-10,edge,0,10.101,
    2030-11,core,-457,11.002,10.000
    2030-11,middle,-307,10.672,10.000
    2030-11,edge,-36,10.048,10.000
    2030-12,core,0,11.410,
    2030-12,middle,0,10.967,
    2030-12,edge,0,10.067,
    2031-01,core,0,11.140,
    2031-01,middle,0,10.787,
    2031-01,edge,0,10.032,
    2031-02,core,0,10.918,
    2031-02,middle,0,10.631,
    2031-02,edge,0,9.993,
    2031-03,core,0,10.737,
    2031-03,middle,0,10.499,
    2031-03,edge,0,9.954,
    2031-04,core,0,10.585,
    2031-04,middle,0,10.386,
    2031-04,edge,0,9.915,

    """
  expect_report("groups --store-first core", deep_site_json(1, 0), three_rings_csv, loads, expected)
}

test "a month that the field can't meet is shared as it would be with no first group"
    with scenarios {
  holes = """
    name,x_m,y_m,group
    A,0,0,a
    B,2,0,b
    C,4,0.5,c
    D,0.5,2,c
    E,2.5,2,a
    F,4.5,3.8,b

    """
  loads = loads_csv([31_367, 34_900, 200_000, 20_000, 0, 0, 0, 0, 0, 0, 0, 0])
  expected = """
    month,request_kwh,load_a_kwh,load_b_kwh,load_c_kwh,unmet_kwh,mean_wall_c,min_fluid_c,max_fluid_c
    2030-05,31367,0,31366,1,0,26.859,12.478,69.999
    2030-06,34900,3328,27844,3728,0,33.719,23.963,69.999
    2030-07,200000,20177,20900,22952,135971,55.140,61.187,69.999
    2030-08,20000,0,20000,0,0,36.724,26.754,65.626
    2030-09,0,0,0,0,0,23.750,22.097,25.541
    2030-10,0,0,0,0,0,20.310,19.300,21.356
    2030-11,0,0,0,0,0,18.194,17.515,18.878
    2030-12,0,0,0,0,0,16.749,16.261,17.231
    2031-01,0,0,0,0,0,15.695,15.327,16.053
    2031-02,0,0,0,0,0,14.892,14.604,15.169
    2031-03,0,0,0,0,0,14.259,14.027,14.479
    2031-04,0,0,0,0,0,13.746,13.556,13.926

    """
  expect_report("months --store-first b", deep_site_json(1, 0), holes, loads, expected)
}

test "a first group leaves a neighbor with a tight limit room for its share" with scenarios {
  holes = """
    name,x_m,y_m,group,max_c
    A,0,0,core,
    B,3,0,core,
    C,-2.5,0.5,old,25
    E,1,9,edge,
    F,12,2,edge,

    """
  loads = loads_csv([39_500, 30_900, 24_300, 0, -1000, 0, 0, 0, 0, 0, 0, 0])
  expected = """
    month,request_kwh,load_core_kwh,load_old_kwh,load_edge_kwh,unmet_kwh,mean_wall_c,min_fluid_c,max_fluid_c
    2030-05,39500,30533,869,8098,0,31.871,15.277,70.000
    2030-06,30900,27518,259,3123,0,30.564,16.042,69.999
    2030-07,24300,24300,0,0,0,28.629,10.140,66.770
    2030-08,0,0,0,0,0,15.341,10.039,20.127
    2030-09,-1000,-552,-223,-225,0,13.288,9.704,15.829
    2030-10,0,0,0,0,0,12.965,10.221,15.110
    2030-11,0,0,0,0,0,12.453,10.304,14.065
    2030-12,0,0,0,0,0,12.069,10.342,13.328
    2031-01,0,0,0,0,0,11.769,10.352,12.779
    2031-02,0,0,0,0,0,11.525,10.342,12.355
    2031-03,0,0,0,0,0,11.322,10.320,12.016
    2031-04,0,0,0,0,0,11.150,10.291,11.739

    """
  expect_report("months --store-first core", deep_site_json(1, 0), holes, loads, expected)
}
