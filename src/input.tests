import ./samples { bore, granite, hole, loads_csv, settings_json, usual_limits }
import ./site { Group }

const settings = Settings { soil: granite, bore, limits: usual_limits, years: 2, rest_years: 1 }

fn settings_problem(from: Str, to: Str) -> Text {
  _ = read_settings(settings_json.replace(from, to)) catch e { return e.message }
  "none"
}

fn holes_problem(text: Str) -> Text {
  _ = read_holes(text, settings) catch e { return e.message }
  "none"
}

fn loads_problem(from: Str, to: Str) -> Text {
  _ = read_loads(loads_csv(List.filled(12, 7)).replace(from, to), settings) catch e {
    return e.message
  }

  "none"
}

test "settings are read, with ten years of rest by default" {
  expect read_settings(settings_json) == settings
  expect read_settings(settings_json.replace(",\n  \"rest_years\": 1", "")).rest_years == 10
}

test settings_problem {
  "2.2", "2200000"               => `"soil.heat_capacity_mj_m3k": must be from 0.01 to 100`
  "2.5", "\"NaN\""               => `"soil.conductivity_w_mk": must be a finite number`
  "rest_years", "rest"           => "line 6: the name at column 3 isn't allowed here. Did you mean rest_years?"
  "\"years\": 2", "\"years\": 0" => `"years": must be 1 to 1000`
}

test "a hole can be as wide as heat spreads in a month, and no wider" {
  expect settings_problem("0.06", "1.728") == "none"
  expect settings_problem("0.06", "1.729")
    == `"bore.radius_m": must be at most 1.728, which is how far heat spreads through this soil in a month`
}

test "a borehole in peat and a wide pile in clay are accepted" {
  (conductivity, radius) = each(("0.2", "0.15"), ("0.9", "0.75"))
  text = settings_json.replace("2.5", conductivity).replace("2.2", "3.8").replace("0.06", radius)
  expect read_settings(text) succeeds
}

test "holes take the site's limits unless they have their own" {
  site =
    read_holes("name, x_m, y_m, group, max_c\r\na, 0, 0, in, \r\nb, 3, -4.5, out, 25\r\n", settings)
  expect site.holes
    == [hole("a", 0.0, 0.0), hole("b", 3.0, -4.5, Limits { min_c: 0.0, max_c: 25.0 })]
  expect site.groups == [Group { name: "in", members: [0] }, Group { name: "out", members: [1] }]
}

test holes_problem {
  ""                                         => "there are no holes"
  "name,x_m,y_m,group\n"                     => "there are no holes"
  "name,x_m,y_m\na,0,0"                      => "group: there's no column with this name, on line 2"
  "name,x_m,y_m,group,max\na,0,0,g,20"       => `"max" isn't one of the columns name, x_m, y_m, group, min_c, max_c`
  "name,x_m,y_m,group\na,0,0"                => "a row has a different number of cells than the header, on line 2"
  "name,x_m,y_m,group\na,0,0,"               => "group: can't be blank, on line 2"
  "name,x_m,y_m,group\na,NaN,0,g"            => "x_m: must be from -100000000 to 100000000, on line 2"
  "name,x_m,y_m,group\na,1e300,0,g"          => "x_m: must be from -100000000 to 100000000, on line 2"
  "name,x_m,y_m,group\na,0,0,g\na,5,0,g"     => "hole a is listed twice, on line 3"
  "name,x_m,y_m,group\na,0,0,g\n\nb,0,0.1,g" => "hole b overlaps hole a, on line 4"
  "name,x_m,y_m,group,min_c\na,0,0,g,12"     => "hole a needs limits at least 0.005 below and above the soil's 10, on line 2"
}

test "the last twelve months repeat, and then the field rests" {
  schedule = read_loads(loads_csv(List.filled_by(14, month => month - 5)), settings)
  expect schedule.requests[..14] == List.filled_by(14, month => Request(month - 5))
  expect schedule.requests[14..24] == schedule.requests[2..12]
  expect schedule.requests[24..] == List.filled(12, Request(0))
  expect schedule.months.size == 36 and "{schedule.months[35]}" == "2033-04"
}

test "network temperatures repeat too, blanks and all, and the years of rest have none" {
  cells: [Str] = ["-273.15", "", "1000", " 45.5 ", " "]
  networks = read_loads(loads_csv(List.filled(14, 0), cells), settings).networks
  expect networks[..5] == [-273.15, none, 1000.0, 45.5, none]
  expect networks[14..24] == networks[2..12]
  expect networks.size == 36 and networks[24..].all(network_c => network_c is none)
}

fn network_problem(cell: Str) -> Text {
  _ = read_loads(loads_csv(List.filled(12, 7), ["60", cell]), settings) catch e { return e.message }
  "none"
}

test network_problem {
  "-273.16" => "network_c: must be from -273.15 to 1000, on line 3"
  "NaN"     => "network_c: must be from -273.15 to 1000, on line 3"
  "inf"     => "network_c: must be from -273.15 to 1000, on line 3"
  "60 C"    => "network_c: must be a number, on line 3"
  "null"    => "network_c: must be a number, on line 3"
}

test "loads past the site's years are refused, and not dropped" {
  expect read_loads(loads_csv(List.filled(24, 1)), settings) succeeds
  expect read_loads(loads_csv(List.filled(25, 1)), settings) fails Invalid {
    message: "has 25 months, but the site's years only allow 24",
  }
}

test loads_problem {
  "2031-04,7\n", ""                        => "expected at least 12 months, but found 11"
  "2030-07", "2030-08"                     => "expected 2030-07, but found 2030-08, on line 4"
  "2030-07", "July"                        => "month: must be a year and month, such as 2026-01, on line 4"
  "2030-07,7", "2030-07,7.5"               => "kwh: must be a whole number, on line 4"
  "2030-07,7", "2030-07,"                  => "kwh: is empty, but must be a whole number, on line 4"
  "2030-07,7", "2030-07,-1000000000000000" => "kwh: must have at most 15 digits, on line 4"
  "2030-05", "9999-05"                     => "the study would end after the year 9999"
}
