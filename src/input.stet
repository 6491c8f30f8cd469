// Reads the three input files: the site's settings, its holes and its monthly loads.
import csv
import json { Json }
import time { YearMonth }
import ./line_source
import ./sharing { Request }
import ./site { Bore, Celsius, Hole, HoleProblem, Limits, Position, Site, Soil, min_leeway }

// What's wrong with a file, and where in it.
pub data Invalid { message: Text }

type Years = Int where 1 <= it <= 1000
type RestYears = Int where 0 <= it <= 1000

pub data Settings {
  soil: Soil,
  bore: Bore,
  limits: Limits,              // for each hole that doesn't have its own
  years: Years,                // of loads
  rest_years: RestYears = 10,  // that follow with no load, in which the limits still hold
}

Settings is Json

pub fn read_settings(text: Str) -> Settings {
  settings = json.decode_strict<Settings>(text, accepts_non_finite: false) catch e {
    fail Invalid { message: "{e}" }
  }

  // It's cut to whole millimeters, so that the message can give it exactly.
  widest = (1000.0 * line_source.max_radius_m(settings.soil)).floor() / 1000.0
  if settings.bore.radius_m > widest {
    fail Invalid {
      message: "\"bore.radius_m\": must be at most {widest}, which is how far heat spreads through this soil in a month",
    }
  }

  settings
}

// Returns each row with its line number. A column that isn't known is refused, since a misspelled
// limit mustn't be ignored.
fn read_rows<T: csv.Csv + Owned>(text: Str, optional: [Str]) -> List<(Size, T)> {
  known = csv.column_names<T>()
  options = csv.RecordOptions { allow_missing: optional, trim_cells: true }
  var rows = List<(Size, T)>()
  {
    var reader = csv.named_reader(text, ',')
    reader.rename_columns(name => name.trim())
    if reader.names.first_where(name => not known.has(name)) is some(name) {
      fail Invalid { message: "\"{name}\" isn't one of the columns {known.join(", ")}" }
    }

    while reader.next() { rows.push((reader.line, reader.decode<T>(options))) }
  } catch e {
    fail match e {
      Invalid(invalid) => invalid
      csv.ParseError(problem) => Invalid { message: "{problem}" }
      csv.RecordError(problem) => Invalid { message: "{problem}" }
    }
  }

  rows
}

type Name = Text where not it.is_empty(), "can't be blank"

data HoleRow {
  name: Name,
  x_m: Position,
  y_m: Position,
  group: Name,
  min_c: Celsius?,
  max_c: Celsius?,
}

HoleRow is csv.Csv

pub fn read_holes(text: Str, settings: Settings) -> Site {
  var site = Site(settings.soil, settings.bore)
  for (line, row) in read_rows<HoleRow>(text, ["min_c", "max_c"]) {
    limits = Limits {
      min_c: row.min_c else settings.limits.min_c,
      max_c: row.max_c else settings.limits.max_c,
    }

    hole = Hole { name: row.name, x_m: row.x_m, y_m: row.y_m, limits }
    site.add_hole(hole, row.group) catch problem {
      fail Invalid { message: "hole {hole.name} {describe(problem, site.soil)}, on line {line}" }
    }
  }

  if site.holes.is_empty() { fail Invalid { message: "there are no holes" } }
  site
}

fn describe(problem: HoleProblem, soil: Soil) -> Text {
  match problem {
    :repeated_name => "is listed twice"
    :overlaps(other) => "overlaps hole {other}"
    :limits_exclude_soil =>
      "needs limits at least {min_leeway} below and above the soil's {soil.temperature_c}"
  }
}

data LoadRow { month: YearMonth, kwh: Request, network_c: Celsius? }
LoadRow is csv.Csv

// Every month of the study, with the years of rest at the end.
pub data Schedule { months: List<YearMonth>, requests: List<Request>, networks: List<Celsius?> }

// The file's last twelve months are repeated until the settings' years are up.
pub fn read_loads(text: Str, settings: Settings) -> Schedule {
  rows = read_rows<LoadRow>(text, ["network_c"])
  loaded_months = 12 * settings.years
  if rows.size < 12 {
    fail Invalid { message: "expected at least 12 months, but found {rows.size}" }
  }

  if rows.size > loaded_months {
    fail Invalid {
      message: "has {rows.size} months, but the site's years only allow {loaded_months}",
    }
  }

  first = rows[0].1.month
  last = first.plus_months(loaded_months + 12 * settings.rest_years - 1)
    else fail Invalid { message: "the study would end after the year 9999" }
  months = first.through(last)

  var requests = List<Request>(), networks = List<Celsius?>()
  for index, (line, row) in rows {
    if row.month != months[index] {
      fail Invalid { message: "expected {months[index]}, but found {row.month}, on line {line}" }
    }

    requests.push(row.kwh)
    networks.push(row.network_c)
  }

  for month in rows.size..loaded_months {
    requests.push(requests[month - 12])
    networks.push(networks[month - 12])
  }

  requests.grow_to(months.size, 0)
  networks.grow_to(months.size, none)
  Schedule { months, requests, networks }
}
