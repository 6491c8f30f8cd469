// borehole SITE HOLES LOADS [--report years|months|groups|holes] [--store-first GROUP]
import cli
import cores
import io
import system
import time { YearMonth }
import ./input
import ./planner { Month }
import ./report { Details }
import ./rounded { Rounded }
import ./site { Site }
import ./tables { Tables }
import ./tiling { Tiling }

type Report = years | months | groups | holes

// Shares a borehole field's monthly loads among its groups of holes, within each hole's temperature
// limits, and predicts the ground's temperature over the years.
data Options {
  site: cli.File,   // JSON with the soil, the bore, the limits and the years
  holes: cli.File,  // CSV with name, x_m, y_m, group, and optionally min_c and max_c
  // CSV with month, kwh (stored if positive, drawn if negative), and optionally network_c
  loads: cli.File,
  report: Report = :years,  // a table of years, or CSV by month, by group or by hole
  store_first: Text?,       // store heat in this group before the others
}

Options is cli.Cli {
  site as "SITE",
  holes as "HOLES",
  loads as "LOADS",
  report as "--report",
  store_first as "--store-first GROUP"
}

// Each one holds the message for the user.
type Failure = invalid_input(Text) | wrong_option(Text) | read_failed(Text) | write_failed(Text)

fn read<T: Owned>(file: cli.File, parse: fn(Str) -> T fails input.Invalid) -> T {
  text = io.read_text(file.path()) catch e { fail Failure.read_failed(e.unquoted()) }
  parse(text) catch e { fail Failure.invalid_input("{file.path()}: {e.message}") }
}

fn find_first_group(site: Site, name: Str) -> Size {
  site.groups.find_where(group => group.name == name)
    else fail Failure.wrong_option("--store-first: no hole is in a group named \"{name}\"")
}

// Every month that's reported keeps the rules, for the holes and the loads that were read.
claim before write_report(_, site, _, _, months) {
  any input.read_holes(_, _) returned as_read { identical(site, as_read) }
    and any input.read_loads(_, _) returned schedule {
      months.size == schedule.requests.size
        and planner.keeps_rules(site, schedule.requests, schedule.networks, months)
    }
}

// The reports by group and by hole have those months' own temperatures.
claim before write_report(kind, site, tiling, _, months) {
  every month in months {
    identical(month.ground.tables.tiling, tiling)
      and (if kind is :groups { month.ground.has_group_fluids(site, month.kept.group_fluids) })
      and if kind is :holes { month.kept.holes.is_of(month.ground) }
  }
}

// Nothing else is printed, apart from the help.
claim never uses Stdout except [write_report, cli.read, cli.report]

fn write_report(
  kind: Report,
  site: Site,
  tiling: Tiling,
  dates: [YearMonth],
  months: [Month<Details>],
) {
  io.with_stdout(add => match kind {
    :years => add(report.by_year(dates, months))
    :months => add(report.by_month(site, dates, months))
    :groups => report.by_group(site, dates, months, add)
    :holes => report.by_hole(site, tiling, dates, months, add)
  }) catch e {
    fail Failure.write_failed("the output is incomplete: {e.text()}")
  }
}

fn run(options: Options) {
  // No file is known to need the warning, so no test can see that it's given.
  claim after write_report(_, _, _, dates, months) returned _ {
    warn_of_shortfall(dates, months) called
  }

  settings = read(options.site, text => input.read_settings(text))
  site = read(options.holes, text => input.read_holes(text, settings))
  first: Size? = if options.store_first is some(name) { find_first_group(site, name) } else { none }
  schedule = read(options.loads, text => input.read_loads(text, settings))
  (dates, requests) = (schedule.months, schedule.requests)
  tables = Tables(site, requests.size)
  months = planner.plan(
    site,
    tables,
    requests,
    schedule.networks,
    ground => match options.report {
      :years | :months => Details {}
      :groups => Details { group_fluids: ground.group_fluids(site) }
      :holes => Details { holes: Rounded(ground) }
    },
    first,
  )

  write_report(options.report, site, tables.tiling, dates, months)
  warn_of_shortfall(dates, months)
}

fn warn_of_shortfall(dates: [YearMonth], months: [Month<Details>]) {
  first = months.find_where(month => month.may_fall_short()) else return
  io.print_error(
    "borehole: warning: from {dates[first]}, rounding may leave demand unmet that the field could take"
  )
}

// Prints the message on standard error, with any control characters escaped, and returns the code.
fn report_error(exit_code: u8, message: Str) -> u8 {
  io.report(exit_code, "borehole: {system.unquoted_line(message)}")
}

fn main() -> u8 {
  cores.use_huge_pages()
  options = cli.read<Options>("borehole") catch e { return cli.report(e) }
  run(options) catch failure {
    return match failure {
      :invalid_input(message) => report_error(1, message)
      :wrong_option(message) | :read_failed(message) => report_error(2, message)
      :write_failed(message) => report_error(3, message)
    }
  }

  0
}
