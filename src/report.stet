// Writes a plan as a table of years for people, or as CSV by month or by hole.
import csv
import time { YearMonth }
import unicode
import ./ground { Reading }
import ./planner { Month }
import ./readings { Summary }
import ./site { Site }

fn temperature_cells<T>(months: [Month<T>], places: Int) -> List<Text> {
  var summary = Summary {}
  for month in months { summary.add(month.summary) }
  mean_wall_c = summary.wall_total_c / F64(summary.count)
  [mean_wall_c, summary.min_fluid_c, summary.max_fluid_c].map(celsius => celsius.to_fixed(places))
}

// Heat that's stored and heat that's drawn are totaled apart, so that they can't cancel out.
fn heat_cells<T>(months: [Month<T>]) -> List<Text> {
  var stored: i128 = 0, drawn: i128 = 0, not_stored: i128 = 0, not_drawn: i128 = 0
  for month in months {
    shares = month.shares
    if shares.request >= 0 {
      stored += shares.loads.sum()
      not_stored += shares.unmet
    } else {
      drawn -= shares.loads.sum()
      not_drawn -= shares.unmet
    }
  }

  [stored, not_stored, drawn, not_drawn].map(kwh => "{kwh}".with_commas())
}

// Has a row for each twelve months, counting from the first, and one for the whole study.
pub fn by_year<T>(dates: [YearMonth], months: [Month<T>]) -> Text {
  var rows: List<List<Text>> = [
    ["Year from", "Stored", "Unmet", "Drawn", "Unmet", "Mean wall", "Min fluid", "Max fluid"],
    ["", "kWh", "kWh", "kWh", "kWh", "°C", "°C", "°C"],
  ]

  for start in 0..months.size by 12 {
    rows.push(period_row("{dates[start]}", months[start..].first_items(12)))
  }

  rows.push(period_row("All", months))
  unicode.format_table(rows, [unicode.Align.left] + List.filled(7, unicode.Align.right))
}

fn period_row<T>(take label: Text, months: [Month<T>]) -> List<Text> {
  var row: List<Text> = [label]
  row + heat_cells(months) + temperature_cells(months, 1)
}

pub fn by_month<T>(site: Site, dates: [YearMonth], months: [Month<T>]) -> Text {
  var writer = csv.Writer.for_programs(',', line_ending: :lf)
  for name in ["month", "request_kwh"] { writer.write_cell(name) }
  for group in site.groups { writer.write_cell("load_{group.name}_kwh") }
  for name in ["unmet_kwh", "mean_wall_c", "min_fluid_c", "max_fluid_c"] { writer.write_cell(name) }
  writer.end_row()

  for index, month in months {
    writer.write_cell("{dates[index]}")
    writer.write_cell("{month.shares.request}")
    for load in month.shares.loads { writer.write_cell("{load}") }
    writer.write_cell("{month.shares.unmet}")
    for cell in temperature_cells(months[index..=index], 3) { writer.write_cell(cell) }
    writer.end_row()
  }

  writer.take_text()
}

// This can run to millions of rows, so it's passed to `add` a month at a time.
pub fn by_hole<E>(
  site: Site,
  dates: [YearMonth],
  months: [Month<List<Reading>>],
  add: fn([u8]) fails E,
) {
  var writer = csv.Writer.for_programs(',', line_ending: :lf)
  writer.write_row(["month", "hole", "wall_c", "fluid_c"])
  for index, month in months {
    date = "{dates[index]}"
    for hole, reading in month.kept {
      writer.write_cell(date)
      writer.write_cell(site.holes[hole].name)
      writer.write_cell(reading.wall_c.to_fixed(3))
      writer.write_cell(reading.fluid_c.to_fixed(3))
      writer.end_row()
    }

    add(writer.take_text())
  }
}
