// Writes a plan as a table of years for people, or as CSV by month or by hole.
import csv
import math
import time { YearMonth }
import unicode
import ./planner { Month }
import ./site { Site }

// Temperatures over all holes, in one month or several.
data Summary { mean_wall_c: F64, min_fluid_c: F64, max_fluid_c: F64 }

fn summarize(months: [Month]) -> Summary {
  var total = 0.0, count = 0, lowest = F64.infinity(), highest = -F64.infinity()
  for month in months {
    total += math.sum_of(month.readings, reading => reading.wall_c)
    count += month.readings.size
    for reading in month.readings {
      (lowest, highest) = (min(lowest, reading.fluid_c), max(highest, reading.fluid_c))
    }
  }

  Summary { mean_wall_c: total / F64(count), min_fluid_c: lowest, max_fluid_c: highest }
}

fn Summary.cells(self, places: Int) -> List<Text> {
  [@mean_wall_c, @min_fluid_c, @max_fluid_c].map(celsius => celsius.to_fixed(places))
}

// Heat that's stored and heat that's drawn are totaled apart, so that they can't cancel out.
fn heat_cells(months: [Month]) -> List<Text> {
  var stored: i128 = 0, drawn: i128 = 0, not_stored: i128 = 0, not_drawn: i128 = 0
  for month in months {
    shares = month.shares
    if shares.request >= 0 {
      stored += shares.loads.sum()
      not_stored += shares.unmet
    } else {
      drawn -= shares.loads.sum()
      not_drawn -= shares.unmet
    }
  }

  [stored, not_stored, drawn, not_drawn].map(kwh => "{kwh}".with_commas())
}

// Has a row for each twelve months, counting from the first, and one for the whole study.
pub fn by_year(dates: [YearMonth], months: [Month]) -> Text {
  var rows: List<List<Text>> = [
    ["Year from", "Stored", "Unmet", "Drawn", "Unmet", "Mean wall", "Min fluid", "Max fluid"],
    ["", "kWh", "kWh", "kWh", "kWh", "°C", "°C", "°C"],
  ]

  for start in 0..months.size by 12 {
    rows.push(period_row("{dates[start]}", months[start..].first_items(12)))
  }

  rows.push(period_row("All", months))
  unicode.format_table(rows, [unicode.Align.left] + List.filled(7, unicode.Align.right))
}

fn period_row(take label: Text, months: [Month]) -> List<Text> {
  var row: List<Text> = [label]
  row + heat_cells(months) + summarize(months).cells(1)
}

pub fn by_month(site: Site, dates: [YearMonth], months: [Month]) -> Text {
  var writer = csv.Writer.for_programs(',', line_ending: :lf)
  for name in ["month", "request_kwh"] { writer.write_cell(name) }
  for group in site.groups { writer.write_cell("load_{group.name}_kwh") }
  for name in ["unmet_kwh", "mean_wall_c", "min_fluid_c", "max_fluid_c"] { writer.write_cell(name) }
  writer.end_row()

  for index, month in months {
    writer.write_cell("{dates[index]}")
    writer.write_cell("{month.shares.request}")
    for load in month.shares.loads { writer.write_cell("{load}") }
    writer.write_cell("{month.shares.unmet}")
    for cell in summarize(months[index..=index]).cells(3) { writer.write_cell(cell) }
    writer.end_row()
  }

  writer.take_text()
}

// This can run to millions of rows, so it's passed to `add` a month at a time.
pub fn by_hole<E>(site: Site, dates: [YearMonth], months: [Month], add: fn([u8]) fails E) {
  var writer = csv.Writer.for_programs(',', line_ending: :lf)
  writer.write_row(["month", "hole", "wall_c", "fluid_c"])
  for index, month in months {
    date = "{dates[index]}"
    for hole, reading in month.readings {
      writer.write_cell(date)
      writer.write_cell(site.holes[hole].name)
      writer.write_cell(reading.wall_c.to_fixed(3))
      writer.write_cell(reading.fluid_c.to_fixed(3))
      writer.end_row()
    }

    add(writer.take_text())
  }
}
