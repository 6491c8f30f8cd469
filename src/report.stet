// Writes a plan as a table of years for people, or as CSV by month, by group or by hole.
import csv
import time { YearMonth }
import unicode
import ./planner { Month }
import ./readings { Summary }
import ./rounded { Address, Rounded }
import ./site { Site }
import ./tiling { Tiling }

// What's kept of a month's temperatures. Each part is empty unless its report is wanted.
pub data Details { holes: Rounded = Rounded.empty(), group_fluids: List<F64> = [] }

fn temperature_cells<T>(months: [Month<T>], places: Int) -> List<Text> {
  var summary = Summary {}
  for month in months { summary.add(month.summary) }
  mean_wall_c = summary.wall_total_c / F64(summary.count)
  [mean_wall_c, summary.min_fluid_c, summary.max_fluid_c].map(celsius => celsius.to_fixed(places))
}

// Heat that's stored and heat that's drawn are totaled apart, so that they can't cancel out.
fn heat_cells<T>(months: [Month<T>]) -> List<Text> {
  var stored: i128 = 0, drawn: i128 = 0, not_stored: i128 = 0, not_drawn: i128 = 0
  for month in months {
    shares = month.shares
    if shares.request >= 0 {
      stored += shares.loads.sum()
      not_stored += shares.unmet
    } else {
      drawn -= shares.loads.sum()
      not_drawn -= shares.unmet
    }
  }

  [stored, not_stored, drawn, not_drawn].map(kwh => "{kwh}".with_commas())
}

// Has a row for each twelve months, counting from the first, and one for the whole study.
pub fn by_year<T>(dates: [YearMonth], months: [Month<T>]) -> Text {
  var rows: List<List<Text>> = [
    ["Year from", "Stored", "Unmet", "Drawn", "Unmet", "Mean wall", "Min fluid", "Max fluid"],
    ["", "kWh", "kWh", "kWh", "kWh", "°C", "°C", "°C"],
  ]

  for start in 0..months.size by 12 {
    rows.push(period_row("{dates[start]}", months[start..].first_items(12)))
  }

  rows.push(period_row("All", months))
  unicode.format_table(rows, [unicode.Align.left] + List.filled(7, unicode.Align.right))
}

fn period_row<T>(take label: Text, months: [Month<T>]) -> List<Text> {
  var row: List<Text> = [label]
  row + heat_cells(months) + temperature_cells(months, 1)
}

pub fn by_month<T>(site: Site, dates: [YearMonth], months: [Month<T>]) -> Text {
  var writer = csv.Writer.for_programs(',', line_ending: :lf)
  for name in ["month", "request_kwh"] { writer.write_cell(name) }
  for group in site.groups { writer.write_cell("load_{group.name}_kwh") }
  for name in ["unmet_kwh", "mean_wall_c", "min_fluid_c", "max_fluid_c"] { writer.write_cell(name) }
  writer.end_row()

  for index, month in months {
    writer.write_cell("{dates[index]}")
    writer.write_cell("{month.shares.request}")
    for load in month.shares.loads { writer.write_cell("{load}") }
    writer.write_cell("{month.shares.unmet}")
    for cell in temperature_cells(months[index..=index], 3) { writer.write_cell(cell) }
    writer.end_row()
  }

  writer.take_text()
}

pub fn by_group<E>(
  site: Site,
  dates: [YearMonth],
  months: [Month<Details>],
  add: fn([u8]) fails E,
) {
  add("month,group,load_kwh,fluid_c,network_c\n")
  var writer = csv.Writer.for_programs(',', line_ending: :lf)
  for index, month in months {
    (date, network_c) =
      ("{dates[index]}", month.network_c.map(celsius => celsius.to_fixed(3)) else "")
    for number, group in site.groups {
      (load, fluid_c) = (month.shares.loads[number], month.kept.group_fluids[number])
      writer.write_row([date, group.name, "{load}", fluid_c.to_fixed(3), network_c])
    }

    add(writer.take_text())
  }
}

// This can run to millions of rows. So it's made on all cores, a few months at a time.
pub fn by_hole<E>(
  site: Site,
  tiling: Tiling,
  dates: [YearMonth],
  months: [Month<Details>],
  add: fn([u8]) fails E,
) {
  add("month,hole,wall_c,fluid_c\n")
  (labels, addresses) = (Labels(site), rounded.addresses(tiling))
  var pages = List.filled((bytes_in_hand / labels.most_bytes()).clamp(4, 64), Page {})
  for first in 0..months.size by pages.size {
    edit batch = pages.first_items(months.size - first)
    batch.parallel_each((index, edit page) => {
      page.fill("{dates[first + index]},", labels, addresses, months[first + index].kept.holes)
    })

    for page in batch { add(page.bytes[..page.size]) }
  }
}

// About this much text is made at a time, which is little enough to stay in the cores' caches.
const bytes_in_hand = 1 << 21

// A date such as "2030-05," is one word.
const date_size = 8

// Each hole's name as a cell, with a comma after it. They're copied a word at a time.
type Labels { words: List<u64>, sizes: List<Size> }

fn Labels.new(site: Site) -> Labels {
  var labels = Labels { words: [], sizes: [] }
  var writer = csv.Writer.for_programs(',', line_ending: :lf)
  for hole in site.holes {
    // A name is quoted as it would be in the middle of a row.
    writer.write_row(["0", hole.name, "0"])
    row = writer.take_text()
    label = row.bytes["0,".size..row.size - "0\n".size]
    for word in label.chunks(8) { labels.words.push(word.load_le64_padded()) }
    labels.sizes.push(label.size)
  }

  labels
}

// The most that a month's rows can take.
fn Labels.most_bytes(self) -> Size {
  8 * @words.size + @sizes.size * (date_size + 2 * rounded.max_written) + 1
}

// A month's rows are the first `size` bytes.
data Page { bytes: List<u8> = [], size: Size = 0 }

fn Page.fill(edit self, date: Str, labels: Labels, addresses: [Address], month: Rounded) {
  require date.size == date_size, addresses.size == labels.sizes.size

  @bytes.grow_to(labels.most_bytes(), 0)
  month.prefetch()
  edit out = @bytes[..]
  date_word = date.bytes.load_le64(0)
  var at: Size = 0, next_word: Size = 0
  for hole, size in labels.sizes {
    out.store_le64(at, date_word)
    at += date_size
    for offset in 0..size by 8 {
      out.store_le64(at + offset, labels.words[next_word])
      next_word += 1
    }

    (wall, fluid) = month.codes(addresses[hole])
    at = rounded.write(edit out, at + size, wall, ',')
    at = rounded.write(edit out, at, fluid, '\n')
  }

  @size = at
}
