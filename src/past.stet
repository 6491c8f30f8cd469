// Adds up what past loads have left in the ground. Each band of delays is worked out for a *batch*
// of months at once, as soon as all the loads that it needs are known, so the large tables for long
// delays are seldom read.
import ./bands { Band }
import ./simd_math { Row, columns, lanes, zeros }
import ./tables { Table }

// The longest batch. Each band's batches are a power of two long, and start at a multiple of that.
pub const block_months = 64

pub type Past {
  loads: List<List<Row>>,  // by row of groups, with a lane for each, and then by month
  months: Size = 0,
  loaded_months: Size = 0,  // up to the last that had a load
}

pub fn Past.new(groups: Size) -> Past { Past { loads: List.filled(groups.ceil_div(lanes), []) } }

pub fn Past.push(edit self, kwh: [F64]) {
  for index, edit by_month in @loads {
    var row = zeros
    for lane, load in kwh.chunk_up_to(index, lanes) { row[lane] = load }
    by_month.push(row)
  }

  @months += 1
  if kwh.any(load => load != 0.0) { @loaded_months = @months }
}

// Each group's past loads, weighted for each term of a band, in some months from the present one.
pub type Batch {
  pub readonly band: Size,
  term_count: Size,
  strip_months: Size,
  strip_count: Size,
  sums: List<Row>,  // by strip of months, then row of groups, then term, and then month
}

// Returns the batches that start in the month after the last load, and have any heat in them.
pub fn Past.batches_due(self, bands: [Band], months_left: Size) -> List<Batch> {
  if months_left == 0 { return [] }

  var due = List<Batch>()
  for index, band in bands {
    size = min(band.start, block_months)
    if @months % size != 0 or @sources(band, @months, size).0 >= @sources(band, @months, size).1 {
      continue
    }

    strip_months = min(size, columns)
    strip_count = min(size, months_left).ceil_div(strip_months)
    part_size = band.terms.size * strip_months
    var sums = List.filled(strip_count * @loads.size * part_size, zeros)
    if strip_count == 1 {
      for part in 0..@loads.size { @weigh(band, part, edit sums.chunk(part, part_size)) }
    } else {
      sums.parallel_chunks(
        part_size,
        (first, edit part) => @weigh(band, first / part_size, edit part),
      )
    }

    due.push(Batch { band: index, term_count: band.terms.size, strip_months, strip_count, sums })
  }

  due
}

// The first and the end of the months whose loads a band carries into `count` months from `first`.
fn Past.sources(self, band: Band, first: Size, count: Size) -> (Int, Int) {
  (max(first + 1 - band.end, 0), min(first + count - band.start, @loaded_months))
}

// Fills one strip's sums for one row of groups.
simd fn Past.weigh(self, band: Band, part: Size, edit sums: [Row]) {
  (strip, loads) = (part / @loads.size, @loads[part % @loads.size][..])
  match band.start {
    1 => @weigh_strip<1>(band, @months, loads, edit sums)
    2 => @weigh_strip<2>(band, @months, loads, edit sums)
    4 => @weigh_strip<4>(band, @months, loads, edit sums)
    else => @weigh_strip<columns>(band, @months + strip * columns, loads, edit sums)
  }
}

inline fn Past.weigh_strip<n>(self, band: Band, first: Size, loads: [Row], edit sums: [Row]) {
  (from, to) = @sources(band, first, n)
  for number, term in band.terms {
    var totals = [zeros; n]
    for month in from..to {
      weights = term.weights[band.position(first - month)..][..n]
      simd_math.add_outer(edit totals, loads[month], column => weights[column])
    }

    simd_math.add_rows(edit sums.chunk(number, n), totals)
  }
}

// Adds the batch's warming of one tile to `at_rest`, which starts with the present month.
pub inline fn Batch.warm(self, own: Table, edit at_rest: [Row]) {
  match @strip_months {
    1 => warm_strip<1>(own, @term_count, @sums, edit at_rest[..1])
    2 => warm_strip<2>(own, @term_count, @sums, edit at_rest[..2])
    4 => warm_strip<4>(own, @term_count, @sums, edit at_rest[..4])
    else => for strip in 0..@strip_count {
      sums = @sums.chunk(strip, @sums.size / @strip_count)
      warm_strip<columns>(own, @term_count, sums, edit at_rest.chunk(strip, columns))
    }
  }
}

inline fn warm_strip<n>(own: Table, term_count: Size, sums: [Row], edit at_rest: [Row]) {
  var totals = [zeros; n]
  for index, group in own.groups {
    (by_term, lane) = (sums.chunk(group / lanes, term_count * n), group % lanes)
    for term, row in own.rows.chunk(index, term_count) {
      by_month = by_term.chunk(term, n)
      simd_math.add_outer(edit totals, row, column => by_month[column][lane])
    }
  }

  simd_math.add_rows(edit at_rest, totals)
}
