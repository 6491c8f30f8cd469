// Adds up what past loads have left in the ground. Each band of delays is worked out for a *batch*
// of months at once, as soon as all the loads that it needs are known, so the large tables for long
// delays are seldom read.
import parallel
import ./band_table { Strip, Table }
import ./bands { Band }
import ./simd_math { Row, columns, lanes, zeros }

// The longest batch. Each band's batches are a power of two long, and start at a multiple of that.
pub const block_months = 32

pub type Past {
  loads: List<List<Row>>,  // by row of groups, with a lane for each, and then by month
  months: Size = 0,
  loaded_months: Size = 0,  // up to the last that had a load
}

pub fn Past.new(groups: Size) -> Past { Past { loads: List.filled(groups.ceil_div(lanes), []) } }

pub fn Past.push(edit self, kwh: [F64]) {
  for index, edit by_month in @loads {
    var row = zeros
    for lane, load in kwh.chunk_up_to(index, lanes) { row[lane] = load }
    by_month.push(row)
  }

  @months += 1
  if kwh.any(load => load != 0.0) { @loaded_months = @months }
}

// Each group's past loads, weighted for each term of a band, in some months from the present one.
pub type Batch { pub readonly band: Size, strip_months: Size, strips: List<Strip> }

// Returns the batches that start in the month after the last load, and have any heat in them.
pub fn Past.batches_due(self, bands: [Band], months_left: Size) -> List<Batch> {
  var due = List<Batch>()
  for index, band in bands {
    size = min(band.start, block_months)
    (from, to) = @sources(band, @months, size)
    if @months % size != 0 or from >= to or months_left == 0 { continue }

    strip_months = min(size, columns)
    strips = parallel.filled_by(min(size, months_left).ceil_div(strip_months), strip => {
      @weigh(band, @months + strip * strip_months)
    })

    due.push(Batch { band: index, strip_months, strips })
  }

  due
}

// The first and the end of the months whose loads a band carries into `count` months from `first`.
fn Past.sources(self, band: Band, first: Size, count: Size) -> (Int, Int) {
  (max(first + 1 - band.end, 0), min(first + count - band.start, @loaded_months))
}

simd fn Past.weigh(self, band: Band, first: Size) -> Strip {
  match band.start {
    1 => @weigh_strip<1>(band, first)
    2 => @weigh_strip<2>(band, first)
    4 => @weigh_strip<4>(band, first)
    else => @weigh_strip<columns>(band, first)
  }
}

inline fn Past.weigh_strip<n>(self, band: Band, first: Size) -> Strip {
  (from, to) = @sources(band, first, n)
  var sums = List.filled(@loads.size * band.terms.size * n, zeros)
  for index, loads in @loads {
    for number, term in band.terms {
      var totals = [zeros; n]
      for month in from..to {
        weights = term.weights[band.position(first - month)..][..n]
        simd_math.add_outer(edit totals, loads[month], column => weights[column])
      }

      simd_math.add_rows(edit sums.chunk(index * band.terms.size + number, n), totals)
    }
  }

  Strip { faint_sums: sums.map(row => simd_math.narrowed(row)), sums }
}

// Adds the batch's warming of one tile to `at_rest`, which starts with the present month. `next` is
// the table that will be used after this one.
pub inline fn Batch.warm(self, own: Table, next: Table, edit at_rest: [Row]) {
  match @strip_months {
    1 => own.multiply<1>(@strips, next, edit at_rest)
    2 => own.multiply<2>(@strips, next, edit at_rest)
    4 => own.multiply<4>(@strips, next, edit at_rest)
    else => own.multiply<columns>(@strips, next, edit at_rest)
  }
}
