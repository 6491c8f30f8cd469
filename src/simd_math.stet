// The vector kernels. They work on rows that have one lane for each of 16 holes.

pub const lanes = 16

pub type Row = [F64; lanes]

// For numbers that are too small to need more than 7 digits. They take half the time and space.
pub type FaintRow = [F32; lanes]

pub const zeros: Row = [0.0; lanes]

// These are one instruction each, unlike min and max, which take care over NaN.
pub inline fn smaller(a: F64, b: F64) -> F64 {
  if a < b { a } else { b }
}

pub inline fn larger(a: F64, b: F64) -> F64 {
  if a > b { a } else { b }
}

// A matrix product makes this many rows at once, which nearly fills the registers.
pub const columns = 8

// Adds a multiple of `row` to each of `totals`.
pub inline fn add_outer<T: Float, n>(
  edit totals: [[T; lanes]; n],
  row: [T; lanes],
  weight_of: fn(Size) -> T,
) {
  for column in 0..n {
    weight = weight_of(column)
    for lane in 0..lanes {
      totals[column][lane] = weight.mul_add(row[lane], totals[column][lane])
    }
  }
}

// This goes a lane at a time, since copying `totals` whole would keep them out of registers.
pub inline fn add_rows<n>(edit target: [Row], totals: [Row; n]) {
  require target.size == n

  for index in 0..n {
    for lane in 0..lanes { target[index][lane] += totals[index][lane] }
  }
}

// Sets `out` to `weights × rows`. The weights are in strips, each of which gives `columns` rows of
// `out`, and has an item for each of `rows`.
pub simd fn multiply(weights: [[F64; columns]], rows: [Row], edit out: [Row]) {
  require weights.size * columns == out.size * rows.size

  for index in 0..out.size / columns {
    strip = weights.chunk(index, rows.size)
    var totals = [zeros; columns]
    for at, row in rows { add_outer(edit totals, row, column => strip[at][column]) }
    edit part = out.chunk(index, columns)
    for column in 0..columns {
      for lane in 0..lanes { part[column][lane] = totals[column][lane] }
    }
  }
}

// Lays a matrix out for `multiply`, and fills its last strip with zeros.
pub fn strips(height: Size, width: Size, entry: fn(Size, Size) -> F64) -> List<[F64; columns]> {
  List.filled_by(height.ceil_div(columns) * width, index => {
    var item = [0.0; columns]
    first = index / width * columns
    for column in 0..min(columns, height - first) {
      item[column] = entry(first + column, index % width)
    }

    item
  })
}

// The lowest and the highest value in each lane.
pub data Extremes { lowest: Row = [F64.infinity(); lanes], highest: Row = [-F64.infinity(); lanes] }

pub spec fn has_no_nan(row: Row) -> Bool {
  every value in row { not value.is_nan() }
}

pub inline fn Extremes.widen(edit self, row: Row) {
  claim every lane in 0..lanes {
    (low, high, value) = (old @lowest[lane], old @highest[lane], row[lane])
    identical(@lowest[lane], if value < low { value } else { low })
      and identical(@highest[lane], if value > high { value } else { high })
  }

  for lane in 0..lanes {
    @lowest[lane] = smaller(row[lane], @lowest[lane])
    @highest[lane] = larger(row[lane], @highest[lane])
  }
}

pub simd fn Extremes.of(rows: [Row]) -> Extremes {
  var extremes = Extremes {}
  for row in rows { extremes.widen(row) }
  extremes
}

// Returns exp(-x) in each lane, for x of 0 or more, to within 1e-13. It sums the series for a 64th
// of x, and squares that six times.
pub inline fn decay(x: Row) -> Row {
  var step = zeros, value = [inverse_factorials[series_degree]; lanes]
  for lane in 0..lanes {
    step[lane] = if x[lane] < 64.0 { x[lane] / -64.0 } else { -1.0 }
  }

  for power in reverse 0..series_degree {
    for lane in 0..lanes {
      value[lane] = value[lane].mul_add(step[lane], inverse_factorials[power])
    }
  }

  for _ in 0..6 {
    for lane in 0..lanes { value[lane] *= value[lane] }
  }

  value
}

const series_degree = 9

const inverse_factorials = [
  1.0,
  1.0,
  1.0 / 2.0,
  1.0 / 6.0,
  1.0 / 24.0,
  1.0 / 120.0,
  1.0 / 720.0,
  1.0 / 5040.0,
  1.0 / 40_320.0,
  1.0 / 362_880.0,
]

// Sets `out` to the sum of each weight times its own run of `rows`.
pub simd fn combine(weights: [F64], rows: [Row], edit out: [Row]) {
  require rows.size == weights.size * out.size

  out.fill(zeros)
  for index, weight in weights { add_multiple(edit out, weight, rows.chunk(index, out.size)) }
}

pub inline fn add_multiple(edit target: [Row], factor: F64, rows: [Row]) {
  require target.size == rows.size

  for index, edit row in target {
    for lane in 0..lanes { row[lane] = factor.mul_add(rows[index][lane], row[lane]) }
  }
}

pub inline fn dot(left: [Row], right: [Row]) -> F64 {
  require left.size == right.size

  var total = zeros
  for index, row in left {
    for lane in 0..lanes {
      total[lane] = row[lane].mul_add(right[index][lane], total[lane])
    }
  }

  sum_of_lanes(total)
}

inline fn fold_lanes(row: Row, join: fn(F64, F64) -> F64) -> F64 {
  var half = [0.0; 8], quarter = [0.0; 4]
  for lane in 0..8 { half[lane] = join(row[lane], row[lane + 8]) }
  for lane in 0..4 { quarter[lane] = join(half[lane], half[lane + 4]) }
  join(join(quarter[0], quarter[2]), join(quarter[1], quarter[3]))
}

pub inline fn sum_of_lanes(row: Row) -> F64 { fold_lanes(row, (a, b) => a + b) }

pub inline fn least_lane(row: Row) -> F64 {
  claim any value in row { identical(value, result) }
  claim if has_no_nan(row) {
    every value in row { result <= value }
  }

  fold_lanes(row, smaller)
}

pub inline fn greatest_lane(row: Row) -> F64 {
  claim any value in row { identical(value, result) }
  claim if has_no_nan(row) {
    every value in row { value <= result }
  }

  fold_lanes(row, larger)
}

pub inline fn magnitude(row: Row) -> F64 {
  var sizes = zeros
  for lane in 0..lanes { sizes[lane] = row[lane].abs() }
  greatest_lane(sizes)
}

pub inline fn scaled(row: Row, factor: F64) -> Row {
  var out = zeros
  for lane in 0..lanes { out[lane] = factor * row[lane] }
  out
}

pub inline fn narrowed(row: Row) -> FaintRow {
  var out = [F32(0); lanes]
  for lane in 0..lanes { out[lane] = F32(row[lane]) }
  out
}

pub inline fn widened(row: FaintRow) -> Row {
  var out = zeros
  for lane in 0..lanes { out[lane] = F64(row[lane]) }
  out
}

pub inline fn length(rows: [Row]) -> F64 { dot(rows, rows).sqrt() }
