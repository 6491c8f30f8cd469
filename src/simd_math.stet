// The vector kernels. They work on rows that have one lane for each of 16 holes.
import masks

pub const lanes = 16

pub type Row = [F64; lanes]

// For numbers that are too small to need more than 7 digits. They take half the time and space.
pub type FaintRow = [F32; lanes]

pub const zeros: Row = [0.0; lanes]

// These are one instruction each, unlike min and max, which take care over NaN.
pub inline fn smaller(a: F64, b: F64) -> F64 {
  if a < b { a } else { b }
}

pub inline fn larger(a: F64, b: F64) -> F64 {
  if a > b { a } else { b }
}

// A matrix product makes this many rows at once, which nearly fills the registers.
pub const columns = 8

// The plain sum of weights[k] * values[k], in order and with one rounding for each term.
pub spec fn plain_sum<T: Float>(weights: [T], values: [T]) -> T {
  if weights.is_empty() or values.is_empty() { return T(0) }
  last = min(weights.size, values.size) - 1
  weights[last].mul_add(values[last], plain_sum(weights[..last], values[..last]))
}

pub spec fn in_lane<T: Float>(rows: [[T; lanes]], lane: masks.Lane16) -> [T] {
  rows.map(row => row[lane])
}

// Adds a multiple of `row` to each of `totals`.
pub inline fn add_outer<T: Float, n>(
  edit totals: [[T; lanes]; n],
  row: [T; lanes],
  weight_of: fn(Size) -> T,
) {
  claim every column in 0..n {
    every lane in 0..lanes {
      identical(
        totals[column][lane],
        weight_of(column).mul_add(row[lane], (old totals)[column][lane]),
      )
    }
  }

  for column in 0..n {
    weight = weight_of(column)
    for lane in 0..lanes {
      totals[column][lane] = weight.mul_add(row[lane], totals[column][lane])
    }
  }
}

// This goes a lane at a time, since copying `totals` whole would keep them out of registers.
pub inline fn add_rows<n>(edit target: [Row], totals: [Row; n]) {
  require target.size == n

  claim every index in 0..n {
    every lane in 0..lanes {
      identical(target[index][lane], (old target)[index][lane] + totals[index][lane])
    }
  }

  for index in 0..n {
    for lane in 0..lanes { target[index][lane] += totals[index][lane] }
  }
}

// Sets `out` to `weights × rows`. The weights are in strips, each of which gives `columns` rows of
// `out`, and has an item for each of `rows`.
pub simd fn multiply(weights: [[F64; columns]], rows: [Row], edit out: [Row]) {
  require weights.size * columns == out.size * rows.size

  claim every index in 0..out.size / columns {
    is_product(weights.chunk(index, rows.size), rows, out.chunk(index, columns))
  }

  for index in 0..out.size / columns {
    multiply_strip(weights.chunk(index, rows.size), rows, edit out.chunk(index, columns))
  }
}

spec fn is_product(strip: [[F64; columns]], rows: [Row], out: [Row]) -> Bool {
  out.size == columns and every column in 0..columns {
    every lane in 0..lanes {
      identical(out[column][lane], plain_sum(strip.map(item => item[column]), in_lane(rows, lane)))
    }
  }
}

inline fn multiply_strip(strip: [[F64; columns]], rows: [Row], edit out: [Row]) {
  require strip.size == rows.size, out.size == columns

  claim is_product(strip, rows, out)

  var totals = [zeros; columns]
  for at, row in rows {
    invariant is_product(strip[..at], rows[..at], totals)

    add_outer(edit totals, row, column => strip[at][column])
  }

  for column in 0..columns {
    for lane in 0..lanes { out[column][lane] = totals[column][lane] }
  }
}

// Lays a matrix out for `multiply`, and fills its last strip with zeros.
pub fn strips(height: Size, width: Size, entry: fn(Size, Size) -> F64) -> List<[F64; columns]> {
  List.filled_by(height.ceil_div(columns) * width, index => {
    var item = [0.0; columns]
    first = index / width * columns
    for column in 0..min(columns, height - first) {
      item[column] = entry(first + column, index % width)
    }

    item
  })
}

// A run of rows can also hold a list of values, such as one for each group, with a lane for each.
pub inline fn value_at(rows: [Row], index: Size) -> edit F64 { rows[index / lanes][index % lanes] }

// Enough rows for this many values.
pub fn zero_rows(count: Size) -> List<Row> { List.filled(count.ceil_div(lanes), zeros) }

// The last row is filled out with zeros.
pub fn in_rows(values: [F64]) -> List<Row> {
  var rows = zero_rows(values.size)
  for index, value in values { value_at(edit rows, index) = value }
  rows
}

pub fn from_rows(rows: [Row], count: Size) -> List<F64> {
  List.filled_by(count, index => value_at(rows, index))
}

// The lowest and the highest value in each lane.
pub data Extremes { lowest: Row = [F64.infinity(); lanes], highest: Row = [-F64.infinity(); lanes] }

pub spec fn has_no_nan(row: Row) -> Bool {
  every value in row { not value.is_nan() }
}

pub inline fn Extremes.widen(edit self, row: Row) {
  claim every lane in 0..lanes {
    (low, high, value) = (old @lowest[lane], old @highest[lane], row[lane])
    identical(@lowest[lane], if value < low { value } else { low })
      and identical(@highest[lane], if value > high { value } else { high })
  }

  for lane in 0..lanes {
    @lowest[lane] = smaller(row[lane], @lowest[lane])
    @highest[lane] = larger(row[lane], @highest[lane])
  }
}

pub simd fn Extremes.of(rows: [Row]) -> Extremes {
  var extremes = Extremes {}
  for row in rows { extremes.widen(row) }
  extremes
}

// Returns exp(-x) in each lane, for x of 0 or more, to within 1e-13. It sums the series for a 64th
// of x, and squares that six times.
pub inline fn decay(x: Row) -> Row {
  var step = zeros, value = [inverse_factorials[series_degree]; lanes]
  for lane in 0..lanes {
    step[lane] = if x[lane] < 64.0 { x[lane] / -64.0 } else { -1.0 }
  }

  for power in reverse 0..series_degree {
    for lane in 0..lanes {
      value[lane] = value[lane].mul_add(step[lane], inverse_factorials[power])
    }
  }

  for _ in 0..6 {
    for lane in 0..lanes { value[lane] *= value[lane] }
  }

  value
}

const series_degree = 9

const inverse_factorials = [
  1.0,
  1.0,
  1.0 / 2.0,
  1.0 / 6.0,
  1.0 / 24.0,
  1.0 / 120.0,
  1.0 / 720.0,
  1.0 / 5040.0,
  1.0 / 40_320.0,
  1.0 / 362_880.0,
]

spec fn is_combination(weights: [F64], rows: [Row], out: [Row]) -> Bool {
  weights.size * out.size <= rows.size and every at, row in out {
    every lane in 0..lanes {
      identical(
        row[lane],
        plain_sum(weights, range_list(0, weights.size).map(run => rows[run * out.size + at][lane])),
      )
    }
  }
}

// Sets `out` to the sum of each weight times its own run of `rows`.
pub simd fn combine(weights: [F64], rows: [Row], edit out: [Row]) {
  require rows.size == weights.size * out.size

  claim is_combination(weights, rows, out)

  out.fill(zeros)
  for index, weight in weights {
    invariant is_combination(weights[..index], rows, out)

    add_multiple(edit out, weight, rows.chunk(index, out.size))
  }
}

pub inline fn add_multiple(edit target: [Row], factor: F64, rows: [Row]) {
  require target.size == rows.size

  claim every index, row in target {
    every lane in 0..lanes {
      identical(row[lane], factor.mul_add(rows[index][lane], (old target)[index][lane]))
    }
  }

  for index, edit row in target {
    for lane in 0..lanes { row[lane] = factor.mul_add(rows[index][lane], row[lane]) }
  }
}

pub inline fn dot(left: [Row], right: [Row]) -> F64 {
  require left.size == right.size

  var total = zeros
  for index, row in left {
    for lane in 0..lanes {
      total[lane] = row[lane].mul_add(right[index][lane], total[lane])
    }
  }

  sum_of_lanes(total)
}

inline fn fold_lanes(row: Row, join: fn(F64, F64) -> F64) -> F64 {
  var half = [0.0; 8], quarter = [0.0; 4]
  for lane in 0..8 { half[lane] = join(row[lane], row[lane + 8]) }
  for lane in 0..4 { quarter[lane] = join(half[lane], half[lane + 4]) }
  join(join(quarter[0], quarter[2]), join(quarter[1], quarter[3]))
}

pub inline fn sum_of_lanes(row: Row) -> F64 { fold_lanes(row, (a, b) => a + b) }

pub inline fn least_lane(row: Row) -> F64 {
  claim any value in row { identical(value, result) }
  claim if has_no_nan(row) {
    every value in row { result <= value }
  }

  fold_lanes(row, smaller)
}

pub inline fn greatest_lane(row: Row) -> F64 {
  claim any value in row { identical(value, result) }
  claim if has_no_nan(row) {
    every value in row { value <= result }
  }

  fold_lanes(row, larger)
}

pub inline fn magnitude(row: Row) -> F64 {
  var sizes = zeros
  for lane in 0..lanes { sizes[lane] = row[lane].abs() }
  greatest_lane(sizes)
}

pub inline fn scaled(row: Row, factor: F64) -> Row {
  var out = zeros
  for lane in 0..lanes { out[lane] = factor * row[lane] }
  out
}

pub inline fn narrowed(row: Row) -> FaintRow {
  var out = [F32(0); lanes]
  for lane in 0..lanes { out[lane] = F32(row[lane]) }
  out
}

pub inline fn widened(row: FaintRow) -> Row {
  var out = zeros
  for lane in 0..lanes { out[lane] = F64(row[lane]) }
  out
}

pub inline fn length(rows: [Row]) -> F64 { dot(rows, rows).sqrt() }
