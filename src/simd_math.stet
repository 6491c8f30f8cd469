// The vector kernels. They work on rows that have one lane for each of 16 holes.

pub const lanes = 16

pub type Row = [F64; lanes]

pub const zeros: Row = [0.0; lanes]

// These are one instruction each, unlike min and max, which take care over NaN.
pub inline fn smaller(a: F64, b: F64) -> F64 {
  if a < b { a } else { b }
}

pub inline fn larger(a: F64, b: F64) -> F64 {
  if a > b { a } else { b }
}

inline fn weighted_sum(start: Row, weights: [F64], rows: [Row]) -> Row {
  require weights.size == rows.size

  var total = start
  for index, weight in weights {
    for lane in 0..lanes { total[lane] = weight.mul_add(rows[index][lane], total[lane]) }
  }

  total
}

// Multiplies a vector by each of several matrices, which lie end to end. Each gives one row of
// `out`.
pub simd fn multiply_each(vector: [F64], matrices: [Row], edit out: [Row]) {
  require matrices.size == out.size * vector.size

  for index, edit row in out {
    row = weighted_sum(zeros, vector, matrices.chunk(index, vector.size))
  }
}

// The lowest and the highest value in each lane.
pub data Extremes { lowest: Row = [F64.infinity(); lanes], highest: Row = [-F64.infinity(); lanes] }

// Sets `out` to `base + left × right`, and widens `extremes` to cover it. That takes little time
// here, where each row is still in registers.
pub simd fn multiply_add<n>(
  base: [Row],
  left: [[F64; n]],
  right: [Row],
  edit out: [Row],
  edit extremes: Extremes,
) {
  require base.size == out.size, left.size == out.size, right.size == n

  var lowest = extremes.lowest, highest = extremes.highest
  for index, edit row in out {
    total = weighted_sum(base[index], left[index], right[..n])
    for lane in 0..lanes {
      lowest[lane] = if total[lane] < lowest[lane] { total[lane] } else { lowest[lane] }
      highest[lane] = if total[lane] > highest[lane] { total[lane] } else { highest[lane] }
    }

    row = total
  }

  extremes = Extremes { lowest, highest }
}

// Returns exp(-x) in each lane, for x of 0 or more, to within 1e-13. It sums the series for a 64th
// of x, and squares that six times.
pub inline fn decay(x: Row) -> Row {
  var step = zeros, value = [inverse_factorials[series_degree]; lanes]
  for lane in 0..lanes {
    step[lane] = if x[lane] < 64.0 { x[lane] / -64.0 } else { -1.0 }
  }

  for power in reverse 0..series_degree {
    for lane in 0..lanes {
      value[lane] = value[lane].mul_add(step[lane], inverse_factorials[power])
    }
  }

  for _ in 0..6 {
    for lane in 0..lanes { value[lane] *= value[lane] }
  }

  value
}

const series_degree = 9

const inverse_factorials = [
  1.0,
  1.0,
  1.0 / 2.0,
  1.0 / 6.0,
  1.0 / 24.0,
  1.0 / 120.0,
  1.0 / 720.0,
  1.0 / 5040.0,
  1.0 / 40_320.0,
  1.0 / 362_880.0,
]

// Raises each lane to the fourth power. Values under 1e-20 become 0, since repeating this would
// otherwise reach subnormal numbers, on which processors are very slow.
pub inline fn fourth_power(row: Row) -> Row {
  var out = zeros
  for lane in 0..lanes {
    square = row[lane] * row[lane]
    out[lane] = if square < 1e-10 { 0.0 } else { square * square }
  }

  out
}

// Sets `out` to the sum of each weight times its own run of `rows`.
pub simd fn combine(weights: [F64], rows: [Row], edit out: [Row]) {
  require rows.size == weights.size * out.size

  out.fill(zeros)
  for index, weight in weights { add_multiple(edit out, weight, rows.chunk(index, out.size)) }
}

pub inline fn add_multiple(edit target: [Row], factor: F64, rows: [Row]) {
  require target.size == rows.size

  for index, edit row in target {
    for lane in 0..lanes { row[lane] = factor.mul_add(rows[index][lane], row[lane]) }
  }
}

pub inline fn dot(left: [Row], right: [Row]) -> F64 {
  require left.size == right.size

  var total = zeros
  for index, row in left {
    for lane in 0..lanes {
      total[lane] = row[lane].mul_add(right[index][lane], total[lane])
    }
  }

  sum_of_lanes(total)
}

pub inline fn sum_of_lanes(row: Row) -> F64 {
  var half = [0.0; 8], quarter = [0.0; 4]
  for lane in 0..8 { half[lane] = row[lane] + row[lane + 8] }
  for lane in 0..4 { quarter[lane] = half[lane] + half[lane + 4] }
  (quarter[0] + quarter[2]) + (quarter[1] + quarter[3])
}

pub inline fn length(rows: [Row]) -> F64 { dot(rows, rows).sqrt() }
