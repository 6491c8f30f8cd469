import random

// These are whole numbers, so that every order of adding them gives the same sum.
fn random_number(edit rng: random.Rng) -> F64 { F64(rng.below(201) - 100) }

fn random_rows(edit rng: random.Rng, count: Int) -> List<Row> {
  var rows = List.filled(count, zeros)
  for edit row in rows {
    for edit value in row { value = random_number(edit rng) }
  }

  rows
}

type Count = Int where 0 <= it <= 9

test "multiply matches plain loops" (seed: u64, inner: Count, count: Count) {
  var rng = random.new(seed), out = random_rows(edit rng, count.round_up(columns))
  left = random_rows(edit rng, count)
  right = random_rows(edit rng, inner)
  multiply(strips(count, inner, (index, k) => left[index][k]), right, edit out)
  for index in 0..count {
    for lane in 0..lanes {
      var total = 0.0
      for k in 0..inner { total += left[index][k] * right[k][lane] }
      expect out[index][lane] == total
    }
  }
}

test "extremes are found down the rows and across the lanes" (seed: u64, count: Count) {
  var rng = random.new(seed)
  rows = random_rows(edit rng, 1 + count)
  extremes = Extremes.of(rows)
  for lane in 0..lanes {
    values = rows.map(row => row[lane])
    expect extremes.lowest[lane] == values.min() and extremes.highest[lane] == values.max()
  }

  expect least_lane(rows[0]) == rows[0].min() and greatest_lane(rows[0]) == rows[0].max()
}

test "values fill one row after another, and are read back in order" {
  values = List.filled_by(each(0, 1, 16, 17, 40), index => F64(index + 1))
  rows = in_rows(values)
  expect rows.flat_map(row => row.list()) == values + List.filled((-values.size).floor_mod(16), 0.0)
  expect from_rows(rows, values.size) == values
}

test "decay matches exp" {
  var x = zeros
  for step in 0..500 {
    for lane in 0..lanes { x[lane] = F64(step * lanes + lane) / 100.0 }
    for lane, value in decay(x) { expect value.is_near((-x[lane]).exp(), 1e-13) }
  }

  expect decay([1e300; lanes])[0].is_near(0.0, 1e-27)
}
