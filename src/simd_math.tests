import random

// These are whole numbers, so that every order of adding them gives the same sum.
fn random_number(edit rng: random.Rng) -> F64 { F64(rng.below(201) - 100) }

fn random_rows(edit rng: random.Rng, count: Int) -> List<Row> {
  var rows = List.filled(count, zeros)
  for edit row in rows {
    for edit value in row { value = random_number(edit rng) }
  }

  rows
}

type Count = Int where 0 <= it <= 9

test "multiply_each matches plain loops" (seed: u64, inner: Count, count: Count) {
  var rng = random.new(seed), out = random_rows(edit rng, count)
  vector = List.filled_by(inner, _ => random_number(edit rng))
  matrices = random_rows(edit rng, count * inner)
  multiply_each(vector, matrices, edit out)
  for index in 0..count {
    for lane in 0..lanes {
      var total = 0.0
      for k in 0..inner { total += vector[k] * matrices[index * inner + k][lane] }
      expect out[index][lane] == total
    }
  }
}

test "multiply_add matches plain loops, and finds the extremes" (seed: u64, count: Count) {
  var rng = random.new(seed), out = random_rows(edit rng, count)
  base = random_rows(edit rng, count)
  left = random_rows(edit rng, count).map(row => [row[0], row[1], row[2]])
  right = random_rows(edit rng, 3)
  var extremes = Extremes { lowest: [-7.0; lanes], highest: [7.0; lanes] }
  multiply_add(base, left, right, edit out, edit extremes)
  for lane in 0..lanes {
    var lowest = -7.0, highest = 7.0
    for index in 0..count {
      var total = base[index][lane]
      for k in 0..3 { total += left[index][k] * right[k][lane] }
      expect out[index][lane] == total
      (lowest, highest) = (min(lowest, total), max(highest, total))
    }

    expect (extremes.lowest[lane], extremes.highest[lane]) == (lowest, highest)
  }
}

test "decay matches exp" {
  var x = zeros
  for step in 0..500 {
    for lane in 0..lanes { x[lane] = F64(step * lanes + lane) / 100.0 }
    for lane, value in decay(x) { expect value.is_near((-x[lane]).exp(), 1e-13) }
  }

  expect decay([1e300; lanes])[0].is_near(0.0, 1e-27)
}

test "fourth_power drops only what's too small to count" {
  expect fourth_power([0.5; lanes]) == [0.0625; lanes]
  expect fourth_power([2e-5; lanes])[0].is_near(1.6e-19, 1e-30)
  expect fourth_power([9e-6; lanes]) == zeros
}
