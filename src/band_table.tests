import random
import ./simd_math { zeros }

// Small whole numbers are exact in both precisions, and in any order of adding them.
fn random_row(edit rng: random.Rng) -> Row {
  var row = zeros
  for edit value in row { value = F64(rng.below(21) - 10) }
  row
}

test "a table's product is that of the rows that were large enough to keep" (seed: u64) {
  var rng = random.new(seed)
  (groups, terms) = (1 + rng.below(40), 1 + rng.below(4))
  strips = List.filled_by(1 + rng.below(3), _ => {
    sums = List.filled_by(groups.ceil_div(lanes) * terms * 2, _ => random_row(edit rng))
    Strip { faint_sums: sums.map(row => simd_math.narrowed(row)), sums }
  })

  var built = Table(terms, groups), expected = List.filled(2 * strips.size, zeros)
  var kept = Map<(Size, Size), Row>()
  for group in 0..groups {
    for term in 0..terms {
      (row, size) = (random_row(edit rng), [1.0, 1e-9, 1e-20][rng.below(3)])
      built.add(group, term, row, size)
      if size == 1e-20 { continue }

      kept[(group, term)] = row
      for month, edit total in expected {
        sum = strips[month / 2].sums[(group / lanes * terms + term) * 2 + month % 2]
        for lane in 0..lanes { total[lane] += sum[group % lanes] * row[lane] }
      }
    }
  }

  var out = List.filled(expected.size, zeros), visited = Map<(Size, Size), Row>()
  built.multiply<2>(strips, built, edit out)
  built.each_row((group, term, row) => { visited[(group, term)] = row })
  expect out == expected and visited == kept
}
