// A ceiling on the heat that any split among the groups could take. It shares no code with the
// program's solvers.
//
// Put a price on each degree of each constraint's room. If every group's kilowatt-hour costs at
// least 1, no loads that fit can add up to more than all the room is worth. That holds for any
// prices, so a slip in finding them can only raise the ceiling, and fail a test.
import math
import random
import ./packing { Constraint }

pub fn most_kwh(constraints: [Constraint]) -> F64 {
  prices = find_prices(constraints).map(price => max(price, 0.0))
  var cheapest = F64.infinity()
  for group in 0..constraints[0].rates.size {
    cheapest = min(cheapest, math.dot(prices, constraints.map(each => each.rates[group])))
  }

  if cheapest <= 0.0 { return F64.infinity() }
  math.dot(prices, constraints.map(each => each.room)) / cheapest
}

// The textbook simplex method. A row has its rates and then its room, and the
// last row is the sum's. Variables are numbered with the groups first, and then the constraints.
fn find_prices(constraints: [Constraint]) -> List<F64> {
  groups = constraints[0].rates.size
  unit = constraints.flat_map(each => each.rates).max() else 1.0

  // Holes that mirror each other give near ties, whose tiny pivots would spoil the prices.
  var rng = random.new(1)
  var rows = constraints.map(each => {
    each.rates.map(rate => rate / unit) + [each.room * (1.0 + 1e-7 * rng.float())]
  })

  rows.push(List.filled(groups, -1.0) + [0.0])
  var in_column = List.filled_by(groups, group => group)
  var in_row = List.filled_by(constraints.size, row => groups + row)
  loop {
    costs = rows[constraints.size][..groups]
    column = costs.find_min_by(cost => cost) else break
    if costs[column] > -1e-10 { break }
    limiting = List.filled_by(constraints.size, row => row).filter(row => rows[row][column] > 1e-11)
    row = limiting.min_by(each => rows[each][groups] / rows[each][column]) else break
    exchange(edit rows, row, column)
    swap(edit in_row[row], edit in_column[column])
  }

  var prices = List.filled(constraints.size, 0.0)
  for column, variable in in_column {
    if variable >= groups { prices[variable - groups] = rows[constraints.size][column] }
  }

  prices
}

fn exchange(edit rows: [List<F64>], row: Size, column: Size) {
  divisor = rows[row][column]
  rows[row][column] = 1.0
  pivot = rows[row].map(entry => entry / divisor)
  for edit other in rows {
    factor = replace(edit other[column], 0.0)
    for index, edit entry in other { entry -= factor * pivot[index] }
  }

  rows[row] = pivot
}

test "the ceiling is the best sum, in problems that can be solved by hand" {
  first = Constraint { rates: [2.0, 1.0], room: 10.0 }
  expect most_kwh([first]).is_near(10.0, 1e-12)
  expect most_kwh([first, Constraint { rates: [1.0, 3.0], room: 15.0 }]).is_near(7.0, 1e-12)
  expect most_kwh([Constraint { rates: [1.0, 0.0], room: 1.0 }]) == F64.infinity()
}
