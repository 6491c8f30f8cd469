// Finds the most heat that the groups can take together, by the simplex method. Its answer is only
// a proposal, which the ground then checks.

// A rule that the sum of rates[group] * loads[group] is at most `room`. None of them is negative.
pub data Constraint { rates: List<F64>, room: F64 }

// An answer may overfill a constraint by a few times this much.
const slack = 1e-9

// Symmetric fields are full of ties, on which the method could cycle. Adding this to each room
// breaks them.
pub inline fn tie_breaker(number: F64, count: Size) -> F64 { (number + 1.0) * (slack / F64(count)) }

// A smaller entry of the tableau is taken for rounding noise.
const noise = 1e-11

// Returns the loads with the largest sum that meet every constraint. A group that no constraint
// limits gets infinity.
pub fn largest_loads(group_count: Size, constraints: [Constraint]) -> List<F64> {
  // Each load is measured by the most room that it takes anywhere, so no entry starts above 1.
  var units = List.filled(group_count, 0.0)
  for constraint in constraints {
    for group, rate in constraint.rates { units[group] = max(units[group], rate) }
  }

  var tableau = Tableau(constraints, units)
  tableau.optimize()
  var loads = units.map(unit => if unit == 0.0 { F64.infinity() } else { 0.0 })
  for row, variable in tableau.row_variables {
    if variable is :load(group) { loads[group] = max(tableau.values[row], 0.0) / units[group] }
  }

  loads
}

type Variable = load(group: Size) | spare_room

// Each row's variable is its value, less each column's entry times that column's variable. Columns'
// variables are 0 at present, and `gains` says how fast each would raise the sum of the loads.
type Tableau {
  columns: List<List<F64>>,
  gains: List<F64>,
  values: List<F64>,
  row_variables: List<Variable>,
  column_variables: List<Variable>,
}

fn Tableau.new(constraints: [Constraint], units: [F64]) -> Tableau {
  limited = List.filled_by(units.size, group => group).filter(group => units[group] > 0.0)
  largest_unit = units.max() else 0.0
  Tableau {
    columns: limited.map(group => constraints.map(each => each.rates[group] / units[group])),
    gains: limited.map(group => largest_unit / units[group]),
    values: List.filled_by(constraints.size, row => {
      constraints[row].room + tie_breaker(F64(row), constraints.size)
    }),
    row_variables: List.filled(constraints.size, Variable.spare_room),
    column_variables: limited.map(group => Variable.load(group)),
  }
}

fn Tableau.optimize(edit self) {
  // A few pivots for each column is usual.
  for _ in 0..1000 + 1000 * @columns.size {
    column = @gains.find_max_by(gain => gain) else return
    if @gains[column] <= slack { return }
    row = tightest_row(@columns[column], @values) else panic("every load has a limit")
    @pivot(row, column)
  }

  panic("the simplex method is cycling")
}

// Returns the row that first stops a column's variable from growing. Among rows that nearly tie, it
// takes the one with the largest entry, since dividing by a small one would magnify rounding.
simd fn tightest_row(entries: [F64], values: [F64]) -> Size? {
  require entries.size == values.size

  var limit = F64.infinity()
  for row, entry in entries {
    room = max(values[row], 0.0) + noise
    if entry > noise and room < limit * entry { limit = room / entry }
  }

  var best: Size? = none, largest = noise
  for row, entry in entries {
    if entry > largest and values[row] <= limit * entry { (best, largest) = (row, entry) }
  }

  best
}

// Swaps a row's variable with a column's.
fn Tableau.pivot(edit self, row: Size, column: Size) {
  var entries = replace(edit @columns[column], [])
  divisor = entries[row]
  gain = @gains[column]

  @values[row] = max(@values[row], 0.0)
  eliminate(edit @values, entries, row)
  for index, edit other in @columns {
    if index == column { continue }
    eliminate(edit other, entries, row)
    @gains[index] -= gain * other[row]
  }

  for edit entry in entries { entry *= -1.0 / divisor }
  entries[row] = 1.0 / divisor
  @columns[column] = entries
  @gains[column] = -gain / divisor
  swap(edit @row_variables[row], edit @column_variables[column])
}

simd fn eliminate(edit target: [F64], entries: [F64], row: Size) {
  require target.size == entries.size

  factor = target[row] / entries[row]

  // Most pairs of groups are too far apart to matter, and their products would become subnormal.
  if factor.abs() > 1e-20 {
    for index, edit value in target { value = (-factor).mul_add(entries[index], value) }
  }

  target[row] = factor
}
