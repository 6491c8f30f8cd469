// Finds the most heat that the groups can take together, by the simplex method. Its answer is only
// a proposal, which the ground then checks. `capacity.solve` says when it's used.
//
// Holes that mirror each other give constraints that all but tie. There the method would cycle, or
// divide by their tiny differences. So it first solves for rooms that are blurred at random, and
// then moves from that answer to the one for the true rooms, by the dual method.
import math
import random

// A rule that the sum of rates[group] * loads[group] is at most `room`. None of them is negative.
pub data Constraint { rates: List<F64>, room: F64 }

// An answer may overfill a constraint by a few times this much.
const slack = 1e-9

// Adding this to each room decides which of several equal constraints is the tightest.
pub inline fn tie_breaker(number: F64, count: Size) -> F64 { (number + 1.0) * (slack / F64(count)) }

// A smaller entry of the tableau is taken for rounding noise.
const noise = 1e-11

// A room is blurred by up to this part of itself.
const blur = 1e-3

// Gains tie when several splits are equally good, so they're blurred too, by too little to matter.
const gain_blur = 1e-8

// Returns the loads with the largest sum that meet every constraint. A group that no constraint
// limits gets infinity.
pub fn largest_loads(group_count: Size, constraints: [Constraint]) -> List<F64> {
  // Each load is measured by the most room that it takes anywhere, so no entry starts above 1.
  var units = List.filled(group_count, 0.0)
  for constraint in constraints {
    for group, rate in constraint.rates { units[group] = max(units[group], rate) }
  }

  var tableau = Tableau(constraints, units)
  tableau.optimize()

  // The first round takes out the blur, and the second the rounding that the first has left.
  for _ in 0..2 {
    tableau.take_true_rooms(constraints, units)
    tableau.make_fit()
  }

  var loads = tableau.loads(units)
  for group, edit load in loads {
    load = if units[group] == 0.0 { F64.infinity() } else { max(load, 0.0) }
  }

  loads
}

type Variable = load(group: Size) | spare_room(constraint: Size)

// Each row's variable is its value, less each column's entry times that column's variable. Columns'
// variables are 0 at present, and `gains` says how fast each would raise the sum of the loads.
type Tableau {
  columns: List<List<F64>>,
  gains: List<F64>,
  values: List<F64>,
  row_variables: List<Variable>,
  column_variables: List<Variable>,
}

fn Tableau.new(constraints: [Constraint], units: [F64]) -> Tableau {
  limited = List.filled_by(units.size, group => group).filter(group => units[group] > 0.0)
  largest_unit = units.max() else 0.0
  var rng = random.new(0)
  Tableau {
    columns: limited.map(group => constraints.map(each => each.rates[group] / units[group])),
    gains: limited.map(group => largest_unit / units[group]),
    values: constraints.map(each => each.room + rng.float() * (blur * each.room + slack)),
    row_variables: List.filled_by(constraints.size, row => Variable.spare_room(row)),
    column_variables: limited.map(group => Variable.load(group)),
  }
}

fn Tableau.loads(self, units: [F64]) -> List<F64> {
  var loads = List.filled(units.size, 0.0)
  for row, variable in @row_variables {
    if variable is :load(group) { loads[group] = @values[row] / units[group] }
  }

  loads
}

// A few pivots for each column is usual.
fn Tableau.max_pivots(self) -> Size { 1000 + 1000 * @columns.size }

// Pivots until no gain is left, and keeps the values from going below 0.
fn Tableau.optimize(edit self) {
  for _ in 0..@max_pivots() {
    column = @gains.find_max_by(gain => gain) else return
    if @gains[column] <= slack { return }
    row = tightest(@columns[column], @values) else panic("every load has a limit")
    @values[row] = max(@values[row], 0.0)
    @pivot(row, column)
  }

  panic("the simplex method is cycling")
}

// Works out from the constraints themselves what room is spare, and moves the loads to fill those
// that are meant to be full. That may leave some values below 0.
fn Tableau.take_true_rooms(edit self, constraints: [Constraint], units: [F64]) {
  loads = @loads(units)
  spare = List.filled_by(constraints.size, number => {
    Constraint { rates, room } = constraints[number]
    room + tie_breaker(F64(number), constraints.size) - math.dot(rates, loads)
  })

  for row, variable in @row_variables {
    if variable is :spare_room(number) { @values[row] = spare[number] }
  }

  for column, variable in @column_variables {
    :spare_room(number) = variable else continue
    for row, entry in @columns[column] { @values[row] += entry * spare[number] }
  }
}

// Pivots until no value is below 0, and keeps the gains from going above it.
fn Tableau.make_fit(edit self) {
  var rng = random.new(0)
  for edit gain in @gains { gain = min(gain, 0.0) - gain_blur * rng.float() }

  for _ in 0..@max_pivots() {
    row = @values.find_min_by(value => value) else return
    if @values[row] >= -noise { return }
    if tightest(@columns.map(entries => -entries[row]), @gains.map(gain => -gain)) is some(column) {
      @gains[column] = min(@gains[column], 0.0)
      @pivot(row, column)
    } else {
      // Loads of 0 would fit, so the excess comes from entries that are no more than noise.
      @values[row] = 0.0
    }
  }

  panic("the dual simplex method is cycling")
}

// Returns which value first reaches 0, as each falls at the rate of its entry. Among near ties, it
// takes the one with the largest entry, since dividing by a small one would magnify rounding.
pub simd fn tightest(entries: [F64], values: [F64]) -> Size? {
  require entries.size == values.size

  var limit = F64.infinity()
  for row, entry in entries {
    room = max(values[row], 0.0) + noise
    if entry > noise and room < limit * entry { limit = room / entry }
  }

  // This divides as the limit did, so that rounding can't rule out the value that set it.
  var best: Size? = none, largest = noise
  for row, entry in entries {
    if entry > largest and values[row] / entry <= limit { (best, largest) = (row, entry) }
  }

  best
}

// Swaps a row's variable with a column's.
fn Tableau.pivot(edit self, row: Size, column: Size) {
  var entries = replace(edit @columns[column], [])
  divisor = entries[row]
  gain = @gains[column]

  eliminate(edit @values, entries, row)
  for index, edit other in @columns {
    if index == column { continue }
    eliminate(edit other, entries, row)
    @gains[index] -= gain * other[row]
  }

  for edit entry in entries { entry *= -1.0 / divisor }
  entries[row] = 1.0 / divisor
  @columns[column] = entries
  @gains[column] = -gain / divisor
  swap(edit @row_variables[row], edit @column_variables[column])
}

simd fn eliminate(edit target: [F64], entries: [F64], row: Size) {
  require target.size == entries.size

  factor = target[row] / entries[row]

  // Most pairs of groups are too far apart to matter, and their products would become subnormal.
  if factor.abs() > 1e-20 {
    for index, edit value in target { value = (-factor).mul_add(entries[index], value) }
  }

  target[row] = factor
}
