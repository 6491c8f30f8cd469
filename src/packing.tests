import math
import random
import ./ceiling
import ./plain_planner
import ./samples { Quirks, Rows, at_most, bore }
import ./site { Bore, Site }

fn rounded(loads: [F64]) -> List<F64> { loads.map(load => load.round_to(6)) }

test "small problems that can be solved by hand" {
  expect rounded(largest_loads(2, [at_most(4.0, [2.0, 0.0]), at_most(9.0, [0.0, 3.0])]))
    == [2.0, 3.0]
  expect rounded(largest_loads(2, [at_most(10.0, [2.0, 1.0]), at_most(15.0, [1.0, 3.0])]))
    == [3.0, 4.0]
  expect rounded(largest_loads(2, [at_most(6.0, [3.0, 1.0])])) == [0.0, 6.0]
  expect rounded(largest_loads(2, [at_most(0.0, [1.0, 0.0]), at_most(5.0, [1.0, 1.0])]))[0] == 0.0
}

test "a group that nothing limits gets infinity" {
  expect largest_loads(1, []) == [F64.infinity()]
  expect largest_loads(2, [at_most(6.0, [0.0, 1.0])])[0] == F64.infinity()
}

fn fits(constraints: [Constraint], loads: [F64]) -> Bool {
  loads.all(load => load >= -1e-9) and constraints.all(constraint => {
    var used = 0.0
    for group, load in loads { used += constraint.rates[group] * load }
    used <= constraint.room + 1e-8
  })
}

fn determinant(a: [F64], b: [F64], c: [F64]) -> F64 {
  a[0] * (b[1] * c[2] - b[2] * c[1])
    - a[1] * (b[0] * c[2] - b[2] * c[0])
    + a[2] * (b[0] * c[1] - b[1] * c[0])
}

// Returns the loads that exactly fill all three, by Cramer's rule.
fn corner(planes: [Constraint]) -> List<F64>? {
  whole = determinant(planes[0].rates, planes[1].rates, planes[2].rates)
  if whole == 0.0 { return none }
  List.filled_by(3, group => {
    var rows = planes.map(plane => plane.rates)
    for index, edit row in rows { row[group] = planes[index].room }
    determinant(rows[0], rows[1], rows[2]) / whole
  })
}

// Small whole numbers give many ties, repeated constraints and constraints with no room.
test "three groups get as much as at the best corner" (seed: u64) {
  var rng = random.new(seed)
  var constraints = List.filled_by(rng.below(7), _ => {
    at_most(F64(rng.below(6)), List.filled_by(3, _ => F64(rng.below(4))))
  })

  constraints.push(at_most(7.0, [1.0, 1.0, 1.0]))

  var planes = copy constraints, best = 0.0
  for axis in 0..3 {
    planes.push(at_most(0.0, List.filled_by(3, group => F64(Int(group == axis)))))
  }

  for i, first in planes {
    for j, second in planes[..i] {
      for third in planes[..j] {
        if corner([first, second, third]) is some(loads) and fits(constraints, loads) {
          best = max(best, loads[0] + loads[1] + loads[2])
        }
      }
    }
  }

  loads = largest_loads(3, constraints)
  expect fits(constraints, loads)
  expect (loads[0] + loads[1] + loads[2]).is_near(best, 1e-7)
}

test "many groups get as much as any split could take" (seed: u64) {
  var rng = random.new(seed)
  groups = 1 + rng.below(40)
  constraints = List.filled_by(1 + rng.below(60), _ => {
    at_most(50.0 * rng.float(), List.filled_by(groups, _ => 1e-3 * (-8.0 * rng.float()).exp()))
  })

  loads = largest_loads(groups, constraints)
  expect fits(constraints, loads)
  expect math.sum(loads).is_near(ceiling.most_kwh(constraints), 0.01)
}

fn solve_uneven_rates(seed: u64) {
  var rng = random.new(seed)
  groups = 1 + rng.below(12)
  var constraints = List.filled_by(rng.below(40), _ => {
    room = if rng.below(8) == 0 { 0.0 } else { 50.0 * (-12.0 * rng.float()).exp() }
    at_most(room, List.filled_by(groups, _ => 1e-3 * (-40.0 * rng.float()).exp()))
  })

  for own in 0..groups {
    constraints.push(at_most(50.0, List.filled_by(groups, group => if group == own {
      1e-3
    } else {
      1e-7
    })))
  }

  // Repeats that differ only by rounding are what a symmetric field gives.
  constraints += constraints.map(
    each => at_most(each.room, each.rates.map(rate => rate * (1.0 + 1e-15 * rng.float())))
  )
  loads = largest_loads(groups, constraints)
  expect fits(constraints, loads)

  // It's at least as good as any one group alone, and as equal loads for all.
  total = math.sum(loads) * (1.0 + 1e-9)
  for group in 0..groups {
    expect constraints.any(each => total * each.rates[group] >= each.room)
  }

  expect constraints.any(each => total / F64(groups) * math.sum(each.rates) >= each.room)
}

test "rates of very different sizes don't spoil the answer" (seed: u64) { solve_uneven_rates(seed) }

test "gains whose rounding swamps the tolerance for a tie don't spoil the answer" {
  solve_uneven_rates(each(1940, 260_207, 549_755_813_900))
}

// Holes in exact rows. Those that mirror each other have rates that agree to ten digits or more.
fn regular_field(edit rng: random.Rng) -> Site {
  radius_m = [0.06, 0.3, 1.2, 1.7][rng.below(4)]
  drilled = Bore { ..bore, length_m: 3000.0, radius_m, resistance_mk_w: 0.0 }
  (columns, spacing) = (3 + rng.below(6), 3.5 + 0.5 * F64(rng.below(4)))
  holes = columns * (3 + rng.below(6))
  groups = holes * (2 + rng.below(5)) / 6
  Rows { holes, columns, groups, spacing, is_banded: true, drilled }.site(() => Quirks {})
}

test "on a regular field, month after month, the loads fit and no split could take more" (
  seed: u64,
) {
  var rng = random.new(seed)
  rates = plain_planner.warming(regular_field(edit rng), 3)
  var rooms = List.filled(3, List.filled(rates[0].size, [60.0, 300.0, 1200.0][rng.below(3)]))
  for now in 0..3 {
    var constraints = List<Constraint>()
    for delay, by_hole in rooms[now..] {
      for hole, room in by_hole {
        constraints.push(at_most(room, rates[delay][hole].map(rate => max(rate, 0.0))))
      }
    }

    loads = largest_loads(rates[0][0].size, constraints)
    expect fits(constraints, loads)
    expect math.sum(loads) >= (1.0 - 1e-6) * ceiling.most_kwh(constraints)

    // As in a plan, a hole that's been filled has a little room again in the next month.
    for delay, edit by_hole in rooms[now..] {
      for hole, edit room in by_hole { room += 1e-7 - math.dot(rates[delay][hole], loads) }
    }
  }
}
