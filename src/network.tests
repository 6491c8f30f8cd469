import random
import ./ceiling
import ./packing { Constraint }
import ./samples { at_most }

// A month's problem, with the holes' limits and each group's condition.
data Problem { limits: List<Constraint>, conditions: List<Constraint> }

// The constraints on the working groups, with a rate for each of those alone.
fn Problem.among(self, is_working: [Bool]) -> List<Constraint> {
  working = List.filled_by(is_working.size, group => group).filter(group => is_working[group])
  (@limits + working.map(group => @conditions[group])).map(each => {
    Constraint { rates: working.map(group => each.rates[group]), room: each.room }
  })
}

fn Problem.solve(self, choice: Choice) -> List<F64> {
  groups = choice.roles.size
  for_network = List.filled_by(choice.size(), number => {
    var rows = simd_math.zero_rows(groups)
    choice.write_rates(number, edit rows)
    at_most(choice.room(number), simd_math.from_rows(rows, groups))
  })

  packing.largest_loads(groups, @limits + for_network)
}

// Also returns how many linear programs it took.
fn Problem.counted_search(self) -> (List<F64>, Int) {
  rates = @conditions.map(each => simd_math.in_rows(each.rates))
  rooms = @conditions.map(each => each.room)
  conditions = Conditions { rates, rooms }
  var solved = 0
  best = conditions.largest_loads(roles => {
    solved += 1
    @solve(Choice { conditions, roles })
  })

  (best, solved)
}

fn Problem.search(self) -> List<F64> { @counted_search().0 }

// A core with 10 degrees of room, and an edge that feels a tenth of its load.
fn core_and_edge(edge_room: F64) -> List<F64> {
  conditions = [at_most(10.0, [0.01, 0.001]), at_most(edge_room, [0.001, 0.01])]
  Problem { limits: [], conditions }.search().map(load => load.round_to(3))
}

test "an edge works while it has room" {
  expect core_and_edge(10.0) == [909.091, 909.091]
  expect core_and_edge(1.02) == [999.798, 2.02]
}

// With the most room here, the edge could only take half a kilowatt-hour.
test "an edge that rests doesn't hold back the core, even if the core uses up its room" {
  expect core_and_edge(each(1.005, 0.5, 0.0, -3.0)) == [1000.0, 0.0]
}

test "if no group has room for a kilowatt-hour, none works" {
  conditions = [at_most(0.009, [0.01, 0.001]), at_most(-1.0, [0.001, 0.01])]
  expect Problem { limits: [], conditions }.search() == [0.0, 0.0]
}

// Only the first group is worth its effect on the well.
test "groups that only a hole's limit keeps idle aren't tried one by one" {
  conditions = List.filled_by(20, own => {
    at_most(50.0, List.filled_by(20, group => if group == own { 0.01 } else { 0.0 }))
  })

  well = at_most(1.0, List.filled_by(20, group => 0.001 * F64(1 + group)))
  (loads, solved) = Problem { limits: [well], conditions }.counted_search()
  expect loads[0].is_near(1000.0, 1e-3) and loads[1..].all(load => load == 0.0)
  expect solved == 3
}

// Groups may warm each other as much as themselves, and rooms go from less than none to ample.
fn random_problem(edit rng: random.Rng) -> Problem {
  (groups, coupling) = (1 + rng.below(12), [0.1, 0.5, 2.0][rng.below(3)])
  conditions = List.filled_by(groups, own => {
    rates = List.filled_by(groups, group => {
      0.01 * if group == own { 1.0 } else { coupling * (-6.0 * rng.float()).exp() }
    })

    at_most(10.0 * (-8.0 * rng.float()).exp() - 0.005, rates)
  })

  limits = List.filled_by(rng.below(5), _ => {
    room = 10.0 * (-6.0 * rng.float()).exp()
    at_most(room, List.filled_by(groups, _ => 0.01 * (-6.0 * rng.float()).exp()))
  })

  Problem { limits, conditions }
}

fn search_at_random(seed: u64) {
  var rng = random.new(seed)
  problem = random_problem(edit rng)
  loads = problem.search()
  expect loads.all(load => load == 0.0 or load >= 1.0)

  is_working = loads.map(load => load > 0.0)
  for each in problem.among(is_working) {
    expect math.dot(each.rates, loads.filter(load => load > 0.0)) <= each.room + 1e-8
  }

  for group, works in is_working {
    if problem.conditions[group].room < 0.0 { continue }
    var with_it = copy is_working
    with_it[group] = true
    gain = ceiling.most_kwh(problem.among(with_it)) - math.sum(loads)
    expect gain <= (if works { 0.0 } else { 1.0 }) + 1e-3
  }
}

test "the working groups keep their conditions, and can't take more, even with one more" (
  seed: u64,
) {
  search_at_random(seed)
}

test "if a start gains but its group ends up resting, the gain counts and it's tried again" {
  search_at_random(each(2_511_525_346_317_083_027, 3_757_645_088_372_530_757))
}
