import random
import ./samples { at_most }

fn is_broken(objection: Objection, loads: [Int]) -> Bool {
  var taken = 0.0
  for group, load in loads { taken += objection.constraint.rates[group] * F64(load) }
  taken > objection.constraint.room and (objection.group.map(group => loads[group] > 0) else true)
}

// Returns the usual loads if the search has none better. Also returns how many shares were judged.
fn counted_share(request: Request, capacities: [Capacity], rules: [Objection]) -> (List<Int>, Int) {
  usual = sharing.share(request, capacities)
  if usual.unmet > 0 { return (usual.loads, 0) }

  var asked = 0
  found = largest(0, usual, capacities, shares => {
    asked += 1
    broken = rules.filter(rule => is_broken(rule, shares.loads))
    if broken.is_empty() { Verdict.safe(shares) } else { :refused(broken) }
  })

  (shares, judged) = found else return (usual.loads, asked)
  expect shares == judged
  (shares.loads, asked)
}

// Unlike a network's condition, a hole's limit binds whichever groups work.
fn limit(take constraint: Constraint) -> Objection { Objection { constraint } }

// Rules that the capacities keep, apart from the conditions of groups that have none.
fn random_rules(edit rng: random.Rng, capacities: [Capacity]) -> List<Objection> {
  List.filled_by(1 + rng.below(6), _ => {
    rates = capacities.map(_ => (-6.0 * rng.float()).exp())
    full = math.dot(rates, capacities.map(capacity => F64(capacity))) + 1e-6
    group = rng.below(2 * capacities.size)
    if group >= capacities.size { return limit(at_most(full * (1.0 + rng.float()), rates)) }
    room = if capacities[group] == 0 { full * rng.float() } else { full }
    Objection { constraint: at_most(room, rates), group }
  })
}

test "in a small month, the first group gets the most of all the safe splits" (seed: u64) {
  var rng = random.new(seed)
  capacities = List.filled_by(2 + rng.below(5), _ => Capacity(rng.below([1, 4, 80][rng.below(3)])))
  rules = random_rules(edit rng, capacities)
  request = Request(1 + rng.below(min(capacities.sum() + 2, single_steps)))
  var expected = copy sharing.share(request, capacities).loads
  if expected.sum() == request {
    for kwh in expected[0]..request {
      var loads = copy sharing.share(request - kwh, [Capacity(0)] + capacities[1..]).loads
      loads[0] = kwh
      if not rules.any(rule => is_broken(rule, loads)) { expected = loads }
    }
  }

  expect counted_share(request, capacities, rules).0 == expected
}

test "the largest request takes only a few tries" {
  rule = limit(at_most(1e14, [1.0, 0.0]))
  (loads, asked) = counted_share(sharing.max_kwh, [1, sharing.max_kwh], [rule])
  expect loads == [100_000_000_000_000, 899_999_999_999_999] and asked <= 3
}

// The first group feels the other's load more than its own, so it can only work with over 750 kWh.
test "a first group that usually rests works, if enough of the request would suit the network" {
  condition = Objection { constraint: at_most(1500.0, [1.0, 3.0]), group: 0 }
  (room, expected) = each((800.0, [800, 200]), (700.0, [0, 1000]))
  rules = [condition, limit(at_most(room, [1.0, 0.0]))]
  expect counted_share(1000, [0, 2000], rules).0 == expected
}

// The last group's share is always rounded up, so it never rests as a smaller share might.
test "a long search through roundings doesn't pass the load that's safe for them all" {
  condition = Objection { constraint: at_most(600_000.5, [1.0, 0.0, 0.0]), group: 2 }
  expect counted_share(1_000_000, [500_000, 900_000, 1], [condition]).0 == [600_000, 399_999, 1]
}
