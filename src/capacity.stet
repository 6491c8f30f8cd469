// Finds the most that the groups could take together in the present month.
import ./corner { Corner }
import ./ground { Checkpoint, Ground, SafeLoads }
import ./network { Choice, Conditions }
import ./network_rule
import ./packing
import ./precedence { Objection }
import ./problem { Later, Problem, constraint_of, group_rates, rates_at }
import ./sharing { Capacity, Request, max_kwh }
import ./simd_math { Row }
import ./site { Celsius, Site }

const few_groups = 128

// Returns the loads with the largest sum, and moves `start` to their corner.
//
// There are two solvers. corner.stet is tried first, since it's quick when it starts near the
// answer. packing.stet always starts afresh, and is used instead in three cases:
// - There's no corner to start from, as `Solver.new_corner` couldn't make one.
// - The corner gives up. `start` is then left as none, since a new corner would most likely fail on
//   the next choice of groups too.
// - Several splits tie, since packing's choice doesn't depend on where the last answer was. But a
//   network calls for many choices of groups, and with more than `few_groups`, packing is too slow
//   for them, so the corner's answer stands.
fn solve(problem: Problem, edit start: Corner?) -> List<F64> {
  groups = problem.site.groups.size
  var settled = if edit start is some(moving) { moving.settle(problem) } else { none }
  if settled is none { start = none }

  may_keep_tie = problem.choice is not none and groups > few_groups
  if start is some(found) and found.is_tied and not may_keep_tie { settled = none }
  loads = settled else packing.largest_loads(groups, problem.constraints())

  // No request is over max_kwh, so a larger capacity would be no more use.
  loads.map(load => min(load, F64(max_kwh)))
}

pub type Solver {
  units: List<F64>,
  corners: List<Corner?>,             // where each month of the year was last solved
  group_rates: List<List<Row>> = [],  // from the first month that has a network temperature
  // Later checkpoints are numbered afresh each month, so these only last until the next.
  later: List<Later> = [],
  later_corner: Corner? = none,
}

pub fn Solver.new(ground: Ground, site: Site) -> Solver {
  var units = List.filled(site.groups.size, 0.0)
  for tile in ground.tables.tiles {
    for index, group in tile.same_month.groups {
      units[group] = max(units[group], simd_math.greatest_lane(tile.same_month.rows[index]))
    }
  }

  Solver { units, corners: List.filled(2 * 12, none) }
}

// Returns loads with the largest sum that keep the present temperatures, and those at `later`,
// within their limits, times `trust`. Each month's first call has none at `later`, and any further
// calls only add to them. With a network temperature, the sum is only the largest that `network`
// finds.
pub fn Solver.capacities(
  edit self,
  ground: Ground,
  site: Site,
  later: [Checkpoint],
  request: Request,
  network_c: Celsius?,
  trust: F64,
) -> List<Capacity> {
  claim result.size == site.groups.size

  if request == 0 { return List.filled(site.groups.size, 0) }

  @later.truncate(later.size)
  for point in later[@later.size..] {
    @later.push(Later { point, rates: rates_at(ground, site, point) })
  }

  (is_storing, has_network) = (request > 0, network_c is not none)
  if has_network and @group_rates.is_empty() {
    @group_rates = site.groups.map(group => group_rates(ground, site, group))
  }

  var start: Corner? = @take_corner(ground.month, has_network, later.is_empty())
  problem = Problem { ground, site, is_storing, later: @later }
  loads = if network_c is some(celsius) {
    rooms = network_rule.rooms(ground, site, celsius, is_storing)
    conditions = Conditions { rates: @group_rates, rooms }
    conditions.largest_loads(roles => {
      solve(Problem { ..problem, choice: Choice { conditions, roles } }, edit start)
    })
  } else {
    solve(problem, edit start)
  }

  if later.is_empty() {
    @corners[slot_of(ground.month, has_network)] = start
  } else {
    @later_corner = start
  }

  List.filled_by(site.groups.size, group => {
    Capacity((trust * loads[group]).to_int() else panic("a load is a number"))
  })
}

pub type Verdict = safe(SafeLoads) | refused(List<Objection>)

// A refusal has some of the constraints that the loads to store would break.
pub fn judge(edit ground: Ground, site: Site, network_c: Celsius?, loads: [Int]) -> Verdict {
  claim identical(ground.tables, old ground.tables) and ground.month == old ground.month

  if network_c is some(celsius) {
    unsuited = network_rule.unsuited(ground, site, celsius, loads)
    if not unsuited.is_empty() {
      rooms = network_rule.rooms(ground, site, celsius, true)
      return :refused(unsuited.map(group => {
        rates = group_rates(ground, site, site.groups[group])
        Objection { constraint: constraint_of(site, rates, rooms[group]), group }
      }))
    }
  }

  // Loads that the ground tries count toward its outlook, where wild ones would put it in doubt.
  now = Problem { ground, site, is_storing: true }.overfilled_holes(loads.map(load => F64(load)))
  points = if now.is_empty() {
    match ground.try_loads(loads) {
      :safe(safe) => return :safe(safe)
      :refused(breaches) => breaches
    }
  } else {
    now.map(hole => Checkpoint { hole, delay: 0 })
  }

  :refused(points.map(point => Objection {
    constraint: constraint_of(site, rates_at(ground, site, point), ground.room(point, true)),
  }))
}

// A month with a network has other constraints, so its corners are kept apart.
fn slot_of(month: Size, has_network: Bool) -> Size {
  month % 12 + if has_network { 12 } else { 0 }
}

// Returns the corner that's likely to be nearest to the answer.
fn Solver.take_corner(edit self, month: Size, has_network: Bool, is_first_try: Bool) -> Corner? {
  slot = slot_of(month, has_network)
  if is_first_try {
    @later_corner = none
    return @corners[slot].take() else @corners[slot_of(month + 11, has_network)] else @new_corner()
  }

  @later_corner.take() else @corners[slot] else @new_corner()
}

// If a hole's own load doesn't warm it within the month, a corner has nowhere to start.
fn Solver.new_corner(self) -> Corner? {
  if @units.all(unit => unit > 1e-30) { Corner(@units) } else { none }
}
