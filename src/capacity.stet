// Finds the most that the groups could take together in the present month.
import ./corner { Corner }
import ./ground { Checkpoint, Ground }
import ./network { Choice, Conditions }
import ./network_rule
import ./packing
import ./problem { Later, Problem, group_rates, rates_at }
import ./sharing { Request, max_kwh }
import ./simd_math { Row }
import ./site { Celsius, Site }

// What lasts from month to month.
pub type Solver {
  units: List<F64>,                   // each group's largest rate
  corners: List<Corner?>,             // where each month of the year was last solved, by `slot_of`
  group_rates: List<List<Row>> = [],  // from the first month that has a network temperature
}

pub fn Solver.new(ground: Ground, site: Site) -> Solver {
  var units = List.filled(site.groups.size, 0.0)
  for tile in ground.tables.tiles {
    for index, group in tile.same_month.groups {
      units[group] = max(units[group], simd_math.greatest_lane(tile.same_month.rows[index]))
    }
  }

  Solver { units, corners: List.filled(2 * 12, none) }
}

// A month with a network has other constraints, so its corners are kept apart.
fn slot_of(month: Int, has_network: Bool) -> Size {
  month.floor_mod(12) + if has_network { 12 } else { 0 }
}

// If a hole's own load doesn't warm it within the month, a corner has nowhere to start.
fn Solver.new_corner(self) -> Corner? {
  if @units.all(unit => unit > 1e-30) { Corner(@units) } else { none }
}

// The limits in later months that one month's loads have to respect. They're seldom what limits a
// load, so each is only added once it has been breached. The corner knows them by their order, so
// it's kept with them.
pub type Lookahead { limits: List<Later> = [], corner: Corner? = none }

pub fn Lookahead.new() -> Lookahead { Lookahead {} }

pub fn Lookahead.has(self, point: Checkpoint) -> Bool { @limits.any(limit => limit.point == point) }

pub fn Lookahead.add(edit self, ground: Ground, site: Site, point: Checkpoint) {
  @limits.push(Later { point, rates: rates_at(ground, site, point) })
}

// Returns loads with the largest sum that keep the present temperatures, and those in `ahead`,
// within their limits. With a network temperature, the sum is only the largest that `network`
// finds.
pub fn Solver.largest_loads(
  edit self,
  ground: Ground,
  site: Site,
  request: Request,
  network_c: Celsius?,
  edit ahead: Lookahead,
) -> List<F64> {
  if request == 0 { return List.filled(site.groups.size, 0.0) }

  has_network = network_c is not none
  if has_network and @group_rates.is_empty() {
    @group_rates = site.groups.map(group => group_rates(ground, site, group))
  }

  // A corner with later limits is no use to other months, so it isn't kept for next year.
  (this_month, last_month) =
    (slot_of(ground.month, has_network), slot_of(ground.month - 1, has_network))
  looks_ahead = not ahead.limits.is_empty()
  var start: Corner? = if looks_ahead {
    ahead.corner.take() else @corners[this_month] else @new_corner()
  } else {
    @corners[this_month].take() else @corners[last_month] else @new_corner()
  }

  problem = Problem { ground, site, is_storing: request > 0, later: ahead.limits }
  loads = if network_c is some(celsius) {
    rooms = network_rule.rooms(ground, site, celsius, problem.is_storing)
    conditions = Conditions { rates: @group_rates, rooms }
    conditions.largest_loads(roles => {
      solve(Problem { ..problem, choice: Choice { conditions, roles } }, edit start)
    })
  } else {
    solve(problem, edit start)
  }

  if looks_ahead { ahead.corner = start } else { @corners[this_month] = start }
  loads
}

const few_groups = 128

// Returns the loads with the largest sum, and moves `start` to their corner.
//
// There are two solvers. corner.stet is tried first, since it's quick when it starts near the
// answer. packing.stet always starts afresh, and is used instead in three cases:
// - There's no corner to start from, as `Solver.new_corner` couldn't make one.
// - The corner gives up, for a reason in `corner.GaveUp`. `start` is then left as none, since a new
//   corner would most likely fail on the next choice of groups too.
// - Several splits tie, since packing's choice doesn't depend on where the last answer was. But a
//   network calls for many choices of groups, and with more than `few_groups`, packing is too slow
//   for them, so the corner's answer stands.
fn solve(problem: Problem, edit start: Corner?) -> List<F64> {
  groups = problem.site.groups.size
  var settled = if edit start is some(moving) { moving.settle(problem) } else { none }
  if settled is none { start = none }

  may_keep_tie = problem.choice is not none and groups > few_groups
  if start is some(found) and found.is_tied and not may_keep_tie { settled = none }
  loads = settled else packing.largest_loads(groups, problem.constraints())

  // No request is over max_kwh, so a larger capacity would be no more use.
  loads.map(load => min(load, F64(max_kwh)))
}
