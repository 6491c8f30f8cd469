// Chooses which groups work in a month that has a network temperature. Only a working group's fluid
// is bound by it, so each choice is a linear program of its own, and there are too many to try.
import math
import ./corner
import ./simd_math { Row, value_at }

// What the network asks of each group, if it works.
pub data Conditions {
  // For each group, how much a kilowatt-hour for each group warms its fluid within the month.
  rates: [List<Row>],
  // How many degrees the loads may add to each group's fluid, or take away if they draw heat.
  rooms: [F64],
}

fn Conditions.rate(self, group: Size, source: Size) -> F64 { value_at(@rates[group], source) }

fn Conditions.own_rate(self, group: Size) -> F64 { @rate(group, group) }

// Whether a group's condition would let it take one more kilowatt-hour, on top of these loads.
fn Conditions.has_room(self, group: Size, loads: [Row]) -> Bool {
  simd_math.dot(@rates[group], loads) + @own_rate(group) <= @rooms[group]
}

simd fn Conditions.feels_another_most(self, group: Size) -> Bool {
  simd_math.greatest_lane(simd_math.Extremes.of(@rates[group]).highest) > @own_rate(group)
}

// An *unbound* group may have a load without keeping its condition. That's no plan, but it shows
// what starting the group could gain.
pub type Role = resting | working | unbound

// A role for each group, as two constraints for each: a cap on its own load, and then its
// condition. Only their rooms depend on the roles, so one choice's answer is a start for the next.
pub data Choice { conditions: Conditions, roles: [Role] }

pub fn Choice.size(self) -> Size { 2 * @roles.size }

// `out` starts as zeros.
pub fn Choice.write_rates(self, number: Size, edit out: [Row]) {
  if number < @roles.size {
    value_at(edit out, number) = @conditions.own_rate(number)
  } else {
    out.copy_from(@conditions.rates[number - @roles.size])
  }
}

// No hole's limits let a fluid move by as much as the ceiling, so that room never binds.
pub fn Choice.room(self, number: Size) -> F64 {
  (group, is_cap) = (number % @roles.size, number < @roles.size)
  room = @conditions.rooms[group]
  match @roles[group] {
    :resting => if is_cap { 0.0 } else { corner.ceiling_c }
    :working => if is_cap { 2.0 * room } else { room }  // The cap is loose, so that they don't tie.
    :unbound => if is_cap { room } else { corner.ceiling_c }
  }
}

// Those that can't aren't worth testing.
pub fn Choice.may_bind(self, number: Size) -> Bool { @room(number) != corner.ceiling_c }

// Returns how much of a constraint's room the loads take.
pub inline fn Choice.taken(self, number: Size, loads: [Row]) -> F64 {
  if number < @roles.size {
    @conditions.own_rate(number) * value_at(loads, number)
  } else {
    simd_math.dot(@conditions.rates[number - @roles.size], loads)
  }
}

// Returns loads that the working groups can't add to, and that starting any one other group would
// add at most a kilowatt-hour to. Each is 0 or at least 1.
//
// `solve` returns the loads with the largest sum that a choice of roles allows.
pub fn Conditions.largest_loads(self, solve: fn([Role]) -> List<F64>) -> List<F64> {
  able = @groups_where(group => @own_rate(group) <= @rooms[group])
  at_rest = List.filled(@rooms.size, Role.resting)
  var best = @without_idlers(with_role(at_rest, able, :working), solve)
  loop {
    best = @with_starts(best, able, solve)
    best = @with_way_made(best, able, solve) else return best
  }
}

// Starts resting groups one at a time, until none of those that are able to work would gain.
fn Conditions.with_starts(
  self,
  take best: List<F64>,
  able: [Size],
  solve: fn([Role]) -> List<F64>,
) -> List<F64> {
  var untried = copy able
  loop {
    untried.retain(group => best[group] == 0.0)
    if untried.is_empty() { return best }

    // No one start can gain more than starting them all unbound. That gain is at most their loads.
    unbound = solve(with_role(roles_of(best), untried, :unbound))
    hopeful = untried.filter(group => unbound[group] * F64(untried.size) >= 1.0)
    if hopeful.is_empty() or math.sum(unbound) <= math.sum(best) + 1.0 { return best }

    untried.retain(group => not hopeful.has(group))
    for group in hopeful {
      // A start usually ends with that group resting again, and then the answer is already known.
      before = roles_of(best)
      trial = @without_idlers(with_role(copy before, [group], :working), roles => {
        if roles == before { best } else { solve(roles) }
      })

      // If the same groups work, any gain is only rounding.
      if merit(trial) > merit(best) and roles_of(trial) != before {
        (best, untried) = (trial, copy able)
      }
    }
  }
}

// An edge that closely rings a core can feel the core's load more than its own. While it works, its
// little room is then best spent on itself, and starting the core gains nothing. This returns
// better loads, if resting such groups to make way for one other gives any.
fn Conditions.with_way_made(
  self,
  best: [F64],
  able: [Size],
  solve: fn([Role]) -> List<F64>,
) -> List<F64>? {
  rows = simd_math.in_rows(best)
  spent = able.filter(group => {
    best[group] > 0.0 and @feels_another_most(group) and not @has_room(group, rows)
  })

  for group in able {
    in_way = spent.filter(other => @rate(other, group) > @own_rate(other))
    if in_way.is_empty() { continue }

    roles = with_role(with_role(roles_of(best), in_way, :resting), [group], :working)
    trial = @without_idlers(roles, solve)
    if merit(trial) > merit(best) { return trial }
  }

  none
}

fn Conditions.groups_where(self, is_wanted: fn(Size) -> Bool) -> List<Size> {
  List.filled_by(@rooms.size, group => Size(group)).filter(is_wanted)
}

fn roles_of(loads: [F64]) -> List<Role> {
  loads.map(load => if load > 0.0 { Role.working } else { Role.resting })
}

fn with_role(take roles: List<Role>, groups: [Size], role: Role) -> List<Role> {
  for group in groups { roles[group] = role }
  roles
}

// Each working group is charged a kilowatt-hour, which is more than resting an idler can lose. So
// if starting a group gains more than that, it's still a gain once the idlers are resting.
fn merit(loads: [F64]) -> F64 { math.sum(loads) - F64(loads.count(load => load > 0.0)) }

// An *idler* is meant to work, but gets less than a kilowatt-hour. It'll rest, so its condition
// mustn't hold the others back. This rests them and solves again, until there are none.
fn Conditions.without_idlers(
  self,
  take roles: List<Role>,
  solve: fn([Role]) -> List<F64>,
) -> List<F64> {
  loop {
    var loads = solve(roles)

    // A solver's slack can leave a resting group a trace of load.
    for group in @groups_where(each => roles[each] is :resting) { loads[group] = 0.0 }

    idlers = @groups_where(group => roles[group] is :working and loads[group] < 1.0)
    if idlers.is_empty() { return loads }

    // Those with room may only be idle for the others' sake, so they get another chance.
    rows = simd_math.in_rows(loads)
    spent = idlers.filter(group => not @has_room(group, rows))
    roles = with_role(roles, if spent.is_empty() { idlers } else { spent }, :resting)
  }
}
