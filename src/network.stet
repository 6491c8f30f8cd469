// Chooses which groups work in a month that has a network temperature. Only a working group's fluid
// is bound by it, so each choice is a linear program of its own, and there are too many to try.
import math
import ./corner
import ./simd_math { Row, lanes }

// What the network asks of each group, if it works.
pub data Conditions {
  // For each group, how much a kilowatt-hour for each group warms its fluid within the month.
  rates: [List<Row>],
  // How many degrees the loads may add to each group's fluid, or take away if they draw heat.
  rooms: [F64],
}

fn Conditions.own_rate(self, group: Size) -> F64 { @rates[group][group / lanes][group % lanes] }

// Whether a group could take one more kilowatt-hour on top of these loads, for all the network
// cares.
fn Conditions.has_room(self, group: Size, loads: [Row]) -> Bool {
  simd_math.dot(@rates[group], loads) + @own_rate(group) <= @rooms[group]
}

// One choice of working groups, as two constraints for each group: a cap on its own load, and then
// its condition. Only their rooms depend on the choice, so one's answer is a start for the next.
pub data Choice { conditions: Conditions, is_working: [Bool] }

pub fn Choice.size(self) -> Size { 2 * @is_working.size }

// `out` starts as zeros.
pub fn Choice.write_rates(self, number: Size, edit out: [Row]) {
  groups = @is_working.size
  if number < groups {
    out[number / lanes][number % lanes] = @conditions.own_rate(number)
  } else {
    out.copy_from(@conditions.rates[number - groups])
  }
}

// A working group's cap is looser than its condition, and no hole's limits let a resting group's
// fluid get as far as its room.
pub fn Choice.room(self, number: Size) -> F64 {
  (group, is_cap) = (number % @is_working.size, number < @is_working.size)
  if @is_working[group] {
    @conditions.rooms[group] + if is_cap { 1.0 } else { 0.0 }
  } else {
    if is_cap { 0.0 } else { corner.ceiling_c }
  }
}

// Returns how much of a constraint's room the loads take.
pub inline fn Choice.taken(self, number: Size, loads: [Row]) -> F64 {
  groups = @is_working.size
  if number < groups {
    @conditions.own_rate(number) * loads[number / lanes][number % lanes]
  } else {
    simd_math.dot(@conditions.rates[number - groups], loads)
  }
}

// Returns loads that the working groups can't add to, and that starting any one other group would
// add at most a kilowatt-hour to. Each is 0 or at least 1.
//
// `solve` returns the loads with the largest sum if just the given groups may work, and each of
// those keeps its condition.
pub fn Conditions.largest_loads(self, solve: fn([Bool]) -> List<F64>) -> List<F64> {
  groups = @rooms.size
  could_work = List.filled_by(groups, group => @own_rate(group) <= @rooms[group])
  var best = @without_idlers(could_work, solve)

  // Groups are tried in turn, until they've all been tried since the last gain.
  var group = 0, untried = groups
  while untried > 0 {
    untried -= 1
    if could_work[group] and best[group] == 0.0 {
      var is_working = working(best)
      is_working[group] = true
      trial = @without_idlers(is_working, solve)

      // If the same groups work, any gain is only rounding.
      if merit(trial) > merit(best) and working(trial) != working(best) {
        (best, untried) = (trial, groups)
      }
    }

    group = (group + 1) % groups
  }

  best
}

fn working(loads: [F64]) -> List<Bool> { loads.map(load => load > 0.0) }

// Each working group is charged a kilowatt-hour, which is more than resting an idler can lose. So
// if starting a group gains more than that, it's still a gain once the idlers are resting.
fn merit(loads: [F64]) -> F64 { math.sum(loads) - F64(loads.count(load => load > 0.0)) }

// An *idler* is meant to work, but gets less than a kilowatt-hour. It'll rest, so its condition
// mustn't hold the others back. This rests them and solves again, until there are none.
fn Conditions.without_idlers(
  self,
  take is_working: List<Bool>,
  solve: fn([Bool]) -> List<F64>,
) -> List<F64> {
  loop {
    loads = solve(is_working)
    idlers = List
      .filled_by(loads.size, group => group)
      .filter(group => is_working[group] and loads[group] < 1.0)
    if idlers.is_empty() { return loads }

    // Those with room may only be idle for the others' sake, so they get another chance.
    rows = simd_math.in_rows(loads)
    spent = idlers.filter(group => not @has_room(group, rows))
    for group in if spent.is_empty() { idlers } else { spent } { is_working[group] = false }
  }
}
