// Decides how much the group that's stored in first is given. It gets all that it can take, unless
// that leaves demand unmet that the field could take. That's common, since a group at its limit has
// no room for its neighbors' heat.
import math
import ./sharing { Request }

// Sums that differ by fewer kilowatt-hours than this are equally good.
const tie = 0.01

// One month that stores heat. Loads are listed for every group.
pub trait Field {
  // Returns the loads with the largest sum, with no group favored.
  usual(edit self) -> List<F64>

  // The same, if the first group has exactly `kwh`.
  beside(edit self, kwh: Int) -> List<F64>

  // Whether the field could take more than `kwh`. With a network temperature, that's only the
  // groups that have loads, alone or with one more started.
  could_exceed(edit self, kwh: F64, loads: [F64]) -> Bool
}

// Returns the groups' largest loads. `alone` is the most that the first could take by itself, and
// it's less than the request.
pub fn largest_loads(
  edit field: any Field,
  first: Size,
  alone: Int,
  request: Request,
) -> List<F64> {
  if alone == 0 { return field.usual() }

  full = field.beside(alone)
  if meets(full, request) or is_all_it_can_take(edit field, full) { return full }

  // The more that the first group has beyond its usual load, the less the field can take. So this
  // bisects for the most that costs nothing. If demand is unmet anyway, that's seldom any more.
  usual = field.usual()
  is_overloaded = not meets(usual, request)
  var best = copy usual, too_much = alone
  var enough = usual[first].to_int() else panic("a load is a number")
  var kwh = if is_overloaded { enough + 1 } else { (enough + too_much) / 2 }
  while enough < kwh < too_much {
    loads = field.beside(kwh)
    is_tied = is_overloaded and math.sum(loads) >= math.sum(usual) - tie
    if meets(loads, request) or (is_tied and is_all_it_can_take(edit field, loads)) {
      (best, enough) = (loads, kwh)
    } else {
      too_much = kwh
    }

    kwh = (enough + too_much) / 2
  }

  best
}

fn whole_kwh(loads: [F64]) -> F64 { math.sum_of(loads, load => load.floor()) }

fn meets(loads: [F64], request: Request) -> Bool { whole_kwh(loads) >= F64(request) }

// That's give or take a kilowatt-hour for each group.
fn is_all_it_can_take(edit field: any Field, loads: [F64]) -> Bool {
  not field.could_exceed(whole_kwh(loads) + F64(loads.size), loads)
}
