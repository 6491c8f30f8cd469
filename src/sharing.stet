// Splits a month's request among the groups, in whole kilowatt-hours.

// Floats hold every whole number up to this exactly.
pub const max_kwh = 999_999_999_999_999

// Heat to store if it's positive, and to draw if it's negative.
pub type Request = Int where -max_kwh <= it <= max_kwh, "must have at most 15 digits"

pub type Capacity = Int where 0 <= it <= max_kwh

pub type Shares {
  pub readonly request: Request,
  pub readonly loads: List<Int>,  // for each group
  pub readonly unmet: Int,
}
  // No heat goes missing.
  claim @loads.sum() + @unmet == @request
  // No group works against the request, and together they never do more than it asks.
  claim every load in @loads {
    if @request >= 0 { load >= 0 } else { load <= 0 }
  }
  claim if @request >= 0 { @unmet >= 0 } else { @unmet <= 0 }

// Meets as much of the request as the capacities allow, in proportion to them.
pub fn share(request: Request, capacities: [Capacity]) -> Shares {
  claim result.request == request and result.loads.size == capacities.size
  claim every group, load in result.loads { load.abs() <= capacities[group] }
  claim result.unmet.abs() == max(request.abs() - capacities.sum(), 0)

  var total: i128 = 0
  for capacity in capacities { total += capacity }
  if total == 0 {
    return Shares { request, loads: List.filled(capacities.size, 0), unmet: request }
  }

  met = min(i128(request.abs()), total)
  sign = if request >= 0 { 1 } else { -1 }

  // The fraction that's rounded off each load is carried to the next, so that none is lost.
  var loads = List<Int>(), carry: i128 = 0
  for group, capacity in capacities {
    invariant 0 <= carry < total
    invariant sign * loads.sum() * total + carry == met * capacities[..group].sum()
    invariant every earlier, load in loads { 0 <= sign * load <= capacities[earlier] }

    due = met * capacity + carry
    loads.push(sign * Int(due / total))
    carry = due % total
  }

  Shares { request, loads, unmet: request - sign * Int(met) }
}

// Whether one group has the whole request, and every other rests.
pub spec fn Shares.is_all_for(self, group: Size) -> Bool {
  @unmet == 0 and group < @loads.size and every each, load in @loads {
    load == if each == group { @request } else { 0 }
  }
}

pub fn all_for(group: Size, request: Request, group_count: Size) -> Shares {
  require group < group_count

  claim result.request == request and result.loads.size == group_count and result.is_all_for(group)

  var loads = List.filled(group_count, 0)
  loads[group] = request
  Shares { request, loads, unmet: 0 }
}

// Stores exactly `kwh` in one group, whatever its capacity, and shares the rest among the others.
pub fn share_rest(first: Size, kwh: Int, request: Request, capacities: [Capacity]) -> Shares {
  require first < capacities.size, 0 <= kwh <= request

  claim result.request == request and result.loads.size == capacities.size
  claim result.loads[first] == kwh
  claim every group, load in result.loads { group == first or load <= capacities[group] }
  claim result.unmet == max(request - kwh - (capacities.sum() - capacities[first]), 0)

  var others = capacities.list()
  others[first] = 0
  var loads = copy share(request - kwh, others).loads
  loads[first] = kwh
  Shares { request, loads, unmet: request - loads.sum() }
}
