// Splits a month's request among the groups, in whole kilowatt-hours.

// Floats hold every whole number up to this exactly.
pub const max_kwh = 999_999_999_999_999

// Heat to store if it's positive, and to draw if it's negative.
pub type Request = Int where -max_kwh <= it <= max_kwh, "must have at most 15 digits"

pub type Capacity = Int where 0 <= it <= max_kwh

pub type Shares {
  pub readonly request: Request,
  pub readonly loads: List<Int>,  // for each group
  pub readonly unmet: Int,
}
  // No heat goes missing.
  claim @loads.sum() + @unmet == @request
  // No group works against the request, and together they never do more than it asks.
  claim every load in @loads {
    if @request >= 0 { load >= 0 } else { load <= 0 }
  }
  claim if @request >= 0 { @unmet >= 0 } else { @unmet <= 0 }

// Meets as much of the request as the capacities allow, in proportion to them.
pub fn share(request: Request, capacities: [Capacity]) -> Shares {
  claim result.request == request and result.loads.size == capacities.size
  claim every group, load in result.loads { load.abs() <= capacities[group] }
  claim result.unmet.abs() == max(request.abs() - capacities.sum(), 0)

  var total: i128 = 0
  for capacity in capacities { total += capacity }
  if total == 0 {
    return Shares { request, loads: List.filled(capacities.size, 0), unmet: request }
  }

  met = min(i128(request.abs()), total)
  sign = if request >= 0 { 1 } else { -1 }

  // The fraction that's rounded off each load is carried to the next, so that none is lost.
  var loads = List<Int>(), carry: i128 = 0
  for group, capacity in capacities {
    invariant 0 <= carry < total
    invariant sign * loads.sum() * total + carry == met * capacities[..group].sum()
    invariant every earlier, load in loads { 0 <= sign * load <= capacities[earlier] }

    due = met * capacity + carry
    loads.push(sign * Int(due / total))
    carry = due % total
  }

  Shares { request, loads, unmet: request - sign * Int(met) }
}

// Stores all that one group's capacity allows in that group, and shares the rest among the others.
pub fn share_after(first: Size, request: Request, capacities: [Capacity]) -> Shares {
  require first < capacities.size, request >= 0

  claim result.request == request and result.loads.size == capacities.size
  claim every group, load in result.loads { load <= capacities[group] }
  claim result.unmet == max(request - capacities.sum(), 0)
  claim result.loads[first] == min(request, capacities[first])

  // No other group works while the first has capacity to spare.
  claim if request <= capacities[first] {
    every group, load in result.loads { group == first or load == 0 }
  }

  var others = capacities.list()
  own = min(request, replace(edit others[first], 0))
  var loads = copy share(request - own, others).loads
  loads[first] = own
  Shares { request, loads, unmet: request - loads.sum() }
}
