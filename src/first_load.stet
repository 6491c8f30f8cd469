// The search behind the last step of store_first.stet. The other groups keep the proportions that
// they'd usually have, so the only thing to find is the first group's load. Each constraint is a
// straight line in that load, apart from the rounding of the others' shares.
import math
import ./packing { Constraint }
import ./sharing { Capacity, Request, Shares }

// Where only rounding decides what's safe, this many loads are tried one by one. After that, the
// steps grow with the distance.
const single_steps = 256

// A constraint that some loads break. A network's condition only binds while its own group works.
pub data Objection { constraint: Constraint, group: Size? = none }

fn Objection.applies_to(self, kwh: [F64]) -> Bool {
  if @group is some(group) and kwh[group] == 0.0 { return false }
  math.dot(@constraint.rates, kwh) > @constraint.room
}

// A refusal has some of the objections that there are.
pub type Verdict<T> = safe(T) | refused(List<Objection>)

// Returns the safe shares that give the first group the most, with what `judge` said of them, or
// none if it finds none that give it as much as `usual` does. Those meet the request, and were
// shared by `capacities`.
pub fn largest<T: Owned>(
  first: Size,
  usual: Shares,
  capacities: [Capacity],
  judge: fn(Shares) -> Verdict<T>,
) -> (Shares, T)? {
  require first < capacities.size, usual.request > 0, usual.unmet == 0

  request = usual.request
  line = Line(first, request, capacities)
  var kwh: Int = request - 1, walked = 0, latest = List<Objection>()
  while kwh >= usual.loads[first] {
    shares = sharing.share_rest(first, kwh, request, capacities)
    loads = shares.loads.map(load => F64(load))

    // An objection usually stands for several steps, and costs far less to test than to find.
    latest.retain(objection => objection.applies_to(loads))
    if latest.is_empty() {
      latest = match judge(shares) {
        :safe(found) => return (shares, found)
        :refused(objections) => objections
      }
    }

    var needed = 0.0, enough = 0.0
    for objection in latest {
      cut = line.cut_for(objection, kwh)
      (needed, enough) = (max(needed, cut.needed), max(enough, cut.enough))
    }

    stride = min(F64(1 + walked / single_steps), max(enough, 1.0))
    step = min(max(needed, stride), F64(request)).to_int() else panic("a step is a number")
    walked = if needed > stride { 0 } else { walked + step }
    kwh -= step
  }

  none
}

// The splits before they're rounded. `parts` has each group's part of what the first doesn't take.
type Line { first: Size, request: Request, parts: List<F64> }

fn Line.new(first: Size, request: Request, capacities: [Capacity]) -> Line {
  var others = capacities.map(capacity => F64(capacity))
  others[first] = 0.0
  total = math.sum(others)
  Line { first, request, parts: others.map(capacity => capacity / total) }
}

// Kilowatt-hours to take from the first group. Any less than `needed` leaves an objection standing,
// and `enough` meets it, however the shares are rounded. They're infinite if no cut does that.
data Cut { needed: F64, enough: F64 }

fn Line.cut_for(self, objection: Objection, kwh: Int) -> Cut {
  Constraint { rates, room } = objection.constraint
  (rest, shared_rate) = (F64(@request - kwh), math.dot(rates, @parts))
  excess = F64(kwh) * rates[@first] + rest * shared_rate - room

  // Each share is within a kilowatt-hour of the line.
  var rounding = 0.0
  for group, part in @parts {
    if part > 0.0 { rounding += rates[group] }
  }

  may_rest = objection.group is some(group) and group != @first and rest * @parts[group] < 1.0
  least = if may_rest { 0.0 } else { excess - rounding }
  relief = rates[@first] - shared_rate
  if relief > 0.0 {
    return Cut { needed: least / relief, enough: (excess + rounding) / relief }
  }

  Cut { needed: if least > 0.0 { F64.infinity() } else { 0.0 }, enough: F64.infinity() }
}
