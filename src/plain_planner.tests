// The planner as it was before it was tuned, less its vectors and threads. It keeps a whole
// forecast of every hole, tries every load on all of it, and solves each linear program afresh.
// For a network temperature, it solves one for every choice of working groups.
import math
import ./line_source { LineSource, era_of }
import ./packing { Constraint }
import ./sharing { Capacity, Request, Shares, max_kwh }
import ./site { Celsius, Group, Limits, Site }

pub data Month { shares: Shares, fluid_c: List<F64> }

fn pulse(source: LineSource, delay: Int) -> List<line_source.Term> {
  if delay == 0 { return source.same_month_terms() }

  weights = source.delay_weights(delay)
  List.filled_by(weights.size, anchor => {
    last = weights.size - 1 - anchor
    line_source.Term { falloff: source.anchor_falloff(era_of(delay), last), weight: weights[last] }
  })
}

// How much a kilowatt-hour warms the fluid, by delay, then hole, then group.
pub fn warming(site: Site, months: Int) -> List<List<List<F64>>> {
  source = LineSource(site.soil, site.bore)
  List.filled_by(months, delay => {
    terms = pulse(source, delay)
    site.holes.map(hole => site.groups.map(group => {
      var total = 0.0
      for member in group.members {
        other = site.holes[member]
        squared = (hole.x_m - other.x_m).powi(2) + (hole.y_m - other.y_m).powi(2)
        total += line_source.response(terms, max(squared, site.bore.radius_m.powi(2)))
        if delay == 0 and other.name == hole.name { total += source.fluid_offset() }
      }

      total / F64(group.members.size)
    }))
  })
}

// A forecast is by hole, and then by delay from the present month.
fn with_loads(
  take forecast: List<List<F64>>,
  rates: [List<List<F64>>],
  loads: [Int],
) -> List<List<F64>> {
  for hole, edit future in forecast {
    for delay, edit celsius in future {
      var rise = 0.0
      for group, load in loads { rise += rates[delay][hole][group] * F64(load) }
      celsius += rise
    }
  }

  forecast
}

// Returns the worst delay of each hole that's within the margin of a limit.
fn breaches(site: Site, forecast: [List<F64>], margin: F64) -> List<(Int, Int)> {
  var found = List<(Int, Int)>()
  for hole, future in forecast {
    limits = site.holes[hole].limits
    for extreme in [
      future.find_min_by(celsius => celsius),
      future.find_max_by(celsius => celsius),
    ] {
      delay = extreme else panic("there's a present month")
      if limits.min_c + margin <= future[delay] <= limits.max_c - margin { continue }
      found.push((hole, delay))
      break
    }
  }

  found
}

// One month, before its loads.
data Present {
  site: read Site,
  rates: [List<List<F64>>],
  forecast: [List<F64>],
  margin: F64,
  request: Request,
  network_c: Celsius?,
  first: Size?,  // the group that's stored in first, if the month stores heat
  preferred: read Shares,
}

fn Present.at_most(self, rates: [F64], at_rest: F64, bound: F64) -> Constraint {
  gap = if @request > 0 { bound - at_rest } else { at_rest - bound }
  Constraint { rates: rates.map(rate => max(rate, 0.0)), room: gap - @margin - 5e-8 }
}

fn Present.condition(self, group: Group, network_c: Celsius) -> Constraint {
  count = F64(group.members.size)
  rates = List.filled_by(@site.groups.size, source => {
    math.sum_of(group.members, hole => @rates[0][hole][source]) / count
  })

  @at_most(rates, math.sum_of(group.members, hole => @forecast[hole][0]) / count, network_c)
}

// The constraints on a month's loads. There are no conditions without a network temperature.
data Rules { groups: Size, holes: Size, limits: List<Constraint>, conditions: List<Constraint> }

fn Present.rules(self, watched: [(Int, Int)]) -> Rules {
  limits = watched.map(((hole, delay)) => {
    Limits { min_c, max_c } = @site.holes[hole].limits
    @at_most(@rates[delay][hole], @forecast[hole][delay], if @request > 0 { max_c } else { min_c })
  })

  conditions = @network_c.map(celsius => @site.groups.map(group => @condition(group, celsius)))
  Rules {
    groups: @site.groups.size,
    holes: @site.holes.size,
    limits,
    conditions: conditions else [],
  }
}

// Returns the largest loads for a choice of working groups, which has a bit for each.
fn Rules.solve(self, choice: Int) -> List<F64> {
  working = List.filled_by(@groups, group => group).filter(group => ((choice >> group) & 1) == 1)
  var loads = List.filled(@groups, 0.0)

  // A constraint's place decides its tie breaker, which can be worth a kilowatt-hour to a group
  // that a full hole barely feels. So blanks keep each one in the place that the program gives it.
  var for_network =
    List.filled(2 * @groups, Constraint { rates: List.filled(@groups, 0.0), room: 1.0 })
  for group, condition in @conditions {
    if working.has(group) and condition.room < 0.0 { return loads }
    if working.has(group) { for_network[@groups + group] = condition }
  }

  constraints = (@limits[..@holes] + for_network + @limits[@holes..]).map(each => {
    Constraint { rates: working.map(group => each.rates[group]), room: each.room }
  })

  for index, load in packing.largest_loads(working.size, constraints) {
    loads[working[index]] = load
  }

  loads
}

// Returns the largest loads for every choice of working groups that the rules allow.
fn Rules.largest_loads(self) -> List<List<F64>> {
  if @conditions.is_empty() { return [packing.largest_loads(@groups, @limits)] }

  by_choice = List.filled_by(1 << @groups, choice => @solve(choice))
  var allowed = List<List<F64>>()
  for choice, loads in by_choice {
    all_work = loads.count(load => load >= 1.0) == u64(choice).count_ones()
    most =
      List.filled_by(@groups, group => math.sum(by_choice[choice | (1 << group)])).max() else 0.0
    if all_work and most <= math.sum(loads) + 1.001 { allowed.push(loads) }
  }

  allowed
}

fn whole(load: F64) -> Capacity {
  Capacity(min(load, F64(max_kwh)).to_int() else panic("a load is a number"))
}

// Returns all the largest loads that the month may have, with no group stored in first.
fn Present.capacities(self, watched: [(Int, Int)]) -> List<List<Capacity>> {
  @rules(watched).largest_loads().flat_map(loads => {
    capacities = loads.map(load => whole(load))
    found = @breaches_by(sharing.share(@request, capacities))
    if found.is_empty() { return [capacities].list() }

    fresh = found.filter(point => not watched.has(point))
    if fresh.is_empty() { panic("rounding has defeated the margin") }
    @capacities(watched + fresh)
  })
}

fn Present.breaches_by(self, shares: Shares) -> List<(Int, Int)> {
  breaches(@site, with_loads(@forecast, @rates, shares.loads), @margin)
}

fn Present.is_safe(self, shares: Shares) -> Bool {
  kwh = shares.loads.map(load => F64(load))
  for group, each in @rules([]).conditions {
    if kwh[group] > 0.0 and math.dot(each.rates, kwh) > each.room + 5e-8 { return false }
  }

  @breaches_by(shares).is_empty()
}

// Gives the first group `kwh`, and the others the rest in proportion to their capacities.
fn Present.split(self, first: Size, kwh: Int, capacities: [Capacity]) -> Shares {
  var others = capacities.list()
  others[first] = 0
  var loads = copy sharing.share(Request(@request - kwh), others).loads
  loads[first] = kwh
  sharing.share(@request, loads.map(load => Capacity(load)))
}

// The most that the first group can have, even if each other share is rounded up by a whole
// kilowatt-hour. It's 0 if nothing is that safe.
fn Present.surely_safe(self, first: Size, capacities: [Capacity]) -> Int {
  others = List
    .filled_by(capacities.size, group => group)
    .filter(group => group != first and capacities[group] > 0)
  if others.is_empty() { return 0 }

  months = @forecast[0].size
  rules = @rules(List.filled_by(@site.holes.size * months, at => (at / months, at % months)))
  total = math.sum_of(others, group => F64(capacities[group]))
  var low = 0.0, high = F64(@request)
  for each in rules.limits + (others + [first]).filter_map(group => rules.conditions.get(group)) {
    shared = math.sum_of(others, group => each.rates[group] * F64(capacities[group])) / total
    room = each.room - shared * F64(@request) - math.sum_of(others, group => each.rates[group])
    slope = each.rates[first] - shared
    if slope > 0.0 { high = min(high, room / slope) }
    if slope <= 0.0 and room < 0.0 { low = max(low, room.abs() / slope.abs()) }
  }

  if low <= high.floor() { whole(high) } else { 0 }
}

// Returns ways in which the month may be shared. They include the preferred one if it's allowed.
fn Present.outcomes(self) -> List<Shares> {
  if @first is some(first) {
    alone = @split(first, @request, List.filled(@site.groups.size, 0))
    if @is_safe(alone) { return [alone] }
  }

  @capacities(List.filled_by(@site.holes.size, hole => (hole, 0))).flat_map(capacities => {
    usual = sharing.share(@request, capacities)
    first = @first else return [usual].list()
    if usual.unmet > 0 { return [usual].list() }

    least = @surely_safe(first, capacities)
    ([least, @preferred.loads[first]].map(kwh => @split(first, kwh, capacities)) + [usual]).filter(
      shares => shares.unmet == 0 and shares.loads[first] >= least and @is_safe(shares)
    )
  })
}

// The rules may allow several choices of working groups with a network temperature, and several
// loads for a group that's stored in first. It then takes the preferred shares, if they're allowed.
pub fn plan(
  site: Site,
  requests: [Request],
  networks: [Celsius?],
  preferred: [Shares],
  store_first: Size?,
) -> List<Month> {
  rates = warming(site, requests.size)
  var forecast =
    List.filled(site.holes.size, List.filled(requests.size, F64(site.soil.temperature_c)))
  var months = List<Month>()
  for now, request in requests {
    margin = 1e-5 + 1e-7 * F64(requests.size - now)
    present = Present {
      site,
      rates,
      forecast,
      margin,
      request,
      network_c: networks[now],
      first: if request > 0 { store_first } else { none },
      preferred: preferred[now],
    }

    outcomes = present.outcomes()
    shares = outcomes[outcomes.find(preferred[now]) else 0]
    trial = with_loads(forecast, rates, shares.loads)
    months.push(Month { shares, fluid_c: trial.map(future => future[0]) })
    forecast = trial.map(future => future[1..].list())
  }

  months
}
