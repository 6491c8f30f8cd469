// The planner as it was before it was tuned, less its vectors and threads. It keeps a whole
// forecast of every hole, tries every load on all of it, and solves each linear program afresh.
import ./line_source { LineSource, era_of }
import ./packing { Constraint }
import ./sharing { Capacity, Request, Shares, max_kwh }
import ./site { Site }

pub data Month { shares: Shares, fluid_c: List<F64> }

fn pulse(source: LineSource, delay: Int) -> List<line_source.Term> {
  if delay == 0 { return source.same_month_terms() }

  weights = source.delay_weights(delay)
  List.filled_by(weights.size, anchor => {
    last = weights.size - 1 - anchor
    line_source.Term { falloff: source.anchor_falloff(era_of(delay), last), weight: weights[last] }
  })
}

// How much a kilowatt-hour warms the fluid, by delay, then hole, then group.
pub fn warming(site: Site, months: Int) -> List<List<List<F64>>> {
  source = LineSource(site.soil, site.bore)
  List.filled_by(months, delay => {
    terms = pulse(source, delay)
    site.holes.map(hole => site.groups.map(group => {
      var total = 0.0
      for member in group.members {
        other = site.holes[member]
        squared = (hole.x_m - other.x_m).powi(2) + (hole.y_m - other.y_m).powi(2)
        total += line_source.response(terms, max(squared, site.bore.radius_m.powi(2)))
        if delay == 0 and other.name == hole.name { total += source.fluid_offset() }
      }

      total / F64(group.members.size)
    }))
  })
}

// A forecast is by hole, and then by delay from the present month.
fn with_loads(
  take forecast: List<List<F64>>,
  rates: [List<List<F64>>],
  loads: [Int],
) -> List<List<F64>> {
  for hole, edit future in forecast {
    for delay, edit celsius in future {
      var rise = 0.0
      for group, load in loads { rise += rates[delay][hole][group] * F64(load) }
      celsius += rise
    }
  }

  forecast
}

// Returns the worst delay of each hole that's within the margin of a limit.
fn breaches(site: Site, forecast: [List<F64>], margin: F64) -> List<(Int, Int)> {
  var found = List<(Int, Int)>()
  for hole, future in forecast {
    limits = site.holes[hole].limits
    for extreme in [
      future.find_min_by(celsius => celsius),
      future.find_max_by(celsius => celsius),
    ] {
      delay = extreme else panic("there's a present month")
      if limits.min_c + margin <= future[delay] <= limits.max_c - margin { continue }
      found.push((hole, delay))
      break
    }
  }

  found
}

pub fn plan(site: Site, requests: [Request]) -> List<Month> {
  rates = warming(site, requests.size)
  var forecast =
    List.filled(site.holes.size, List.filled(requests.size, F64(site.soil.temperature_c)))
  var months = List<Month>()
  for now, request in requests {
    margin = 1e-5 + 1e-7 * F64(requests.size - now)
    var watched = List.filled_by(site.holes.size, hole => (hole, 0))
    loop {
      constraints = watched.map(((hole, delay)) => {
        (limits, at_rest) = (site.holes[hole].limits, forecast[hole][delay])
        gap = if request > 0 { limits.max_c - at_rest } else { at_rest - limits.min_c }
        Constraint {
          rates: rates[delay][hole].map(rate => max(rate, 0.0)),
          room: gap - margin - 5e-8,
        }
      })

      capacities = packing.largest_loads(site.groups.size, constraints).map(load => {
        Capacity(min(load, F64(max_kwh)).to_int() else panic("a load is a number"))
      })

      shares = sharing.share(request, capacities)
      trial = with_loads(forecast, rates, shares.loads)
      found = breaches(site, trial, margin)
      if found.is_empty() {
        months.push(Month { shares, fluid_c: trial.map(future => future[0]) })
        forecast = trial.map(future => future[1..].list())
        break
      }

      fresh = found.filter(point => not watched.has(point))
      if fresh.is_empty() { panic("rounding has defeated the margin") }
      watched.append(fresh)
    }
  }

  months
}
