// The finite line source: how much one hole's heat warms another, averaged over its length, under a
// surface that stays at the soil's own temperature (Claesson and Javed, 2011).
//
// A kilowatt-hour that's stored steadily through one month warms a hole at distance r, by the end
// of the month that's d months later, by
//
//     the integral from t = d to d + 1 of  strength(t) * exp(-r² * falloff(t)) dt / t
//
// Only the exponential depends on r, and it's very smooth in log t. So delays are split into *eras*
// of 1 to 3 months, 4 to 15, 16 to 63 and so on, and in each era the exponential is interpolated
// between a dozen *anchor* times. That separates the integral into a part for the distance and a
// part for the delay, and turns the sum over all holes and months into matrix products.
import math { pi }
import ./quadrature { point_count, points }
import ./site { Bore, Soil }

// Each era is this many times as long as the one before it.
pub const era_growth = 4

pub const anchors_per_era = point_count

// exp(-x) counts as 0 beyond this x, where it's under 1e-17.
pub const negligible_exponent = 40.0

const hours_per_month = 365.25 * 24.0 / 12.0

pub type LineSource { soil: Soil, bore: Bore }

pub fn LineSource.new(soil: Soil, bore: Bore) -> LineSource { LineSource { soil, bore } }

// Returns the first delay of an era, in months.
pub fn era_start(era: Int) -> Int { era_growth.pow(era) }

// Returns the era that a delay of a month or more is in.
pub fn era_of(delay: Int) -> Size {
  require delay >= 1

  var era: Size = 0
  while era_start(era + 1) <= delay { era += 1 }
  era
}

// Returns the time in months at a position in an era, from 0 at its start to 1 at its end. The eras
// before era 0 lie within the first month.
fn months_at(era: Int, position: F64) -> F64 { F64(era_growth).pow(F64(era) + position) }

// The load on each meter of a hole that takes a kilowatt-hour in a month.
fn LineSource.watts_per_meter(self) -> F64 { 1000.0 / hours_per_month / @bore.length_m }

// How much warmer the fluid is than the wall, for each kilowatt-hour that a hole takes in a month.
pub fn LineSource.fluid_offset(self) -> F64 { @watts_per_meter() * @bore.resistance_mk_w }

// A hole warms its own wall from one radius away. No other hole is that near.
pub fn LineSource.own_m2(self) -> F64 { @bore.radius_m * @bore.radius_m }

// In square meters per second.
fn diffusivity(soil: Soil) -> F64 { soil.conductivity_w_mk / (soil.heat_capacity_mj_m3k * 1e6) }

// How far heat spreads in a month. A wider hole would barely feel its own load in that month, so it
// could be given one so large that the interpolation's error came to whole degrees.
pub fn max_radius_m(soil: Soil) -> F64 { (diffusivity(soil) * hours_per_month * 3600.0).sqrt() }

// Per square meter.
fn LineSource.falloff(self, months: F64) -> F64 {
  1.0 / (4.0 * diffusivity(@soil) * months * hours_per_month * 3600.0)
}

// An endless line's strength, less the heat that has left past the hole's ends by this time.
fn LineSource.strength(self, months: F64) -> F64 {
  scale = @falloff(months).sqrt()
  length = @bore.length_m * scale
  top = @bore.top_m * scale
  mirror_image = erf_integral(2.0 * (top + length))
    - 2.0 * erf_integral(2.0 * top + length)
    + erf_integral(2.0 * top)
  part_left = (2.0 * erf_integral(length) - mirror_image) / (2.0 * length)
  part_left * @watts_per_meter() / (4.0 * pi * @soil.conductivity_w_mk)
}

// The integral of erf from 0 to x.
fn erf_integral(x: F64) -> F64 { x * x.erf() + (-x * x).expm1() / pi.sqrt() }

// The distance's part of the response is exp(-r² * falloff), for each anchor's falloff.
pub fn LineSource.anchor_falloff(self, era: Int, anchor: Int) -> F64 {
  @falloff(months_at(era, points[anchor].at))
}

// The delay's part of the response: a weight for each anchor of its era, in degrees per
// kilowatt-hour.
pub fn LineSource.delay_weights(self, delay: Int) -> [F64; anchors_per_era] {
  require delay >= 1

  era = era_of(delay)
  era_span = F64(era_growth).ln()
  start = (F64(delay) / F64(era_start(era))).ln()
  span = (1.0 / F64(delay)).log1p()

  var weights = [0.0; anchors_per_era]
  for point in points {
    position = (start + span * point.at) / era_span
    strength = span * point.weight * @strength(months_at(era, position))
    for anchor, edit weight in weights {
      weight += strength * quadrature.interpolation_weight(anchor, position)
    }
  }

  weights
}

// One term of a response, which is weight * exp(-r² * falloff).
pub data Term { falloff: F64, weight: F64 }

// The terms of the response within the load's own month. They go back, an era at a time, to before
// the heat had reached the hole's own wall, so their falloffs rise.
pub fn LineSource.same_month_terms(self) -> List<Term> {
  var terms = List<Term>(), era = 0
  while @falloff(months_at(era, 0.0)) * @bore.radius_m.powi(2) < negligible_exponent {
    era -= 1
    for point in reverse points {
      months = months_at(era, point.at)
      weight = F64(era_growth).ln() * point.weight * @strength(months)
      terms.push(Term { falloff: @falloff(months), weight })
    }
  }

  terms
}

// Adds up terms whose falloffs rise, so it can stop at the first that's too small to count.
pub fn response(terms: [Term], distance_squared: F64) -> F64 {
  var total = 0.0
  for term in terms {
    exponent = distance_squared * term.falloff
    if exponent > negligible_exponent { break }
    total += term.weight * (-exponent).exp()
  }

  total
}
