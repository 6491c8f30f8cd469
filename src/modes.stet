// A rough model of the response, with a known error, in which the past takes few numbers:
//
//     response(r, delay) ≈ the sum over the modes of shape(r) * ratio^(delay - 1)
//
// So all of a group's loads so far come down to one total for each mode, which shrinks by the
// mode's ratio each month.
import math
import ./line_source { anchors_per_era, era_of }
import ./simd_math { Row, lanes, zeros }
import ./tables { Tables }

// The error is sampled at squared distances that double every this many samples, and this much is
// added for what lies between them.
const samples_per_doubling = 4
const safety_factor = 1.25

// As a part of the largest response, this is far more than the tables' own error.
const table_error = 1e-9

pub type Modes {
  pub readonly ratios: List<F64>,
  // For each mode, how much of the response at each delay is in its shape. The first is unused.
  pub readonly recipes: List<List<F64>>,
  unit_m2: F64,
  errors: List<F64>,  // by the bits in a squared distance's whole number of units
}

pub fn Modes.new(tables: Tables, mode_count: Size) -> Modes {
  require tables.months >= 2, mode_count >= 2

  // The fastest mode is gone in a month or two, and the slowest outlasts the study.
  (fastest, slowest) = (3.0, 1.0 / F64(tables.months + 24))
  ratios = List.filled_by(mode_count, mode => {
    (-fastest * (slowest / fastest).pow(F64(mode) / F64(mode_count - 1))).exp()
  })

  curves = ratios.map(ratio => curve(ratio, tables.months))
  recipes = least_squares(curves)
  unit_m2 = 0.125 / tables.source.anchor_falloff(0, 0)
  Modes { ratios, unit_m2, errors: measure_errors(tables, curves, recipes, unit_m2), recipes }
}

// A mode's value at each delay. The first, for no delay, is 0.
pub fn curve(ratio: F64, months: Size) -> List<F64> {
  var values = List.filled(months, 0.0), value = 1.0
  for delay in 1..months {
    values[delay] = value
    value = faded(value, ratio)
  }

  values
}

// What's too small to count becomes 0, since processors are very slow on subnormal numbers.
pub inline fn faded(value: F64, ratio: F64) -> F64 {
  if value.abs() < 1e-20 { 0.0 } else { value * ratio }
}

// Returns, for each curve, the weights that give its part in the best fit to any data.
fn least_squares(curves: [List<F64>]) -> List<List<F64>> {
  var products = curves.map(left => curves.map(right => math.dot(left, right)))
  var recipes = curves.list()

  // The curves are much alike. This keeps their parts from growing large and canceling out.
  for index, edit row in products { row[index] *= 1.0 + 1e-9 }

  for pivot in 0..curves.size {
    divisor = products[pivot][pivot]
    (pivot_row, pivot_recipe) =
      (products[pivot].map(x => x / divisor), recipes[pivot].map(x => x / divisor))
    for index in 0..curves.size {
      factor = products[index][pivot]
      for at, edit value in products[index] { value -= factor * pivot_row[at] }
      for at, edit value in recipes[index] { value -= factor * pivot_recipe[at] }
    }

    (products[pivot], recipes[pivot]) = (pivot_row, pivot_recipe)
  }

  recipes
}

// A bound on the model's error, summed over all delays, for a kilowatt-hour at this squared
// distance or any greater one. It also covers any response that interpolation has left below 0.
pub inline fn Modes.error(self, squared: F64) -> F64 {
  units = (squared / @unit_m2).to_int_clamped(0, 1 << 52)
  @errors[min(Int(u64(units).bit_width()), @errors.size - 1)]
}

fn measure_errors(
  tables: Tables,
  curves: [List<F64>],
  recipes: [List<F64>],
  unit_m2: F64,
) -> List<F64> {
  last_falloff = tables.source.anchor_falloff(era_of(tables.months - 1), anchors_per_era - 1)
  farthest = min(line_source.negligible_exponent / last_falloff, tables.tiling.span_m2)

  // The first run of samples is under one unit, and each of the others is a doubling.
  var samples =
    List.filled_by(samples_per_doubling, step => unit_m2 * F64(step) / F64(samples_per_doubling))
  while samples[samples.size - 1] < farthest or samples.size % lanes != 0 {
    samples.push(unit_m2 * 2.0.pow(F64(samples.size) / F64(samples_per_doubling) - 1.0))
  }

  measured =
    samples.chunks(lanes).map(run => errors_at(tables, curves, recipes, run).list()).flatten()
  least = table_error * math.sum(tables.delay_weights[1])
  List.filled_by(samples.size / samples_per_doubling + 1, run => {
    // Past the last sample there's either no response or no hole.
    least + safety_factor * (measured[run * samples_per_doubling..].max() else 0.0)
  })
}

simd fn errors_at(
  tables: Tables,
  curves: [List<F64>],
  recipes: [List<F64>],
  squared: [F64],
) -> Row {
  require squared.size == lanes, curves.size == recipes.size

  var responses = List.filled(tables.months, zeros), anchors = [zeros; anchors_per_era]
  var shapes = List.filled(curves.size, zeros)
  for era in 0..=era_of(tables.months - 1) {
    for anchor, edit row in anchors {
      falloff = tables.source.anchor_falloff(era, anchor)
      for lane in 0..lanes { row[lane] = falloff * squared[lane] }
      row = simd_math.decay(row)
    }

    for delay in line_source.era_start(era)..min(line_source.era_start(era + 1), tables.months) {
      simd_math.combine(tables.delay_weights[delay], anchors, edit responses[delay..=delay])
      for mode, recipe in recipes {
        simd_math.add_multiple(edit shapes[mode..=mode], recipe[delay], responses[delay..=delay])
      }
    }
  }

  var total = zeros
  for delay, response in responses {
    var error = copy response
    for mode, shape in shapes {
      for lane in 0..lanes { error[lane] -= curves[mode][delay] * shape[lane] }
    }

    for lane in 0..lanes {
      total[lane] += error[lane].abs() + simd_math.larger(-response[lane], 0.0)
    }
  }

  total
}
