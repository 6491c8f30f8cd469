// Splits the delays into *bands*, and writes each band's response as a few *terms*:
//
//     response(r, delay) = the sum over the terms of shape(r) * weight[delay]
//
// A band that starts at a delay of n months needs only loads that are n months old, so it can be
// worked out for n months at once, in one pass over its table. The terms reproduce line_source's
// response to about 13 digits, and there are fewer of them than it has anchors.
import math
import parallel
import ./line_source { LineSource, anchors_per_era, era_of }
import ./series { Scale, block_size, coefficient_rows }
import ./simd_math { Row, columns, lanes, zeros }

// Where the bands start, in families whose shapes are series in the same variable. A family spans
// at most three eras, or its series would be too long.
const band_starts: List<List<Int>> = [[1, 2, 4, 8], [16, 64], [1024], [65_536]]

// exp(-x) counts as 0 beyond this x, where it's under 3e-13.
const faint_exponent = 29.0

// What's left out of a series, and out of a band, as a part of the response.
const series_tolerance = 1e-13
const band_tolerance = 1e-13

// A term's weights have this many zeros at each end, so that vector code can read past the band.
pub const padding = columns

pub data Term {
  shape: List<F64>,    // a weight for each moment
  weights: List<F64>,  // for each delay, in degrees per kilowatt-hour
  part: F64,           // the size of its weights, as a part of the band's response
}

pub data Band {
  start: Size,
  end: Size,
  reach_m2: F64,  // the squared distance past which there's no response
  terms: List<Term>,
}

// Returns where a delay is in each term's weights.
pub fn Band.position(self, delay: Int) -> Int { delay - @start + padding }

pub data Family {
  scale: Scale,
  moment_count: Size,
  bands: List<Band>,
  shapes: List<[F64; columns]>,  // the matrix that takes the moments to every band's terms
}

// Returns bands for every delay from 1 that's less than `months`, and squared distances up to
// `span_m2`. `delay_weights` has line_source's weights for each of those delays, after an unused
// one.
pub fn fit(
  source: LineSource,
  delay_weights: [[F64; anchors_per_era]],
  span_m2: F64,
) -> List<Family> {
  require delay_weights.size <= 65_536

  claim every delay in 1..delay_weights.size {
    any family in result {
      any band in family.bands { band.start <= delay < band.end }
    }
  }

  months = delay_weights.size
  count = band_starts.count(starts => starts[0] < months)
  parallel.filled_by(count, index => {
    var bounds = band_starts[index].filter(start => start < months)
    bounds.push(min(band_starts[index + 1][0], months))
    fit_family(source, delay_weights, bounds, span_m2)
  })
}

// The squared distance past which there's no response at a delay, or at any shorter one.
fn reach_m2(source: LineSource, delay: Int) -> F64 {
  source.own_m2() + faint_exponent / source.anchor_falloff(era_of(delay), anchors_per_era - 1)
}

fn fit_family(
  source: LineSource,
  delay_weights: [[F64; anchors_per_era]],
  bounds: [Int],
  span_m2: F64,
) -> Family {
  claim result.bands.size == bounds.size - 1
  claim every index, band in result.bands {
    band.start == bounds[index] and band.end == bounds[index + 1]
  }

  (start, end) = (bounds[0], bounds[bounds.size - 1])
  scale = Scale {
    nearest_m2: source.own_m2(),
    reach_m2: min(reach_m2(source, end - 1), span_m2 + 2.0 * source.own_m2()),
    // Of the bends that were tried, this one gives the shortest series.
    bend_m2: 64.0 / source.anchor_falloff(era_of(start), 0),
  }

  first_era = era_of(start)
  eras =
    List.filled_by(era_of(end - 1) + 1 - first_era, index => Era(source, scale, first_era + index))
  longest = eras.map(era => significant_size(era.anchors)).max() else 0
  moment_count = max(longest, 1).round_up(block_size)
  width = moment_count.ceil_div(lanes)
  terms = parallel.filled_by(bounds.size - 1, index => {
    var responses = List<Row>()
    for delay in bounds[index]..bounds[index + 1] {
      responses.extend(eras[era_of(delay) - first_era].response(delay_weights[delay])[..width])
    }

    find_terms(responses, width, moment_count)
  })

  var bands = List<Band>()
  for index, found in take terms {
    (from, to) = (bounds[index], bounds[index + 1])
    bands.push(Band { start: from, end: to, reach_m2: reach_m2(source, to - 1), terms: found })
  }

  shapes = bands.flat_map(band => band.terms.map(term => term.shape[..]))
  Family {
    scale,
    moment_count,
    shapes: simd_math.strips(shapes.size, moment_count, (term, moment) => shapes[term][moment]),
    bands,
  }
}

// A series for each of an era's anchors, end to end. Each is 1 at a hole's own wall, and `at_wall`
// has its true value there. So errors are measured against that, however little heat gets so far.
type Era { anchors: List<Row>, at_wall: List<F64> }

fn Era.new(source: LineSource, scale: Scale, era: Size) -> Era {
  falloffs = List.filled_by(anchors_per_era, anchor => source.anchor_falloff(era, anchor))
  Era {
    anchors: falloffs.flat_map(falloff => scale.coefficients(falloff)),
    at_wall: falloffs.map(falloff => {
      // The fourth power of anything smaller could underflow as the terms are found.
      exponent = source.own_m2() * falloff
      if exponent > 64.0 { 0.0 } else { (-exponent).exp() }
    }),
  }
}

// Returns the series for a delay that has these weights.
fn Era.response(self, weights: [F64]) -> [Row; coefficient_rows] {
  var response = [zeros; coefficient_rows]
  scaled = List.filled_by(weights.size, anchor => weights[anchor] * @at_wall[anchor])
  simd_math.combine(scaled, @anchors, edit response)
  response
}

// Returns how many coefficients are needed by several series, which lie end to end.
fn significant_size(series: [Row]) -> Size {
  var size: Size = 0
  for index, row in series {
    for lane, coefficient in row {
      if coefficient.abs() > series_tolerance {
        size = max(size, index % coefficient_rows * lanes + lane + 1)
      }
    }
  }

  size
}

// `responses` has a series of `width` rows for each delay. Each term takes out of them about as
// much as one shape can, as in a singular value decomposition.
simd fn find_terms(take responses: List<Row>, width: Size, moment_count: Size) -> List<Term> {
  var left = responses, terms = List<Term>()
  var sizes = List.filled_by(left.size / width, delay => simd_math.length(left.chunk(delay, width)))
  whole = math.sum(sizes)
  var shape = List.filled(width, zeros), weights = List.filled(sizes.size, 0.0)
  while math.sum(sizes) > band_tolerance * whole and terms.size < min(sizes.size, moment_count) {
    largest = sizes.find_max_by(size => size) else panic("a band has a delay")
    for delay, edit weight in weights {
      weight = simd_math.dot(left.chunk(largest, width), left.chunk(delay, width)) / sizes[largest]
    }

    simd_math.combine(weights, left, edit shape)
    length = simd_math.length(shape)
    for edit row in shape {
      for edit value in row { value /= length }
    }

    for delay, edit weight in weights {
      edit rest = left.chunk(delay, width)
      weight = simd_math.dot(shape, rest)
      simd_math.add_multiple(edit rest, -weight, shape)
      sizes[delay] = simd_math.length(rest)
    }

    margin = List.filled(padding, 0.0)
    terms.push(Term {
      shape: series.moment_weights(shape, moment_count),
      weights: margin + weights + margin,
      part: math.sum_of(weights, weight => weight.abs()) / whole,
    })
  }

  terms
}
