import random
import ./samples { bore, granite }
import ./site { Bore, Soil }

// A term's shape at one distance, by the polynomials' definition.
fn shape_at(term: Term, scale: Scale, squared: F64) -> F64 {
  (beyond, width) = (squared - scale.nearest_m2, scale.reach_m2 - scale.nearest_m2)
  part = beyond / (beyond + scale.bend_m2) * (1.0 + scale.bend_m2 / width)
  angle = 2.0 * min(part, 1.0).sqrt().asin()
  var total = 0.0
  for index, weight in term.shape {
    total += weight * (F64(index / 4 * 4) * angle).cos() * (F64(index % 4) * angle).cos()
  }

  total
}

fn anchored(source: LineSource, weights: [F64], delay: Int, squared: F64) -> F64 {
  var total = 0.0
  for anchor, weight in weights {
    total += weight * (-squared * source.anchor_falloff(era_of(delay), anchor)).exp()
  }

  total
}

fn expect_fit(source: LineSource, months: Int, span_m2: F64, seed: u64) {
  var rng = random.new(seed), next = 1
  weights = List.filled_by(months, delay => source.delay_weights(max(delay, 1)))
  for family in fit(source, weights, span_m2) {
    for band in family.bands {
      expect band.start == next
      next = band.end
      tolerance = 5e-12 * anchored(source, weights[band.start], band.start, source.own_m2())
      for delay in [band.start, band.start + rng.below(band.end - band.start), band.end - 1] {
        for _ in 0..8 {
          squared = max(family.scale.reach_m2 * (-10.0 * rng.float()).exp(), source.own_m2())
          var total = 0.0
          for term in band.terms {
            total += term.weights[band.position(delay)] * shape_at(term, family.scale, squared)
          }

          expect total.is_near(anchored(source, weights[delay], delay, squared), tolerance)
        }

        expect anchored(source, weights[delay], delay, band.reach_m2).abs() < tolerance
      }
    }
  }

  expect next == months
}

test "the bands cover every delay, and give the anchors' response, in any ground" (seed: u64) {
  var rng = random.new(seed)
  soil = Soil { ..granite, conductivity_w_mk: 0.011 * 9000.0.pow(rng.float()) }
  drilled = Bore { ..bore, length_m: 10_000.0.pow(rng.float()), top_m: F64(rng.below(3)) }
  expect_fit(LineSource(soil, drilled), 1 + rng.below(150), 1e12.pow(rng.float()), seed)
}

test "long studies of wide fields are fitted too" {
  expect_fit(LineSource(granite, bore), each(720, 1025, 5000), each(1e5, 1e17), 1)
}
