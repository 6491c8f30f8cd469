import random
import ./line_source { LineSource }
import ./outlook { Detail }
import ./samples { bore, granite, hole }
import ./site { Bore, Site, Soil }

fn response(source: LineSource, delay: Size, squared: F64) -> F64 {
  if delay == 0 { return 0.0 }

  var total = 0.0
  for anchor, weight in source.delay_weights(delay) {
    total += weight * (-squared * source.anchor_falloff(era_of(delay), anchor)).exp()
  }

  total
}

test "the error is within its bound, at any distance and in any ground" (seed: u64) {
  var rng = random.new(seed)
  soil = Soil { ..granite, conductivity_w_mk: 0.011 * 9000.0.pow(rng.float()) }
  var site = Site(soil, Bore { ..bore, length_m: 10_000.0.pow(rng.float()) })
  width = 3000.0.pow(rng.float())
  site.add_hole(hole("a", 0.0, 0.0), "all")
  site.add_hole(hole("b", width, 0.0), "all")
  tables = Tables(site, 2 + rng.below(150))
  modes = Modes(tables, each(Detail.all).mode_count)
  curves = modes.ratios.map(ratio => curve(ratio, tables.months))
  for _ in 0..4 {
    squared = width * width * (-8.0 * rng.float()).exp()
    responses = List.filled_by(tables.months, delay => response(tables.source, delay, squared))
    shapes = modes.recipes.map(recipe => math.dot(recipe, responses))
    var error = 0.0
    for delay, expected in responses {
      error += (math.dot(shapes, curves.map(each => each[delay])) - expected).abs()
    }

    expect error <= modes.error(squared) <= modes.error(squared * rng.float())
  }
}
