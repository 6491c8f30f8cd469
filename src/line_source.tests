import ./samples { bore, granite }

fn warming(distance: F64, delay: Int) -> F64 {
  source = LineSource(granite, bore)
  if delay == 0 {
    return response(source.same_month_terms(), distance * distance)
  }

  var total = 0.0
  for anchor, weight in source.delay_weights(delay) {
    total += weight * (-distance * distance * source.anchor_falloff(era_of(delay), anchor)).exp()
  }

  total
}

// The degrees come from integrating point sources along both holes, to 25 digits, with mpmath.
test "a kilowatt-hour warms a hole as much as point sources say" {
  (distance, delay, degrees) = each(
    (0.06, 0, 3.264994238257e-3),
    (3.0, 0, 1.452167493673e-4),
    (0.06, 1, 2.945690532422e-4),
    (3.0, 1, 1.721075120059e-4),
    (3.0, 3, 9.66609604042e-5),
    (3.0, 4, 7.821580629202e-5),
    (10.0, 15, 1.47740870736e-5),
    (10.0, 16, 1.42837080802e-5),
    (0.06, 599, 2.518474566806e-7),
    (40.0, 599, 2.014525247966e-7),
  )
  expect warming(distance, delay).is_near(degrees, degrees * 1e-8)
}

test "the fluid is warmer than the wall by the load per meter times the resistance" {
  // 73,050 kWh in a month is 100 kW, or a kilowatt for each meter.
  expect (LineSource(granite, bore).fluid_offset() * 73_050.0).is_near(100.0, 1e-9)
}

test era_of {
  1    => 0
  3    => 0
  4    => 1
  15   => 1
  16   => 2
  1023 => 4
  1024 => 5
}
