import random
import ./planner
import ./samples { bore, granite, hole }
import ./sharing { Request }
import ./site { Limits, Site, Soil }
import ./tables { Tables }

fn text_of(code: Code) -> Text {
  var out = List.filled(max_written, u8(0))
  end = write(edit out, 0, code, ',')
  out[..end].utf8_lossy()
}

fn expect_as_to_fixed(celsius: F64) { expect text_of(code_of(celsius)) == "{celsius.to_fixed(3)}," }

test "the ends of the range, ties and zeros are written as to_fixed writes them" {
  expect_as_to_fixed(each(-273.15, 1000.0, 999.9996, 0.0, -0.0, -1e-9, 0.0625, -0.0625, 0.0005))
}

test "every code is written as its digits" {
  for thousandths in 0..=1_000_000 {
    digits = "{thousandths / 1000}.{(thousandths % 1000).zero_pad(3)},"
    expect text_of(thousandths) == digits
    if thousandths <= 273_150 { expect text_of(-1 - thousandths) == "-{digits}" }
  }
}

test "numbers that are next to a tie are written as to_fixed writes them" (seed: u64) {
  var rng = random.new(seed)
  tie = (F64(rng.below(1_273_000) - 273_000) + 0.5) / 1000.0
  for bits in tie.bits() - 2..=tie.bits() + 2 { expect_as_to_fixed(F64.from_bits(bits)) }
}

test "every hole's temperatures are unpacked, on both sides of 0" (seed: u64) {
  var rng = random.new(seed), site = Site(Soil { ..granite, temperature_c: 0.0 }, bore)
  for index in 0..1 + rng.below(100) {
    limits = Limits { min_c: -273.15, max_c: 1000.0 }
    site.add_hole(hole("h{index}", 9.0 * F64(index), 0.0, limits), "g{rng.below(5)}")
  }

  requests = List.filled_by(4, _ => Request((rng.below(3) - 1) * 10.pow(rng.below(9))))
  tables = Tables(site, requests.size)
  months = planner.plan(
    site,
    tables,
    requests,
    samples.no_networks(requests),
    ground => (Rounded(ground), samples.readings_by_hole(ground)),
  )
  for month in months {
    for hole, address in addresses(tables.tiling) {
      (wall, fluid) = month.kept.0.codes(address)
      expect text_of(wall) == "{month.kept.1[hole].wall_c.to_fixed(3)},"
      expect text_of(fluid) == "{month.kept.1[hole].fluid_c.to_fixed(3)},"
    }
  }
}
