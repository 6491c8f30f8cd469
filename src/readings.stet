// Temperatures at the end of a month. All that's reported is made from a `Readings`, and the only
// way to make one is to check it against its holes' limits.
import masks
import ./simd_math { Extremes, Row, has_no_nan, lanes, zeros }
import ./site { Limits }
import ./tiling { Tile }

// The mean temperatures of one tile's holes.
pub type Readings { pub readonly wall_c: Row, pub readonly fluid_c: Row }
  claim has_no_nan(@fluid_c)

pub spec fn is_within(tile: Tile, lane: masks.Lane16, celsius: F64) -> Bool {
  tile.min_c[lane] <= celsius <= tile.max_c[lane]
}

// The last line of defense, which doesn't depend on how the temperatures were found.
pub inline fn Readings.checked(tile: Tile, wall_c: Row, fluid_c: Row) -> Readings {
  claim every lane in 0..lanes {
    is_within(tile, lane, result.wall_c[lane]) and is_within(tile, lane, result.fluid_c[lane])
  }

  claim identical(result.wall_c, wall_c) and identical(result.fluid_c, fluid_c)

  for lane in 0..lanes {
    (lowest, highest) = (tile.min_c[lane], tile.max_c[lane])
    if not (lowest <= wall_c[lane] <= highest and lowest <= fluid_c[lane] <= highest) {
      panic("the ground only takes loads that keep every hole within its limits")
    }
  }

  Readings { wall_c, fluid_c }
}

// Temperatures over some holes, in one month or several.
pub data Summary {
  count: Int = 0,
  wall_total_c: F64 = 0.0,
  min_fluid_c: F64 = F64.infinity(),
  max_fluid_c: F64 = -F64.infinity(),
}

// A summary has the right lowest and highest fluid if it fits just those limits that its rows fit.
pub spec fn Summary.fits(self, limits: Limits) -> Bool {
  limits.min_c <= @min_fluid_c and @max_fluid_c <= limits.max_c
}

pub spec fn row_fits(row: Row, limits: Limits) -> Bool {
  every celsius in row { limits.min_c <= celsius <= limits.max_c }
}

pub spec fn Summary.has_no_nan(self) -> Bool {
  not @min_fluid_c.is_nan() and not @max_fluid_c.is_nan()
}

pub fn Summary.add(edit self, other: Summary) {
  claim if (old self).has_no_nan() and other.has_no_nan() {
    @has_no_nan() and every limits: Limits {
      @fits(limits) == ((old self).fits(limits) and other.fits(limits))
    }
  }

  @count += other.count
  @wall_total_c += other.wall_total_c
  @min_fluid_c = min(@min_fluid_c, other.min_fluid_c)
  @max_fluid_c = max(@max_fluid_c, other.max_fluid_c)
}

// A summary that's being gathered a tile at a time.
pub type Tally { count: Int = 0, wall_totals: Row = zeros, fluid: Extremes = Extremes {} }
  claim has_no_nan(@fluid.lowest) and has_no_nan(@fluid.highest)

pub spec fn Tally.fits(self, limits: Limits) -> Bool {
  every lane in 0..lanes {
    limits.min_c <= @fluid.lowest[lane] and @fluid.highest[lane] <= limits.max_c
  }
}

pub inline fn Tally.new() -> Tally { Tally {} }

pub inline fn Tally.add(edit self, readings: Readings, holes: Size) {
  claim every limits: Limits {
    @fits(limits) == ((old self).fits(limits) and row_fits(readings.fluid_c, limits))
  }

  @count += holes
  @fluid.widen(readings.fluid_c)
  for lane in 0..lanes {
    @wall_totals[lane] += if lane < holes { readings.wall_c[lane] } else { 0.0 }
  }
}

pub inline fn Tally.summary(self) -> Summary {
  claim result.has_no_nan() and every limits: Limits { result.fits(limits) == @fits(limits) }

  Summary {
    count: @count,
    wall_total_c: simd_math.sum_of_lanes(@wall_totals),
    min_fluid_c: simd_math.least_lane(@fluid.lowest),
    max_fluid_c: simd_math.greatest_lane(@fluid.highest),
  }
}
