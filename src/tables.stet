// Tables of how each group of holes warms each hole after each delay, in degrees per kilowatt-hour.
//
// For a delay of a month or more, the table is kept as the two factors that bands describes:
//
//     warming[delay][group][hole] = the sum, over the terms of the delay's band, of
//                                   weights[term][delay] * rows[group][term][hole]
//
// Sixty years then take under 50 numbers for each group and hole, and not 720.
import parallel
import ./band_table { Table }
import ./bands { Band, Family }
import ./line_source { LineSource, anchors_per_era }
import ./series { Moments }
import ./simd_math { Row, in_lane, lanes, plain_sum, smaller, value_at, zeros }
import ./site { Site }
import ./tiling { Sources, Tile, Tiling }

// Heat only travels a few meters in a month. exp(-x) counts as 0 beyond this x, at under 1e-14.
const same_month_exponent = 33.0

// How each group warms one tile's fluid in the month of its load. Those out of reach are left out.
pub data SameMonth { groups: List<Size>, rows: List<Row> }

spec fn loads_of(groups: [Size], kwh: [F64]) -> [F64] {
  groups.map(group => kwh.get(group) else F64.nan())
}

// Adds each group's load times its row to `start`.
pub inline fn SameMonth.weigh(self, kwh: [F64], start: Row) -> Row {
  require @rows.size == @groups.size

  claim every lane in 0..lanes {
    identical(result[lane], plain_sum(loads_of(@groups, kwh), in_lane(@rows, lane)) + start[lane])
  }

  var total = zeros
  for index, group in @groups {
    invariant every lane in 0..lanes {
      identical(
        total[lane],
        plain_sum(loads_of(@groups[..index], kwh), in_lane(@rows[..index], lane)),
      )
    }

    load = kwh[group]
    for lane in 0..lanes { total[lane] = load.mul_add(@rows[index][lane], total[lane]) }
  }

  for lane in 0..lanes { total[lane] += start[lane] }
  total
}

pub data TileTables { same_month: SameMonth, by_band: List<Table> }

pub type Tables {
  pub readonly months: Size,
  pub readonly source: LineSource,
  pub readonly delay_weights: List<[F64; anchors_per_era]>,  // The first, for no delay, is unused.
  pub readonly tiling: Tiling,
  pub readonly bands: List<Band>,
  pub readonly tiles: List<TileTables>,
}
  claim @tiles.size == @tiling.tiles.size
  // No delay is left out.
  claim every delay in 1..@months {
    any band in @bands { band.start <= delay < band.end }
  }

// Builds the tables for every delay that's less than `months`.
pub fn Tables.new(site: Site, months: Size) -> Tables {
  require months >= 1

  claim result.months == months and result.tiling.lays_out(site)

  source = LineSource(site.soil, site.bore)
  delay_weights = parallel.filled_by(months, delay => {
    if delay == 0 { [0.0; anchors_per_era] } else { source.delay_weights(delay) }
  })

  own_m2 = source.own_m2()
  tiling = Tiling(site)
  families = bands.fit(source, delay_weights, tiling.span_m2)
  terms = source.same_month_terms()
  own_warming = line_source.response(terms, own_m2) + source.fluid_offset()
  tiles = parallel.map(tiling.tiles, tile => {
    gaps = tiling.sources.map(sources => tile.squared_gaps(sources))
    view = View {
      tile,
      sources: tiling.sources,
      gaps,
      nearest: gaps.map(each => least(each)),
      own_m2,
    }

    TileTables {
      same_month: view.same_month_table(terms, own_warming),
      by_band: families.flat_map(family => view.band_tables(family)),
    }
  })

  Tables {
    months,
    source,
    delay_weights,
    tiling,
    bands: families.flat_map(family => family.bands),
    tiles,
  }
}

// Adds to `rates` how much a kilowatt-hour for each group warms a hole's fluid, after a delay.
pub fn Tables.add_warming(self, hole: Size, delay: Size, edit rates: [Row]) {
  place = @tiling.places[hole]
  tile = @tiles[place.tile]
  if delay == 0 {
    for index, group in tile.same_month.groups {
      value_at(edit rates, group) += tile.same_month.rows[index][place.lane]
    }

    return
  }

  found = @bands.find_where(band => delay < band.end) else panic("the bands cover every delay")
  band = @bands[found]
  tile.by_band[found].each_row((group, term, row) => {
    value_at(edit rates, group) += band.terms[term].weights[band.position(delay)] * row[place.lane]
  })
}

// The groups as they're seen from one tile.
data View {
  tile: read Tile,
  sources: [Sources],
  gaps: List<List<F64>>,  // each source's squared distance from the tile
  nearest: List<F64>,     // the least of those, for each group
  own_m2: F64,
}

fn least(values: [F64]) -> F64 {
  var found = F64.infinity()
  for value in values { found = smaller(value, found) }
  found
}

// The falloffs of `terms` rise.
simd fn View.same_month_table(self, terms: [line_source.Term], own_warming: F64) -> SameMonth {
  reach_m2 = if terms.first() is some(term) { same_month_exponent / term.falloff } else { 0.0 }
  var built = SameMonth { groups: [], rows: [] }
  for group, sources in @sources {
    if @nearest[group] > reach_m2 { continue }

    var total = zeros
    for index, gap in @gaps[group] {
      if gap > reach_m2 { continue }

      var squared = @tile.squared_distances(sources.x_m[index], sources.y_m[index])
      for lane in 0..lanes {
        is_own = squared[lane] < @own_m2
        total[lane] += if is_own { own_warming } else { 0.0 }
        squared[lane] = if is_own { F64.max_value() } else { squared[lane] }
      }

      nearest = simd_math.least_lane(squared)
      for term in terms {
        if nearest * term.falloff > same_month_exponent { break }
        var exponent = zeros
        for lane in 0..lanes { exponent[lane] = squared[lane] * term.falloff }
        value = simd_math.decay(exponent)
        for lane in 0..lanes { total[lane] = term.weight.mul_add(value[lane], total[lane]) }
      }
    }

    built.groups.push(group)
    built.rows.push(simd_math.scaled(total, 1.0 / F64(sources.x_m.size)))
  }

  built
}

simd fn View.band_tables(self, family: Family) -> List<Table> {
  var built =
    family.bands.map(band => Table(band.terms.size, @nearest.count(gap => gap <= band.reach_m2)))
  var moments = Moments(family.scale, family.moment_count)
  var rows = List.filled(family.shapes.size / family.moment_count * simd_math.columns, zeros)
  for group, sources in @sources {
    if not family.bands.any(band => @nearest[group] <= band.reach_m2) { continue }

    moments.sum(@tile, sources, @gaps[group])
    simd_math.multiply(family.shapes, moments.sums, edit rows)
    share = 1.0 / F64(sources.x_m.size)

    // A kilowatt-hour is a smaller part of a larger group's load, so its rows need more digits.
    crowd = F64(sources.x_m.size).sqrt()
    var first = 0
    for index, band in family.bands {
      if @nearest[group] <= band.reach_m2 {
        for number, term in band.terms {
          row = simd_math.scaled(rows[first + number], share)
          built[index].add(group, number, row, term.part * simd_math.magnitude(row) * crowd)
        }
      }

      first += band.terms.size
    }
  }

  for edit each in built { each.shrink_to_fit() }
  built
}
