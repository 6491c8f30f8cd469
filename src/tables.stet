// Tables of how each group of holes warms each hole after each delay, in degrees per kilowatt-hour.
//
// For a delay of a month or more, the table is kept as the two factors that line_source describes:
//
//     warming[delay][group][hole] = the sum, over the anchors of the delay's era, of
//                                   delay_weights[delay][anchor] * reach[anchor][group][hole]
//
// Fifty years then take 60 numbers for each group and hole, and not 600.
import parallel
import ./line_source { LineSource, anchors_per_era, era_growth, era_of }
import ./simd_math { Row, lanes, zeros }
import ./site { Hole, Site }

// The tables for one run of holes, with a lane for each. Tiles are worked on in parallel.
pub data Tile {
  same_month: List<Row>,  // how each group warms the fluid, in the month of its load
  reach: List<Row>,       // by era, then anchor, then group
}

pub type Tables {
  pub readonly era_count: Size,
  pub readonly delay_weights: List<[F64; anchors_per_era]>,  // The first, for no delay, is unused.
  pub readonly tiles: List<Tile>,
  pub readonly fluid_offset: F64,  // from the wall, for each kilowatt-hour of a hole's own
  group_count: Size,
}

// Builds the tables for every delay that's less than `months`.
pub fn Tables.new(site: Site, months: Int) -> Tables {
  require months >= 1

  source = LineSource(site.soil, site.bore)
  era_count = era_of(max(months - 1, 1)) + 1
  delay_weights = parallel.filled_by(months, delay => {
    if delay == 0 { [0.0; anchors_per_era] } else { source.delay_weights(delay) }
  })

  terms = source.same_month_terms()
  falloffs = List.filled_by(anchors_per_era, anchor => source.anchor_falloff(era_count - 1, anchor))
  tiles = parallel.filled_by(site.holes.size.ceil_div(lanes), tile => Tile {
    same_month: same_month_table(site, tile, terms, source.fluid_offset()),
    reach: reach_table(site, tile, falloffs, era_count),
  })

  fluid_offset = source.fluid_offset()
  Tables { era_count, delay_weights, tiles, fluid_offset, group_count: site.groups.size }
}

// How much a kilowatt-hour for a group warms a hole's fluid, after a delay.
pub fn Tables.warming(self, group: Size, hole: Size, delay: Size) -> F64 {
  tile = @tiles[hole / lanes]
  if delay == 0 { return tile.same_month[group][hole % lanes] }

  first_anchor = era_of(delay) * anchors_per_era
  var total = 0.0
  for anchor, weight in @delay_weights[delay] {
    total += weight * tile.reach[(first_anchor + anchor) * @group_count + group][hole % lanes]
  }

  total
}

// Returns a number for each of a tile's holes. Lanes past the last hole hold 0.
pub fn tile_row(holes: [Hole], tile: Int, number: fn(Hole) -> F64) -> Row {
  var row = zeros
  for lane, hole in holes[tile * lanes..].first_items(lanes) { row[lane] = number(hole) }
  row
}

// A hole warms its own wall from one radius away. No other hole is that near.
inline fn squared_distances(xs: Row, ys: Row, from: Hole, radius: F64) -> Row {
  var out = zeros
  for lane in 0..lanes {
    (dx, dy) = (xs[lane] - from.x_m, ys[lane] - from.y_m)
    squared = dx * dx + dy * dy
    out[lane] = if squared > radius * radius { squared } else { radius * radius }
  }

  out
}

// Heat only travels a few meters in a month, so nearly all of these responses are 0 at once.
fn same_month_table(
  site: Site,
  tile: Int,
  terms: [line_source.Term],
  fluid_offset: F64,
) -> List<Row> {
  xs = tile_row(site.holes, tile, hole => hole.x_m)
  ys = tile_row(site.holes, tile, hole => hole.y_m)
  site.groups.map(group => {
    share = 1.0 / F64(group.members.size)
    var row = zeros
    for member in group.members {
      for lane, squared in squared_distances(xs, ys, site.holes[member], site.bore.radius_m) {
        row[lane] += share * line_source.response(terms, squared)
      }

      if member / lanes == tile { row[member % lanes] += share * fluid_offset }
    }

    row
  })
}

// `falloffs` are those of the last era's anchors. An anchor's falloff is four times as large an era
// earlier, so one exponential and its fourth powers give all the eras.
simd fn reach_table(site: Site, tile: Int, falloffs: [F64], era_count: Size) -> List<Row> {
  require era_growth == 4

  xs = tile_row(site.holes, tile, hole => hole.x_m)
  ys = tile_row(site.holes, tile, hole => hole.y_m)
  var sums = List.filled(era_count * anchors_per_era, zeros)
  var reach = List.filled(sums.size * site.groups.size, zeros)
  for group_index, group in site.groups {
    share = 1.0 / F64(group.members.size)
    for member in group.members {
      squared = squared_distances(xs, ys, site.holes[member], site.bore.radius_m)
      for anchor, falloff in falloffs {
        var value = zeros
        for lane in 0..lanes { value[lane] = squared[lane] * falloff }
        value = simd_math.decay(value)
        for era in reverse 0..era_count {
          edit sum = sums[era * anchors_per_era + anchor]
          for lane in 0..lanes { sum[lane] = share.mul_add(value[lane], sum[lane]) }
          value = simd_math.fourth_power(value)
        }
      }
    }

    for index, sum in sums { reach[index * site.groups.size + group_index] = sum }
    sums.fill(zeros)
  }

  reach
}
