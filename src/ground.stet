// The ground as months go by. Loads may only be taken if every hole would stay within its limits in
// every month to come, supposing that the field rests from then on. So resting is always safe.
//
// In each month, `try_loads` is called as often as is needed, and then `take_loads` is given one of
// its safe answers.
//
// The present month is always checked. Later months seldom limit a load, so only *watched* tiles
// keep a forecast of them. Afterwards, watch.stet says whether any others should have.
import masks
import parallel
import ./forecast { Forecast }
import ./outlook { Trial }
import ./past { Batch, Past, block_months }
import ./readings { Readings, Summary, Tally, is_within, row_fits }
import ./simd_math { Extremes, Row, lanes, zeros }
import ./site { Group, Limits, Site }
import ./tables { Tables, TileTables }
import ./tiling { Place, Tile }

// The forecast is kept a little inside the limits, by a margin in degrees that covers the tables'
// error. The margin starts out wider and gives up a step each month. So even a hole that has been
// taken right up to it has room next month for rounding, and for distant groups' faint effects.
const last_margin = 1e-5
const margin_step = 1e-7

// One tile's fluid temperatures.
type Patch {
  at_rest: List<Row>,              // in each month of the present block, from the batches so far
  taken: Row,                      // in the month before
  rested: Extremes = Extremes {},  // of every month so far, before its own loads
  forecast: Forecast?,
}

// The tile's fluid at the end of the present month, if that has these loads.
inline fn Patch.fluid_with(self, own: TileTables, kwh: [F64], month: Size) -> Row {
  own.same_month.weigh(kwh, @at_rest[month % block_months])
}

pub type Ground {
  pub readonly tables: read Tables,
  pub readonly month: Size = 0,
  // Whether a tile that isn't watched has come too near a limit. The plan can't go on if so.
  pub readonly has_strayed: Bool = false,
  // For each group, how much warmer the fluid was than the wall in the last month that was taken.
  pub readonly offsets: List<F64>,
  pub readonly soil_c: F64,
  pub readonly history: List<List<F64>> = [],  // the loads that were taken, by month
  pub readonly trials: List<Trial> = [],       // all that were tried, apart from rests
  patches: List<Patch>,
  past: Past,
}
  claim @patches.size == @tables.tiling.tiles.size

// The temperatures in one lane of a tile, in the last month that was taken. A place that doesn't
// exist has NaN, which is within no limits.
pub spec fn Ground.fluid_c(self, place: Place) -> F64 {
  if place.tile < @patches.size and place.lane < lanes {
    @patches[place.tile].taken[place.lane]
  } else {
    F64.nan()
  }
}

pub spec fn Ground.wall_c(self, place: Place) -> F64 {
  if place.tile < @patches.size and place.lane < lanes {
    wall_at(@tables.tiling.tiles[place.tile], @patches[place.tile].taken, @offsets, place.lane)
  } else {
    F64.nan()
  }
}

spec fn wall_at(tile: Tile, fluid_c: Row, offsets: [F64], lane: masks.Lane16) -> F64 {
  fluid_c[lane] - (offsets.get(tile.groups[lane]) else F64.nan())
}

// The mean of a group's holes' fluid temperatures, in the last month that was taken.
pub spec fn Ground.group_fluid_c(self, group: Group) -> F64 {
  @total_fluid_c(group.members) / F64(group.members.size)
}

spec fn Ground.total_fluid_c(self, holes: [Size]) -> F64 {
  last = holes.last() else return 0.0
  place = @tables.tiling.places.get(last) else return F64.nan()
  @total_fluid_c(holes[..holes.size - 1]) + @fluid_c(place)
}

pub spec fn Ground.has_group_fluids(self, site: Site, fluids: [F64]) -> Bool {
  fluids.size == site.groups.size
    and every index, group in site.groups { identical(fluids[index], @group_fluid_c(group)) }
}

spec fn is_tile_safe(tile: Tile, fluid_c: Row, offsets: [F64]) -> Bool {
  every lane in 0..lanes {
    is_within(tile, lane, fluid_c[lane])
      and is_within(tile, lane, wall_at(tile, fluid_c, offsets, lane))
  }
}

// Whether each hole's wall and fluid are within the limits that the site gives that hole.
pub spec fn Ground.is_safe(self, site: Site) -> Bool {
  @tables.tiling.lays_out(site) and every index, hole in site.holes {
    place = @tables.tiling.places[index]
    hole.limits.min_c <= @wall_c(place) <= hole.limits.max_c
      and hole.limits.min_c <= @fluid_c(place) <= hole.limits.max_c
  }
}

// The same as `is_safe`, of every lane and the limits that it holds.
pub spec fn Ground.is_checked(self) -> Bool {
  every index, patch in @patches {
    is_tile_safe(@tables.tiling.tiles[index], patch.taken, @offsets)
  }
}

// Whether a summary has the lowest and the highest fluid temperature in a run of tiles.
spec fn sums_up(summary: Summary, patches: [Patch], first: Int, end: Int) -> Bool {
  0 <= first <= end <= patches.size and summary.has_no_nan() and every limits: Limits {
    summary.fits(limits) == every index in first..end { row_fits(patches[index].taken, limits) }
  }
}

pub spec fn Ground.is_summed_up_by(self, summary: Summary) -> Bool {
  sums_up(summary, @patches, 0, @patches.size)
}

// Whether these were the last month's loads.
pub spec fn Ground.has_taken(self, kwh: [F64]) -> Bool {
  @history.last() is some(last) and identical(last, kwh)
}

// One hole, this many months after the present one.
pub data Checkpoint { hole: Size, delay: Size }

// Loads that keep every hole within its limits. Only `try_loads` makes one, and the ground takes
// nothing else. It's good until the month ends.
pub unique type SafeLoads { month: Size, pub readonly kwh: List<F64> }

// A refusal has the worst month of each hole that would leave its limits.
pub type Verdict = safe(SafeLoads) | refused(List<Checkpoint>)

// Untouched ground. `is_watched` has an item for each tile.
pub fn Ground.new(tables: Tables, soil_c: F64, is_watched: [Bool]) -> Ground {
  require is_watched.size == tables.tiles.size

  claim identical(result.tables, tables) and result.month == 0

  patches = parallel.map(is_watched, has_forecast => Patch {
    at_rest: List.filled(block_months, [soil_c; lanes]),
    taken: [soil_c; lanes],
    forecast: if has_forecast { Forecast(soil_c, tables.months) } else { none },
  })

  groups = tables.tiling.sources.size
  Ground { tables, offsets: List.filled(groups, 0.0), soil_c, patches, past: Past(groups) }
}

pub fn Ground.is_watching(self, tile: Size) -> Bool { @patches[tile].forecast is not none }

// The extremes of a tile that isn't watched, in every month so far, before that month's own loads.
pub fn Ground.rested(self, tile: Size) -> Extremes { @patches[tile].rested }

pub fn Ground.margin(self) -> F64 { last_margin + margin_step * F64(@tables.months - @month) }

// More than any month's margin.
pub fn Ground.clearance(self) -> F64 { 2.0 * last_margin + margin_step * F64(@tables.months) }

// How much of a gap in degrees this month's loads may use. Half a step is held back for rounding.
pub inline fn Ground.room_in(self, gap: F64) -> F64 { gap - @margin() - margin_step / 2.0 }

inline fn Ground.room_at(self, tile: Tile, lane: Size, at_rest: F64, is_storing: Bool) -> F64 {
  @room_in(if is_storing { tile.max_c[lane] - at_rest } else { at_rest - tile.min_c[lane] })
}

// How many degrees this month's loads may add at a checkpoint, or take away if they draw heat.
pub fn Ground.room(self, point: Checkpoint, is_storing: Bool) -> F64 {
  place = @tables.tiling.places[point.hole]
  patch = @patches[place.tile]
  at_rest = if point.delay == 0 {
    patch.at_rest[@month % block_months][place.lane]
  } else {
    forecast = patch.forecast else panic("only a forecast finds a later checkpoint")
    forecast.at_rest[@month + point.delay][place.lane]
  }

  @room_at(@tables.tiling.tiles[place.tile], place.lane, at_rest, is_storing)
}

// The same for a whole tile, in the present month.
pub inline fn Ground.rooms(self, index: Size, is_storing: Bool) -> Row {
  (tile, at_rest) = (@tables.tiling.tiles[index], @patches[index].at_rest[@month % block_months])
  var rooms = zeros
  for lane in 0..lanes {
    rooms[lane] = @room_at(tile, lane, at_rest[lane], is_storing)
  }

  rooms
}

// What each group's fluid would be at the end of the present month.
pub simd fn Ground.group_fluids_with(self, site: Site, loads: [Int]) -> List<F64> {
  kwh = loads.map(load => F64(load))
  var by_tile = List<Row>()
  for index, patch in @patches {
    by_tile.push(patch.fluid_with(@tables.tiles[index], kwh, @month))
  }

  site.groups.map(group => @group_mean(group, by_tile))
}

// Says whether each group can have its load in the present month, with no hole leaving its limits
// now or in its forecast. It changes no temperature, so any number of loads can be tried.
pub fn Ground.try_loads(edit self, loads: [Int]) -> Verdict {
  require loads.size == @tables.tiling.sources.size, not @has_strayed

  claim identical(@tables, old @tables) and @month == old @month
  claim if result is :safe(safe) { identical(safe.kwh, loads.map(load => F64(load))) }

  // Every forecast already supposes a rest.
  trial = Trial { month: @month, kwh: loads.map(load => F64(load)) }
  if not trial.is_rest() {
    (tables, margin) = (@tables, @margin())
    breaches = parallel
      .map_parts(edit @patches, tables.tiling.parts, (part, edit patches) => {
        try_part(edit patches, tables, tables.tiling.parts[part], trial, margin)
      })
      .flatten()

    @trials.push(trial)
    if not breaches.is_empty() { return :refused(breaches.sorted_by(breach => breach.hole)) }
  }

  :safe(SafeLoads { month: @month, kwh: trial.kwh })
}

simd fn try_part(
  edit patches: [Patch],
  tables: Tables,
  first: Size,
  trial: Trial,
  margin: F64,
) -> List<Checkpoint> {
  var breaches = List<Checkpoint>()
  for offset, edit patch in patches {
    (tile, own) = (tables.tiling.tiles[first + offset], tables.tiles[first + offset])
    fluid_c = patch.fluid_with(own, trial.kwh, trial.month)
    if patch.forecast is none and tile.allows(fluid_c, fluid_c, margin) { continue }

    delays: [Size?; lanes] = if edit patch.forecast is some(forecast) {
      forecast.breaches(tables, first + offset, trial, margin)
    } else {
      [none; lanes]
    }

    for lane, hole in tile.holes {
      if delays[lane] is some(delay) {
        breaches.push(Checkpoint { hole, delay })
      } else if not tile.allows_lane(lane, fluid_c[lane], margin) {
        breaches.push(Checkpoint { hole, delay: 0 })
      }
    }
  }

  breaches
}

// The temperatures of one tile in the last month that was taken.
pub inline fn Ground.readings(self, index: Size) -> Readings {
  claim every lane in 0..lanes {
    identical(result.wall_c[lane], @wall_c(Place { tile: index, lane }))
      and identical(result.fluid_c[lane], @fluid_c(Place { tile: index, lane }))
  }

  read_tile(@tables.tiling.tiles[index], @patches[index].taken, @offsets)
}

// Each group's fluid in the last month that was taken.
pub fn Ground.group_fluids(self, site: Site) -> List<F64> {
  claim @has_group_fluids(site, result)

  by_tile = @patches.map(patch => patch.taken)
  site.groups.map(group => @group_mean(group, by_tile))
}

fn Ground.group_mean(self, group: Group, by_tile: [Row]) -> F64 {
  spec is_taken = identical(by_tile, @patches.map(patch => patch.taken))
  claim if is_taken { identical(result, @group_fluid_c(group)) }

  var total = 0.0
  for index, hole in group.members {
    invariant if is_taken { identical(total, @total_fluid_c(group.members[..index])) }

    place = @tables.tiling.places[hole]
    total += by_tile[place.tile][place.lane]
  }

  total / F64(group.members.size)
}

inline fn read_tile(tile: Tile, fluid_c: Row, offsets: [F64]) -> Readings {
  claim is_tile_safe(tile, fluid_c, offsets) and identical(result.fluid_c, fluid_c)
  claim every lane in 0..lanes {
    identical(result.wall_c[lane], wall_at(tile, fluid_c, offsets, lane))
  }

  var wall_c = zeros
  for lane in 0..lanes { wall_c[lane] = fluid_c[lane] - offsets[tile.groups[lane]] }
  Readings.checked(tile, wall_c, fluid_c)
}

// What every tile needs to move on to a month.
data Advance {
  month: Size,
  taken: Trial,  // the loads of the month before
  batches: List<Batch>,
  offsets: [F64],
  soil_c: F64,
  clearance: F64,
}

// Gives each group its load, sums up the month, and moves on to the next.
pub fn Ground.take_loads(edit self, take safe: SafeLoads) -> Summary {
  require safe.month == @month

  claim @is_checked() and identical(@tables, old @tables) and @month == old @month + 1
  claim @is_summed_up_by(result) and @has_taken(old safe.kwh)

  (tables, kwh) = (@tables, safe.kwh)
  for group, edit offset in @offsets {
    offset = tables.source.fluid_offset() * kwh[group] / F64(tables.tiling.sources[group].x_m.size)
  }

  @past.push(kwh)
  @history.push(kwh)
  @month += 1
  step = Advance {
    month: @month,
    taken: Trial { month: safe.month, kwh },
    batches: @past.batches_due(tables.bands, tables.months - @month),
    offsets: @offsets,
    soil_c: @soil_c,
    clearance: @clearance(),
  }

  by_part = parallel.map_parts(edit @patches, tables.tiling.parts, (part, edit patches) => {
    invariant every index in 0..tables.tiling.parts[part] {
      is_tile_safe(tables.tiling.tiles[index], @patches[index].taken, step.offsets)
    }

    advance_part(edit patches, tables, tables.tiling.parts[part], step)
  })

  var whole = Summary {}
  prove every part, (summary, _) in by_part {
    sums_up(summary, @patches, tables.tiling.parts[part], tables.tiling.parts[part + 1])
  }

  for part, (summary, has_strayed) in by_part {
    invariant sums_up(whole, @patches, 0, tables.tiling.parts[part])

    whole.add(summary)
    if has_strayed { @has_strayed = true }
  }

  whole
}

simd fn warm_part(edit patches: [Patch], tiles: [TileTables], batch: Batch, month: Size) {
  for offset, edit patch in patches {
    (own, next) = (tiles[offset], tiles[min(offset + 1, tiles.size - 1)])
    batch.warm(
      own.by_band[batch.band],
      next.by_band[batch.band],
      edit patch.at_rest[month % block_months..],
    )
  }
}

// Also returns whether any of the tiles has strayed.
simd fn advance_part(
  edit patches: [Patch],
  tables: Tables,
  first: Size,
  step: Advance,
) -> (Summary, Bool) {
  claim every offset, patch in patches {
    first + offset < tables.tiling.tiles.size
      and is_tile_safe(tables.tiling.tiles[first + offset], patch.taken, step.offsets)
  }

  claim sums_up(result.0, patches, 0, patches.size)

  for offset, edit patch in patches {
    patch.taken = patch.fluid_with(tables.tiles[first + offset], step.taken.kwh, step.taken.month)
  }

  if step.month % block_months == 0 {
    for edit patch in patches { patch.at_rest.fill([step.soil_c; lanes]) }
  }

  for batch in step.batches {
    warm_part(edit patches, tables.tiles[first..], batch, step.month)
  }

  var tally = Tally(), has_strayed = false
  for offset, edit patch in patches {
    invariant every limits: Limits {
      tally.fits(limits) == every done in 0..offset { row_fits(patches[done].taken, limits) }
    }

    tile = tables.tiling.tiles[first + offset]
    tally.add(read_tile(tile, patch.taken, step.offsets), tile.holes.size)
    if step.month == tables.months { continue }

    if edit patch.forecast is some(forecast) {
      forecast.add(tables, first + offset, step.taken)
    } else {
      at_rest = patch.at_rest[step.month % block_months]
      patch.rested.widen(at_rest)
      if not tile.allows(at_rest, at_rest, step.clearance) { has_strayed = true }
    }
  }

  (tally.summary(), has_strayed)
}
