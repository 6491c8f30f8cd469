// The ground as months go by. It keeps a forecast of every hole's temperature in every month to
// come, supposing that the field rests from now on, and only takes loads that keep all of that
// forecast within the limits. So whatever was taken before, resting is always safe.
import ./line_source { anchors_per_era, era_start }
import ./simd_math { Extremes, Row, lanes, zeros }
import ./site { Site }
import ./tables { Tables, tile_row }

// The forecast is kept a little inside the limits, by a margin in degrees that covers the tables'
// error. The margin starts out wider and gives up a step each month. So even a hole that has been
// taken right up to it has room next month for rounding, and for distant groups' faint effects.
const last_margin = 1e-5
const margin_step = 1e-7

// Fluid temperatures for one tile of holes, by month.
type Tile {
  forecast: List<Row>,
  trial: List<Row>,  // the forecast with the loads that are being tried, from this month on
  extremes: Extremes = Extremes {},  // of the trial
}

pub type Ground {
  pub readonly tables: Tables,
  tiles: List<Tile>,
  month_count: Int,
  pub readonly month: Size = 0,
}

// One hole, this many months after the present one.
pub data Checkpoint { hole: Size, delay: Size }

// A hole's mean temperatures at the end of a month.
pub data Reading { wall_c: F64, fluid_c: F64 }

// A refusal has the worst month of each hole that would leave its limits.
pub type Outcome = taken(List<Reading>) | refused(List<Checkpoint>)

// Untouched ground, to be followed for this many months. The methods take the same site.
pub fn Ground.new(site: Site, months: Int) -> Ground {
  tables = Tables(site, months)
  untouched = List.filled(months, [F64(site.soil.temperature_c); lanes])
  tiles = List.filled(tables.tiles.size, Tile { forecast: untouched, trial: untouched })
  Ground { tables, tiles, month_count: months }
}

// A hole's temperature this many months after the present one, if the field rests until then.
fn Ground.at_rest(self, hole: Size, delay: Size) -> F64 {
  @tiles[hole / lanes].forecast[@month + delay][hole % lanes]
}

fn Ground.margin(self) -> F64 { last_margin + margin_step * F64(@month_count - @month) }

// How many degrees this month's loads may add at a checkpoint, or take away if they draw heat. Half
// a step is held back for rounding.
pub fn Ground.room(self, site: Site, point: Checkpoint, is_storing: Bool) -> F64 {
  limits = site.holes[point.hole].limits
  at_rest = @at_rest(point.hole, point.delay)
  gap = if is_storing { limits.max_c - at_rest } else { at_rest - limits.min_c }
  gap - @margin() - margin_step / 2.0
}

// Gives each group its load for the present month, and moves on to the next. If that would ever
// take a hole outside its limits, it changes nothing and says which.
pub fn Ground.try_loads(edit self, site: Site, loads: [Int]) -> Outcome {
  require loads.size == site.groups.size

  kwh = loads.map(load => F64(load))

  // The forecast already supposes a rest.
  if loads.any(load => load != 0) {
    month = @month
    @tiles.parallel_each((index, edit tile) => tile.run_trial(@tables, index, kwh, month))
    breaches = @breaches(site)
    if not breaches.is_empty() { return :refused(breaches) }
    for edit tile in @tiles { swap(edit tile.forecast, edit tile.trial) }
  }

  readings = @readings(site, kwh)
  @month += 1
  :taken(readings)
}

// Fills the trial from `month` on. It first adds up the groups at each anchor, so the large product
// that spreads the loads over the months to come costs the same for any number of groups.
fn Tile.run_trial(edit self, tables: Tables, index: Size, kwh: [F64], month: Size) {
  own = tables.tiles[index]
  forecast = @forecast[month..]
  edit trial = @trial[month..]
  @extremes = Extremes {}

  var same_month = [zeros]
  simd_math.multiply_each(kwh, own.same_month, edit same_month)
  simd_math.multiply_add(forecast[..1], [[1.0]], same_month, edit trial[..1], edit @extremes)

  var anchors = [zeros; anchors_per_era]
  for era in 0..tables.era_count {
    (start, end) = (era_start(era), min(era_start(era + 1), trial.size))
    if start >= end { break }

    simd_math.multiply_each(kwh, own.reach.chunk(era, anchors_per_era * kwh.size), edit anchors)
    weights = tables.delay_weights[start..end]
    simd_math.multiply_add(
      forecast[start..end],
      weights,
      anchors,
      edit trial[start..end],
      edit @extremes,
    )
  }
}

// Returns the trial's worst month for each hole that it takes into the margin, or past it.
fn Ground.breaches(self, site: Site) -> List<Checkpoint> {
  margin = @margin()
  var breaches = List<Checkpoint>()
  for index, hole in site.holes {
    tile = @tiles[index / lanes]
    lane = index % lanes
    for extreme in [tile.extremes.lowest[lane], tile.extremes.highest[lane]] {
      if hole.limits.min_c + margin <= extreme <= hole.limits.max_c - margin { continue }
      delay = tile.trial[@month..].find_where(row => row[lane] == extreme)
        else panic("an extreme is one of the trial's temperatures")
      breaches.push(Checkpoint { hole: index, delay })
      break
    }
  }

  breaches
}

fn Ground.readings(self, site: Site, kwh: [F64]) -> List<Reading> {
  var readings = List.filled(site.holes.size, Reading { wall_c: 0.0, fluid_c: 0.0 })
  for index, group in site.groups {
    offset = @tables.fluid_offset * kwh[index] / F64(group.members.size)
    for member in group.members {
      fluid_c = @at_rest(member, 0)
      readings[member] = Reading { wall_c: fluid_c - offset, fluid_c }
    }
  }

  readings
}
