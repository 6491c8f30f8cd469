// The ground as months go by. It keeps a forecast of every hole's temperature in every month to
// come, supposing that the field rests from now on, and only takes loads that keep all of that
// forecast within the limits. So whatever was taken before, resting is always safe.
import ./forecast { Forecast }
import ./site { Site }
import ./tables { Tables }

// The forecast is kept a little inside the limits, by a margin in degrees that covers the tables'
// error. The margin starts out wider and gives up a step each month. So even a hole that has been
// taken right up to it has room next month for rounding, and for distant groups' faint effects.
const last_margin = 1e-5
const margin_step = 1e-7

pub type Ground {
  pub readonly tables: Tables,
  forecasts: List<Forecast>,  // for each tile
  pub readonly month: Size = 0,
}

// One hole, this many months after the present one.
pub data Checkpoint { hole: Size, delay: Size }

// A hole's mean temperatures at the end of a month.
pub data Reading { wall_c: F64, fluid_c: F64 }

// A refusal has the worst month of each hole that would leave its limits.
pub type Outcome = taken(List<Reading>) | refused(List<Checkpoint>)

// Untouched ground, to be followed for this many months. The methods take the same site.
pub fn Ground.new(site: Site, months: Size) -> Ground {
  tables = Tables(site, months)
  forecasts = List.filled(tables.tiles.size, Forecast(site.soil.temperature_c, months))
  Ground { tables, forecasts }
}

// A hole's temperature this many months after the present one, if the field rests until then.
fn Ground.at_rest(self, hole: Size, delay: Size) -> F64 {
  place = @tables.tiling.places[hole]
  @forecasts[place.tile].at_rest[@month + delay][place.lane]
}

fn Ground.margin(self) -> F64 { last_margin + margin_step * F64(@tables.months - @month) }

// How many degrees this month's loads may add at a checkpoint, or take away if they draw heat. Half
// a step is held back for rounding.
pub fn Ground.room(self, site: Site, point: Checkpoint, is_storing: Bool) -> F64 {
  limits = site.holes[point.hole].limits
  at_rest = @at_rest(point.hole, point.delay)
  gap = if is_storing { limits.max_c - at_rest } else { at_rest - limits.min_c }
  gap - @margin() - margin_step / 2.0
}

// Gives each group its load for the present month, and moves on to the next. If that would ever
// take a hole outside its limits, it changes nothing and says which.
pub fn Ground.try_loads(edit self, site: Site, loads: [Int]) -> Outcome {
  require loads.size == site.groups.size

  kwh = loads.map(load => F64(load))

  // The forecast already supposes a rest.
  if loads.any(load => load != 0) {
    month = @month
    @forecasts.parallel_each((tile, edit forecast) => forecast.try_loads(@tables, tile, kwh, month))
    breaches = @breaches(site)
    if not breaches.is_empty() { return :refused(breaches) }
    for edit forecast in @forecasts { forecast.accept() }
  }

  readings = @readings(site, kwh)
  @month += 1
  :taken(readings)
}

// Returns the trial's worst month for each hole that it takes into the margin, or past it.
fn Ground.breaches(self, site: Site) -> List<Checkpoint> {
  margin = @margin()
  var breaches = List<Checkpoint>()
  for index, hole in site.holes {
    place = @tables.tiling.places[index]
    (forecast, lane) = (@forecasts[place.tile], place.lane)
    for extreme in [forecast.extremes.lowest[lane], forecast.extremes.highest[lane]] {
      if hole.limits.min_c + margin <= extreme <= hole.limits.max_c - margin { continue }
      delay = forecast.delay_of(extreme, lane, @month)
      breaches.push(Checkpoint { hole: index, delay })
      break
    }
  }

  breaches
}

fn Ground.readings(self, site: Site, kwh: [F64]) -> List<Reading> {
  var readings = List.filled(site.holes.size, Reading { wall_c: 0.0, fluid_c: 0.0 })
  for index, group in site.groups {
    offset = @tables.source.fluid_offset() * kwh[index] / F64(group.members.size)
    for member in group.members {
      fluid_c = @at_rest(member, 0)
      readings[member] = Reading { wall_c: fluid_c - offset, fluid_c }
    }
  }

  readings
}
