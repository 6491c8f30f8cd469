// Decides which tiles have to be *watched*, which means that the ground keeps a forecast of them. A
// plan is first made with none watched, and is made again if any should have been.
import ./ground { Ground }
import ./outlook { Detail, Outlook, Trial }
import ./simd_math { lanes, zeros }

// After this many plans that didn't stand, every tile is watched.
const max_attempts = 4

// It costs less to watch this many tiles than to risk another attempt.
const few_tiles = 8

// Adds the doubtful tiles to those that are watched, after this many plans that didn't stand.
pub fn widen(edit is_watched: [Bool], doubtful: [Size], attempts: Size) {
  for tile in doubtful { is_watched[tile] = true }
  watched = is_watched.count(each => each)
  if attempts >= max_attempts or is_watched.size <= max(2 * watched, few_tiles) {
    is_watched.fill(true)
  }
}

// Returns the tiles that aren't watched, but whose forecasts might have refused some loads that
// were tried. If there are none, everything has gone just as if every tile were watched.
//
// Through a season of storing heat, the forecast for any one month only rises, and through a season
// of drawing it, it only falls. So it's at its extremes when a season ends, or when that month
// comes.
pub fn doubtful_tiles(ground: Ground) -> List<Size> {
  var doubtful = List
    .filled_by(ground.tables.tiles.size, tile => Size(tile))
    .filter(tile => not ground.is_watching(tile))
  untaken = ground.trials.filter(trial => ground.history.get(trial.month) != trial.kwh)
  trials = (season_ends(ground.history) + untaken).sorted_by(trial => trial.month)

  // Watching a tile costs far more than a finer look at it.
  for detail in Detail.all {
    outlooks = outlook.by_tile(ground.tables, ground.history, trials, doubtful, detail)
    var left = List<Size>()
    for index, tile in doubtful {
      if not is_cleared_by(ground, outlooks[index], tile) { left.push(tile) }
    }

    doubtful = left
  }

  doubtful
}

fn is_cleared_by(ground: Ground, ahead: Outlook, index: Size) -> Bool {
  var extremes = ground.rested(index)
  for rise in [ahead.extremes.lowest, ahead.extremes.highest, zeros] {
    var celsius = zeros
    for lane in 0..lanes { celsius[lane] = ground.soil_c + rise[lane] }
    extremes.widen(celsius)
  }

  ground.tables.tiling.tiles[index].allows(
    extremes.lowest,
    extremes.highest,
    ground.clearance() + ahead.error,
  )
}

// Returns each month with loads, unless the next such month only moves heat in the same direction.
fn season_ends(history: [List<F64>]) -> List<Trial> {
  var ends = List<Trial>()
  for month, kwh in history {
    trial = Trial { month, kwh }
    if trial.is_rest() { continue }
    if ends.last() is some(last) and is_same_season(last.kwh, kwh) { ends.pop() }
    ends.push(trial)
  }

  ends
}

fn is_same_season(a: [F64], b: [F64]) -> Bool {
  [1.0, -1.0].any(sign => a.all(load => sign * load >= 0.0) and b.all(load => sign * load >= 0.0))
}
