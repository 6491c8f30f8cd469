import random
import ./plain_planner
import ./samples { grid, random_field }

// How far a hole is warmed in each month after a trial.
fn later_rises(
  rates: [List<List<F64>>],
  history: [List<F64>],
  trial: Trial,
  hole: Size,
) -> List<F64> {
  List.filled_by(rates.size - trial.month - 1, index => {
    now = trial.month + 1 + index
    var rise = math.dot(rates[now - trial.month][hole], trial.kwh)
    for then, kwh in history[..trial.month] { rise += math.dot(rates[now - then][hole], kwh) }
    rise
  })
}

test "every hole stays within its tile's outlook, in every month after every trial" (seed: u64) {
  var rng = random.new(seed)
  site = random_field(edit rng, 1 + rng.below(24), [0.3, 4.0, 12.0, 100.0][rng.below(4)])
  months = 1 + rng.below(70)
  history = List.filled_by(months, _ => {
    size = [0.0, 1.0, 5000.0][rng.below(3)]
    site.groups.map(_ => size * (rng.float() - 0.4))
  })

  trials = List
    .filled_by(rng.below(11), _ => Trial {
      month: Size(rng.below(months)),
      kwh: site.groups.map(_ => 8000.0 * (rng.float() - 0.5)),
    })
    .sorted_by(trial => trial.month)

  tables = Tables(site, months)
  tiles = List.filled_by(tables.tiles.size, tile => Size(tile))
  outlooks = by_tile(tables, history, trials, tiles, each(Detail.all))
  rates = plain_planner.warming(site, months)
  for hole, place in tables.tiling.places {
    Outlook { extremes, error } = outlooks[place.tile]
    for trial in trials {
      for rise in later_rises(rates, history, trial, hole) {
        expect extremes.lowest[place.lane] - error <= rise <= extremes.highest[place.lane] + error
      }
    }
  }
}

// A looser outlook would still give the right plan, but slowly.
test "the outlook for a store is good to a few percent" {
  site = grid(16, 4, 2)
  history =
    List.filled_by(120, month => List.filled(2, if month % 12 < 5 { 24_000.0 } else { -12_000.0 }))
  trial = Trial { month: 100, kwh: history[100] }
  outlook = by_tile(Tables(site, 120), history, [trial], [0], each(Detail.all))[0]
  highest = later_rises(plain_planner.warming(site, 120), history, trial, 0).max() else 0.0
  expect highest > 5.0 and outlook.extremes.highest[0] + outlook.error < 1.1 * highest
}
