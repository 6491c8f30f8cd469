// One tile's fluid temperatures in every month to come, supposing that the field rests from now on.
import ./outlook { Trial }
import ./simd_math { Extremes, Row, columns, lanes, zeros }
import ./tables { Tables }

pub type Forecast {
  pub readonly at_rest: List<Row>,  // by month of the study
  // The same with a trial's loads added, from its month on. Every trial reuses this list, since a
  // new one for each would fall out of the cache in a long study.
  draft: List<Row>,
  drafted: Trial? = none,
  extremes: Extremes = Extremes {},  // of the draft
}

pub fn Forecast.new(soil_c: F64, months: Size) -> Forecast {
  untouched = List.filled(months, [soil_c; lanes])
  Forecast { at_rest: untouched, draft: untouched }
}

// For each hole that a trial would take into the margin or past it, returns its worst month's
// delay.
pub fn Forecast.breaches(
  edit self,
  tables: Tables,
  tile: Size,
  trial: Trial,
  margin: F64,
) -> [Size?; lanes] {
  @write_draft(tables, tile, trial)
  (limits, is_storing) = (tables.tiling.tiles[tile], trial.kwh.any(load => load > 0.0))
  var delays: [Size?; lanes] = [none; lanes]
  for lane in 0..limits.holes.size {
    // The limit that the loads push toward comes first. Only rounding can break the other one, and
    // the solver would learn nothing from that month.
    (coldest, hottest) = (@extremes.lowest[lane], @extremes.highest[lane])
    for extreme in if is_storing { [hottest, coldest] } else { [coldest, hottest] } {
      if limits.allows_lane(lane, extreme, margin) { continue }
      delays[lane] = @draft[trial.month..].find_where(row => row[lane] == extreme)
        else panic("an extreme is one of the draft's temperatures")
      break
    }
  }

  delays
}

// Makes a trial's loads part of the forecast for good.
pub fn Forecast.add(edit self, tables: Tables, tile: Size, trial: Trial) {
  if trial.is_rest() { return }
  if @drafted != trial { @write_draft(tables, tile, trial) }
  swap(edit @at_rest, edit @draft)
  @drafted = none
}

// It first adds up the groups for each term, so the large product that spreads the loads over the
// months to come costs the same for any number of groups.
simd fn Forecast.write_draft(edit self, tables: Tables, tile: Size, trial: Trial) {
  @drafted = trial
  (kwh, at_rest) = (trial.kwh, @at_rest[trial.month..])
  edit draft = @draft[trial.month..]
  draft[0] = tables.tiles[tile].same_month.weigh(kwh, at_rest[0])

  var sums = List<Row>(), extremes = Extremes {}
  extremes.widen(draft[0])
  for index, band in tables.bands {
    own = tables.tiles[tile].by_band[index]
    sums.clear()
    sums.grow_to(band.terms.size, zeros)
    own.each_row((group, term, row) => {
      for lane in 0..lanes {
        sums[term][lane] = kwh[group].mul_add(row[lane], sums[term][lane])
      }
    })

    end = min(band.end, draft.size)
    for first in band.start..end by columns {
      var rises = [zeros; columns]
      position = band.position(first)
      for number, term in band.terms {
        weights = term.weights[position..position + columns]
        simd_math.add_outer(edit rises, sums[number], column => weights[column])
      }

      for column in 0..columns {
        if first + column < end {
          var row = zeros
          before = at_rest[first + column]
          for lane in 0..lanes { row[lane] = before[lane] + rises[column][lane] }
          extremes.widen(row)
          edit after = draft[first + column]
          for lane in 0..lanes { after[lane] = row[lane] }
        }
      }
    }
  }

  for lane in 0..lanes {
    (@extremes.lowest[lane], @extremes.highest[lane]) =
      (extremes.lowest[lane], extremes.highest[lane])
  }
}
