// One tile's fluid temperatures in every month to come, supposing that the field rests from now on.
import ./simd_math { Extremes, Row, columns, lanes, zeros }
import ./tables { Tables }

pub type Forecast {
  pub readonly at_rest: List<Row>,  // by month of the study
  trial: List<Row>,  // with the loads that are being tried, from the present month on
  pub readonly extremes: Extremes = Extremes {},  // of the trial
}

pub fn Forecast.new(soil_c: F64, months: Size) -> Forecast {
  untouched = List.filled(months, [soil_c; lanes])
  Forecast { at_rest: untouched, trial: untouched }
}

// Fills the trial from `month` on. It first adds up the groups for each term, so the large product
// that spreads the loads over the months to come costs the same for any number of groups.
pub simd fn Forecast.try_loads(edit self, tables: Tables, tile: Size, kwh: [F64], month: Size) {
  at_rest = @at_rest[month..]
  edit trial = @trial[month..]
  trial[0] = tables.tiles[tile].same_month.weigh(kwh, at_rest[0])

  var sums = List<Row>(), extremes = Extremes {}
  extremes.widen(trial[0])
  for index, band in tables.bands {
    own = tables.tiles[tile].by_band[index]
    sums.clear()
    sums.grow_to(band.terms.size, zeros)
    own.each_row((group, term, row) => {
      for lane in 0..lanes {
        sums[term][lane] = kwh[group].mul_add(row[lane], sums[term][lane])
      }
    })

    end = min(band.end, trial.size)
    for first in band.start..end by columns {
      var rises = [zeros; columns]
      position = band.position(first)
      for number, term in band.terms {
        weights = term.weights[position..position + columns]
        simd_math.add_outer(edit rises, sums[number], column => weights[column])
      }

      for column in 0..columns {
        if first + column < end {
          var row = zeros
          before = at_rest[first + column]
          for lane in 0..lanes { row[lane] = before[lane] + rises[column][lane] }
          extremes.widen(row)
          edit after = trial[first + column]
          for lane in 0..lanes { after[lane] = row[lane] }
        }
      }
    }
  }

  for lane in 0..lanes {
    (@extremes.lowest[lane], @extremes.highest[lane]) =
      (extremes.lowest[lane], extremes.highest[lane])
  }
}

pub fn Forecast.accept(edit self) { swap(edit @at_rest, edit @trial) }

// Returns the delay at which the trial has one of its extremes.
pub fn Forecast.delay_of(self, extreme: F64, lane: Size, month: Size) -> Size {
  @trial[month..].find_where(row => row[lane] == extreme)
    else panic("an extreme is one of the trial's temperatures")
}
