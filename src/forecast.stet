// One tile's fluid temperatures in every month to come, supposing that the field rests from now on.
import ./simd_math { Extremes, Row, columns, lanes, zeros }
import ./tables { Tables }

pub type Forecast {
  first_month: Size,
  by_month: List<Row>,  // from that month to the end of the study
}

pub fn Forecast.new(soil_c: F64, months: Size) -> Forecast {
  Forecast { first_month: 0, by_month: List.filled(months, [soil_c; lanes]) }
}

pub fn Forecast.fluid_c(self, month: Size, lane: Size) -> F64 {
  @by_month[month - @first_month][lane]
}

// Returns the forecast from `month` on if that month has these loads, and its extremes. It first
// adds up the groups for each term, so the large product that spreads the loads over the months to
// come costs the same for any number of groups.
pub simd fn Forecast.with_loads(
  self,
  tables: Tables,
  tile: Size,
  kwh: [F64],
  month: Size,
) -> (Forecast, Extremes) {
  at_rest = @by_month[month - @first_month..]
  var by_month = List<Row>(), sums = List<Row>(), extremes = Extremes {}
  by_month.reserve(at_rest.size)
  by_month.push(tables.tiles[tile].same_month.weigh(kwh, at_rest[0]))
  extremes.widen(by_month[0])
  for index, band in tables.bands {
    own = tables.tiles[tile].by_band[index]
    sums.clear()
    sums.grow_to(band.terms.size, zeros)
    own.each_row((group, term, row) => {
      for lane in 0..lanes {
        sums[term][lane] = kwh[group].mul_add(row[lane], sums[term][lane])
      }
    })

    end = min(band.end, at_rest.size)
    for first in band.start..end by columns {
      var rises = [zeros; columns]
      position = band.position(first)
      for number, term in band.terms {
        weights = term.weights[position..position + columns]
        simd_math.add_outer(edit rises, sums[number], column => weights[column])
      }

      for column in 0..columns {
        if first + column < end {
          // Copying a row and then changing it keeps the sums off the stack.
          by_month.push(at_rest[first + column])
          edit row = by_month[first + column]
          for lane in 0..lanes { row[lane] += rises[column][lane] }
          extremes.widen(row)
        }
      }
    }
  }

  // This goes a lane at a time, since returning `extremes` itself would keep it out of registers.
  var found = Extremes {}
  for lane in 0..lanes {
    (found.lowest[lane], found.highest[lane]) = (extremes.lowest[lane], extremes.highest[lane])
  }

  (Forecast { first_month: month, by_month }, found)
}

// Returns how long after its first month the forecast has one of its extremes.
pub fn Forecast.delay_of(self, extreme: F64, lane: Size) -> Size {
  @by_month.find_where(row => row[lane] == extreme)
    else panic("an extreme is one of the forecast's temperatures")
}
