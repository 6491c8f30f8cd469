// What plain summation says of a plan's loads, for the tests of the rules to judge them by.
import math
import ../packing { Constraint }
import ../plain
import ../site { Site }

// The most that plain summation has any temperature outside its limits. It's negative if none is.
pub fn worst_excess(site: Site, loads: [List<Int>]) -> F64 {
  var worst = -F64.infinity()
  for readings in plain.temperatures(site, loads) {
    for index, reading in readings {
      limits = site.holes[index].limits
      worst = max(worst, max(reading.wall_c, reading.fluid_c) - limits.max_c)
      worst = max(worst, limits.min_c - min(reading.wall_c, reading.fluid_c))
    }
  }

  worst
}

// What plain summation leaves each hole in each month to come, before this month's loads. It's less
// the margin that NOTES.md gives, and the tolerance. The margin narrows each month, so there's
// always a little room.
pub fn room_ahead(
  site: Site,
  rates: [List<List<F64>>],
  earlier: [List<Int>],
  is_storing: Bool,
) -> List<Constraint> {
  margin = 1e-5 + 1e-7 * F64(rates.size - earlier.size) + 1e-6
  var constraints = List<Constraint>()
  for month in earlier.size..rates.size {
    for index, hole in site.holes {
      var celsius: F64 = site.soil.temperature_c
      for then, loads in earlier {
        celsius += math.dot(rates[month - then][index], loads.map(load => F64(load)))
      }

      gap = if is_storing { hole.limits.max_c - celsius } else { celsius - hole.limits.min_c }
      constraints.push(Constraint {
        rates: rates[month - earlier.size][index],
        room: max(gap - margin, 1e-8),
      })
    }
  }

  constraints
}

// What the network asks of each group, from the holes' rates and temperatures by plain summation.
// It's less the margin and the tolerance.
pub fn plain_conditions(
  site: Site,
  rates: [List<List<F64>>],
  earlier: [List<Int>],
  network_c: F64,
  sign: F64,
) -> List<Constraint> {
  margin = 1e-5 + 1e-7 * F64(rates.size - earlier.size) + 1e-6
  site.groups.map(group => {
    var total_c = 0.0, own = List.filled(site.groups.size, 0.0)
    for hole in group.members {
      for source, edit rate in own { rate += rates[0][hole][source] / F64(group.members.size) }
      for then, loads in earlier {
        total_c += math.dot(rates[earlier.size - then][hole], loads.map(load => F64(load)))
      }
    }

    at_rest = site.soil.temperature_c + total_c / F64(group.members.size)
    Constraint { rates: own, room: sign * (network_c - at_rest) - margin }
  })
}
