// Sites, files and constraints that several modules' tests use.
import random
import ./ground { Ground }
import ./packing { Constraint }
import ./plain { Reading }
import ./sharing { Request }
import ./site { Bore, Celsius, Hole, Limits, Site, Soil }

pub const granite = Soil { conductivity_w_mk: 2.5, heat_capacity_mj_m3k: 2.2, temperature_c: 10.0 }
pub const bore = Bore { length_m: 100.0, top_m: 2.0, radius_m: 0.06, resistance_mk_w: 0.1 }
pub const usual_limits = Limits { min_c: 0.0, max_c: 60.0 }

// In this soil, heat takes many years to get from the middle of such a hole to its wall. A site's
// file can't ask for one, but it's the only known way to make rounding defeat the planner's margin.
pub const insulator = Soil { ..granite, conductivity_w_mk: 0.01 }
pub const wide_bore = Bore { ..bore, radius_m: 5.0, resistance_mk_w: 0.0 }

pub fn hole(name: Str, x_m: F64, y_m: F64, limits: Limits = usual_limits) -> Hole {
  Hole { name, x_m, y_m, limits }
}

// Holes in rows. Each group is a band of them, or else they're dealt to the groups in turn.
pub data Rows {
  holes: Int,
  columns: Int,
  groups: Int,
  spacing: F64 = 4.0,
  is_banded: Bool = false,
  soil: Soil = granite,
  drilled: Bore = bore,
}

// What sets one hole apart. Its shifts from its place in the rows are parts of the spacing.
pub data Quirks { limits: Limits = usual_limits, shift_x: F64 = 0.0, shift_y: F64 = 0.0 }

pub fn Rows.site(self, next_quirks: fn() -> Quirks) -> Site {
  var site = Site(@soil, @drilled)
  for index in 0..@holes {
    Quirks { limits, shift_x, shift_y } = next_quirks()
    (column, row) = (F64(index % @columns) + shift_x, F64(index / @columns) + shift_y)
    group = if @is_banded { index * @groups / @holes } else { index % @groups }
    site.add_hole(hole("h{index}", @spacing * column, @spacing * row, limits), "g{group}")
  }

  site
}

pub fn grid(holes: Int, columns: Int, groups: Int, limits: Limits = usual_limits) -> Site {
  Rows { holes, columns, groups }.site(() => Quirks { limits })
}

// Some tests keep a seed that once found a bug, so don't reorder the draws in the next two.

// Holes about `spacing` apart, of which a few can't stand much heat.
pub fn random_field(edit rng: random.Rng, holes: Int, spacing: F64) -> Site {
  (columns, groups, is_banded) = (1 + rng.below(8), 1 + rng.below(7), rng.below(2) == 0)
  Rows { holes, columns, groups, spacing, is_banded }.site(() => {
    (shift_x, shift_y) = (rng.float() / 2.0, rng.float() / 2.0)
    max_c = if rng.below(20) == 0 { 15.0 } else { 60.0 }
    Quirks { limits: Limits { min_c: 0.0, max_c }, shift_x, shift_y }
  })
}

// Holes in exact rows, of which about one in `rarity` is a well with tight limits.
pub fn field_with_wells(edit rng: random.Rng, holes: Int, groups: Int, rarity: Int) -> Site {
  (columns, spacing, is_banded) =
    (1 + rng.below(8), [2.0, 4.0, 7.0][rng.below(3)], rng.below(2) == 0)
  Rows { holes, columns, groups, spacing, is_banded }.site(() => {
    well = Limits { min_c: 9.9 - 3.0 * rng.float(), max_c: 10.1 + 6.0 * rng.float() }
    Quirks { limits: if rng.below(rarity) == 0 { well } else { usual_limits } }
  })
}

pub fn no_networks(requests: [Request]) -> List<Celsius?> { List.filled(requests.size, none) }

// Each hole's temperatures in the last month that was taken, in the site's order.
pub fn readings_by_hole(ground: Ground) -> List<Reading> {
  ground.tables.tiling.places.map(place => {
    readings = ground.readings(place.tile)
    Reading { wall_c: readings.wall_c[place.lane], fluid_c: readings.fluid_c[place.lane] }
  })
}

pub const settings_json = `
  {
    "soil": { "conductivity_w_mk": 2.5, "heat_capacity_mj_m3k": 2.2, "temperature_c": 10 },
    "bore": { "length_m": 100, "top_m": 2, "radius_m": 0.06, "resistance_mk_w": 0.1 },
    "limits": { "min_c": 0, "max_c": 60 },
    "years": 2,
    "rest_years": 1
  }
  `

// A loads file that starts in May 2030. Any cells for the network repeat down their column.
pub fn loads_csv(requests: [Int], network_cells: [Str] = []) -> Text {
  var text = if network_cells.is_empty() { "month,kwh\n" } else { "month,kwh,network_c\n" }
  for index, kwh in requests {
    text.add("{2030 + (index + 4) / 12}-{((index + 4) % 12 + 1).zero_pad(2)},{kwh}")
    if not network_cells.is_empty() { text.add(",{network_cells[index % network_cells.size]}") }
    text.add("\n")
  }

  text
}

pub fn at_most(room: F64, take rates: List<F64>) -> Constraint { Constraint { rates, room } }
