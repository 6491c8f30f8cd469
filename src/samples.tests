// Sites that several modules' tests use.
import ./site { Bore, Hole, Limits, Site, Soil }

pub const granite = Soil { conductivity_w_mk: 2.5, heat_capacity_mj_m3k: 2.2, temperature_c: 10.0 }
pub const bore = Bore { length_m: 100.0, top_m: 2.0, radius_m: 0.06, resistance_mk_w: 0.1 }
pub const usual_limits = Limits { min_c: 0.0, max_c: 60.0 }

pub fn hole(name: Str, x_m: F64, y_m: F64, limits: Limits = usual_limits) -> Hole {
  Hole { name, x_m, y_m, limits }
}

// Rows of holes 4 m apart, which are dealt to the groups in turn.
pub fn grid(holes: Int, columns: Int, groups: Int, limits: Limits = usual_limits) -> Site {
  var site = Site(granite, bore)
  for index in 0..holes {
    (x, y) = (4.0 * F64(index % columns), 4.0 * F64(index / columns))
    site.add_hole(hole("h{index}", x, y, limits), "g{index % groups}")
  }

  site
}

pub const settings_json = `
  {
    "soil": { "conductivity_w_mk": 2.5, "heat_capacity_mj_m3k": 2.2, "temperature_c": 10 },
    "bore": { "length_m": 100, "top_m": 2, "radius_m": 0.06, "resistance_mk_w": 0.1 },
    "limits": { "min_c": 0, "max_c": 60 },
    "years": 2,
    "rest_years": 1
  }
  `

// A loads file that starts in May 2030.
pub fn loads_csv(requests: [Int]) -> Text {
  var text = "month,kwh\n"
  for index, kwh in requests {
    text.add("{2030 + (index + 4) / 12}-{((index + 4) % 12 + 1).zero_pad(2)},{kwh}\n")
  }

  text
}
