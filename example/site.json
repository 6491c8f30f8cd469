{
  "soil": { "conductivity_w_mk": 2.5, "heat_capacity_mj_m3k": 2.2, "temperature_c": 9 },
  "bore": { "length_m": 120, "top_m": 2, "radius_m": 0.06, "resistance_mk_w": 0.1 },
  "limits": { "min_c": 6, "max_c": 70 },
  "years": 30
}
