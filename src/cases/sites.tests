// The sites of the owner's cases, which differ in no other settings.
import json
import ../input
import ../samples { bore, granite }
import ../site { Bore, Limits, Soil }

pub fn site_json(
  years: Int,
  rest_years: Int,
  length_m: F64 = 35.0,
  limits: Limits = Limits { min_c: 4.0, max_c: 80.0 },
  soil_c: F64 = 9.0,
) -> Text {
  settings = input.Settings {
    soil: Soil { ..granite, temperature_c: soil_c },
    bore: Bore { ..bore, length_m },
    limits,
    years,
    rest_years,
  }

  json.encode(settings)
}

pub fn deep_site_json(years: Int, rest_years: Int) -> Text {
  site_json(years, rest_years, 120.0, Limits { min_c: 6.0, max_c: 70.0 })
}
