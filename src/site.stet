// What an engineer says about a site. Each range is far wider than any real site needs, and is
// there to keep the arithmetic finite.

pub type Celsius = F64 where -273.15 <= it <= 1000.0, "must be from -273.15 to 1000"
pub type SoilProperty = F64 where 0.01 <= it <= 100.0, "must be from 0.01 to 100"
pub type Length = F64 where 1.0 <= it <= 10_000.0, "must be from 1 to 10000"
pub type Depth = F64 where 0.0 <= it <= 10_000.0, "must be from 0 to 10000"
pub type Radius = F64 where 0.001 <= it <= 10.0, "must be from 0.001 to 10"
pub type Resistance = F64 where 0.0 <= it <= 100.0, "must be from 0 to 100"

pub data Soil {
  conductivity_w_mk: SoilProperty,
  heat_capacity_mj_m3k: SoilProperty,
  temperature_c: Celsius,  // before any load
}

// How the holes are drilled. All of a site's holes are alike.
pub data Bore {
  length_m: Length,  // of the part that exchanges heat
  top_m: Depth,      // where that part begins, below the surface
  radius_m: Radius,
  resistance_mk_w: Resistance,  // between the fluid and the wall
}
