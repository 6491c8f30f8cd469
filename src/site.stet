// What an engineer says about a site. Each range is far wider than any real site needs, and is
// there to keep the arithmetic finite.
import json { Json }

pub type Celsius = F64 where -273.15 <= it <= 1000.0, "must be from -273.15 to 1000"
pub type Position = F64 where -1e8 <= it <= 1e8, "must be from -100000000 to 100000000"
pub type SoilProperty = F64 where 0.01 <= it <= 100.0, "must be from 0.01 to 100"
pub type Length = F64 where 1.0 <= it <= 10_000.0, "must be from 1 to 10000"
pub type Depth = F64 where 0.0 <= it <= 10_000.0, "must be from 0 to 10000"
pub type Radius = F64 where 0.001 <= it <= 10.0, "must be from 0.001 to 10"
pub type Resistance = F64 where 0.0 <= it <= 100.0, "must be from 0 to 100"

pub data Soil is Json {
  conductivity_w_mk: SoilProperty,
  heat_capacity_mj_m3k: SoilProperty,
  temperature_c: Celsius,  // before any load
}

// How the holes are drilled. All of a site's holes are alike.
pub data Bore is Json {
  length_m: Length,  // of the part that exchanges heat
  top_m: Depth,      // where that part begins, below the surface
  radius_m: Radius,
  resistance_mk_w: Resistance,  // between the fluid and the wall
}

pub data Limits is Json { min_c: Celsius, max_c: Celsius }

pub fn Limits.allow(self, celsius: F64) -> Bool { @min_c <= celsius <= @max_c }

pub data Hole { name: Text, x_m: Position, y_m: Position, limits: Limits }

// Holes that share their load equally. `members` are positions in the site's holes.
pub data Group { name: Text, members: List<Size> }

pub type Site {
  pub readonly soil: Soil,
  pub readonly bore: Bore,
  pub readonly holes: List<Hole> = [],
  pub readonly groups: List<Group> = [],  // in the order that they were first named
}

// A hole's limits are at least this many degrees below and above the soil's own temperature, so
// that untouched ground is clear of the margin that the longest study keeps.
pub const min_leeway = 0.005

pub type HoleProblem = repeated_name | overlaps(other: Text) | limits_exclude_soil

pub fn Site.new(soil: Soil, bore: Bore) -> Site { Site { soil, bore } }

pub fn Site.add_hole(edit self, take hole: Hole, group_name: Str) {
  soil_c = @soil.temperature_c
  if hole.limits.min_c > soil_c - min_leeway or hole.limits.max_c < soil_c + min_leeway {
    fail HoleProblem.limits_exclude_soil
  }

  diameter = 2.0 * @bore.radius_m
  for other in @holes {
    if other.name == hole.name { fail HoleProblem.repeated_name }
    if (other.x_m - hole.x_m).powi(2) + (other.y_m - hole.y_m).powi(2) < diameter * diameter {
      fail HoleProblem.overlaps(other.name)
    }
  }

  if edit @groups.first_where(group => group.name == group_name) is some(group) {
    group.members.push(@holes.size)
  } else {
    @groups.push(Group { name: group_name, members: [@holes.size] })
  }

  @holes.push(hole)
}
