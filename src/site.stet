// What an engineer says about a site. Each range is far wider than any real site needs, and is
// there to keep the arithmetic finite.
import json { Json }

pub type Celsius = F64 where -273.15 <= it <= 1000.0, "must be from -273.15 to 1000"
pub type Position = F64 where -1e8 <= it <= 1e8, "must be from -100000000 to 100000000"
pub type SoilProperty = F64 where 0.01 <= it <= 100.0, "must be from 0.01 to 100"
pub type Length = F64 where 1.0 <= it <= 10_000.0, "must be from 1 to 10000"
pub type Depth = F64 where 0.0 <= it <= 10_000.0, "must be from 0 to 10000"
pub type Radius = F64 where 0.001 <= it <= 10.0, "must be from 0.001 to 10"
pub type Resistance = F64 where 0.0 <= it <= 100.0, "must be from 0 to 100"

pub data Soil is Json {
  conductivity_w_mk: SoilProperty,
  heat_capacity_mj_m3k: SoilProperty,
  temperature_c: Celsius,  // before any load
}

// How the holes are drilled. All of a site's holes are alike.
pub data Bore is Json {
  length_m: Length,  // of the part that exchanges heat
  top_m: Depth,      // where that part begins, below the surface
  radius_m: Radius,
  resistance_mk_w: Resistance,  // between the fluid and the wall
}

pub data Limits is Json { min_c: Celsius, max_c: Celsius }

pub data Hole { name: Text, x_m: Position, y_m: Position, limits: Limits }

// Holes that share their load equally. `members` are positions in the site's holes.
pub data Group { name: Text, members: List<Size> }

pub type Site {
  pub readonly soil: Soil,
  pub readonly bore: Bore,
  pub readonly holes: List<Hole> = [],
  pub readonly groups: List<Group> = [],  // in the order that they were first named
  hole_by_name: Map<Text, Size> = Map(),
  group_by_name: Map<Text, Size> = Map(),
  holes_by_cell: Map<(Int, Int), List<Size>> = Map(),
}
  // No hole is left out of the groups.
  claim every hole in 0..@holes.size {
    any group in 0..@groups.size { @groups[group].members.has(hole) }
  }

// A hole's limits are at least this many degrees below and above the soil's own temperature, so
// that untouched ground is clear of the margin that the longest study keeps.
pub const min_leeway = 0.005

pub type HoleProblem = repeated_name | overlaps(other: Text) | limits_exclude_soil

pub fn Site.new(soil: Soil, bore: Bore) -> Site { Site { soil, bore } }

pub fn Site.add_hole(edit self, take hole: Hole, group_name: Str) {
  claim identical(@holes, if succeeds { old @holes + [old hole] } else { old @holes })

  soil_c = @soil.temperature_c
  leeway = min(soil_c - hole.limits.min_c, hole.limits.max_c - soil_c)
  if is_short_of(min_leeway, leeway, soil_c.abs()) { fail HoleProblem.limits_exclude_soil }

  // The problem that's reported is the one with the earliest hole.
  namesake = @hole_by_name.get(hole.name) else @holes.size
  if @first_overlap(hole) is some(other) and other < namesake {
    fail HoleProblem.overlaps(@holes[other].name)
  }

  if namesake < @holes.size { fail HoleProblem.repeated_name }

  group = @group_by_name.get_or_insert(group_name, @groups.size)
  if group == @groups.size { @groups.push(Group { name: group_name, members: [] }) }
  @groups[group].members.push(@holes.size)
  @hole_by_name[hole.name] = @holes.size
  cell = (@cell_of(hole.x_m), @cell_of(hole.y_m))
  @holes_by_cell.get_or_insert(cell, []).push(@holes.size)
  @holes.push(hole)
}

// Whether the gap between two numbers of about this size is less than what's needed, and not just
// because their decimals were rounded as they were read.
fn is_short_of(needed: F64, gap: F64, size: F64) -> Bool {
  gap < needed - 4.0 * F64.epsilon() * (size + needed)
}

// Cells are squares that are many holes wide, so that most holes are clear of their cell's edges.
fn Site.cell_of(self, meters: F64) -> Int {
  (meters / (64.0 * @bore.radius_m)).floor().to_int() else panic("a position is bounded")
}

fn Site.first_overlap(self, hole: Hole) -> Size? {
  diameter = 2.0 * @bore.radius_m
  reach = 1.5 * diameter  // This leaves room for rounding.
  var first: Size? = none
  for column in @cell_of(hole.x_m - reach)..=@cell_of(hole.x_m + reach) {
    for row in @cell_of(hole.y_m - reach)..=@cell_of(hole.y_m + reach) {
      neighbors = @holes_by_cell.get((column, row)) else continue
      for index in neighbors {
        other = @holes[index]
        distance = ((other.x_m - hole.x_m).powi(2) + (other.y_m - hole.y_m).powi(2)).sqrt()
        if is_short_of(diameter, distance, hole.x_m.abs() + hole.y_m.abs()) {
          first = min(first else index, index)
        }
      }
    }
  }

  first
}
