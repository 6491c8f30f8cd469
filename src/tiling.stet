// Lays a site's holes out for the vector code, in tiles of 16 that lie close together. Heat only
// goes so far after a short delay, so most groups can then be left out of most tiles' tables.
import masks
import ./simd_math { Row, lanes, larger, zeros }
import ./site { Hole, Site }

// A lane for each hole. If there are too few, the last hole fills the spare lanes.
pub data Tile {
  holes: List<Size>,  // without those repeats
  x_m: Row,
  y_m: Row,
  min_c: Row,
  max_c: Row,
  numbers: Row,  // the holes' positions in the site
  groups: [Size; lanes],
  bounds: Bounds,
}

pub data Place { tile: Size, lane: Size }

// A group's holes as sources of heat.
pub data Sources { x_m: List<F64>, y_m: List<F64> }

// Each month's work is divided into this many parts, whatever the number of cores, so that sums are
// the same on every machine.
const max_parts = 16

pub type Tiling {
  pub readonly parts: List<Int>,  // the first tile of each part, and then the end
  pub readonly tiles: List<Tile>,
  pub readonly places: List<Place>,     // for each hole
  pub readonly sources: List<Sources>,  // for each group
  pub readonly span_m2: F64,            // No two holes' squared distance is more than this.
}
  // Every tile is in exactly one part.
  claim @parts.size >= 1 and @parts[0] == 0 and @parts[@parts.size - 1] == @tiles.size
  claim every part in 1..@parts.size { 0 <= @parts[part - 1] <= @parts[part] <= @tiles.size }

// Whether a lane has the position and the limits that the site gives a hole.
pub spec fn Tile.stands_for(self, lane: Int, hole: Hole) -> Bool {
  0 <= lane < lanes
    and identical(@x_m[lane], hole.x_m)
    and identical(@y_m[lane], hole.y_m)
    and identical(@min_c[lane], hole.limits.min_c)
    and identical(@max_c[lane], hole.limits.max_c)
}

// Whether each of the site's holes has a lane of its own.
pub spec fn Tiling.lays_out(self, site: Site) -> Bool {
  @places.size == site.holes.size and every index, place in @places {
    place.tile < @tiles.size
      and place.lane < @tiles[place.tile].holes.size
      and @tiles[place.tile].holes[place.lane] == index
      and @tiles[place.tile].stands_for(place.lane, site.holes[index])
      and is_member(site, @tiles[place.tile].groups[place.lane], index)
  }
}

spec fn is_member(site: Site, group: Int, hole: Int) -> Bool {
  0 <= group < site.groups.size and site.groups[group].members.has(hole)
}

pub fn Tiling.new(site: Site) -> Tiling {
  claim result.lays_out(site)
  claim result.sources.size == site.groups.size

  group_of = groups_by_hole(site)
  var spots = List.filled_by(site.holes.size, hole => {
    Spot { hole, x_m: site.holes[hole].x_m, y_m: site.holes[hole].y_m }
  })

  gather_neighbors(edit spots)
  tiles = List.filled_by(spots.size.ceil_div(lanes), tile => {
    make_tile(site.holes, group_of, spots.chunk_up_to(tile, lanes))
  })

  places = places_of(spots)

  sources = site.groups.map(group => Sources {
    x_m: group.members.map(member => site.holes[member].x_m),
    y_m: group.members.map(member => site.holes[member].y_m),
  })

  Tiling { parts: part_bounds(tiles.size), tiles, places, sources, span_m2: squared_span(spots) }
}

fn groups_by_hole(site: Site) -> List<Size> {
  claim result.size == site.holes.size
  claim every hole, group in result { is_member(site, group, hole) }

  var group_of = List.filled(site.holes.size, Size(0))
  for index, group in site.groups {
    invariant every earlier in 0..index {
      every hole in site.groups[earlier].members {
        hole < group_of.size and is_member(site, group_of[hole], hole)
      }
    }

    for member in group.members { group_of[member] = index }
  }

  group_of
}

fn part_bounds(tiles: Size) -> List<Int> {
  claim result.size >= 1 and result[0] == 0 and result[result.size - 1] == tiles
  claim every part in 1..result.size { 0 <= result[part - 1] <= result[part] <= tiles }

  count = min(tiles, max_parts)
  List.filled_by(count + 1, part => part * tiles / max(count, 1))
}

spec fn is_place_of(spots: [Spot], hole: Int, place: Place) -> Bool {
  position = place.tile * lanes + place.lane
  place.lane < lanes and position < spots.size and spots[position].hole == hole
}

// The spots fill the tiles in turn.
fn places_of(spots: [Spot]) -> List<Place> {
  claim result.size == spots.size
  claim every spot in spots {
    spot.hole < result.size and is_place_of(spots, spot.hole, result[spot.hole])
  }

  var places = List.filled(spots.size, Place { tile: 0, lane: 0 })
  for index, spot in spots {
    places[spot.hole] = Place { tile: index / lanes, lane: index % lanes }
  }

  places
}

data Spot { hole: Size, x_m: F64, y_m: F64 }

pub data Bounds { west: F64, east: F64, south: F64, north: F64 }

fn bounds_of(spots: [Spot]) -> Bounds {
  far = F64.infinity()
  var bounds = Bounds { west: far, east: -far, south: far, north: -far }
  for spot in spots {
    (bounds.west, bounds.east) = (min(bounds.west, spot.x_m), max(bounds.east, spot.x_m))
    (bounds.south, bounds.north) = (min(bounds.south, spot.y_m), max(bounds.north, spot.y_m))
  }

  bounds
}

// The squared diameter of a circle that holds every spot.
fn squared_span(spots: [Spot]) -> F64 {
  bounds = bounds_of(spots)
  (x, y) = ((bounds.west + bounds.east) / 2.0, (bounds.south + bounds.north) / 2.0)
  var farthest = 0.0
  for spot in spots {
    farthest = max(farthest, (spot.x_m - x).powi(2) + (spot.y_m - y).powi(2))
  }

  4.0 * farthest
}

// Cuts the spots in two across their longer side, at a whole number of tiles, and so on.
fn gather_neighbors(edit spots: [Spot]) {
  claim is_permutation(spots, old spots)

  if spots.size <= lanes { return }

  bounds = bounds_of(spots)
  is_wide = bounds.east - bounds.west >= bounds.north - bounds.south
  spots.sort_by(spot => if is_wide { spot.x_m } else { spot.y_m })
  middle = spots.size.ceil_div(lanes) / 2 * lanes
  gather_neighbors(edit spots[..middle])
  gather_neighbors(edit spots[middle..])
}

fn make_tile(holes: [Hole], group_of: [Size], spots: [Spot]) -> Tile {
  claim result.holes == spots.map(spot => spot.hole)
  claim every lane in 0..min(spots.size, lanes) {
    hole = spots[lane].hole
    hole < min(holes.size, group_of.size)
      and result.stands_for(lane, holes[hole])
      and result.groups[lane] == group_of[hole]
  }

  var tile = Tile {
    holes: spots.map(spot => spot.hole),
    x_m: zeros,
    y_m: zeros,
    min_c: zeros,
    max_c: zeros,
    numbers: zeros,
    groups: [0; lanes],
    bounds: bounds_of(spots),
  }

  for lane in 0..lanes {
    index = tile.holes[min(lane, tile.holes.size - 1)]
    hole = holes[index]
    (tile.x_m[lane], tile.y_m[lane]) = (hole.x_m, hole.y_m)
    (tile.min_c[lane], tile.max_c[lane]) = (hole.limits.min_c, hole.limits.max_c)
    (tile.numbers[lane], tile.groups[lane]) = (F64(index), group_of[index])
  }

  tile
}

// Whether every hole's range of temperatures is at least `margin` inside its limits.
pub inline fn Tile.allows(self, lowest: Row, highest: Row, margin: F64) -> Bool {
  claim result == every lane in 0..lanes {
    @min_c[lane] + margin <= lowest[lane] and highest[lane] <= @max_c[lane] - margin
  }

  inside = masks.bitmask_x16(lane => {
    (@min_c[lane] + margin <= lowest[lane]) & (highest[lane] <= @max_c[lane] - margin)
  })

  inside == 0xffff
}

// The same for one hole and one temperature.
pub fn Tile.allows_lane(self, lane: Size, celsius: F64, margin: F64) -> Bool {
  @min_c[lane] + margin <= celsius <= @max_c[lane] - margin
}

// Returns each source's squared distance from the rectangle around the tile.
pub simd fn Tile.squared_gaps(self, sources: Sources) -> List<F64> {
  require sources.x_m.size == sources.y_m.size

  Bounds { west, east, south, north } = @bounds
  var gaps = List.filled(sources.x_m.size, 0.0)
  for index, edit gap in gaps {
    (x, y) = (sources.x_m[index], sources.y_m[index])
    dx = larger(larger(west - x, x - east), 0.0)
    dy = larger(larger(south - y, y - north), 0.0)
    gap = dx * dx + dy * dy
  }

  gaps
}

pub inline fn Tile.squared_distances(self, x_m: F64, y_m: F64) -> Row {
  var out = zeros
  for lane in 0..lanes {
    (dx, dy) = (@x_m[lane] - x_m, @y_m[lane] - y_m)
    out[lane] = dx.mul_add(dx, dy * dy)
  }

  out
}
