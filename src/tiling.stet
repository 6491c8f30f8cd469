// Lays a site's holes out for the vector code, in tiles of 16 that lie close together. Heat only
// goes so far after a short delay, so most groups can then be left out of most tiles' tables.
import masks
import ./simd_math { Row, lanes, larger, zeros }
import ./site { Hole, Site }

// A lane for each hole. If there are too few, the last hole fills the spare lanes.
pub data Tile {
  holes: List<Size>,  // without those repeats
  x_m: Row,
  y_m: Row,
  min_c: Row,
  max_c: Row,
  numbers: Row,  // the holes' positions in the site
  groups: [Size; lanes],
  bounds: Bounds,
}

pub data Place { tile: Size, lane: Size }

// A group's holes as sources of heat.
pub data Sources { x_m: List<F64>, y_m: List<F64> }

// Each month's work is divided into this many parts, whatever the number of cores, so that sums are
// the same on every machine.
const max_parts = 16

pub type Tiling {
  pub readonly parts: List<Int>,  // the first tile of each part, and then the end
  pub readonly tiles: List<Tile>,
  pub readonly places: List<Place>,     // for each hole
  pub readonly sources: List<Sources>,  // for each group
  pub readonly span_m2: F64,            // No two holes' squared distance is more than this.
}

pub fn Tiling.new(site: Site) -> Tiling {
  var group_of = List.filled(site.holes.size, Size(0))
  for index, group in site.groups {
    for member in group.members { group_of[member] = index }
  }

  var spots = List.filled_by(site.holes.size, hole => {
    Spot { hole, x_m: site.holes[hole].x_m, y_m: site.holes[hole].y_m }
  })

  gather_neighbors(edit spots)
  tiles = spots.chunks(lanes).map(run => make_tile(site.holes, group_of, run))

  var places = List.filled(site.holes.size, Place { tile: 0, lane: 0 })
  for index, spot in spots {
    places[spot.hole] = Place { tile: index / lanes, lane: index % lanes }
  }

  sources = site.groups.map(group => Sources {
    x_m: group.members.map(member => site.holes[member].x_m),
    y_m: group.members.map(member => site.holes[member].y_m),
  })

  part_count = min(tiles.size, max_parts)
  parts = List.filled_by(part_count + 1, part => part * tiles.size / max(part_count, 1))
  Tiling { parts, tiles, places, sources, span_m2: squared_span(spots) }
}

data Spot { hole: Size, x_m: F64, y_m: F64 }

pub data Bounds { west: F64, east: F64, south: F64, north: F64 }

fn bounds_of(spots: [Spot]) -> Bounds {
  far = F64.infinity()
  var bounds = Bounds { west: far, east: -far, south: far, north: -far }
  for spot in spots {
    (bounds.west, bounds.east) = (min(bounds.west, spot.x_m), max(bounds.east, spot.x_m))
    (bounds.south, bounds.north) = (min(bounds.south, spot.y_m), max(bounds.north, spot.y_m))
  }

  bounds
}

// The squared diameter of a circle that holds every spot.
fn squared_span(spots: [Spot]) -> F64 {
  bounds = bounds_of(spots)
  (x, y) = ((bounds.west + bounds.east) / 2.0, (bounds.south + bounds.north) / 2.0)
  var farthest = 0.0
  for spot in spots {
    farthest = max(farthest, (spot.x_m - x).powi(2) + (spot.y_m - y).powi(2))
  }

  4.0 * farthest
}

// Cuts the spots in two across their longer side, at a whole number of tiles, and so on.
fn gather_neighbors(edit spots: [Spot]) {
  if spots.size <= lanes { return }

  bounds = bounds_of(spots)
  is_wide = bounds.east - bounds.west >= bounds.north - bounds.south
  spots.sort_by(spot => if is_wide { spot.x_m } else { spot.y_m })
  middle = spots.size.ceil_div(lanes) / 2 * lanes
  gather_neighbors(edit spots[..middle])
  gather_neighbors(edit spots[middle..])
}

fn make_tile(holes: [Hole], group_of: [Size], spots: [Spot]) -> Tile {
  var tile = Tile {
    holes: spots.map(spot => spot.hole),
    x_m: zeros,
    y_m: zeros,
    min_c: zeros,
    max_c: zeros,
    numbers: zeros,
    groups: [0; lanes],
    bounds: bounds_of(spots),
  }

  for lane in 0..lanes {
    index = tile.holes[min(lane, tile.holes.size - 1)]
    hole = holes[index]
    (tile.x_m[lane], tile.y_m[lane]) = (hole.x_m, hole.y_m)
    (tile.min_c[lane], tile.max_c[lane]) = (hole.limits.min_c, hole.limits.max_c)
    (tile.numbers[lane], tile.groups[lane]) = (F64(index), group_of[index])
  }

  tile
}

// Whether every hole's range of temperatures is at least `margin` inside its limits.
pub inline fn Tile.allows(self, lowest: Row, highest: Row, margin: F64) -> Bool {
  inside = masks.bitmask_x16(lane => {
    (@min_c[lane] + margin <= lowest[lane]) & (highest[lane] <= @max_c[lane] - margin)
  })

  inside == 0xffff
}

// Returns each source's squared distance from the rectangle around the tile.
pub simd fn Tile.squared_gaps(self, sources: Sources) -> List<F64> {
  require sources.x_m.size == sources.y_m.size

  Bounds { west, east, south, north } = @bounds
  var gaps = List.filled(sources.x_m.size, 0.0)
  for index, edit gap in gaps {
    (x, y) = (sources.x_m[index], sources.y_m[index])
    dx = larger(larger(west - x, x - east), 0.0)
    dy = larger(larger(south - y, y - north), 0.0)
    gap = dx * dx + dy * dy
  }

  gaps
}

pub inline fn Tile.squared_distances(self, x_m: F64, y_m: F64) -> Row {
  var out = zeros
  for lane in 0..lanes {
    (dx, dy) = (@x_m[lane] - x_m, @y_m[lane] - y_m)
    out[lane] = dx.mul_add(dx, dy * dy)
  }

  out
}
