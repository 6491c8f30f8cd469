// Finds the most that the groups could take together in the present month.
import parallel
import ./corner { Constraints, Corner }
import ./ground { Checkpoint, Ground }
import ./packing { Constraint }
import ./sharing { Capacity, Request, max_kwh }
import ./simd_math { Row, lanes, zeros }
import ./site { Site }

// A constraint for each hole in the present month, and then some for later months.
type Problem {
  ground: read Ground,
  site: read Site,
  later: [Checkpoint],
  later_rates: [List<Row>],
  is_storing: Bool,
}

fn Problem.size(self) -> Size { @site.holes.size + @later.size }

fn Problem.checkpoint(self, number: Size) -> Checkpoint {
  holes = @site.holes.size
  if number < holes { Checkpoint { hole: number, delay: 0 } } else { @later[number - holes] }
}

fn Problem.constraint(self, number: Size) -> Constraint {
  var rows = List.filled(@site.groups.size.ceil_div(lanes), zeros)
  @write_rates(number, edit rows)
  rates = List.filled_by(@site.groups.size, group => rows[group / lanes][group % lanes])
  Constraint { rates, room: @ground.room(@checkpoint(number), @is_storing) }
}

fn add_rates(ground: Ground, point: Checkpoint, edit out: [Row]) {
  ground.tables.add_warming(point.hole, point.delay, edit out)

  // Interpolation can leave a distant group's tiny effect just below 0.
  for edit row in out {
    for edit rate in row { rate = simd_math.larger(rate, 0.0) }
  }
}

// Returns the worst of the holes that the loads overfill now, in each of a run of tiles.
simd fn Problem.most_overfilled(self, first: Size, end: Size, loads: [F64]) -> List<Size> {
  var found = List<Size>()
  for index in first..end {
    (tile, rooms) = (@ground.tables.tiling.tiles[index], @ground.rooms(index, @is_storing))
    var excess = @ground.tables.tiles[index].same_month.weigh(loads, zeros)
    for lane in 0..lanes {
      excess[lane] -= rooms[lane] + packing.tie_breaker(tile.numbers[lane], @size())
    }

    worst = simd_math.greatest_lane(excess)
    if worst > corner.noise and excess.find(worst) is some(lane) { found.push(tile.holes[lane]) }
  }

  found
}

Problem is Constraints {
  fn write_rates(self, number: Size, edit out: [Row]) {
    if number < @site.holes.size {
      add_rates(@ground, @checkpoint(number), edit out)
    } else {
      out.copy_from(@later_rates[number - @site.holes.size])
    }
  }

  fn room(self, number: Size) -> F64 {
    @ground.room(@checkpoint(number), @is_storing) + packing.tie_breaker(F64(number), @size())
  }

  fn overfilled(self, loads: [F64]) -> List<Size> {
    parts = @ground.tables.tiling.parts
    var found = parallel
      .filled_by(parts.size - 1, part => { @most_overfilled(parts[part], parts[part + 1], loads) })
      .flatten()

    if @later.is_empty() { return found }

    rows = simd_math.in_rows(loads)
    for index, rates in @later_rates {
      number = @site.holes.size + index
      if simd_math.dot(rates, rows) > @room(number) + corner.noise { found.push(number) }
    }

    found
  }
}

pub type Solver {
  units: List<F64>,
  corners: List<Corner?>,  // where each month of the year was last solved
  // Later checkpoints are numbered afresh each month, so these only last until the next.
  later_rates: List<List<Row>> = [],
  later_corner: Corner? = none,
}

pub fn Solver.new(ground: Ground, site: Site) -> Solver {
  var units = List.filled(site.groups.size, 0.0)
  for tile in ground.tables.tiles {
    for index, group in tile.same_month.groups {
      units[group] = max(units[group], simd_math.greatest_lane(tile.same_month.rows[index]))
    }
  }

  Solver { units, corners: List.filled(12, none) }
}

// Returns loads with the largest sum that keep the present temperatures, and those at `later`,
// within their limits, times `trust`. Each month's first call has none at `later`, and any further
// calls only add to them.
pub fn Solver.capacities(
  edit self,
  ground: Ground,
  site: Site,
  later: [Checkpoint],
  request: Request,
  trust: F64,
) -> List<Capacity> {
  claim result.size == site.groups.size

  if request == 0 { return List.filled(site.groups.size, 0) }

  @later_rates.truncate(later.size)
  for point in later[@later_rates.size..] {
    var rates = List.filled(site.groups.size.ceil_div(lanes), zeros)
    add_rates(ground, point, edit rates)
    @later_rates.push(rates)
  }

  month = ground.month % 12
  var start = @take_corner(month, later.is_empty())
  problem = Problem { ground, site, later, later_rates: @later_rates, is_storing: request > 0 }

  // If a hole's own load doesn't warm it within the month, the corner has nowhere to start.
  settled = if @units.all(unit => unit > 1e-30) { start.settle(problem) } else { none }
  if settled is not none {
    if later.is_empty() { @corners[month] = start } else { @later_corner = start }
  }

  loads = settled else {
    constraints = List.filled_by(problem.size(), number => problem.constraint(number))
    packing.largest_loads(site.groups.size, constraints)
  }

  // No request is over max_kwh, so a larger capacity would be no more use.
  List.filled_by(site.groups.size, group => {
    Capacity((trust * min(loads[group], F64(max_kwh))).to_int() else panic("a load is a number"))
  })
}

// Returns the corner that's likely to be nearest to the answer.
fn Solver.take_corner(edit self, month: Size, is_first_try: Bool) -> Corner {
  if is_first_try {
    @later_corner = none
    return @corners[month].take() else @corners[(month + 11) % 12] else Corner(@units)
  }

  @later_corner.take() else @corners[month] else Corner(@units)
}
