// Finds the most that the groups could take together in the present month.
import parallel
import ./corner { Constraints, Corner }
import ./ground { Checkpoint, Ground, SafeLoads }
import ./network { Choice, Conditions }
import ./network_rule
import ./packing { Constraint }
import ./precedence { Objection }
import ./sharing { Capacity, Request, max_kwh }
import ./simd_math { Row, lanes, zero_rows, zeros }
import ./site { Celsius, Group, Site }

// A tie is left to packing, whose choice doesn't depend on where the last answer was. But a network
// calls for many choices of groups, and with more groups than this, packing is too slow for them.
const few_groups = 128

// A constraint for each hole in the present month, then any for the network, and then some for
// later months.
type Problem {
  ground: read Ground,
  site: read Site,
  choice: Choice,
  later: [Checkpoint],
  later_rates: [List<Row>],
  is_storing: Bool,
}

// With only the holes' constraints.
fn Problem.new(ground: Ground, site: Site, is_storing: Bool) -> Problem {
  choice = Choice { conditions: Conditions { rates: [], rooms: [] }, roles: [] }
  Problem { ground, site, choice, later: [], later_rates: [], is_storing }
}

fn Problem.first_later(self) -> Size { @site.holes.size + @choice.size() }

fn Problem.size(self) -> Size { @first_later() + @later.size }

// Without the tie breaker.
fn Problem.plain_room(self, number: Size) -> F64 {
  if number < @site.holes.size {
    @ground.room(Checkpoint { hole: number, delay: 0 }, @is_storing)
  } else if number < @first_later() {
    @choice.room(number - @site.holes.size)
  } else {
    @ground.room(@later[number - @first_later()], @is_storing)
  }
}

fn Problem.constraint(self, number: Size) -> Constraint {
  var rows = zero_rows(@site.groups.size)
  @write_rates(number, edit rows)
  constraint_of(@site, rows, @plain_room(number))
}

fn constraint_of(site: Site, rows: [Row], room: F64) -> Constraint {
  Constraint { rates: simd_math.from_rows(rows, site.groups.size), room }
}

fn add_rates(ground: Ground, point: Checkpoint, edit out: [Row]) {
  ground.tables.add_warming(point.hole, point.delay, edit out)

  // Interpolation can leave a distant group's tiny effect just below 0.
  for edit row in out {
    for edit rate in row { rate = simd_math.larger(rate, 0.0) }
  }
}

// Returns the worst of the holes that the loads overfill now, in each of a run of tiles.
simd fn Problem.most_overfilled(self, first: Size, end: Size, loads: [F64]) -> List<Size> {
  var found = List<Size>()
  for index in first..end {
    (tile, rooms) = (@ground.tables.tiling.tiles[index], @ground.rooms(index, @is_storing))
    var excess = @ground.tables.tiles[index].same_month.weigh(loads, zeros)
    for lane in 0..lanes {
      excess[lane] -= rooms[lane] + packing.tie_breaker(tile.numbers[lane], @size())
    }

    worst = simd_math.greatest_lane(excess)
    if worst > corner.noise and excess.find(worst) is some(lane) { found.push(tile.holes[lane]) }
  }

  found
}

simd fn Problem.overfilled_for_network(self, loads: [Row]) -> List<Size> {
  var found = List<Size>()
  for index in 0..@choice.size() {
    number = @site.holes.size + index
    if @choice.may_bind(index) and @choice.taken(index, loads) > @room(number) + corner.noise {
      found.push(number)
    }
  }

  found
}

Problem is Constraints {
  fn write_rates(self, number: Size, edit out: [Row]) {
    if number < @site.holes.size {
      add_rates(@ground, Checkpoint { hole: number, delay: 0 }, edit out)
    } else if number < @first_later() {
      @choice.write_rates(number - @site.holes.size, edit out)
    } else {
      out.copy_from(@later_rates[number - @first_later()])
    }
  }

  fn room(self, number: Size) -> F64 {
    @plain_room(number) + packing.tie_breaker(F64(number), @size())
  }

  fn overfilled(self, loads: [F64]) -> List<Size> {
    // These cost far less to test than the holes, and mending them seldom leaves a hole overfilled.
    rows = simd_math.in_rows(loads)
    for_network = @overfilled_for_network(rows)
    if not for_network.is_empty() { return for_network }

    parts = @ground.tables.tiling.parts
    var found = parallel
      .filled_by(parts.size - 1, part => { @most_overfilled(parts[part], parts[part + 1], loads) })
      .flatten()

    for index, rates in @later_rates {
      number = @first_later() + index
      if simd_math.dot(rates, rows) > @room(number) + corner.noise { found.push(number) }
    }

    found
  }
}

// Returns the loads with the largest sum, and moves `start` to their corner. If that fails, `start`
// is left as none, since a new corner would most likely fail on the next choice of groups too.
fn Problem.solve(self, edit start: Corner?) -> List<F64> {
  var settled = if edit start is some(moving) { moving.settle(self) } else { none }
  if settled is none { start = none }
  if start is some(found) and found.is_tied and @choice.roles.size <= few_groups { settled = none }

  loads = settled else {
    constraints = List.filled_by(@size(), number => @constraint(number))
    packing.largest_loads(@site.groups.size, constraints)
  }

  // No request is over max_kwh, so a larger capacity would be no more use.
  loads.map(load => min(load, F64(max_kwh)))
}

pub type Solver {
  units: List<F64>,
  corners: List<Corner?>,             // where each month of the year was last solved
  group_rates: List<List<Row>> = [],  // from the first month that has a network temperature
  // Later checkpoints are numbered afresh each month, so these only last until the next.
  later_rates: List<List<Row>> = [],
  later_corner: Corner? = none,
}

pub fn Solver.new(ground: Ground, site: Site) -> Solver {
  var units = List.filled(site.groups.size, 0.0)
  for tile in ground.tables.tiles {
    for index, group in tile.same_month.groups {
      units[group] = max(units[group], simd_math.greatest_lane(tile.same_month.rows[index]))
    }
  }

  Solver { units, corners: List.filled(2 * 12, none) }
}

// Returns loads with the largest sum that keep the present temperatures, and those at `later`,
// within their limits, times `trust`. Each month's first call has none at `later`, and any further
// calls only add to them. With a network temperature, the sum is only the largest that `network`
// finds.
pub fn Solver.capacities(
  edit self,
  ground: Ground,
  site: Site,
  later: [Checkpoint],
  request: Request,
  network_c: Celsius?,
  trust: F64,
) -> List<Capacity> {
  claim result.size == site.groups.size

  if request == 0 { return List.filled(site.groups.size, 0) }

  @later_rates.truncate(later.size)
  for point in later[@later_rates.size..] { @later_rates.push(rates_at(ground, site, point)) }

  (is_storing, has_network) = (request > 0, network_c is not none)
  if has_network and @group_rates.is_empty() {
    @group_rates = site.groups.map(group => group_rates(ground, site, group))
  }

  var start: Corner? = @take_corner(ground.month, has_network, later.is_empty())
  problem = Problem { ..Problem(ground, site, is_storing), later, later_rates: @later_rates }
  loads = if network_c is some(celsius) {
    rooms = network_rule.rooms(ground, site, celsius, is_storing)
    conditions = Conditions { rates: @group_rates, rooms }
    conditions.largest_loads(roles => {
      Problem { ..problem, choice: Choice { conditions, roles } }.solve(edit start)
    })
  } else {
    problem.solve(edit start)
  }

  if later.is_empty() {
    @corners[slot_of(ground.month, has_network)] = start
  } else {
    @later_corner = start
  }

  List.filled_by(site.groups.size, group => {
    Capacity((trust * loads[group]).to_int() else panic("a load is a number"))
  })
}

pub type Verdict = safe(SafeLoads) | refused(List<Objection>)

// A refusal has some of the constraints that the loads to store would break.
pub fn judge(edit ground: Ground, site: Site, network_c: Celsius?, loads: [Int]) -> Verdict {
  claim identical(ground.tables, old ground.tables) and ground.month == old ground.month

  if network_c is some(celsius) {
    unsuited = network_rule.unsuited(ground, site, celsius, loads)
    if not unsuited.is_empty() {
      rooms = network_rule.rooms(ground, site, celsius, true)
      return :refused(unsuited.map(group => {
        rates = group_rates(ground, site, site.groups[group])
        Objection { constraint: constraint_of(site, rates, rooms[group]), group }
      }))
    }
  }

  // Loads that the ground tries count toward its outlook, where wild ones would put it in doubt.
  now = Problem(ground, site, true).overfilled(loads.map(load => F64(load)))
  points = if now.is_empty() {
    match ground.try_loads(loads) {
      :safe(safe) => return :safe(safe)
      :refused(breaches) => breaches
    }
  } else {
    now.map(hole => Checkpoint { hole, delay: 0 })
  }

  :refused(points.map(point => Objection {
    constraint: constraint_of(site, rates_at(ground, site, point), ground.room(point, true)),
  }))
}

fn rates_at(ground: Ground, site: Site, point: Checkpoint) -> List<Row> {
  var rates = zero_rows(site.groups.size)
  add_rates(ground, point, edit rates)
  rates
}

// The mean of a group's holes' rates in the present month.
fn group_rates(ground: Ground, site: Site, group: Group) -> List<Row> {
  var total = zero_rows(site.groups.size)
  for hole in group.members { add_rates(ground, Checkpoint { hole, delay: 0 }, edit total) }
  total.map(row => simd_math.scaled(row, 1.0 / F64(group.members.size)))
}

// A month with a network has other constraints, so its corners are kept apart.
fn slot_of(month: Size, has_network: Bool) -> Size {
  month % 12 + if has_network { 12 } else { 0 }
}

// Returns the corner that's likely to be nearest to the answer.
fn Solver.take_corner(edit self, month: Size, has_network: Bool, is_first_try: Bool) -> Corner? {
  // If a hole's own load doesn't warm it within the month, the corner has nowhere to start.
  if not @units.all(unit => unit > 1e-30) { return none }

  slot = slot_of(month, has_network)
  if is_first_try {
    @later_corner = none
    return @corners[slot].take() else @corners[slot_of(month + 11, has_network)] else Corner(@units)
  }

  @later_corner.take() else @corners[slot] else Corner(@units)
}
