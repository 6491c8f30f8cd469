// Finds the most that the groups could take together in the present month.
import math
import parallel
import ./corner { Constraints, Corner }
import ./ground { Checkpoint, Ground }
import ./network { Choice, Conditions, Role }
import ./packing { Constraint }
import ./precedence { Field }
import ./sharing { Capacity, Request, max_kwh }
import ./simd_math { Row, lanes, zeros }
import ./site { Celsius, Site }

// A constraint for each hole in the present month, then any for the network, and then some for
// later months.
type Problem {
  ground: read Ground,
  site: read Site,
  choice: Choice,
  later: [Checkpoint],
  later_rates: [List<Row>],
  is_storing: Bool,
  filled: Filled? = none,
}

// A load that one group already has. The problem's own loads come on top of it.
data Filled {
  group: Size,
  kwh: F64,
  hole_rates: [F64],  // how much a kilowatt-hour for that group warms each hole within the month
}

fn Problem.first_later(self) -> Size { @site.holes.size + @choice.size() }

fn Problem.size(self) -> Size { @first_later() + @later.size }

// Without the tie breaker.
fn Problem.plain_room(self, number: Size) -> F64 {
  room = if number < @site.holes.size {
    @ground.room(Checkpoint { hole: number, delay: 0 }, @is_storing)
  } else if number < @first_later() {
    @choice.room(number - @site.holes.size)
  } else {
    @ground.room(@later[number - @first_later()], @is_storing)
  }

  if @filled is some(filled) { room - filled.kwh * @rate_of(filled, number) } else { room }
}

// This is 0 for the network's constraints, whose rooms already allow for that load.
fn Problem.rate_of(self, filled: Filled, number: Size) -> F64 {
  if number < @site.holes.size { return filled.hole_rates[number] }
  if number < @first_later() { return 0.0 }
  @later_rates[number - @first_later()][filled.group / lanes][filled.group % lanes]
}

fn Problem.constraint(self, number: Size) -> Constraint {
  var rows = List.filled(@site.groups.size.ceil_div(lanes), zeros)
  @write_rates(number, edit rows)
  rates = List.filled_by(@site.groups.size, group => rows[group / lanes][group % lanes])
  Constraint { rates, room: @plain_room(number) }
}

fn add_rates(ground: Ground, point: Checkpoint, edit out: [Row]) {
  ground.tables.add_warming(point.hole, point.delay, edit out)

  // Interpolation can leave a distant group's tiny effect just below 0.
  for edit row in out {
    for edit rate in row { rate = simd_math.larger(rate, 0.0) }
  }
}

// Returns the worst of the holes that the loads overfill now, in each of a run of tiles.
simd fn Problem.most_overfilled(self, first: Size, end: Size, loads: [F64]) -> List<Size> {
  var found = List<Size>()
  for index in first..end {
    (tile, rooms) = (@ground.tables.tiling.tiles[index], @ground.rooms(index, @is_storing))
    var excess = @ground.tables.tiles[index].same_month.weigh(loads, zeros)
    for lane in 0..lanes {
      excess[lane] -= rooms[lane] + packing.tie_breaker(tile.numbers[lane], @size())
    }

    worst = simd_math.greatest_lane(excess)
    if worst > corner.noise and excess.find(worst) is some(lane) { found.push(tile.holes[lane]) }
  }

  found
}

simd fn Problem.overfilled_for_network(self, loads: [Row]) -> List<Size> {
  var found = List<Size>()
  for index in 0..@choice.size() {
    number = @site.holes.size + index
    if @choice.taken(index, loads) > @room(number) + corner.noise { found.push(number) }
  }

  found
}

Problem is Constraints {
  fn write_rates(self, number: Size, edit out: [Row]) {
    if number < @site.holes.size {
      add_rates(@ground, Checkpoint { hole: number, delay: 0 }, edit out)
    } else if number < @first_later() {
      @choice.write_rates(number - @site.holes.size, edit out)
    } else {
      out.copy_from(@later_rates[number - @first_later()])
    }
  }

  fn room(self, number: Size) -> F64 {
    @plain_room(number) + packing.tie_breaker(F64(number), @size())
  }

  fn overfilled(self, loads: [F64]) -> List<Size> {
    // These cost far less to test than the holes, and mending them seldom leaves a hole overfilled.
    rows = simd_math.in_rows(loads)
    for_network = @overfilled_for_network(rows)
    if not for_network.is_empty() { return for_network }

    var totals = loads.list()
    if @filled is some(filled) { totals[filled.group] += filled.kwh }

    parts = @ground.tables.tiling.parts
    var found = parallel
      .filled_by(parts.size - 1, part => { @most_overfilled(parts[part], parts[part + 1], totals) })
      .flatten()

    for index, rates in @later_rates {
      number = @first_later() + index
      if simd_math.dot(rates, rows) > @room(number) + corner.noise { found.push(number) }
    }

    found
  }
}

// Returns the loads with the largest sum, and moves `start` to their corner. If that fails, `start`
// is left as none, since a new corner would most likely fail on the next choice of groups too.
fn Problem.solve(self, edit start: Corner?) -> List<F64> {
  settled = if edit start is some(moving) { moving.settle(self) } else { none }
  if settled is none { start = none }

  loads = settled else {
    constraints = List.filled_by(@size(), number => @constraint(number))
    packing.largest_loads(@site.groups.size, constraints)
  }

  // No request is over max_kwh, so a larger capacity would be no more use.
  loads.map(load => min(load, F64(max_kwh)))
}

fn Problem.solve_for(
  self,
  conditions: Conditions,
  roles: [Role],
  edit start: Corner?,
) -> List<F64> {
  Problem { ..self, choice: Choice { conditions, roles } }.solve(edit start)
}

// Only a network temperature calls for a choice of which groups work.
fn Problem.search(
  self,
  conditions: Conditions,
  has_network: Bool,
  edit start: Corner?,
) -> List<F64> {
  if has_network {
    return conditions.largest_loads(roles => @solve_for(conditions, roles, edit start))
  }

  @solve_for(conditions, List.filled(conditions.rooms.size, Role.working), edit start)
}

// A month that stores heat in one group first.
type Storing {
  problem: read Problem,
  conditions: Conditions,
  has_network: Bool,
  first: Filled,  // with no load yet
  start: Corner?,
  // A full group leaves so little room that rounding often spoils a corner, so it gets a copy.
  beside_start: Corner? = none,
}

// The most whole kilowatt-hours that the first group could take by itself.
fn Storing.most_alone(self) -> Int {
  var most = F64(max_kwh)
  for number in 0..@problem.size() {
    rate = @problem.rate_of(@first, number)
    if rate > 0.0 { most = min(most, @problem.plain_room(number) / rate) }
  }

  if @has_network {
    most = min(most, @conditions.rooms[@first.group] / @conditions.own_rate(@first.group))
  }

  // A group that's too hot for the network has less than no room.
  max(most, 0.0).to_int() else panic("a load is a number")
}

// The others' loads are only worked out if they're needed.
fn Storing.largest_loads(edit self, request: Request) -> List<F64> {
  (first, alone) = (@first.group, @most_alone())
  if alone < request {
    return precedence.largest_loads(edit self, first, alone, request)
  }

  List.filled_by(@conditions.rooms.size, group => if group == first { F64(alone) } else { 0.0 })
}

Storing is Field {
  fn usual(edit self) -> List<F64> {
    @beside_start = none  // The next loads to be tried are nearer to these than to a full group's.
    @problem.search(@conditions, @has_network, edit @start)
  }

  fn beside(edit self, kwh: Int) -> List<F64> {
    filled = Filled { ..@first, kwh: F64(kwh) }
    rooms = List.filled_by(@conditions.rooms.size, group => {
      @conditions.rooms[group] - filled.kwh * @conditions.rate(group, filled.group)
    })

    conditions = Conditions { rates: @conditions.rates, rooms, filled: filled.group }
    if @beside_start is none { @beside_start = @start }
    var loads = Problem { ..@problem, filled }.search(conditions, @has_network, edit @beside_start)
    loads[filled.group] = filled.kwh
    loads
  }

  fn could_exceed(edit self, kwh: F64, loads: [F64]) -> Bool {
    if not @has_network { return math.sum(@usual()) > kwh }
    @conditions.could_exceed(
      kwh,
      loads,
      roles => @problem.solve_for(@conditions, roles, edit @start),
    )
  }
}

pub type Solver {
  units: List<F64>,
  corners: List<Corner?>,             // where each month of the year was last solved
  group_rates: List<List<Row>> = [],  // from the first month that has conditions
  // for each hole, from the first month that stores in one group first
  first_rates: List<F64> = [],
  // Later checkpoints are numbered afresh each month, so these only last until the next.
  later_rates: List<List<Row>> = [],
  later_corner: Corner? = none,
}

pub fn Solver.new(ground: Ground, site: Site) -> Solver {
  var units = List.filled(site.groups.size, 0.0)
  for tile in ground.tables.tiles {
    for index, group in tile.same_month.groups {
      units[group] = max(units[group], simd_math.greatest_lane(tile.same_month.rows[index]))
    }
  }

  Solver { units, corners: List.filled(2 * 12, none) }
}

// Returns loads with the largest sum that keep the present temperatures, and those at `later`,
// within their limits, times `trust`. Each month's first call has none at `later`, and any further
// calls only add to them. With a network temperature, the sum is only the largest that `network`
// finds. With a group that's stored in first, they're those that `precedence` chooses. Every call
// that has one has the same one.
pub fn Solver.capacities(
  edit self,
  ground: Ground,
  site: Site,
  later: [Checkpoint],
  request: Request,
  network_c: Celsius?,
  trust: F64,
  first: Size? = none,
) -> List<Capacity> {
  claim result.size == site.groups.size

  if request == 0 { return List.filled(site.groups.size, 0) }

  @later_rates.truncate(later.size)
  for point in later[@later_rates.size..] {
    var rates = List.filled(site.groups.size.ceil_div(lanes), zeros)
    add_rates(ground, point, edit rates)
    @later_rates.push(rates)
  }

  (is_storing, has_network) = (request > 0, network_c is not none)
  has_conditions = has_network or first is not none
  if has_conditions and @group_rates.is_empty() { @group_rates = group_rates(ground, site) }
  if first is some(group) and @first_rates.is_empty() {
    @first_rates = hole_rates(ground, site, group)
  }

  var start: Corner? = @take_corner(ground.month, has_conditions, later.is_empty())
  problem = Problem {
    ground,
    site,
    choice: Choice { conditions: Conditions { rates: [], rooms: [] }, roles: [] },
    later,
    later_rates: @later_rates,
    is_storing,
  }

  // Conditions are what holds the first group at its load. With no network, the others never bind.
  rooms = if network_c is some(celsius) {
    ground.network_rooms(site, celsius, is_storing)
  } else {
    List.filled(if has_conditions { site.groups.size } else { 0 }, corner.ceiling_c)
  }

  conditions = Conditions { rates: @group_rates, rooms }
  loads = if first is some(group) {
    filled = Filled { group, kwh: 0.0, hole_rates: @first_rates }
    var month = Storing { problem, conditions, has_network, first: filled, start }
    found = month.largest_loads(request)
    start = month.beside_start else month.start
    found
  } else {
    problem.search(conditions, has_network, edit start)
  }

  if later.is_empty() {
    @corners[slot_of(ground.month, has_conditions)] = start
  } else {
    @later_corner = start
  }

  List.filled_by(site.groups.size, group => {
    Capacity((trust * loads[group]).to_int() else panic("a load is a number"))
  })
}

// For each group, the mean of its holes' rates in the present month.
fn group_rates(ground: Ground, site: Site) -> List<List<Row>> {
  site.groups.map(group => {
    var total = List.filled(site.groups.size.ceil_div(lanes), zeros)
    for hole in group.members { add_rates(ground, Checkpoint { hole, delay: 0 }, edit total) }
    total.map(row => simd_math.scaled(row, 1.0 / F64(group.members.size)))
  })
}

// For each hole, one group's rate in the present month.
fn hole_rates(ground: Ground, site: Site, group: Size) -> List<F64> {
  List.filled_by(site.holes.size, hole => {
    var rates = List.filled(site.groups.size.ceil_div(lanes), zeros)
    add_rates(ground, Checkpoint { hole, delay: 0 }, edit rates)
    rates[group / lanes][group % lanes]
  })
}

// A month with conditions has other constraints, so its corners are kept apart.
fn slot_of(month: Size, has_conditions: Bool) -> Size {
  month % 12 + if has_conditions { 12 } else { 0 }
}

// Returns the corner that's likely to be nearest to the answer.
fn Solver.take_corner(edit self, month: Size, has_conditions: Bool, is_first_try: Bool) -> Corner? {
  // If a hole's own load doesn't warm it within the month, the corner has nowhere to start.
  if not @units.all(unit => unit > 1e-30) { return none }

  slot = slot_of(month, has_conditions)
  if is_first_try {
    @later_corner = none
    return @corners[slot].take()
      else @corners[slot_of(month + 11, has_conditions)]
      else Corner(@units)
  }

  @later_corner.take() else @corners[slot] else Corner(@units)
}
