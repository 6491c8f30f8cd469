// The constraints on the present month's loads, in the forms that the two solvers ask for.
import parallel
import ./corner { Constraints }
import ./ground { Checkpoint, Ground }
import ./network { Choice }
import ./packing { Constraint }
import ./simd_math { Row, lanes, zero_rows, zeros }
import ./site { Group, Site }

// A hole's limit in a later month, and how much a kilowatt-hour for each group warms the hole then.
pub data Later { point: Checkpoint, rates: List<Row> }

pub data Problem {
  ground: read Ground,
  site: read Site,
  is_storing: Bool,
  later: [Later] = [],
  choice: Choice? = none,  // of working groups, in a month with a network temperature
}

// What a constraint stands for.
type Rule =
  | present(hole: Size)   // a hole's limit in the present month
  | network(index: Size)  // one of the choice's constraints
  | later(index: Size)    // one of the problem's later limits

// The solvers know a rule by its number. That also sets its tie breaker, so another order would
// change some plans.
inline fn Problem.number_of(self, rule: Rule) -> Size {
  match rule {
    :present(hole) => hole
    :network(index) => @site.holes.size + index
    :later(index) => @site.holes.size + @network_size() + index
  }
}

inline fn Problem.rule_at(self, number: Size) -> Rule {
  (first_network, first_later) = (@number_of(:network(0)), @number_of(:later(0)))
  if number >= first_later { return :later(number - first_later) }
  if number >= first_network { return :network(number - first_network) }
  :present(number)
}

inline fn Problem.size(self) -> Size { @site.holes.size + @network_size() + @later.size }

inline fn Problem.network_size(self) -> Size { @choice?.size() else 0 }

inline fn Problem.network_choice(self) -> read Choice {
  @choice else panic("only a problem with a choice has rules for the network")
}

inline fn Problem.plain_room(self, rule: Rule) -> F64 {
  match rule {
    :present(hole) => @ground.room(Checkpoint { hole, delay: 0 }, @is_storing)
    :network(index) => @network_choice().room(index)
    :later(index) => @ground.room(@later[index].point, @is_storing)
  }
}

inline fn Problem.room_with_tie_breaker(self, rule: Rule) -> F64 {
  @plain_room(rule) + packing.tie_breaker(F64(@number_of(rule)), @size())
}

// Every constraint, for packing, which adds the tie breakers itself.
pub fn Problem.constraints(self) -> List<Constraint> {
  List.filled_by(@size(), number => {
    var rates = zero_rows(@site.groups.size)
    @write_rates(number, edit rates)
    constraint_of(@site, rates, @plain_room(@rule_at(number)))
  })
}

pub Problem is Constraints {
  fn write_rates(self, number: Size, edit out: [Row]) {
    match @rule_at(number) {
      :present(hole) => add_rates(@ground, Checkpoint { hole, delay: 0 }, edit out)
      :network(index) => @network_choice().write_rates(index, edit out)
      :later(index) => out.copy_from(@later[index].rates)
    }
  }

  fn room(self, number: Size) -> F64 { @room_with_tie_breaker(@rule_at(number)) }

  fn overfilled(self, loads: [F64]) -> List<Size> {
    // These cost far less to test than the holes, and mending them seldom leaves a hole overfilled.
    rows = simd_math.in_rows(loads)
    var found = @overfilled_for_network(rows)
    if found.is_empty() {
      found = @overfilled_holes(loads).map(hole => Rule.present(hole)) + @overfilled_later(rows)
    }

    found.map(rule => @number_of(rule))
  }
}

inline fn Problem.is_overfilled(self, rule: Rule, taken: F64) -> Bool {
  taken > @room_with_tie_breaker(rule) + corner.noise
}

simd fn Problem.overfilled_for_network(self, loads: [Row]) -> List<Rule> {
  choice = @choice else return []
  var found = List<Rule>()
  for index in 0..choice.size() {
    if choice.may_bind(index) and @is_overfilled(:network(index), choice.taken(index, loads)) {
      found.push(:network(index))
    }
  }

  found
}

fn Problem.overfilled_later(self, loads: [Row]) -> List<Rule> {
  var found = List<Rule>()
  for index, each in @later {
    if @is_overfilled(:later(index), simd_math.dot(each.rates, loads)) { found.push(:later(index)) }
  }

  found
}

// Returns each tile's worst hole, of those that the loads overfill in the present month.
pub fn Problem.overfilled_holes(self, loads: [F64]) -> List<Size> {
  parts = @ground.tables.tiling.parts
  parallel
    .filled_by(parts.size - 1, part => @overfilled_in_tiles(parts[part], parts[part + 1], loads))
    .flatten()
}

// This is `is_overfilled` for a tile at a time, where a hole's number is also its rule's.
simd fn Problem.overfilled_in_tiles(self, first: Size, end: Size, loads: [F64]) -> List<Size> {
  size = @size()
  var found = List<Size>()
  for index in first..end {
    (tile, rooms) = (@ground.tables.tiling.tiles[index], @ground.rooms(index, @is_storing))
    var excess = @ground.tables.tiles[index].same_month.weigh(loads, zeros)
    for lane in 0..lanes {
      excess[lane] -= rooms[lane] + packing.tie_breaker(tile.numbers[lane], size)
    }

    worst = simd_math.greatest_lane(excess)
    if worst > corner.noise and excess.find(worst) is some(lane) { found.push(tile.holes[lane]) }
  }

  found
}

pub fn constraint_of(site: Site, rates: [Row], room: F64) -> Constraint {
  Constraint { rates: simd_math.from_rows(rates, site.groups.size), room }
}

// How much a kilowatt-hour for each group warms a hole's fluid, at a checkpoint.
pub fn rates_at(ground: Ground, site: Site, point: Checkpoint) -> List<Row> {
  var rates = zero_rows(site.groups.size)
  add_rates(ground, point, edit rates)
  rates
}

// The mean of a group's holes' rates in the present month.
pub fn group_rates(ground: Ground, site: Site, group: Group) -> List<Row> {
  var total = zero_rows(site.groups.size)
  for hole in group.members { add_rates(ground, Checkpoint { hole, delay: 0 }, edit total) }
  total.map(row => simd_math.scaled(row, 1.0 / F64(group.members.size)))
}

fn add_rates(ground: Ground, point: Checkpoint, edit out: [Row]) {
  ground.tables.add_warming(point.hole, point.delay, edit out)

  // Interpolation can leave a distant group's tiny effect just below 0.
  for edit row in out {
    for edit rate in row { rate = simd_math.larger(rate, 0.0) }
  }
}
