// Solves packing's problem by the dual simplex method, starting from the answer to an earlier one.
// The constraints' rates never change, and their rooms are much the same as a year before. So the
// best loads are usually at the same corner, or a pivot or two away from it.
// `capacity.solve` says when each of the two solvers is used.
import parallel
import ./packing
import ./simd_math { Row, lanes, value_at, zeros }

// Constraints by number. There can be thousands, so only those that matter are asked for.
pub trait Constraints {
  // Sets a rate for each group in rows of zeros. A number's rates never change.
  write_rates(self, number: Size, edit out: [Row])

  room(self, number: Size) -> F64

  // Returns some constraints that the loads overfill by more than `noise`, if there are any.
  overfilled(self, loads: [F64]) -> List<Size>
}

// This many degrees are taken for rounding.
pub const noise = 1e-11

// More degrees than any hole has room for.
pub const ceiling_c = 4096.0

// Rounding gathers in the slopes with each pivot. Past the first of these relative errors, loads
// get a second step to correct them, and past the other, the slopes are worked out afresh.
const slight_drift = 1e-13
const max_drift = 1e-10

// Past this, the slopes say nothing about the loads, and more pivots would only wander.
const hopeless_drift = 1.0

// A price above the first of these is clearly positive, and one below the other clearly negative.
// Between them it's a tie.
const least_price = 1e-7
const least_tied_price = -1e-8

// Most pairs of groups are too far apart to matter. A slope or an effect that's smaller than this
// counts as 0, since its products would become subnormal, which is slow.
const negligible = 1e-40

// The bounds are shared among the cores in runs, each with about this many rows of slopes.
const run_rows = 4096

type Bound = constraint(number: Size) | floor(group: Size) | ceiling

// As many bounds as there are groups, which fix the loads if they're all met exactly.
pub type Corner {
  bounds: List<Bound>,
  // For each bound, the kilowatt-hours that each group gains if it has one more degree of room.
  slopes: List<Row>,
  // For each bound, the sum of its slopes, times the largest unit, as kept up by the pivots. They
  // choose so that none is negative, and then loads that fit are the best ones.
  prices: List<F64>,
  units: List<F64>,
  // A known answer to test the slopes on: some loads, and the room that they take at each bound.
  probe_loads: List<Row>,
  probe_rooms: List<F64>,
  drift: F64 = 0.0,
  pub readonly is_tied: Bool = false,  // whether other loads are as good as those last settled on
}

// `units` has each group's largest rate.
pub fn Corner.new(take units: List<F64>) -> Corner {
  probe_loads = simd_math.in_rows(units.map(unit => 1.0 / unit))
  var slopes = List.filled(units.size * probe_loads.size, zeros)
  for group, unit in units {
    value_at(edit slopes.chunk(group, probe_loads.size), group) = 1.0 / unit
  }

  largest_unit = units.max() else 0.0
  Corner {
    bounds: List.filled(units.size, Bound.ceiling),
    slopes,
    prices: units.map(unit => largest_unit / unit),
    probe_loads,
    probe_rooms: List.filled(units.size, 1.0),
    units,
  }
}

// Why a search gives up. There's always an answer, so rounding is behind each of these.
type GaveUp =
  | too_many_rounds  // it's going in circles
  | stuck            // no pivot mends what's broken, even though the loads were corrected
  | lost             // the slopes have drifted past `hopeless_drift`
  | drifted_again    // they were worked out afresh, and are past `max_drift` once more
  | not_the_best     // the loads fit, but a price is negative

// Moves to the loads with the largest sum, and returns them. It returns none if the search gives
// up, and then the corner is no more use.
pub fn Corner.settle(edit self, constraints: any Constraints) -> List<F64>? {
  is_new = @bounds.has(:ceiling)
  @search(constraints) catch _ {
    if is_new { return none }

    // The way from an earlier answer can pass through corners that a new start avoids.
    self = Corner(@units)
    @search(constraints) catch _ { return none }
  }
}

// How a search has gone so far. A *miss* is a broken bound that no pivot could mend.
type Progress { rounds: Size = 0, misses: Size = 0 }

fn Corner.search(edit self, constraints: any Constraints) -> List<F64> {
  var progress = Progress {}
  var loads = @pivot_until_fit(constraints, edit progress)
  if @drift > max_drift {
    @renew(constraints)
    loads = @pivot_until_fit(constraints, edit progress)
    if @drift > max_drift { fail GaveUp.drifted_again }
  }

  // If the first round's loads fit, the corner hasn't changed since its prices were last checked.
  if progress.rounds > 1 { @check_prices() }
  loads.map(load => max(load, 0.0))
}

// Each round works out the loads at this corner, and pivots on the bounds that they break.
fn Corner.pivot_until_fit(
  edit self,
  constraints: any Constraints,
  edit progress: Progress,
) -> List<F64> {
  var rooms = @bounds.map(bound => room_of(bound, constraints))

  // A few pivots for each group is usual, from a new corner.
  while progress.rounds < 100 + 100 * @units.size {
    progress.rounds += 1
    var loads = @apply_slopes(rooms)
    is_corrected = progress.misses > 0 or @drift > slight_drift
    if is_corrected { @correct(edit loads, rooms, constraints) }

    answer = simd_math.from_rows(loads, @units.size)
    broken = @broken_bounds(answer, constraints)
    if broken.is_empty() { return answer }

    (pivots, misses) = @mend(broken, loads, edit rooms, constraints)
    progress.misses += misses
    if pivots == 0 and is_corrected { fail GaveUp.stuck }

    @drift = @measure_drift()
    if not @drift < hopeless_drift { fail GaveUp.lost }
  }

  fail GaveUp.too_many_rounds
}

fn Corner.broken_bounds(self, loads: [F64], constraints: any Constraints) -> List<Bound> {
  var broken = constraints.overfilled(loads).map(number => Bound.constraint(number))

  // A load is often below 0 only because its neighbors' are still too high. Holding it at 0 then
  // would leave them to be fixed by their faint effects on its holes, which magnifies rounding.
  if broken.all(bound => @bounds.has(bound)) {
    for group, load in loads {
      if load * @units[group] < -noise { broken.push(:floor(group)) }
    }
  }

  broken
}

// Brings each broken bound into the corner by a pivot. `rooms` has the room at each of the corner's
// bounds. Returns how many pivots and how many misses there were.
fn Corner.mend(
  edit self,
  broken: [Bound],
  take loads: List<Row>,
  edit rooms: [F64],
  constraints: any Constraints,
) -> (Size, Size) {
  var rates = List.filled(loads.size, zeros), pivots: Size = 0, misses: Size = 0
  for bound in broken {
    @write_rates(bound, constraints, edit rates)
    room = room_of(bound, constraints)
    excess = simd_math.dot(rates, loads) - room

    // An earlier pivot may have mended it.
    if excess <= noise / 2.0 { continue }

    // A tie leaves a price of 0, which even a distant group's faint effect would take below that.
    effects = @effects_on(rates)
    leaving = if @bounds.has(bound) { none } else { packing.tightest(effects, @prices) }

    // Only rounding can break a bound that the loads were made to meet, or that no step mends.
    slot = leaving else {
      misses += 1
      continue
    }

    @pivot(slot, rates, effects)
    @bounds[slot] = bound
    rooms[slot] = room
    simd_math.add_multiple(edit loads, -excess, @slopes.chunk(slot, rates.size))
    pivots += 1
  }

  (pivots, misses)
}

// Loads that fit are the best if no price is negative, and others are as good if one is 0.
fn Corner.check_prices(edit self) {
  price = @fresh_prices().min() else F64.infinity()
  if not price >= least_tied_price { fail GaveUp.not_the_best }
  @is_tied = price <= least_price
}

fn Corner.run_size(self) -> Size { run_rows.ceil_div(max(@probe_loads.size, 1)) }

fn Corner.apply_slopes(self, rooms: [F64]) -> List<Row> {
  (width, size) = (@probe_loads.size, @run_size())
  by_run = parallel.filled_by(rooms.size.ceil_div(size), run => {
    var part = List.filled(width, zeros)
    slopes = @slopes.chunk_up_to(run, size * width)
    simd_math.combine(rooms.chunk_up_to(run, size), slopes, edit part)
    part
  })

  var loads = List.filled(width, zeros)
  for part in by_run { simd_math.add_multiple(edit loads, 1.0, part) }
  loads
}

// Works out from the rates themselves what room the loads leave at each bound, and fills that too.
fn Corner.correct(self, edit loads: [Row], rooms: [F64], constraints: any Constraints) {
  var rates = List.filled(loads.size, zeros)
  unused = List.filled_by(rooms.size, slot => {
    if @bounds[slot] is :ceiling { return 0.0 }
    @write_rates(@bounds[slot], constraints, edit rates)
    rooms[slot] - simd_math.dot(rates, loads)
  })

  simd_math.add_multiple(edit loads, 1.0, @apply_slopes(unused))
}

fn room_of(bound: Bound, constraints: any Constraints) -> F64 {
  match bound {
    :constraint(number) => constraints.room(number)
    :floor(_) => 0.0
    :ceiling => ceiling_c
  }
}

fn Corner.write_rates(self, bound: Bound, constraints: any Constraints, edit out: [Row]) {
  out.fill(zeros)
  match bound {
    :constraint(number) => constraints.write_rates(number, edit out)
    :floor(group) => value_at(edit out, group) = -@units[group]
    :ceiling => panic("a ceiling has no rates")
  }
}

// Works the slopes out afresh for the same bounds, which may then be in another order.
fn Corner.renew(edit self, constraints: any Constraints) {
  var fresh = Corner(@units), rates = List.filled(@probe_loads.size, zeros)
  for bound in @bounds {
    if bound is :ceiling { continue }
    @write_rates(bound, constraints, edit rates)
    effects = fresh.effects_on(rates)
    slot = List
        .filled_by(effects.size, each => Size(each))
        .filter(each => fresh.bounds[each] is :ceiling)
        .max_by(each => effects[each].abs())
      else panic("there's a slot for each bound")

    fresh.pivot(slot, rates, effects)
    fresh.bounds[slot] = bound
  }

  fresh.prices = fresh.fresh_prices()
  fresh.drift = fresh.measure_drift()
  self = fresh
}

// For each bound, how much of these rates' room is taken if it has one more degree.
simd fn Corner.effects_on(self, rates: [Row]) -> List<F64> {
  // In a field of many groups, most are out of a constraint's reach.
  first = rates.find_where(row => row != zeros) else 0
  end = 1 + (rates.find_last_where(row => row != zeros) else 0)
  var effects = List.filled(@bounds.size, 0.0)
  for slot, edit effect in effects {
    effect = simd_math.dot(rates[first..end], @slopes.chunk(slot, rates.size)[first..end])
  }

  effects
}

// Gives a slot the slopes of a bound that has these rates.
simd fn Corner.pivot(edit self, chosen: Size, rates: [Row], effects: [F64]) {
  width = rates.size
  price = max(@prices[chosen], 0.0) / effects[chosen]
  scale = 1.0 / effects[chosen]
  var entering = @slopes.chunk(chosen, width).list()
  for edit row in entering {
    for edit slope in row {
      slope = if slope.abs() < negligible { 0.0 } else { slope * scale }
    }
  }

  @slopes.parallel_chunks(@run_size() * width, (first, edit run) => {
    eliminate(edit run, effects[first / width..], entering)
  })

  for slot, effect in effects { @prices[slot] -= effect * price }

  @slopes.chunk(chosen, width).copy_from(entering)
  @prices[chosen] = price
  @probe_rooms[chosen] = simd_math.dot(rates, @probe_loads)
}

simd fn eliminate(edit slopes: [Row], effects: [F64], entering: [Row]) {
  for slot in 0..slopes.size / entering.size {
    if effects[slot].abs() < negligible { continue }
    simd_math.add_multiple(edit slopes.chunk(slot, entering.size), -effects[slot], entering)
  }
}

fn Corner.measure_drift(self) -> F64 {
  loads = @apply_slopes(@probe_rooms)
  var drift = 0.0
  for group, unit in @units { drift += (value_at(loads, group) * unit - 1.0).powi(2) }

  (drift / F64(@units.size)).sqrt()
}

// A pivot at a near tie can spoil the prices for good, while later pivots mend the slopes, so this
// adds the slopes up afresh.
simd fn Corner.fresh_prices(self) -> List<F64> {
  units = List.filled(@probe_loads.size, [@units.max() else 1.0; lanes])
  var prices = List<F64>()
  for slopes in @slopes.chunks(units.size) { prices.push(simd_math.dot(slopes, units)) }
  prices
}
