// Solves packing's problem by the dual simplex method, starting from the answer to an earlier one.
// The constraints' rates never change, and their rooms are much the same as a year before. So the
// best loads are usually at the same corner, or a pivot or two away from it.
import ./simd_math { Row, lanes, zeros }

// Constraints by number. There can be thousands, so only those that matter are asked for.
pub trait Constraints {
  // Sets a rate for each group in rows of zeros. A number's rates never change.
  write_rates(self, number: Size, edit out: [Row])

  room(self, number: Size) -> F64

  // Returns some constraints that the loads overfill by more than `noise`, if there are any.
  overfilled(self, loads: [F64]) -> List<Size>
}

// This many degrees are taken for rounding.
pub const noise = 1e-11

// More degrees than any hole has room for.
pub const ceiling_c = 4096.0

// Rounding gathers in the slopes with each pivot. Past the first of these relative errors, loads
// get a second step to correct them, and past the other, the corner is given up.
const slight_drift = 1e-13
const max_drift = 1e-10

type Bound = constraint(number: Size) | floor(group: Size) | ceiling

// As many bounds as there are groups, which fix the loads if they're all met exactly.
pub type Corner {
  bounds: List<Bound>,
  // For each bound, the kilowatt-hours that each group gains if it has one more degree of room.
  slopes: List<Row>,
  // For each bound, the sum of its slopes, as kept up by the pivots. They choose so that none is
  // negative, and then loads that fit are the best ones.
  prices: List<F64>,
  units: List<F64>,
  // A known answer to test the slopes on: some loads, and the room that they take at each bound.
  probe_loads: List<Row>,
  probe_rooms: List<F64>,
  drift: F64 = 0.0,
}

// `units` has each group's largest rate.
pub fn Corner.new(take units: List<F64>) -> Corner {
  width = units.size.ceil_div(lanes)
  var slopes = List.filled(units.size * width, zeros), probe_loads = List.filled(width, zeros)
  for group, unit in units {
    slopes[group * width + group / lanes][group % lanes] = 1.0 / unit
    probe_loads[group / lanes][group % lanes] = 1.0 / unit
  }

  Corner {
    bounds: List.filled(units.size, Bound.ceiling),
    slopes,
    prices: units.map(unit => 1.0 / unit),
    probe_loads,
    probe_rooms: List.filled(units.size, 1.0),
    units,
  }
}

// Moves to the loads with the largest sum, and returns them. It returns none if other loads are as
// good, or if rounding gets in the way, and then the corner is no more use.
pub fn Corner.settle(edit self, constraints: any Constraints) -> List<F64>? {
  var rates = List.filled(@probe_loads.size, zeros)
  var rooms = @bounds.map(bound => room_of(bound, constraints)), has_missed = false

  // A few pivots for each group is usual, from a new corner.
  for round in 0..100 + 100 * @units.size {
    var loads = @apply_slopes(rooms)
    is_corrected = has_missed or @drift > slight_drift
    if is_corrected { @correct(edit loads, rooms, constraints) }

    answer = List.filled_by(@units.size, group => loads[group / lanes][group % lanes])
    var broken = constraints.overfilled(answer).map(number => Bound.constraint(number))

    // A load is often below 0 only because its neighbors' are still too high. Holding it at 0 then
    // would leave them to be fixed by their faint effects on its holes, which magnifies rounding.
    if broken.all(bound => @bounds.has(bound)) {
      for group, load in answer {
        if load * @units[group] < -noise { broken.push(:floor(group)) }
      }
    }

    if broken.is_empty() {
      if round > 0 and not @is_only_best() { return none }
      return answer.map(load => max(load, 0.0))
    }

    var has_moved = false
    for bound in broken {
      @write_rates(bound, constraints, edit rates)
      room = room_of(bound, constraints)
      excess = simd_math.dot(rates, loads) - room

      // An earlier pivot may have mended it.
      if excess <= noise / 2.0 { continue }

      // Only rounding can break a bound that the loads were made to meet.
      if @bounds.has(bound) {
        has_missed = true
        continue
      }

      slot = try @pivot(rates)
      @bounds[slot] = bound
      rooms[slot] = room
      simd_math.add_multiple(edit loads, -excess, @slopes.chunk(slot, rates.size))
      has_moved = true
    }

    if is_corrected and not has_moved { return none }
    @drift = @measure_drift()
  }

  none
}

fn Corner.apply_slopes(self, rooms: [F64]) -> List<Row> {
  var loads = List.filled(@probe_loads.size, zeros)
  simd_math.combine(rooms, @slopes, edit loads)
  loads
}

// Works out from the rates themselves what room the loads leave at each bound, and fills that too.
fn Corner.correct(self, edit loads: [Row], rooms: [F64], constraints: any Constraints) {
  var rates = List.filled(loads.size, zeros)
  unused = List.filled_by(rooms.size, slot => {
    if @bounds[slot] is :ceiling { return 0.0 }
    @write_rates(@bounds[slot], constraints, edit rates)
    rooms[slot] - simd_math.dot(rates, loads)
  })

  simd_math.add_multiple(edit loads, 1.0, @apply_slopes(unused))
}

fn room_of(bound: Bound, constraints: any Constraints) -> F64 {
  match bound {
    :constraint(number) => constraints.room(number)
    :floor(_) => 0.0
    :ceiling => ceiling_c
  }
}

fn Corner.write_rates(self, bound: Bound, constraints: any Constraints, edit out: [Row]) {
  out.fill(zeros)
  match bound {
    :constraint(number) => constraints.write_rates(number, edit out)
    :floor(group) => out[group / lanes][group % lanes] = -@units[group]
    :ceiling => panic("a ceiling has no rates")
  }
}

// Puts a bound with these rates in place of the one whose price first falls to 0, and returns where
// that is.
simd fn Corner.pivot(edit self, rates: [Row]) -> Size? {
  width = rates.size
  var effects = List.filled(@bounds.size, 0.0), leaving: Size? = none, price = F64.infinity()
  for slot, edit effect in effects {
    effect = simd_math.dot(rates, @slopes.chunk(slot, width))
    if effect > 0.0 and @prices[slot] < price * effect {
      (leaving, price) = (slot, @prices[slot] / effect)
    }
  }

  chosen = try leaving
  scale = 1.0 / effects[chosen]
  var entering = @slopes.chunk(chosen, width).list()
  for edit row in entering {
    // Most pairs of groups are too far apart to matter, and their products would become subnormal.
    for edit slope in row {
      slope = if slope.abs() < 1e-40 { 0.0 } else { slope * scale }
    }
  }

  for slot, effect in effects {
    if effect.abs() < 1e-40 { continue }
    simd_math.add_multiple(edit @slopes.chunk(slot, width), -effect, entering)
    @prices[slot] -= effect * price
  }

  @slopes.chunk(chosen, width).copy_from(entering)
  @prices[chosen] = price
  @probe_rooms[chosen] = simd_math.dot(rates, @probe_loads)
  chosen
}

fn Corner.measure_drift(self) -> F64 {
  loads = @apply_slopes(@probe_rooms)
  var drift = 0.0
  for group, unit in @units {
    drift += (loads[group / lanes][group % lanes] * unit - 1.0).powi(2)
  }

  (drift / F64(@units.size)).sqrt()
}

// Whether every step away from this corner clearly lowers the sum. A pivot at a near tie can spoil
// the prices for good, while later pivots mend the slopes, so this adds the slopes up afresh.
simd fn Corner.is_only_best(self) -> Bool {
  least_price = 1e-7 / (@units.max() else 1.0)
  ones = List.filled(@probe_loads.size, [1.0; lanes])
  @drift <= max_drift
    and @slopes.chunks(ones.size).all(slopes => simd_math.dot(slopes, ones) > least_price)
}
