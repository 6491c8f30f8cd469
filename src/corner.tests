import math
import random
import ./ceiling
import ./packing { Constraint }

type Listed { all: List<Constraint> }

Listed is Constraints {
  fn write_rates(self, number: Size, edit out: [Row]) {
    out.copy_from(simd_math.in_rows(@all[number].rates))
  }

  fn room(self, number: Size) -> F64 {
    @all[number].room + packing.tie_breaker(F64(number), @all.size)
  }

  fn overfilled(self, loads: [F64]) -> List<Size> {
    var found = List<Size>()
    for number, each in @all {
      if math.dot(each.rates, loads) > @room(number) + noise { found.push(number) }
    }

    found
  }
}

fn Listed.first_corner(self) -> Corner {
  Corner(List.filled_by(@all[0].rates.size, group => {
    @all.map(each => each.rates[group]).max() else 0.0
  }))
}

fn follow_changing_rooms(seed: u64) {
  var rng = random.new(seed)
  groups = 1 + rng.below(40)
  var listed = Listed {
    all: List.filled_by(groups + rng.below(60), number => Constraint {
      rates: List.filled_by(groups, group => {
        own = if group == number % groups { 1e-3 } else { 0.0 }
        own + 1e-4 * (-10.0 * rng.float()).exp()
      }),
      room: 0.0,
    }),
  }

  var corner = listed.first_corner()
  for _ in 0..4 {
    // Some rooms are so small that a group gets nothing.
    for edit each in listed.all { each.room = 0.1 + 50.0 * rng.float() }
    loads = corner.settle(listed) else panic("there's one best corner")
    expect math.sum(loads).is_near(ceiling.most_kwh(listed.all), 0.01)
    for group, expected in packing.largest_loads(groups, listed.all) {
      expect loads[group].is_near(expected, 1e-4)
    }
  }
}

test "as the rooms change, the loads are the best, and those that packing finds afresh" (
  seed: u64,
) {
  follow_changing_rooms(seed)
}

test "loads are corrected when the slopes have drifted, or have missed a bound" {
  follow_changing_rooms(each(6, 16, 5_895_903_124_473_554_817))
}

test "a bound that rounding breaks on the way doesn't stop the search" {
  follow_changing_rooms(each(23_982, 1_435_567_292))
}

test "a tie is settled, and is known for one until the corner moves" {
  var listed = Listed {
    all: [Constraint { rates: [2.0, 2.0], room: 6.0 }, Constraint { rates: [2.0, 1.0], room: 9.0 }],
  }

  var corner = listed.first_corner()
  for (room, best, is_tied) in [(9.0, 3.0, true), (9.0, 3.0, true), (1.0, 1.0, false)] {
    listed.all[1].room = room
    loads = corner.settle(listed) else panic("there's a best corner")
    expect math.sum(loads).is_near(best, 1e-8) and corner.is_tied == is_tied
  }
}

// A square of groups that warm their neighbors, whose rooms mirror each other. Where a group has
// almost no room, those beside it tie, and the rest are only fixed by their faint effects on it.
fn mirrored_square(edit rng: random.Rng, side: Int, falloff: F64) -> Listed {
  rooms = List.filled_by(side * side, _ => if rng.below(12) == 0 { 0.02 } else { 5.0 })
  Listed {
    all: List.filled_by(side * side, own => {
      (x, y) = (own % side, own / side)
      rates = List.filled_by(side * side, group => {
        squared = F64((group % side - x).pow(2) + (group / side - y).pow(2))
        if group == own { 4e-3 } else { 5e-4 * (-falloff * squared).exp() }
      })

      (across, down) = (min(x, side - 1 - x), min(y, side - 1 - y))
      Constraint { rates, room: rooms[min(across, down) * side + max(across, down)] }
    }),
  }
}

// Rounding can still defeat a corner there, which only costs time, as packing then takes over.
test "groups that mirror each other are nearly always settled, and then at the best loads" {
  var rng = random.new(1), settled = 0
  for _ in 0..20 {
    (side, falloff) = (6 + rng.below(7), 0.4 + rng.float())
    var corner = mirrored_square(edit rng, side, falloff).first_corner()
    for _ in 0..4 {
      listed = mirrored_square(edit rng, side, falloff)
      loads = corner.settle(listed) else break
      expect listed.all.all(each => math.dot(each.rates, loads) <= each.room + 1e-8)
      expect math.sum(loads).is_near(ceiling.most_kwh(listed.all), 0.01)
      settled += 1
    }
  }

  expect settled >= 70
}

test "slopes that have drifted too far are worked out afresh" {
  var rng = random.new(1)
  listed = mirrored_square(edit rng, 6, 1.0)
  var corner = listed.first_corner()
  expected = corner.settle(listed) else panic("there's a best corner")
  corner.slopes = corner.slopes.map(row => simd_math.scaled(row, 1.0 + 1e-8))
  corner.drift = corner.measure_drift()
  loads = corner.settle(listed) else panic("the corner is renewed")
  expect corner.drift < slight_drift
  for group, load in loads { expect load.is_near(expected[group], 1e-6) }
}

test "a search gives up on slopes that say nothing, and the corner is then settled from a new start" {
  var rng = random.new(1)
  listed = mirrored_square(edit rng, 6, 1.0)
  var corner = listed.first_corner()
  expected = corner.settle(listed) else panic("there's a best corner")
  corner.slopes = corner.slopes.map(row => simd_math.scaled(row, 100.0))

  var same = copy corner
  expect same.search(listed) fails :lost
  expect corner.settle(listed) == expected
}
