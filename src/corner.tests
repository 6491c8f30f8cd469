import math
import random
import ./ceiling
import ./packing { Constraint }

type Listed { all: List<Constraint> }

Listed is Constraints {
  fn write_rates(self, number: Size, edit out: [Row]) {
    for group, rate in @all[number].rates { out[group / lanes][group % lanes] = rate }
  }

  fn room(self, number: Size) -> F64 {
    @all[number].room + packing.tie_breaker(F64(number), @all.size)
  }

  fn overfilled(self, loads: [F64]) -> List<Size> {
    var found = List<Size>()
    for number, each in @all {
      if math.dot(each.rates, loads) > @room(number) + noise { found.push(number) }
    }

    found
  }
}

fn Listed.first_corner(self) -> Corner {
  Corner(List.filled_by(@all[0].rates.size, group => {
    @all.map(each => each.rates[group]).max() else 0.0
  }))
}

fn follow_changing_rooms(seed: u64) {
  var rng = random.new(seed)
  groups = 1 + rng.below(40)
  var listed = Listed {
    all: List.filled_by(groups + rng.below(60), number => Constraint {
      rates: List.filled_by(groups, group => {
        own = if group == number % groups { 1e-3 } else { 0.0 }
        own + 1e-4 * (-10.0 * rng.float()).exp()
      }),
      room: 0.0,
    }),
  }

  var corner = listed.first_corner()
  for _ in 0..4 {
    // Some rooms are so small that a group gets nothing.
    for edit each in listed.all { each.room = 0.1 + 50.0 * rng.float() }
    loads = corner.settle(listed) else panic("there's one best corner")
    expect math.sum(loads).is_near(ceiling.most_kwh(listed.all), 0.01)
    for group, expected in packing.largest_loads(groups, listed.all) {
      expect loads[group].is_near(expected, 1e-4)
    }
  }
}

test "as the rooms change, the loads are the best, and those that packing finds afresh" (
  seed: u64,
) {
  follow_changing_rooms(seed)
}

test "loads are corrected when the slopes have drifted, or have missed a bound" {
  follow_changing_rooms(each(6, 16, 5_895_903_124_473_554_817))
}

test "a bound that rounding breaks on the way doesn't stop the search" {
  follow_changing_rooms(each(23_982, 1_435_567_292))
}

test "a tie is left to packing" {
  listed = Listed { all: [Constraint { rates: [2.0, 2.0], room: 6.0 }] }
  var corner = listed.first_corner()
  expect corner.settle(listed) is none
}
