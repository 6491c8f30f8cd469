// A slow, obvious model, which shares no arithmetic with the program. It even uses another formula:
// it adds up point sources along a hole, less their mirror images above the surface.
import math { pi }
import ./site { Site }

const seconds_per_month = 2_629_800.0

// Integrates weight(z) * erfc(d / spread) / d, where d = hypot(distance, z), by Simpson's rule.
// Taking z = distance * sinh(u) smooths the sharp peak at z = 0.
fn integrate(distance: F64, spread: F64, from: F64, to: F64, weight: fn(F64) -> F64) -> F64 {
  farthest = 6.0 * spread  // erfc(6) is 2e-17.
  if distance.hypot(from) > farthest { return 0.0 }

  steps = 600
  start = (from / distance).asinh()
  width = ((min(to, farthest) / distance).asinh() - start) / F64(steps)
  var total = 0.0
  for step in 0..=steps {
    u = start + width * F64(step)
    times = if step == 0 or step == steps { 1.0 } else if step % 2 == 1 { 4.0 } else { 2.0 }
    total += times * weight(distance * u.sinh()) * (distance * u.cosh() / spread).erfc()
  }

  total * width / 3.0
}

// The mean rise along a hole, after a hole at that distance has taken a watt per meter for so long.
fn steady_rise(site: Site, distance: F64, months: Int) -> F64 {
  if months == 0 { return 0.0 }

  diffusivity = site.soil.conductivity_w_mk / site.soil.heat_capacity_mj_m3k / 1e6
  spread = 2.0 * (diffusivity * F64(months) * seconds_per_month).sqrt()
  length = site.bore.length_m
  near = 2.0 * site.bore.top_m
  (middle, far) = (near + length, near + 2.0 * length)
  real = integrate(distance, spread, 0.0, length, z => 2.0 * (length - z))
  image = integrate(distance, spread, near, middle, z => z - near)
    + integrate(distance, spread, middle, far, z => far - z)
  (real - image) / (4.0 * pi * site.soil.conductivity_w_mk * length)
}

// A hole warms its own wall from one radius away.
fn distance_between(site: Site, from: Size, to: Size) -> F64 {
  (source, target) = (site.holes[from], site.holes[to])
  if from == to {
    site.bore.radius_m
  } else {
    (target.x_m - source.x_m).hypot(target.y_m - source.y_m)
  }
}

pub data Reading { wall_c: F64, fluid_c: F64 }

// Returns each hole's temperatures at the end of each month, given each group's load in each month.
pub fn temperatures(site: Site, loads: [List<Int>]) -> List<List<Reading>> {
  watts_per_meter = loads.map(month => {
    var by_hole = List.filled(site.holes.size, 0.0)
    for index, group in site.groups {
      joules = F64(month[index]) * 3.6e6 / F64(group.members.size)
      for member in group.members {
        by_hole[member] = joules / seconds_per_month / site.bore.length_m
      }
    }

    by_hole
  })

  start = Reading { wall_c: site.soil.temperature_c, fluid_c: 0.0 }
  var readings = List.filled(loads.size, List.filled(site.holes.size, start))
  var rises_by_distance = Map<u64, List<F64>>()
  for to in 0..site.holes.size {
    for from in 0..site.holes.size {
      distance = distance_between(site, from, to)
      rises = rises_by_distance.get_or_insert_by(distance.bits(), () => {
        List.filled_by(loads.size + 1, months => steady_rise(site, distance, months))
      })

      for now in 0..loads.size {
        for then in 0..=now {
          pulse = rises[now - then + 1] - rises[now - then]
          readings[now][to].wall_c += watts_per_meter[then][from] * pulse
        }
      }
    }
  }

  for now, edit month in readings {
    for hole, edit reading in month {
      reading.fluid_c = reading.wall_c + watts_per_meter[now][hole] * site.bore.resistance_mk_w
    }
  }

  readings
}

// Returns each group's fluid, given each hole's temperatures in one month.
pub fn group_fluids(site: Site, readings: [Reading]) -> List<F64> {
  site.groups.map(group => {
    math.sum_of(group.members, hole => readings[hole].fluid_c) / F64(group.members.size)
  })
}

// How much a kilowatt-hour warms the fluid, by delay, then hole, then group.
pub fn warming(site: Site, months: Int) -> List<List<List<F64>>> {
  var rates = List.filled(months, List.filled(site.holes.size, List.filled(site.groups.size, 0.0)))
  var rises_by_distance = Map<u64, List<F64>>()
  for index, group in site.groups {
    watts_per_meter = 3.6e6 / F64(group.members.size) / seconds_per_month / site.bore.length_m
    for from in group.members {
      rates[0][from][index] += watts_per_meter * site.bore.resistance_mk_w
      for to in 0..site.holes.size {
        distance = distance_between(site, from, to)
        rises = rises_by_distance.get_or_insert_by(distance.bits(), () => {
          List.filled_by(months + 1, month => steady_rise(site, distance, month))
        })

        for delay, edit by_hole in rates {
          by_hole[to][index] += watts_per_meter * (rises[delay + 1] - rises[delay])
        }
      }
    }
  }

  rates
}
