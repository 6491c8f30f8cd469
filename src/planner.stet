// Plans each month in turn. It finds the most that the groups could take together, and scales that
// down to the request, which leaves the worst-off hole as much of its room as possible.
import ./ground { Checkpoint, Ground, Reading }
import ./capacity { Solver }
import ./sharing { Request, Shares }
import ./site { Site }
import ./tables { Tables }

// After this many plans that didn't stand, every tile is watched.
const max_attempts = 6

pub data Month { shares: Shares, readings: List<Reading> }

// Every hole has a reading, and both its wall and its fluid are within its limits.
spec fn is_safe(site: Site, readings: [Reading]) -> Bool {
  readings.size == site.holes.size and every index, hole in site.holes {
    hole.limits.min_c <= readings[index].wall_c <= hole.limits.max_c
      and hole.limits.min_c <= readings[index].fluid_c <= hole.limits.max_c
  }
}

pub fn plan(site: Site, requests: [Request]) -> List<Month> {
  require requests.size >= 1

  claim result.size == requests.size
  claim every index, month in result {
    month.shares.request == requests[index]
      and month.shares.loads.size == site.groups.size
      and month.shares.loads.sum() + month.shares.unmet == requests[index]
  }

  claim every month in result { is_safe(site, month.readings) }

  tables = Tables(site, requests.size)
  var is_watched = List.filled(tables.tiles.size, false), attempts = 0
  loop {
    var ground = Ground(tables, site.soil.temperature_c, is_watched)
    var solver = Solver(ground, site), months = List<Month>()
    for request in requests {
      if ground.has_strayed { break }
      months.push(plan_month(edit ground, edit solver, site, request))
    }

    // A plan only stands if it's the one that watching every tile would give.
    doubtful = ground.doubtful_tiles()
    if doubtful.is_empty() and months.size == requests.size { return months }

    attempts += 1
    for tile in doubtful { is_watched[tile] = true }
    if attempts >= max_attempts or 2 * is_watched.count(each => each) > is_watched.size {
      is_watched.fill(true)
    }
  }
}

// This is given only its own month's request, so that later ones can't affect it.
fn plan_month(edit ground: Ground, edit solver: Solver, site: Site, request: Request) -> Month {
  claim result.shares.request == request and result.shares.loads.size == site.groups.size
  claim is_safe(site, result.readings)

  // Later months are seldom what limits a load, so each is only added once it has been breached.
  var later = List<Checkpoint>()
  var trust = 1.0
  loop {
    capacities = solver.capacities(ground, site, later, request, trust)
    shares = sharing.share(request, capacities)
    match ground.try_loads(shares.loads) {
      :taken(readings) => {
        check_limits(site, readings)
        return Month { shares, readings }
      }
      :refused(breaches) => {
        fresh = breaches.filter(breach => breach.delay > 0 and not later.has(breach))

        // Only a gross rounding error could breach what's watched. Backing off then ends in a rest
        // at worst.
        if fresh.is_empty() { trust /= 2.0 }
        later.append(fresh)
      }
    }
  }
}

// The last line of defense, which relies on none of the vector code.
fn check_limits(site: Site, readings: [Reading]) {
  claim is_safe(site, readings)

  if readings.size != site.holes.size { panic("every hole has a reading") }
  for index, hole in site.holes {
    if not (hole.limits.allow(readings[index].wall_c)
        and hole.limits.allow(readings[index].fluid_c)) {
      panic("the ground only takes loads that keep every hole within its limits")
    }
  }
}
