// Shares a month's request in the usual way. It finds the most that the groups could take together,
// and scales that down to the request, which leaves the worst-off hole as much of its room as
// possible. The solver only proposes, and the ground decides what's safe.
import ./capacity { Lookahead, Solver }
import ./ground { Ground, SafeLoads }
import ./network_rule
import ./sharing { Capacity, Request, Shares }
import ./site { Celsius, Site }

// Shares that the ground is ready to take.
pub data SafeSplit {
  shares: Shares,
  loads: SafeLoads,
  halvings: Size = 0,  // of the groups' capacities, because rounding defeated the margin
}

// Whether the shares are of this request, and are the very loads that were found to be safe.
pub spec fn SafeSplit.is_of(self, site: Site, request: Request) -> Bool {
  @shares.request == request
    and @shares.loads.size == site.groups.size
    and identical(@loads.kwh, @shares.loads.map(load => F64(load)))
}

// Also returns the groups' *capacities*, which are the largest loads that it shared by.
pub fn usual(
  edit ground: Ground,
  edit solver: Solver,
  site: Site,
  request: Request,
  network_c: Celsius?,
) -> (SafeSplit, List<Capacity>) {
  claim result.0.is_of(site, request) and result.1.size == site.groups.size
  claim result.0.shares.unmet.abs() == max(request.abs() - result.1.sum(), 0)
  claim every group, load in result.0.shares.loads { load.abs() <= result.1[group] }
  claim identical(ground.tables, old ground.tables) and ground.month == old ground.month

  var ahead = Lookahead(), halvings: Size = 0
  loop {
    largest = solver.largest_loads(ground, site, request, network_c, edit ahead)
    capacities = List.filled_by(site.groups.size, group => halved(largest[group], halvings))
    shares = sharing.share(request, capacities)

    // The solver always has the network's conditions, so only a gross rounding error could break
    // one.
    if network_c is some(celsius)
        and not network_rule.unsuited(ground, site, celsius, shares.loads).is_empty() {
      halvings += 1
      continue
    }

    breaches = match ground.try_loads(shares.loads) {
      :safe(loads) => return (SafeSplit { shares, loads, halvings }, capacities)
      :refused(found) => found
    }

    // Only a gross rounding error could breach a checkpoint that the solver had. Backing off then
    // ends in a rest at worst.
    fresh = breaches.filter(breach => breach.delay > 0 and not ahead.has(breach))
    if fresh.is_empty() { halvings += 1 }
    for point in fresh { ahead.add(ground, site, point) }
  }
}

fn halved(kwh: F64, times: Size) -> Capacity {
  Capacity((0.5.powi(times) * kwh).to_int() else panic("a load is a number"))
}
