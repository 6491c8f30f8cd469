// `--store-first`, which stores heat in one group, the *first* group, before the others.
import ./capacity { Solver }
import ./first_load { Objection, Verdict }
import ./ground { Checkpoint, Ground, SafeLoads }
import ./network_rule
import ./problem { Problem, constraint_of, group_rates, rates_at }
import ./safe_split { SafeSplit }
import ./sharing { Request, Shares }
import ./site { Celsius, Site }

// The request was tried on the first group alone, and if that was safe, it's how it was shared.
pub spec fn is_alone_if_safe(shares: Shares, network_c: Celsius?, first: Size) -> Bool {
  any judge(_, _, judged_c, tried) returned verdict {
    identical(judged_c, network_c)
      and tried.request == shares.request
      and tried.is_all_for(first)
      and if verdict is :safe(_) { shares.is_all_for(first) }
  }
}

// Shares a request to store heat, by the three steps in README.md.
pub fn share(
  edit ground: Ground,
  edit solver: Solver,
  site: Site,
  request: Request,
  network_c: Celsius?,
  first: Size,
) -> SafeSplit {
  require first < site.groups.size, request > 0

  claim result.is_of(site, request)
  claim identical(ground.tables, old ground.tables) and ground.month == old ground.month
  claim is_alone_if_safe(result.shares, network_c, first)

  // The option costs the month no heat, and never takes any from the first group.
  claim result.shares.is_all_for(first)
    or any safe_split.usual(network_c: usual_c) returned (usual, _) {
      identical(usual_c, network_c)
        and usual.is_of(site, request)
        and result.shares.unmet == usual.shares.unmet
        and result.shares.loads[first] >= usual.shares.loads[first]
    }

  // 1. If the first group can safely take the whole request alone, it does.
  alone = sharing.all_for(first, request, site.groups.size)
  if judge(edit ground, site, network_c, alone) is :safe(loads) {
    return SafeSplit { shares: alone, loads }
  }

  // 2. If the field can't meet the request, it's shared as usual.
  (usual, capacities) = safe_split.usual(edit ground, edit solver, site, request, network_c)
  if usual.shares.unmet > 0 { return usual }

  // 3. The first group gets the most that's safe, with the rest shared by the others' capacities.
  (shares, loads) = first_load.largest(first, usual.shares, capacities, tried => {
    judge(edit ground, site, network_c, tried)
  }) else return usual

  SafeSplit { shares, loads, halvings: usual.halvings }
}

// Holds shares to the network's rule, the present month's limits and then the later ones.
fn judge(
  edit ground: Ground,
  site: Site,
  network_c: Celsius?,
  shares: Shares,
) -> Verdict<SafeLoads> {
  claim identical(ground.tables, old ground.tables) and ground.month == old ground.month
  claim if result is :safe(loads) { identical(loads.kwh, shares.loads.map(load => F64(load))) }

  if network_c is some(celsius) {
    unsuited = network_rule.unsuited(ground, site, celsius, shares.loads)
    if not unsuited.is_empty() {
      return :refused(network_objections(ground, site, celsius, unsuited))
    }
  }

  // The ground counts all that it tries toward its outlook, where wild loads would put it in doubt.
  kwh = shares.loads.map(load => F64(load))
  holes = Problem { ground, site, is_storing: true }.overfilled_holes(kwh)
  if not holes.is_empty() {
    return :refused(limit_objections(ground, site, holes.map(hole => Checkpoint {
      hole,
      delay: 0,
    })))
  }

  match ground.try_loads(shares.loads) {
    :safe(loads) => :safe(loads)
    :refused(breaches) => :refused(limit_objections(ground, site, breaches))
  }
}

fn network_objections(
  ground: Ground,
  site: Site,
  network_c: Celsius,
  groups: [Size],
) -> List<Objection> {
  rooms = network_rule.rooms(ground, site, network_c, true)
  groups.map(group => {
    rates = group_rates(ground, site, site.groups[group])
    Objection { constraint: constraint_of(site, rates, rooms[group]), group }
  })
}

fn limit_objections(ground: Ground, site: Site, points: [Checkpoint]) -> List<Objection> {
  points.map(point => Objection {
    constraint: constraint_of(site, rates_at(ground, site, point), ground.room(point, true)),
  })
}
