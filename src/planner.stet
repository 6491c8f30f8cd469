// Plans each month in turn.
import ./capacity { Solver }
import ./ground { Ground }
import ./network_rule
import ./readings { Summary }
import ./safe_split { SafeSplit }
import ./sharing { Request, Shares }
import ./site { Celsius, Site }
import ./store_first
import ./tables { Tables }
import ./watch

pub data Month<T> {
  shares: Shares,
  network_c: Celsius?,
  halvings: Size,  // of the groups' capacities, because rounding defeated the margin
  summary: Summary,
  kept: T,
  ground: ProofOnly<Ground>,  // at the end of the month
}

// Whether the field might have been able to take some of the demand that's unmet.
pub fn Month.may_fall_short<T>(self) -> Bool { @halvings > 0 and @shares.unmet != 0 }

// What's proved of a plan, or of the start of one.
pub spec fn keeps_rules<T>(
  site: Site,
  requests: [Request],
  networks: [Celsius?],
  months: [Month<T>],
) -> Bool {
  months.size <= requests.size and months.size <= networks.size and every index, month in months {
    month.shares.request == requests[index]
      and month.shares.loads.size == site.groups.size
      and month.shares.loads.sum() + month.shares.unmet == requests[index]
      and month.ground.month == index + 1
      and month.ground.has_taken(month.shares.loads.map(load => F64(load)))
      and month.ground.is_safe(site)
      and month.ground.is_summed_up_by(month.summary)
      and identical(month.network_c, networks[index])
      and if networks[index] is some(celsius) {
        network_rule.is_kept(month.ground, site, celsius, month.shares.loads)
      }
  }
}

// Only a summary of each month's temperatures is stored, and what `keep` takes from the ground.
// `networks` has each month's network temperature, if any, and `first` is the group that
// `--store-first` names.
pub fn plan<T: Owned>(
  site: Site,
  tables: Tables,
  requests: [Request],
  networks: [Celsius?],
  keep: fn(Ground) -> T,
  first: Size? = none,
) -> List<Month<T>> {
  require requests.size == tables.months, networks.size == tables.months
  proved require tables.tiling.lays_out(site)

  claim result.size == requests.size and keeps_rules(site, requests, networks, result)
  claim every month in result {
    kept_from(month.ground, keep) returns _
      and identical(month.kept, kept_from(month.ground, keep))
      and identical(month.ground.tables, tables)
  }

  var is_watched = List.filled(tables.tiles.size, false), attempts = 0
  loop {
    // A plan only stands if it's the one that watching every tile would give.
    (months, doubtful) = attempt(site, tables, requests, networks, is_watched, keep, first)
    if doubtful.is_empty() and months.size == requests.size { return months }

    attempts += 1
    watch.widen(edit is_watched, doubtful, attempts)
  }
}

// Plans until the requests end or a tile strays. Also returns the tiles that should have been
// watched.
fn attempt<T: Owned>(
  site: Site,
  tables: Tables,
  requests: [Request],
  networks: [Celsius?],
  is_watched: [Bool],
  keep: fn(Ground) -> T,
  first: Size? = none,
) -> (List<Month<T>>, List<Size>) {
  proved require tables.tiling.lays_out(site)

  claim keeps_rules(site, requests, networks, result.0)
  claim every month in result.0 {
    kept_from(month.ground, keep) returns _
      and identical(month.kept, kept_from(month.ground, keep))
      and identical(month.ground.tables, tables)
  }

  var ground = Ground(tables, site.soil.temperature_c, is_watched)
  var solver = Solver(ground, site), months = List<Month<T>>()
  for index, request in requests {
    if ground.has_strayed { break }
    months.push(plan_month(edit ground, edit solver, site, request, networks[index], first, keep))
  }

  (months, watch.doubtful_tiles(ground))
}

// This is given only its own month's request and network temperature, so that later ones can't
// affect it.
fn plan_month<T: Owned>(
  edit ground: Ground,
  edit solver: Solver,
  site: Site,
  request: Request,
  network_c: Celsius?,
  first: Size?,
  keep: fn(Ground) -> T,
) -> Month<T> {
  require not ground.has_strayed
  proved require ground.tables.tiling.lays_out(site)

  claim result.shares.request == request and result.shares.loads.size == site.groups.size
  claim ground.is_safe(site)
    and ground.month == old ground.month + 1
    and identical(ground.tables, old ground.tables)
  claim ground.has_taken(result.shares.loads.map(load => F64(load)))
    and ground.is_summed_up_by(result.summary)
  claim identical(result.network_c, network_c)
    and if network_c is some(celsius) {
      network_rule.is_kept(ground, site, celsius, result.shares.loads)
    }

  claim identical(result.ground, ground)
    and kept_from(ground, keep) returns _
    and identical(result.kept, kept_from(ground, keep))
  claim if first is some(group) and request > 0 {
    store_first.is_alone_if_safe(result.shares, network_c, group)
  }

  SafeSplit { shares, loads, halvings } = if first is some(group) and request > 0 {
    store_first.share(edit ground, edit solver, site, request, network_c, group)
  } else {
    safe_split.usual(edit ground, edit solver, site, request, network_c).0
  }

  summary = ground.take_loads(take loads)
  if network_c is some(celsius) { network_rule.confirm(ground, site, celsius, shares.loads) }
  Month {
    shares,
    network_c,
    halvings,
    summary,
    kept: kept_from(ground, keep),
    ground: proof_only(ground),
  }
}

// A claim can say that this call returns, but not that a closure's does.
fn kept_from<T: Owned>(ground: Ground, keep: fn(Ground) -> T) -> T { keep(ground) }
