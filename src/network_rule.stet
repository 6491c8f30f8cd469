// The rule for a month that has a network temperature: a group only draws heat with its fluid at or
// above that temperature, and only stores heat with its fluid at or below it. A group that rests
// isn't bound.
import ./ground { Ground }
import ./site { Celsius, Site }

// Whether the last month that the ground took kept the rule.
pub spec fn is_kept(ground: Ground, site: Site, network_c: Celsius, loads: [Int]) -> Bool {
  loads.size == site.groups.size and every index, group in site.groups {
    (if loads[index] < 0 { ground.group_fluid_c(group) >= network_c })
      and if loads[index] > 0 { ground.group_fluid_c(group) <= network_c }
  }
}

// How many degrees this month's loads may add to each group's fluid, or take away from it if they
// draw heat.
pub fn rooms(ground: Ground, site: Site, network_c: Celsius, is_storing: Bool) -> List<F64> {
  ground.group_fluids_with(site, List.filled(site.groups.size, 0))
    .map(at_rest => ground.room_in(gap(at_rest, network_c, is_storing)))
}

// Returns the working groups that this month's loads would take into the margin or past it.
pub fn unsuited(ground: Ground, site: Site, network_c: Celsius, loads: [Int]) -> List<Size> {
  var found = List<Size>()
  for group, fluid_c in ground.group_fluids_with(site, loads) {
    is_clear = gap(fluid_c, network_c, loads[group] > 0) >= ground.margin()
    if loads[group] != 0 and not is_clear { found.push(group) }
  }

  found
}

fn gap(fluid_c: F64, network_c: Celsius, is_storing: Bool) -> F64 {
  if is_storing { network_c - fluid_c } else { fluid_c - network_c }
}

// The last line of defense, which looks at the temperatures that are reported.
pub fn confirm(ground: Ground, site: Site, network_c: Celsius, loads: [Int]) {
  require loads.size == site.groups.size

  claim is_kept(ground, site, network_c, loads)

  for group, fluid_c in ground.group_fluids(site) {
    is_usable = if loads[group] > 0 { fluid_c <= network_c } else { fluid_c >= network_c }
    if loads[group] != 0 and not is_usable {
      panic("a group only works at a temperature that the network can use")
    }
  }
}
