import ./plain
import ./samples { grid }
import ./tables { Tables }

test "only a working group has to keep the margin from the network" {
  (site, sign) = (grid(4, 2, 2), each(1, -1))
  loads: List<Int> = [sign * 1000, 0]
  fluid_c = plain.group_fluids(site, plain.temperatures(site, [loads])[0])[0]
  networks = [2e-5, 5e-6, -5.0].map(gap => Celsius(fluid_c + F64(sign) * gap))
  tables = Tables(site, 1)
  ground = Ground(tables, site.soil.temperature_c, [false])
  expect networks.map(network_c => unsuited(ground, site, network_c, loads)) == [[], [0], [0]]
  expect networks.all(network_c => unsuited(ground, site, network_c, [0, 0]).is_empty())
}
