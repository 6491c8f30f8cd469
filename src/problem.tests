import ./network { Conditions, Role }
import ./samples { grid }
import ./tables { Tables }

test "the holes are numbered first, then any rules for the network, and then the later limits" {
  site = grid(3, 3, 1)
  tables = Tables(site, 12)
  ground = Ground(tables, site.soil.temperature_c, [true])
  point = Checkpoint { hole: 2, delay: 5 }
  later = [Later { point, rates: rates_at(ground, site, point) }]
  (rates, rooms, roles) = ([group_rates(ground, site, site.groups[0])], [1.0], [Role.working])
  choice = Choice { conditions: Conditions { rates, rooms }, roles }

  has_network = each(false, true)
  problem = Problem {
    ground,
    site,
    is_storing: true,
    later,
    choice: if has_network { choice } else { none },
  }

  for_network: List<Rule> = if has_network { [:network(0), :network(1)] } else { [] }
  expected = List.filled_by(3, hole => Rule.present(hole)) + for_network + [Rule.later(0)]
  expect List.filled_by(problem.size(), number => problem.rule_at(number)) == expected
  for number, rule in expected { expect problem.number_of(rule) == number }
}
