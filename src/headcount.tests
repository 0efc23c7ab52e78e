import ./equilibrium
import ./market { Market }
import ./samples { CitySize, Riders, commute, priced_case, with_fleet }

test "drivers who are left over go to the largest remainders, and then to the first" {
  expect apportion(10, [1.4, 0.0, 2.7, 5.9]) == [1, 0, 3, 6]
  expect apportion(2, [0.5, 0.5, 0.5]) == [1, 1, 0]
  expect apportion(0, [0.0, 0.0]) == [0, 0]
  expect apportion(1_000_000_000_000_040, [40.0, 1e15]) == [40, 1_000_000_000_000_000]
  expect apportion(Int.max_value(), [1e-300, 1e300]) == [0, Int.max_value()]
}

test "each count is in its own column" {
  outcome = equilibrium.solve(Market(commute(), with_fleet(173), [10_000, 10_000]))
  counts = count_drivers(outcome, 173)
  expect counts.zones[0] == ZoneCount { waiting: 25, with_rider: 88, riding_in: 60 }
  expect counts.zones[1].total() == 0 and counts.offline == 0
}

test "each count is close to the average that it stands for" (seed: Int, size: CitySize<1, 7>) {
  case = priced_case(:wild, seed, size).with_riders(each(Riders.all), seed)
  outcome = equilibrium.solve(Market(case.city, case.conditions, case.fares))
  counts = count_drivers(outcome, case.conditions.fleet)
  expect (F64(counts.offline) - outcome.offline).abs() <= 1.0 + 1e-3 * outcome.offline
  for at, zone in outcome.zones {
    count = counts.zones[at]
    slack = 1.0 + 1e-3 * zone.drivers()
    expect (F64(count.total()) - zone.drivers()).abs() <= slack
    expect (F64(count.waiting) - zone.waiting).abs() <= 1.0 + slack
    expect (F64(count.riding_in) - zone.riding_in).abs() <= 1.0 + slack
  }
}

test "each total is its exact share of the fleet, rounded up or down" (
  seed: Int,
  size: CitySize<1, 7>,
) {
  case = priced_case(:wild, seed, size).with_riders(:varied, seed)
  outcome = equilibrium.solve(Market(case.city, case.conditions, case.fares))
  counts = count_drivers(outcome, case.conditions.fleet)
  scale = F64(case.conditions.fleet) / (outcome.working() + outcome.offline)
  exact = outcome.zones.map(zone => zone.drivers() * scale) + [outcome.offline * scale]
  shown = counts.zones.map(count => count.total()) + [counts.offline]
  errors = List.filled_by(shown.size, at => F64(shown[at]) - exact[at]).sorted_by(error => error)

  // By largest remainder, moving one driver couldn't bring the counts closer.
  expect errors[errors.size - 1] - errors[0] <= 1.0 + 1e-6
}

test "offline drivers get no more than their share of a large fleet" {
  outcome = equilibrium.solve(Market(commute(), with_fleet(173), [10_000, 10_000]))
  half_offline = Equilibrium { ..outcome, offline: outcome.working() }
  expect count_drivers(half_offline, 1_000_000).offline == 500_000
}
