import ./samples { city_of, one_zone, with_fleet }

const usual = Tariff { floor: 5_000, ceiling: 30_000, step: 500 }

fn problem_in(take city: City, fleet: Int) -> Problem {
  Problem { city, conditions: with_fleet(fleet), tariff: usual, target: 4.0 }
}

test "the fare rises until just enough riders are put off" {
  // The target needs 25 drivers waiting, which leaves 25 for rides of 12 minutes. Those are 80% of
  // 2.6 requests a minute, and the 5 requests at Rp 10,000 fall to that at Rp 19,200.
  plan = problem_in(one_zone(price_sensitivity: 1.0), 50).find_fares()
  expect plan.fares == [19_500] and plan.waits == [:minutes(4.0)]
}

test "with plenty of drivers, the fare stays at the floor" {
  expect problem_in(one_zone(price_sensitivity: 1.0), 200).find_fares().fares == [5_000]
}

test "with too few drivers, the fare stops at the ceiling" {
  plan = problem_in(one_zone(price_sensitivity: 1.0), 30).find_fares()
  expect plan.fares == [30_000] and plan.waits[0].misses(4.0)
}

test "a suburb pays more for the same ride, to cover the empty way back" {
  city = city_of([[(600.0, 10.0), (0.0, 20.0)], [(600.0, 10.0), (0.0, 10.0)]], 1.0)
  plan = problem_in(city, 400).find_fares()
  expect plan.fares[1] > plan.fares[0] + 3_000
  expect plan.waits.all(wait => not wait.misses(4.0))
}

test "a zone without riders stays at the floor, and one that no driver wants gets no wait" {
  far = city_of([
    [(600.0, 10.0), (0.0, 300.0), (0.0, 5.0)],
    [(60.0, 300.0), (0.0, 10.0), (0.0, 300.0)],
    [(0.0, 5.0), (0.0, 300.0), (0.0, 10.0)],
  ])
  plan = problem_in(far, 200).find_fares()
  expect plan.fares == [5_000, 30_000, 5_000]
  expect plan.waits[1] == :no_drivers and plan.waits[2] == :no_riders
}

test "a wait that's only just over the target misses it" {
  // 73 drivers make the wait 4 minutes exactly.
  fixed = Problem {
    ..problem_in(one_zone(), 72),
    tariff: Tariff { floor: 500, ceiling: 30_000, step: 30_000 },
  }

  expect fixed.find_fares().waits == [:minutes(4.1)]
  expect Problem { ..fixed, conditions: with_fleet(73) }.find_fares().waits == [:minutes(4.0)]
}
