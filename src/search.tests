import ./market { Conditions, Market }
import ./samples {
  CitySize, Riders, city_of, drawn_case, one_zone, rival_case, thrifty_case, with_fleet,
}
import ./search/plain {
  cut_together_plainly, free_zones, misses_at, plain_fares, plain_todays_fares, spaced_below,
}
import ./search/problems {
  Step, holding, holding_some, problem_in, problem_of, roomy, roomy_rivals, thrifty_problem,
  towns_problem, usual, with_zones,
}
import ./tariff { Tariff }

const single_steps = Int.max_value()

// Solves the market afresh, and works each wait out from the drivers who are waiting.
fn waits_at(problem: Problem, fares: [Int]) -> List<F64> {
  zones = equilibrium.solve(Market(problem.city, problem.conditions, fares)).zones
  List.filled_by(fares.size, at => {
    search = problem.city.routes[at][at].minutes / zones[at].waiting.sqrt()
    if zones[at].requests == 0.0 { 0.0 } else { problem.conditions.pickup_minutes + search }
  })
}

// Finds the fares, and checks each of the search's rules on them.
fn check_plan(problem: Problem) {
  plan = find_fares(problem)
  fares = plan.fares.map(fare => Int(fare))
  waits = waits_at(problem, fares)
  for at, wait in plan.waits {
    if wait is :minutes(shown) {
      expect 0.999 * waits[at] <= F64(shown.units) / 10.0 < waits[at] + 0.1
    }

    if wait.misses(6.0) { expect waits[at] > 6.0 } else { expect waits[at] < 6.001 }
  }

  // If any one free fare is lowered, its zone misses the target, or one that met it before does. A
  // short zone's fare may be lowered by any amount.
  for zone, fare in fares {
    if problem.held.get(problem.city.zones[zone].name) is some(held) {
      expect fare == held
      continue
    }

    expect not plan.waits[zone].misses(6.0) or fare + problem.tariff.step > problem.tariff.ceiling
    var lower_fares: List<Int> = [fare - problem.tariff.step]
    if plan.waits[zone].misses(6.0) { lower_fares += spaced_below(fare, problem.tariff) }
    for lower in lower_fares {
      if lower < problem.tariff.floor { continue }
      var cheaper = copy fares
      cheaper[zone] = lower
      after = waits_at(problem, cheaper)
      expect any at in 0..after.size { after[at] > 6.0 and (at == zone or waits[at] < 6.001) }
    }
  }

  // So does one that met it, after any cut in all the free zones that aren't short.
  for cheaper in cut_together_plainly(problem, fares) {
    after = waits_at(problem, cheaper)
    expect any at in 0..after.size { after[at] > 6.0 and waits[at] < 6.001 }
  }

  // If a free zone is short, today's fares leave a free one missing, or a held one that meets it
  // now.
  free = free_zones(problem)
  if free.any(at => plan.waits[at].misses(6.0)) {
    today = waits_at(problem, plain_todays_fares(problem))
    expect any at in 0..today.size { today[at] > 6.0 and (free.has(at) or waits[at] < 6.001) }
  }
}

test "the fare rises until just enough riders are put off" {
  // The target needs 25 drivers waiting, which leaves 25 for rides of 12 minutes. Those are 80% of
  // 2.6 requests a minute, and the 5 requests at Rp 10,000 fall to that at Rp 19,200.
  plan = find_fares(problem_in(one_zone(price_sensitivity: 1.0), 50))
  expect plan.fares == [19_500] and plan.waits == [:minutes(4.0)]
}

test "with plenty of drivers, the fare stays at the floor" {
  expect find_fares(problem_in(one_zone(price_sensitivity: 1.0), 200)).fares == [5_000]
}

test "with too few drivers, the fare stops at the ceiling" {
  plan = find_fares(problem_in(one_zone(price_sensitivity: 1.0), 30))
  expect plan.fares == [30_000] and plan.waits[0].misses(4.0)
}

test "a suburb pays more for the same ride, to cover the empty way back" {
  city = city_of([[(600.0, 10.0), (0.0, 20.0)], [(600.0, 10.0), (0.0, 10.0)]], 1.0)
  plan = find_fares(problem_in(city, 400))
  expect plan.fares[1] > plan.fares[0] + 3_000
  expect plan.waits.all(wait => not wait.misses(4.0))
}

test "a zone without riders stays at the floor, and one that no driver wants gets no wait" {
  far = city_of([
    [(600.0, 10.0), (0.0, 300.0), (0.0, 5.0)],
    [(60.0, 300.0), (0.0, 10.0), (0.0, 300.0)],
    [(0.0, 5.0), (0.0, 300.0), (0.0, 10.0)],
  ])
  plan = find_fares(problem_in(far, 200))
  expect plan.fares == [5_000, 30_000, 5_000]
  expect plan.waits[1] == :no_drivers and plan.waits[2] == :no_riders
}

test "a wait that's only just over the target misses it" {
  // 73 drivers make the wait 4 minutes exactly.
  fixed = Problem {
    ..problem_in(one_zone(), 72),
    tariff: Tariff { floor: 500, ceiling: 30_000, step: 30_000 },
  }

  expect find_fares(fixed).waits == [:minutes(4.1)]
  expect find_fares(Problem { ..fixed, conditions: with_fleet(73) }).waits == [:minutes(4.0)]
}

test "in a plausible city, the waits belong to the fares, and no fare could be a step lower" (
  seed: Int,
  size: CitySize<1, 4>,
  step: Step,
) {
  check_plan(
    problem_of(drawn_case(:plausible, seed, size).with_riders(each(Riders.all), seed), step)
  )
}

test "in a wild city, the waits belong to the fares, and no fare could be a step lower" (
  seed: Int,
  size: CitySize<1, 4>,
  step: Step,
) {
  check_plan(problem_of(drawn_case(:wild, seed, size).with_riders(each(Riders.all), seed), step))
}

test "where high fares empty a zone, it's short only if no lower fare works" (
  seed: Int,
  step: Step,
) {
  set_time_limit(120s)
  check_plan(thrifty_problem(seed, each(2..=5), step))
}

test "cities in which a climb overshoots are trimmed" {
  problem = problem_of(drawn_case(:plausible, each(57, 74, 162, 264), 4), :usual)
  var tries: Size = max_tries
  climbed = climb(problem, List.filled(4, problem.tariff.lowest()), single_steps, edit tries)
  expect find_fares(problem).fares.sum() < climbed.fares.sum()
  check_plan(problem)
}

test "a step of one rupiah finds the exact fare, however high the ceiling is" {
  tariff = Tariff { floor: 1, ceiling: each(30_000, 1_000_000, Int.max_value()), step: 1 }
  plan = find_fares(Problem { ..problem_in(one_zone(price_sensitivity: 1.0), 50), tariff })
  expect (plan.fares[0] - 19_200).abs() <= 10
}

test "long strides end within 2% of where single steps do" {
  case = drawn_case(:plausible, each(0..20), 4)
  problem = Problem { ..problem_of(case, :usual), tariff: Tariff { ..usual, step: 50 } }
  var tries: Size = max_tries
  climbed = climb(problem, List.filled(4, problem.tariff.lowest()), single_steps, edit tries)
  plain = trim_each_fare(problem, climbed, edit tries)
  expect total(find_fares(problem).fares) * 100 <= total(plain.fares) * 102
}

test "a ceiling that's never reached makes no difference" {
  problem = problem_of(drawn_case(:plausible, each(0..20), 4), :usual)
  plan = find_fares(problem)
  if plan.fares.any(fare => fare > 25_000) { return }
  endless = Problem { ..problem, tariff: Tariff { ..problem.tariff, ceiling: 1_000_000_000 } }
  expect find_fares(endless).fares == plan.fares
}

test "a zone whose drivers are all busy has a long wait, and isn't said to have no drivers" {
  swamped = problem_in(city_of([[(30_000.0, 10.0)]]), 60)
  expect find_fares(swamped).waits[0] is :minutes(wait) and wait > 700.0
}

test "a climb that's bound to end higher than the last isn't followed to its end" {
  routes = city_of([[(60.7, 7.0), (0.0, 23.0)], [(3.4, 23.0), (36.0, 10.0)]])
  city = with_zones(routes, [(18_000, 2.2), (8_000, 0.9)])
  var conditions = with_fleet(55)
  conditions.fuel_per_hour = 30_000.0
  conditions.patience_minutes = 15.0
  tariff = Tariff { floor: 6_000, ceiling: 1_000_000_000_000, step: 1 }
  plan = find_fares(Problem { city, conditions, tariff, target: 3.8 }, tries: 3_000)
  expect plan.waits == [:minutes(3.8), :minutes(3.8)]
}

test "a fare that's far too high isn't trimmed a rupiah at a time" {
  tariff = Tariff { floor: 1, ceiling: 1_000_000_000, step: 1 }
  problem = Problem { ..problem_in(one_zone(price_sensitivity: 1.0), 50), tariff }
  var tries: Size = 2_000
  plan = trim_each_fare(problem, problem.try_fares([tariff.ceiling]), edit tries)
  expect (plan.fares[0] - 19_200).abs() <= 10
}

test "a search that runs out of tries fails, and never ends on other fares" {
  // It climbs from Rp 5,000 to Rp 19,500 in steps of 500, and tries one step lower. Then it
  // tries the 29 cuts that could come off all the fares together.
  problem = problem_in(one_zone(price_sensitivity: 1.0), 50)
  expect find_fares(problem, tries: 60).fares == [19_500]
  expect find_fares(problem, tries: each(0..60)) fails OutOfTries {}
}

// The owner has decided on this limit, and README.md gives it.
expect max_tries == 100_000

test "two drivers for a trillion requests" {
  routes = city_of([[(4.45896996372556, 7_418.0), (0.0, 0.02)], [(4.6e11, 171.0), (9.4e11, 0.13)]])
  city = with_zones(routes, [(1_000, 0.13), (10_000, 0.0)])
  conditions = Conditions {
    fleet: 2,
    fuel_per_hour: 9_604.0,
    min_earnings_per_hour: 23.0,
    pickup_minutes: 0.0,
    patience_minutes: 0.39,
  }

  tariff = Tariff { floor: 4_554, ceiling: 467_292, step: 207 }
  expect find_fares(Problem { city, conditions, tariff, target: 5.3 }).waits[1].misses(5.3)
}

test "a short zone's lower fares count toward the tries, and so do today's" {
  // It climbs through 51 fares, and tries a step lower, the ladder's 40 lower fares and today's.
  problem = problem_in(one_zone(price_sensitivity: 1.0), 30)
  expect find_fares(problem, tries: 93).fares == [30_000]
  expect find_fares(problem, tries: each(52..93)) fails OutOfTries {}
}

test "a lower fare that can't be balanced is passed over, for the next one that works" {
  routes = city_of([[(8.5, 1.0), (11_000.0, 1_000.0)], [(100_000.0, 8.0), (350_000.0, 300.0)]])
  city = with_zones(routes, [(7_300, 28.0), (41_000, 0.17)])
  conditions = Conditions {
    ..with_fleet(28),
    fuel_per_hour: 2_000.0,
    min_earnings_per_hour: 3.0,
    patience_minutes: 17.0,
  }

  tariff = Tariff { floor: 2_000, ceiling: 28_000, step: 2_000 }
  problem = Problem { city, conditions, tariff, target: 20.0 }
  expect problem.try_fares([2_000, 28_000]) fails NoBalance {}
  expect find_fares(problem).fares == [10_000, 28_000]

  // The largest cut of the fares together was to those fares too. So are today's, if the same
  // riders are counted at Rp 2,000.
  var recounted = copy problem
  recounted.city.zones[0].base_fare = 2_000
  for edit route in recounted.city.routes[0] { route.trips_per_hour *= F64(3.65).pow(28.0) }
  expect recounted.try_fares(todays_fares(recounted)) fails NoBalance {}
  plan = find_fares(recounted)
  expect plan.fares == [10_000, 28_000] and plan.waits[1].misses(20.0)
}

test "a fare isn't trimmed to one that can't be balanced" {
  routes = city_of([[(8_700.0, 0.16), (0.0029, 73.0)], [(630.0, 2_000.0), (5.3e7, 0.12)]])
  city = with_zones(routes, [(17_000, 11.0), (3_300, 7.9)])
  conditions = Conditions {
    ..with_fleet(44_000),
    fuel_per_hour: 20_000.0,
    min_earnings_per_hour: 1_500.0,
    patience_minutes: 170.0,
  }

  tariff = Tariff { floor: 2_900, ceiling: 75_400, step: 2_900 }
  problem = Problem { city, conditions, tariff, target: 8.0 }
  expect problem.try_fares([11_600, 5_800]) fails NoBalance {}
  expect find_fares(problem).fares == [11_600, 8_700]
}

test "if there are drivers for only one of two short zones, the earlier one gets them" {
  routes = city_of([
    [(28.0, 16.0), (3.0, 21.0), (1.0, 18.0)],
    [(194.0, 40.0), (69.0, 14.0), (88.0, 31.0)],
    [(1.0, 15.0), (1.0, 31.0), (10.0, 15.0)],
  ])
  city = with_zones(routes, [(13_000, 2.2), (15_000, 1.7), (18_000, 2.1)])
  problem = Problem { city, conditions: with_fleet(228), tariff: roomy, target: 6.0 }
  expect find_fares(problem).fares == [12_000, 16_000, 60_000]
  expect find_fares(Problem { ..problem, city: city.reordered([2, 1, 0]) }).fares
    == [9_000, 16_000, 60_000]
}

test "a short zone is tried again once another's fare has come down" {
  routes = city_of([
    [(4.0, 18.0), (6.0, 42.0), (0.0, 15.0), (10.0, 20.0), (9.0, 22.0)],
    [(182.0, 32.0), (112.0, 17.0), (258.0, 34.0), (276.0, 35.0), (124.0, 44.0)],
    [(4.0, 45.0), (0.0, 35.0), (9.0, 18.0), (8.0, 26.0), (6.0, 15.0)],
    [(0.0, 21.0), (10.0, 25.0), (8.0, 25.0), (5.0, 16.0), (10.0, 35.0)],
    [(6.0, 32.0), (6.0, 44.0), (4.0, 38.0), (9.0, 16.0), (7.0, 14.0)],
  ])
  city =
    with_zones(routes, [(15_000, 2.0), (12_000, 2.0), (16_000, 2.5), (14_000, 1.6), (12_000, 2.3)])
  conditions = Conditions {
    ..with_fleet(369),
    min_earnings_per_hour: 15_000.0,
    patience_minutes: 30.0,
  }

  // No fare works for the first zone until the last has Rp 11,000, which can then be trimmed.
  problem = Problem { city, conditions, tariff: roomy, target: 6.0 }
  expect find_fares(problem).fares == [11_000, 25_000, 60_000, 60_000, 10_000]
  check_plan(problem)
}

test "a held fare stays, whether it's too low, too high or short, and takes one try" {
  (fleet, fare, misses) = each((50, 10_000, true), (50, 25_000, false), (30, 30_000, true))
  problem = holding(problem_in(one_zone(price_sensitivity: 1.0), fleet), [(0, fare)])
  plan = find_fares(problem, tries: 1)
  expect plan.fares == [fare] and plan.waits[0].misses(4.0) == misses
}

test "held fares stay, and no free fare could be a step lower" (
  seed: Int,
  size: CitySize<1, 4>,
  step: Step,
) {
  set_time_limit(120s)
  case = each(
    drawn_case(:plausible, seed, size),
    drawn_case(:wild, seed, size),
    thrifty_case(seed, size),
  )
  check_plan(holding_some(problem_of(case, step), seed))
}

test "around held fares, free zones get the fares that a plain search gives them" {
  seed = each(0..60)
  case = drawn_case(:plausible, seed, 4).with_riders(:varied, seed)
  problem = holding_some(problem_of(case, :usual), seed)
  expect find_fares(problem).fares.map(fare => Int(fare)) == plain_fares(problem)
}

test "fares aren't brought down together at the cost of a held zone that met the target" {
  // The climb ends on Rp 18,050 and 15,280. At Rp 17,650 and 15,080, both free zones would still
  // meet the target, but the held one wouldn't.
  rivals = problem_of(rival_case(86, 3).with_riders(:varied, 86), :fine)
  tariff = Tariff { floor: 8_000, ceiling: 60_000, step: 10 }
  problem = holding(Problem { ..rivals, tariff }, [(2, 9_450)])
  expect misses_at(problem, [17_650, 15_080, 9_450]) == [false, false, true]
  plan = find_fares(problem)
  expect plan.fares == [17_680, 15_090, 9_450] and not plan.waits[2].misses(6.0)
  check_plan(problem)
}

test "fares come down together as in a plain search, beside short zones and held ones" {
  // Few drawn cities have fares that can only come down together, but each of these does.
  (seed, has_held) = each((259, false), (299, false), (1_020, false), (390, true), (921, true))
  var problem = roomy_rivals(seed)
  if has_held { problem = holding_some(problem, seed) }
  expect find_fares(problem).fares.map(fare => Int(fare)) == plain_fares(problem)
  check_plan(problem)
}

test "among separate towns, a free zone is short only if today's fares don't work" (seed: Int) {
  problem = towns_problem(seed, each(2, 3))
  check_plan(each(problem, holding(problem, [(0, 15_000)])))
}

test "today's fares are taken and brought down as in a plain search" {
  problem = towns_problem(each(0..24), 3)
  asked = each(problem, holding(problem, [(0, 15_000)]))
  expect find_fares(asked).fares.map(fare => Int(fare)) == plain_fares(asked)
}

test "today's fares may leave a held zone over the target, but mustn't put it there" {
  over_already = holding(towns_problem(108, 3), [(0, 8_000)])
  expect misses_at(over_already, [8_000, 60_000, 8_000]) == [true, true, false]
  expect misses_at(over_already, [8_000, 16_000, 14_000]) == [true, false, false]
  expect not find_fares(over_already).waits[1].misses(6.0)

  meeting = holding(towns_problem(246, 3), [(0, 8_000)])
  expect misses_at(meeting, [8_000, 60_000, 11_000]) == [false, true, false]
  expect misses_at(meeting, [8_000, 16_000, 16_000]) == [true, false, false]
  expect find_fares(meeting).fares == [8_000, 60_000, 11_000]
}
