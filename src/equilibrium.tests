import ./market { Commission, Conditions }
import ./samples {
  CitySize, PricedCase, Realism, Riders, city_of, commute, one_zone, priced_case, with_fleet,
}

fn is_close(found: F64, expected: F64) -> Bool {
  (found - expected).abs() <= 1e-3 * (expected.abs() + 1.0)
}

test "one zone, worked by hand" {
  // Four rides a minute, of 2 + 10 minutes each, keep 48 drivers busy.
  found = solve(Market(one_zone(), with_fleet(25 + 48), [10_000]))
  zone = found.zones[0]
  expect is_close(zone.rides, 4.0) and is_close(zone.search_minutes, 2.0)
  expect is_close(zone.waiting, 25.0) and is_close(zone.with_rider, 48.0) and zone.riding_in == 0.0
  expect is_close(found.takings, 40_000.0) and is_close(found.fuel, 4_800.0)
  expect is_close(found.offline, 0.0)
}

test "drivers ride back empty to where the riders are" {
  // Each ride takes 2 + 20 minutes, and the way back takes 15.
  found = solve(Market(commute(), with_fleet(25 + 88 + 60), [10_000, 10_000]))
  suburb = found.zones[0]
  expect is_close(suburb.waiting, 25.0) and is_close(suburb.with_rider, 88.0)
  expect is_close(suburb.riding_in, 60.0) and is_close(suburb.arrivals[1], 4.0)
  expect is_close(found.fuel, 14_800.0)
  expect found.zones[1].rides == 0.0 and found.zones[1].waiting == 0.0
}

test "nobody works if the fare doesn't cover the fuel there and back" {
  found = solve(Market(commute(), with_fleet(100), [3_000, 3_000]))
  expect is_close(found.working(), 0.0) and is_close(found.offline, 100.0)
}

test "spare drivers go offline, until the rest earn the least that they accept" {
  found = solve(Market(one_zone(), with_fleet(10_000), [10_000]))
  expect found.offline > 7_000.0
  expect is_close((found.takings - found.fuel) / found.working() * 60.0, 1_000.0)
}

test "nobody works if what's left after the commission doesn't cover the fuel" {
  // The fuel there and back costs Rp 3,700.
  (commission, is_worthwhile) = each((55, true), (63, false))
  found = solve(Market(commute(), Conditions { ..with_fleet(100), commission }, [10_000, 10_000]))
  expect is_close(found.offline, if is_worthwhile { 0.0 } else { 100.0 })
}

test "the least that drivers accept is what they take home" {
  // 73 drivers serve 240 riders an hour, and keep Rp 1,800,000 less Rp 288,000 of fuel.
  conditions = Conditions {
    ..with_fleet(100),
    commission: 25,
    min_earnings_per_hour: 1_512_000.0 / 73.0,
  }

  found = solve(Market(one_zone(), conditions, [10_000]))
  expect is_close(found.offline, 27.0) and is_close(found.takings, 40_000.0)
}

test "numbers that overflow a float are a failure" {
  expect solve(Market(one_zone(500.0), with_fleet(10), [1])) fails NoBalance {}
}

test "the check of the flows notices a driver who appears or vanishes" {
  case = priced_case(:plausible, each(0..5), 4)
  market = Market(case.city, case.conditions, case.fares)
  found = solve(market)
  expect found.balances_flows(market)
  (at, from) = (each(0..4), each(0..4))
  slip = each(2e-5, -2e-5, 0.0 / 0.0) * found.zones.sum(zone => zone.rides)

  // The zone gets as many drivers as before, but from the wrong places.
  var misplaced = copy found
  misplaced.zones[at].arrivals[from] += slip
  misplaced.zones[at].arrivals[(from + 1) % 4] -= slip
  expect not misplaced.balances_flows(market)

  // As many leave each zone as before, but they go where there's no ride for them.
  var misdirected = copy found
  misdirected.zones[at].arrivals[from] += slip
  misdirected.zones[(at + 1) % 4].arrivals[from] -= slip
  expect not misdirected.balances_flows(market)
}

test "the check of the fleet allows 0.01%" {
  market = Market(one_zone(), with_fleet(10_000), [10_000])
  var found = solve(market)
  (stray, is_allowed) = each((0.9, true), (-0.9, true), (1.1, false), (-1.1, false))
  found.offline = 10_000.0 - found.working() + stray
  expect found.fills_fleet(market) == is_allowed
}

test "the check of the rides notices more than were asked for, or fewer than none" {
  var found = solve(Market(commute(), with_fleet(173), [10_000, 10_000]))
  expect found.keeps_to_requests()
  at = each(0, 1)
  found.zones[at].rides = each(found.zones[at].requests + 1e-9, -1e-9, 0.0 / 0.0)
  expect not found.keeps_to_requests()
}

// The audit below checks an answer against the city's own numbers. It's written from the model in
// README.md, and shares no formula with the solver.

fn share_going(case: PricedCase, from: Int, to: Int) -> F64 {
  all = case.city.routes[from].sum(route => route.trips_per_hour)
  if all == 0.0 { 0.0 } else { case.city.routes[from][to].trips_per_hour / all }
}

fn ride_minutes(case: PricedCase, from: Int) -> F64 {
  var minutes: F64 = case.conditions.pickup_minutes
  for to, route in case.city.routes[from] { minutes += share_going(case, from, to) * route.minutes }
  minutes
}

fn after_commission(case: PricedCase, paid: F64) -> F64 {
  paid - paid * F64(case.conditions.commission) / 100.0
}

fn empty_minutes(case: PricedCase, from: Int, to: Int) -> F64 {
  if from == to { 0.0 } else { case.city.routes[from][to].minutes }
}

// Whether one driver, who finds everyone else where `found` puts them, has a way to earn more than
// `rate` a minute in the long run. `gains` is the most that she can be ahead of that rate by
// working on from each zone, if she may stop at any drop-off. It has a limit just if there's no
// such way.
fn can_beat(case: PricedCase, found: Equilibrium, rate: F64) -> Bool {
  size = found.zones.size
  moving_cost = rate + case.conditions.fuel_per_hour / 60.0
  margins = List.filled_by(size, at => {
    zone = found.zones[at]
    idle = if zone.rides > 0.0 { zone.waiting / zone.rides } else { 0.0 }
    after_commission(case, F64(case.fares[at])) - rate * idle - moving_cost * ride_minutes(case, at)
  })

  // This is policy iteration. `plan` has where she goes next from each zone, or none to stop.
  var plan = List<Int?>.filled(size, none), gains = List.filled(size, 0.0)
  loop {
    var has_changed = false
    for from in 0..size {
      var best = gains[from] + 1e-3
      for to in 0..size {
        if found.zones[to].requests == 0.0 { continue }
        gain = margins[to]
          - moving_cost * empty_minutes(case, from, to)
          + List.filled_by(size, end => share_going(case, to, end) * gains[end]).sum()
        if gain > best { (best, plan[from], has_changed) = (gain, to, true) }
      }
    }

    if not has_changed { return false }

    // Each row says that a zone's gain is that of the next ride, plus the gain where it ends.
    var rows = List.filled(size, List.filled(size + 1, 0.0))
    for from, edit row in rows {
      row[from] = 1.0
      to = plan[from] else continue
      for end in 0..size { row[end] -= share_going(case, to, end) }
      row[size] = margins[to] - moving_cost * empty_minutes(case, from, to)
    }

    gains = eliminate(rows) else return true  // The plan never stops, and gains on every round.
  }
}

// Solves linear equations whose last column is their right side, or returns none if they're
// singular.
fn eliminate(take rows: List<List<F64>>) -> List<F64>? {
  for at in 0..rows.size {
    if rows[at][at] < 1e-12 { return none }
    pivot = rows[at].map(entry => entry / rows[at][at])
    for edit row in rows {
      factor = row[at]
      for column, edit entry in row { entry -= factor * pivot[column] }
    }

    rows[at] = pivot
  }

  rows.map(row => row[rows.size])
}

// Earnings count as equal within 0.1% and a rupiah an hour. The rupiah matters only where fuel
// takes almost all of a fare, since the solver's error goes by the whole fare.
fn just_above(rate: F64) -> F64 { 1.001 * rate + 1.0 / 60.0 }

fn audit(case: PricedCase) {
  found = solve(Market(case.city, case.conditions, case.fares))
  all_rides = found.zones.sum(zone => zone.rides)
  var waiting = 0.0, moving = 0.0, takings = 0.0
  for at, zone in found.zones {
    // Riders answer to the fare, and then to the search.
    given = case.city.zones[at]
    counted = case.city.routes[at].sum(route => route.trips_per_hour)
    markup = F64(case.fares[at]) / F64(given.base_fare)
    expect is_close(zone.requests * 60.0, counted * markup.pow(-given.price_sensitivity))
    search = case.city.routes[at][at].minutes / zone.waiting.sqrt()
    expect is_close(zone.rides, zone.requests / (1.0 + search / case.conditions.patience_minutes))

    // Each ride has a driver who came for it, and everyone who's dropped off goes somewhere.
    expect is_close(zone.arrivals.sum(), zone.rides)
    var drop_offs = 0.0
    for from, other in found.zones { drop_offs += other.rides * share_going(case, from, at) }
    departures = found.zones.sum(other => other.arrivals[at])
    expect (drop_offs - departures).abs() <= 1e-5 * all_rides + 1e-7

    waiting += zone.waiting
    takings += zone.rides * F64(case.fares[at])
    moving += zone.rides * ride_minutes(case, at)
    for from, flow in zone.arrivals { moving += flow * empty_minutes(case, from, at) }
  }

  expect is_close(waiting + moving + found.offline, F64(case.conditions.fleet))
  expect is_close(found.working(), waiting + moving)
  expect is_close(found.takings, takings)
  expect is_close(found.fuel, moving * case.conditions.fuel_per_hour / 60.0)

  // Nobody works for less than the minimum, or stays offline when work pays more.
  least = case.conditions.min_earnings_per_hour / 60.0
  take_home = after_commission(case, takings) - found.fuel
  rate = if found.working() > 0.01 { take_home / found.working() } else { least }
  expect least <= just_above(rate)
  if found.offline > 0.01 { expect rate <= just_above(least) }

  // No driver can beat the average, however she plans her morning.
  expect not can_beat(case, found, just_above(rate))
}

test "a plausible city's answer passes the audit" (seed: Int, size: CitySize<1, 7>) {
  audit(priced_case(:plausible, seed, size).with_riders(each(Riders.all), seed))
}

test "a wild city's answer passes the audit" (seed: Int, size: CitySize<1, 7>) {
  audit(priced_case(:wild, seed, size).with_riders(each(Riders.all), seed))
}

test "the answer passes the audit at any commission" (
  seed: Int,
  size: CitySize<1, 7>,
  realism: Realism,
  commission: Commission,
) {
  var case = priced_case(realism, seed, size).with_riders(each(Riders.all), seed)
  case.conditions.commission = each(commission, 99)
  audit(case)

  // A high commission would leave most fleets offline, if fuel cost as much as usual.
  case.conditions.fuel_per_hour /= 100.0
  case.conditions.min_earnings_per_hour /= 100.0
  audit(case)
}

test "a large city's answer passes the audit" {
  seed = each(1, 2)
  audit(priced_case(:plausible, seed, 40).with_riders(each(Riders.all), seed))
}

test "the audit notices a better way to work" {
  case = priced_case(:plausible, each(0..20), 5)
  var found = solve(Market(case.city, case.conditions, case.fares))
  rate = (found.takings - found.fuel) / found.working()
  expect can_beat(case, found, 0.999 * rate)

  // With fewer rivals in one zone, it would pay to go there.
  busiest = found.zones.find_max_by(zone => zone.waiting) else panic("there are zones")
  found.zones[busiest].waiting = 0.0
  expect can_beat(case, found, just_above(rate))
}

test "the audit notices drivers who choose as if there were no commission" {
  var case = priced_case(:plausible, each(0..20), 5)
  found = solve(Market(case.city, case.conditions, case.fares))
  case.conditions.commission = 30
  rate = (after_commission(case, found.takings) - found.fuel) / found.working()
  expect can_beat(case, found, just_above(rate))
}

test "wild cities on which the solver once gave up" {
  seeds = [11_624, 26_972, 107_904, 141_461, 146_459, 151_499, 160_474, 173_970, 176_200]
  more_seeds = [386_066, 400_061, 497_117, 550_903, 644_751, 695_902, 862_899, 1_216_239]
  for seed in seeds[..] + more_seeds[..] { audit(priced_case(:wild, seed, 1 + seed % 7)) }
}

test "a fare that only just covers the fuel" {
  var city = city_of([[(0.0, 11.0), (0.0, 66.0)], [(40.0, 66.0), (105.8, 6.0)]], 1.7)
  city.zones[1].base_fare = 26_000
  var conditions = with_fleet(253)
  conditions.fuel_per_hour = 15_000.0
  conditions.min_earnings_per_hour = 1.0
  conditions.patience_minutes = 5.0
  audit(PricedCase { city, conditions, fares: [5_000, 10_644] })
}

test "the answer passes the audit as fuel comes to take nearly all of the fares" (
  seed: Int,
  size: CitySize<2, 4>,
) {
  var case = priced_case(:plausible, seed, size).with_riders(:varied, seed)
  case.conditions.min_earnings_per_hour = 1.0
  for _ in 0..16 {
    // The rise in fuel would take two thirds of the earnings, if drivers went on as they were.
    found = solve(Market(case.city, case.conditions, case.fares))
    if found.offline > 0.5 { break }
    case.conditions.fuel_per_hour *= 1.0 + (found.takings / found.fuel - 1.0) / 1.5
    audit(case)
  }
}

test "riders who never give up" {
  var conditions = with_fleet(each(100_000_000, 73))
  conditions.min_earnings_per_hour = 20_000.0
  conditions.patience_minutes = 1e15
  audit(PricedCase { city: one_zone(), conditions, fares: [10_000] })
}

type Power = Int where 0 <= it <= 30

test "the answer passes the audit however patient riders are, and however many drivers are spare" (
  seed: Int,
  size: CitySize<1, 7>,
  power: Power,
) {
  var case = priced_case(:plausible, seed, size).with_riders(:varied, seed)
  case.conditions.patience_minutes = F64(10.0).powi(power)
  case.conditions.fleet *= each(1, 1_000_000)
  audit(case)
}
