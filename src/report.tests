import random
import ./city { City }
import ./market { Commission, Conditions }
import ./rounding { TooLarge }
import ./samples {
  Case, CitySize, Realism, Riders, city_of, commute, drawn_case, one_zone, rival_case, twinned,
  with_fleet,
}
import ./tariff { Tariff }
import ./wait { Minutes }

fn report_at(take city: City, fleet: Int, fare: Int, commission: Commission = 0) -> Report {
  conditions = Conditions { ..with_fleet(fleet), commission }
  tariff = Tariff { floor: fare, ceiling: fare, step: 1 }
  Report(Problem { city, conditions, tariff, target: 5.0 })
}

test "earnings are after fuel, over all of a driver's time" {
  // 240 rides an hour take Rp 2,400,000, and 148 of the 173 drivers are burning fuel.
  report = report_at(commute(), 173, 10_000)
  expect report.earnings == Earnings { take_home: 8_740, fuel: 5_133, commission: none }
  expect report.total_demand() == Demand { requests: 300, served: 240, priced_out: 0 }
  expect report.zones.all(zone => zone.verdict is :meets_target)
}

test "the commission is a share of the whole fare, and each amount is rounded by itself" {
  // Riders pay Rp 13,872.8 for a driver's hour, and the fuel for it costs Rp 5,132.9.
  expect report_at(commute(), 173, 10_000, commission: 20).earnings
    == Earnings { take_home: 5_965, fuel: 5_133, commission: 2_775 }

  // Rp 8,462.43 and Rp 277.46 both round down, and neither is made to take up the slack.
  expect report_at(commute(), 173, 10_000, commission: 2).earnings
    == Earnings { take_home: 8_462, fuel: 5_133, commission: 277 }
}

test "the commission isn't rounded ride by ride" {
  // It's Rp 100.49 on each of 240 rides, among 73 drivers. At Rp 100 a ride, it would be Rp 329.
  expect report_at(one_zone(), 73, 10_049, commission: 1).earnings?.commission == 330
}

test "only a fare above the base prices riders out" {
  dear = report_at(one_zone(price_sensitivity: 1.0), 49, 20_000)
  expect dear.total_demand() == Demand { requests: 150, served: 120, priced_out: 150 }
  cheap = report_at(one_zone(price_sensitivity: 1.0), 121, 5_000)
  expect cheap.total_demand() == Demand { requests: 600, served: 480, priced_out: 0 }
}

test "half a trip doesn't price a rider out at the base fare" {
  // As floats, 61.5 / 60 * 60 is just under 61.5, so the two round different ways.
  report = report_at(city_of([[(61.5, 10.0)]], 0.5), 200, 10_000)
  expect report.total_demand().priced_out == 0
}

test "when nobody works, there are no earnings and every request is unserved" {
  report = report_at(commute(), 100, 3_000)
  expect report.earnings is none and report.drivers.offline == 100
  expect report.zones.map(zone => zone.verdict) == [:short, :meets_target]
  expect report.total_demand().unserved() == 300
}

test "numbers that are too large to show are a failure" {
  expect report_at(one_zone(), 73, Int.max_value()) fails TooLarge {}
  expect report_at(one_zone(), 73, Int.max_value(), commission: 99) fails TooLarge {}
  expect report_at(city_of([[(1e17, 10.0)]]), 1_000_000, 10_000) fails TooLarge {}
}

// These are in order of name. Capitals and outer spaces don't count, a digit is just a character,
// and an accented letter is one character however it was typed.
const names_in_order: List<Text> = [
  "ancol",
  "Blok 10",
  "blok 2",
  "\u{a0}Depok",
  "kota",
  "Kota Tua",
  "KOTABARU",
  "Tebet",
  "E\u{301}co Park",
]

// Gives the city's zones names that are in order, and lists them in a drawn order. The report has
// to agree with a search of the city as it was.
fn check_any_listing(case: Case, target: Minutes, seed: Int) {
  tariff = Tariff { floor: 8_000, ceiling: 30_000, step: 500 }
  var problem = Problem { city: case.city, conditions: case.conditions, tariff, target }
  var rng = random.new(seed)
  size = problem.city.zones.size
  names = rng.sample(List.filled_by(names_in_order.size, at => at), size).sorted()
  for at, edit zone in problem.city.zones { zone.name = names_in_order[names[at]] }
  plan = find_fares(problem)
  drivers = headcount.count_drivers(plan.outcome, problem.conditions.fleet)

  order = rng.sample(List.filled_by(size, at => at), size)
  listed = City {
    zones: order.map(at => problem.city.zones[at]),
    routes: order.map(from => order.map(to => problem.city.routes[from][to])),
  }

  report = Report(Problem { ..problem, city: listed })
  expect report.drivers.offline == drivers.offline
  for row, at in order {
    line = report.zones[row]
    expect line.name == listed.zones[row].name
    expect line.fare == plan.fares[at] and line.wait == plan.waits[at]
    expect report.drivers.zones[row] == drivers.zones[at]
  }
}

test "however twin zones are listed, the answer is the one for the order of their names" (
  seed: Int,
  size: CitySize<1, 3>,
  realism: Realism,
) {
  case = drawn_case(realism, seed, size)
  check_any_listing(twinned(case.with_riders(each(Riders.all), seed)), 6.0, seed)
}

test "however rival zones are listed, the answer is the one for the order of their names" (
  seed: Int,
) {
  check_any_listing(rival_case(seed, 6).with_riders(each(Riders.all), seed), 4.0, seed)
}

test "between twin zones, the earlier name gets the driver who's left over" {
  (first, second) = (each(0..names_in_order.size), each(0..names_in_order.size))
  if first == second { return }
  var twins = city_of([[(300.0, 10.0), (0.0, 60.0)], [(0.0, 60.0), (300.0, 10.0)]])
  twins.zones[0].name = names_in_order[first]
  twins.zones[1].name = names_in_order[second]
  totals = report_at(twins, 147, 10_000).drivers.zones.map(count => count.total())
  expect totals == if first < second { [74, 73] } else { [73, 74] }
}
