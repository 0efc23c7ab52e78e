import ./city { City }
import ./samples { city_of, commute, one_zone, with_fleet }
import ./tariff { Tariff }

fn report_at(take city: City, fleet: Int, fare: Int) -> Report {
  tariff = Tariff { floor: fare, ceiling: fare, step: 1 }
  Report(Problem { city, conditions: with_fleet(fleet), tariff, target: 5.0 })
}

test "earnings are after fuel, over all of a driver's time" {
  // 240 rides an hour take Rp 2,400,000, and 148 of the 173 drivers are burning fuel.
  report = report_at(commute(), 173, 10_000)
  expect report.earnings == Earnings { after_fuel: 8_740, fuel: 5_133 }
  expect report.total_demand() == Demand { requests: 300, served: 240, priced_out: 0 }
  expect not report.zones.any(zone => zone.is_short)
}

test "only a fare above the base prices riders out" {
  dear = report_at(one_zone(price_sensitivity: 1.0), 49, 20_000)
  expect dear.total_demand() == Demand { requests: 150, served: 120, priced_out: 150 }
  cheap = report_at(one_zone(price_sensitivity: 1.0), 121, 5_000)
  expect cheap.total_demand() == Demand { requests: 600, served: 480, priced_out: 0 }
}

test "when nobody works, there are no earnings and every request is unserved" {
  report = report_at(commute(), 100, 3_000)
  expect report.earnings is none and report.drivers.offline == 100
  expect report.zones.map(zone => zone.is_short) == [true, false]
  expect report.total_demand().unserved() == 300
}

test "numbers that are too large to show are a failure" {
  expect report_at(one_zone(), 73, Int.max_value()) fails TooLarge {}
  expect report_at(city_of([[(1e17, 10.0)]]), 1_000_000, 10_000) fails TooLarge {}
}
