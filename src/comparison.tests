import ./city { City }
import ./samples { one_zone, with_fleet }
import ./tariff { Tariff }

// Compares a fare that can't move with the city's base fares.
fn compare_at(take city: City, fleet: Int, fare: Int) -> Comparison {
  tariff = Tariff { floor: fare, ceiling: fare, step: 1 }
  problem = Problem { city, conditions: with_fleet(fleet), tariff, target: 5.0 }
  Comparison(problem, Report(problem) catch _ { panic("only the comparison may fail") })
}

fn one_zone_at(base_fare: Int, price_sensitivity: F64 = 0.0) -> City {
  var city = one_zone(price_sensitivity)
  city.zones[0].base_fare = base_fare
  city
}

test "twice the fare, for riders who don't mind, changes only the money" {
  // 73 drivers serve 240 riders an hour, and 48 of them burn Rp 6,000 of fuel.
  expect compare_at(one_zone(), 73, 20_000) == Comparison {
    zones: [
      ZoneChange {
        name: "Zone 1",
        fare: Figure { today: 10_000, change: 10_000 },
        wait_today: :minutes(4.0),
        misses_today: false,
        served: Figure { today: 240, change: 0 },
        drivers: Figure { today: 73, change: 0 },
      },
    ],
    offline: Figure { today: 0, change: 0 },
    served: Figure { today: 240, change: 0 },
    drivers: Figure { today: 73, change: 0 },
    earnings_today: 28_932,
    earnings_change: 32_876,
    fares_paid: Figure { today: 2_400_000, change: 2_400_000 },
    unserved: Figure { today: 60, change: 0 },
    requests_today: 300,
  }
}

test "there's no change in earnings if either side's whole fleet is offline" {
  // A ride's fuel costs Rp 1,200.
  now = compare_at(one_zone_at(1_000), 73, 10_000)
  expect now.earnings_today is none and now.earnings_change is none
  expect now.offline == Figure { today: 73, change: -73 } and now.zones[0].misses_today
  later = compare_at(one_zone(), 73, 1_000)
  expect later.earnings_today == 28_932 and later.earnings_change is none
  expect later.offline == Figure { today: 0, change: 73 }
}

test "fares paid, or a change in them, can be too large to show" {
  // 240 riders at this fare pay just under the largest Int.
  most = Int.max_value() / 240
  expect compare_at(one_zone_at(most), 73, 10_000).fares_paid.today == 240 * most
  expect compare_at(one_zone_at(most + 1), 73, 10_000) fails TooLarge {}
  expect compare_at(one_zone(), 73, most + 10_001) fails TooLarge {}

  // The report's own total isn't shown, so it may be larger.
  expect compare_at(one_zone_at(most), 73, 2 * most).fares_paid.change == 240 * most
}

test "today's earnings can be too large to show, though the report's aren't" {
  expect compare_at(one_zone_at(Int.max_value()), 73, 10_000) fails TooLarge {}
}
