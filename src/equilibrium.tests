import ./samples { commute, one_zone, with_fleet }

fn is_close(found: F64, expected: F64) -> Bool {
  (found - expected).abs() <= 1e-3 * (expected.abs() + 1.0)
}

test "one zone, worked by hand" {
  // Four rides a minute, of 2 + 10 minutes each, keep 48 drivers busy.
  found = solve(Market(one_zone(), with_fleet(25 + 48), [10_000]))
  zone = found.zones[0]
  expect is_close(zone.rides, 4.0) and is_close(zone.search_minutes, 2.0)
  expect is_close(zone.waiting, 25.0) and is_close(zone.with_rider, 48.0) and zone.riding_in == 0.0
  expect is_close(found.takings, 40_000.0) and is_close(found.fuel, 4_800.0)
  expect is_close(found.offline, 0.0)
}

test "drivers ride back empty to where the riders are" {
  // Each ride takes 2 + 20 minutes, and the way back takes 15.
  found = solve(Market(commute(), with_fleet(25 + 88 + 60), [10_000, 10_000]))
  suburb = found.zones[0]
  expect is_close(suburb.waiting, 25.0) and is_close(suburb.with_rider, 88.0)
  expect is_close(suburb.riding_in, 60.0) and is_close(suburb.arrivals[1], 4.0)
  expect is_close(found.fuel, 14_800.0)
  expect found.zones[1].rides == 0.0 and found.zones[1].waiting == 0.0
}

test "nobody works if the fare doesn't cover the fuel there and back" {
  found = solve(Market(commute(), with_fleet(100), [3_000, 3_000]))
  expect is_close(found.working(), 0.0) and is_close(found.offline, 100.0)
}

test "spare drivers go offline, until the rest earn the least that they accept" {
  found = solve(Market(one_zone(), with_fleet(10_000), [10_000]))
  expect found.offline > 7_000.0
  expect is_close((found.takings - found.fuel) / found.working() * 60.0, 1_000.0)
}

test "numbers that overflow a float are a failure" {
  expect solve(Market(one_zone(500.0), with_fleet(10), [1])) fails NoBalance {}
}
