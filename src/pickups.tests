type Tenths = Int where 1 <= it <= 1000

fn stand_of(requests: Tenths, crossing: Tenths) -> Stand {
  Stand { requests: F64(requests) / 10.0, crossing: F64(crossing) / 10.0, patience: 15.0 }
}

fn is_close(a: F64, b: F64) -> Bool { (a - b).abs() <= 1e-5 * b.abs() }

test "a case worked by hand" {
  // 25 drivers make the search 10 / 5 = 2 minutes, so 8 / (8 + 2) of the riders stay. Then 25
  // drivers share 4 rides a minute, and each idles for 6.25 minutes.
  stand = Stand { requests: 5.0, crossing: 10.0, patience: 8.0 }
  expect stand.search_time(25.0) == 2.0
  expect is_close(stand.activity(6.25).rides, 4.0)
  expect is_close(stand.waiting_drivers(stand.activity(6.25)), 25.0)
}

test "nobody rides without drivers or without requests" {
  stand = stand_of(50, 100)
  expect stand.activity(0.0).rides == 0.0 and stand.waiting_drivers(stand.activity(0.0)) == 0.0
  expect not stand.search_time(0.0).is_finite()

  empty = Stand { ..stand, requests: 0.0 }
  expect empty.activity(5.0)
    == Activity { rides: 0.0, unserved: 0.0, extra_rides: 0.0, surplus: 0.0 }
  expect empty.waiting_drivers(empty.activity(5.0)) == 0.0
}

test "requests follow the fare, as far as riders are sensitive to it" {
  expect is_close(requests_at(100.0, 10_000, 20_000, 1.0), 50.0)
  expect is_close(requests_at(100.0, 10_000, 2_500, 0.5), 200.0)
  expect requests_at(100.0, 10_000, 20_000, 0.0) == 100.0
}

test "the formulas agree with each other" (requests: Tenths, crossing: Tenths, tenths: Tenths) {
  stand = stand_of(requests, crossing)
  idle = F64(tenths) / 10.0
  now = stand.activity(idle)
  expect 0.0 < now.rides < stand.requests
  expect is_close(now.rides + now.unserved, stand.requests)
  expect is_close(stand.waiting_drivers(now), now.rides * idle)

  before = stand.activity(idle * 0.999)
  after = stand.activity(idle * 1.001)
  expect is_close((after.rides - before.rides) / (idle * 0.002), now.extra_rides)
  expect is_close((after.surplus - before.surplus) / (idle * 0.002), now.rides)
}
