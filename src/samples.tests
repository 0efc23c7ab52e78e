// Cities for the tests to share.
import random
import ./city { City, Route, Zone }
import ./market { Conditions }
import ./numbers { Rupiah }
import ./tariff { Tariff }

// Each route is its trips per hour and its minutes.
pub fn city_of(routes: [List<(F64, F64)>], price_sensitivity: F64 = 0.0) -> City {
  City {
    zones: List.filled_by(routes.size, at => {
      Zone { name: "Zone {at + 1}", base_fare: 10_000, price_sensitivity }
    }),
    routes: routes.map(row => row.map(((trips_per_hour, minutes)) => Route {
      trips_per_hour,
      minutes,
    })),
  }
}

// Five requests a minute. With 25 drivers waiting, the search takes 2 minutes, and four riders
// stay.
pub fn one_zone(price_sensitivity: F64 = 0.0) -> City {
  city_of([[(300.0, 10.0)]], price_sensitivity)
}

// The same requests, but they all go from a suburb to the center, where nobody asks for a ride.
pub fn commute() -> City {
  city_of([[(0.0, 10.0), (300.0, 20.0)], [(0.0, 15.0), (0.0, 10.0)]])
}

pub fn with_fleet(fleet: Int) -> Conditions {
  Conditions {
    fleet,
    fuel_per_hour: 6_000.0,
    min_earnings_per_hour: 1_000.0,
    pickup_minutes: 2.0,
    patience_minutes: 8.0,
  }
}

// The number of zones in a drawn city.
pub type CitySize<least, most> = Int where least <= it <= most

pub data Case { city: City, conditions: Conditions }

// A case with fares to solve it at, for the tests that don't search for any.
pub data PricedCase { city: City, conditions: Conditions, fares: List<Int> }

pub type Realism = plausible | wild

pub fn priced_case(realism: Realism, seed: Int, size: Size) -> PricedCase {
  match realism {
    :plausible => plausible_case(seed, size)
    :wild => wild_case(seed, size)
  }
}

pub fn drawn_case(realism: Realism, seed: Int, size: Size) -> Case {
  PricedCase { city, conditions, .. } = priced_case(realism, seed, size)
  Case { city, conditions }
}

// Draws evenly on a logarithmic scale.
fn spread(edit rng: random.Rng, low: F64, high: F64) -> F64 { low * (high / low).pow(rng.float()) }

// Travel times follow a street grid, which makes many ties, and the fleet about fits the demand.
fn plausible_case(seed: Int, size: Size) -> PricedCase {
  var rng = random.new(seed), routes = List<List<(F64, F64)>>(), all_trips = 0.0
  spots = List.filled_by(size, _ => (rng.below(8), rng.below(8)))
  for from in spots {
    busyness = spread(edit rng, 200.0, 3_000.0) / F64(size)
    routes.push(spots.map(to => {
      minutes = F64(6 + 2 * ((from.0 - to.0).abs() + (from.1 - to.1).abs()))
      (busyness * spread(edit rng, 1.0, 20.0) / minutes, minutes)
    }))

    all_trips += routes[routes.size - 1].sum(route => route.0)
  }

  fleet = (all_trips * spread(edit rng, 0.2, 0.8)).ceil().to_int() else panic("the fleet is small")
  PricedCase {
    city: city_of(routes, 1.5 * rng.float()),
    conditions: with_fleet(fleet),
    fares: List.filled_by(size, _ => 500 * rng.between(16, 40)),
  }
}

// Every number spans several powers of ten, many routes have no trips, and a detour may be quicker
// than the direct way.
fn wild_case(seed: Int, size: Size) -> PricedCase {
  var rng = random.new(seed)
  used_share = rng.float()
  routes = List.filled_by(size, _ => {
    busyness = spread(edit rng, 0.01, 10_000.0)
    List.filled_by(size, _ => {
      (
        if rng.chance(used_share) { busyness * rng.float() } else { 0.0 },
        spread(edit rng, 0.5, 200.0),
      )
    })
  })

  PricedCase {
    city: city_of(routes, 2.0 * rng.float()),
    conditions: Conditions {
      fleet: 1 + rng.below(Int(10).pow(rng.below(7))),
      fuel_per_hour: spread(edit rng, 100.0, 100_000.0),
      min_earnings_per_hour: spread(edit rng, 10.0, 100_000.0),
      pickup_minutes: 4.0 * rng.float(),
      patience_minutes: spread(edit rng, 1.0, 200.0),
    },
    fares: List.filled_by(size, _ => Int(2).pow(rng.below(8)) * rng.between(500, 1_000)),
  }
}

// Far-flung zones that compete for too few drivers, so that a lower fare in one can rule out a
// lower fare in another.
pub fn rival_case(seed: Int, size: Size) -> Case {
  var rng = random.new(seed)
  routes = List.filled_by(size, from => {
    busyness = spread(edit rng, 20.0, 200.0)
    List.filled_by(size, to => {
      if from == to { return (busyness, spread(edit rng, 6.0, 12.0)) }
      (2.0 * busyness * rng.float() / F64(size), spread(edit rng, 20.0, 60.0))
    })
  })

  all_trips = routes.sum(row => row.sum(route => route.0))
  fleet = (0.45 * all_trips).ceil().to_int() else panic("the fleet is small")
  Case { city: city_of(routes, 1.2), conditions: with_fleet(fleet) }
}

// A quiet center among busy suburbs, whose riders all mind the fare a lot. The suburbs take every
// driver until their fares have risen, and by then the center's may have put off too many riders to
// be worth waiting for.
pub fn thrifty_case(seed: Int, size: Size) -> Case {
  var rng = random.new(seed)
  routes = List.filled_by(size, from => List.filled_by(size, to => {
    minutes = if from == to { spread(edit rng, 13.0, 18.0) } else { spread(edit rng, 25.0, 50.0) }
    trips = if from > 0 and to == 0 { 300.0 } else if from == to { 15.0 } else { 2.0 }
    (trips * spread(edit rng, 0.5, 2.0), minutes)
  }))

  var city = city_of(routes)
  for edit zone in city.zones {
    zone.base_fare = rng.between(12_000, 20_000)
    zone.price_sensitivity = spread(edit rng, 1.5, 2.5)
  }

  fleet = size * rng.between(100, 200)
  min_earnings_per_hour = spread(edit rng, 10_000.0, 20_000.0)
  Case {
    city,
    conditions: Conditions { ..with_fleet(fleet), min_earnings_per_hour, patience_minutes: 30.0 },
  }
}

// Towns that keep to themselves, with about enough drivers for their base fares. At the floor, the
// busy ones take so many drivers that a quiet one's fare may climb past all those that work.
pub fn towns_case(seed: Int, size: Size) -> Case {
  var rng = random.new(seed)
  routes = List.filled_by(size, from => List.filled_by(size, to => {
    if from == to {
      (spread(edit rng, 40.0, 160.0), spread(edit rng, 16.0, 19.0))
    } else {
      (0.0, 90.0)
    }
  }))

  var city = city_of(routes, spread(edit rng, 1.5, 2.0))
  for edit zone in city.zones { zone.base_fare = rng.between(13_000, 16_000) }
  Case { city, conditions: with_fleet(size * rng.between(50, 80)) }
}

// Whether a city's zones share one base fare and one price sensitivity, which makes for ties, or
// each has its own. The cases above are all alike, and tests rely on what some of their seeds draw.
pub type Riders = alike | varied

fn with_riders(take city: City, riders: Riders, seed: Int) -> City {
  if riders is :alike { return city }
  var rng = random.new(~seed)
  for edit zone in city.zones {
    zone.base_fare = rng.between(5_000, 25_000)
    zone.price_sensitivity = if rng.chance(0.2) { 0.0 } else { 2.0 * rng.float() }
  }

  city
}

pub fn Case.with_riders(self, riders: Riders, seed: Int) -> Case {
  Case { ..self, city: with_riders(@city, riders, seed) }
}

pub fn PricedCase.with_riders(self, riders: Riders, seed: Int) -> PricedCase {
  PricedCase { ..self, city: with_riders(@city, riders, seed) }
}

// Two copies of a city, an hour apart, which share an odd number of drivers. Each zone ties with
// its twin, so the driver who's left over could go to either.
pub fn twinned(case: Case) -> Case {
  size = case.city.zones.size
  routes = List.filled_by(2 * size, from => List.filled_by(2 * size, to => {
    route = case.city.routes[from % size][to % size]
    if from / size == to / size {
      (F64(route.trips_per_hour), F64(route.minutes))
    } else {
      (0.0, 60.0)
    }
  }))

  var city = city_of(routes)
  for at, edit zone in city.zones {
    zone = Zone { ..case.city.zones[at % size], name: zone.name }
  }

  Case { city, conditions: Conditions { ..case.conditions, fleet: 2 * case.conditions.fleet + 1 } }
}

// Holds about half of a city's zones, some of them at the highest fare that's allowed.
pub fn drawn_held_fares(city: City, tariff: Tariff, seed: Int) -> Map<Text, Rupiah> {
  var rng = random.new(seed), held = Map<Text, Rupiah>()
  (lowest, highest) = (tariff.floor.ceil_div(tariff.step), tariff.ceiling / tariff.step)
  for zone in city.zones {
    steps = if rng.chance(0.25) { highest } else { lowest + rng.below(highest - lowest + 1) }
    if rng.chance(0.5) { held[zone.name] = steps * tariff.step }
  }

  held
}
