// Cities for the tests to share.
import ./city { City, Route, Zone }
import ./market { Conditions }

// Each route is its trips per hour and its minutes.
pub fn city_of(routes: [List<(F64, F64)>], price_sensitivity: F64 = 0.0) -> City {
  City {
    zones: List.filled_by(routes.size, at => {
      Zone { name: "Zone {at + 1}", base_fare: 10_000, price_sensitivity }
    }),
    routes: routes.map(row => row.map(((trips_per_hour, minutes)) => Route {
      trips_per_hour,
      minutes,
    })),
  }
}

// Five requests a minute. With 25 drivers waiting, the search takes 2 minutes, and four riders
// stay.
pub fn one_zone(price_sensitivity: F64 = 0.0) -> City {
  city_of([[(300.0, 10.0)]], price_sensitivity)
}

// The same requests, but they all go from a suburb to the center, where nobody asks for a ride.
pub fn commute() -> City {
  city_of([[(0.0, 10.0), (300.0, 20.0)], [(0.0, 15.0), (0.0, 10.0)]])
}

pub fn with_fleet(fleet: Int) -> Conditions {
  Conditions {
    fleet,
    fuel_per_hour: 6_000.0,
    min_earnings_per_hour: 1_000.0,
    pickup_minutes: 2.0,
    patience_minutes: 8.0,
  }
}
