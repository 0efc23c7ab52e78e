// The market at one set of fares, in the units that the solver works in: minutes and rupiah.
import ./city { City }
import ./numbers { NonNegative, Positive }
import ./pickups { Stand }

pub type Fleet = Int where it >= 1, "must be 1 or more"

// The percent of each fare that the platform keeps.
pub type Commission = Int where 0 <= it <= 99, "must be from 0 to 99"

// What the team says about its drivers and riders, apart from the trips.
pub data Conditions {
  fleet: Fleet,
  fuel_per_hour: NonNegative,
  min_earnings_per_hour: Positive,
  pickup_minutes: NonNegative,
  patience_minutes: Positive,
  commission: Commission = 0,
}

// The work that a driver can wait for in one zone.
pub data Job {
  stand: Stand,
  fare: F64,
  pay: F64,                  // The driver's share of the fare, which is all that drivers weigh.
  minutes: F64,              // The pickup and the average trip.
  destinations: List<F64>,   // The share of trips that ends in each zone.
  empty_minutes: List<F64>,  // The ride here from each zone. Staying put takes no time.
}

pub data Market { jobs: List<Job>, fleet: F64, fuel_per_minute: F64, min_earnings_per_minute: F64 }

pub fn Market.new(city: City, conditions: Conditions, fares: [Int]) -> Market {
  require fares.size == city.zones.size

  Market {
    jobs: List.filled_by(fares.size, zone => job_in(city, conditions, zone, fares[zone])),
    fleet: F64(conditions.fleet),
    fuel_per_minute: conditions.fuel_per_hour / 60.0,
    min_earnings_per_minute: conditions.min_earnings_per_hour / 60.0,
  }
}

fn job_in(city: City, conditions: Conditions, at: Int, fare: Int) -> Job {
  zone = city.zones[at]
  routes = city.routes[at]
  base = city.base_requests(at)
  destinations = routes.map(route => if base > 0.0 { route.trips_per_hour / base } else { 0.0 })
  var minutes: F64 = conditions.pickup_minutes
  for to, route in routes { minutes += destinations[to] * route.minutes }

  Job {
    stand: Stand {
      requests: pickups.requests_at(base, zone.base_fare, fare, zone.price_sensitivity) / 60.0,
      crossing: routes[at].minutes,
      patience: conditions.patience_minutes,
    },
    fare: F64(fare),
    pay: F64(fare) * (F64(100 - conditions.commission) / 100.0),
    minutes,
    destinations,
    empty_minutes: List.filled_by(routes.size, from => {
      if from == at { 0.0 } else { city.routes[from][at].minutes }
    }),
  }
}

// What a driver keeps from one ride, before paying for any empty ride to get to it.
pub fn Market.profit(self, job: Job) -> F64 { job.pay - @fuel_per_minute * job.minutes }
