// How riders and waiting drivers meet inside one zone. Times are in minutes, and flows are per
// minute.
//
// With n drivers waiting, a rider's search for one takes `crossing / sqrt(n)`, and riders give up
// at a steady rate while they search. So the more drivers wait, the more rides there are, but the
// longer each driver idles. Everything about a zone follows from that idle time.

pub data Stand {
  requests: F64,
  crossing: F64,  // The time of a trip inside the zone, which is also a lone driver's search time.
  patience: F64,  // The search time at which half of the riders give up.
}

// What happens at a stand where drivers idle for a certain time before each ride.
pub data Activity {
  rides: F64,
  unserved: F64,     // The requests less the rides, which a subtraction would lose if it's tiny.
  extra_rides: F64,  // The derivative of `rides` by the idle time.
  surplus: F64,      // The integral of `rides` over the idle time.
}

// The requests that are left when a zone's fare moves away from its base fare.
pub fn requests_at(base_requests: F64, base_fare: Int, fare: Int, sensitivity: F64) -> F64 {
  base_requests * (F64(base_fare) / F64(fare)).pow(sensitivity)
}

// With r = sqrt(n), the rides are `requests * r / (r + half)`. Little's law says that
// `n = rides * idle`, which makes a quadratic in r.
pub fn Stand.activity(self, idle: F64) -> Activity {
  half = @crossing / @patience
  load = @requests * idle
  root = 2.0 * load / (half + (half * half + 4.0 * load).sqrt())
  Activity {
    rides: @requests * (root / (root + half)),
    unserved: @requests * (half / (root + half)),
    extra_rides: (@requests / (root + half)).powi(2) * half / (2.0 * root + half),
    surplus: root * (root - half) + half * half * (root / half).log1p(),
  }
}

// How long a rider who doesn't give up searches for a driver. It's infinite if no driver waits.
pub fn Stand.search_time(self, waiting_drivers: F64) -> F64 { @crossing / waiting_drivers.sqrt() }

// The drivers who have to be waiting for this many rides to start. It undoes `activity`.
pub fn Stand.waiting_drivers(self, activity: Activity) -> F64 {
  if activity.rides == 0.0 { return 0.0 }
  (@crossing / @patience * activity.rides / activity.unserved).powi(2)
}
