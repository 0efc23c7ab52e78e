// The drivers' equilibrium, written as the lowest point of one convex function.
//
// A point holds what it's worth to be free in each zone, counted in minutes of work, and last the
// minutes of work that earn one rupiah. Given those, drivers come to each zone from wherever it
// costs them least, until the idle time there has eaten up all that the zone's rides would gain:
//
//   idle = minutes_per_rupiah * profit - job minutes + worth at the destination - cost to arrive
//
// The function is the sum of the zones' surpluses at those idle times, less
// `fleet * ln(minutes_per_rupiah)`. Its slope along a zone's worth is the drop-offs there less the
// drivers who leave, and its last slope is zero when the whole fleet's time is accounted for. So
// where it's flat, the market is in equilibrium.
//
// Choosing the best is a sharp corner, which Newton's method can't handle, so each choice is
// blurred over a small difference in worth.
import math
import ./market { Job, Market }
import ./matrix { Symmetric }
import ./newton
import ./pickups { Activity }

// A choice that's this many blurs worse than the best has no weight in a float.
const out_of_sight = 40.0

// A city with fewer rides a minute than this is held to the same tolerance as one with this many.
pub const few_rides = 0.01

pub data Potential {
  market: read Market,
  blur: F64,  // As a share of a driver's earnings.
  blur_minutes: F64,
  tolerance: F64,  // The share of the drivers that a settled point may leave unaccounted for.
}

// How drivers respond to one zone's job.
pub data Response {
  activity: Activity,
  origins: List<F64>,  // The share of these drivers whose last drop-off was in each zone.
  empty_minutes: F64,  // Their average empty ride.
}

// `max(x, 0)` with its corner rounded over `width`, and its first two derivatives.
pub data Ramp { height: F64, slope: F64, bend: F64 }

fn ramp(x: F64, width: F64) -> Ramp {
  tail = (-x.abs() / width).exp()
  Ramp {
    height: max(x, 0.0) + width * tail.log1p(),
    slope: (if x > 0.0 { 1.0 } else { tail }) / (1.0 + tail),
    bend: tail / (1.0 + tail).powi(2) / width,
  }
}

pub fn minutes_per_rupiah(point: [F64]) -> F64 { point[point.size - 1] }

pub fn Potential.response(self, point: [F64], job: Job) -> Response {
  worths = point[..point.size - 1]

  // An empty minute costs itself, and the work that pays for its fuel.
  empty_cost = 1.0 + minutes_per_rupiah(point) * @market.fuel_per_minute
  var origins = List.filled_by(worths.size, at => worths[at] + empty_cost * job.empty_minutes[at])
  cheapest = origins.min() else panic("a city has a zone")
  for edit origin in origins {
    gap = (origin - cheapest) / @blur_minutes
    origin = if gap < out_of_sight { (-gap).exp() } else { 0.0 }
  }

  total = math.sum(origins)
  for edit origin in origins { origin /= total }
  cost_to_arrive = cheapest - @blur_minutes * total.ln()

  // Nobody can idle for less than no time, so a zone that would need that gets no drivers.
  reward = minutes_per_rupiah(point) * @market.profit(job) + math.dot(job.destinations, worths)
  idle = ramp(reward - job.minutes - cost_to_arrive, @blur_minutes)
  sharp = job.stand.activity(idle.height)
  Response {
    activity: Activity {
      rides: sharp.rides * idle.slope,
      unserved: sharp.unserved + sharp.rides * (1.0 - idle.slope),
      extra_rides: sharp.extra_rides * idle.slope.powi(2) + sharp.rides * idle.bend,
      surplus: sharp.surplus,
    },
    empty_minutes: math.dot(origins, job.empty_minutes),
    origins,
  }
}

// Staying offline is one more job, which pays the least that drivers accept. Its slope is the
// number of drivers who take it, and that's the whole fleet half way up the ramp.
pub fn Potential.offline(self, point: [F64]) -> Ramp {
  gain = ramp(minutes_per_rupiah(point) * @market.min_earnings_per_minute - 1.0, @blur)
  room = 2.0 * @market.fleet
  Ramp { height: room * gain.height, slope: room * gain.slope, bend: room * gain.bend }
}

// The gradient of a zone's idle time.
fn Potential.idle_slopes(self, job: Job, response: Response) -> List<F64> {
  var slopes = copy job.destinations
  for at, share in response.origins { slopes[at] -= share }
  slopes.push(@market.profit(job) - @market.fuel_per_minute * response.empty_minutes)
  slopes
}

// Adds the curvature that comes from drivers switching between origins: the covariance, over the
// origins, of the gradient of the cost to arrive.
fn Potential.add_switching(self, edit hessian: Symmetric, job: Job, response: Response) {
  last = response.origins.size
  weight = response.activity.rides / @blur_minutes
  for from, share in response.origins {
    if share == 0.0 { continue }
    fuel = @market.fuel_per_minute * job.empty_minutes[from]
    hessian.add(from, from, weight * share)
    hessian.add(last, from, weight * share * fuel)
    hessian.add(last, last, weight * share * fuel * fuel)
  }

  hessian.add_outer(-weight, response.origins + [@market.fuel_per_minute * response.empty_minutes])
}

pub Potential is newton.Convex {
  fn sample(self, point: [F64]) -> newton.Sample? {
    last = point.size - 1
    rate = minutes_per_rupiah(point)
    if not (rate > 0.0) { return none }

    offline = @offline(point)
    var value = offline.height - @market.fleet * rate.ln(), rides = 0.0
    var gradient = List.filled(point.size, 0.0)
    gradient[last] = offline.slope * @market.min_earnings_per_minute - @market.fleet / rate
    for job in @market.jobs {
      response = @response(point, job)
      value += response.activity.surplus
      rides += response.activity.rides
      for at, slope in @idle_slopes(job, response) {
        gradient[at] += response.activity.rides * slope
      }
    }

    stray_flow = gradient[..last].sum(slope => slope.abs())

    // The slope along the point itself is the drivers who are accounted for, less the fleet. The
    // last slope says the same, but for the worth of the stray flows. Where worths are vast, as
    // when earnings are tiny, rounding can keep either one from vanishing, so either will do.
    stray_drivers = min(math.dot(gradient, point).abs(), gradient[last].abs() * rate)
    is_settled =
      stray_flow <= @tolerance * (rides + few_rides) and stray_drivers <= @tolerance * @market.fleet
    newton.Sample { value, gradient, is_settled }
  }

  fn hessian(self, point: [F64]) -> Symmetric {
    last = point.size - 1
    var hessian = Symmetric.zeros(point.size)
    hessian.add(last, last, @market.fleet / minutes_per_rupiah(point).powi(2))
    hessian.add(last, last, @offline(point).bend * @market.min_earnings_per_minute.powi(2))
    for job in @market.jobs {
      response = @response(point, job)
      hessian.add_outer(response.activity.extra_rides, @idle_slopes(job, response))
      @add_switching(edit hessian, job, response)
    }

    hessian
  }
}
