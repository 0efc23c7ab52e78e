// Finds where drivers choose to wait at given fares.
import ./market { Market }
import ./newton
import ./potential { Potential }

// Each stage starts from the last one's answer, with a sharper choice.
const first_blur = 0.25
const sharpening = 4.0
const sharp_stage = 9  // By now, the blur is a millionth of a ride's worth.
const max_descents = 40

// The share of the fleet that the blur may leave unaccounted for.
const fleet_tolerance = 1e-4

// The share of the rides that may be unaccounted for. A settled descent is well inside it.
const flow_tolerance = 1e-5

// The solver can't tell fewer drivers than this from none.
pub const negligible_drivers = 1e-3

// Flows are per minute, and drivers are averages, so they aren't whole numbers.
pub data ZoneState {
  requests: F64,
  rides: F64,
  search_minutes: F64,
  waiting: F64,
  with_rider: F64,      // Fetching or carrying a rider from this zone.
  riding_in: F64,       // Riding empty to this zone.
  arrivals: List<F64>,  // The drivers who come to wait here after a drop-off in each zone.
}

pub data Equilibrium {
  zones: List<ZoneState>,
  offline: F64,
  takings: F64,  // All the fares that are paid in a minute, before any commission.
  fuel: F64,     // All the fuel that's burned in a minute.
}

pub data NoBalance {}

pub fn ZoneState.drivers(self) -> F64 { @waiting + @with_rider + @riding_in }

pub fn Equilibrium.working(self) -> F64 { @zones.sum(zone => zone.drivers()) }

// The checks below read only the market and the answer, so they hold the solver to account however
// it works. A NaN fails each of them.

// Every driver is working or offline.
pub fn Equilibrium.fills_fleet(self, market: Market) -> Bool {
  stray = @working() + @offline - market.fleet
  stray.abs() <= fleet_tolerance * market.fleet + negligible_drivers
}

// As many drivers leave each zone as are dropped off in it, and each ride has one who came for it.
pub fn Equilibrium.balances_flows(self, market: Market) -> Bool {
  var stray = 0.0
  for at, zone in @zones {
    var drop_offs = 0.0, departures = 0.0
    for other, job in market.jobs {
      drop_offs += @zones[other].rides * job.destinations[at]
      departures += @zones[other].arrivals[at]
    }

    stray += (drop_offs - departures).abs() + (zone.arrivals.sum() - zone.rides).abs()
  }

  stray <= flow_tolerance * (@zones.sum(zone => zone.rides) + potential.few_rides)
}

// Nobody rides without asking to.
pub fn Equilibrium.keeps_to_requests(self) -> Bool {
  @zones.all(zone => 0.0 <= zone.rides <= zone.requests)
}

pub fn solve(market: Market) -> Equilibrium {
  claim if succeeds { result.zones.size == market.jobs.size }
  claim if succeeds { result.fills_fleet(market) and result.balances_flows(market) }
  claim if succeeds { result.keeps_to_requests() }

  var start = List.filled(market.jobs.size, 0.0) + [first_guess(market)], previous = copy start
  var stage = 0
  for _ in 0..max_descents {
    blurred = potential_for(market, stage, start)
    var scales = List.filled(market.jobs.size, blurred.blur_minutes)
    scales.push(blurred.blur * potential.minutes_per_rupiah(start))
    descent = newton.minimize(blurred, start, scales)
    if not descent.is_settled {
      // Earnings may have moved so far that the blur no longer suits them. So set it again.
      start = descent.point
      continue
    }

    if stage >= sharp_stage {
      found = describe(blurred, descent.point)
      if found.fills_fleet(market) and found.balances_flows(market) and found.keeps_to_requests() {
        return found
      }
    }

    start = if stage == 0 { descent.point } else { follow(previous, descent.point) }
    previous = descent.point
    stage += 1
  }

  fail NoBalance {}
}

// Once earnings have steadied, the answer moves in proportion to the blur, so two stages predict
// the next. Before then, a prediction could be much further off than the last answer is.
fn follow(previous: [F64], point: [F64]) -> List<F64> {
  change = potential.minutes_per_rupiah(point) / potential.minutes_per_rupiah(previous)
  if not (0.5 < change < 2.0) { return copy point }
  List.filled_by(point.size, at => point[at] + (point[at] - previous[at]) / sharpening)
}

// Guesses the minutes of work that earn a rupiah, by sharing out the pay for every request.
fn first_guess(market: Market) -> F64 {
  all_pay = market.jobs.sum(job => job.stand.requests * job.pay)
  drivers_needed = market.jobs.sum(job => job.stand.requests * job.minutes)
  1.0 / max(all_pay / max(market.fleet, drivers_needed), market.min_earnings_per_minute)
}

fn potential_for(market: read Market, stage: Int, point: [F64]) -> Potential {
  blur = first_blur / sharpening.powi(stage)

  // The blur has to be small beside every job, and so beside the one that's worth least.
  rate = min(potential.minutes_per_rupiah(point), 1.0 / market.min_earnings_per_minute)
  ride_worth = market.jobs
      .map(job => job.minutes + rate * (job.pay + market.fuel_per_minute * job.minutes))
      .min()
    else panic("a city has a zone")

  // The tolerance widens a little with each stage. Otherwise a stray flow that was just small
  // enough to ignore could come to matter late, when the blur is too sharp to move far.
  Potential { market, blur, blur_minutes: blur * ride_worth, tolerance: 1e-7 * F64(stage + 1) }
}

fn describe(stage: Potential, point: [F64]) -> Equilibrium {
  market = stage.market
  var found = Equilibrium {
    zones: [],
    offline: stage.offline(point).slope,
    takings: 0.0,
    fuel: 0.0,
  }

  for job in market.jobs {
    response = stage.response(point, job)
    rides = response.activity.rides
    waiting = job.stand.waiting_drivers(response.activity)
    zone = ZoneState {
      requests: job.stand.requests,
      rides,
      search_minutes: job.stand.search_time(waiting),
      waiting,
      with_rider: rides * job.minutes,
      riding_in: rides * response.empty_minutes,
      arrivals: response.origins.map(share => rides * share),
    }

    found.takings += zone.rides * job.fare
    found.fuel += (zone.with_rider + zone.riding_in) * market.fuel_per_minute
    found.zones.push(zone)
  }

  found
}
