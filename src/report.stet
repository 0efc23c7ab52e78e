// The numbers that the team sees, rounded as they're shown.
import ./equilibrium { Equilibrium }
import ./headcount { Headcount }
import ./pricing { Problem, Wait }

// Above this, a float doesn't hold every whole number.
const max_exact = 9e15

pub data TooLarge {}

// Riders in an hour. Those who are priced out would have asked for a ride at the base fare.
pub data Demand { requests: Int, served: Int, priced_out: Int }

pub fn Demand.unserved(self) -> Int { @requests - @served }

pub data ZoneLine { name: Text, fare: Int, wait: Wait, is_short: Bool, demand: Demand }

// Rupiah for one working driver's hour.
pub data Earnings { after_fuel: Int, fuel: Int }

pub data Report {
  zones: List<ZoneLine>,
  drivers: Headcount,
  earnings: Earnings?,  // It's none if the whole fleet is offline.
}

fn whole(amount: F64) -> Int { amount.round().to_int() else fail TooLarge {} }

// Finds the fares, and reports on them.
pub fn Report.new(problem: Problem) -> Report {
  spec tariff = problem.tariff
  claim if succeeds { result.zones.size == problem.city.zones.size }
  claim if succeeds {
    every zone in result.zones {
      zone.fare % tariff.step == 0 and tariff.floor <= zone.fare <= tariff.ceiling
    }
  }

  // A zone is short of drivers just if it has none, or its wait is over the target.
  claim if succeeds {
    every zone in result.zones {
      zone.is_short
        == (zone.wait is :no_drivers or (zone.wait is :minutes(wait) and wait > problem.target))
    }
  }

  // No zone is left short while there's a higher fare to try.
  claim if succeeds {
    every zone in result.zones {
      if zone.is_short { zone.fare + tariff.step > tariff.ceiling }
    }
  }

  claim if succeeds {
    headcount.drivers_in(result.drivers.zones) + result.drivers.offline == problem.conditions.fleet
  }

  plan = problem.find_fares()
  demands = demands_of(problem, plan.outcome)
  drivers = headcount.count_drivers(plan.outcome, problem.conditions.fleet)
  Report {
    zones: List.filled_by(plan.fares.size, at => ZoneLine {
      name: problem.city.zones[at].name,
      fare: plan.fares[at],
      wait: plan.waits[at],
      is_short: plan.waits[at].misses(problem.target),
      demand: demands[at],
    }),
    earnings: if drivers.offline < problem.conditions.fleet {
      earnings_of(plan.outcome)
    } else {
      none
    },
    drivers,
  }
}

// It fails unless the zones' numbers can be added up.
fn demands_of(problem: Problem, outcome: Equilibrium) -> List<Demand> {
  var demands = List<Demand>(), everyone = 0.0
  for at, zone in outcome.zones {
    base = problem.city.base_requests(at)
    everyone += max(base, zone.requests * 60.0)
    if everyone > max_exact { fail TooLarge {} }
    requests = whole(zone.requests * 60.0)
    priced_out = max(whole(base) - requests, 0)
    demands.push(Demand { requests, served: whole(zone.rides * 60.0), priced_out })
  }

  demands
}

fn earnings_of(outcome: Equilibrium) -> Earnings {
  Earnings {
    after_fuel: whole((outcome.takings - outcome.fuel) / outcome.working() * 60.0),
    fuel: whole(outcome.fuel / outcome.working() * 60.0),
  }
}

pub fn Report.total_demand(self) -> Demand {
  Demand {
    requests: @zones.sum(zone => zone.demand.requests),
    served: @zones.sum(zone => zone.demand.served),
    priced_out: @zones.sum(zone => zone.demand.priced_out),
  }
}
