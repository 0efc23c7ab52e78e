// The numbers that the team sees, rounded as they're shown.
import ./equilibrium { Equilibrium }
import ./headcount { Headcount }
import ./pricing { Problem, Wait }

// Above this, a float doesn't hold every whole number.
const max_exact = 9e15

pub data TooLarge {}

// Riders in an hour. Those who are priced out would have asked for a ride at the base fare.
pub data Demand { requests: Int, served: Int, priced_out: Int }

pub fn Demand.unserved(self) -> Int { @requests - @served }

pub data ZoneLine { name: Text, fare: Int, wait: Wait, is_short: Bool, demand: Demand }

// Rupiah for one working driver's hour.
pub data Earnings { after_fuel: Int, fuel: Int }

pub data Report {
  zones: List<ZoneLine>,
  drivers: Headcount,
  earnings: Earnings?,  // It's none if the whole fleet is offline.
}

fn whole(amount: F64) -> Int { amount.round().to_int() else fail TooLarge {} }

// Finds the fares, and reports on them.
pub fn Report.new(problem: Problem) -> Report {
  spec tariff = problem.tariff
  claim if succeeds { result.zones.size == problem.city.zones.size }
  claim if succeeds {
    every at, zone in result.zones { zone.name == problem.city.zones[at].name }
  }

  claim if succeeds {
    every zone in result.zones {
      zone.fare % tariff.step == 0 and tariff.floor <= zone.fare <= tariff.ceiling
    }
  }

  // A zone is short of drivers just if it has none, or its wait is over the target.
  claim if succeeds {
    every zone in result.zones {
      zone.is_short
        == (zone.wait is :no_drivers or (zone.wait is :minutes(wait) and wait > problem.target))
    }
  }

  // No zone is left short while there's a higher fare to try.
  claim if succeeds {
    every zone in result.zones {
      if zone.is_short { zone.fare + tariff.step > tariff.ceiling }
    }
  }

  claim if succeeds {
    headcount.drivers_in(result.drivers.zones) + result.drivers.offline == problem.conditions.fleet
  }

  // The order of the zones decides which fare is trimmed first, who wins a tie, and how floats
  // round. So every number is worked out in order of name, and only then put in the file's order.
  order = problem.city.name_order()
  by_name = Problem { ..problem, city: problem.city.reordered(order) }
  plan = by_name.find_fares()
  demands = demands_of(by_name, plan.outcome)
  drivers = headcount.count_drivers(plan.outcome, problem.conditions.fleet)

  file_order = inverse(order)
  Report {
    zones: file_order.map(at => ZoneLine {
      name: by_name.city.zones[at].name,
      fare: plan.fares[at],
      wait: plan.waits[at],
      is_short: plan.waits[at].misses(problem.target),
      demand: demands[at],
    }),
    earnings: if drivers.offline < problem.conditions.fleet {
      earnings_of(plan.outcome)
    } else {
      none
    },
    drivers: Headcount { ..drivers, zones: file_order.map(at => drivers.zones[at]) },
  }
}

// Where each of the positions 0, 1, 2 and so on has gone in `order`.
fn inverse(order: [Int]) -> List<Int> {
  spec positions = range_list(0, order.size)
  proved require is_permutation(order, positions)
  claim is_permutation(result, positions)
  claim every at in 0..order.size { order[result[at]] == at }

  places = List.filled_by(order.size, at => at).sorted_by(at => order[at])
  prove positions.map(at => order[at]) == order
  proof permutation_map(places, positions, at => order[at])
  proof permutation_sorted(places.map(at => order[at]), positions, (a, b) => a < b)
  places
}

// It fails unless the zones' numbers can be added up.
fn demands_of(problem: Problem, outcome: Equilibrium) -> List<Demand> {
  var demands = List<Demand>(), everyone = 0.0
  for at, zone in outcome.zones {
    base = problem.city.base_requests(at)
    everyone += max(base, zone.requests * 60.0)
    if everyone > max_exact { fail TooLarge {} }
    requests = whole(zone.requests * 60.0)
    priced_out = max(whole(base) - requests, 0)
    demands.push(Demand { requests, served: whole(zone.rides * 60.0), priced_out })
  }

  demands
}

fn earnings_of(outcome: Equilibrium) -> Earnings {
  Earnings {
    after_fuel: whole((outcome.takings - outcome.fuel) / outcome.working() * 60.0),
    fuel: whole(outcome.fuel / outcome.working() * 60.0),
  }
}

pub fn Report.total_demand(self) -> Demand {
  Demand {
    requests: @zones.sum(zone => zone.demand.requests),
    served: @zones.sum(zone => zone.demand.served),
    priced_out: @zones.sum(zone => zone.demand.priced_out),
  }
}
