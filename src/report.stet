// The numbers that the team sees, rounded as they're shown.
import ./equilibrium { Equilibrium, ZoneState }
import ./headcount { Headcount }
import ./market { Commission }
import ./numbers { Rupiah }
import ./problem { Plan, Problem }
import ./search { find_fares }
import ./wait { Wait }

// Above this, a float doesn't hold every whole number.
const max_exact = 9e15

pub data TooLarge {}

// Riders in an hour. Those who are priced out would have asked for a ride at the base fare.
pub data Demand { requests: Int, served: Int, priced_out: Int }

pub fn Demand.unserved(self) -> Int { @requests - @served }

// A zone that misses the target is short of drivers if its fare can go no higher.
pub type Verdict = meets_target | over_target | short

pub data ZoneLine {
  name: Text,
  fare: Int,
  is_held: Bool,
  wait: Wait,
  verdict: Verdict,
  demand: Demand,
}

// Rupiah for one working driver's hour.
pub data Earnings {
  take_home: Int,  // After fuel and commission.
  fuel: Int,
  commission: Int?,  // It's none if the platform takes no share.
}

pub data Report {
  zones: List<ZoneLine>,
  drivers: Headcount,
  earnings: Earnings?,  // It's none if the whole fleet is offline.
}

pub spec fn rounds_to(amount: F64, shown: Int) -> Bool {
  amount.round().to_int() is some(nearest) and nearest == shown
}

// Whether this is an hour's worth of a zone's riders. `base` is its requests at the base fare.
pub spec fn Demand.counts(self, zone: ZoneState, base: F64, is_put_off: Bool) -> Bool {
  rounds_to(zone.requests * 60.0, @requests)
    and rounds_to(zone.rides * 60.0, @served)
    and base.round().to_int() is some(counted)
    and @priced_out == if is_put_off { max(counted - @requests, 0) } else { 0 }
}

pub spec fn Earnings.averages(self, outcome: Equilibrium, percent: Commission) -> Bool {
  kept = outcome.takings * (F64(percent) / 100.0)
  rounds_to((outcome.takings - kept - outcome.fuel) / outcome.working() * 60.0, @take_home)
    and rounds_to(outcome.fuel / outcome.working() * 60.0, @fuel)
    and match @commission {
      some(shown) => percent > 0 and rounds_to(kept / outcome.working() * 60.0, shown)
      none => percent == 0
    }
}

// Whether a market's amounts are small enough that a float's own error is far under a rupiah.
spec fn is_modest(outcome: Equilibrium) -> Bool {
  0.1 <= outcome.working() <= 1e19
    and 0.0 <= outcome.takings <= 1e10
    and 0.0 <= outcome.fuel <= 1e10
}

// Whether the three amounts make what riders pay for a working driver's hour, but for rounding each
// by up to half a rupiah.
pub spec fn Earnings.adds_up(self, outcome: Equilibrium) -> Bool {
  shown = F64(@take_home) + F64(@fuel) + F64(@commission else 0)
  if is_modest(outcome) {
    (shown - outcome.takings / outcome.working() * 60.0).abs() <= 1.6
  }
}

// Whether every number in the report comes from `plan`, whose first zone is on the line at
// `lines[0]`, and so on.
pub spec fn Report.describes(self, problem: Problem, plan: Plan, lines: [Int]) -> Bool {
  size = plan.fares.size
  drivers = headcount.count_drivers(plan.outcome, problem.conditions.fleet)
  [lines.size, @zones.size, @drivers.zones.size, problem.city.zones.size].all(n => n == size)
    and @drivers.offline == drivers.offline
    and (every at, line in lines {
      0 <= line < size
        and @zones[line].name == problem.city.zones[at].name
        and @zones[line].fare == plan.fares[at]
        and @zones[line].wait == plan.waits[at]
        and @zones[line].demand.counts(
          plan.outcome.zones[at],
          problem.city.base_requests(at),
          problem.city.zones[at].is_put_off_by(plan.fares[at]),
        )
        and @drivers.zones[line] == drivers.zones[at]
    })
    and match @earnings {
      some(earnings) => drivers.offline < problem.conditions.fleet
        and earnings.averages(plan.outcome, problem.conditions.commission)
        and earnings.adds_up(plan.outcome)
      none => drivers.offline == problem.conditions.fleet
    }
}

fn whole(amount: F64) -> Int {
  claim if succeeds { rounds_to(amount, result) }

  amount.round().to_int() else fail TooLarge {}
}

proof fn rounding_keeps_order(low: F64, high: F64) {
  require 0.0 <= low <= high
  claim if low.round().to_int() is some(a) and high.round().to_int() is some(b) { 0 <= a <= b }
}

// Finds the fares, and reports on them.
pub fn Report.new(problem: Problem) -> Report {
  spec tariff = problem.tariff
  proved require problem.allows_held_fares()
  claim if succeeds { result.zones.size == problem.city.zones.size }
  claim if succeeds {
    every at, zone in result.zones { zone.name == problem.city.zones[at].name }
  }

  claim if succeeds {
    every zone in result.zones {
      zone.fare % tariff.step == 0 and tariff.floor <= zone.fare <= tariff.ceiling
    }
  }

  // A held fare is never changed, and no other is called held.
  claim if succeeds {
    every zone in result.zones {
      match problem.held.get(zone.name) {
        some(fare) => zone.is_held and zone.fare == fare
        none => not zone.is_held
      }
    }
  }

  // A zone misses the target just if it has no drivers, or its wait is over the target.
  claim if succeeds {
    every zone in result.zones {
      (zone.verdict is not :meets_target)
        == (zone.wait is :no_drivers or (zone.wait is :minutes(wait) and wait > problem.target))
    }
  }

  // No zone is called short while there's a higher fare, and only a held one misses at a lower
  // fare.
  claim if succeeds {
    every zone in result.zones {
      match zone.verdict {
        :meets_target => true
        :over_target => zone.is_held and zone.fare + tariff.step <= tariff.ceiling
        :short => zone.fare + tariff.step > tariff.ceiling
      }
    }
  }

  claim if succeeds {
    headcount.drivers_in(result.drivers.zones) + result.drivers.offline == problem.conditions.fleet
  }

  claim if succeeds {
    result.drivers.zones.size == result.zones.size
      and result.drivers.offline >= 0
      and every count in result.drivers.zones {
        count.waiting >= 0 and count.with_rider >= 0 and count.riding_in >= 0
      }
  }

  // The fares are those that the search ends on, and all the other numbers are what comes of them.
  claim if succeeds {
    find_fares(problem.in_name_order()) returns plan
      and result.describes(problem.in_name_order(), plan, problem.city.name_order())
  }

  // No count of riders is negative, and that includes those who are unserved.
  claim if succeeds {
    every zone in result.zones {
      0 <= zone.demand.served <= zone.demand.requests and zone.demand.priced_out >= 0
    }
  }

  // It takes a fare above the base fare, and riders who mind, to price anyone out.
  claim if succeeds {
    every at, zone in problem.city.zones {
      if result.zones[at].demand.priced_out > 0 {
        result.zones[at].fare > zone.base_fare and zone.price_sensitivity > 0.0
      }
    }
  }

  report_on(problem, find_fares(problem.in_name_order()))
}

// Reports on the base fares as they are, whatever the tariff allows, and with no zone held.
pub fn Report.today(problem: Problem) -> Report {
  spec by_name = problem.in_name_order()
  claim if succeeds {
    result.zones.size == problem.city.zones.size and every at, zone in problem.city.zones {
      result.zones[at].name == zone.name and result.zones[at].fare == zone.base_fare
    }
  }

  claim if succeeds {
    by_name.try_fares(by_name.city.base_fares()) returns plan
      and result.describes(by_name, plan, problem.city.name_order())
  }

  claim if succeeds {
    every zone in result.zones {
      (zone.verdict is not :meets_target)
        == (zone.wait is :no_drivers or (zone.wait is :minutes(wait) and wait > problem.target))
    }
  }

  claim if succeeds {
    headcount.drivers_in(result.drivers.zones) + result.drivers.offline == problem.conditions.fleet
  }

  sorted = problem.in_name_order()
  report_on(Problem { ..problem, held: Map() }, sorted.try_fares(sorted.city.base_fares()))
}

// The order of the zones decides which fare is trimmed first, who wins a tie, and how floats round.
// So `plan` and every number are worked out in order of name, and only then put in the file's
// order.
fn report_on(problem: Problem, plan: Plan) -> Report {
  proved require plan.fares.size == problem.city.zones.size

  order = problem.city.name_order()
  by_name = problem.in_name_order()
  demands = demands_of(by_name, plan.fares, plan.outcome)
  drivers = headcount.count_drivers(plan.outcome, problem.conditions.fleet)

  file_order = inverse(order)
  Report {
    zones: file_order.map(at => ZoneLine {
      name: by_name.city.zones[at].name,
      fare: plan.fares[at],
      is_held: by_name.is_held(at),
      wait: plan.waits[at],
      verdict: verdict_on(problem, plan.fares[at], plan.waits[at]),
      demand: demands[at],
    }),
    earnings: if drivers.offline < problem.conditions.fleet {
      earnings_of(plan.outcome, problem.conditions.commission)
    } else {
      none
    },
    drivers: Headcount { ..drivers, zones: file_order.map(at => drivers.zones[at]) },
  }
}

fn verdict_on(problem: Problem, fare: Rupiah, wait: Wait) -> Verdict {
  if not wait.misses(problem.target) { return :meets_target }
  if problem.tariff.is_highest(fare) { :short } else { :over_target }
}

// Where each of the positions 0, 1, 2 and so on has gone in `order`.
fn inverse(order: [Int]) -> List<Int> {
  spec positions = range_list(0, order.size)
  proved require is_permutation(order, positions)
  claim is_permutation(result, positions)
  claim every at in 0..order.size { order[result[at]] == at and result[order[at]] == at }

  places = List.filled_by(order.size, at => at).sorted_by(at => order[at])
  prove positions.map(at => order[at]) == order
  proof permutation_map(places, positions, at => order[at])
  proof permutation_sorted(places.map(at => order[at]), positions, (a, b) => a < b)
  places
}

// It fails unless the zones' numbers can be added up.
fn demands_of(problem: Problem, fares: [Rupiah], outcome: Equilibrium) -> List<Demand> {
  proved require outcome.keeps_to_requests()
  claim if succeeds {
    result.size == outcome.zones.size and every at, demand in result {
      demand.counts(
        outcome.zones[at],
        problem.city.base_requests(at),
        problem.city.zones[at].is_put_off_by(fares[at]),
      )
    }
  }

  claim if succeeds {
    every demand in result { 0 <= demand.served <= demand.requests }
  }

  var demands = List<Demand>(), everyone = 0.0
  for at, zone in outcome.zones {
    invariant demands.size == at
    invariant every demand in demands { 0 <= demand.served <= demand.requests }

    base = problem.city.base_requests(at)
    everyone += max(base, zone.requests * 60.0)
    if everyone > max_exact { fail TooLarge {} }
    requests = whole(zone.requests * 60.0)

    // Even where nobody is put off, half a rider can round up in one count and down in the other.
    lost = max(whole(base) - requests, 0)
    priced_out = if problem.city.zones[at].is_put_off_by(fares[at]) { lost } else { 0 }
    served = whole(zone.rides * 60.0)
    prove 0.0 <= zone.rides <= zone.requests
    prove 0.0 <= zone.rides * 60.0 <= zone.requests * 60.0
    proof rounding_keeps_order(zone.rides * 60.0, zone.requests * 60.0)
    demands.push(Demand { requests, served, priced_out })
  }

  demands
}

// Before they're rounded, the three amounts are off only by a float's error.
proof fn shares_add_up(paid: F64, kept: F64, fuel: F64, working: F64) {
  require 0.1 <= working <= 1e19, 0.0 <= paid <= 1e10, 0.0 <= kept <= 1e10, 0.0 <= fuel <= 1e10

  spec take_home = (paid - kept - fuel) / working * 60.0
  spec total = take_home + fuel / working * 60.0 + kept / working * 60.0
  claim (total - paid / working * 60.0).abs() <= 0.05
}

proof fn rounding_keeps_sum(a: F64, b: F64, c: F64, sum: F64, x: Int, y: Int, z: Int) {
  require a.abs() <= 2e13, b.abs() <= 2e13, c.abs() <= 2e13, sum.abs() <= 2e13
  require (a + b + c - sum).abs() <= 0.05
  require rounds_to(a, x), rounds_to(b, y), rounds_to(c, z)
  claim (F64(x) + F64(y) + F64(z) - sum).abs() <= 1.6
}

proof fn averages_add_up(earnings: Earnings, outcome: Equilibrium, percent: Commission) {
  require earnings.averages(outcome, percent)
  claim earnings.adds_up(outcome)

  if is_modest(outcome) {
    (paid, fuel, working) = (outcome.takings, outcome.fuel, outcome.working())
    kept = paid * (F64(percent) / 100.0)
    prove 0.0 <= kept <= 1e10
    if percent == 0 { prove rounds_to(kept / working * 60.0, 0) }
    shares_add_up(paid, kept, fuel, working)
    rounding_keeps_sum(
      (paid - kept - fuel) / working * 60.0,
      fuel / working * 60.0,
      kept / working * 60.0,
      paid / working * 60.0,
      earnings.take_home,
      earnings.fuel,
      earnings.commission else 0,
    )
  }
}

fn earnings_of(outcome: Equilibrium, percent: Commission) -> Earnings {
  claim if succeeds { result.averages(outcome, percent) }
  claim if succeeds { result.adds_up(outcome) } by { averages_add_up(result, outcome, percent) }

  commission = outcome.takings * (F64(percent) / 100.0)
  Earnings {
    take_home: whole((outcome.takings - commission - outcome.fuel) / outcome.working() * 60.0),
    fuel: whole(outcome.fuel / outcome.working() * 60.0),
    commission: if percent > 0 { whole(commission / outcome.working() * 60.0) } else { none },
  }
}

pub fn Report.total_demand(self) -> Demand {
  Demand {
    requests: @zones.sum(zone => zone.demand.requests),
    served: @zones.sum(zone => zone.demand.served),
    priced_out: @zones.sum(zone => zone.demand.priced_out),
  }
}
