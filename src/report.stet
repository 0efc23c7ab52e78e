// The numbers that the team sees, rounded as they're shown.
import ./demand { Demand, demands_of }
import ./earnings { Earnings, earnings_of }
import ./headcount { Headcount }
import ./numbers { Rupiah }
import ./problem { Plan, Problem }
import ./search { find_fares }
import ./wait { Wait }

// A zone that misses the target is short of drivers if its fare can go no higher.
pub type Verdict = meets_target | over_target | short

pub data ZoneLine {
  name: Text,
  fare: Int,
  is_held: Bool,
  wait: Wait,
  verdict: Verdict,
  demand: Demand,
}

pub data Report {
  zones: List<ZoneLine>,
  drivers: Headcount,
  earnings: Earnings?,  // It's none if the whole fleet is offline.
}

// Finds the fares, and reports on them.
pub fn Report.new(problem: Problem) -> Report {
  spec tariff = problem.tariff
  proved require problem.allows_held_fares()
  claim if succeeds { result.zones.size == problem.city.zones.size }
  claim if succeeds {
    every at, zone in result.zones { zone.name == problem.city.zones[at].name }
  }

  claim if succeeds {
    every zone in result.zones {
      zone.fare % tariff.step == 0 and tariff.floor <= zone.fare <= tariff.ceiling
    }
  }

  // A held fare is never changed, and no other is called held.
  claim if succeeds {
    every zone in result.zones {
      match problem.held.get(zone.name) {
        some(fare) => zone.is_held and zone.fare == fare
        none => not zone.is_held
      }
    }
  }

  // A zone misses the target just if it has no drivers, or its wait is over the target.
  claim if succeeds {
    every zone in result.zones {
      (zone.verdict is not :meets_target)
        == (zone.wait is :no_drivers or (zone.wait is :minutes(wait) and wait > problem.target))
    }
  }

  // No zone is called short while there's a higher fare, and only a held one misses at a lower
  // fare.
  claim if succeeds {
    every zone in result.zones {
      match zone.verdict {
        :meets_target => true
        :over_target => zone.is_held and zone.fare + tariff.step <= tariff.ceiling
        :short => zone.fare + tariff.step > tariff.ceiling
      }
    }
  }

  claim if succeeds {
    headcount.drivers_in(result.drivers.zones) + result.drivers.offline == problem.conditions.fleet
  }

  claim if succeeds {
    result.drivers.zones.size == result.zones.size
      and result.drivers.offline >= 0
      and every count in result.drivers.zones {
        count.waiting >= 0 and count.with_rider >= 0 and count.riding_in >= 0
      }
  }

  // The fares are those that the search ends on, and all the other numbers are what comes of them.
  claim if succeeds {
    find_fares(problem.in_name_order()) returns plan
      and result.describes(problem.in_name_order(), plan, problem.city.name_order())
  }

  // No count of riders is negative, and that includes those who are unserved.
  claim if succeeds {
    every zone in result.zones {
      0 <= zone.demand.served <= zone.demand.requests and zone.demand.priced_out >= 0
    }
  }

  // It takes a fare above the base fare, and riders who mind, to price anyone out.
  claim if succeeds {
    every at, zone in problem.city.zones {
      if result.zones[at].demand.priced_out > 0 {
        result.zones[at].fare > zone.base_fare and zone.price_sensitivity > 0.0
      }
    }
  }

  by_name = problem.in_name_order()
  report_on(by_name, find_fares(by_name), problem.city.name_order())
}

// Reports on the base fares as they are, whatever the tariff allows, and with no zone held.
pub fn Report.today(problem: Problem) -> Report {
  claim if succeeds {
    result.zones.size == problem.city.zones.size and every at, zone in problem.city.zones {
      result.zones[at].name == zone.name and result.zones[at].fare == zone.base_fare
    }
  }

  claim if succeeds {
    by_name = problem.in_name_order()
    by_name.try_fares(by_name.city.base_fares()) returns plan
      and result.describes(by_name, plan, problem.city.name_order())
  }

  claim if succeeds {
    every zone in result.zones {
      (zone.verdict is not :meets_target)
        == (zone.wait is :no_drivers or (zone.wait is :minutes(wait) and wait > problem.target))
    }
  }

  claim if succeeds {
    headcount.drivers_in(result.drivers.zones) + result.drivers.offline == problem.conditions.fleet
  }

  by_name = problem.in_name_order()
  plan = by_name.try_fares(by_name.city.base_fares())
  report_on(Problem { ..by_name, held: Map() }, plan, problem.city.name_order())
}

// The order of the zones decides which fare is trimmed first, who wins a tie, and how floats round.
// So `problem` and `plan` are both in order of name, and every number is worked out in that order.
// Only then is the first zone put on the line at `lines[0]`, and so on.
fn report_on(problem: Problem, plan: Plan, lines: [Int]) -> Report {
  proved require plan.fares.size == problem.city.zones.size
  proved require is_permutation(lines, range_list(0, plan.fares.size))
  claim if succeeds { result.describes(problem, plan, lines) }
  claim if succeeds {
    headcount.drivers_in(result.drivers.zones) + result.drivers.offline == problem.conditions.fleet
  }

  claim if succeeds {
    every zone in result.zones { zone.is_held == problem.held.has(zone.name) }
  }

  claim if succeeds {
    every zone in result.zones {
      (zone.verdict is not :meets_target) == zone.wait.misses(problem.target)
    }
  }

  claim if succeeds and search.is_finished(problem, plan) {
    every zone in result.zones { zone.is_held or zone.verdict is not :over_target }
  }

  demands = demands_of(problem, plan.fares, plan.outcome)
  drivers = headcount.count_drivers(plan.outcome, problem.conditions.fleet)

  file_order = inverse(lines)
  Report {
    zones: file_order.map(at => ZoneLine {
      name: problem.city.zones[at].name,
      fare: plan.fares[at],
      is_held: problem.is_held(at),
      wait: plan.waits[at],
      verdict: verdict_on(problem, plan.fares[at], plan.waits[at]),
      demand: demands[at],
    }),
    earnings: if drivers.offline < problem.conditions.fleet {
      earnings_of(plan.outcome, problem.conditions.commission)
    } else {
      none
    },
    drivers: Headcount { ..drivers, zones: file_order.map(at => drivers.zones[at]) },
  }
}

fn verdict_on(problem: Problem, fare: Rupiah, wait: Wait) -> Verdict {
  if not wait.misses(problem.target) { return :meets_target }
  if problem.tariff.is_highest(fare) { :short } else { :over_target }
}

// Where each of the positions 0, 1, 2 and so on has gone in `order`.
fn inverse(order: [Int]) -> List<Int> {
  spec positions = range_list(0, order.size)
  proved require is_permutation(order, positions)
  claim is_permutation(result, positions)
  claim every at in 0..order.size { order[result[at]] == at and result[order[at]] == at }

  places = List.filled_by(order.size, at => at).sorted_by(at => order[at])
  prove positions.map(at => order[at]) == order
  proof permutation_map(places, positions, at => order[at])
  proof permutation_sorted(places.map(at => order[at]), positions, (a, b) => a < b)
  places
}

pub fn Report.total_demand(self) -> Demand {
  Demand {
    requests: @zones.sum(zone => zone.demand.requests),
    served: @zones.sum(zone => zone.demand.served),
    priced_out: @zones.sum(zone => zone.demand.priced_out),
  }
}

// Whether every number in the report comes from `plan`, whose first zone is on the line at
// `lines[0]`, and so on.
pub spec fn Report.describes(self, problem: Problem, plan: Plan, lines: [Int]) -> Bool {
  size = plan.fares.size
  drivers = headcount.count_drivers(plan.outcome, problem.conditions.fleet)
  [lines.size, @zones.size, @drivers.zones.size, problem.city.zones.size].all(n => n == size)
    and @drivers.offline == drivers.offline
    and (every at, line in lines {
      0 <= line < size
        and @zones[line].name == problem.city.zones[at].name
        and @zones[line].fare == plan.fares[at]
        and @zones[line].wait == plan.waits[at]
        and @zones[line].demand.counts(
          plan.outcome.zones[at],
          problem.city.base_requests(at),
          problem.city.zones[at].is_put_off_by(plan.fares[at]),
        )
        and @drivers.zones[line] == drivers.zones[at]
    })
    and match @earnings {
      some(earnings) => drivers.offline < problem.conditions.fleet
        and earnings.averages(plan.outcome, problem.conditions.commission)
        and earnings.adds_up(plan.outcome)
      none => drivers.offline == problem.conditions.fleet
    }
}
