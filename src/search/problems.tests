// Problems for the search's tests to solve.
import ../city { City, Zone }
import ../problem { Problem }
import ../samples { Case, drawn_held_fares, rival_case, thrifty_case, towns_case, with_fleet }
import ../tariff { Tariff }

pub const usual = Tariff { floor: 5_000, ceiling: 30_000, step: 500 }
pub const roomy = Tariff { floor: 8_000, ceiling: 60_000, step: 1_000 }

pub table Step | rupiah: Int {
  coarse       | 5_000
  usual        | 700
  fine         | 1
}

// Gives each zone its own base fare and price sensitivity.
pub fn with_zones(take city: City, zones: [(Int, F64)]) -> City {
  for at, (base_fare, price_sensitivity) in zones {
    city.zones[at] = Zone { ..city.zones[at], base_fare, price_sensitivity }
  }

  city
}

pub fn problem_in(take city: City, fleet: Int) -> Problem {
  Problem { city, conditions: with_fleet(fleet), tariff: usual, target: 4.0 }
}

pub fn problem_of(case: Case, step: Step) -> Problem {
  tariff = Tariff { floor: 8_000, ceiling: 30_000, step: step.rupiah }
  Problem { city: case.city, conditions: case.conditions, tariff, target: 6.0 }
}

// Before its lower fares are tried, about one of these in six has a zone that needn't be short.
pub fn thrifty_problem(seed: Int, size: Int, step: Step) -> Problem {
  problem = problem_of(thrifty_case(seed, size), step)
  Problem { ..problem, tariff: Tariff { ..problem.tariff, ceiling: 60_000 } }
}

pub fn roomy_rivals(seed: Int) -> Problem {
  Problem { ..problem_of(rival_case(seed, 3).with_riders(:varied, seed), :usual), tariff: roomy }
}

// Before today's fares are tried, about one of these in ten has a short zone that they would serve.
pub fn towns_problem(seed: Int, size: Int) -> Problem {
  Problem { ..problem_of(towns_case(seed, size), :usual), tariff: roomy }
}

pub fn holding(take problem: Problem, fares: [(Int, Int)]) -> Problem {
  for (zone, fare) in fares { problem.held[problem.city.zones[zone].name] = fare }
  problem
}

pub fn holding_some(take problem: Problem, seed: Int) -> Problem {
  problem.held = drawn_held_fares(problem.city, problem.tariff, ~seed)
  problem
}
