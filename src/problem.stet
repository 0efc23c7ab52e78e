// What the team has asked, and what comes of any one set of fares.
import ./city { City }
import ./equilibrium { Equilibrium }
import ./market { Conditions, Market }
import ./numbers { Rupiah }
import ./tariff { Tariff }
import ./wait { Minutes, Wait, wait_in }

pub data Problem {
  city: City,
  conditions: Conditions,
  tariff: Tariff,
  target: Minutes,
  held: Map<Text, Rupiah> = Map(),  // The fares that can't move, by each zone's name in the city.
}

// A set of fares, and what comes of them.
pub type Plan {
  pub readonly fares: List<Rupiah>,
  pub readonly waits: List<Wait>,
  pub readonly outcome: Equilibrium,
}
  claim @waits.size == @fares.size and @outcome.zones.size == @fares.size
  claim @outcome.keeps_to_requests()

// The same problem, with its zones in order of name.
pub fn Problem.in_name_order(self) -> Problem {
  claim identical(result.city, @city.in_name_order()) and identical(result.conditions, @conditions)
  claim result.tariff == @tariff and result.target == @target and identical(result.held, @held)

  Problem { ..self, city: @city.in_name_order() }
}

pub fn Problem.held_fare(self, zone: Int) -> Rupiah? { @held.get(@city.zones[zone].name) }

// A zone that isn't held is free, and only free zones' fares are searched for.
pub fn Problem.is_held(self, zone: Int) -> Bool { @held_fare(zone) is not none }

pub spec fn Problem.allows_held_fares(self) -> Bool {
  every _, fare in @held { @tariff.allows(fare) }
}

pub spec fn Problem.allows(self, fares: [Rupiah]) -> Bool {
  fares.size == @city.zones.size and every zone, fare in fares {
    @tariff.allows(fare) and (@held_fare(zone) else fare) == fare
  }
}

// Whether a plan's outcome and waits are those of its own fares, and not of some that were tried on
// the way.
pub spec fn Problem.explains(self, plan: Plan) -> Bool {
  equilibrium.solve(Market(@city, @conditions, plan.fares)) returns outcome
    and identical(outcome, plan.outcome)
    and every zone, wait in plan.waits {
      wait_in(plan.outcome.zones[zone], @conditions) returns found and found == wait
    }
}

pub fn Problem.try_fares(self, take fares: List<Rupiah>) -> Plan {
  claim if succeeds { result.fares == old fares and @explains(result) }

  outcome = equilibrium.solve(Market(@city, @conditions, fares))
  waits = List.filled_by(fares.size, zone => wait_in(outcome.zones[zone], @conditions))
  Plan { fares, waits, outcome }
}
