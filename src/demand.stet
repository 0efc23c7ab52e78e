// Each zone's riders, as the whole numbers that are shown.
import ./equilibrium { Equilibrium, ZoneState }
import ./numbers { Rupiah }
import ./problem { Problem }
import ./rounding { TooLarge, rounding_keeps_order, rounds_to, whole }

// Above this, a float doesn't hold every whole number.
const max_exact = 9e15

// Riders in an hour. Those who are priced out would have asked for a ride at the base fare.
pub data Demand { requests: Int, served: Int, priced_out: Int }

pub fn Demand.unserved(self) -> Int { @requests - @served }

// Whether this is an hour's worth of a zone's riders. `base` is its requests at the base fare.
pub spec fn Demand.counts(self, zone: ZoneState, base: F64, is_put_off: Bool) -> Bool {
  rounds_to(zone.requests * 60.0, @requests)
    and rounds_to(zone.rides * 60.0, @served)
    and base.round().to_int() is some(counted)
    and @priced_out == if is_put_off { max(counted - @requests, 0) } else { 0 }
}

// It fails unless the zones' numbers can be added up.
pub fn demands_of(problem: Problem, fares: [Rupiah], outcome: Equilibrium) -> List<Demand> {
  proved require outcome.keeps_to_requests()
  claim if succeeds {
    result.size == outcome.zones.size and every at, demand in result {
      demand.counts(
        outcome.zones[at],
        problem.city.base_requests(at),
        problem.city.zones[at].is_put_off_by(fares[at]),
      )
    }
  }

  claim if succeeds {
    every demand in result { 0 <= demand.served <= demand.requests }
  }

  var demands = List<Demand>(), everyone = 0.0
  for at, zone in outcome.zones {
    invariant demands.size == at
    invariant every demand in demands { 0 <= demand.served <= demand.requests }

    base = problem.city.base_requests(at)
    everyone += max(base, zone.requests * 60.0)
    if everyone > max_exact { fail TooLarge {} }
    requests = whole(zone.requests * 60.0)

    // Even where nobody is put off, half a rider can round up in one count and down in the other.
    lost = max(whole(base) - requests, 0)
    priced_out = if problem.city.zones[at].is_put_off_by(fares[at]) { lost } else { 0 }
    served = whole(zone.rides * 60.0)
    prove 0.0 <= zone.rides <= zone.requests
    prove 0.0 <= zone.rides * 60.0 <= zone.requests * 60.0
    proof rounding_keeps_order(zone.rides * 60.0, zone.requests * 60.0)
    demands.push(Demand { requests, served, priced_out })
  }

  demands
}
