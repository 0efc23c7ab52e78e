// The terms that the search's claims are stated in. They repeat its code on purpose, so that one
// slip can't change both.
part of search

// Whether each set of fares that has been tried came out of the tries that were left.
spec fn spends(had: Int, left: Int) -> Bool {
  0 <= left and Problem.try_fares.calls.size + left <= had
}

// What's true of every plan that the search keeps.
pub spec fn accepts(problem: Problem, plan: Plan) -> Bool {
  problem.allows(plan.fares) and is_finished(problem, plan) and problem.explains(plan)
}

// Whether every zone that meets the target in `plan` still does in `later`, held or free.
spec fn loses_no_zone(problem: Problem, plan: Plan, later: Plan) -> Bool {
  later.waits.size == plan.waits.size and every zone in 0..plan.waits.size {
    if later.waits[zone].misses(problem.target) { plan.waits[zone].misses(problem.target) }
  }
}

// Whether a fare doesn't work for a zone, with the other fares as they stand. The zone would miss
// the target, or another that meets it now would, or the market couldn't be balanced.
spec fn rules_out_fare(problem: Problem, plan: Plan, zone: Int, fare: Rupiah) -> Bool {
  if not (0 <= zone < plan.fares.size) { return false }
  if problem.try_fares(plan.fares.with_item_at(zone, fare)) returns cheaper {
    any at in 0..plan.fares.size {
      cheaper.waits[at].misses(problem.target)
        and (at == zone or not plan.waits[at].misses(problem.target))
    }
  }
}

// Whether a zone's fare is held, or is as low as it can be by itself. A step lower, it would be
// under the floor, or it wouldn't work.
pub spec fn needs_fare(problem: Problem, plan: Plan, zone: Int) -> Bool {
  if not (0 <= zone < plan.fares.size) { return false }
  lower = plan.fares[zone] - problem.tariff.step
  problem.is_held(zone)
    or lower < problem.tariff.floor
    or rules_out_fare(problem, plan, zone, lower)
}

// Whether a zone is held or meets the target, or else none of the lower fares on the ladder works
// for it.
pub spec fn is_short_only_if_needed(problem: Problem, plan: Plan, zone: Int) -> Bool {
  if not (0 <= zone < plan.fares.size) { return false }
  if problem.is_held(zone) or not plan.waits[zone].misses(problem.target) { return true }
  if problem.tariff.ladder() returns ladder {
    every fare in ladder {
      if fare < plan.fares[zone] { rules_out_fare(problem, plan, zone, fare) }
    }
  }
}

// Whether free fares can't come down together by an amount. They're all at the lowest already, or a
// zone that meets the target would miss it, or the market couldn't be balanced.
spec fn rules_out_cut(problem: Problem, plan: Plan, amount: Rupiah) -> Bool {
  if not (problem.allows(plan.fares) and amount % problem.tariff.step == 0) { return false }
  if fares_less(problem, plan, amount) returns fares and fares != plan.fares {
    if problem.try_fares(fares) returns cheaper { not loses_no_zone(problem, plan, cheaper) }
  }
}

pub spec fn needs_fares_together(problem: Problem, plan: Plan) -> Bool {
  if problem.tariff.cuts() returns cuts {
    every amount in cuts { rules_out_cut(problem, plan, amount) }
  }
}

// Whether every free zone meets the target, or else today's fares don't work. A free zone would
// miss, or a held one that meets the target would, or the market couldn't be balanced.
pub spec fn is_short_only_if_today_fails(problem: Problem, plan: Plan) -> Bool {
  if every zone, wait in plan.waits { problem.is_held(zone) or not wait.misses(problem.target) } {
    return true
  }

  if todays_fares(problem) returns fares and problem.try_fares(fares) returns today {
    any zone in 0..plan.fares.size {
      today.waits[zone].misses(problem.target)
        and not (problem.is_held(zone) and plan.waits[zone].misses(problem.target))
    }
  }
}
