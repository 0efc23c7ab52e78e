// The last stage, which tries today's fares before a free zone is left short.
part of search

// The base fares, as near as the tariff allows, beside those that are held.
fn todays_fares(problem: Problem) -> List<Rupiah> {
  claim if problem.allows_held_fares() { problem.allows(result) }
  claim every zone, fare in result {
    base = problem.city.zones[zone].base_fare
    problem.is_held(zone)
      or ((fare >= base or problem.tariff.is_highest(fare))
        and fare - problem.tariff.step < max(base, problem.tariff.floor))
  }

  List.filled_by(problem.city.zones.size, zone => {
    problem.held_fare(zone) else problem.tariff.fitted(problem.city.zones[zone].base_fare)
  })
}

fn has_short_free_zone(problem: Problem, plan: Plan) -> Bool {
  any zone in 0..plan.waits.size { is_free_and_misses(problem, plan, zone) }
}

// The cure for a shortage may take several fares moving at once, some of them up. This goes back to
// today's fares if they're such a cure, and otherwise returns none.
fn restart_from_today(problem: Problem, plan: Plan, edit tries_left: Size) -> Plan? {
  proved require accepts(problem, plan) and problem.allows_held_fares()
  claim spends(old tries_left, tries_left)
  claim if succeeds and result is some(today) {
    accepts(problem, today) and loses_no_zone(problem, plan, today)
  }

  claim if succeeds and result is none { is_short_only_if_today_fails(problem, plan) }

  if not has_short_free_zone(problem, plan) { return none }
  today = try replacement(problem, plan, todays_fares(problem), edit tries_left)
  if has_short_free_zone(problem, today) { none } else { today }
}
