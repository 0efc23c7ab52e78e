// The stages that bring fares down: each by itself, a short zone's by any amount, and all together.
part of search

// A fare is trimmed by about this fraction of how far it has just fallen, if that's more than a
// step.
const trim_fineness = 32

// Lowers one zone's fare to `fare`, and returns none if that won't do.
fn lower_one_fare(
  problem: Problem,
  plan: Plan,
  zone: Int,
  fare: Rupiah,
  edit tries_left: Size,
) -> Plan? {
  proved require accepts(problem, plan)
    and 0 <= zone < plan.fares.size
    and problem.tariff.allows(fare)
  claim spends(old tries_left, tries_left)
  claim if succeeds and result is some(cheaper) {
    accepts(problem, cheaper) and loses_no_zone(problem, plan, cheaper)
  }

  claim if succeeds and result is none and fare < plan.fares[zone] and not problem.is_held(zone) {
    rules_out_fare(problem, plan, zone, fare)
  }

  if fare >= plan.fares[zone] or problem.is_held(zone) { return none }
  var fares = copy plan.fares
  fares[zone] = fare
  replacement(problem, plan, fares, edit tries_left)
}

// A climb can overshoot, since one zone's rise may free the drivers that another was raised to get.
// So this lowers each fare in turn, until it has been round them all without taking a step off.
fn trim_each_fare(problem: Problem, take plan: Plan, edit tries_left: Size) -> Plan {
  proved require accepts(problem, plan)
  claim spends(old tries_left, tries_left)
  claim if succeeds {
    accepts(problem, result) and loses_no_zone(problem, old plan, result)
  }

  claim if succeeds {
    every at in 0..result.fares.size { needs_fare(problem, result, at) }
  }

  var zone = 0, refusals = 0, fallen = 0
  while refusals < plan.fares.size {
    invariant accepts(problem, plan) and loses_no_zone(problem, old plan, plan)
    invariant spends(old tries_left, tries_left)

    // The refusals were of the zones just before this one, going round from the last to the first.
    invariant every at in 0..plan.fares.size {
      if zone - refusals <= at < zone or at >= zone - refusals + plan.fares.size {
        needs_fare(problem, plan, at)
      }
    }

    steps = stride(problem, fallen, trim_fineness)
    lower = problem.tariff.lowered(plan.fares[zone], steps)
    if lower_one_fare(problem, plan, zone, lower, edit tries_left) is some(cheaper) {
      fallen += plan.fares[zone] - cheaper.fares[zone]
      plan = cheaper
      refusals = 0
      continue
    }

    // A long stride may have gone too far, where a single step wouldn't.
    fallen = 0
    if steps > 1 { continue }
    refusals += 1
    zone = (zone + 1) % plan.fares.size
  }

  plan
}

// Gives a short zone the lowest fare on the ladder that works, and returns none if there isn't one.
fn relieve_zone(problem: Problem, plan: Plan, zone: Int, edit tries_left: Size) -> Plan? {
  proved require accepts(problem, plan) and 0 <= zone < plan.fares.size
  claim spends(old tries_left, tries_left)
  claim if succeeds and result is some(cheaper) {
    accepts(problem, cheaper) and loses_no_zone(problem, plan, cheaper)
  }

  claim if succeeds and result is none { is_short_only_if_needed(problem, plan, zone) }

  if not is_free_and_misses(problem, plan, zone) { return none }
  ladder = problem.tariff.ladder()
  for at, fare in ladder {
    invariant spends(old tries_left, tries_left)
    invariant every tried in ladder[..at] {
      if tried < plan.fares[zone] { rules_out_fare(problem, plan, zone, tried) }
    }

    if lower_one_fare(problem, plan, zone, fare, edit tries_left) is some(cheaper) {
      return cheaper
    }
  }

  none
}

// A high fare can put off so many riders that drivers stop waiting for them, so a climb can go on
// past the fares that would serve a zone. This relieves each such zone in turn, and returns none if
// there isn't one.
fn relieve_short_zones(problem: Problem, plan: Plan, edit tries_left: Size) -> Plan? {
  proved require accepts(problem, plan)
  claim spends(old tries_left, tries_left)
  claim if succeeds and result is some(cheaper) {
    accepts(problem, cheaper) and loses_no_zone(problem, plan, cheaper)
  }

  claim if succeeds and result is none {
    every at in 0..plan.fares.size { is_short_only_if_needed(problem, plan, at) }
  }

  var relieved: Plan? = none
  for zone in 0..plan.fares.size {
    invariant spends(old tries_left, tries_left)
    invariant accepts(problem, relieved else plan)
      and loses_no_zone(problem, plan, relieved else plan)

    // Until one is relieved, each zone so far has been tried against the same plan.
    invariant if relieved is none {
      every at in 0..zone { is_short_only_if_needed(problem, plan, at) }
    }

    if relieve_zone(problem, relieved else plan, zone, edit tries_left) is some(cheaper) {
      relieved = cheaper
    }
  }

  relieved
}

// Takes the same amount off every free zone that isn't short. Each fare stops at the lowest.
fn fares_less(problem: Problem, plan: Plan, amount: Rupiah) -> List<Rupiah> {
  proved require problem.allows(plan.fares) and amount % problem.tariff.step == 0
  claim problem.allows(result)
  claim result.size == plan.fares.size and every zone, fare in plan.fares {
    stays = problem.is_held(zone) or plan.waits[zone].misses(problem.target)
    result[zone] == if stays { fare } else { max(fare - amount, problem.tariff.lowest()) }
  }

  List.filled_by(plan.fares.size, zone => {
    fare = plan.fares[zone]
    if problem.is_held(zone) or plan.waits[zone].misses(problem.target) { return fare }
    problem.tariff.lowered(fare, amount / problem.tariff.step)
  })
}

// Zones compete for drivers, so fares that can't come down one at a time often can together. This
// takes the largest cut that works off them all, and returns none if there isn't one. It's needed
// as well as `back_off_and_climb`, which runs only after long strides, and backs off only a little.
fn cut_together(problem: Problem, plan: Plan, edit tries_left: Size) -> Plan? {
  proved require accepts(problem, plan)
  claim spends(old tries_left, tries_left)
  claim if succeeds and result is some(cheaper) {
    accepts(problem, cheaper) and loses_no_zone(problem, plan, cheaper)
  }

  claim if succeeds and result is none { needs_fares_together(problem, plan) }

  cuts = problem.tariff.cuts()
  var last_tried = copy plan.fares
  for at, amount in reverse cuts {
    invariant spends(old tries_left, tries_left)
    invariant every tried in cuts[at..] { rules_out_cut(problem, plan, tried) }
    invariant last_tried == plan.fares
      or if problem.try_fares(last_tried) returns cheaper {
        not loses_no_zone(problem, plan, cheaper)
      }

    // The largest cuts all take every fare to the lowest, and only one of them needs a try.
    fares = fares_less(problem, plan, amount)
    if fares == last_tried { continue }
    if replacement(problem, plan, fares, edit tries_left) is some(cheaper) { return cheaper }
    last_tried = fares
  }

  none
}
