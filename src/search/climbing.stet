// The stages that raise the fares of free zones that miss the target.
part of search

// The first climb raises a fare by about this fraction of itself, if that's more than one step.
// Longer strides could leap past the fares that work, to ones with too few riders to be worth
// waiting for.
const first_fineness = 64

// Each later climb takes strides this many times shorter, and starts this many of them lower down.
const refinement = 4
const retreat = 16

fn first_fares(problem: Problem) -> List<Rupiah> {
  proved require problem.allows_held_fares()
  claim problem.allows(result)

  List.filled_by(
    problem.city.zones.size,
    zone => problem.held_fare(zone) else problem.tariff.lowest(),
  )
}

// Raises the fare of each free zone that misses the target. That draws drivers to the zone, and
// puts off some of its riders.
fn raised(problem: Problem, plan: Plan, fineness: Int) -> List<Rupiah> {
  proved require problem.allows(plan.fares) and fineness >= 1
  claim problem.allows(result)

  List.filled_by(plan.fares.size, zone => {
    fare = plan.fares[zone]
    if is_free_and_misses(problem, plan, zone) {
      problem.tariff.raised(fare, stride(problem, fare, fineness))
    } else {
      fare
    }
  })
}

// Raises fares until none needs to go higher, or can.
fn climb(problem: Problem, take fares: List<Rupiah>, fineness: Int, edit tries_left: Size) -> Plan {
  proved require problem.allows(fares) and fineness >= 1
  claim if succeeds { accepts(problem, result) }
  claim spends(old tries_left, tries_left)

  loop {
    invariant spends(old tries_left, tries_left)
    invariant problem.allows(fares)

    plan = spend_try(problem, fares, edit tries_left)
    if is_finished(problem, plan) { return plan }
    fares = raised(problem, plan, fineness)
  }
}

// Whether a climb may have overshot a free zone's fare, by striding more than a step.
fn has_long_strides(problem: Problem, plan: Plan, fineness: Int) -> Bool {
  any zone in 0..plan.fares.size {
    not problem.is_held(zone) and stride(problem, plan.fares[zone], fineness) > 1
  }
}

fn backed_off(problem: Problem, plan: Plan, fineness: Int) -> List<Rupiah> {
  proved require problem.allows(plan.fares) and fineness >= 1
  claim problem.allows(result)

  List.filled_by(plan.fares.size, zone => {
    fare = plan.fares[zone]
    if problem.is_held(zone) {
      fare
    } else {
      problem.tariff.lowered(fare, retreat * stride(problem, fare, fineness))
    }
  })
}

fn total(fares: [Rupiah]) -> i128 { fares.sum(fare => i128(fare)) }

// Long strides overshoot each fare by a different amount, which neither lowering one fare nor
// `cut_together`'s equal amounts may undo. So this backs every free fare off and climbs again in
// shorter strides, for as long as that ends on a lower total.
fn back_off_and_climb(
  problem: Problem,
  take plan: Plan,
  fineness: Int,
  edit tries_left: Size,
) -> Plan {
  proved require accepts(problem, plan) and fineness >= 1
  claim if succeeds {
    accepts(problem, result) and loses_no_zone(problem, old plan, result)
  }

  claim spends(old tries_left, tries_left)

  // A climb only goes up, so once it's as high as the plan, it can't end lower.
  var fares = backed_off(problem, plan, fineness)
  while total(fares) < total(plan.fares) {
    invariant spends(old tries_left, tries_left)
    invariant problem.allows(fares)
      and accepts(problem, plan)
      and loses_no_zone(problem, old plan, plan)

    again = spend_try(problem, fares, edit tries_left)
    if is_finished(problem, again) {
      // A zone that misses now is held or at the ceiling, so climbing on wouldn't win it back.
      if not can_replace(problem, plan, again) { break }
      plan = again
      fares = backed_off(problem, plan, fineness)
    } else {
      fares = raised(problem, again, fineness)
    }
  }

  plan
}
