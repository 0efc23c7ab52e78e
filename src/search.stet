// Adjusts fares until pickup waits meet the target.
import ./city { Rupiah }
import ./equilibrium { NoBalance }
import ./problem { Plan, Problem }

part search/rules

// The first climb raises a fare by about this fraction of itself, if that's more than one step.
// Longer strides could leap past the fares that work, to ones with too few riders to be worth
// waiting for.
const first_fineness = 64

// Each later climb takes strides this many times shorter, and starts this many of them lower down.
const refinement = 4
const retreat = 16

// A fare is trimmed by about this fraction of how far it has just fallen, if that's more than a
// step.
const trim_fineness = 32

// The search gives up after this many sets of fares. With a step of one rupiah, the slowest of
// thousands of plausible cities took a quarter as many.
const max_tries = 100_000

pub data OutOfTries {}

fn spend_try(problem: Problem, take fares: List<Rupiah>, edit tries_left: Size) -> Plan {
  claim if succeeds { result.fares == old fares and problem.explains(result) }
  claim spends(old tries_left, tries_left)

  if tries_left == 0 { fail OutOfTries {} }
  tries_left -= 1
  problem.try_fares(fares)
}

// These are the zones whose fares the search raises, and that are short once it can't.
fn is_free_and_misses(problem: Problem, plan: Plan, zone: Int) -> Bool {
  plan.waits[zone].misses(problem.target) and not problem.is_held(zone)
}

// Whether every free zone meets the target, apart from those whose fares can go no higher.
pub fn is_finished(problem: Problem, plan: Plan) -> Bool {
  every zone in 0..plan.fares.size {
    problem.tariff.is_highest(plan.fares[zone]) or not is_free_and_misses(problem, plan, zone)
  }
}

// The number of steps in a fraction of an amount, or one if that's less.
fn stride(problem: Problem, amount: Int, fineness: Int) -> Int {
  require fineness >= 1
  claim result >= 1

  max(amount / problem.tariff.step / fineness, 1)
}

fn first_fares(problem: Problem) -> List<Rupiah> {
  proved require problem.allows_held_fares()
  claim problem.allows(result)

  List.filled_by(
    problem.city.zones.size,
    zone => problem.held_fare(zone) else problem.tariff.lowest(),
  )
}

// Raises the fare of each free zone that misses the target. That draws drivers to the zone, and
// puts off some of its riders.
fn raised(problem: Problem, plan: Plan, fineness: Int) -> List<Rupiah> {
  proved require problem.allows(plan.fares) and fineness >= 1
  claim problem.allows(result)

  List.filled_by(plan.fares.size, zone => {
    fare = plan.fares[zone]
    if is_free_and_misses(problem, plan, zone) {
      problem.tariff.raised(fare, stride(problem, fare, fineness))
    } else {
      fare
    }
  })
}

fn backed_off(problem: Problem, plan: Plan, fineness: Int) -> List<Rupiah> {
  proved require problem.allows(plan.fares) and fineness >= 1
  claim problem.allows(result)

  List.filled_by(plan.fares.size, zone => {
    fare = plan.fares[zone]
    if problem.is_held(zone) {
      fare
    } else {
      problem.tariff.lowered(fare, retreat * stride(problem, fare, fineness))
    }
  })
}

// Raises fares until none needs to go higher, or can.
fn climb(problem: Problem, take fares: List<Rupiah>, fineness: Int, edit tries_left: Size) -> Plan {
  proved require problem.allows(fares) and fineness >= 1
  claim if succeeds { accepts(problem, result) }
  claim spends(old tries_left, tries_left)

  loop {
    invariant spends(old tries_left, tries_left)
    invariant problem.allows(fares)

    plan = spend_try(problem, fares, edit tries_left)
    if is_finished(problem, plan) { return plan }
    fares = raised(problem, plan, fineness)
  }
}

fn total(fares: [Rupiah]) -> i128 { fares.sum(fare => i128(fare)) }

// Whether a climb may have overshot a free zone's fare, by striding more than a step.
fn has_long_strides(problem: Problem, plan: Plan, fineness: Int) -> Bool {
  any zone in 0..plan.fares.size {
    not problem.is_held(zone) and stride(problem, plan.fares[zone], fineness) > 1
  }
}

// Whether another plan will do in place of `plan`. It mustn't make a zone miss the target, held or
// free.
fn can_replace(problem: Problem, plan: Plan, other: Plan) -> Bool {
  proved require other.fares.size == plan.fares.size
  claim result == (is_finished(problem, other) and loses_no_zone(problem, plan, other))

  is_finished(problem, other) and every zone in 0..plan.waits.size {
    plan.waits[zone].misses(problem.target) or not other.waits[zone].misses(problem.target)
  }
}

// Long strides overshoot each fare by a different amount, which neither lowering one fare nor
// `cut_together`'s equal amounts may undo. So this backs every free fare off and climbs again in
// shorter strides, for as long as that ends on a lower total.
fn back_off_and_climb(
  problem: Problem,
  take plan: Plan,
  fineness: Int,
  edit tries_left: Size,
) -> Plan {
  proved require accepts(problem, plan) and fineness >= 1
  claim if succeeds {
    accepts(problem, result) and loses_no_zone(problem, old plan, result)
  }

  claim spends(old tries_left, tries_left)

  // A climb only goes up, so once it's as high as the plan, it can't end lower.
  var fares = backed_off(problem, plan, fineness)
  while total(fares) < total(plan.fares) {
    invariant spends(old tries_left, tries_left)
    invariant problem.allows(fares)
      and accepts(problem, plan)
      and loses_no_zone(problem, old plan, plan)

    again = spend_try(problem, fares, edit tries_left)
    if is_finished(problem, again) {
      // A zone that misses now is held or at the ceiling, so climbing on wouldn't win it back.
      if not can_replace(problem, plan, again) { break }
      plan = again
      fares = backed_off(problem, plan, fineness)
    } else {
      fares = raised(problem, again, fineness)
    }
  }

  plan
}

// Takes the same amount off every free zone that isn't short. Each fare stops at the lowest.
fn fares_less(problem: Problem, plan: Plan, amount: Rupiah) -> List<Rupiah> {
  proved require problem.allows(plan.fares) and amount % problem.tariff.step == 0
  claim problem.allows(result)
  claim result.size == plan.fares.size and every zone, fare in plan.fares {
    stays = problem.is_held(zone) or plan.waits[zone].misses(problem.target)
    result[zone] == if stays { fare } else { max(fare - amount, problem.tariff.lowest()) }
  }

  List.filled_by(plan.fares.size, zone => {
    fare = plan.fares[zone]
    if problem.is_held(zone) or plan.waits[zone].misses(problem.target) { return fare }
    problem.tariff.lowered(fare, amount / problem.tariff.step)
  })
}

// The base fares, as near as the tariff allows, beside those that are held.
fn todays_fares(problem: Problem) -> List<Rupiah> {
  claim if problem.allows_held_fares() { problem.allows(result) }
  claim every zone, fare in result {
    base = problem.city.zones[zone].base_fare
    problem.is_held(zone)
      or ((fare >= base or problem.tariff.is_highest(fare))
        and fare - problem.tariff.step < max(base, problem.tariff.floor))
  }

  List.filled_by(problem.city.zones.size, zone => {
    problem.held_fare(zone) else problem.tariff.fitted(problem.city.zones[zone].base_fare)
  })
}

// Tries other fares in place of a plan's, and returns none if they won't do.
fn replacement(
  problem: Problem,
  plan: Plan,
  take fares: List<Rupiah>,
  edit tries_left: Size,
) -> Plan? {
  proved require accepts(problem, plan) and problem.allows(fares)
  claim spends(old tries_left, tries_left)
  claim if succeeds and result is some(other) {
    other.fares == old fares and accepts(problem, other) and loses_no_zone(problem, plan, other)
  }

  claim if succeeds and result is none and problem.try_fares(old fares) returns other {
    not (is_finished(problem, other) and loses_no_zone(problem, plan, other))
  }

  other = spend_try(problem, fares, edit tries_left) catch NoBalance(_) { return none }
  if can_replace(problem, plan, other) { other } else { none }
}

// Lowers one zone's fare to `fare`, and returns none if that won't do.
fn lower_one_fare(
  problem: Problem,
  plan: Plan,
  zone: Int,
  fare: Rupiah,
  edit tries_left: Size,
) -> Plan? {
  proved require accepts(problem, plan)
    and 0 <= zone < plan.fares.size
    and problem.tariff.allows(fare)
  claim spends(old tries_left, tries_left)
  claim if succeeds and result is some(cheaper) {
    accepts(problem, cheaper) and loses_no_zone(problem, plan, cheaper)
  }

  claim if succeeds and result is none and fare < plan.fares[zone] and not problem.is_held(zone) {
    rules_out_fare(problem, plan, zone, fare)
  }

  if fare >= plan.fares[zone] or problem.is_held(zone) { return none }
  var fares = copy plan.fares
  fares[zone] = fare
  replacement(problem, plan, fares, edit tries_left)
}

// A climb can overshoot, since one zone's rise may free the drivers that another was raised to get.
// So this lowers each fare in turn, until it has been round them all without taking a step off.
fn trim_each_fare(problem: Problem, take plan: Plan, edit tries_left: Size) -> Plan {
  proved require accepts(problem, plan)
  claim spends(old tries_left, tries_left)
  claim if succeeds {
    accepts(problem, result) and loses_no_zone(problem, old plan, result)
  }

  claim if succeeds {
    every at in 0..result.fares.size { needs_fare(problem, result, at) }
  }

  var zone = 0, refusals = 0, fallen = 0
  while refusals < plan.fares.size {
    invariant accepts(problem, plan) and loses_no_zone(problem, old plan, plan)
    invariant spends(old tries_left, tries_left)

    // The refusals were of the zones just before this one, going round from the last to the first.
    invariant every at in 0..plan.fares.size {
      if zone - refusals <= at < zone or at >= zone - refusals + plan.fares.size {
        needs_fare(problem, plan, at)
      }
    }

    steps = stride(problem, fallen, trim_fineness)
    lower = problem.tariff.lowered(plan.fares[zone], steps)
    if lower_one_fare(problem, plan, zone, lower, edit tries_left) is some(cheaper) {
      fallen += plan.fares[zone] - cheaper.fares[zone]
      plan = cheaper
      refusals = 0
      continue
    }

    // A long stride may have gone too far, where a single step wouldn't.
    fallen = 0
    if steps > 1 { continue }
    refusals += 1
    zone = (zone + 1) % plan.fares.size
  }

  plan
}

// Gives a short zone the lowest fare on the ladder that works, and returns none if there isn't one.
fn relieve_zone(problem: Problem, plan: Plan, zone: Int, edit tries_left: Size) -> Plan? {
  proved require accepts(problem, plan) and 0 <= zone < plan.fares.size
  claim spends(old tries_left, tries_left)
  claim if succeeds and result is some(cheaper) {
    accepts(problem, cheaper) and loses_no_zone(problem, plan, cheaper)
  }

  claim if succeeds and result is none { is_short_only_if_needed(problem, plan, zone) }

  if not is_free_and_misses(problem, plan, zone) { return none }
  ladder = problem.tariff.ladder()
  for at, fare in ladder {
    invariant spends(old tries_left, tries_left)
    invariant every tried in ladder[..at] {
      if tried < plan.fares[zone] { rules_out_fare(problem, plan, zone, tried) }
    }

    if lower_one_fare(problem, plan, zone, fare, edit tries_left) is some(cheaper) {
      return cheaper
    }
  }

  none
}

// A high fare can put off so many riders that drivers stop waiting for them, so a climb can go on
// past the fares that would serve a zone. This relieves each such zone in turn, and returns none if
// there isn't one.
fn relieve_short_zones(problem: Problem, plan: Plan, edit tries_left: Size) -> Plan? {
  proved require accepts(problem, plan)
  claim spends(old tries_left, tries_left)
  claim if succeeds and result is some(cheaper) {
    accepts(problem, cheaper) and loses_no_zone(problem, plan, cheaper)
  }

  claim if succeeds and result is none {
    every at in 0..plan.fares.size { is_short_only_if_needed(problem, plan, at) }
  }

  var relieved: Plan? = none
  for zone in 0..plan.fares.size {
    invariant spends(old tries_left, tries_left)
    invariant accepts(problem, relieved else plan)
      and loses_no_zone(problem, plan, relieved else plan)

    // Until one is relieved, each zone so far has been tried against the same plan.
    invariant if relieved is none {
      every at in 0..zone { is_short_only_if_needed(problem, plan, at) }
    }

    if relieve_zone(problem, relieved else plan, zone, edit tries_left) is some(cheaper) {
      relieved = cheaper
    }
  }

  relieved
}

// Zones compete for drivers, so fares that can't come down one at a time often can together. This
// takes the largest cut that works off them all, and returns none if there isn't one. It's needed
// as well as `back_off_and_climb`, which runs only after long strides, and backs off only a little.
fn cut_together(problem: Problem, plan: Plan, edit tries_left: Size) -> Plan? {
  proved require accepts(problem, plan)
  claim spends(old tries_left, tries_left)
  claim if succeeds and result is some(cheaper) {
    accepts(problem, cheaper) and loses_no_zone(problem, plan, cheaper)
  }

  claim if succeeds and result is none { needs_fares_together(problem, plan) }

  cuts = problem.tariff.cuts()
  var last_tried = copy plan.fares
  for at, amount in reverse cuts {
    invariant spends(old tries_left, tries_left)
    invariant every tried in cuts[at..] { rules_out_cut(problem, plan, tried) }
    invariant last_tried == plan.fares
      or if problem.try_fares(last_tried) returns cheaper {
        not loses_no_zone(problem, plan, cheaper)
      }

    // The largest cuts all take every fare to the lowest, and only one of them needs a try.
    fares = fares_less(problem, plan, amount)
    if fares == last_tried { continue }
    if replacement(problem, plan, fares, edit tries_left) is some(cheaper) { return cheaper }
    last_tried = fares
  }

  none
}

fn has_short_free_zone(problem: Problem, plan: Plan) -> Bool {
  any zone in 0..plan.waits.size { is_free_and_misses(problem, plan, zone) }
}

// The cure for a shortage may take several fares moving at once, some of them up. This goes back to
// today's fares if they're such a cure, and otherwise returns none.
fn restart_from_today(problem: Problem, plan: Plan, edit tries_left: Size) -> Plan? {
  proved require accepts(problem, plan) and problem.allows_held_fares()
  claim spends(old tries_left, tries_left)
  claim if succeeds and result is some(today) {
    accepts(problem, today) and loses_no_zone(problem, plan, today)
  }

  claim if succeeds and result is none { is_short_only_if_today_fails(problem, plan) }

  if not has_short_free_zone(problem, plan) { return none }
  today = try replacement(problem, plan, todays_fares(problem), edit tries_left)
  if has_short_free_zone(problem, today) { none } else { today }
}

pub fn find_fares(problem: Problem, tries: Size = max_tries) -> Plan {
  proved require problem.allows_held_fares()
  claim if succeeds { accepts(problem, result) }
  claim if succeeds {
    every at in 0..result.fares.size { needs_fare(problem, result, at) }
  }

  claim if succeeds {
    every at in 0..result.fares.size { is_short_only_if_needed(problem, result, at) }
  }

  claim if succeeds { needs_fares_together(problem, result) }
  claim if succeeds { is_short_only_if_today_fails(problem, result) }

  // Whatever is done to the fares once they've risen, no zone comes to miss a target that it met.
  claim if succeeds {
    any climb(_, _, _, _) returned climbed { loses_no_zone(problem, climbed, result) }
  }

  // However fine the step and however high the ceiling, the market is solved only so many times.
  claim Problem.try_fares.calls.size <= tries

  var fineness = first_fineness, tries_left = tries
  var plan = climb(problem, first_fares(problem), fineness, edit tries_left)
  spec climbed = plan
  while has_long_strides(problem, plan, fineness) {
    invariant spends(tries, tries_left) and loses_no_zone(problem, climbed, plan)

    fineness *= refinement
    plan = back_off_and_climb(problem, plan, fineness, edit tries_left)
  }

  // Each round but the last leaves fewer zones short, or some fares lower.
  loop {
    invariant accepts(problem, plan)
      and spends(tries, tries_left)
      and loses_no_zone(problem, climbed, plan)

    plan = trim_each_fare(problem, plan, edit tries_left)
    plan = relieve_short_zones(problem, plan, edit tries_left)
      else cut_together(problem, plan, edit tries_left)
      else restart_from_today(problem, plan, edit tries_left)
      else return plan
  }
}
