// Adjusts fares until pickup waits meet the target. This file has the order of the stages, and what
// they share.
import ./equilibrium { NoBalance }
import ./numbers { Rupiah }
import ./problem { Plan, Problem }

part search/climbing, search/lowering, search/rules, search/today

// The search gives up after this many sets of fares. With a step of one rupiah, the slowest of
// thousands of plausible cities took a quarter as many.
const max_tries = 100_000

pub data OutOfTries {}

pub fn find_fares(problem: Problem, tries: Size = max_tries) -> Plan {
  proved require problem.allows_held_fares()
  claim if succeeds { accepts(problem, result) }
  claim if succeeds {
    every at in 0..result.fares.size { needs_fare(problem, result, at) }
  }

  claim if succeeds {
    every at in 0..result.fares.size { is_short_only_if_needed(problem, result, at) }
  }

  claim if succeeds { needs_fares_together(problem, result) }
  claim if succeeds { is_short_only_if_today_fails(problem, result) }

  // Whatever is done to the fares once they've risen, no zone comes to miss a target that it met.
  claim if succeeds {
    any climb(_, _, _, _) returned climbed { loses_no_zone(problem, climbed, result) }
  }

  // However fine the step and however high the ceiling, the market is solved only so many times.
  claim Problem.try_fares.calls.size <= tries

  var fineness = first_fineness, tries_left = tries
  var plan = climb(problem, first_fares(problem), fineness, edit tries_left)
  spec climbed = plan
  while has_long_strides(problem, plan, fineness) {
    invariant spends(tries, tries_left) and loses_no_zone(problem, climbed, plan)

    fineness *= refinement
    plan = back_off_and_climb(problem, plan, fineness, edit tries_left)
  }

  // Each round but the last leaves fewer zones short, or some fares lower.
  loop {
    invariant accepts(problem, plan)
      and spends(tries, tries_left)
      and loses_no_zone(problem, climbed, plan)

    plan = trim_each_fare(problem, plan, edit tries_left)
    plan = relieve_short_zones(problem, plan, edit tries_left)
      else cut_together(problem, plan, edit tries_left)
      else restart_from_today(problem, plan, edit tries_left)
      else return plan
  }
}

fn spend_try(problem: Problem, take fares: List<Rupiah>, edit tries_left: Size) -> Plan {
  claim if succeeds { result.fares == old fares and problem.explains(result) }
  claim spends(old tries_left, tries_left)

  if tries_left == 0 { fail OutOfTries {} }
  tries_left -= 1
  problem.try_fares(fares)
}

// These are the zones whose fares the search raises, and that are short once it can't.
fn is_free_and_misses(problem: Problem, plan: Plan, zone: Int) -> Bool {
  plan.waits[zone].misses(problem.target) and not problem.is_held(zone)
}

// Whether every free zone meets the target, apart from those whose fares can go no higher.
pub fn is_finished(problem: Problem, plan: Plan) -> Bool {
  every zone in 0..plan.fares.size {
    problem.tariff.is_highest(plan.fares[zone]) or not is_free_and_misses(problem, plan, zone)
  }
}

// The number of steps in a fraction of an amount, or one if that's less.
fn stride(problem: Problem, amount: Int, fineness: Int) -> Int {
  require fineness >= 1
  claim result >= 1

  max(amount / problem.tariff.step / fineness, 1)
}

// Whether another plan will do in place of `plan`. It mustn't make a zone miss the target, held or
// free.
fn can_replace(problem: Problem, plan: Plan, other: Plan) -> Bool {
  proved require other.fares.size == plan.fares.size
  claim result == (is_finished(problem, other) and loses_no_zone(problem, plan, other))

  is_finished(problem, other) and every zone in 0..plan.waits.size {
    plan.waits[zone].misses(problem.target) or not other.waits[zone].misses(problem.target)
  }
}

// Tries other fares in place of a plan's, and returns none if they won't do.
fn replacement(
  problem: Problem,
  plan: Plan,
  take fares: List<Rupiah>,
  edit tries_left: Size,
) -> Plan? {
  proved require accepts(problem, plan) and problem.allows(fares)
  claim spends(old tries_left, tries_left)
  claim if succeeds and result is some(other) {
    other.fares == old fares and accepts(problem, other) and loses_no_zone(problem, plan, other)
  }

  claim if succeeds and result is none and problem.try_fares(old fares) returns other {
    not (is_finished(problem, other) and loses_no_zone(problem, plan, other))
  }

  other = spend_try(problem, fares, edit tries_left) catch NoBalance(_) { return none }
  if can_replace(problem, plan, other) { other } else { none }
}
