// Adjusts fares until pickup waits meet the target.
import ./city { City, Rupiah }
import ./equilibrium { Equilibrium, NoBalance }
import ./market { Conditions, Market }
import ./tariff { Tariff }
import ./wait { Minutes, Wait, wait_in }

// The first climb raises a fare by about this fraction of itself, if that's more than one step.
// Longer strides could leap past the fares that work, to ones with too few riders to be worth
// waiting for.
const first_fineness = 64

// Each later climb takes strides this many times shorter, and starts this many of them lower down.
const refinement = 4
const retreat = 16

// A fare is trimmed by about this fraction of how far it has just fallen, if that's more than a
// step.
const trim_fineness = 32

// The search gives up after this many sets of fares. With a step of one rupiah, the slowest of
// thousands of plausible cities took a quarter as many.
const max_tries = 100_000

pub data OutOfTries {}

pub data Problem {
  city: City,
  conditions: Conditions,
  tariff: Tariff,
  target: Minutes,
  held: Map<Text, Rupiah> = Map(),  // The fares that can't move, by each zone's name in the city.
}

// A set of fares, and what comes of them.
pub type Plan {
  pub readonly fares: List<Rupiah>,
  pub readonly waits: List<Wait>,
  pub readonly outcome: Equilibrium,
}
  claim @waits.size == @fares.size and @outcome.zones.size == @fares.size
  claim @outcome.keeps_to_requests()

// The same problem, with its zones in order of name.
pub fn Problem.in_name_order(self) -> Problem {
  claim identical(result.city, @city.in_name_order()) and identical(result.conditions, @conditions)
  claim result.tariff == @tariff and result.target == @target and identical(result.held, @held)

  Problem { ..self, city: @city.in_name_order() }
}

fn Problem.held_fare(self, zone: Int) -> Rupiah? { @held.get(@city.zones[zone].name) }

// A zone that isn't held is free, and only free zones' fares are searched for.
pub fn Problem.is_held(self, zone: Int) -> Bool { @held_fare(zone) is not none }

pub spec fn Problem.allows_held_fares(self) -> Bool {
  every _, fare in @held { @tariff.allows(fare) }
}

// Whether a plan's outcome and waits are those of its own fares, and not of some that were tried on
// the way.
pub spec fn Problem.explains(self, plan: Plan) -> Bool {
  equilibrium.solve(Market(@city, @conditions, plan.fares)) returns outcome
    and identical(outcome, plan.outcome)
    and every zone, wait in plan.waits {
      wait_in(plan.outcome.zones[zone], @conditions) returns found and found == wait
    }
}

pub fn Problem.try_fares(self, take fares: List<Rupiah>) -> Plan {
  claim if succeeds { result.fares == old fares and @explains(result) }

  outcome = equilibrium.solve(Market(@city, @conditions, fares))
  waits = List.filled_by(fares.size, zone => wait_in(outcome.zones[zone], @conditions))
  Plan { fares, waits, outcome }
}

// Whether each set of fares that has been tried came out of the tries that were left.
spec fn spends(had: Int, left: Int) -> Bool {
  0 <= left and Problem.try_fares.calls.size + left <= had
}

fn Problem.spend_try(self, take fares: List<Rupiah>, edit tries_left: Size) -> Plan {
  claim if succeeds { result.fares == old fares and @explains(result) }
  claim spends(old tries_left, tries_left)

  if tries_left == 0 { fail OutOfTries {} }
  tries_left -= 1
  @try_fares(fares)
}

pub spec fn Problem.allows(self, fares: [Rupiah]) -> Bool {
  fares.size == @city.zones.size and every zone, fare in fares {
    @tariff.allows(fare) and (@held_fare(zone) else fare) == fare
  }
}

// These are the zones whose fares the search raises, and that are short once it can't.
fn Problem.is_free_and_misses(self, plan: Plan, zone: Int) -> Bool {
  plan.waits[zone].misses(@target) and not @is_held(zone)
}

// Whether every free zone meets the target, apart from those whose fares can go no higher.
pub fn Problem.is_finished(self, plan: Plan) -> Bool {
  every zone in 0..plan.fares.size {
    @tariff.is_highest(plan.fares[zone]) or not @is_free_and_misses(plan, zone)
  }
}

// What's true of every plan that the search keeps.
pub spec fn Problem.accepts(self, plan: Plan) -> Bool {
  @allows(plan.fares) and @is_finished(plan) and @explains(plan)
}

// Whether every zone that meets the target in `plan` still does in `later`, held or free.
spec fn Problem.loses_no_zone(self, plan: Plan, later: Plan) -> Bool {
  later.waits.size == plan.waits.size and every zone in 0..plan.waits.size {
    if later.waits[zone].misses(@target) { plan.waits[zone].misses(@target) }
  }
}

// The number of steps in a fraction of an amount, or one if that's less.
fn Problem.stride(self, amount: Int, fineness: Int) -> Int {
  require fineness >= 1
  claim result >= 1

  max(amount / @tariff.step / fineness, 1)
}

fn Problem.first_fares(self) -> List<Rupiah> {
  proved require @allows_held_fares()
  claim @allows(result)

  List.filled_by(@city.zones.size, zone => @held_fare(zone) else @tariff.lowest())
}

// Raises the fare of each free zone that misses the target. That draws drivers to the zone, and
// puts off some of its riders.
fn Problem.raised(self, plan: Plan, fineness: Int) -> List<Rupiah> {
  proved require @allows(plan.fares) and fineness >= 1
  claim @allows(result)

  List.filled_by(plan.fares.size, zone => {
    fare = plan.fares[zone]
    if @is_free_and_misses(plan, zone) {
      @tariff.raised(fare, @stride(fare, fineness))
    } else {
      fare
    }
  })
}

fn Problem.backed_off(self, plan: Plan, fineness: Int) -> List<Rupiah> {
  proved require @allows(plan.fares) and fineness >= 1
  claim @allows(result)

  List.filled_by(plan.fares.size, zone => {
    fare = plan.fares[zone]
    if @is_held(zone) { fare } else { @tariff.lowered(fare, retreat * @stride(fare, fineness)) }
  })
}

// Raises fares until none needs to go higher, or can.
fn Problem.climb(self, take fares: List<Rupiah>, fineness: Int, edit tries_left: Size) -> Plan {
  proved require @allows(fares) and fineness >= 1
  claim if succeeds { @accepts(result) }
  claim spends(old tries_left, tries_left)

  loop {
    invariant spends(old tries_left, tries_left)
    invariant @allows(fares)

    plan = @spend_try(fares, edit tries_left)
    if @is_finished(plan) { return plan }
    fares = @raised(plan, fineness)
  }
}

fn total(fares: [Rupiah]) -> i128 { fares.sum(fare => i128(fare)) }

// Whether a climb may have overshot a free zone's fare, by striding more than a step.
fn Problem.has_long_strides(self, plan: Plan, fineness: Int) -> Bool {
  any zone in 0..plan.fares.size {
    not @is_held(zone) and @stride(plan.fares[zone], fineness) > 1
  }
}

// Whether another plan will do in place of `plan`. It mustn't make a zone miss the target, held or
// free.
fn Problem.can_replace(self, plan: Plan, other: Plan) -> Bool {
  proved require other.fares.size == plan.fares.size
  claim result == (@is_finished(other) and @loses_no_zone(plan, other))

  @is_finished(other) and every zone in 0..plan.waits.size {
    plan.waits[zone].misses(@target) or not other.waits[zone].misses(@target)
  }
}

// Long strides overshoot each fare by a different amount, which neither lowering one fare nor
// `cut_together`'s equal amounts may undo. So this backs every free fare off and climbs again in
// shorter strides, for as long as that ends on a lower total.
fn Problem.back_off_and_climb(self, take plan: Plan, fineness: Int, edit tries_left: Size) -> Plan {
  proved require @accepts(plan) and fineness >= 1
  claim if succeeds { @accepts(result) and @loses_no_zone(old plan, result) }
  claim spends(old tries_left, tries_left)

  // A climb only goes up, so once it's as high as the plan, it can't end lower.
  var fares = @backed_off(plan, fineness)
  while total(fares) < total(plan.fares) {
    invariant spends(old tries_left, tries_left)
    invariant @allows(fares) and @accepts(plan) and @loses_no_zone(old plan, plan)

    again = @spend_try(fares, edit tries_left)
    if @is_finished(again) {
      // A zone that misses now is held or at the ceiling, so climbing on wouldn't win it back.
      if not @can_replace(plan, again) { break }
      plan = again
      fares = @backed_off(plan, fineness)
    } else {
      fares = @raised(again, fineness)
    }
  }

  plan
}

// Whether a fare doesn't work for a zone, with the other fares as they stand. The zone would miss
// the target, or another that meets it now would, or the market couldn't be balanced.
spec fn Problem.rules_out_fare(self, plan: Plan, zone: Int, fare: Rupiah) -> Bool {
  if not (0 <= zone < plan.fares.size) { return false }
  if @try_fares(plan.fares.with_item_at(zone, fare)) returns cheaper {
    any at in 0..plan.fares.size {
      cheaper.waits[at].misses(@target) and (at == zone or not plan.waits[at].misses(@target))
    }
  }
}

// Whether a zone's fare is held, or is as low as it can be by itself. A step lower, it would be
// under the floor, or it wouldn't work.
pub spec fn Problem.needs_fare(self, plan: Plan, zone: Int) -> Bool {
  if not (0 <= zone < plan.fares.size) { return false }
  lower = plan.fares[zone] - @tariff.step
  @is_held(zone) or lower < @tariff.floor or @rules_out_fare(plan, zone, lower)
}

// Whether a zone is held or meets the target, or else none of the lower fares on the ladder works
// for it.
pub spec fn Problem.is_short_only_if_needed(self, plan: Plan, zone: Int) -> Bool {
  if not (0 <= zone < plan.fares.size) { return false }
  if @is_held(zone) or not plan.waits[zone].misses(@target) { return true }
  if @tariff.ladder() returns ladder {
    every fare in ladder {
      if fare < plan.fares[zone] { @rules_out_fare(plan, zone, fare) }
    }
  }
}

// Takes the same amount off every free zone that isn't short. Each fare stops at the lowest.
fn Problem.fares_less(self, plan: Plan, amount: Rupiah) -> List<Rupiah> {
  proved require @allows(plan.fares) and amount % @tariff.step == 0
  claim @allows(result)
  claim result.size == plan.fares.size and every zone, fare in plan.fares {
    stays = @is_held(zone) or plan.waits[zone].misses(@target)
    result[zone] == if stays { fare } else { max(fare - amount, @tariff.lowest()) }
  }

  List.filled_by(plan.fares.size, zone => {
    fare = plan.fares[zone]
    if @is_held(zone) or plan.waits[zone].misses(@target) { return fare }
    @tariff.lowered(fare, amount / @tariff.step)
  })
}

// Whether free fares can't come down together by an amount. They're all at the lowest already, or a
// zone that meets the target would miss it, or the market couldn't be balanced.
spec fn Problem.rules_out_cut(self, plan: Plan, amount: Rupiah) -> Bool {
  if not (@allows(plan.fares) and amount % @tariff.step == 0) { return false }
  if @fares_less(plan, amount) returns fares and fares != plan.fares {
    if @try_fares(fares) returns cheaper { not @loses_no_zone(plan, cheaper) }
  }
}

pub spec fn Problem.needs_fares_together(self, plan: Plan) -> Bool {
  if @tariff.cuts() returns cuts {
    every amount in cuts { @rules_out_cut(plan, amount) }
  }
}

// The base fares, as near as the tariff allows, beside those that are held.
fn Problem.todays_fares(self) -> List<Rupiah> {
  claim if @allows_held_fares() { @allows(result) }
  claim every zone, fare in result {
    base = @city.zones[zone].base_fare
    @is_held(zone)
      or ((fare >= base or @tariff.is_highest(fare))
        and fare - @tariff.step < max(base, @tariff.floor))
  }

  List.filled_by(@city.zones.size, zone => {
    @held_fare(zone) else @tariff.fitted(@city.zones[zone].base_fare)
  })
}

// Whether every free zone meets the target, or else today's fares don't work. A free zone would
// miss, or a held one that meets the target would, or the market couldn't be balanced.
pub spec fn Problem.is_short_only_if_today_fails(self, plan: Plan) -> Bool {
  if every zone, wait in plan.waits { @is_held(zone) or not wait.misses(@target) } { return true }
  if @todays_fares() returns fares and @try_fares(fares) returns today {
    any zone in 0..plan.fares.size {
      today.waits[zone].misses(@target)
        and not (@is_held(zone) and plan.waits[zone].misses(@target))
    }
  }
}

// Tries other fares in place of a plan's, and returns none if they won't do.
fn Problem.replacement(self, plan: Plan, take fares: List<Rupiah>, edit tries_left: Size) -> Plan? {
  proved require @accepts(plan) and @allows(fares)
  claim spends(old tries_left, tries_left)
  claim if succeeds and result is some(other) {
    other.fares == old fares and @accepts(other) and @loses_no_zone(plan, other)
  }

  claim if succeeds and result is none and @try_fares(old fares) returns other {
    not (@is_finished(other) and @loses_no_zone(plan, other))
  }

  other = @spend_try(fares, edit tries_left) catch NoBalance(_) { return none }
  if @can_replace(plan, other) { other } else { none }
}

// Lowers one zone's fare to `fare`, and returns none if that won't do.
fn Problem.lower_one_fare(
  self,
  plan: Plan,
  zone: Int,
  fare: Rupiah,
  edit tries_left: Size,
) -> Plan? {
  proved require @accepts(plan) and 0 <= zone < plan.fares.size and @tariff.allows(fare)
  claim spends(old tries_left, tries_left)
  claim if succeeds and result is some(cheaper) {
    @accepts(cheaper) and @loses_no_zone(plan, cheaper)
  }

  claim if succeeds and result is none and fare < plan.fares[zone] and not @is_held(zone) {
    @rules_out_fare(plan, zone, fare)
  }

  if fare >= plan.fares[zone] or @is_held(zone) { return none }
  var fares = copy plan.fares
  fares[zone] = fare
  @replacement(plan, fares, edit tries_left)
}

// A climb can overshoot, since one zone's rise may free the drivers that another was raised to get.
// So this lowers each fare in turn, until it has been round them all without taking a step off.
fn Problem.trim_each_fare(self, take plan: Plan, edit tries_left: Size) -> Plan {
  proved require @accepts(plan)
  claim spends(old tries_left, tries_left)
  claim if succeeds { @accepts(result) and @loses_no_zone(old plan, result) }
  claim if succeeds {
    every at in 0..result.fares.size { @needs_fare(result, at) }
  }

  var zone = 0, refusals = 0, fallen = 0
  while refusals < plan.fares.size {
    invariant @accepts(plan) and @loses_no_zone(old plan, plan)
    invariant spends(old tries_left, tries_left)

    // The refusals were of the zones just before this one, going round from the last to the first.
    invariant every at in 0..plan.fares.size {
      if zone - refusals <= at < zone or at >= zone - refusals + plan.fares.size {
        @needs_fare(plan, at)
      }
    }

    steps = @stride(fallen, trim_fineness)
    lower = @tariff.lowered(plan.fares[zone], steps)
    if @lower_one_fare(plan, zone, lower, edit tries_left) is some(cheaper) {
      fallen += plan.fares[zone] - cheaper.fares[zone]
      plan = cheaper
      refusals = 0
      continue
    }

    // A long stride may have gone too far, where a single step wouldn't.
    fallen = 0
    if steps > 1 { continue }
    refusals += 1
    zone = (zone + 1) % plan.fares.size
  }

  plan
}

// Gives a short zone the lowest fare on the ladder that works, and returns none if there isn't one.
fn Problem.relieve_zone(self, plan: Plan, zone: Int, edit tries_left: Size) -> Plan? {
  proved require @accepts(plan) and 0 <= zone < plan.fares.size
  claim spends(old tries_left, tries_left)
  claim if succeeds and result is some(cheaper) {
    @accepts(cheaper) and @loses_no_zone(plan, cheaper)
  }

  claim if succeeds and result is none { @is_short_only_if_needed(plan, zone) }

  if not @is_free_and_misses(plan, zone) { return none }
  ladder = @tariff.ladder()
  for at, fare in ladder {
    invariant spends(old tries_left, tries_left)
    invariant every tried in ladder[..at] {
      if tried < plan.fares[zone] { @rules_out_fare(plan, zone, tried) }
    }

    if @lower_one_fare(plan, zone, fare, edit tries_left) is some(cheaper) { return cheaper }
  }

  none
}

// A high fare can put off so many riders that drivers stop waiting for them, so a climb can go on
// past the fares that would serve a zone. This relieves each such zone in turn, and returns none if
// there isn't one.
fn Problem.relieve_short_zones(self, plan: Plan, edit tries_left: Size) -> Plan? {
  proved require @accepts(plan)
  claim spends(old tries_left, tries_left)
  claim if succeeds and result is some(cheaper) {
    @accepts(cheaper) and @loses_no_zone(plan, cheaper)
  }

  claim if succeeds and result is none {
    every at in 0..plan.fares.size { @is_short_only_if_needed(plan, at) }
  }

  var relieved: Plan? = none
  for zone in 0..plan.fares.size {
    invariant spends(old tries_left, tries_left)
    invariant @accepts(relieved else plan) and @loses_no_zone(plan, relieved else plan)

    // Until one is relieved, each zone so far has been tried against the same plan.
    invariant if relieved is none {
      every at in 0..zone { @is_short_only_if_needed(plan, at) }
    }

    if @relieve_zone(relieved else plan, zone, edit tries_left) is some(cheaper) {
      relieved = cheaper
    }
  }

  relieved
}

// Zones compete for drivers, so fares that can't come down one at a time often can together. This
// takes the largest cut that works off them all, and returns none if there isn't one. It's needed
// as well as `back_off_and_climb`, which runs only after long strides, and backs off only a little.
fn Problem.cut_together(self, plan: Plan, edit tries_left: Size) -> Plan? {
  proved require @accepts(plan)
  claim spends(old tries_left, tries_left)
  claim if succeeds and result is some(cheaper) {
    @accepts(cheaper) and @loses_no_zone(plan, cheaper)
  }

  claim if succeeds and result is none { @needs_fares_together(plan) }

  cuts = @tariff.cuts()
  var last_tried = copy plan.fares
  for at, amount in reverse cuts {
    invariant spends(old tries_left, tries_left)
    invariant every tried in cuts[at..] { @rules_out_cut(plan, tried) }
    invariant last_tried == plan.fares
      or if @try_fares(last_tried) returns cheaper { not @loses_no_zone(plan, cheaper) }

    // The largest cuts all take every fare to the lowest, and only one of them needs a try.
    fares = @fares_less(plan, amount)
    if fares == last_tried { continue }
    if @replacement(plan, fares, edit tries_left) is some(cheaper) { return cheaper }
    last_tried = fares
  }

  none
}

fn Problem.has_short_free_zone(self, plan: Plan) -> Bool {
  any zone in 0..plan.waits.size { @is_free_and_misses(plan, zone) }
}

// The cure for a shortage may take several fares moving at once, some of them up. This goes back to
// today's fares if they're such a cure, and otherwise returns none.
fn Problem.restart_from_today(self, plan: Plan, edit tries_left: Size) -> Plan? {
  proved require @accepts(plan) and @allows_held_fares()
  claim spends(old tries_left, tries_left)
  claim if succeeds and result is some(today) { @accepts(today) and @loses_no_zone(plan, today) }
  claim if succeeds and result is none { @is_short_only_if_today_fails(plan) }

  if not @has_short_free_zone(plan) { return none }
  today = try @replacement(plan, @todays_fares(), edit tries_left)
  if @has_short_free_zone(today) { none } else { today }
}

pub fn Problem.find_fares(self, tries: Size = max_tries) -> Plan {
  proved require @allows_held_fares()
  claim if succeeds { @accepts(result) }
  claim if succeeds {
    every at in 0..result.fares.size { @needs_fare(result, at) }
  }

  claim if succeeds {
    every at in 0..result.fares.size { @is_short_only_if_needed(result, at) }
  }

  claim if succeeds { @needs_fares_together(result) }
  claim if succeeds { @is_short_only_if_today_fails(result) }

  // Whatever is done to the fares once they've risen, no zone comes to miss a target that it met.
  claim if succeeds {
    any Problem.climb(_, _, _, _) returned climbed { @loses_no_zone(climbed, result) }
  }

  // However fine the step and however high the ceiling, the market is solved only so many times.
  claim Problem.try_fares.calls.size <= tries

  var fineness = first_fineness, tries_left = tries
  var plan = @climb(@first_fares(), fineness, edit tries_left)
  spec climbed = plan
  while @has_long_strides(plan, fineness) {
    invariant spends(tries, tries_left) and @loses_no_zone(climbed, plan)

    fineness *= refinement
    plan = @back_off_and_climb(plan, fineness, edit tries_left)
  }

  // Each round but the last leaves fewer zones short, or some fares lower.
  loop {
    invariant @accepts(plan) and spends(tries, tries_left) and @loses_no_zone(climbed, plan)

    plan = @trim_each_fare(plan, edit tries_left)
    plan = @relieve_short_zones(plan, edit tries_left)
      else @cut_together(plan, edit tries_left)
      else @restart_from_today(plan, edit tries_left)
      else return plan
  }
}
