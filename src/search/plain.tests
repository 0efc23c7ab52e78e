// A slow, plain search to compare the real one with. It's written from the rules in README.md, and
// takes no strides.
import ../numbers { Rupiah }
import ../problem { Problem }
import ../tariff { Tariff }

// Only a free zone's own wait raises its fare.
pub fn plain_fares(problem: Problem) -> List<Int> {
  (zones, step) = (problem.city.zones, problem.tariff.step)
  free = free_zones(problem)
  var fares = zones.map(zone => Int(problem.held.get(zone.name) else problem.tariff.lowest()))
  loop {
    misses = misses_at(problem, fares)
    rising = free.filter(at => misses[at] and fares[at] + step <= problem.tariff.ceiling)
    if rising.is_empty() { break }
    for at in rising { fares[at] += step }
  }

  fares = brought_down_plainly(problem, fares)
  today = plain_todays_fares(problem)
  if free.any(at => misses_at(problem, fares)[at]) and works(problem, fares, today, free) {
    return brought_down_plainly(problem, today)
  }

  fares
}

// Each kind of move is made only when the kinds before it change nothing.
fn brought_down_plainly(problem: Problem, take fares: List<Int>) -> List<Int> {
  loop {
    before = copy fares
    for zone in free_zones(problem) {
      while fares[zone] - problem.tariff.step >= problem.tariff.floor {
        lower = with_fare(fares, zone, fares[zone] - problem.tariff.step)
        if not works(problem, fares, lower, [zone]) { break }
        fares = lower
      }
    }

    if fares != before { continue }
    for zone in free_zones(problem) {
      if not misses_at(problem, fares)[zone] { continue }
      lower = spaced_below(fares[zone], problem.tariff).map(fare => with_fare(fares, zone, fare))
      fares = lower.first_where(other => works(problem, fares, other, [zone])) else continue
    }

    if fares != before { continue }
    together = cut_together_plainly(problem, fares)
    fares = together.last_where(other => works(problem, fares, other, [])) else return fares
  }
}

// Whether the zones that are `cured` meet the target at the other fares, as do all that meet it
// now.
fn works(problem: Problem, fares: [Int], other: [Int], cured: [Int]) -> Bool {
  (now, after) = (misses_at(problem, fares), misses_at(problem, other))
  every at in 0..fares.size { not after[at] or (now[at] and not cured.has(at)) }
}

// From the lowest fare, each is the highest that's within 5% of the last, or else the next one.
pub fn spaced_below(limit: Int, tariff: Tariff) -> List<Int> {
  var fares = List<Int>(), fare = Int(tariff.floor).round_up(tariff.step)
  while fare < limit {
    fares.push(fare)
    fare = max(fare * 105 / 100 / tariff.step * tariff.step, fare + tariff.step)
  }

  fares
}

// The fares after each cut of them all together, from one step until they're all at the lowest.
pub fn cut_together_plainly(problem: Problem, fares: [Int]) -> List<List<Int>> {
  (step, misses) = (problem.tariff.step, misses_at(problem, fares))
  lowest = Int(problem.tariff.floor).round_up(step)
  moving = free_zones(problem).filter(at => not misses[at])
  var all_cuts = List<List<Int>>(), lower = copy fares, amount: Int = step
  while moving.any(at => lower[at] > lowest) {
    for at in moving { lower[at] = max(fares[at] - amount, lowest) }
    all_cuts.push(lower)
    amount = max(amount * 105 / 100 / step * step, amount + step)
  }

  all_cuts
}

pub fn plain_todays_fares(problem: Problem) -> List<Int> {
  Tariff { floor, ceiling, step } = problem.tariff
  problem.city.zones.map(zone => {
    var fare = Int(zone.base_fare).round_up(step)
    while fare < floor { fare += step }
    while fare > ceiling { fare -= step }
    Int(problem.held.get(zone.name) else fare)
  })
}

pub fn free_zones(problem: Problem) -> List<Int> {
  zones = problem.city.zones
  List.filled_by(zones.size, at => at).filter(at => not problem.held.has(zones[at].name))
}

pub fn misses_at(problem: Problem, fares: [Int]) -> List<Bool> {
  problem.try_fares(fares.map(fare => Rupiah(fare))).waits.map(wait => wait.misses(problem.target))
}

fn with_fare(fares: [Int], zone: Int, fare: Int) -> List<Int> {
  List.filled_by(fares.size, at => if at == zone { fare } else { fares[at] })
}
