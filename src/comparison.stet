// How a report differs from today, when every zone charges its base fare.
import ./headcount { ZoneCount }
import ./problem { Problem }
import ./report { Report }
import ./rounding { TooLarge }
import ./wait { Wait }

// One of today's numbers, and what has to be added to it to make the report's.
pub data Figure { today: Int, change: Int }

pub data ZoneChange {
  name: Text,
  fare: Figure,
  wait_today: Wait,
  misses_today: Bool,
  served: Figure,
  drivers: Figure,
}

pub data Comparison {
  zones: List<ZoneChange>,
  offline: Figure,
  served: Figure,
  drivers: Figure,        // With those who are offline.
  earnings_today: Int?,   // It's none if today's whole fleet is offline.
  earnings_change: Int?,  // It's none if either side's is.
  fares_paid: Figure,
  unserved: Figure,
  requests_today: Int,
}

pub spec fn Figure.leads(self, today: Int, planned: Int) -> Bool {
  @today == today and @today + @change == planned
}

spec fn paid_in(report: Report) -> Int { report.zones.sum(zone => zone.fare * zone.demand.served) }

spec fn served_in(report: Report) -> Int { report.zones.sum(zone => zone.demand.served) }

spec fn requests_in(report: Report) -> Int { report.zones.sum(zone => zone.demand.requests) }

spec fn drivers_of(count: ZoneCount) -> Int { count.waiting + count.with_rider + count.riding_in }

spec fn fleet_in(report: Report) -> Int {
  headcount.drivers_in(report.drivers.zones) + report.drivers.offline
}

// Whether this leads from today's line at `at` to the planned one.
spec fn ZoneChange.leads(self, today: Report, planned: Report, at: Int) -> Bool {
  0 <= at
    and at < today.zones.size
    and at < today.drivers.zones.size
    and at < planned.zones.size
    and at < planned.drivers.zones.size
    and @name == today.zones[at].name
    and @name == planned.zones[at].name
    and @fare.leads(today.zones[at].fare, planned.zones[at].fare)
    and @wait_today == today.zones[at].wait
    and @misses_today == (today.zones[at].verdict is not :meets_target)
    and @served.leads(today.zones[at].demand.served, planned.zones[at].demand.served)
    and @drivers.leads(drivers_of(today.drivers.zones[at]), drivers_of(planned.drivers.zones[at]))
}

// Whether each of today's numbers is in the comparison, and with its change makes the planned one.
pub spec fn Comparison.leads(self, today: Report, planned: Report) -> Bool {
  @zones.size == today.zones.size
    and @zones.size == planned.zones.size
    and (every at, zone in @zones { zone.leads(today, planned, at) })
    and @offline.leads(today.drivers.offline, planned.drivers.offline)
    and @served.leads(served_in(today), served_in(planned))
    and @drivers.leads(fleet_in(today), fleet_in(planned))
    and @fares_paid.leads(paid_in(today), paid_in(planned))
    and @requests_today == requests_in(today)
    and @unserved.leads(
      requests_in(today) - served_in(today),
      requests_in(planned) - served_in(planned),
    )
    and @earnings_today == today.earnings?.take_home
    and match (today.earnings, planned.earnings) {
      (some(before), some(after)) =>
        @earnings_change is some(change) and before.take_home + change == after.take_home
      else => @earnings_change is none
    }
}

fn figure(today: i128, planned: i128) -> Figure {
  claim if succeeds { result.leads(today, planned) }

  Figure {
    today: Int.of(today) else fail TooLarge {},
    change: Int.of(planned - today) else fail TooLarge {},
  }
}

fn fares_paid(report: Report) -> i128 {
  claim result == paid_in(report)

  report.zones.sum(zone => i128(zone.fare) * i128(zone.demand.served))
}

fn zone_changes(today: Report, planned: Report) -> List<ZoneChange> {
  spec size = planned.zones.size
  proved require today.zones.size == size
  proved require today.drivers.zones.size == size and planned.drivers.zones.size == size
  proved require every at, zone in planned.zones { zone.name == today.zones[at].name }
  claim if succeeds {
    result.size == size and every at, zone in result { zone.leads(today, planned, at) }
  }

  claim if succeeds {
    result.sum(zone => zone.drivers.today) == headcount.drivers_in(today.drivers.zones)
  }

  var zones = List<ZoneChange>()
  for at, before in today.zones {
    after = planned.zones[at]
    zones.push(ZoneChange {
      name: before.name,
      fare: figure(before.fare, after.fare),
      wait_today: before.wait,
      misses_today: before.verdict is not :meets_target,
      served: figure(before.demand.served, after.demand.served),
      drivers: figure(today.drivers.zones[at].total(), planned.drivers.zones[at].total()),
    })
  }

  zones
}

// `planned` is the report on the same problem.
pub fn Comparison.new(problem: Problem, planned: Report) -> Comparison {
  proved require planned.zones.size == problem.city.zones.size
  proved require planned.drivers.zones.size == planned.zones.size
  proved require every at, zone in planned.zones { zone.name == problem.city.zones[at].name }
  claim if succeeds {
    Report.today(problem) returns today and result.leads(today, planned)
  }

  // Today's drivers, with those offline, add up exactly to the fleet.
  claim if succeeds {
    result.zones.sum(zone => zone.drivers.today) + result.offline.today == problem.conditions.fleet
      and result.drivers.today == problem.conditions.fleet
  }

  today = Report.today(problem)
  (demand_today, demand) = (today.total_demand(), planned.total_demand())
  Comparison {
    zones: zone_changes(today, planned),
    offline: figure(today.drivers.offline, planned.drivers.offline),
    served: figure(demand_today.served, demand.served),
    drivers: figure(today.drivers.total(), planned.drivers.total()),
    earnings_today: today.earnings?.take_home,
    earnings_change: match (today.earnings, planned.earnings) {
      (some(before), some(after)) => figure(before.take_home, after.take_home).change
      else => none
    },
    fares_paid: figure(fares_paid(today), fares_paid(planned)),
    unserved: figure(demand_today.unserved(), demand.unserved()),
    requests_today: demand_today.requests,
  }
}
