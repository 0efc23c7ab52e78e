// Turns the equilibrium's average numbers of drivers into whole ones that add up to the fleet.
import ./equilibrium { Equilibrium }
import ./market { Fleet }

type Whole = Decimal(0)

// The weight of the largest amount. It's near the top of an Int, so that even in the largest fleet,
// a small zone's weight doesn't round to nothing.
const top_weight = 9e18

pub data ZoneCount { waiting: Int, with_rider: Int, riding_in: Int }

pub fn ZoneCount.total(self) -> Int { @waiting + @with_rider + @riding_in }

pub spec fn drivers_in(zones: [ZoneCount]) -> Int {
  zones.sum(zone => zone.waiting + zone.with_rider + zone.riding_in)
}

pub data Headcount { zones: List<ZoneCount>, offline: Int }

// The whole fleet, with those who are offline.
pub fn Headcount.total(self) -> Int {
  claim result == drivers_in(@zones) + @offline

  @zones.sum(count => count.total()) + @offline
}

// Shares out `total` in proportion to the amounts, by the largest remainder method.
fn apportion(total: Int, amounts: [F64]) -> List<Int> {
  require total >= 0
  claim result.size == amounts.size and result.sum() == total
  claim every share in result { share >= 0 }

  if total == 0 { return List.filled(amounts.size, 0) }
  largest = amounts.max() else panic("drivers are somewhere")
  weights = amounts.map(amount => {
    (amount / largest * top_weight).round().to_int() else panic("drivers are somewhere")
  })

  shares = Whole.units(total).split_by_weights(weights) else panic("no amount is negative")
  shares.map(share => share.units)
}

// The zones' totals are rounded first, so that each is within one driver of its share.
pub fn count_drivers(outcome: Equilibrium, fleet: Fleet) -> Headcount {
  claim result.zones.size == outcome.zones.size
  claim drivers_in(result.zones) + result.offline == fleet
  claim result.offline >= 0
  claim every zone in result.zones {
    zone.waiting >= 0 and zone.with_rider >= 0 and zone.riding_in >= 0
  }

  totals = apportion(fleet, outcome.zones.map(zone => zone.drivers()) + [outcome.offline])
  var zones = List<ZoneCount>()
  for at, zone in outcome.zones {
    invariant zones.size == at and drivers_in(zones) == totals[..at].sum()

    parts = apportion(totals[at], [zone.waiting, zone.with_rider, zone.riding_in])
    zones.push(ZoneCount { waiting: parts[0], with_rider: parts[1], riding_in: parts[2] })
  }

  Headcount { zones, offline: totals[outcome.zones.size] }
}
