// A zone's pickup wait, as it's shown and as it's compared with the target.
import ./equilibrium { NoBalance, ZoneState }
import ./market { Conditions }

pub type Minutes = Decimal(1)

// A wait is rounded up before it's compared with the target, so the verdict agrees with what's
// shown.
pub type Wait = no_riders | no_drivers | minutes(Minutes)

pub fn Wait.misses(self, target: Minutes) -> Bool {
  match self {
    :no_riders => false
    :no_drivers => true
    :minutes(minutes) => minutes > target
  }
}

pub fn wait_in(zone: ZoneState, conditions: Conditions) -> Wait {
  if zone.requests == 0.0 { return :no_riders }
  if zone.waiting < equilibrium.negligible_drivers and zone.drivers() < 0.5 { return :no_drivers }

  // The solver's own error mustn't round a wait of exactly 4 minutes up to 4.1.
  minutes = (conditions.pickup_minutes + zone.search_minutes) * 0.9999
  :minutes(Minutes.from_float(minutes, :up) else fail NoBalance {})
}
