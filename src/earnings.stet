// What a working driver's hour comes to, and the proof that its rounded parts still add up.
import ./equilibrium { Equilibrium }
import ./market { Commission }
import ./rounding { rounds_to, whole }

// Rupiah for one working driver's hour.
pub data Earnings {
  take_home: Int,  // After fuel and commission.
  fuel: Int,
  commission: Int?,  // It's none if the platform takes no share.
}

pub fn earnings_of(outcome: Equilibrium, percent: Commission) -> Earnings {
  claim if succeeds { result.averages(outcome, percent) }
  claim if succeeds { result.adds_up(outcome) } by { averages_add_up(result, outcome, percent) }

  commission = outcome.takings * (F64(percent) / 100.0)
  Earnings {
    take_home: whole((outcome.takings - commission - outcome.fuel) / outcome.working() * 60.0),
    fuel: whole(outcome.fuel / outcome.working() * 60.0),
    commission: if percent > 0 { whole(commission / outcome.working() * 60.0) } else { none },
  }
}

pub spec fn Earnings.averages(self, outcome: Equilibrium, percent: Commission) -> Bool {
  kept = outcome.takings * (F64(percent) / 100.0)
  rounds_to((outcome.takings - kept - outcome.fuel) / outcome.working() * 60.0, @take_home)
    and rounds_to(outcome.fuel / outcome.working() * 60.0, @fuel)
    and match @commission {
      some(shown) => percent > 0 and rounds_to(kept / outcome.working() * 60.0, shown)
      none => percent == 0
    }
}

// Whether a market's amounts are small enough that a float's own error is far under a rupiah.
spec fn is_modest(outcome: Equilibrium) -> Bool {
  0.1 <= outcome.working() <= 1e19
    and 0.0 <= outcome.takings <= 1e10
    and 0.0 <= outcome.fuel <= 1e10
}

// Whether the three amounts make what riders pay for a working driver's hour, but for rounding each
// by up to half a rupiah.
pub spec fn Earnings.adds_up(self, outcome: Equilibrium) -> Bool {
  shown = F64(@take_home) + F64(@fuel) + F64(@commission else 0)
  if is_modest(outcome) {
    (shown - outcome.takings / outcome.working() * 60.0).abs() <= 1.6
  }
}

proof fn averages_add_up(earnings: Earnings, outcome: Equilibrium, percent: Commission) {
  require earnings.averages(outcome, percent)
  claim earnings.adds_up(outcome)

  if is_modest(outcome) {
    (paid, fuel, working) = (outcome.takings, outcome.fuel, outcome.working())
    kept = paid * (F64(percent) / 100.0)
    prove 0.0 <= kept <= 1e10
    if percent == 0 { prove rounds_to(kept / working * 60.0, 0) }
    shares_add_up(paid, kept, fuel, working)
    rounding_keeps_sum(
      (paid - kept - fuel) / working * 60.0,
      fuel / working * 60.0,
      kept / working * 60.0,
      paid / working * 60.0,
      earnings.take_home,
      earnings.fuel,
      earnings.commission else 0,
    )
  }
}

// Before they're rounded, the three amounts are off only by a float's error.
proof fn shares_add_up(paid: F64, kept: F64, fuel: F64, working: F64) {
  require 0.1 <= working <= 1e19, 0.0 <= paid <= 1e10, 0.0 <= kept <= 1e10, 0.0 <= fuel <= 1e10

  spec take_home = (paid - kept - fuel) / working * 60.0
  spec total = take_home + fuel / working * 60.0 + kept / working * 60.0
  claim (total - paid / working * 60.0).abs() <= 0.05
}

proof fn rounding_keeps_sum(a: F64, b: F64, c: F64, sum: F64, x: Int, y: Int, z: Int) {
  require a.abs() <= 2e13, b.abs() <= 2e13, c.abs() <= 2e13, sum.abs() <= 2e13
  require (a + b + c - sum).abs() <= 0.05
  require rounds_to(a, x), rounds_to(b, y), rounds_to(c, z)
  claim (F64(x) + F64(y) + F64(z) - sum).abs() <= 1.6
}
