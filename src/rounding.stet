// Rounds the solver's amounts to the whole numbers that are shown.

pub data TooLarge {}

pub spec fn rounds_to(amount: F64, shown: Int) -> Bool {
  amount.round().to_int() is some(nearest) and nearest == shown
}

pub fn whole(amount: F64) -> Int {
  claim if succeeds { rounds_to(amount, result) }

  amount.round().to_int() else fail TooLarge {}
}

pub proof fn rounding_keeps_order(low: F64, high: F64) {
  require 0.0 <= low <= high
  claim if low.round().to_int() is some(a) and high.round().to_int() is some(b) { 0 <= a <= b }
}
