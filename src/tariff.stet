// The fares that the team allows.
import ./city { Rupiah }

pub data Tariff { floor: Rupiah, ceiling: Rupiah, step: Rupiah }
  where floor <= ceiling / step * step

pub spec fn Tariff.allows(self, fare: Int) -> Bool {
  fare % @step == 0 and @floor <= fare <= @ceiling
}

// Whether one more step would pass the ceiling, which needn't be a multiple of the step itself.
pub fn Tariff.is_highest(self, fare: Rupiah) -> Bool {
  claim result == (fare + @step > @ceiling)

  fare > @ceiling - @step
}

pub fn Tariff.lowest(self) -> Rupiah {
  claim @allows(result) and result - @step < @floor

  @floor.ceil_div(@step) * @step
}

// Goes up by this many steps, or as far as the ceiling allows.
pub fn Tariff.raised(self, fare: Rupiah, steps: Int) -> Rupiah {
  proved require @allows(fare) and steps >= 1
  claim @allows(result)
  claim result > fare or @is_highest(fare)

  (fare / @step + min(steps, @ceiling / @step - fare / @step)) * @step
}

// Goes down by this many steps, or as far as the floor allows.
pub fn Tariff.lowered(self, fare: Rupiah, steps: Int) -> Rupiah {
  proved require @allows(fare) and steps >= 1
  claim @allows(result)
  claim result < fare or fare - @step < @floor
  claim if fare - steps * @step >= @floor { result == fare - steps * @step }
  claim result <= fare

  max(fare / @step - steps, @floor.ceil_div(@step)) * @step
}
