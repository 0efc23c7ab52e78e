// The fares that the team allows.
import ./numbers { Rupiah }

pub data Tariff { floor: Rupiah, ceiling: Rupiah, step: Rupiah }
  where floor <= ceiling / step * step

pub spec fn Tariff.allows(self, fare: Int) -> Bool {
  fare % @step == 0 and @floor <= fare <= @ceiling
}

// Whether one more step would pass the ceiling, which needn't be a multiple of the step itself.
pub fn Tariff.is_highest(self, fare: Rupiah) -> Bool {
  claim result == (fare + @step > @ceiling)

  fare > @ceiling - @step
}

pub fn Tariff.lowest(self) -> Rupiah {
  claim @allows(result) and result - @step < @floor

  @floor.ceil_div(@step) * @step
}

// Rounds any fare up to the step, and then brings it within those that are allowed.
pub fn Tariff.fitted(self, fare: Rupiah) -> Rupiah {
  claim @allows(result)
  claim result >= fare or @is_highest(result)
  claim result - @step < max(fare, @floor)

  fare.ceil_div(@step).clamp(@floor.ceil_div(@step), @ceiling / @step) * @step
}

// Goes up by this many steps, or as far as the ceiling allows.
pub fn Tariff.raised(self, fare: Rupiah, steps: Int) -> Rupiah {
  proved require @allows(fare) and steps >= 1
  claim @allows(result)
  claim result > fare or @is_highest(fare)
  claim result <= fare + steps * @step

  (fare / @step + min(steps, @ceiling / @step - fare / @step)) * @step
}

// The fares that stand for all those that are allowed. They go from the lowest to the highest, by
// one step, or by at most 5% where that's more.
pub fn Tariff.ladder(self) -> List<Rupiah> {
  claim every fare in result { @allows(fare) }
  claim result.size >= 1 and result[0] - @step < @floor and @is_highest(result[result.size - 1])
  claim every at in 1..result.size {
    rise = result[at] - result[at - 1]
    rise > 0 and (rise == @step or 100 * rise <= 5 * result[at - 1])
  }

  var fare = @lowest(), fares: List<Rupiah> = [fare]
  while not @is_highest(fare) {
    invariant fares.size >= 1 and fare == fares[fares.size - 1]

    fare = @raised(fare, max(fare / @step / 20, 1))
    fares.push(fare)
  }

  fares
}

// A cut is an amount that comes off several fares together. These stand for all of them. They start
// at one step, and are spaced as the ladder is. The last would take any fare to the lowest.
pub fn Tariff.cuts(self) -> List<Rupiah> {
  claim every amount in result { amount % @step == 0 }
  claim result.size >= 1 and result[0] == @step and @is_highest(result[result.size - 1])
  claim every at in 1..result.size {
    rise = result[at] - result[at - 1]
    rise > 0 and (rise == @step or 100 * rise <= 5 * result[at - 1])
  }

  Tariff { ..self, floor: @step }.ladder()
}

// Goes down by this many steps, or as far as the floor allows.
pub fn Tariff.lowered(self, fare: Rupiah, steps: Int) -> Rupiah {
  proved require @allows(fare) and steps >= 1
  claim @allows(result)
  claim result < fare or fare - @step < @floor
  claim if fare - steps * @step >= @floor { result == fare - steps * @step }
  claim result <= fare

  max(fare / @step - steps, @floor.ceil_div(@step)) * @step
}
