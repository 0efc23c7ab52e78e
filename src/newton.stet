// Finds the lowest point of a smooth convex function, by Newton's method.
import math
import ./matrix { Symmetric }

const max_steps = 100
const max_halvings = 60

// With an endless reach, rounding errors would carry the point away along any flat direction.
const max_reach = 1e6

// What's known about the function at one point.
pub data Sample {
  value: F64,
  gradient: List<F64>,
  is_settled: Bool,  // Whether this is near enough to the lowest point.
}

pub trait Convex {
  // Returns none outside the domain. The function has to rise without end toward that edge.
  sample(self, point: [F64]) -> Sample?
  hessian(self, point: [F64]) -> Symmetric
}

pub data Descent { point: List<F64>, is_settled: Bool }

// Goes down until the sample is settled, or gives up and says how far it got. `scales` has about
// how far the first step may go along each coordinate.
pub fn minimize(function: any Convex, start: [F64], scales: [F64]) -> Descent {
  var point = copy start, reach = 1.0
  var sample = function.sample(start) else return Descent { point, is_settled: false }
  for _ in 0..max_steps {
    if sample.is_settled { break }
    direction = damped_direction(function.hessian(point), sample.gradient, scales, reach) else break
    step = step_along(function, point, sample, direction) else break
    reach = if step.length == 1.0 { min(4.0 * reach, max_reach) } else { step.length * reach }
    point = step.point
    sample = step.sample
  }

  Descent { point, is_settled: sample.is_settled }
}

data Step { length: F64, point: List<F64>, sample: Sample }

// Halves the step until it gains a fair part of what its slope promised.
fn step_along(function: any Convex, from: [F64], before: Sample, direction: [F64]) -> Step? {
  slope = math.dot(before.gradient, direction)
  for halvings in 0..max_halvings {
    length = F64(0.5).powi(halvings)
    point = List.filled_by(from.size, at => from[at] + length * direction[at])
    sample = function.sample(point) else continue

    // Close to the bottom, rounding hides the gain. But on a convex function, a step that ends
    // while it's still going down has gained something.
    has_gained = sample.value < before.value + 0.25 * length * slope
    if has_gained or math.dot(sample.gradient, direction) <= 0.0 {
      return Step { length, point, sample }
    }
  }

  none
}

// Where the function is flat, Newton's step has no end. Adding to the diagonal keeps it within
// reach, and matters less and less as the gradient vanishes.
fn damped_direction(
  take hessian: Symmetric,
  gradient: [F64],
  scales: [F64],
  reach: F64,
) -> List<F64>? {
  downhill = gradient.map(slope => -slope)
  steepness = math.sum_of_pairs(gradient, scales, (slope, scale) => (slope * scale).powi(2)).sqrt()
  var damping = steepness / reach

  // Rounding can leave a nearly flat direction curving the wrong way, until there's more damping.
  for _ in 0..max_halvings {
    for at, scale in scales { hessian.add(at, at, damping / (scale * scale)) }
    if hessian.solve(downhill) is some(direction) { return direction }
    damping *= 10.0
  }

  none
}
