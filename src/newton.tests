// `sqrt(1 + (x - 3)^2) + tilt * y - ln(y)`. Plain Newton steps fly apart along x, and leave the
// domain along y.
data Bowl { tilt: F64 }

Bowl is Convex {
  fn sample(self, point: [F64]) -> Sample? {
    (x, y) = (point[0] - 3.0, point[1])
    if y <= 0.0 { return none }
    gradient = [x / x.hypot(1.0), @tilt - 1.0 / y]
    Sample {
      value: x.hypot(1.0) + @tilt * y - y.ln(),
      is_settled: gradient.all(slope => slope.abs() < 1e-12),
      gradient,
    }
  }

  fn hessian(self, point: [F64]) -> Symmetric {
    var hessian = Symmetric.zeros(2)
    hessian.add(0, 0, (point[0] - 3.0).hypot(1.0).powi(-3))
    hessian.add(1, 1, point[1].powi(-2))
    hessian
  }
}

fn descend(start: [F64]) -> Descent { minimize(Bowl { tilt: 0.5 }, start, [1.0, 1.0]) }

fn expect_bottom(lowest: Descent) {
  expect lowest.is_settled
  expect lowest.point[0].is_near(3.0, 1e-9) and lowest.point[1].is_near(2.0, 1e-9)
}

test "it finds the bottom from far away, if it's resumed once" (x: i16, y: u16) {
  first = descend([F64(x), F64(y) + 0.01])
  expect_bottom(if first.is_settled { first } else { descend(first.point) })
}

test "one descent is usually enough" {
  for x in -32_768..=32_768 by 4_096 {
    for y in 0..=65_536 by 4_096 { expect_bottom(descend([F64(x), F64(y) + 0.01])) }
  }
}

test "a descent that zigzags until it's out of steps can be resumed" {
  first = descend([-12_840.0, 43_735.01])
  expect not first.is_settled
  expect_bottom(descend(first.point))
}

test "it gives up if there's no bottom, or it starts outside the domain" {
  expect not minimize(Bowl { tilt: -1.0 }, [9.0, 9.0], [1.0, 1.0]).is_settled
  expect not minimize(Bowl { tilt: 0.5 }, [9.0, -1.0], [1.0, 1.0]).is_settled
}
