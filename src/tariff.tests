test "a floor or a ceiling between two steps is rounded inward" {
  tariff = Tariff { floor: 8_200, ceiling: 9_900, step: 500 }
  expect tariff.lowest() == 8_500
  expect tariff.raised(8_500, 1) == 9_000 and tariff.raised(8_500, 7) == 9_500
  expect tariff.lowered(9_500, 1) == 9_000 and tariff.lowered(9_500, 7) == 8_500
  expect tariff.is_highest(9_500) and not tariff.is_highest(9_000)
}

test "the largest fares don't overflow" {
  top = Int.max_value()
  expect Tariff { floor: 1, ceiling: top, step: 1 }.raised(top - 1, top) == top
  expect Tariff { floor: top, ceiling: top, step: top }.lowest() == top
}

test "the ladder goes up by a step, or by 5% once that's more" {
  expect Tariff { floor: 8_200, ceiling: 9_900, step: 500 }.ladder() == [8_500, 9_000, 9_500]
  expect Tariff { floor: 19_000, ceiling: 22_500, step: 500 }.ladder()
    == [19_000, 19_500, 20_000, 21_000, 22_000, 22_500]
  expect Tariff { floor: 500, ceiling: 500, step: 500 }.ladder() == [500]
  expect Tariff { floor: 1, ceiling: Int.max_value(), step: 1 }.ladder().size < 900
}

test "cuts go up from one step, by a step or by 5% once that's more" {
  expect Tariff { floor: 1_200, ceiling: 2_300, step: 500 }.cuts() == [500, 1_000, 1_500, 2_000]
  expect Tariff { floor: 8_000, ceiling: 22_500, step: 500 }.cuts().last_items(5)
    == [19_500, 20_000, 21_000, 22_000, 22_500]
  expect Tariff { floor: 500, ceiling: 500, step: 500 }.cuts() == [500]
}

test "a fare is fitted by rounding it up, and then keeping it between the floor and the ceiling" {
  tariff = Tariff { floor: 8_200, ceiling: 9_900, step: 500 }
  expect [1_000, 8_500, 8_501, 9_000, 9_501, Int.max_value()].map(fare => tariff.fitted(fare))
    == [8_500, 8_500, 9_000, 9_000, 9_500, 9_500]
}
