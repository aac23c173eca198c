test "a charge is rounded to the nearest cent, and a credit down" {
  expect Line(:water, "", 1, 0.005).amount == 0.01
  expect Line(:water, "", 1, 0.004999).amount == 0
  expect Line(:evaporation_credit, "", 1, 0.019999).amount == -0.01
  expect Line(:fallback_credit, "", 12.5, 2).amount == -25
}

test "an amount or a total that doesn't fit is refused" {
  expect Line(:water, "", 9_000_000_000_000_000, 11) fails TooLarge {}

  large = Line(:water, "", 9_000_000_000_000_000, 10)
  expect total([large, large]) fails TooLarge {}
}
