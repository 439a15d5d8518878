fn figures(total: Amount, good: Amount, fair: Amount, poor: Amount, severe: Amount) -> Figures {
  Figures { total, good, fair, poor, severe }
}

test "the sum is exact, to the hundredth" {
  expect check(:concrete_deck, figures(0.3, 0.1, 0.2, 0, 0)).total == 0.3
  expect check(:concrete_deck, figures(100, 99.99, 0, 0, 0)) fails :wrong_sum(99.99, 100)
  expect check(:concrete_deck, figures(100, 100, 0, 0, 0.01)) fails :wrong_sum(100.01, 100)
}

test "a negative quantity is refused even though the sum is right" {
  expect check(:concrete_deck, figures(100, 110, -10, 0, 0)) fails :negative
}

test "a total is more than nothing, and at most a billion" {
  expect check(:concrete_deck, figures(0, 0, 0, 0, 0)) fails :no_total
  expect check(:concrete_deck, figures(max_quantity, 0, 0, 0, max_quantity)).severe == max_quantity
  expect check(
    :concrete_deck,
    figures(max_quantity + 0.01, 0.01, 0, 0, max_quantity),
  ) fails :too_large
}

test "bearings are counted whole" {
  expect check(:pot_bearing, figures(4, 3, 1, 0, 0)).fair == 1
  expect check(:pot_bearing, figures(4, 3.5, 0.5, 0, 0)) fails :not_whole
}

test "a wrong sum says how far off it is" {
  expect "{Slip.wrong_sum(99.5, 100)}"
    == "the states sum to 99.5, which is 0.5 short of the total 100"
  expect "{Slip.wrong_sum(110, 100)}" == "the states sum to 110, which is 10 over the total 100"
}
