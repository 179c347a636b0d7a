fn basket_of(steps: [Step]) -> Basket {
  var basket = Basket.new()
  for number, step in steps {
    basket.apply(Change { id: ClickId { tab: 1, number }, step })
  }

  basket
}

test "a basket totals its changes, in the order that items were first added" {
  expect "{basket_of([])}" == "empty"
  expect "{basket_of([:add("tea", 2), :add("jam", 1), :add("tea", 3)])}" == "5 tea, 1 jam"
  expect "{basket_of([:add("tea", 2), :remove("tea", 1), :remove("jam", 1)])}" == "1 tea"
}

test "removing more of an item than there is leaves none, and no debt" {
  expect "{basket_of([:add("tea", 2), :remove("tea", 5)])}" == "empty"
  expect "{basket_of([:add("tea", 2), :remove("tea", 5), :add("tea", 1)])}" == "1 tea"
}

test "the largest quantities add up exactly" {
  most = Step.add("tea", Int.max_value())
  expect "{basket_of([most, most])}" == "18446744073709551614 tea"
}

test "a click counts once, but the same click in another tab is another change" {
  var basket = basket_of([:add("tea", 2), :remove("tea", 1)])
  basket.apply(Change { id: ClickId { tab: 1, number: 0 }, step: :add("tea", 2) })
  expect "{basket}" == "1 tea"
  basket.apply(Change { id: ClickId { tab: 2, number: 0 }, step: :add("tea", 2) })
  expect "{basket}" == "3 tea"
}
