test "a customer pays less for each shade that's off, whether it's pale or dark" {
  order = Order { customer: :musa, pattern: :river }
  expect order.payment([0, 0, 2, 2, 2, 2, 0, 0]) == 40
  expect order.payment([0, 0, 2, 2, 2, 1, 0, 0]) == 24
  expect order.payment([0, 0, 3, 2, 2, 1, 0, 0]) == 16
  expect order.payment([3, 0, 2, 2, 2, 2, 0, 0]) == 8
  expect order.payment([1, 1, 2, 2, 2, 2, 1, 1]) == 0
}

test "the right bands upside down aren't the right cloth" {
  expect Order { customer: :musa, pattern: :wet_hem }.payment([1, 1, 1, 1, 0, 0, 0, 0]) == 0
}

test "every pile gets harder, repeats nothing and is worth the same" (seed: Int) {
  pile = deal_pile(seed)
  expect pile.map(order => Int(order.pattern.grade)) == [1, 1, 2, 2, 3, 3, 4, 4, 5, 5]
  expect Set.of(pile.map(order => order.pattern)).size == 10
  expect Set.of(pile.map(order => order.customer)).size == 10
  expect pile.sum(order => order.price()) == 400
}

test "the seed chooses the pile" {
  expect deal_pile(1) == deal_pile(1) and deal_pile(1) != deal_pile(2)
}
