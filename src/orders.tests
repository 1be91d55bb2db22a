import ./dips

test "a customer pays less for each shade that's off, whether it's pale or dark" {
  order = Order { customer: :musa, design: :named(:river) }
  expect order.payment([0, 0, 2, 2, 2, 2, 0, 0]) == 40
  expect order.payment([0, 0, 2, 2, 2, 1, 0, 0]) == 24
  expect order.payment([0, 0, 3, 2, 2, 1, 0, 0]) == 16
  expect order.payment([3, 0, 2, 2, 2, 2, 0, 0]) == 8
  expect order.payment([1, 1, 2, 2, 2, 2, 1, 1]) == 0
}

test "the right bands upside down aren't the right cloth" {
  expect Order { customer: :musa, design: :named(:wet_hem) }.payment([1, 1, 1, 1, 0, 0, 0, 0]) == 0
}

test "every pile gets harder, repeats nothing and is worth the same" (seed: Int) {
  pile = deal_pile(seed)
  expect pile.filter_map(order => if order.design is :named(pattern) {
    Int(pattern.grade)
  } else {
    none
  }) == [1, 1, 2, 2, 3, 3, 4, 4, 5, 5]

  expect Set.of(pile.map(order => order.design)).size == 10
  expect Set.of(pile.map(order => order.customer)).size == 10
  expect pile.sum(order => order.price()) == 400
}

test "the seed chooses the pile" {
  expect deal_pile(1) == deal_pile(1) and deal_pile(1) != deal_pile(2)
}

test "a week starts with its pile, and then has new patterns that take more and more dips" (
  seed: u32,
) {
  days = List.filled_by(5, i => deal_day(seed, i + 1))
  expect days[0] == deal_pile(seed)
  expect days.map(pile => pile.sum(order => order.price())) == [400, 500, 700, 900, 1100]

  var seen = Set.of(Pattern.all.map(pattern => pattern.bands))
  for day in 2..=5 {
    pile = days[day - 1]
    expect pile.size == 10 and Set.of(pile.map(order => order.customer)).size == 10
    for place, order in pile {
      count = if place < 5 { day } else { day + 1 }
      bands = order.design.bands()
      expect dips.fewest([0; 8], bands) == u8(count) and seen.add(bands) and not bands.has(5)
      expect order.design.title() == "{count} dips"
      expect order.payment(bands) == 20 * count and order.payment([0; 8]) == 0
    }
  }
}

test "the seed chooses the week" {
  day = each(1..=5)
  expect deal_day(7, day) == deal_day(7, day) and deal_day(7, day) != deal_day(8, day)
}
