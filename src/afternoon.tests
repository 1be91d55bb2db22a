import ./orders
import ./patterns { Pattern }

fn afternoon_with(wanted: [Pattern]) -> Afternoon {
  Afternoon.new(wanted.map(pattern => Order { customer: :amina, design: :named(pattern) }))
}

fn Afternoon.wait(edit self, ticks: Int) {
  for _ in 0..ticks { @tick() }
}

test "a cloth is sold once it has aired, and the next order takes its rope" {
  var day = afternoon_with([:wet_hem, :river, :sash])
  day.make_move(:left, :hang(4))
  day.wait(30)
  day.make_move(:left, :hang(0))
  expect day.hand_over(:left) fails :still_green
  day.wait(50)
  expect day.hand_over(:left).payment() == 20 and day.earned() == 20
  expect day.left
    == Job { order: Order { customer: :amina, design: :named(:sash) }, cloth: Cloth.new() }
}

test "a rope stays empty once the pile has run out" {
  var day = afternoon_with([:wet_hem, :river])
  _ = day.hand_over(:right)
  expect day.hand_over(:right) fails :empty_rope
  expect day.make_move(:right, :reverse) fails :empty_rope
}

test "the two cloths share room for eight strips, counting every layer" {
  var day = afternoon_with([:river, :wet_hem])
  day.make_move(:left, :fold(4))
  day.make_move(:left, :hang(2))
  expect day.make_move(:right, :hang(5)) fails :pit_full
  day.make_move(:right, :hang(4))
  expect day.make_move(:left, :hang(3)) fails :pit_full
  day.wait(30)
  for side in Side.all { day.make_move(side, :hang(0)) }
  day.wait(50)
  expect day.hand_over(:left).dyed == [0, 0, 1, 1, 1, 1, 0, 0]
  expect day.hand_over(:right).dyed == [0, 0, 0, 0, 1, 1, 1, 1]
}

test "at sunset a cloth goes as it is, and no new one is hung" {
  var day = afternoon_with([:wet_hem, :river, :sash])
  day.wait(3000 - 79)
  day.make_move(:left, :hang(4))
  day.wait(30)
  day.make_move(:left, :hang(0))
  day.wait(500)
  expect day.is_sunset()
  expect day.make_move(:left, :hang(1)) fails :after_sunset
  expect day.take_back(:left) fails :after_sunset
  expect day.hand_over(:left).dyed == [0; 8] and day.left is none and day.pile.size == 1
}

type Step = move(Side, Move) | hand_over(Side) | wait(u8)

test "every order is in the pile, on a rope or sold, exactly once" (seed: Int, steps: List<Step>) {
  pile = orders.deal_pile(seed)
  var day = Afternoon.new(pile)
  for step in steps {
    match step {
      :move(side, move) => day.make_move(side, move) catch _ {}
      :hand_over(side) => _ = day.hand_over(side) catch _ { continue }
      :wait(ticks) => day.wait(ticks)
    }

    on_ropes = Side.all.filter_map(side => day.job(side)?.order)
    known = day.pile + on_ropes + day.sales.map(sale => sale.order)
    expect known.size == pile.size and pile.all(order => known.has(order))
  }
}
