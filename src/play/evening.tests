// The end of an afternoon that's played by itself, and the start of the next.
import ../app { App }
import ../helpers/player { Player }
import ../helpers/typing { give_up_order, give_up_orders, see_customer_off }
import ../orders
import ../patterns

// Makes these orders exactly, and gives up the rest. They're numbered from 1, as they're dealt.
fn Player.make_only(edit self, numbers: [Int]) {
  pile = orders.deal_pile(@state.seed)
  while @state.day.job(@state.side) is some(job) {
    place = pile.find(job.order) else panic("it isn't from this pile")
    if numbers.has(place + 1) and job.order.design is :named(pattern) {
      @follow(patterns.method(pattern))
      @press("\r" + see_customer_off)
    } else {
      @press(give_up_order)
    }
  }
}

test "the master's words depend on the takings" {
  cases: List<(List<Int>, Int, Text)> = [
    ([3, 5], 70, "The pit has waited five hundred years. It can wait for you."),
    ([1, 3, 4], 80, "A fair start. Soak one cloth while the other airs."),
    ([3, 4, 5, 6, 9], 200, "Your hands are turning blue. That's a good sign."),
    ([1, 2, 3, 4, 5, 6, 9, 10], 300, "I'd sell these at Kurmi market under my own name."),
  ]

  (numbers, takings, words) = each(cases)
  var player = Player.in_pile_7()
  player.make_only(numbers)
  expect player.row(19) == "You earned {takings} of 400 cowries."
  expect player.row(20) == "The master says, \"{words}\""
}

test "the pile after the last is pile 0" {
  var player = Player.at_pit(App.new(4294967295))
  player.press(give_up_orders(10))
  expect player.sees("Each order from pile 4294967295,")
  player.press("n" + give_up_orders(10))
  expect player.sees("Each order from pile 0,")
}
