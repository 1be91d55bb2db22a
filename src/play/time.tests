// When the afternoon runs and when it waits, and what happens at sunset.
import ../app { App }
import ../helpers/player { Player }
import ../helpers/typing { right, see_customer_off, sell_anyway }
import ../patterns { Pattern }

test "a second of play is a minute of the afternoon" {
  var player = Player.with_orders()
  expect player.sees("1:00 pm") and player.sees("1 more in the pile")
  player.wait(7s)
  expect player.sees("1:07 pm")
}

test "the instructions pause the afternoon" {
  var player = Player.with_orders()
  player.press("4" + each("p", "?", "q"))
  player.wait(1s)
  expect player.sees("Lower the cloth for 3s") and player.state.day.ticks == 0
  player.press("\r")
  player.wait(1s)
  expect player.sees("4 of 8 strips") and player.state.day.ticks == 10
}

test "the afternoon runs over a crease, a question or a hint" {
  var player = Player.with_orders()
  player.press("4" + right + each("f", "\r", "h"))
  player.wait(3s)
  expect player.state.day.ticks == 30 and player.card_line(7) == "h 1 0 lift"
}

test "a customer waits through a pause, by day or after sunset" {
  var player = Player.with_orders()
  if each(true, false) { player.press(sell_anyway) } else { player.skip(5m) }
  player.press("p")
  expect player.sees("Your customer waits")
  player.press("\r")
  player.wait(2s)
  expect player.sees("Amina pays 0 of 20") and player.state.day.sales.size == 1
}

test "at sunset both cloths are unfolded as they are, and then the day is added up" {
  var player = Player.with_orders()
  player.dip(4)
  player.press(each("", "f", "8", right + "\r"))
  player.skip(291s)
  expect player.sees("5:59 pm")
  player.wait(3s)
  expect player.sees("The sun has set.") and player.sees("pays 20 of 20")
  player.press("\r\r")
  expect player.sees("River, for Amina") and player.sees("pays 0 of 40")
  player.press("\r")
  expect player.sees("You earned 20 of 100 cowries.")
  player.press("n")
  expect player.state.day == App.new(1).day and player.state.mode is :working
}

test "an exact cloth that's left in the dye until sunset earns its full price" {
  var player = Player.in_pile_7()
  player.dip(5)
  player.dip(2)
  player.press("8")
  player.skip(283s)
  expect player.card_line(7) == "h 2 2 steeped +2"
  player.wait(3s)
  expect player.sees("First rain, for Jummai")
  expect player.sees("Jummai pays 20 of 20 cowries.")
  player.press("\r\r\r")
  expect player.sees("You earned 20 of 400 cowries.")
}

fn Player.finish_pile(edit self) {
  while @state.day.job(@state.side)?.order.design is some(:named(pattern)) {
    @follow(patterns.method(pattern))
    @press("\r" + see_customer_off)
  }
}

fn ticks_to_follow(pattern: Pattern) -> Int {
  patterns.method(pattern).sum(move => if move is :hang(_) { 90 } else { 10 })
}

test "even the slowest pile can be dyed exactly before sunset, one cloth at a time" {
  slowest = [1, 2, 3, 4, 5].flat_map(grade => {
    Pattern.all.filter(pattern => pattern.grade == grade).sorted_by(ticks_to_follow).split_off(2)
  })

  var player = Player.with_orders(slowest)
  player.finish_pile()
  expect player.sees("The pile is done") and player.screen().count("✓") == 10
  expect player.sees("You earned 400 of 400 cowries.")
  expect player.sees(`The master says, "Tomorrow you'll have a pit of your own."`)
}
