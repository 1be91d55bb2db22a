// Buying a fresh cloth with `x` and `y`, in a week.
import ../cloth { Cloth }
import ../helpers/player { Player, no_way }
import ../helpers/typing { give_up_orders }

test "a cloth that went wrong is replaced for 10, until the purse is too low" {
  var player = Player.in_week_7()
  player.dip(4)
  player.press("h")
  expect player.message() == no_way and player.purse() == 20
  expect player.sees("x fresh cloth for 10")
  player.press(each("x", "X"))
  expect player.sees("pay 10 cowries for a fresh one?") and player.purse() == 20
  player.press("y")
  expect player.state.day.left?.cloth == Cloth.new() and player.sees("Jummai: First rain")
  expect player.purse() == 10 and player.sees("8 more in the pile") and player.message() == ""
  player.press("h")
  expect player.message() == "2 dips left. Next: dip at 2." and player.purse() == 6
  player.dip(8)
  player.press("x")
  expect player.message() == "That costs 10 cowries, and you can't afford it."
  player.press("y")
  expect player.state.day.left?.cloth.bands() == [1; 8] and player.purse() == 6
}

test "a green cloth can be replaced but a white one can't, and its advice stays paid for" {
  var player = Player.in_week_7()
  player.press("x")
  expect player.sees("This cloth is still white")
  player.press("hf42")
  player.wait(3s)
  player.press("x\ty")
  expect player.purse() == 16 and player.state.day.sales.is_empty()
  player.press("\txy")
  expect player.state.day.left?.cloth == Cloth.new() and player.purse() == 6
  player.press("hh")
  expect player.message() == "2 dips left. Next: dip at 2." and player.purse() == 6
}

test "the screen stops calling a cloth white once it has soaked" {
  var player = Player.in_week_7()
  player.press("4x")
  player.skip(2900ms)
  expect player.sees("still white")
  player.skip(100ms)
  expect player.message() == ""
}

test "any other command withdraws the question about a fresh cloth" {
  var player = Player.in_week_7()
  player.dip(4)
  player.press("x")
  player.press(each("\x1b", "\t\t", "1", " ", "f", "r", "z", "h", "n", "p\r"))
  player.press("y")
  expect player.purse() == 20 and player.state.day.left?.cloth.is_white() == false
}

test "y answers just the question that's on the screen" {
  (keys, sales, purchases) = each(("x\ry", 1, 0), ("\rxy", 0, 1))
  var player = Player.in_week_7()
  player.dip(4)
  player.press(keys)
  expect player.state.day.sales.size == sales and player.state.day.purchases.size == purchases
}

test "the question about a fresh cloth stays up when the held cloth turns green" {
  var player = Player.in_week_7()
  player.dip(1)
  player.press("5x")
  player.wait(4s)
  expect player.sees("y buy a fresh cloth")
  player.press("y")
  expect player.state.day.left?.cloth == Cloth.new() and player.purse() == 10
}

test "the sun sets on the question about a fresh cloth" {
  var player = Player.in_week_7()
  player.dip(4)
  player.press("x")
  player.skip(5m)
  player.press("y")
  expect player.sees("The sun has set.") and player.state.day.purchases.is_empty()
}

test "nothing can be bought for an empty rope" {
  var player = Player.in_week_7()
  player.press(give_up_orders(9) + "\t" + each("h", "x"))
  expect player.message() == "There's no cloth on this rope." and player.purse() == 20
}
