// Handing a cloth over, and the question about one that isn't exact.
import ../helpers/player { Player, letters_on }
import ../helpers/typing { give_up_orders, left, right, sell_anyway }

test "an exact cloth is unfolded beside its order, while the afternoon waits" {
  var player = Player.with_orders([:river, :wet_hem, :sash])
  player.press("ff")
  player.dip(2)
  player.dip(2)
  player.press("\r")
  player.wait(2s)
  expect player.sees("Amina pays 40 of 40 cowries.")
  expect player.screen().count("✓") == 8 and player.state.day.ticks == 160
  player.press("\r")
  expect player.sees("Amina: Sash") and player.sees("40 cowries")
}

test "the cloth is shown in its original order, however it hung" {
  var player = Player.with_orders()
  player.press("r")
  player.dip(1)
  player.press("f3rf2" + sell_anyway)
  player.wait(2s)
  lines = player.screen().lines().map(line => line.replace("█", "").words().list().join(" "))
  expect lines[4] == "0 1 1 too dark" and lines[6] == "0 0 ✓" and lines[18] == "1 0 1 too pale"
}

test "a customer's words and payment depend on how near the cloth is" {
  cases: List<(List<Int>, Text, Int)> = [
    ([5, 2], "Madalla! Just what I asked for.", 20),
    ([5, 1], "Very nearly.", 12),
    ([5], "It will do for every day.", 8),
    ([4], "Well, it's blue.", 4),
    ([3], "This isn't what I ordered.", 0),
  ]

  (depths, words, payment) = each(cases)
  var player = Player.in_pile_7()
  for depth in depths { player.dip(depth) }
  player.press(if payment == 20 { "\r" } else { sell_anyway })
  player.wait(2s)
  expect player.message() == "\"{words}\" Jummai pays {payment} of 20 cowries."
}

test "a green cloth can't be handed over" {
  var player = Player.with_orders()
  player.press("4")
  player.wait(3s)
  player.press(" \r")
  expect player.sees("still green") and player.state.day.sales.is_empty()
}

test "the screen stops calling a cloth green once it has aired" {
  var player = Player.with_orders()
  player.press("h4")
  player.wait(3s)
  player.press(" \r")
  player.wait(4900ms)
  expect player.sees("still green")
  player.wait(100ms)
  expect not player.sees("still green") and player.sees("From white")
}

test "a cloth that isn't right goes only after y" {
  var player = Player.with_orders()
  player.dip(5)
  player.press("y\r\r\r")
  expect player.sees("It's 1 shade off, and would earn 12 of 20 cowries.")
  expect player.state.day.sales.is_empty()
  player.press("y")
  player.wait(2s)
  expect player.sees("1 too dark") and player.state.day.earned() == 12
}

test "a y that comes after another key sells nothing" {
  var player = Player.with_orders()
  player.press("\r")
  player.press(each("\x1b", "\t", right, "1", "h", "p\r"))
  player.press("y")
  expect player.state.day.sales.is_empty() and player.state.mode is :working
}

test "Enter offers the held cloth, even when the other is exact" {
  var player = Player.with_orders()
  player.dip(4)
  player.press(right + "\r")
  expect player.sees("would earn 0 of 40") and player.state.day.sales.is_empty()
  player.press(left + "\r")
  expect player.sees("Wet hem, for Amina") and player.state.day.earned() == 20
}

test "the offer of a sale is withdrawn as soon as the held cloth turns green" {
  var player = Player.in_pile_or_week_7()
  usual_keys = [player.row(22), player.row(23)]
  player.press("5\r")
  player.wait(2900ms)
  expect player.sees("y hand it over anyway")
  player.wait(100ms)
  expect player.message() == "This cloth is still green. Let it air until it's blue."
  expect [player.row(22), player.row(23)] == usual_keys
  player.press("y")
  expect player.state.day.sales.is_empty() and player.sees("8 more in the pile")
}

test "the offer of a sale stays up when the other cloth turns green" {
  var player = Player.in_pile_or_week_7()
  player.press("\t4\t\r")
  player.wait(4s)
  expect player.sees("y hand it over anyway")
  player.press("y\r")
  expect player.sees("for Jummai") and player.state.day.sales.map(sale => sale.payment()) == [0]
}

test "once a cloth that turned green has aired, the hint is back and Enter asks again" {
  still_green = "This cloth is still green. Let it air until it's blue."
  var player = Player.in_pile_7()
  player.press("h5\r")
  expect player.sees("y hand it over anyway")
  player.wait(3s)
  expect player.message() == still_green and not player.sees("y hand it over anyway")
  player.press(" \r")
  player.wait(4s)
  expect player.message() == still_green
  player.wait(1s)
  expect player.message() == "From white: dip 5, dip 2. Air each dip."
  player.press("\r")
  expect player.message() == "It's 2 shades off, and would earn 8 of 20 cowries."
}

test "when a sale leaves a rope empty, the player takes hold of the other" {
  var player = Player.in_pile_7()
  player.press(give_up_orders(9))
  expect player.card_line(2) == "No more orders" and player.state.side is :right
  player.press("3")
  expect player.sees("Sani: Morning sky") and player.sees("3 of 8 strips in the dye")
  expect letters_on(player.screen(), :right, 13) == "h"
}
