// Lowering, folding, reversing and unfolding a cloth, and the room in the pit.
import ../helpers/player { Player }
import ../helpers/typing { down, give_up_order, left, right, up }
import ../paint

test "the arrows and the digits set the depth, and Space lifts the cloth" {
  var player = Player.with_orders()
  expect player.letters_on(3) == "a" and player.letters_on(10) == "h"
  player.press(down + down + down + up)
  expect player.letters_on(12) == "h" and player.sees("2 of 8 strips")
  player.press("8" + down)
  expect player.letters_on(11) == "a" and player.letters_on(18) == "h"
  player.press(" " + up)
  expect player.sees("0 of 8 strips") and player.state.refusal is none
}

test "r turns the cloth over" {
  var player = Player.with_orders()
  player.press("3r")
  expect player.letters_on(3) == "h" and player.letters_on(10) == "a"
}

test "the screen says why the second cloth won't go in, until the next key" {
  var player = Player.with_orders()
  player.press("6" + right + "3")
  expect player.sees("no room in the pit")
  player.press("2")
  expect player.sees("8 of 8 strips") and not player.sees("no room")
}

test "f twice folds the cloth in half, and u shakes it out" {
  var player = Player.with_orders()
  player.press("8ff")
  expect player.letters_on(7) == "ah" and player.letters_on(10) == "de"
  player.press("ff1")
  expect player.letters_on(10) == "adeh" and player.letters_on(11) == "bcfg"
  player.press("ru")
  for index in 0..8 {
    expect player.letters_on(3 + index) == paint.strip_letter(index)
  }
}

test "the crease is chosen by the arrows or by its number" {
  var player = Player.with_orders()
  player.press(each("f2", "f" + down + down + "\r", "f" + down.repeat(9) + up + "f"))
  expect player.letters_on(10) == "fg" and player.state.mode is :working
}

test "another key leaves the cloth unfolded" {
  var player = Player.with_orders()
  player.press("f" + each("\x1b", " ", right))
  expect player.letters_on(10) == "h" and player.state.mode is :working
}

test "all eight layers of the tightest bundle can be seen, and it folds no further" {
  var player = Player.with_orders()
  player.press("f4f2f1f")
  expect player.letters_on(10) == "abcdefgh" and player.sees("too short")
}

test "a flat cloth isn't called folded when a crease is refused" {
  var player = Player.with_orders()
  player.press("f8")
  expect player.sees("The cloth is too short for that.")
}

test "an empty rope says so, and q quits once the day is done" {
  var player = Player.with_orders([:wet_hem])
  player.press(right + each("4", "f", "r", "u", "z", "\r", up, down))
  expect player.sees("There's no cloth on this rope.")
  player.press(left + give_up_order)
  expect player.sees("The pile is done") and not player.session.has_quit()
  player.press("q")
  expect player.session.has_quit()
}
