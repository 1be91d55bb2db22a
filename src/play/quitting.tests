// Quitting with `q`, and a terminal that's too small, where no other key works.
import ../helpers/player { Player }
import ../helpers/random_play { AfternoonInput, afternoon_keys }
import ../helpers/typing { give_up_order, left, right, see_customer_off, sell_anyway }

test "it takes a second q to give up an afternoon" {
  var player = Player.with_orders()
  player.press("q")
  expect not player.session.has_quit()
  player.press("q")
  expect player.session.has_quit()
}

test "q pauses and then quits while a customer looks at a cloth" {
  var player = Player.with_orders()
  player.press("4" + right + sell_anyway)
  player.wait(each(0s, 2s))
  player.press("q")
  player.wait(3s)
  expect player.state.day.ticks == 0 and not player.session.has_quit()
  player.press("q")
  expect player.session.has_quit()
}

test "the afternoon waits while the terminal is too small" {
  var player = Player.with_orders()
  player.wait(1s)
  player.session.resize(each((79, 24), (80, 23)))
  expect player.sees("Paused")
  before = player.state
  player.press("4" + sell_anyway)
  player.wait(1s)
  expect player.state == before and player.state.day.ticks == 10
  player.press("qq")
  expect player.session.has_quit()
}

test "a small terminal says how many times to press q or Q, on every screen" {
  (keys, presses) = each(
    ("", 2),
    ("f", 2),
    ("\r", 2),
    (sell_anyway, 2),
    ("p", 1),
    (sell_anyway + "p", 1),
    (give_up_order, 1),
  )
  key = each("q", "Q")
  var player = Player.with_orders([:wet_hem])
  player.press(keys)
  player.resize((60, 20))
  expect player.sees("Paused")
  if presses == 2 {
    expect player.screen().lines()[1] == "Press q twice to quit."
    player.press(key)
  }

  expect player.screen().lines()[1] == "Press q to quit." and not player.session.has_quit()
  player.press(key)
  expect player.session.has_quit()
}

test "q pauses a small terminal, and the soaking goes on from where it was" {
  var player = Player.in_pile_7()
  player.press("4")
  player.wait(2s)
  player.resize((60, 20))
  expect player.sees("Press q twice to quit.")
  player.press("q")
  expect not player.session.has_quit() and player.sees("Press q to quit.")
  player.wait(10s)
  player.resize((80, 24))
  expect player.sees("The sun waits while you read.")
  player.press("\r")
  expect player.sees("1:02 pm")
  player.wait(900ms)
  expect [4, 5, 6, 7].all(i => player.card_line(i).contains("soak"))
  player.wait(100ms)
  expect [4, 5, 6, 7].all(i => player.card_line(i).ends_with("lift"))
}

test "a customer waits after Q in a small terminal" {
  var player = Player.in_pile_7()
  expect player.sees("8 more in the pile")
  player.press(sell_anyway)
  player.resize((60, 20))
  player.press("Q")
  expect not player.session.has_quit()
  player.resize((80, 24))
  expect player.sees("Your customer waits")
  player.press("\r")
  expect player.sees("First rain, for Jummai") and player.sees("≡")
  player.press(see_customer_off)
  expect player.sees("7 more in the pile")
}

type SmallSize = (u8, u8) where it.0 < 80 or it.1 < 24

test "after any play, a small terminal obeys q as a full one does, and no other key" (
  inputs: List<AfternoonInput>,
  size: SmallSize,
) {
  var full = Player.with_orders()
  full.skip(each(0s, 280s))
  for input in inputs { input.play(edit full) }

  var small = copy full
  small.resize((size.0, size.1))
  small.press(afternoon_keys.join("") + "n?" + left + right)
  small.wait(1s)
  expect small.state == full.state

  while not full.session.has_quit() {
    lines = small.screen().lines()
    full.press("q")
    small.press("q")
    expect small.state == full.state and small.session.has_quit() == full.session.has_quit()
    if size.0 >= 46 and size.1 >= 2 {
      expect lines[0] == "Paused. The game needs a terminal of 80 by 24."
      expect lines[1]
        == if full.session.has_quit() { "Press q to quit." } else { "Press q twice to quit." }
    }
  }
}
