// What holds of every key, whatever its command.
import ../helpers/player { Player }
import ../helpers/typing { give_up_order, sell_anyway }

test "a key that means nothing changes nothing" {
  var player = Player.with_orders()
  player.press(each("4", "f", "\r", "p"))
  before = player.state
  player.press(each("9", "x", "é", "\x7f", "\x19"))
  expect player.state == before
}

test "Caps Lock changes no key, on any screen" {
  var plain = Player.with_orders([:wet_hem])
  plain.press(each("", "f", "\r", "p", sell_anyway, give_up_order))
  plain.session.resize(each((80, 24), (60, 20)))
  _ = plain.screen()

  var shifted = copy plain
  letter = "{Char(u8('a') + u8(each(0..26)))}"
  plain.press(letter)
  shifted.press(letter.upper_ascii())
  expect shifted.state == plain.state and shifted.session.has_quit() == plain.session.has_quit()
}
