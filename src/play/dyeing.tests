// Soaking and airing, as the cards show them.
import ../afternoon { Side }
import ../app { App }
import ../helpers/player { Player }
import ../helpers/random_play { AfternoonInput }

test "a card follows a strip through its soaking and its airing" {
  var player = Player.with_orders()
  expect player.sees("Amina: Wet hem") and player.sees("Amina: River")
  expect player.card_line(0) == "a 0 0 ✓" and player.card_line(7) == "h 1 0 1 dip"
  player.press("5")
  player.wait(2s)
  expect player.card_line(7) == "h 1 0 soak ■■■··"
  player.wait(1s)
  expect player.card_line(7) == "h 1 0 lift"
  player.press(" ")
  player.wait(1s)
  expect player.card_line(7) == "h 1 0 air  ■····"
  player.wait(4s)
  expect player.card_line(7) == "h 1 1 ✓" and player.card_line(3) == "d 0 1 too dark"
}

test "a lift that's quicker than a tick still starts the soaking again" {
  var player = Player.with_orders()
  player.press("4")
  player.wait(2s)
  player.press(" ")
  expect player.card_line(7) == "h 1 0 1 dip"
  player.session.advance(50ms)
  player.press("4")
  player.wait(2900ms)
  expect player.card_line(7) == "h 1 0 soak ■■■■·"
  player.wait(100ms)
  expect player.card_line(7) == "h 1 0 lift"
}

test "a card warns before a forgotten cloth takes up a second shade" {
  var player = Player.with_orders()
  player.press("1")
  player.wait(12s)
  expect player.card_line(7) == "h 1 0 lift! 3s"
  player.wait(3s)
  expect player.card_line(7) == "h 1 0 steeped +2"
}

test "a card doesn't ask for a soaking that a strip already has" {
  (first_dip, advice) = each((3s, "lift"), (15s, "steeped +2"))
  var player = Player.with_orders()
  player.press("1")
  player.skip(first_dip)
  player.press(" 1")
  player.skip(1s)
  expect player.card_line(7) == "h 1 0 {advice}"
}

test "no play breaks the screen, or shows a customer a lighter cloth" (
  seed: u32,
  inputs: List<AfternoonInput>,
) {
  var player = Player.at_pit(App.new(seed))
  player.skip(each(0s, 280s))
  for input in inputs {
    before = player.state.day
    input.play(edit player)
    now = player.state.day
    for job in Side.all.filter_map(side => before.job(side)) {
      hanging = Side.all.filter_map(side => now.job(side)).filter(other => other.order == job.order)
      sold = now.sales.filter(sale => sale.order == job.order)
      found = hanging.map(other => other.cloth.bands()) + sold.map(sale => sale.dyed)
      [bands] = found else { panic("the order was lost or doubled") }

      for i, shade in job.cloth.bands() { expect bands[i] >= shade }
    }
  }
}
