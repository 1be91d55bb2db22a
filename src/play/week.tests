// A week's days, its purse and its ledger.
import ../app { App }
import ../helpers/player { Player }
import ../helpers/random_play { WeekInputs }
import ../helpers/typing { give_up_orders, see_customer_off, sell_anyway }
import ../orders { Order }

test "a week of white cloths ends on a ledger, where only q works" {
  var player = Player.in_week_7()
  expect player.state.day == App.new(7).day
  for i, worth in [400, 500, 700, 900, 1100] {
    expect player.sees("Day {i + 1} of 5") and player.purse() == 20
    if i > 0 {
      expect player.sees(": {i + 1} dips") and player.sees("pays {20 * (i + 1)}")
    }

    player.press(give_up_orders(10))
    expect player.sees("You earned 0 of {worth} cowries.")
    expect player.sees("You spent 0, and your purse is 20.")
    expect player.sees("The pit has waited five hundred years.")
    expect player.sees(if i < 4 { "n next day" } else { "n the week's ledger" })
    player.press("n")
  }

  expect player.sees("Your purse is 20 cowries.") and player.sees("another year as apprentice")
  for day in 1..=5 { expect player.row(7 + day) == "Day {day} 0 0 0" }

  before = player.state
  player.press("nphxy4fruz?\t\r \x1b")
  player.wait(1s)
  expect player.state == before
  if each(true, false) {
    player.resize((60, 20))
    expect player.sees("Press q to quit.")
  }

  player.press("q")
  expect player.session.has_quit()
}

test "the purse gains every payment, even at sunset, and carries over" {
  var player = Player.in_week_7()
  player.dip(5)
  player.press(sell_anyway + see_customer_off + "\t")
  expect player.purse() == 28
  player.dip(8)
  player.dip(3)
  player.skip(5m)
  player.press("\r\r\r")
  expect player.sees("You earned 28 of 400 cowries.") and player.sees("your purse is 48.")
  player.press("n")
  expect player.sees("Day 2 of 5") and player.sees("1:00 pm") and player.purse() == 48
}

test "the instructions explain the week, as well as the dyeing" {
  var player = Player.in_week_7()
  player.press(give_up_orders(10))
  player.press("np")
  for words in [
    "on day 2 of 5.",
    "The pit has room for 8 strips at once.",
    "for a fifth of its price.",
    "a fresh one, for 10 cowries.",
    "It starts at 20",
    "1800 to be a journeyman, or 3000 for a pit of your own.",
    "saved as you sell, buy, pause or quit.",
  ] {
    expect player.sees(words)
  }
}

test "after any play, the purse and the advice on the screen match an account kept by hand" (
  inputs: WeekInputs,
) {
  set_time_limit(120s)
  var playing = Player.in_week_7(), purse = 20, paid_for = List<Order>()
  for input in inputs {
    input.play(edit playing, (edit player, before, key) => {
      sales = player.state.day.sales
      if sales.size > before.day.sales.size { purse += sales[sales.size - 1].payment() }
      if before.mode is :offering_fresh_cloth and key == "y" { purse -= 10 }
      if player.advised_keys() is not none
          and player.state.day.job(player.state.side) is some(job)
          and not paid_for.has(job.order) {
        expect key == "h"
        paid_for.push(job.order)
        purse -= job.order.price() / 5
      }

      expect purse >= 0
      if player.state.mode is :working {
        expect player.purse() == purse and not player.sees("From white")
      }
    })
  }
}
