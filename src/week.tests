// These play a week by its keys.
import extra/term_ui as ui
import ./app { App }
import ./playing { Player }

// In week 7, the left rope has Jummai's "First rain", and the right has Sani's "Morning sky".
fn Player.in_week(seed: u32 = 7) -> Player {
  var player = Player { state: App.new_week(seed), session: ui.Session.new((80, 24)) }
  player.press("\r")
  player
}

fn Player.sees(edit self, text: Str) -> Bool { @screen().contains(text) }

fn Player.row(edit self, row: Int) -> Text { @screen().lines()[row].words().list().join(" ") }

// The purse, as the pit's screen shows it.
fn Player.purse(edit self) -> Int? { (try @row(0).cut_text("purse ").1).cut(' ').0.to_int() }

fn Player.give_up_day(edit self) { @press("\ry\r\r".repeat(10)) }

test "a week of white cloths ends on a ledger, where only q works" {
  var player = Player.in_week()
  expect player.state.day == App.new(7).day
  for i, worth in [400, 500, 700, 900, 1100] {
    expect player.sees("Day {i + 1} of 5") and player.purse() == 20
    if i > 0 {
      expect player.sees(": {i + 1} dips") and player.sees("pays {20 * (i + 1)}")
    }

    player.give_up_day()
    expect player.sees("You earned 0 of {worth} cowries.")
    expect player.sees("You spent 0, and your purse is 20.")
    expect player.sees(if i < 4 { "n next day" } else { "n the week's ledger" })
    player.press("n")
  }

  expect player.sees("Your purse is 20 cowries.") and player.sees("another year as apprentice")
  for day in 1..=5 { expect player.row(7 + day) == "Day {day} 0 0 0" }

  before = player.state
  player.press("nphxy4fru?\t\r \x1b")
  player.wait(1s)
  expect player.state == before
  if each(true, false) {
    player.resize((60, 20))
    expect player.sees("Press q to quit.")
  }

  player.press("q")
  expect player.session.has_quit()
}

test "the purse gains every payment, even at sunset, and carries over" {
  var player = Player.in_week()
  player.dip(5)
  player.press("\ry\r\r\t")
  expect player.purse() == 28
  player.dip(8)
  player.dip(3)
  player.skip(5m)
  player.press("\r\r\r")
  expect player.sees("You earned 28 of 400 cowries.") and player.sees("your purse is 48.")
  player.press("n")
  expect player.sees("Day 2 of 5") and player.sees("1:00 pm") and player.purse() == 48
}
