// Draws the end of a week: each day's account, and what the purse has won.
import extra/tui { Frame }
import ./afternoon { Afternoon }
import ./paint { ink }
import ./week { Account, Future, Week, first_purse, future }

pub fn draw(edit frame: Frame, this_week: Week, today: Afternoon) {
  bright = ink(paint.gold, bold: true)
  paint.centered(edit frame, 3, "The ledger of your week", bright)
  paint.centered(edit frame, 6, line("", ["Takings", "Spending", "Exact cloths"]), ink(paint.faded))

  days = this_week.past + [Account.of(today)]
  for i, day in days {
    paint.centered(edit frame, 8 + i, totals("Day {i + 1}", [day]), ink(paint.cream))
  }

  paint.centered(edit frame, 14, totals("In all", days), ink(paint.cream, bold: true))

  purse = this_week.purse(today)
  paint.centered(
    edit frame,
    17,
    "Your purse is {purse} cowries. It began at {first_purse}.",
    bright,
  )
  paint.centered(edit frame, 19, verdict(future(purse)), ink(paint.cream))
}

fn totals(title: Str, days: [Account]) -> Text {
  line(title, [
    "{days.sum(day => day.takings)}",
    "{days.sum(day => day.spending)}",
    "{days.sum(day => day.exact_cloths)}",
  ])
}

fn line(title: Str, cells: [Text]) -> Text {
  title.pad_end(6) + cells.map(cell => cell.pad_start(15)).join("")
}

table verdict(won: Future) -> Str {
  :own_pit    => "You've won a pit of your own."
  :journeyman => "You've won a place as journeyman."
  :apprentice => "You'll serve another year as apprentice."
}
