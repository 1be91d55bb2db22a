// Draws the line above the yard: the pile, the money and the clock.
import extra/tui { Frame }
import ./afternoon { Afternoon }
import ./orders { last_day }
import ./paint { ink, stage_columns }
import ./sky
import ./week { Week }

pub fn draw(edit frame: Frame, day: Afternoon, in_week: Week?) {
  paint.fill(edit frame, 0, 0, stage_columns, paint.night)
  frame.put(1, 0, "{day.pile.size} more in the pile", ink(paint.cream))
  money = if in_week is some(this_week) {
    "Day {this_week.day_number()} of {last_day}, earned {day.earned()}, purse {this_week.purse(day)}"
  } else {
    "{day.earned()} cowries"
  }

  paint.centered(edit frame, 0, money, ink(paint.gold, bold: true))

  is_late = day.ticks >= afternoon.sunset_tick * 9 / 10
  clock = "{sky.time_of_day(day.ticks)}, sunset at 6"
  style = if is_late { ink(paint.coral, bold: true) } else { ink(paint.cream) }
  frame.put(stage_columns - 1 - clock.size, 0, clock, style)
}
