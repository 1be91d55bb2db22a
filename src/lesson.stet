// Draws the page of instructions, which opens the game and is shown again while it's paused.
import colors { ColorSupport }
import extra/tui { Frame }
import ./afternoon { Purchase, pit_room }
import ./orders { last_day }
import ./paint { ink }
import ./strip { air_ticks, darkest, soak_ticks, steep_ticks, tick_time }
import ./week { Week, first_purse, purse_for_journeyman, purse_for_pit }

const margin = 5
const banner = [0, 1, 2, 3, 4, 5, 5, 4, 3, 2, 1, 0]

pub fn draw(edit frame: Frame, in_week: Week?, palette: ColorSupport) {
  for i, shade in banner {
    for row in 1..=3 {
      paint.swatch(edit frame, 4 + 6 * i, row, 6, paint.shade_tint(shade, palette), "")
    }
  }

  title = ink(paint.cream, on: paint.shade_color(darkest, palette), bold: true)
  paint.centered(edit frame, 2, "   B A N D S   O F   I N D I G O   ", title)

  opening = if in_week is some(this_week) {
    "You're an apprentice at the dye pits of Kano, on day {this_week.day_number()} of {last_day}."
  } else {
    "You're an apprentice at the dye pits of Kano, with a pile of orders."
  }

  frame.put(margin, 5, opening, ink(paint.cream))
  frame.put(margin, 6, "Match each customer's bands of blue before the sun sets.", ink(paint.cream))

  (shown, gap) = if in_week is none { (topics(), 1) } else { (topics() + week_topics(), 0) }
  var row = 8
  for (topic, first, second) in shown {
    frame.put(margin, row, topic, ink(paint.gold, bold: true))
    frame.put(margin + 7, row, first, ink(paint.cream))
    frame.put(margin + 7, row + 1, second, ink(paint.faded))
    row += gap + if second.is_empty() { 1 } else { 2 }
  }
}

fn topics() -> List<(Text, Text, Text)> {
  [
    (
      "Dip",
      "Lower the cloth for {tick_time * soak_ticks}, and what's under turns green.",
      "Don't forget it: after {tick_time * steep_ticks} it takes up two shades.",
    ),
    (
      "Air",
      "Lift it for {tick_time * air_ticks}, and the green turns one shade bluer.",
      "Once it's blue, dip again to go darker. It never gets lighter.",
    ),
    (
      "Fold",
      "Reverse a cloth to dip its top, or fold it to dip its middle.",
      "Strips that are folded together are dyed together.",
    ),
    (
      "Share",
      "You have two ropes, so soak one cloth while the other airs.",
      "The pit has room for {pit_room} strips at once.",
    ),
    ("Undo", "z takes back the held cloth's last move, but not its dye.", ""),
  ]
}

fn week_topics() -> List<(Text, Text, Text)> {
  [
    (
      "Buy",
      "h buys advice on an order, once, for a fifth of its price.",
      "x then y swaps the held cloth for a fresh one, for {Purchase.fresh_cloth.cost()} cowries.",
    ),
    (
      "Purse",
      "It starts at {first_purse}, gains every payment, and carries over.",
      "End with {purse_for_journeyman} to be a journeyman, or {purse_for_pit} for a pit of your own.",
    ),
    ("Week", "Each day is harder. It's saved as you sell, buy, pause or quit.", ""),
  ]
}
