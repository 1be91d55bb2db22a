// Draws the end of the day: every order beside the cloth that was made for it, and the takings.
import colors { ColorSupport }
import extra/tui { Frame }
import ./afternoon { Afternoon }
import ./cloth { Bands }
import ./orders { Order }
import ./paint { ink }
import ./sky
import ./week { Week }

const gallery_row = 7
const order_width = 8
const sample_width = 3

pub fn draw(edit frame: Frame, day: Afternoon, seed: u32, in_week: Week?, palette: ColorSupport) {
  heading = if day.is_sunset() {
    "The sun has set on the pits of Kano"
  } else {
    "The pile is done, and it's only {sky.time_of_day(day.ticks)}"
  }

  paint.centered(edit frame, 1, heading, ink(paint.gold, bold: true))
  source = if in_week is some(this_week) {
    "day {this_week.day_number()} of week {seed}"
  } else {
    "pile {seed}"
  }

  paint.centered(
    edit frame,
    3,
    "Each order from {source}, and your cloth on its right",
    ink(paint.faded),
  )

  for place, sale in day.sales {
    column = place * order_width + 1
    is_exact = sale.is_exact()
    draw_order(edit frame, column, sale.order, palette)
    draw_sample(edit frame, column + sample_width, sale.dyed, palette)
    paid = if is_exact { "{sale.payment()} ✓" } else { "{sale.payment()}" }
    frame.put(
      column + 1,
      gallery_row + 9,
      paid,
      ink(if is_exact { paint.fresh_green } else { paint.coral }),
    )
  }

  for place, order in day.pile {
    draw_order(edit frame, (day.sales.size + place) * order_width + 1, order, palette)
  }

  worth = day.sales.sum(sale => sale.order.price()) + day.pile.sum(order => order.price())
  var money = "You earned {day.earned()} of {worth} cowries."
  if in_week is some(this_week) {
    money.add(" You spent {day.spent()}, and your purse is {this_week.purse(day)}.")
  }

  paint.centered(edit frame, 19, money, ink(paint.gold, bold: true))
  paint.centered(
    edit frame,
    20,
    "The master says, \"{praise(day.earned(), worth, is_week: in_week is not none)}\"",
    ink(paint.cream),
  )
}

fn draw_order(edit frame: Frame, column: Int, order: Order, palette: ColorSupport) {
  frame.put(column, gallery_row - 1, order.customer.title, ink(paint.cream))
  draw_sample(edit frame, column, order.design.bands(), palette)
}

fn draw_sample(edit frame: Frame, column: Int, bands: Bands, palette: ColorSupport) {
  for index, shade in bands {
    paint.swatch(
      edit frame,
      column,
      gallery_row + index,
      sample_width,
      paint.shade_tint(shade, palette),
      "{shade}",
    )
  }
}

fn praise(earned: Int, worth: Int, is_week: Bool) -> Str {
  // In a week, only the ledger can award a pit.
  if earned == worth and is_week { return "I couldn't have dyed them better myself." }
  if earned == worth { return "Tomorrow you'll have a pit of your own." }
  if earned * 4 >= worth * 3 { return "I'd sell these at Kurmi market under my own name." }
  if earned * 2 >= worth { return "Your hands are turning blue. That's a good sign." }
  if earned * 5 >= worth { return "A fair start. Soak one cloth while the other airs." }
  "The pit has waited five hundred years. It can wait for you."
}
