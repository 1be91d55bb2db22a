// Draws a finished cloth as it's let down beside the bands that its customer wanted.
import colors { ColorSupport }
import extra/tui { Frame }
import ./afternoon { Sale }
import ./app { ticks_to_unfold }
import ./folding { strip_count }
import ./paint { ink }
import ./strip { Shade }

const top_row = 4
const rows_per_strip = 2
const cloth_width = 22
const wanted_column = 16
const dyed_column = 41

const cloth_rows = strip_count * rows_per_strip

pub fn draw(edit frame: Frame, sale: Sale, ticks: Int, is_sunset: Bool, palette: ColorSupport) {
  order = sale.order
  heading = "{order.design.title()}, for {order.customer.title}"
  if is_sunset {
    paint.centered(edit frame, 0, "The sun has set.", ink(paint.coral))
  }

  paint.centered(edit frame, 1, heading, ink(paint.gold, bold: true))
  frame.put(wanted_column + 8, top_row - 1, "Wanted", ink(paint.faded))
  frame.put(dyed_column + 6, top_row - 1, "Your cloth", ink(paint.faded))

  rows_let_down = cloth_rows * ticks / ticks_to_unfold
  for down in 0..cloth_rows {
    index = down / rows_per_strip
    (wanted, dyed) = (order.design.bands()[index], sale.dyed[index])
    is_labeled = down % rows_per_strip == 0
    row = top_row + down
    draw_band(edit frame, wanted_column, row, wanted, is_labeled, palette)
    if down < rows_let_down {
      draw_band(edit frame, dyed_column, row, dyed, is_labeled, palette)
      if is_labeled { draw_remark(edit frame, row, dyed - wanted) }
    } else if down == rows_let_down {
      roll = ink(paint.shade_color(dyed, palette))
      frame.put(dyed_column - 1, row, "≡".repeat(cloth_width + 2), roll)
    }
  }

  if ticks >= ticks_to_unfold {
    words = "\"{verdict(order.shades_off(sale.dyed))}\""
    paid = "{order.customer.title} pays {sale.payment()} of {order.price()} cowries."
    paint.centered(edit frame, 21, "{words}  {paid}", ink(paint.cream, bold: true))
  }
}

fn draw_band(
  edit frame: Frame,
  column: Int,
  row: Int,
  shade: Shade,
  is_labeled: Bool,
  palette: ColorSupport,
) {
  label = if is_labeled { "{shade}" } else { "" }
  paint.swatch(edit frame, column, row, cloth_width, paint.shade_tint(shade, palette), label)
}

fn draw_remark(edit frame: Frame, row: Int, excess: Int) {
  remark = if excess == 0 {
    "✓"
  } else if excess > 0 {
    "{excess} too dark"
  } else {
    "{-excess} too pale"
  }

  color = if excess == 0 { paint.fresh_green } else { paint.coral }
  frame.put(dyed_column + cloth_width + 2, row, remark, ink(color))
}

table verdict(shades_off: Int) -> Str {
  0    => "Madalla! Just what I asked for."
  1    => "Very nearly."
  2    => "It will do for every day."
  3    => "Well, it's blue."
  else => "This isn't what I ordered."
}
