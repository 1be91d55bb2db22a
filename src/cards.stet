// Draws the card beside each rope: the bands that its customer wants, and how each strip is doing.
import colors { ColorSupport }
import extra/tui { Frame }
import ./afternoon { Job, Side }
import ./paint { Rgb, ink }
import ./pit { surface_row }
import ./strip { Shade, Strip, air_ticks, soak_ticks, steep_ticks, tick_time }

const width = 23
const height = 10

const held_paper: Rgb = (84, 54, 38)
const idle_paper: Rgb = (46, 32, 30)
const airing_ink: Rgb = (168, 204, 238)

// How long before a strip takes up a second shade its card starts to count down.
const warning_ticks = 60

pub fn draw(edit frame: Frame, side: Side, rope: Job?, is_held: Bool, palette: ColorSupport) {
  column = if side is :left { 0 } else { paint.stage_columns - width }

  // The nearest of 16 colors to the held card's brown is red, which would hide its warnings.
  paper = if is_held and palette is not :ansi16 { held_paper } else { idle_paper }
  for row in 0..height {
    paint.fill(edit frame, column, surface_row + row, width, paper)
  }

  job = rope else return frame.put(
    column + 4,
    surface_row + 4,
    "No more orders",
    ink(paint.faded, on: paper),
  )

  order = job.order
  heading = ink(if is_held { paint.gold } else { paint.faded }, on: paper, bold: is_held)
  small_print = ink(paint.faded, on: paper)
  frame.put(column + 1, surface_row, "{order.customer.title}: {order.design.title()}", heading)
  frame.put(column + 1, surface_row + 1, " wants has  pays {order.price()}", small_print)

  for index, piece in job.cloth.strips {
    row = surface_row + 2 + index
    wanted = order.design.bands()[index]
    tint = paint.strip_tint(piece, palette)
    (words, color) = status(piece, wanted)
    frame.put(column + 1, row, paint.strip_letter(index), small_print)
    paint.swatch(edit frame, column + 3, row, 4, paint.shade_tint(wanted, palette), "{wanted}")
    paint.swatch(edit frame, column + 8, row, 4, tint, "{piece.shade}")
    frame.put(column + 13, row, words, ink(color, on: paper))
  }
}

fn status(piece: Strip, wanted: Shade) -> (Text, Rgb) {
  if piece.soaked > 0 { return soaking_status(piece) }
  if piece.green > 0 { return ("air  {gauge(piece.aired, air_ticks)}", airing_ink) }

  if piece.shade > wanted { return ("too dark", paint.coral) }
  if piece.shade == wanted { return ("✓", paint.fresh_green) }
  ((wanted - piece.shade).with_noun("dip", "dips"), paint.cream)
}

fn soaking_status(piece: Strip) -> (Text, Rgb) {
  if piece.green == 0 {
    return ("soak {gauge(piece.soaked, soak_ticks)}", paint.fresh_green)
  }

  if piece.green == 2 { return ("steeped +2", paint.coral) }
  ticks_left = steep_ticks - piece.soaked
  if ticks_left > warning_ticks { return ("lift", paint.gold) }
  ("lift! {(tick_time * ticks_left).ms().ceil_div(1000)}s", paint.coral)
}

fn gauge(done: Int, total: Int) -> Text {
  cells = 5
  filled = done * cells / total
  "■".repeat(filled) + "·".repeat(cells - filled)
}
