// Draws the pit, and the cloths that hang over it.
import colors { ColorSupport }
import extra/tui { Frame }
import ./afternoon { Afternoon, Side, pit_room }
import ./cloth { Cloth }
import ./folding { Folding, strip_count }
import ./paint { Rgb, ink }

const beam_row = 1

// The top row of the dye, which is level with the ground.
pub const surface_row = 11
const floor_row = surface_row + strip_count

const pit_column = 23
const pit_width = 34
const cloth_width = 12

const dye: Rgb = (14, 44, 52)
const ripple: Rgb = (58, 104, 104)
const clay: Rgb = (132, 82, 44)
const wood: Rgb = (74, 46, 30)

// `sky` has the color behind each row above the ground.
pub fn draw(edit frame: Frame, day: Afternoon, held: Side, sky: [Rgb], palette: ColorSupport) {
  draw_pit(edit frame, day, palette)
  frame.put(pit_column, beam_row, "▄".repeat(pit_width), ink(wood, on: sky[beam_row]))
  for row in beam_row + 1..surface_row {
    frame.put(pit_column, row, "▌", ink(wood, on: sky[row]))
    frame.put(pit_column + pit_width - 1, row, "▐", ink(wood, on: sky[row]))
  }

  for side in Side.all {
    job = day.job(side) else continue
    draw_rope(edit frame, side, job.cloth, side == held, sky)
    draw_cloth(edit frame, side, job.cloth, palette)
  }

  frame.put(rope_column(held) - 1, beam_row, " ▼ ", ink(paint.gold, on: wood, bold: true))
}

fn draw_pit(edit frame: Frame, day: Afternoon, palette: ColorSupport) {
  for row in surface_row..=floor_row + 1 {
    paint.fill(edit frame, pit_column, row, pit_width, clay)
  }

  // The nearest of 16 colors to the dye is cyan, which would hide shade 2 and the depths.
  liquid = if palette is :ansi16 { paint.night } else { dye }
  for depth in 1..=strip_count {
    row = surface_row + depth - 1
    paint.fill(edit frame, pit_column + 1, row, pit_width - 2, liquid)
    if depth == 1 {
      frame.put(pit_column + 1, row, ripples(day.ticks), ink(ripple, on: liquid))
    }

    frame.put(pit_column + pit_width / 2 - 1, row, "{depth}", ink((120, 160, 156), on: liquid))
  }

  room = "{day.strips_in_dye()} of {pit_room} strips in the dye"
  paint.centered(edit frame, floor_row + 1, room, ink(paint.cream, on: clay))
}

fn ripples(ticks: Int) -> Text {
  start = ticks / 6 % 7
  "~~ ~   ".repeat(6)[start..start + pit_width - 2]
}

fn cloth_column(side: Side) -> Int {
  pit_column + if side is :left { 3 } else { 19 }
}

fn rope_column(side: Side) -> Int { cloth_column(side) + (cloth_width - 1) / 2 }

fn level_row(piece: Cloth, level: Int) -> Int { surface_row - 1 + piece.depth - level }

fn draw_rope(edit frame: Frame, side: Side, piece: Cloth, is_held: Bool, sky: [Rgb]) {
  // The cloth is tied to a stick, which stays above the dye.
  stick_row = level_row(piece, piece.folding.height)
  for row in beam_row + 1..stick_row {
    frame.put(rope_column(side), row, if is_held { "┃" } else { "│" }, ink(wood, on: sky[row]))
  }

  stick = if is_held { "━━━━━┻━━━━━━" } else { "─────┴──────" }
  frame.put(cloth_column(side), stick_row, stick, ink(wood, on: sky[stick_row]))
}

// A folded cloth is seen from its edge, as a zigzag of layers side by side.
fn draw_cloth(edit frame: Frame, side: Side, piece: Cloth, palette: ColorSupport) {
  layer_count = layer_of(piece.folding, strip_count - 1) + 1
  for index, strip in piece.strips {
    layer = layer_of(piece.folding, index)
    start = layer * cloth_width / layer_count
    end = (layer + 1) * cloth_width / layer_count

    var tint = paint.strip_tint(strip, palette)
    if layer % 2 == 1 { tint = tint.shadowed(paint.night, 12, palette) }
    if piece.is_in_dye(index) { tint = tint.shadowed(dye, 3, palette) }

    row = level_row(piece, piece.folding.levels[index])
    label = paint.strip_letter(index)
    paint.swatch(edit frame, cloth_column(side) + start, row, end - start, tint, label)
  }
}

// Numbers the creases that a lifted cloth can be folded at, and marks the flap below the chosen
// one.
pub fn draw_crease(edit frame: Frame, side: Side, piece: Cloth, flap: Int, sky: [Rgb]) {
  for levels in 1..piece.folding.height {
    row = level_row(piece, levels - 1)
    style = if levels == flap {
      ink(paint.gold, bold: true)
    } else {
      ink(paint.night, on: sky[row])
    }

    frame.put(
      cloth_column(side) - 2,
      row,
      if levels == flap { "{levels}‾" } else { "{levels}" },
      style,
    )
    if levels <= flap {
      frame.put(cloth_column(side) + cloth_width, row, "↑", ink(paint.gold))
    }
  }
}

// Counts the creases between the cloth's top and this strip.
fn layer_of(folds: Folding, strip: Int) -> Int {
  var creases = 0
  for i in 0..strip {
    if folds.levels[i] == folds.levels[i + 1] { creases += 1 }
  }

  creases
}
