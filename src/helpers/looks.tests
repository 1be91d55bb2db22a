// Helpers for testing how a screen looks, with xterm's usual colors standing in for any terminal's.
import colors
import extra/tui
import ../paint

pub data Cell { char: Char, style: tui.Style }

// The cells that a terminal shows once it has been sent the frame in this palette.
pub fn cells(frame: tui.Frame, palette: colors.ColorSupport) -> List<List<Cell>> {
  var display = tui.Display.new(tui.Modes { palette }), pane = tui.Pane.new(80, 24, 0)
  _ = pane.push(display.draw(frame))
  pane.frame(0).runs().map(row => row.flat_map(run => {
    run.text.char_list().map(char => Cell { char, style: run.style })
  }))
}

const xterm_colors: List<u32> = [
  0x000000, 0xcd0000, 0x00cd00, 0xcdcd00, 0x0000ee, 0xcd00cd, 0x00cdcd, 0xe5e5e5,
  0x7f7f7f, 0xff0000, 0x00ff00, 0xffff00, 0x5c5cff, 0xff00ff, 0x00ffff, 0xffffff,
]

pub fn on_xterm(color: tui.Color) -> paint.Rgb {
  if color is :rgb(red, green, blue) { return (red, green, blue) }
  named: List<tui.Color> = [:black, :red, :green, :yellow, :blue, :magenta, :cyan, :white]
  number = if color is :numbered(n) {
    Int(n)
  } else {
    named.find(color) else panic("it has no color")
  }

  if xterm_colors.get(number) is some(rgb) {
    return (u8.wrap(rgb >> 16), u8.wrap(rgb >> 8), u8.wrap(rgb))
  }

  if number >= 232 {
    gray = u8(8 + 10 * (number - 232))
    return (gray, gray, gray)
  }

  steps: List<u8> = [0, 95, 135, 175, 215, 255]
  (steps[(number - 16) / 36], steps[(number - 16) / 6 % 6], steps[(number - 16) % 6])
}

// Lightness, redness and yellowness in Oklab, where a distance of about 0.02 can just be seen.
type Look = (F64, F64, F64)

fn Cell.look(self) -> Look {
  halves_inked = match @char {
    '█' => 2
    '▒' => 1
    else => 0
  }

  (red, green, blue) =
    paint.mix(on_xterm(@style.background), on_xterm(@style.color), halves_inked, 2)
  colors.rgb(red, green, blue).to_oklab()
}

pub fn Cell.stands_out_from(self, other: Cell) -> Bool {
  (a, b) = (@look(), other.look())
  ((a.0 - b.0).powi(2) + (a.1 - b.1).powi(2) + (a.2 - b.2).powi(2)).sqrt() >= 0.05
}

// Whether the contrast is at least 3 to 1, which is the least that WCAG allows any text.
pub fn Cell.is_legible(self) -> Bool {
  (text, behind) = (luminance(@style.color), luminance(@style.background))
  (max(text, behind) + 0.05) / (min(text, behind) + 0.05) >= 3.0
}

fn luminance(color: tui.Color) -> F64 {
  (red, green, blue) = on_xterm(color)
  0.2126 * linear(red) + 0.7152 * linear(green) + 0.0722 * linear(blue)
}

fn linear(channel: u8) -> F64 {
  level = F64(channel) / 255.0
  if level <= 0.04045 { level / 12.92 } else { ((level + 0.055) / 1.055).pow(2.4) }
}

pub fn gets_clearly_darker(shades: [Cell]) -> Bool {
  for i in 1..shades.size {
    if shades[i].look().0 >= shades[i - 1].look().0 { return false }
    if not shades[..i].all(paler => shades[i].stands_out_from(paler)) { return false }
  }

  true
}

// Whether it's vivid, and its hue in Oklab is within these degrees.
fn Cell.has_hue(self, from: F64, to: F64) -> Bool {
  (_, redness, yellowness) = @look()
  hue = yellowness.atan2(redness).to_degrees()
  (redness.powi(2) + yellowness.powi(2)).sqrt() >= 0.06 and from <= hue <= to
}

// Teal is below this range, and violet above it.
pub fn Cell.is_plain_blue(self) -> Bool { @has_hue(-115.0, -90.0) }

pub fn Cell.is_plain_green(self) -> Bool { @has_hue(125.0, 150.0) }
