// The game's colors, and helpers for drawing with them.
import colors { ColorSupport }
import extra/tui { Color, Frame, Style }
import ./strip { Shade, Strip, air_ticks, soak_ticks }

// Everything is drawn on a stage of this size, in the middle of the terminal.
pub const stage_columns = 80
pub const stage_rows = 24

pub type Rgb = (u8, u8, u8)

pub const night: Rgb = (22, 20, 38)
pub const cream: Rgb = (244, 236, 218)
pub const faded: Rgb = (168, 156, 150)
pub const gold: Rgb = (255, 204, 92)
pub const coral: Rgb = (255, 138, 112)
pub const fresh_green: Rgb = (150, 196, 84)
const steeped_green: Rgb = (62, 138, 70)
const fresh_green_256: Rgb = (135, 215, 95)  // 113
const steeped_green_256: Rgb = (0, 135, 0)   // 28

// The nearest of 256 colors to a blue may be violet or teal, so those rows are exactly the colors
// that are numbered beside them.
pub table shade_color(shade: Shade, palette: ColorSupport) -> Rgb {
  0 | :ansi256 => (255, 255, 255)  // 231
  1 | :ansi256 => (175, 215, 255)  // 153
  2 | :ansi256 => (95, 175, 255)   // 75
  3 | :ansi256 => (0, 95, 215)     // 26
  4 | :ansi256 => (0, 0, 175)      // 19
  5 | :ansi256 => (0, 0, 95)       // 17
  0 | _        => (248, 245, 236)
  1 | _        => (168, 204, 238)
  2 | _        => (98, 148, 216)
  3 | _        => (52, 92, 180)
  4 | _        => (36, 48, 130)
  5 | _        => (26, 20, 88)
}

// Returns the color that's `part` out of `whole` of the way from one to the other.
pub fn mix(from: Rgb, to: Rgb, part: Int, whole: Int) -> Rgb {
  require 0 <= part <= whole and whole > 0

  (
    u8(from.0 + (Int(to.0) - from.0) * part / whole),
    u8(from.1 + (Int(to.1) - from.1) * part / whole),
    u8(from.2 + (Int(to.2) - from.2) * part / whole),
  )
}

// How a piece of cloth is drawn. It's made of blocks, so that it shows without color.
pub type Tint { color: Color, is_pale: Bool = false, is_half_black: Bool = false }

fn solid(rgb: Rgb) -> Tint {
  Tint { color: color(rgb), is_pale: 3 * Int(rgb.0) + 6 * Int(rgb.1) + rgb.2 > 1300 }
}

const bright_green: Color = :numbered(10)
const bright_blue: Color = :numbered(12)
const bright_cyan: Color = :numbered(14)
const bright_white: Color = :numbered(15)

// The nearest of 16 colors is the same blue for three shades, so these are chosen by hand.
table basic_tint(shade: Shade) -> Tint {
  0 => Tint { color: bright_white, is_pale: true }
  1 => Tint { color: bright_cyan, is_pale: true }
  2 => Tint { color: :cyan, is_pale: true }
  3 => Tint { color: bright_blue }
  4 => Tint { color: :blue }
  5 => Tint { color: :blue, is_half_black: true }
}

pub fn shade_tint(shade: Shade, palette: ColorSupport) -> Tint {
  if palette is :ansi16 { basic_tint(shade) } else { solid(shade_color(shade, palette)) }
}

// Neighboring levels of a channel are at least 40 apart in the 256 colors.
spec fn Tint.is_plain_green(self) -> Bool {
  @color is :rgb(red, green, blue) and green >= red + 40 and green >= blue + 40
}

// With 16 or 256 colors nothing is blended, since that would come out gray, or pass for another
// shade.
pub fn strip_tint(piece: Strip, palette: ColorSupport) -> Tint {
  // With 256 colors it's green exactly while it holds green, and otherwise its own shade's color.
  claim if palette is :ansi256 {
    result.is_plain_green() == (piece.green > 0)
      and if piece.green == 0 { result == shade_tint(piece.shade, palette) }
  }

  match palette {
    :ansi16 => strip_in_16_colors(piece)
    :ansi256 => solid(strip_in_256_colors(piece))
    :true_color | :no_color | :plain => solid(strip_in_true_color(piece))
  }
}

fn strip_in_16_colors(piece: Strip) -> Tint {
  if piece.green == 0 { return basic_tint(piece.shade) }
  Tint { color: if piece.green == 2 { :green } else { bright_green }, is_pale: true }
}

fn strip_in_256_colors(piece: Strip) -> Rgb {
  if piece.green == 0 { return shade_color(piece.shade, :ansi256) }
  if piece.green == 2 { steeped_green_256 } else { fresh_green_256 }
}

// It turns green as it soaks, and then little by little to its new blue.
fn strip_in_true_color(piece: Strip) -> Rgb {
  dry = shade_color(piece.shade, :true_color)
  green = if piece.green == 2 { steeped_green } else { fresh_green }
  wet = mix(green, dry, piece.shade, 10)
  if piece.green == 0 {
    return mix(dry, wet, min(piece.soaked, soak_ticks), soak_ticks)
  }

  mix(wet, shade_color(piece.shade_when_aired(), :true_color), piece.aired, air_ticks)
}

// Mixes in the shadow's color as one part in `parts`, unless the palette is too small to blend.
pub fn Tint.shadowed(self, shadow: Rgb, parts: Int, palette: ColorSupport) -> Tint {
  require parts > 0

  claim if palette is :ansi256 { result == self }

  if palette is :ansi16 | :ansi256 { return self }
  :rgb(red, green, blue) = @color else panic("only 16 colors are chosen by name")
  solid(mix((red, green, blue), shadow, 1, parts))
}

fn color(rgb: Rgb) -> Color { :rgb(rgb.0, rgb.1, rgb.2) }

pub fn ink(text: Rgb, on: Rgb = night, bold: Bool = false) -> Style {
  Style { color: color(text), background: color(on), bold }
}

pub fn fill(edit frame: Frame, column: Int, row: Int, width: Size, with_color: Rgb) {
  frame.put(column, row, " ".repeat(width), ink(with_color, on: with_color))
}

// A piece of cloth with a label in its middle.
pub fn swatch(edit frame: Frame, column: Int, row: Int, width: Size, tint: Tint, label: Str) {
  (block, behind) = if tint.is_half_black { ("▒", Color.black) } else { ("█", tint.color) }
  frame.put(column, row, block.repeat(width), Style { color: tint.color, background: behind })
  lettering = color(if tint.is_pale { night } else { cream })
  frame.put(column + (width - 1) / 2, row, label, Style {
    color: lettering,
    background: tint.color,
  })
}

pub fn centered(edit frame: Frame, row: Int, text: Str, style: Style) {
  frame.put((stage_columns - text.char_count()) / 2, row, text, style)
}

// Centers a line such as "[f] fold  [q] quit", with the keys picked out and their brackets dropped.
pub fn key_help(edit frame: Frame, row: Int, text: Str) {
  var column = (stage_columns - text.char_count() + 2 * text.count("[")) / 2, is_key = false
  for part in text.split_in(brackets) {
    frame.put(column, row, part, if is_key { ink(gold, bold: true) } else { ink(faded) })
    column += part.char_count()
    is_key = not is_key
  }
}

const brackets = ascii_set("[]")

// The player knows the strips as a to h.
pub fn strip_letter(index: Int) -> Str { "abcdefgh"[index..index + 1] }
