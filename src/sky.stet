// Draws the sky, the sinking sun and the roofs of the city, and tells the time.
import extra/tui { Frame }
import ./afternoon { sunset_tick }
import ./paint { Rgb, ink, mix, stage_columns }
import ./pit { surface_row }

const sun = ["▄████▄", "██████", "▀████▀"]

const roofs = [
  "  ▄   ▄                                                          ▄  ▄  ▄        ",
  "  █▄▄▄█      ▄ ▄ ▄                                        ▄   ▄  █▄▄█▄▄█        ",
  "▄▄█████ ▄██▄ █████                                        █▄▄▄█  ███████        ",
  "████████████████████▄▄                                   ▄██████████████▄▄▄▄▄▄▄▄",
]

// The afternoon runs from one o'clock to six.
const minutes_of_daylight = 5 * 60

pub fn time_of_day(ticks: Int) -> Text {
  minutes = ticks * minutes_of_daylight / sunset_tick
  "{1 + minutes / 60}:{(minutes % 60).zero_pad(2)} pm"
}

// Returns the color of each row above the ground. It's a dusty yellow, so that blue and white cloth
// both stand out, and reddens late in the day.
pub fn colors(ticks: Int) -> List<Rgb> {
  // Changing in steps saves sending the whole sky to the terminal at every tick.
  steps = 60
  step = ticks * steps / sunset_tick
  top = mix((214, 172, 116), (122, 72, 112), step * step, steps * steps)
  horizon = mix((234, 193, 140), (244, 128, 62), step * step, steps * steps)
  List.filled_by(surface_row, row => mix(top, horizon, row, surface_row))
}

pub fn draw(edit frame: Frame, ticks: Int, sky: [Rgb]) {
  for row, color in sky { paint.fill(edit frame, 0, row, stage_columns, color) }

  step = ticks * (stage_columns - 8) / sunset_tick
  drop = (surface_row - 2) * ticks * ticks / (sunset_tick * sunset_tick)
  glow = mix((255, 244, 170), (255, 214, 92), drop, surface_row)
  draw_shape(edit frame, 1 + step, 1 + drop, sun, glow, sky)

  walls = mix((176, 116, 72), (78, 42, 52), drop, surface_row)
  draw_shape(edit frame, 0, surface_row - roofs.size, roofs, walls, sky)
}

// Leaves what's behind the spaces alone, and draws nothing below the horizon.
fn draw_shape(edit frame: Frame, column: Int, top: Int, lines: [Str], color: Rgb, sky: [Rgb]) {
  for down, line in lines {
    behind = sky.get(top + down) else return
    for across, char in line.char_list() {
      if char != ' ' {
        frame.put(column + across, top + down, "{char}", ink(color, on: behind))
      }
    }
  }
}

expect time_of_day(0) == "1:00 pm" and time_of_day(sunset_tick) == "6:00 pm"

test "the sun starts at the top of the sky, and has left it by sunset" {
  var frame = Frame.new((stage_columns, surface_row))
  for ticks in 0..=sunset_tick {
    draw(edit frame, ticks, colors(ticks))
    if ticks == 0 { expect frame.text().lines()[1].contains(sun[0]) }
  }

  expect frame.text().lines()[..7].all(line => line.is_blank())
}
