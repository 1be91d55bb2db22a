// That the shades can be told apart and the words read, whatever colors the terminal has.
import colors { ColorSupport }
import ../afternoon { Side }
import ../app { App }
import ../helpers/looks { Cell, gets_clearly_darker, on_xterm }
import ../helpers/player { Player }
import ../helpers/random_play { RopeTurns }
import ../helpers/typing { give_up_orders, sell_anyway }

const palettes: List<ColorSupport> = [:true_color, :ansi256, :ansi16]
const shades: List<Int> = [0, 1, 2, 3, 4, 5]

// The left cloth has shades 0 to 5 on its strips c to h.
fn Player.with_every_shade(palette: ColorSupport) -> Player {
  var player = Player.with_orders([:dala_hill], palette)
  for depth in 1..=5 { player.dip(depth) }
  player
}

test "the shades can be told apart on the banner, a card, the unfolded cloth and the takings" {
  var player = Player.with_every_shade(each(palettes))
  player.press("p")
  banner = player.cells()
  expect gets_clearly_darker(shades.map(shade => banner[1][4 + 6 * shade]))
  expect banner[1][34].stands_out_from(banner[1][0])

  // A shade looks the same wherever it's compared. Dala hill wants 0 to 4 on its strips a to e.
  player.press("\r")
  card = player.cells()
  player.press(sell_anyway + "\r")
  unfolded = player.cells()
  player.press("\r")
  takings = player.cells()
  for shade in shades {
    sample = banner[1][4 + 6 * shade]
    expect [card[15 + shade][8], unfolded[8 + 2 * shade][41], takings[9 + shade][4]] == [sample; 3]
    if shade == 5 { continue }
    expect [card[13 + shade][3], unfolded[4 + 2 * shade][16], takings[7 + shade][1]] == [sample; 3]
  }
}

test "the shades can be told apart on the rope, in the dye and in a back layer" {
  var player = Player.with_every_shade(each(palettes))

  // The keys, where strip c is then drawn, and whether d is below it or above.
  (keys, row, column, step) =
    each(("", 5, 26, 1), ("8", 13, 26, 1), ("f7", 9, 32, -1), ("f77", 16, 32, -1))
  player.press(keys)
  cells = player.cells()
  expect gets_clearly_darker(shades.map(shade => cells[row + step * shade][column]))
  expect shades[..5].all(shade => cells[row + step * shade][column].stands_out_from(cells[row][24]))
}

test "a soaked strip of any shade looks green" {
  var player = Player.with_every_shade(each(palettes))
  player.press("8")
  player.skip(each(3s, 15s))
  player.press(" ")
  cells = player.cells()
  for shade in shades {
    for cell in [cells[5 + shade][26], cells[15 + shade][8]] {
      (red, green, blue) = on_xterm(cell.style.color)
      expect green > red and green >= blue
    }
  }
}

test "with no color, a card gives each shade as a number" {
  var player = Player.with_every_shade(:no_color)
  cells = player.cells()
  expect shades.all(shade => cells[15 + shade][9].char.to_digit(10) == shade)
}

test "no letter or number is lost in its background" {
  var player = Player.with_every_shade(each(palettes))
  player.skip(each(0s, 200s, 250s))
  for keys in ["p", "\rh4", "f", "\t", "\t\r", "y\r", "\r"] {
    player.press(keys)
    for row in player.cells() {
      lost = row.filter(cell => cell.char is '!'..='}' and not cell.is_legible())
      expect lost == []
    }
  }
}

test "every screen of a week is legible, and has room to say that a save failed" {
  var player = Player.new(App.new_week(7), each(palettes))
  player.state.note_save(has_failed: true)
  whole_day = give_up_orders(10)
  for keys in ["", "\rh4", "x", "y\ry", "\r" + whole_day, "n{whole_day}".repeat(4), "n"] {
    player.press(keys)
    player.skip(3s)
    expect player.sees("Couldn't save the week.")
    for row in player.cells() {
      expect row.filter(cell => cell.char is '!'..='}' and not cell.is_legible()) == []
    }
  }

  expect player.state.mode is :ledger
}

test "with 16 colors, a card's warning isn't red on red" {
  var player = Player.with_orders(palette: :ansi16)
  player.press("1")
  player.skip(12s)
  expect player.card_line(7) == "h 1 0 lift! 3s"
  style = player.cells()[20][13].style
  expect on_xterm(style.color) == (255, 0, 0) and on_xterm(style.background).0 < 100
}

// A cell of each of these shades, from the banner of the instructions with 256 colors.
fn banner_cells(wanted: [Int]) -> List<Cell> {
  var player = Player.in_pile_7(:ansi256)
  player.press("p")
  banner = player.cells()[1]
  wanted.map(shade => banner[4 + 6 * shade])
}

// A cell of each strip of the flat left cloth, which has to look the same on its card.
fn Player.strip_cells(edit self) -> List<Cell> {
  job = @state.day.left else panic("the cloth left its rope")
  cells = @cells()
  hanging = List.filled_by(8, i => cells[3 + job.cloth.depth + i][26])
  expect hanging == List.filled_by(8, i => cells[13 + i][8])
  hanging
}

fn Player.with_five_blues() -> Player {
  var player = Player.in_pile_7(:ansi256)
  for depth in [8, 6, 4, 2, 1] { player.dip(depth) }
  player
}

test "with 256 colors, cloth is white and then five plain blues" {
  samples = banner_cells(shades)
  expect [3, 4].map(shade => samples[shade].style.color) == [:numbered(26), :numbered(19)]
  expect on_xterm(samples[0].style.color) == (255, 255, 255)
  expect samples[1..].all(cell => cell.is_plain_blue()) and gets_clearly_darker(samples)

  var player = Player.with_five_blues()
  expect player.strip_cells() == banner_cells([1, 1, 2, 2, 3, 3, 4, 5])
}

test "with 256 colors, a strip stays blue until it has soaked, and green until it has aired" {
  var player = Player.with_five_blues()
  player.press("8")
  player.wait(1500ms)
  expect player.strip_cells() == banner_cells([1, 1, 2, 2, 3, 3, 4, 5])
  player.wait(1500ms)
  expect player.strip_cells().all(cell => cell.is_plain_green())
  player.press(" ")
  player.wait(4s)
  expect player.strip_cells().all(cell => cell.is_plain_green())
  player.wait(1s)
  expect player.strip_cells() == banner_cells([2, 2, 3, 3, 4, 4, 5, 5])
}

test "with 256 colors, a steeped strip is a darker green" {
  var player = Player.in_pile_7(:ansi256)
  player.press("4")
  player.skip(11s)
  player.press("8")
  player.skip(4s)
  player.press(" ")
  strips = player.strip_cells()
  expect strips.all(cell => cell.is_plain_green())
  for i in 0..4 { expect gets_clearly_darker([strips[i], strips[4 + i]]) }
  player.wait(5s)
  expect player.strip_cells() == banner_cells([1, 1, 1, 1, 2, 2, 2, 2])
}

test "with 256 colors, a strip is green or its own shade, wherever it hangs" (turns: RopeTurns) {
  samples = banner_cells(shades)
  var player = Player.with_five_blues()
  for turn in turns {
    turn.play(edit player)
    if player.state.day.is_sunset() { return }
    cells = player.cells()
    for (side, pit_start, card_start) in [(Side.left, 24, 0), (Side.right, 40, 57)] {
      job = player.state.day.job(side) else panic("the cloth left its rope")
      for i, piece in job.cloth.strips {
        on_card = cells[13 + i][card_start + 8]
        expect if piece.green > 0 {
          on_card.is_plain_green()
        } else {
          on_card == samples[piece.shade]
        }

        expect cells[13 + i][card_start + 3] == samples[job.order.design.bands()[i]]

        row = cells[10 + job.cloth.depth - job.cloth.folding.levels[i]][pit_start..pit_start + 15]
        label = row.first_where(cell => cell.char == Char("abcdefgh"[i])) else panic("it's hidden")
        expect label.style.background == on_card.style.color and label.is_legible()
      }
    }
  }
}

test "with 256 colors, a cloth keeps its shades as it's let down, and the title is on the darkest" {
  samples = banner_cells(shades)
  var player = Player.with_every_shade(:ansi256)
  player.press("p")
  expect player.cells()[2][40].style.background == samples[5].style.color

  // The rows above the roll hang flat. The left cloth's strips a to c are white.
  player.press("\r" + sell_anyway)
  for roll in 0..16 {
    cells = player.cells()
    expect cells[4 + roll][41].char == '≡'
    for row in 0..=roll {
      expect cells[4 + row][41].style.color == samples[max(row / 2 - 2, 0)].style.color
    }

    player.wait(100ms)
  }
}
