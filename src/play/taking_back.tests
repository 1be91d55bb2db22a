// Taking a move back with `z`.
import ../afternoon { Side }
import ../cloth { Cloth }
import ../helpers/player { Player, letters_on }
import ../helpers/typing { see_customer_off }

const no_move = "There's no move to take back."
const flat = "a b c d e f g h ~"
const halved = "ah bg cf de ~"

fn Player.held(self) -> Cloth {
  @state.day.job(@state.side)?.cloth else panic("the rope is empty")
}

// The letters on each row of a cloth as it's drawn, from the top, with ~ for the dye's surface.
fn Player.hanging(edit self, side: Side = :left) -> Text {
  screen = @screen()
  var rows = List.filled_by(18, row => letters_on(screen, side, row + 1))
  rows.insert(10, "~")
  rows.filter(row => not row.is_empty()).join(" ")
}

test "z takes back a second fold, and Z an unfolding" {
  var player = Player.in_pile_or_week_7()
  player.press(each("f4f2z", "f4uZ"))
  expect player.hanging() == halved
  player.dip(1)
  expect player.held().bands() == [0, 0, 0, 1, 1, 0, 0, 0]
}

test "a second z neither goes further back nor redoes the move" {
  var player = Player.in_pile_or_week_7()
  player.press("z")
  expect player.sees(no_move)
  player.press("f3rz")
  expect not player.sees(no_move)
  player.press("z")
  expect player.sees(no_move)
  player.dip(1)
  expect player.held().bands() == [0, 0, 0, 0, 1, 1, 0, 0]
}

test "z puts a cloth back in the dye" {
  var player = Player.in_pile_or_week_7()
  player.press("5rz")
  expect player.hanging() == "a b c ~ d e f g h"
  player.wait(3s)
  player.press(" ")
  player.wait(5s)
  expect player.held().bands() == [0, 0, 0, 1, 1, 1, 1, 1]
}

test "each cloth remembers its own last move" {
  var player = Player.in_pile_or_week_7()
  player.press("f4\tr\t")
  player.wait(10s)
  player.press("z")
  expect player.hanging() == flat and player.hanging(:right) == "h g f e d c b a ~"
  player.press("\tz")
  expect player.hanging(:right) == flat
}

test "a command that's refused or changes nothing isn't a move" {
  var player = Player.in_pile_or_week_7()
  player.press("f4228")
  expect player.sees("too short")
  player.press("z")
  expect player.hanging() == halved
}

test "z withdraws a crease, and takes back the lift for it" {
  var player = Player.in_pile_or_week_7()
  player.press("3fz")
  expect player.state.mode is :working and player.hanging() == "a b c d e ~ f g h"
  player.press("2")
  expect player.hanging() == "a b c d e f ~ g h"
}

test "the lift for a crease is a move of its own, unless the cloth was already clear" {
  var player = Player.in_pile_or_week_7()
  player.press(each("3f4z", "rfz", "fz"))
  expect player.state.mode is :working and player.hanging() == flat
}

test "z doesn't take back a sale" {
  var player = Player.in_pile_or_week_7()
  player.dip(5)
  player.dip(2)
  player.press("\r")
  before = player.state
  player.press("z")
  expect player.state == before and player.sees("for Jummai")
  player.press(see_customer_off + "z")
  expect player.sees(no_move) and player.state.day.earned() == 20
}

test "z doesn't take back a fresh cloth" {
  var player = Player.in_week_7()
  player.dip(4)
  player.press("xyz")
  expect player.sees(no_move) and player.sees("purse 10")
  expect player.hanging() == flat and player.held().is_white()
}

test "z withdraws a question, and takes back the move before it" {
  var player = Player.in_week_7()
  player.dip(4)
  player.press("r" + each("\r", "x"))
  expect player.state.mode is :offering_sale(_) | :offering_fresh_cloth
  player.press("z")
  expect player.state.mode is :working and player.hanging() == flat
}

test "z is refused while the other cloth has the room, and works once that's raised" {
  var player = Player.in_pile_or_week_7()
  player.press("6r\t3\t")
  before = player.state.day
  player.press("z")
  expect player.state.day == before and player.sees("no room in the pit")
  player.press("\t2\tz")
  expect player.hanging() == "a b ~ c d e f g h"
}

test "z does nothing during a pause, after sunset or in the evening" {
  var player = Player.in_pile_or_week_7()
  (time, keys) = each((0s, "p"), (5m, ""), (5m, "\r\r\r\r"))
  player.press("r\tr")
  player.skip(time)
  player.press(keys)
  before = player.state
  player.press("z")
  expect player.state == before
}

test "the key help and the instructions mention z" {
  var player = Player.in_pile_or_week_7()
  expect player.screen().lines()[22].trim()
    == "←→ rope  ↑↓ 1-8 dip  Space lift  f fold  r reverse  u unfold  z take back"
  player.press("p")
  expect player.sees("z takes back the held cloth's last move, but not its dye.")
}

// Each is a key, and then some ticks. They're all over before sunset.
type TurnsWithZ = List<(KeyOrZ, TicksAfterKey)> where it.size <= 50
type TicksAfterKey = Int where 0 <= it <= 50
type KeyOrZ = Int where 0 <= it < keys_with_z.size

const keys_with_z = "1258 ffru\tzzz"

test "after any handling, z brings back the last picture of the cloth that was different" (
  turns: TurnsWithZ,
) {
  var player = Player.in_pile_7(), earlier: List<Text?> = [none, none]
  for (index, ticks) in turns {
    (key, side) = (keys_with_z[index..index + 1], player.state.side)
    (held, beside) = (player.hanging(side), player.hanging(side.other()))
    player.press(key)
    now = player.hanging(side)
    expect player.hanging(side.other()) == beside
    if key != "z" {
      if now != held { earlier[Int(side)] = held }
    } else if earlier[Int(side)] is some(picture)
        and strips_under(picture) + strips_under(beside) <= 8 {
      expect now == picture
      earlier[Int(side)] = none
    } else {
      expect now == held and player.state.refusal is not none
    }

    player.skip(100ms * ticks)
  }
}

fn strips_under(picture: Str) -> Int {
  picture[picture.find_or_end('~')..].bytes.count(byte => byte.is_letter())
}
