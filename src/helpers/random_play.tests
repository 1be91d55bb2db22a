// Kinds of play for tests to generate. Each has just the keys that matter, and time, so that random
// play gets somewhere.
import ../afternoon { Side }
import ../app { App }
import ../cloth { Move }
import ./player { Player }
import ./typing { down, give_up_order, give_up_orders, keys_for_move, left, right, up }

// Each is a move on one rope, and then some ticks. Eleven of them are over before sunset.
pub type RopeTurns = List<RopeTurn> where it.size <= 11
pub data RopeTurn { side: Side, move: Move, ticks: u8 }

pub fn RopeTurn.play(self, edit player: Player) {
  player.press(if @side is :left { left } else { right })
  player.press(keys_for_move(@move))
  player.skip(100ms * @ticks)
}

// This is for an afternoon that's played by itself.
pub type AfternoonInput = key(AfternoonKey) | wait(u8)
pub type AfternoonKey = Int where 0 <= it < afternoon_keys.size

pub const afternoon_keys: List<Text> = [
  "1",
  "2",
  "4",
  "8",
  " ",
  "f",
  "ff",
  "f1",
  "f7",
  "r",
  "u",
  "z",
  "\t",
  "\r",
  give_up_order,
  "\x1b",
  "h",
  "p",
  up,
  down,
]

pub fn AfternoonInput.play(self, edit player: Player) {
  match self {
    :key(index) => player.press(afternoon_keys[index])
    :wait(ticks) => player.skip(100ms * ticks)
  }
}

pub type WeekInputs = List<WeekInput> where it.size <= 40

pub type WeekInput =
  | key(WeekKey)
  | wait(u8)
  | follow_advice
  | give_up_day
  | wait_for_sunset
  | replace_cloth

pub type WeekKey = Int where 0 <= it < week_keys.size

const week_keys = "1248 fruz\t\r\x1bhxypn"

// Calls `check` after each key or wait, with the state from before it, and the key if there was
// one.
pub fn WeekInput.play(self, edit player: Player, check: fn(edit Player, App, Str)) {
  steps: List<(Text, Duration)> = match self {
    :key(index) => [(week_keys[index..index + 1], 0s)]
    :wait(ticks) => [("", 100ms * ticks)]
    :follow_advice => [(player.advised_keys() else "h", 3s), (" ", 5s)]
    :give_up_day => [(give_up_orders(10) + "n", 0s)]
    :wait_for_sunset => [("", 5m)]
    :replace_cloth => [("1", 3s), ("xy", 0s)]
  }

  for (keys, time) in steps {
    for key in keys.chars {
      before = player.state
      player.press("{key}")
      check(edit player, before, "{key}")
    }

    before = player.state
    player.skip(time)
    check(edit player, before, "")
  }
}
