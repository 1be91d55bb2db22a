// What a test types to do things in the game.
import ../cloth { Move }

pub const up = "\x1b[A"
pub const down = "\x1b[B"
pub const left = "\x1b[D"
pub const right = "\x1b[C"

// Enter asks about a cloth that isn't exact, and `y` sells it.
pub const sell_anyway = "\ry"

// One Enter lets the whole cloth down at once, and the other moves on.
pub const see_customer_off = "\r\r"

// While the held cloth is white, this gives up its order for nothing.
pub const give_up_order = sell_anyway + see_customer_off

pub fn give_up_orders(count: Size) -> Text { give_up_order.repeat(count) }

pub fn keys_for_move(move: Move) -> Text {
  match move {
    :hang(depth) => "{depth}"
    :fold(flap) => "f{flap}"
    :reverse => "r"
    :unfold => "u"
  }
}
