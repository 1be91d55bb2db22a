// Which command each key gives.
import extra/tui { Key }
import ./app { Command }
import ./cloth { Depth }

pub fn command_for(key: Key, is_week: Bool) -> Command? {
  // These are the only commands that sell a cloth in daylight.
  claim (result is some(:confirm)) == (key is :enter)
  claim (result is some(:yes)) == (key is :char('y' | 'Y'))

  // These are the only ones that lead to a purchase.
  claim (result is some(:hint)) == (key is :char('h' | 'H'))
  claim (result is some(:discard)) == (is_week and key is :char('x' | 'X'))

  // This is the only one that quits, or gets through to a small terminal's game.
  claim (result is some(:quit)) == (key is :char('q' | 'Q'))

  match key {
    :left => :choose(:left)
    :right => :choose(:right)
    :tab => :switch
    :up => :up
    :down => :down
    :enter => :confirm
    :escape => :cancel
    :char(char) => command_for_char(char.lower_ascii(), is_week)
    else => none
  }
}

fn command_for_char(char: Char, is_week: Bool) -> Command? {
  match char {
    ' ' => :number(0)
    'f' => :fold
    'r' => :reverse
    'u' => :unfold
    'z' => :take_back
    'y' => :yes
    'n' => :again
    'p' | '?' => :pause
    'h' => :hint
    // Without a week it's no command at all, so it doesn't withdraw a question as a command would.
    'x' if is_week => :discard
    'q' => :quit
    else => :number(try Depth.of(try char.to_digit(10)))
  }
}
