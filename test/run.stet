// Types into the built program, PROGRAM, on a terminal of its own, and checks what it draws.
//
// It plays one order, and keeps a week on a real disk. Whole screens and whole afternoons are
// tested with a ui.Session.
import exec
import settings
import tasks
import extra/tui

// `screen` is a terminal emulator, which is given the game's output as that's read.
type Game { child: exec.Child, screen: tui.Pane }

fn Game.start(command: exec.Command) -> Game {
  on_terminal = exec.Start {
    input: :terminal,
    output: :terminal,
    error: :terminal,
    rows: 24,
    columns: 80,
    input_permit: exec.any_input(),
  }

  :started(child) = exec.start(command, on_terminal) else panic("it didn't start")
  Game { child, screen: tui.Pane.new(80, 24, 0) }
}

fn Game.press(self, keys: Str) {
  terminal = Exec.stream(@child, :input) else panic("it has no terminal")
  terminal.add(keys.bytes)
}

// Returns none once the game has ended.
fn Game.next_output(self) -> List<u8>? {
  terminal = Exec.stream(@child, :input) else panic("it has no terminal")
  tasks.limit_waits(10s, () => terminal.next())
}

fn Game.wait_for(edit self, text: Str) {
  while not @screen.frame(0).text().contains(text) {
    output = @next_output() catch _ { none }
    _ = @screen.push(output else panic("it didn't show {text}, but {@screen.frame(0).text()}"))
  }
}

fn play_one_order() {
  var game = Game.start(settings.program("PROGRAM") else panic("PROGRAM isn't set"))
  game.wait_for("apprentice")
  game.press("\r")
  game.wait_for("0 of 8 strips")
  game.press("8")
  game.wait_for("8 of 8 strips")

  // Dye the whole cloth once by the real clock, and sell it. No customer wants it quite like that.
  game.wait_for("█ lift")
  game.press(" ")
  game.wait_for("█ air")
  game.wait_for("██ █1██")
  game.press("\ry")
  game.wait_for("Your cloth")
  game.wait_for("of 20 cowries.")
  game.press("\r")
  game.wait_for("7 more in the pile")
  game.press("qq")

  // Read to the end, since it can't end while the terminal's buffer is full.
  while game.next_output() is not none {}
  if not exec.wait_for_end(game.child) is :exited(0) { panic("it didn't end cleanly") }
}

// Each game is killed, so the second has only what the first had saved.
fn keep_a_week() {
  program = settings.text("PROGRAM") else panic("PROGRAM isn't set")
  command: exec.Command = "{program} --week week --seed 7"
  for (keys, purse) in [("\rh", 16), ("\r\th", 12)] {
    var game = Game.start(command)
    game.wait_for("on day 1 of 5")
    game.press(keys)
    game.wait_for("purse {purse}")

    var rival = Game.start(command)
    rival.wait_for("open in another game")
    if not exec.wait_for_end(rival.child) is :exited(1) { panic("a second game wasn't refused") }

    _ = Exec.signal(game.child, :kill, group: false)
    _ = exec.wait_for_end(game.child)
  }
}

fn main() {
  play_one_order()
  keep_a_week()
}
