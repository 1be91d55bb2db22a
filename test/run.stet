// Types into the built program, PROGRAM, on a terminal of its own, and checks what it draws.
//
// It plays one order, and keeps a week on a real disk. Whole screens and whole afternoons are
// tested with a ui.Session.
import exec
import net
import settings
import tasks
import extra/tui

// Plays the program's output on `screen`, which is a terminal emulator, until that shows `text`.
fn wait_for(terminal: net.Conn, edit screen: tui.Pane, text: Str) {
  while not screen.frame(0).text().contains(text) {
    output = tasks.limit_waits(10s, () => terminal.next()) catch _ { none }
    _ = screen.push(output else panic("it didn't show {text}, but {screen.frame(0).text()}"))
  }
}

fn on_terminal() -> exec.Start {
  exec.Start {
    input: :terminal,
    output: :terminal,
    error: :terminal,
    rows: 24,
    columns: 80,
    input_permit: exec.any_input(),
  }
}

fn play_one_order() {
  program = settings.program("PROGRAM") else panic("PROGRAM isn't set")
  :started(child) = exec.start(program, on_terminal()) else panic("it didn't start")
  terminal = Exec.stream(child, :input) else panic("it has no terminal")
  var screen = tui.Pane.new(80, 24, 0)
  wait_for(terminal, edit screen, "apprentice")
  terminal.add("\r".bytes)
  wait_for(terminal, edit screen, "0 of 8 strips")
  terminal.add("8".bytes)
  wait_for(terminal, edit screen, "8 of 8 strips")

  // Dye the whole cloth once by the real clock, and sell it. No customer wants it quite like that.
  wait_for(terminal, edit screen, "█ lift")
  terminal.add(" ".bytes)
  wait_for(terminal, edit screen, "█ air")
  wait_for(terminal, edit screen, "██ █1██")
  terminal.add("\ry".bytes)
  wait_for(terminal, edit screen, "Your cloth")
  wait_for(terminal, edit screen, "of 20 cowries.")
  terminal.add("\r".bytes)
  wait_for(terminal, edit screen, "7 more in the pile")
  terminal.add("qq".bytes)

  // Read to the end, since it can't end while the terminal's buffer is full.
  while tasks.limit_waits(10s, () => terminal.next()) is not none {}
  if not exec.wait_for_end(child) is :exited(0) { panic("it didn't end cleanly") }
}

// Each game is killed, so the second has only what the first had saved.
fn keep_a_week() {
  program = settings.text("PROGRAM") else panic("PROGRAM isn't set")
  command: exec.Command = "{program} --week week --seed 7"
  for (keys, purse) in [("\rh", 16), ("\r\th", 12)] {
    :started(child) = exec.start(command, on_terminal()) else panic("it didn't start")
    terminal = Exec.stream(child, :input) else panic("it has no terminal")
    var screen = tui.Pane.new(80, 24, 0)
    wait_for(terminal, edit screen, "on day 1 of 5")
    terminal.add(keys.bytes)
    wait_for(terminal, edit screen, "purse {purse}")

    :started(rival) = exec.start(command, on_terminal()) else panic("it didn't start")
    rival_terminal = Exec.stream(rival, :input) else panic("it has no terminal")
    screen = tui.Pane.new(80, 24, 0)
    wait_for(rival_terminal, edit screen, "open in another game")
    if not exec.wait_for_end(rival) is :exited(1) { panic("a second game wasn't refused") }

    _ = Exec.signal(child, :kill, group: false)
    _ = exec.wait_for_end(child)
  }
}

fn main() {
  play_one_order()
  keep_a_week()
}
