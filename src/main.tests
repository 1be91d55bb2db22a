// These tests run the real main on a fake terminal. Time is simulated, so waiting takes no time.
import sockets { FakeSignals }
import system { FakeEnv, FakeLog, FakeStdin, FakeStdout }
import unix { FakeTerminal }
import extra/tui
import ./helpers/looks

with Env = FakeEnv.new(),
  Log = FakeLog.new(),
  Signals = FakeSignals.new(),
  Stdin = FakeStdin { input: [], stays_open: true },
  Stdout, Console = FakeStdout.new(),
  Terminal = FakeTerminal.new()

// Only changes are written, so this replays them up to where the program leaves the screen.
fn last_frame() -> tui.Frame {
  var screen = tui.Pane.new(80, 24, 0)
  _ = screen.push(Stdout.out.cut_bytes("\x1b[?1049l").0)
  screen.frame(0)
}

fn last_screen() -> Text { last_frame().text() }

test "q quits, and the terminal is put back" {
  // If the q were lost, the program would rightly keep running.
  run_as_written()
  Stdin.after(1s, "\r4")
  Stdin.after(2s, "qq")
  expect main() == 0 and Terminal.mode is :normal
  expect last_screen().contains("4 of 8 strips")
}

test "in a small terminal, the game's other keys do nothing, and it takes a second q to quit" {
  run_as_written()
  Env.arguments = ["--seed", "7"]
  Stdin.after(1s, "\r")
  Terminal.after(2s, 60, 20)
  Signals.after(2s, :winch)
  Stdin.after(3s, "4p\ry")
  Stdin.after(4s, "qq")
  expect main() == 0 and Terminal.mode is :normal
  expect last_screen().contains("Press q twice to quit.")
}

test "one q quits a game that was started in a small terminal" {
  run_as_written()
  Env.arguments = ["--seed", "7"]
  (Terminal.columns, Terminal.rows) = (60, 20)
  Stdin.after(1s, "q")
  expect main() == 0 and last_screen().contains("Press q to quit.")
}

test "Ctrl-C ends a small terminal's afternoon at once" {
  run_as_written()
  Stdin.after(1s, "\r")
  Terminal.after(2s, 60, 20)
  Signals.after(2s, :winch)
  Stdin.after(3s, "\x03")
  expect main() == 130 and Terminal.mode is :normal and last_screen().contains("Paused")
}

test "Ctrl-C isn't a success" {
  run_as_written()
  Stdin.after(1s, "\x03")
  expect main() == 130
}

test "the terminal is put back after SIGTERM" {
  run_as_written()  // If the signal were lost, the program would rightly keep running.
  Signals.after(1s, :term)
  _ = main()
  expect Terminal.mode is :normal and Signals.exit_signal == :term
}

test "it says so if there's no terminal" {
  Terminal.attached = false
  expect main() == 1 and Log.lines.any(line => line.contains("can't use the terminal"))
}

test "--seed chooses the pile" {
  run_as_written()
  Env.arguments = ["--seed", "1"]
  Stdin.after(1s, "\r")
  Stdin.after(2s, "qq")
  expect main() == 0
  expect last_screen().contains("Yusuf: First rain") and last_screen().contains("Amina: Wet hem")
}

test "the banner has six different shades, whatever colors the terminal says it has" {
  run_as_written()
  (term, colorterm) = each(("xterm", ""), ("xterm-256color", ""), ("xterm", "truecolor"))
  Env.vars = Map.of_pairs([("TERM", term), ("COLORTERM", colorterm)])
  Stdin.after(1s, "q")
  expect main() == 0

  // True color leaves what the program sent as it is.
  banner = looks.cells(last_frame(), :true_color)[1]
  expect looks.gets_clearly_darker(List.filled_by(6, shade => banner[4 + 6 * shade]))
}
