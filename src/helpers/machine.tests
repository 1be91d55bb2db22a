// Helpers for running whole games on a simulated machine, with a week in the file `week`.
import extra/tui
import server/scenarios {
  HostProcess, becomes_true, main_host, read_file_bytes, start_command, wait,
}
import ../main as program
import ../saved { SavedWeek }

pub fn on_machine(scene: fn()) { scenarios.run(program.main, autostart: false, scene) }

pub fn screen_of(game: HostProcess) -> Text {
  var pane = tui.Pane.new(80, 24, 0)
  _ = pane.push(game.terminal_output().bytes)
  pane.frame(0).text()
}

pub fn press(game: HostProcess, keys: Str, expected: Str) {
  game.type_text(keys)
  wait(50ms)
  expect becomes_true(1s, () => screen_of(game).contains(expected))
}

pub fn start_game(arguments: Str = "--week week") -> HostProcess {
  start_command(arguments, has_terminal: true)
}

pub fn start_on(expected: Str, arguments: Str = "--week week") -> HostProcess {
  game = start_game(arguments)
  press(game, "", expected)
  game
}

pub fn start_at_pit(arguments: Str = "--week week --seed 7") -> HostProcess {
  game = start_on("The sun waits", arguments)
  press(game, "\r", "strips in the dye")
  game
}

pub fn dip(game: HostProcess, depth: Int) {
  game.type_text("{depth}")
  wait(3100ms)
  game.type_text(" ")
  wait(5100ms)
}

pub fn kill_game(game: HostProcess) {
  game.signal(:kill)
  expect game.wait_for_exit(1s) is not none
}

pub fn on_disk() -> SavedWeek? { saved.decode(try read_file_bytes("week")) }

// The fake disk also lists files that are open but have no name any more, after a zero byte.
pub fn all_files() -> Map<Text, List<u8>> {
  var files = main_host().edit_disk(disk => copy disk.files)
  files.retain((name, _) => name[0] != 0)
  files
}
