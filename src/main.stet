// indigo
//
// Plays Bands of Indigo on the terminal until the player quits.
import cli
import io
import screen_io { ScreenIo }
import terminal
import extra/term_ui as ui
import ./app { App }
import ./link
import ./view
import ./week_file

// Bands of Indigo: fold and dip cloth to dye a pile of orders before sunset.
data Options {
  seed: u32?,       // play the pile of orders, or the week, that has this number
  week: cli.File?,  // play five afternoons, and keep them in this file
}

Options is cli.Cli { seed as "--seed N", week as "--week FILE" }

// How long the program has to finish after a signal such as SIGTERM.
const time_to_stop = 5s

// Takes over the terminal, runs the view until it ends, saves any week, and puts the terminal back.
fn run_on_screen(edit app: App, week_path: Path?) -> u8 {
  var status: u8 = 0
  (_, received) = terminal.full_screen(time_to_stop, screen => {
    status = exit_status(run_view(edit app, week_path, screen))

    // This comes before anything that a stalled terminal could block.
    if week_path is some(path) {
      as_cleanup(() => week_file.save(path, app)) catch e {
        status = io.report(1, "indigo: can't save the week: {e}")
      }
    }

    link.flush()
  })

  // If a signal stopped the program, it exits by that signal once main has returned.
  if received is some(signal) { Signals.exit_with_signal(signal) }
  status
}

fn run_view(edit app: App, week_path: Path?, screen: terminal.Screen) -> ui.Ending {
  palette = terminal.palette(:output)
  options = ui.Options { uses_mouse: false, uses_alt: false, palette }

  // The first provider is the terminal's own. The Link goes in front of it, to keep the output from
  // blocking, and passes the other calls back to it.
  with ScreenIo = screen.io(), ScreenIo = link.Link { screen } {
    ui.run(edit app, options, (edit draft, edit provider) => with ui.View = edit provider {
      before = draft
      view.show(edit draft, palette, is_stalled: link.is_stalled())
      if week_path is some(path) {
        if draft.needs_saving(before) { save_in_play(edit draft, path) }
        save_on_ctrl_z(edit draft, path)
      }
    })
  }
}

// Sets up a key handler. Ctrl-Z gives the terminal back, and a stall can block the game there until
// it's killed, so the week is saved first.
fn save_on_ctrl_z(edit app: App, path: Path) {
  ui.intercept_keys(event => {
    if event is :key(:char('z'), :ctrl) { save_in_play(edit app, path) }

    // The key isn't taken, so the library still gets it, and suspends the game.
    false
  })
}

fn save_in_play(edit app: App, path: Path) {
  week_file.save(path, app) catch _ { return app.note_save(has_failed: true) }
  app.note_save(has_failed: false)
}

fn open_game(seed: u32?, week_path: Path?) -> App {
  new_seed = seed else u32(Random.below(100_000))
  path = week_path else return App.new(new_seed)
  if week_file.open(path, seed) is some(reopened) { return reopened }
  app = App.new_week(new_seed)
  week_file.create(path, app)
  app
}

pub fn main() -> u8 {
  // A file that's refused is never replaced.
  claim before week_file.save(_, _) { open_game returned _ }

  options = cli.read<Options>("indigo") catch e { return cli.report(e) }
  week_path = options.week?.path()
  var app = open_game(options.seed, week_path) catch e {
    return io.report(1, "indigo: can't open the week: {e}")
  }

  run_on_screen(edit app, week_path) catch e { io.report(1, "indigo: can't use the terminal: {e}") }
}

table exit_status(ending: ui.Ending) -> u8 {
  :quit        => 0
  :interrupted => 130  // as a shell reports Ctrl-C
}
