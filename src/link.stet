// Output to a terminal that may stall, as it does over a bad ssh link.
//
// The libraries write some things by blocking every task until the terminal takes them, and finish
// a frame even after a signal. Either would keep a stalled game from being saved. So output goes
// into a backlog, and the wait for the terminal ends at a signal.
import screen_io { ScreenIo }
import system { Stdout }
import terminal { Screen }

type Unsent { output: List<u8> = [] }

pub shared port Backlog = Unsent { add, contents, remove_first }
default Backlog = Unsent {}

fn Unsent.add(edit self, output: [u8]) { @output.extend(output) }

fn Unsent.contents(self) -> List<u8> { @output }

fn Unsent.remove_first(edit self, count: Int) { @output.remove_range(0, count) }

// It wraps the screen's own provider. Call `flush` before leaving the screen.
pub data Link { screen: Screen }

pub Link is ScreenIo {
  forward size, palette, is_full_screen, hold, release, read

  // Whatever isn't sent now goes with the next frame, or the next flush.
  fn draw(self, text: Str) -> ScreenIo.draw {
    Backlog.add(text)
    output = Backlog.contents()
    Backlog.remove_first(match Stdout.write_unbuffered(output, 0) {
      :done => output.size
      :torn(sent) => sent
      :failed(_) | :timed_out | :canceled | :malformed => 0
    })

    :done
  }

  fn write(self, text: Str) { Backlog.add(text) }

  // After SIGCONT, which often comes with a hangup, this writes to take the screen back.
  fn wait_for_resize(self) -> ScreenIo.wait_for_resize {
    with Stdout = Deferred {} {
      with ScreenIo = @screen.io() { ScreenIo.wait_for_resize() }
    }
  }

  // This blocks, so the week has to be saved first.
  fn suspend(self) -> ScreenIo.suspend {
    flush()
    ScreenIo.suspend()
  }
}

type Deferred {}

Deferred is Stdout {
  fn write(self, output: [u8]) { Backlog.add(output) }

  fn flush(self) -> Stdout.flush { :done }

  fn write_unbuffered(self, output: [u8], _more_ms: Int) -> Stdout.write_unbuffered {
    Backlog.add(output)
    :done
  }
}

// Blocks every task until the terminal has taken the backlog.
pub fn flush() {
  output = Backlog.contents()
  Stdout.write(output)
  _ = Stdout.flush()
  Backlog.remove_first(output.size)
}
