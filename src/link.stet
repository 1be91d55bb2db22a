// Output to a terminal that may stall, as it does over a bad ssh link.
//
// The libraries write some things by blocking every task until the terminal takes them, and finish
// a frame even after a signal. Either would keep a stalled game from being saved. So output goes
// into a backlog, and the wait for the terminal ends at a signal.
import screen_io { ScreenIo }
import system { Stdout }
import terminal { Screen }

type Unsent { output: List<u8> = [], is_sending: Bool = false }

pub shared port Backlog = Unsent { add, start_sending, end_sending, is_stalled }
default Backlog = Unsent {}

fn Unsent.add(edit self, output: [u8]) { @output.extend(output) }

fn Unsent.start_sending(edit self) -> List<u8> {
  @is_sending = true
  @output
}

fn Unsent.end_sending(edit self, sent: Int) {
  @is_sending = false
  @output.remove_range(0, sent)
}

// Other tasks can only find a frame being sent if the terminal is keeping it waiting. The library
// reads no keys until that's over, though it goes on running the view's timers.
fn Unsent.is_stalled(self) -> Bool { @is_sending }

// It wraps the screen's own provider. Call `flush` before leaving the screen.
pub data Link { screen: Screen }

pub Link is ScreenIo {
  forward size, palette, is_full_screen, hold, release, read

  // Whatever isn't sent now goes with the next frame, or the next flush.
  fn draw(self, text: Str) -> ScreenIo.draw {
    Backlog.add(text)
    output = Backlog.start_sending()
    Backlog.end_sending(match Stdout.write_unbuffered(output, 0) {
      :done => output.size
      :torn(sent) => sent
      :failed(_) | :timed_out | :canceled | :malformed => 0
    })

    :done
  }

  fn write(self, text: Str) { Backlog.add(text) }

  // After SIGCONT, which often comes with a hangup, this writes to take the screen back.
  fn wait_for_resize(self) -> ScreenIo.wait_for_resize {
    with Stdout = Deferred {} {
      with ScreenIo = @screen.io() { ScreenIo.wait_for_resize() }
    }
  }

  // This blocks, so the week has to be saved first.
  fn suspend(self) -> ScreenIo.suspend {
    flush()
    ScreenIo.suspend()
  }
}

type Deferred {}

Deferred is Stdout {
  fn write(self, output: [u8]) { Backlog.add(output) }

  fn flush(self) -> Stdout.flush { :done }

  fn write_unbuffered(self, output: [u8], _more_ms: Int) -> Stdout.write_unbuffered {
    Backlog.add(output)
    :done
  }
}

// Blocks every task until the terminal has taken the backlog.
pub fn flush() {
  output = Backlog.start_sending()
  Stdout.write(output)
  _ = Stdout.flush()
  Backlog.end_sending(output.size)
}
