// Output to a terminal that may stall, as it does over a bad ssh link.
//
// The libraries write some things by blocking every task until the terminal takes them, and finish
// a frame even after a signal. Either would keep a stalled game from being saved. So output goes
// into a backlog, and the wait for the terminal ends at a signal.
import screen_io { ScreenIo }
import system { Stdout }
import terminal { Screen }

// The output that the terminal hasn't taken yet. Every task reaches it through the port.
type BacklogState { output: List<u8> = [], is_sending: Bool = false }

shared port Backlog = BacklogState { add, start_sending, end_sending, is_stalled }
default Backlog = BacklogState {}

fn BacklogState.add(edit self, output: [u8]) { @output.extend(output) }

fn BacklogState.start_sending(edit self) -> List<u8> {
  @is_sending = true
  @output
}

fn BacklogState.end_sending(edit self, sent: Int) {
  @is_sending = false
  @output.remove_range(0, sent)
}

fn BacklogState.is_stalled(self) -> Bool { @is_sending }

// Other tasks can only find a frame being sent if the terminal is keeping it waiting. The library
// reads no keys until that's over, though it goes on running the view's timers.
pub fn is_stalled() -> Bool { Backlog.is_stalled() }

// It wraps the screen's own provider. Call `flush` before leaving the screen.
pub data Link { screen: Screen }

pub Link is ScreenIo {
  forward size, palette, is_full_screen, hold, release, read

  // Whatever isn't sent now stays in the backlog, and goes in order with the next frame or flush.
  // So the frame is `:done` even if the write failed. Any other answer would tell the library that
  // none of it was taken. A terminal that has gone for good ends the game by its hangup.
  fn draw(self, text: Str) -> ScreenIo.draw {
    Backlog.add(text)
    output = Backlog.start_sending()
    Backlog.end_sending(match Stdout.write_unbuffered(output, 0) {
      :done => output.size
      :torn(sent) => sent
      :failed(_) | :timed_out | :canceled | :malformed => 0
    })

    :done
  }

  fn write(self, text: Str) { Backlog.add(text) }

  // After SIGCONT, which often comes with a hangup, this writes to take the screen back.
  fn wait_for_resize(self) -> ScreenIo.wait_for_resize {
    with Stdout = BacklogWriter {} {
      with ScreenIo = @screen.io() { ScreenIo.wait_for_resize() }
    }
  }

  // This blocks, so the week has to be saved first.
  fn suspend(self) -> ScreenIo.suspend {
    flush()
    ScreenIo.suspend()
  }
}

// It stands in for standard output, and only adds to the backlog, so it never blocks.
type BacklogWriter {}

BacklogWriter is Stdout {
  fn write(self, output: [u8]) { Backlog.add(output) }

  fn flush(self) -> Stdout.flush { :done }

  fn write_unbuffered(self, output: [u8], _more_ms: Int) -> Stdout.write_unbuffered {
    Backlog.add(output)
    :done
  }
}

// Blocks every task until the terminal has taken the backlog.
pub fn flush() {
  output = Backlog.start_sending()
  Stdout.write(output)
  _ = Stdout.flush()
  Backlog.end_sending(output.size)
}
