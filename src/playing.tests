// Helpers for playing the game by its keys. A Session runs the view with no terminal.
import colors { ColorSupport }
import extra/term_ui as ui
import extra/tui { Frame }
import ./afternoon { Side }
import ./app { App }
import ./view { show }

pub data Player { state: App, session: ui.Session, palette: ColorSupport = :true_color }

pub fn Player.frame(edit self) -> Frame {
  @session.render((edit provider) => with ui.View = edit provider {
    show(edit @state, @palette, is_stalled: false)
  })
}

pub fn Player.screen(edit self) -> Text { @frame().text() }

pub fn Player.press(edit self, keys: Str) {
  @session.send_keys(keys)
  _ = @screen()
}

pub fn Player.resize(edit self, size: (Int, Int)) {
  @session.resize(size)
  _ = @screen()
}

pub fn Player.wait(edit self, time: Duration) {
  for _ in 0..time.ms() / 100 {
    @session.advance(100ms)
    _ = @screen()
  }
}

// Like `wait`, but quick, since it draws only the last frame.
pub fn Player.skip(edit self, time: Duration) {
  for _ in 0..time.ms() / 100 { @state.tick() }
  _ = @screen()
}

pub fn Player.dip(edit self, depth: Int) {
  @press("{depth}")
  @skip(3s)
  @press(" ")
  @skip(5s)
}

// The letters of the strips on one row of one half of the pit.
pub fn letters_on(screen: Str, side: Side, row: Int) -> Text {
  start = if side is :left { 24 } else { 40 }
  var letters = ""
  for char in screen.lines()[row].char_list()[start..start + 15] {
    if char is 'a'..='h' { letters.push_char(char) }
  }

  letters
}
