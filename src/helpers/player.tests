// Helpers for playing the game by its keys. A Session runs the view with no terminal.
import colors { ColorSupport }
import extra/term_ui as ui
import extra/tui { Frame }
import ../afternoon { Side }
import ../app { App }
import ../cloth { Move }
import ../orders { Order }
import ../patterns { Pattern }
import ../view { show }
import ./looks { Cell }
import ./typing { keys_for_move }

// What `Player.message` is when the advice gives up on a cloth.
pub const no_way = "No dips can make this cloth exact, if each is aired before the next."

pub data Player { state: App, session: ui.Session, palette: ColorSupport }

// Starts on the instructions, as the game does.
pub fn Player.new(state: App, palette: ColorSupport = :true_color) -> Player {
  Player { state, session: ui.Session.new((80, 24)), palette }
}

pub fn Player.at_pit(state: App, palette: ColorSupport = :true_color) -> Player {
  var player = Player.new(state, palette)
  player.press("\r")
  player
}

// Every order is Amina's.
pub fn Player.with_orders(
  wanted: [Pattern] = [:wet_hem, :river, :sash],
  palette: ColorSupport = :true_color,
) -> Player {
  pile = wanted.map(pattern => Order { customer: :amina, design: :named(pattern) })
  Player.at_pit(App.with_pile(pile), palette)
}

// The left rope has Jummai's "First rain", and the right has Sani's "Morning sky".
pub fn Player.in_pile_7(palette: ColorSupport = :true_color) -> Player {
  Player.at_pit(App.new(7), palette)
}

// Its first day is pile 7.
pub fn Player.in_week_7() -> Player { Player.at_pit(App.new_week(7)) }

// The test that calls this runs once for each.
pub fn Player.in_pile_or_week_7() -> Player {
  if each(true, false) { Player.in_week_7() } else { Player.in_pile_7() }
}

fn Player.frame(edit self) -> Frame {
  @session.render((edit provider) => with ui.View = edit provider {
    show(edit @state, @palette, is_stalled: false)
  })
}

pub fn Player.press(edit self, keys: Str) {
  @session.send_keys(keys)
  _ = @screen()
}

pub fn Player.resize(edit self, size: (Int, Int)) {
  @session.resize(size)
  _ = @screen()
}

pub fn Player.wait(edit self, time: Duration) {
  for _ in 0..time.ms() / 100 {
    @session.advance(100ms)
    _ = @screen()
  }
}

// Like `wait`, but quick, since it draws only the last frame.
pub fn Player.skip(edit self, time: Duration) {
  for _ in 0..time.ms() / 100 { @state.tick() }
  _ = @screen()
}

pub fn Player.dip(edit self, depth: Int) {
  @press("{depth}")
  @skip(3s)
  @press(" ")
  @skip(5s)
}

pub fn Player.follow(edit self, method: [Move]) {
  for move in method {
    @skip(1s)  // A person needs a moment for each step.
    if move is :hang(depth) { @dip(depth) } else { @press(keys_for_move(move)) }
  }
}

pub fn Player.screen(edit self) -> Text { @frame().text() }

pub fn Player.sees(edit self, text: Str) -> Bool { @screen().contains(text) }

// The words on a row, with one space between each.
pub fn Player.row(edit self, row: Int) -> Text { @screen().lines()[row].words().list().join(" ") }

// The line that has the advice, a question or a refusal.
pub fn Player.message(edit self) -> Text { @row(21) }

// The keys for the next dip, as they're read from the screen.
pub fn Player.advised_keys(edit self) -> Text? {
  (try @message().cut_text("Next: ").1)
    .replace("unfold, ", "u")
    .replace("reverse, ", "r")
    .replace("fold ", "f")
    .replace(", ", "")
    .replace("dip at ", "")
    .replace(".", "")
}

// The purse, as the pit's screen shows it.
pub fn Player.purse(edit self) -> Int? { (try @row(0).cut_text("purse ").1).cut(' ').0.to_int() }

pub fn Player.cells(edit self) -> List<List<Cell>> { looks.cells(@frame(), @palette) }

// This and `Player.letters_on` look at the left rope.
pub fn Player.card_line(edit self, index: Int) -> Text { card_line(@screen(), :left, index) }

// One strip's line on a card, without the blocks that it's drawn in.
pub fn card_line(screen: Str, side: Side, index: Int) -> Text {
  start = if side is :left { 0 } else { 57 }
  var line = ""
  for char in screen.lines()[13 + index].char_list()[start..].first_items(23) {
    if char != '█' { line.push_char(char) }
  }

  line.trim()
}

pub fn Player.letters_on(edit self, row: Int) -> Text { letters_on(@screen(), :left, row) }

// The letters of the strips on one row of one half of the pit.
pub fn letters_on(screen: Str, side: Side, row: Int) -> Text {
  start = if side is :left { 24 } else { 40 }
  var letters = ""
  for char in screen.lines()[row].char_list()[start..start + 15] {
    if char is 'a'..='h' { letters.push_char(char) }
  }

  letters
}
