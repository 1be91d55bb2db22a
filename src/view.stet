// Passes the player's keys and the timer's beats to the game, and lays out the screen.
import colors { ColorSupport }
import extra/term_ui as ui
import extra/tui { Frame }
import ./afternoon { Side }
import ./app { App }
import ./cards
import ./evening
import ./header
import ./keys { command_for }
import ./ledger
import ./lesson
import ./paint { ink, stage_columns, stage_rows }
import ./pit
import ./sky
import ./strip { tick_time }
import ./unfolding
import ./wording

// This runs again after every key or timer, so the state changes only inside a handler.
pub fn show(edit state: App, palette: ColorSupport, is_stalled: Bool) {
  ui.with_size((columns, rows) => show_at_size(edit state, columns, rows, palette, is_stalled))
}

fn show_at_size(
  edit state: App,
  columns: Size,
  rows: Size,
  palette: ColorSupport,
  is_stalled: Bool,
) {
  // The afternoon waits while the player can't see it. Otherwise it gets one tick for each beat.
  claim if columns < 80 or rows < 24 {
    state.day == old state.day and App.tick never called
  } else {
    ui.every called
  }

  claim before ui.every(_, period) { period == 100ms }
  claim App.tick.calls.size == if ui.every returned true and not is_stalled { 1 } else { 0 }

  // Only a key or a beat changes the game, and each key gives its own command, once.
  claim if App.handle never called and App.tick never called { state == old state }
  claim before App.handle(_, command) { last command_for returned found and found == command }
  claim before App.handle(_, _) { App.handle.calls.size < command_for.calls.size }
  claim if columns >= 80 and rows >= 24 {
    after command_for(_, _) returned some(_) { App.handle called }
  }

  // A small terminal passes on `q`, and no other key.
  claim after command_for(_, _) returned some(:quit) { App.handle called }
  claim before App.handle(_, command) { command is :quit or (columns >= 80 and rows >= 24) }

  // At any size, the view ends just when the game has quit, by the rules of App.handle.
  claim if ui.quit called { state.has_quit }
  claim if state.has_quit and not old state.has_quit { ui.quit called }

  is_too_small = columns < stage_columns or rows < stage_rows
  ui.intercept_keys(event => {
    :key(key, :plain) = event else return false
    command = command_for(key, is_week: state.week is not none) else return false
    if not is_too_small or command is :quit { state.handle(command) }
    if state.has_quit { ui.quit() }
    true
  })

  if is_too_small { return ui.text(wording.small_terminal_notice(state)) }

  // Keys wait during a stall, so the afternoon does too. The timer has to live on to restart it.
  if ui.every("tick", tick_time) and not is_stalled { state.tick() }
  ui.canvas((edit frame) => {
    for row in 0..rows { paint.fill(edit frame, 0, row, columns, paint.night) }
    frame.put_frame((columns - stage_columns) / 2, (rows - stage_rows) / 2, stage(state, palette))
  })
}

fn stage(state: App, palette: ColorSupport) -> Frame {
  var frame = Frame.new((stage_columns, stage_rows))
  for row in 0..stage_rows { paint.fill(edit frame, 0, row, stage_columns, paint.night) }
  match state.mode {
    :reading(_) => lesson.draw(edit frame, state.week, palette)
    :working | :creasing(_) | :offering_sale(_) | :offering_fresh_cloth =>
      draw_yard(edit frame, state, palette)
    :unfolding(sale, ticks) =>
      unfolding.draw(edit frame, sale, ticks, state.day.is_sunset(), palette)
    :evening => evening.draw(edit frame, state.day, state.seed, state.week, palette)
    :ledger => ledger.draw(edit frame, state.week else panic("only a week has a ledger"), state.day)
  }

  if state.has_save_failed {
    // Every screen has room in this corner, below the header if there is one.
    row = if state.is_at_pit() { 1 } else { 0 }
    frame.put(0, row, wording.save_failure, ink(paint.coral, bold: true))
  }

  help = wording.keys_for(state)
  for i, line in help { paint.key_help(edit frame, stage_rows - help.size + i, line) }
  frame
}

fn draw_yard(edit frame: Frame, state: App, palette: ColorSupport) {
  backdrop = sky.colors(state.day.ticks)
  sky.draw(edit frame, state.day.ticks, backdrop)
  header.draw(edit frame, state.day, state.week)
  pit.draw(edit frame, state.day, state.side, backdrop, palette)
  for side in Side.all {
    cards.draw(edit frame, side, state.day.job(side), side == state.side, palette)
  }

  if state.mode is :creasing(flap) and state.day.job(state.side) is some(job) {
    pit.draw_crease(edit frame, state.side, job.cloth, flap, backdrop)
  }

  if wording.warning(state) is some(text) {
    paint.centered(edit frame, 21, text, ink(paint.coral, bold: true))
  } else if wording.guidance(state) is some(text) {
    paint.centered(edit frame, 21, text, ink(paint.cream))
  }
}
