// What the screen shows.
import colors { ColorSupport }
import extra/term_ui as ui
import extra/tui { Frame }
import ./advice { Advice, advise }
import ./afternoon { Afternoon, Job, Purchase, Refusal, Side }
import ./app { App, Mode }
import ./cards
import ./cloth { Cloth, Move }
import ./evening
import ./keys { command_for }
import ./ledger
import ./lesson
import ./orders { last_day }
import ./paint { ink, stage_columns, stage_rows }
import ./patterns { Pattern }
import ./pit
import ./sky
import ./strip { tick_time }
import ./unfolding
import ./week { Week }

const save_failure = "Couldn't save the week."

// This runs again after every key or timer, so the state changes only inside a handler.
pub fn show(edit state: App, palette: ColorSupport, is_stalled: Bool) {
  ui.with_size((columns, rows) => show_at_size(edit state, columns, rows, palette, is_stalled))
}

fn show_at_size(
  edit state: App,
  columns: Size,
  rows: Size,
  palette: ColorSupport,
  is_stalled: Bool,
) {
  // The afternoon waits while the player can't see it. Otherwise it gets one tick for each beat.
  claim if columns < 80 or rows < 24 {
    state.day == old state.day and App.tick never called
  } else {
    ui.every called
  }

  claim before ui.every(_, period) { period == 100ms }
  claim App.tick.calls.size == if ui.every returned true and not is_stalled { 1 } else { 0 }

  // Only a key or a beat changes the game, and each key gives its own command, once.
  claim if App.handle never called and App.tick never called { state == old state }
  claim before App.handle(_, command) { last command_for returned found and found == command }
  claim before App.handle(_, _) { App.handle.calls.size < command_for.calls.size }
  claim if columns >= 80 and rows >= 24 {
    after command_for(_, _) returned some(_) { App.handle called }
  }

  // A small terminal passes on `q`, and no other key.
  claim after command_for(_, _) returned some(:quit) { App.handle called }
  claim before App.handle(_, command) { command is :quit or (columns >= 80 and rows >= 24) }

  // At any size, the view ends just when the game has quit, by the rules of App.handle.
  claim if ui.quit called { state.has_quit }
  claim if state.has_quit and not old state.has_quit { ui.quit called }

  is_too_small = columns < stage_columns or rows < stage_rows
  ui.intercept_keys(event => {
    :key(key, :plain) = event else return false
    command = command_for(key, is_week: state.week is not none) else return false
    if not is_too_small or command is :quit { state.handle(command) }
    if state.has_quit { ui.quit() }
    true
  })

  if is_too_small {
    notice = "Paused. The game needs a terminal of {stage_columns} by {stage_rows}."
    trouble = if state.has_save_failed { "\n{save_failure}" } else { "" }
    return ui.text("{notice}\n{how_to_quit(state.mode)}{trouble}")
  }

  // Keys wait during a stall, so the afternoon does too. The timer has to live on to restart it.
  if ui.every("tick", tick_time) and not is_stalled { state.tick() }
  ui.canvas((edit frame) => {
    for row in 0..rows { paint.fill(edit frame, 0, row, columns, paint.night) }
    frame.put_frame((columns - stage_columns) / 2, (rows - stage_rows) / 2, stage(state, palette))
  })
}

fn stage(state: App, palette: ColorSupport) -> Frame {
  var frame = Frame.new((stage_columns, stage_rows))
  for row in 0..stage_rows { paint.fill(edit frame, 0, row, stage_columns, paint.night) }
  match state.mode {
    :reading(_) => lesson.draw(edit frame, state.week, palette)
    :working | :creasing(_) | :offering_sale(_) | :offering_fresh_cloth =>
      draw_yard(edit frame, state, palette)
    :unfolding(sale, ticks) =>
      unfolding.draw(edit frame, sale, ticks, state.day.is_sunset(), palette)
    :evening => evening.draw(edit frame, state.day, state.seed, state.week, palette)
    :ledger => ledger.draw(edit frame, state.week else panic("only a week has a ledger"), state.day)
  }

  if state.has_save_failed {
    // Every screen has room in this corner, below the header if there is one.
    frame.put(0, if state.is_at_pit() { 1 } else { 0 }, save_failure, ink(paint.coral, bold: true))
  }

  help = keys_for(state)
  for i, line in help { paint.key_help(edit frame, stage_rows - help.size + i, line) }
  frame
}

fn draw_yard(edit frame: Frame, state: App, palette: ColorSupport) {
  backdrop = sky.colors(state.day.ticks)
  sky.draw(edit frame, state.day.ticks, backdrop)
  draw_header(edit frame, state.day, state.week)
  pit.draw(edit frame, state.day, state.side, backdrop, palette)
  for side in Side.all {
    cards.draw(edit frame, side, state.day.job(side), side == state.side, palette)
  }

  if state.mode is :creasing(flap) and state.day.job(state.side) is some(job) {
    pit.draw_crease(edit frame, state.side, job.cloth, flap, backdrop)
  }

  if warning(state) is some(text) {
    paint.centered(edit frame, 21, text, ink(paint.coral, bold: true))
  } else if guidance(state) is some(text) {
    paint.centered(edit frame, 21, text, ink(paint.cream))
  }
}

// The advice or the hint for the held cloth, if the player has asked for it.
fn guidance(state: App) -> Text? {
  // In a week, there's none for an order whose advice hasn't been bought.
  claim if state.week is not none and result is not none {
    state.day.job(state.side) is some(held) and state.day.purchases.has(:advice(held.order))
  }

  job = try state.day.job(state.side)
  if job.advice is :shown {
    return word_advice(advise(job.cloth, job.order.design.bands()), job.cloth)
  }

  if state.is_hint_shown and job.order.design is :named(pattern) { hint(pattern) } else { none }
}

fn hint(pattern: Pattern) -> Text {
  "From white: {patterns.method(pattern).map(word_move).join(", ")}. Air each dip."
}

fn word_advice(given: Advice, piece: Cloth) -> Text {
  airing = if piece.is_green() { "Air first. " } else { "" }
  match given {
    :beyond_aired_dips => explain(:beyond_aired_dips)
    :finished => "{airing}{explain(:needs_no_dips)}"
    :next(dip) => {
      moves = dip.route.moves.map(move => "{word_move(move)}, ").join("")
      "{airing}{Int(dip.left).with_noun("dip", "dips")} left. Next: {moves}dip at {dip.depth}."
    }
  }
}

fn word_move(move: Move) -> Text {
  match move {
    :hang(depth) => "dip {depth}"
    :fold(flap) => "fold {flap}"
    :reverse => "reverse"
    :unfold => "unfold"
  }
}

fn warning(state: App) -> Text? {
  if state.mode is :offering_fresh_cloth {
    return "Throw this cloth away, and pay {Purchase.fresh_cloth.cost()} cowries for a fresh one?"
  }

  if state.refusal is some(:needs_no_dips) and state.day.job(state.side) is some(job) {
    return word_advice(:finished, job.cloth)
  }

  :offering_sale(sale) = state.mode else return explain(try state.refusal)
  off = sale.order.shades_off(sale.dyed).with_noun("shade", "shades")
  "It's {off} off, and would earn {sale.payment()} of {sale.order.price()} cowries."
}

fn draw_header(edit frame: Frame, day: Afternoon, in_week: Week?) {
  paint.fill(edit frame, 0, 0, stage_columns, paint.night)
  frame.put(1, 0, "{day.pile.size} more in the pile", ink(paint.cream))
  money = if in_week is some(this_week) {
    "Day {this_week.day_number()} of {last_day}, earned {day.earned()}, purse {this_week.purse(day)}"
  } else {
    "{day.earned()} cowries"
  }

  paint.centered(edit frame, 0, money, ink(paint.gold, bold: true))

  is_late = day.ticks >= afternoon.sunset_tick * 9 / 10
  clock = "{sky.time_of_day(day.ticks)}, sunset at 6"
  style = if is_late { ink(paint.coral, bold: true) } else { ink(paint.cream) }
  frame.put(stage_columns - 1 - clock.size, 0, clock, style)
}

fn keys_for(state: App) -> List<Text> {
  match state.mode {
    :reading(none) => ["[Enter] go to the pit  [q] quit", "The sun waits while you read."]
    :reading(some(_)) => ["[Enter] go back  [q] quit", "Your customer waits while you read."]
    :working => [
      "[←→] rope  [↑↓ 1-8] dip  [Space] lift  [f] fold  [r] reverse  [u] unfold  [z] take back",
      if state.week is none {
        "[Enter] hand over  [h] hint  [p] pause and help  [q] quit"
      } else {
        "[Enter] hand over  {keys_for_buying(state.day.job(state.side))}  [p] pause, help  [q] quit"
      },
    ]
    :creasing(_) => ["[↑↓] move the crease  [f] fold here  [1-7] fold up that many  [Esc] cancel"]
    :offering_sale(_) => ["[y] hand it over anyway  [Esc] keep working"]
    :offering_fresh_cloth => ["[y] buy a fresh cloth  [Esc] keep this one"]
    :unfolding(_, _) => ["[Enter] carry on"]
    :evening if state.week is none => ["[n] another afternoon  [q] quit"]
    :evening if state.week?.day_number() == last_day => ["[n] the week's ledger  [q] quit"]
    :evening => ["[n] next day  [q] quit"]
    :ledger => ["[q] quit"]
  }
}

fn keys_for_buying(held: Job?) -> Text {
  job = held else return "[h] advice  [x] fresh cloth"
  offer = match job.advice {
    :unpaid => "advice for {Purchase.advice(job.order).cost()}"
    :shown => "hide advice"
    :hidden => "show advice"
  }

  "[h] {offer}  [x] fresh cloth for {Purchase.fresh_cloth.cost()}"
}

table how_to_quit(mode: Mode) -> Str {
  :reading(_) or :evening or :ledger => "Press q to quit."
  else                               => "Press q twice to quit."
}

fn explain(refusal: Refusal) -> Text {
  match refusal {
    :after_sunset => "The sun has set."
    :empty_rope => "There's no cloth on this rope."
    :too_short => "The cloth is too short for that."
    :pit_full => "There's no room in the pit. Raise the other cloth first."
    :no_last_move => "There's no move to take back."
    :still_green => "This cloth is still green. Let it air until it's blue."
    :too_dear(cost) => "That costs {cost} cowries, and you can't afford it."
    :needs_no_dips => "This cloth needs no more dips."
    :beyond_aired_dips => "No dips can make this cloth exact, if each is aired before the next."
    :still_white => "This cloth is still white, so you don't need a fresh one."
  }
}
