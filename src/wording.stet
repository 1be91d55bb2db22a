// The words for questions, refusals, advice and the help on keys.
import ./advice { Advice, advise }
import ./afternoon { Job, Purchase, Refusal, Sale }
import ./app { App, Mode }
import ./cloth { Cloth, Move }
import ./orders { last_day }
import ./paint { stage_columns, stage_rows }
import ./patterns { Pattern }

pub const save_failure = "Couldn't save the week."

// The question that's being asked, or else why the last command was refused.
pub fn warning(state: App) -> Text? {
  match state.mode {
    :offering_sale(sale) => word_sale_offer(sale)
    :offering_fresh_cloth =>
      "Throw this cloth away, and pay {Purchase.fresh_cloth.cost()} cowries for a fresh one?"
    else => word_refusal(try state.refusal, state.day.job(state.side)?.cloth)
  }
}

fn word_sale_offer(sale: Sale) -> Text {
  off = sale.order.shades_off(sale.dyed).with_noun("shade", "shades")
  "It's {off} off, and would earn {sale.payment()} of {sale.order.price()} cowries."
}

fn word_refusal(refusal: Refusal, held: Cloth?) -> Text {
  match refusal {
    :after_sunset => "The sun has set."
    :empty_rope => "There's no cloth on this rope."
    :too_short => "The cloth is too short for that."
    :pit_full => "There's no room in the pit. Raise the other cloth first."
    :no_last_move => "There's no move to take back."
    :still_green => "This cloth is still green. Let it air until it's blue."
    :too_dear(cost) => "That costs {cost} cowries, and you can't afford it."
    :needs_no_dips => word_finished(held?.is_green() else false)
    :beyond_aired_dips => beyond_aired_dips
    :still_white => "This cloth is still white, so you don't need a fresh one."
  }
}

// The advice or the hint for the held cloth, if the player has asked for it.
pub fn guidance(state: App) -> Text? {
  // In a week, there's none for an order whose advice hasn't been bought.
  claim if state.week is not none and result is not none {
    state.day.job(state.side) is some(held) and state.day.purchases.has(:advice(held.order))
  }

  job = try state.day.job(state.side)
  if job.advice is :shown {
    return word_advice(advise(job.cloth, job.order.design.bands()), job.cloth)
  }

  if state.is_hint_shown and job.order.design is :named(pattern) {
    word_hint(pattern)
  } else {
    none
  }
}

fn word_hint(pattern: Pattern) -> Text {
  "From white: {patterns.method(pattern).map(word_move).join(", ")}. Air each dip."
}

fn word_advice(given: Advice, piece: Cloth) -> Text {
  match given {
    :beyond_aired_dips => beyond_aired_dips
    :finished => word_finished(piece.is_green())
    :next(dip) => {
      count = Int(dip.left).with_noun("dip", "dips")
      moves = dip.route.moves.map(move => "{word_move(move)}, ").join("")
      "{air_first(piece.is_green())}{count} left. Next: {moves}dip at {dip.depth}."
    }
  }
}

// These two are said as advice once that's been bought, and before then as the reason not to buy
// it.
const beyond_aired_dips = "No dips can make this cloth exact, if each is aired before the next."
fn word_finished(is_green: Bool) -> Text { "{air_first(is_green)}This cloth needs no more dips." }

fn air_first(is_green: Bool) -> Str {
  if is_green { "Air first. " } else { "" }
}

fn word_move(move: Move) -> Text {
  match move {
    :hang(depth) => "dip {depth}"
    :fold(flap) => "fold {flap}"
    :reverse => "reverse"
    :unfold => "unfold"
  }
}

// The lines at the foot of the screen, with each key in brackets.
pub fn keys_for(state: App) -> List<Text> {
  match state.mode {
    :reading(none) => ["[Enter] go to the pit  [q] quit", "The sun waits while you read."]
    :reading(some(_)) => ["[Enter] go back  [q] quit", "Your customer waits while you read."]
    :working => [
      "[←→] rope  [↑↓ 1-8] dip  [Space] lift  [f] fold  [r] reverse  [u] unfold  [z] take back",
      if state.week is none {
        "[Enter] hand over  [h] hint  [p] pause and help  [q] quit"
      } else {
        "[Enter] hand over  {keys_for_buying(state.day.job(state.side))}  [p] pause, help  [q] quit"
      },
    ]
    :creasing(_) => ["[↑↓] move the crease  [f] fold here  [1-7] fold up that many  [Esc] cancel"]
    :offering_sale(_) => ["[y] hand it over anyway  [Esc] keep working"]
    :offering_fresh_cloth => ["[y] buy a fresh cloth  [Esc] keep this one"]
    :unfolding(_, _) => ["[Enter] carry on"]
    :evening if state.week is none => ["[n] another afternoon  [q] quit"]
    :evening if state.week?.day_number() == last_day => ["[n] the week's ledger  [q] quit"]
    :evening => ["[n] next day  [q] quit"]
    :ledger => ["[q] quit"]
  }
}

fn keys_for_buying(held: Job?) -> Text {
  job = held else return "[h] advice  [x] fresh cloth"
  offer = match job.advice {
    :unpaid => "advice for {Purchase.advice(job.order).cost()}"
    :shown => "hide advice"
    :hidden => "show advice"
  }

  "[h] {offer}  [x] fresh cloth for {Purchase.fresh_cloth.cost()}"
}

// All that's shown while the terminal is too small.
pub fn small_terminal_notice(state: App) -> Text {
  notice = "Paused. The game needs a terminal of {stage_columns} by {stage_rows}."
  trouble = if state.has_save_failed { "\n{save_failure}" } else { "" }
  "{notice}\n{how_to_quit(state.mode)}{trouble}"
}

table how_to_quit(mode: Mode) -> Str {
  :reading(_) or :evening or :ledger => "Press q to quit."
  else                               => "Press q twice to quit."
}
