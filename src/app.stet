// The state of the interface. Its parts say what changes it, and by what rules.
part app/commands, app/rules, app/saving, app/time

import ./afternoon {
  AdviceState, Afternoon, Job, Purchase, Refusal, Sale, Side, copies_of, keeps_orders,
}
import ./cloth { Cloth, Depth, Move }
import ./folding { strip_count }
import ./orders { Order, last_day }
import ./saved { Place, SavedWeek }
import ./week { Week }

// How many ticks it takes to let a finished cloth down in front of its customer.
pub const ticks_to_unfold = 16
pub type UnfoldingTicks = Int where 0 <= it <= ticks_to_unfold

pub type Command =
  | choose(Side)
  | switch
  | up
  | down
  | number(Depth)
  | fold
  | reverse
  | unfold
  | take_back
  | confirm
  | yes
  | again
  | hint
  | discard
  | pause
  | cancel
  | quit

pub type Mode =
  | reading(waiting: Sale?)  // the instructions, perhaps while a customer waits
  | working
  | creasing(flap: Depth)  // choosing how many levels to fold up
  | offering_sale(Sale)    // whether to hand over a cloth that isn't right
  | offering_fresh_cloth   // whether to throw the held cloth away and buy a fresh one
  | unfolding(Sale, ticks: UnfoldingTicks)
  | evening
  | ledger

pub type App {
  // The number that the pile or the week was dealt from.
  pub readonly seed: u32,
  // This is none for an afternoon that's played by itself.
  pub readonly week: Week? = none,
  pub readonly day: Afternoon,
  pub readonly mode: Mode = :reading(none),
  // The rope that the player is holding.
  pub readonly side: Side = :left,
  // Why the last command was refused.
  pub readonly refusal: Refusal? = none,
  pub readonly is_hint_shown: Bool = false,
  pub readonly has_quit: Bool = false,
  pub readonly has_save_failed: Bool = false,
}
  claim if @day.is_sunset() {
    @mode is :unfolding(_, _) | :reading(some(_)) | :evening | :ledger
  }
  // The clock runs during a question, but what it offers can always be had, at the price it quotes.
  claim if @mode is :offering_sale(sale) {
    @day.job(@side) is some(job)
      and is_sale_of(sale, job.order, job.cloth)
      and sale.dyed != job.order.design.bands()
      and not job.cloth.is_green()
  }
  claim if @mode is :offering_fresh_cloth { @can_buy_cloth() }
  // The crease that's offered can always be folded.
  claim if @mode is :creasing(flap) {
    @day.job(@side) is some(job) and 0 < flap < job.cloth.folding.height
  }
  claim if @mode is :unfolding(sale, _) | :reading(some(sale)) { @day.sales.last() == sale }
  claim if @mode is :evening | :ledger { @day.left is none and @day.right is none }
  claim if @mode is :evening | :ledger { @day.is_sunset() or @day.pile.is_empty() }
  claim if @mode is :ledger { @week?.day_number() == 5 }
  claim if @week is some(this_week) {
    this_week.balance(@day) >= 0 and not @is_hint_shown
  } else {
    @day.purchases.is_empty()
  }
  claim every pub method {
    if old @is_refusal_true() { @is_refusal_true() }
  }

pub fn App.new(seed: u32) -> App { App.with_pile(orders.deal_pile(seed), seed) }

pub fn App.new_week(seed: u32) -> App {
  claim result.week is some(begun) and begun.day_number() == 1 and begun.balance(result.day) == 20

  App { seed, week: Week.new(), day: Afternoon.new(orders.deal_day(seed, 1)) }
}

pub fn App.with_pile(take pile: List<Order>, seed: u32 = 0) -> App {
  claim every order: Order { copies_of(order, result.day) == (old pile).count_of(order) }
  claim result.day.ticks == 0 and result.day.sales.is_empty() and result.refusal is none

  App { seed, day: Afternoon.new(pile) }
}

pub fn App.is_at_pit(self) -> Bool {
  @mode is :working | :creasing(_) | :offering_sale(_) | :offering_fresh_cloth
}
