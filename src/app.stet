// The state of the interface, and what each of the player's commands does to it.
import ./afternoon {
  AdviceState, Afternoon, Job, Purchase, Refusal, Sale, Side, copies_of, keeps_orders,
}
import ./cloth { Cloth, Depth, Move }
import ./folding { strip_count }
import ./orders { Order, last_day }
import ./saved { Place, SavedWeek }
import ./week { Week }

// How many ticks it takes to let a finished cloth down in front of its customer.
pub const ticks_to_unfold = 16
pub type UnfoldingTicks = Int where 0 <= it <= ticks_to_unfold

pub type Command =
  | choose(Side)
  | switch
  | up
  | down
  | number(Depth)
  | fold
  | reverse
  | unfold
  | take_back
  | confirm
  | yes
  | again
  | hint
  | discard
  | pause
  | cancel
  | quit

pub type Mode =
  | reading(waiting: Sale?)  // the instructions, perhaps while a customer waits
  | working
  | creasing(flap: Depth)  // choosing how many levels to fold up
  | offering_sale(Sale)    // whether to hand over a cloth that isn't right
  | offering_fresh_cloth   // whether to throw the held cloth away and buy a fresh one
  | unfolding(Sale, ticks: UnfoldingTicks)
  | evening
  | ledger

pub type App {
  // The number that the pile or the week was dealt from.
  pub readonly seed: u32,
  // This is none for an afternoon that's played by itself.
  pub readonly week: Week? = none,
  pub readonly day: Afternoon,
  pub readonly mode: Mode = :reading(none),
  // The rope that the player is holding.
  pub readonly side: Side = :left,
  // Why the last command was refused.
  pub readonly refusal: Refusal? = none,
  pub readonly is_hint_shown: Bool = false,
  pub readonly has_quit: Bool = false,
  pub readonly has_save_failed: Bool = false,
}
  claim if @day.is_sunset() {
    @mode is :unfolding(_, _) | :reading(some(_)) | :evening | :ledger
  }
  // The clock runs during a question, but what it offers can always be had, at the price it quotes.
  claim if @mode is :offering_sale(sale) {
    @day.job(@side) is some(job)
      and is_sale_of(sale, job.order, job.cloth)
      and sale.dyed != job.order.design.bands()
      and not job.cloth.is_green()
  }
  claim if @mode is :offering_fresh_cloth { @can_buy_cloth() }
  // The crease that's offered can always be folded.
  claim if @mode is :creasing(flap) {
    @day.job(@side) is some(job) and 0 < flap < job.cloth.folding.height
  }
  claim if @mode is :unfolding(sale, _) | :reading(some(sale)) { @day.sales.last() == sale }
  claim if @mode is :evening | :ledger { @day.left is none and @day.right is none }
  claim if @mode is :evening | :ledger { @day.is_sunset() or @day.pile.is_empty() }
  claim if @mode is :ledger { @week?.day_number() == 5 }
  claim if @week is some(this_week) {
    this_week.balance(@day) >= 0 and not @is_hint_shown
  } else {
    @day.purchases.is_empty()
  }
  claim every pub method {
    if old @is_refusal_true() { @is_refusal_true() }
  }

// Whether the reason that's shown at the pit, if there is one, fits how things now stand.
spec fn App.is_refusal_true(self) -> Bool {
  reason = @refusal else return true
  not @is_at_pit() or match reason {
    :after_sunset => @day.is_sunset()
    :empty_rope => @day.job(@side) is none
    :too_short => @day.job(@side) is not none
    :pit_full => @day.job(@side.other()) is some(job) and job.cloth.depth > 0
    :no_last_move => @day.job(@side) is some(job) and job.cloth.before_last_move is none
    :still_green => @day.job(@side) is some(job) and job.cloth.is_green()
    :too_dear(cost) => @week is some(this_week) and cost > this_week.balance(@day)
    :needs_no_dips => @day.job(@side) is some(job) and job.dips_left() == 0
    :beyond_aired_dips => @day.job(@side) is some(job) and job.dips_left() is none
    :still_white => @day.job(@side) is some(job) and job.cloth.is_white()
  }
}

pub fn App.new(seed: u32) -> App { App.with_pile(orders.deal_pile(seed), seed) }

pub fn App.new_week(seed: u32) -> App {
  claim result.week is some(begun) and begun.day_number() == 1 and begun.balance(result.day) == 20

  App { seed, week: Week.new(), day: Afternoon.new(orders.deal_day(seed, 1)) }
}

pub fn App.with_pile(take pile: List<Order>, seed: u32 = 0) -> App {
  claim every order: Order { copies_of(order, result.day) == (old pile).count_of(order) }
  claim result.day.ticks == 0 and result.day.sales.is_empty() and result.refusal is none

  App { seed, day: Afternoon.new(pile) }
}

// Returns none unless this is a week.
pub fn App.to_saved(self) -> SavedWeek? {
  place: Place = match @mode {
    :reading(none) | :working | :creasing(_) | :offering_sale(_) | :offering_fresh_cloth => :pit
    :reading(some(_)) | :unfolding(_, _) => :customer
    :evening => :evening
    :ledger => :ledger
  }

  SavedWeek { seed: @seed, week: try @week, day: @day, side: @side, place }
}

// Returns none if the purse is negative, or the player couldn't have been at that place then.
pub fn App.reopened(kept: SavedWeek) -> App? {
  day = kept.day
  if kept.week.purse(day) < 0 { return none }
  is_day_over = day.left is none and day.right is none
  mode: Mode = match kept.place {
    :pit if not day.is_sunset() => :reading(none)
    :customer => :reading(try day.sales.last())
    :evening if is_day_over => :evening
    :ledger if is_day_over and kept.week.day_number() == last_day => :ledger
    else => return none
  }

  App { seed: kept.seed, week: kept.week, day, side: kept.side, mode }
}

// Stopping and reopening a week is the same as pausing it.
pub proof fn reopens_as_it_was(stopped: App) {
  require stopped.week is not none

  claim stopped.to_saved() is some(kept)
    and App.reopened(kept) is some(again)
    and (again.seed, again.week, again.day, again.side)
      == (stopped.seed, stopped.week, stopped.day, stopped.side)
    and again.mode == match stopped.mode {
      :reading(_) | :evening | :ledger => stopped.mode
      :unfolding(sale, _) => :reading(sale)
      else => :reading(none)
    }
}

// Whether there's been a sale, a purchase, a pause or a new day since `before`. The ledger counts
// as a new day.
pub fn App.needs_saving(self, before: App) -> Bool {
  @day.sales.size != before.day.sales.size
    or @day.purchases.size != before.day.purchases.size
    or @week != before.week
    or (@mode is :reading(_) | :ledger and @mode != before.mode)
}

pub fn App.note_save(edit self, has_failed: Bool) { @has_save_failed = has_failed }

pub fn App.is_at_pit(self) -> Bool {
  @mode is :working | :creasing(_) | :offering_sale(_) | :offering_fresh_cloth
}

// Whether a sale gives this cloth to this order's customer, with each strip in its original place.
spec fn is_sale_of(sale: Sale, order: Order, piece: Cloth) -> Bool {
  sale.order == order and every i in 0..strip_count { sale.dyed[i] == piece.strips[i].shade }
}

// The afternoon waits while the player reads, or a customer looks at a cloth.
pub fn App.tick(edit self) {
  spec has_offer_lapsed = old @mode is :offering_sale(_)
    and old @day.job(old @side) is some(offered)
    and offered.cloth.after_tick().is_green()

  claim never panics
  claim keeps_orders(@day, old @day) and @day.pile == old @day.pile
  claim @week == old @week and @day.purchases == old @day.purchases
  claim if not old @is_at_pit() { @day == old @day }
  claim if old @mode is :reading(_) | :evening | :ledger { self == old self }
  claim if old @mode is :unfolding(sale, ticks) {
    @mode is :unfolding(shown, later) and shown == sale and later == min(ticks + 1, ticks_to_unfold)
  }

  // Time never pauses the game for the player, which would leave it one `q` from its end.
  claim (@mode is :reading(_)) == (old @mode is :reading(_)) and @has_quit == old @has_quit

  // It runs for both cloths at any other time, even over a crease, a question or a hint.
  claim if old @is_at_pit() { @day.ticks == old @day.ticks + 1 }
  claim if old @is_at_pit() {
    every side: Side {
      if @day.job(side) is some(now) {
        old @day.job(side) is some(job) and now == Job { ..job, cloth: job.cloth.after_tick() }
      }
    }
  }

  // Until sunset, time alone sells nothing, and leaves the player where they were, except that it
  // withdraws the offer of a cloth that has turned green.
  claim if old @is_at_pit() and not @day.is_sunset() {
    @day.sales == old @day.sales
      and if has_offer_lapsed {
        self == App { ..old self, day: @day, mode: :working, refusal: :still_green }
      } else {
        self == App { ..old self, day: @day, refusal: @refusal }
      }
  }

  // A refusal stays to be read for as long as it's true.
  claim if old @is_at_pit()
      and not @day.is_sunset()
      and not has_offer_lapsed
      and App { ..self, refusal: old @refusal }.is_refusal_true() {
    @refusal == old @refusal
  }

  // At sunset, the first cloth goes to its customer as it is.
  claim if not old @day.is_sunset()
      and @day.is_sunset()
      and (old @day.left else old @day.right) is some(job) {
    @mode is :unfolding(sale, 0)
      and @day.sales == old @day.sales + [sale]
      and is_sale_of(sale, job.order, job.cloth.after_tick())
  }

  match @mode {
    :working | :creasing(_) | :offering_sale(_) | :offering_fresh_cloth => {
      @day.tick()
      if @refusal is some(reason) and @day.job(@side) is some(job) and has_lapsed(reason, job) {
        @refusal = none
      }

      if @day.is_sunset() {
        @mode = carry_on(edit @day)
      } else if @mode is :offering_sale(_)
          and @day.job(@side) is some(job)
          and job.cloth.is_green() {
        self = App { ..self, mode: :working, refusal: :still_green }
      }
    }
    :unfolding(sale, ticks) => @mode = :unfolding(sale, min(ticks + 1, ticks_to_unfold))
    :reading(_) | :evening | :ledger => {}
  }
}

// Whether soaking or airing has made a refusal untrue of the held cloth.
fn has_lapsed(reason: Refusal, held: Job) -> Bool {
  match reason {
    :still_green => not held.cloth.is_green()
    :needs_no_dips => held.dips_left() != 0
    :beyond_aired_dips => held.dips_left() is not none
    :still_white => not held.cloth.is_white()
    :after_sunset | :empty_rope | :too_short | :pit_full | :no_last_move | :too_dear(_) => false
  }
}

// Whether the held cloth has been sold and is being shown.
spec fn App.has_sold_held(self, before: App) -> Bool {
  job = before.day.job(before.side) else return false
  @mode is :unfolding(sale, 0)
    and is_sale_of(sale, job.order, job.cloth)
    and @day.sales == before.day.sales + [sale]
}

// Enter sells an exact cloth, and `y` answers the question about any other.
spec fn App.should_sell(self, command: Command) -> Bool {
  job = @day.job(@side) else return false
  not job.cloth.is_green() and match command {
    :confirm =>
      @mode is :working | :offering_fresh_cloth and job.cloth.bands() == job.order.design.bands()
    :yes => @mode is :offering_sale(_)
    else => false
  }
}

spec fn App.should_offer_sale(self) -> Bool {
  job = @day.job(@side) else return false
  @mode is :working | :offering_sale(_) | :offering_fresh_cloth
    and not job.cloth.is_green()
    and job.cloth.bands() != job.order.design.bands()
}

// Whether the next digit will fold the cloth, and not dip it. That lasts from `f` until the cloth
// is folded, or the player does something else.
spec fn App.should_crease(self, command: Command) -> Bool {
  height = @day.job(@side)?.cloth.folding.height else 0
  match (@mode, command) {
    (:working | :offering_sale(_) | :offering_fresh_cloth, :fold) => height > 1
    (:creasing(_), :up | :down) => true
    (:creasing(_), :number(flap)) => flap >= height
    else => false
  }
}

// The move that a command asks of the held cloth.
spec fn App.move_for(self, command: Command, held: Cloth) -> Move? {
  if not @is_at_pit() { return none }
  match (@mode, command) {
    (:creasing(flap), :fold | :confirm) => :fold(flap)
    (:creasing(_), :up | :down | :number(0)) => none
    (:creasing(_), :number(flap)) => :fold(flap)
    (_, :up) => :hang(max(held.depth - 1, 0))
    (_, :down) => :hang(min(held.depth + 1, held.folding.height))
    (_, :number(depth)) => :hang(depth)
    (_, :fold) if held.folding.height > 1 => :hang(0)
    (_, :reverse) => :reverse
    (_, :unfold) => :unfold
    else => none
  }
}

spec fn App.can_buy_cloth(self) -> Bool {
  @is_at_pit()
    and @week is some(this_week)
    and this_week.balance(@day) >= 10
    and @day.job(@side) is some(job)
    and not job.cloth.is_white()
}

// Only `h` buys advice, and only a `y` to the question about it buys a fresh cloth.
spec fn App.purchase_for(self, command: Command) -> Purchase? {
  purse = (try @week).balance(@day)
  job = try @day.job(@side)
  match command {
    :hint if @is_at_pit() and job.can_buy_advice(purse) => :advice(job.order)
    :yes if @mode is :offering_fresh_cloth and @can_buy_cloth() => :fresh_cloth
    else => none
  }
}

spec fn App.advice_after(self, command: Command, held: Job) -> AdviceState {
  if command is not :hint or not @is_at_pit() or @week is none { return held.advice }
  match held.advice {
    :unpaid => if @purchase_for(command) is none { :unpaid } else { :shown }
    :shown => :hidden
    :hidden => :shown
  }
}

// This is none if the command asks for no move, or for one that the cloth can't make or take back.
spec fn App.cloth_asked_for(self, command: Command, held: Cloth) -> Cloth? {
  if command is :take_back and @is_at_pit() { return held.taken_back() }
  held.after_move(try @move_for(command, held))
}

// The held cloth after a command. It moves if it's asked to, is able to and has room.
spec fn App.cloth_after(self, command: Command, held: Cloth) -> Cloth {
  if @purchase_for(command) is some(:fresh_cloth) { return Cloth.new() }
  moved = @cloth_asked_for(command, held) else return held
  beside = @day.job(@side.other())?.cloth.strips_in_dye() else 0
  if moved.strips_in_dye() + beside <= 8 { moved } else { held }
}

spec fn App.job_after(self, command: Command, held: Job) -> Job {
  Job { ..held, cloth: @cloth_after(command, held.cloth), advice: @advice_after(command, held) }
}

spec fn App.has_bought(self, wanted: Purchase?, before: App) -> Bool {
  purchase = wanted else return @day.purchases == before.day.purchases
  @day.purchases == before.day.purchases + [purchase]
}

spec fn App.side_after(self, command: Command) -> Side {
  match command {
    :choose(side) => side
    :switch => @side.other()
    else => @side
  }
}

pub fn App.handle(edit self, command: Command) {
  spec before = old self
  spec is_new_day = before.mode is :evening and command is :again and before.week?.day_number() != 5
  spec is_daylight = not before.day.is_sunset()

  claim never panics

  claim if is_daylight and not is_new_day {
    if before.should_sell(command) {
      @has_sold_held(before)
    } else {
      @day.sales == before.day.sales
    }
  }

  // In daylight, no key but `y` lets a cloth go for less than its full price.
  claim if is_daylight and command is not :yes and @day.sales.size > before.day.sales.size {
    @day.sales.last() is some(sale) and sale.payment() == sale.order.price()
  }

  // Enter raises the question about a blue cloth that isn't exact, and any other command ends it.
  claim (@mode is :offering_sale(_)) == (command is :confirm and before.should_offer_sale())

  // So does `x` the one about a fresh cloth.
  claim (@mode is :offering_fresh_cloth) == (command is :discard and before.can_buy_cloth())

  // A `y` to either question gets just what was offered.
  claim if command is :yes and before.mode is :offering_sale(sale) { @mode == :unfolding(sale, 0) }
  claim if command is :yes and before.mode is :offering_fresh_cloth {
    @has_bought(:fresh_cloth, before)
  }

  // Short of a sale, a command does just what it asks for, with just the held cloth.
  claim if is_daylight
      and not before.should_sell(command)
      and before.day.job(before.side) is some(job) {
    @day.job(before.side) == before.job_after(command, job)
  }

  claim if is_daylight and not is_new_day {
    @day.job(before.side.other()) == before.day.job(before.side.other())
  }

  claim is_new_day or @has_bought(before.purchase_for(command), before)

  // `z` never changes the other cloth, the purse or the clock, and does nothing away from the pit.
  claim if command is :take_back {
    @day.job(before.side.other()) == before.day.job(before.side.other())
      and (@week, @day.sales, @day.purchases)
        == (before.week, before.day.sales, before.day.purchases)
      and @day.ticks == before.day.ticks
      and (before.is_at_pit() or self == App { ..before, refusal: none })
  }

  // After sunset, all that's left is to give each cloth to its customer as it is.
  claim if not is_daylight {
    every side: Side {
      if before.day.job(side) is some(job) and @day.job(side) != job {
        @day.job(side) is none
          and @mode is :unfolding(sale, 0)
          and is_sale_of(sale, job.order, job.cloth)
      }
    }
  }

  // No command takes time, and only a new day gives any back.
  claim @day.ticks == if is_new_day { 0 } else { before.day.ticks }
  claim is_new_day or keeps_orders(@day, before.day)

  // A new day starts with the purse that the last one ended with.
  claim if is_new_day and before.week is some(earlier) {
    @week is some(now) and now.is_morning_after(earlier, before.day) and @day.gain() == 0
  } else {
    @week == before.week
  }

  // The player can pause until the evening, and comes back to the pit or to the same customer.
  claim if before.mode is :reading(waiting) {
    @mode
      == if command is :confirm | :cancel | :pause | :number(0) {
        if waiting is some(sale) { :unfolding(sale, 0) } else { :working }
      } else {
        before.mode
      }
  } else {
    (@mode is :reading(_)) == (before.mode is not :evening | :ledger and command is :pause | :quit)
      and if @mode is :reading(waiting) { (waiting is none) == before.is_at_pit() }
  }

  claim if not before.has_quit {
    @has_quit == (command is :quit and before.mode is :reading(_) | :evening | :ledger)
  }

  claim if command is :quit { @day == before.day }

  // From any screen, quitting or pausing leads to one where the sun waits and one more `q` quits.
  claim if command is :quit or (command is :pause and before.mode is not :reading(_)) {
    @mode is :reading(_) | :evening | :ledger
  }

  // Once a customer has seen the whole cloth, Enter moves on to whatever is left.
  claim if before.mode is :unfolding(_, ticks)
      and ticks >= ticks_to_unfold
      and command is :confirm {
    if before.day.left is none and before.day.right is none {
      @mode is :evening
    } else if is_daylight {
      @mode is :working
    } else {
      @day.sales.size == before.day.sales.size + 1
    }
  }

  // Only Enter or Esc sends a customer away.
  claim if before.mode is :unfolding(_, _) and command is not :confirm | :cancel | :pause | :quit {
    @mode == before.mode
  }

  claim (@mode is :creasing(_)) == before.should_crease(command)

  // The player holds the rope that they last chose.
  claim if before.is_at_pit() and not before.should_sell(command) {
    @side == before.side_after(command)
  }

  @refusal = none
  @obey(command) catch refusal { @refusal = refusal }
}

fn App.obey(edit self, command: Command) {
  match @mode {
    :reading(waiting) => match command {
      :confirm | :cancel | :pause | :number(0) => @mode = if waiting is some(sale) {
        :unfolding(sale, 0)
      } else {
        :working
      }
      :quit => @has_quit = true
      else => {}
    }
    :working => @work(command)
    :creasing(flap) => @choose_crease(flap, command)
    :offering_sale(_) => @answer_sale_offer(command)
    :offering_fresh_cloth => @answer_fresh_cloth_offer(command)
    :unfolding(sale, ticks) => match command {
      :confirm | :cancel if ticks < ticks_to_unfold => @mode = :unfolding(sale, ticks_to_unfold)
      :confirm | :cancel => @mode = carry_on(edit @day)
      :pause | :quit => @mode = :reading(sale)
      else => {}
    }
    :evening => match command {
      :again => @leave_evening()
      :quit => @has_quit = true
      else => {}
    }
    :ledger => if command is :quit { @has_quit = true }
  }
}

fn App.leave_evening(edit self) {
  proved require @mode is :evening

  claim if old @week?.day_number() == 5 {
    self == App { ..old self, mode: :ledger }
  } else {
    @mode is :working
      and @day.ticks == 0
      and @day.sales.is_empty()
      and @day.purchases.is_empty()
      and match old @week {
        some(earlier) => @week is some(now) and now.is_morning_after(earlier, old @day)
        none => @week is none
      }
  }

  this_week = @week else {
    self = App { ..App.new(@seed +% 1), mode: :working }
    return
  }

  if this_week.after(@day) is some(tomorrow) {
    pile = orders.deal_day(@seed, tomorrow.day_number())
    self = App { ..self, week: tomorrow, day: Afternoon.new(pile), mode: :working, side: :left }
  } else {
    @mode = :ledger
  }
}

// What any command does at the pit. Each mode there claims it, which keeps App.handle's proof
// small.
spec fn App.has_worked(self, before: App, command: Command) -> Bool {
  (@week, @refusal, @has_quit) == (before.week, before.refusal, before.has_quit)
    and @day.ticks == before.day.ticks
    and keeps_orders(@day, before.day)
    and @day.job(before.side.other()) == before.day.job(before.side.other())
    and @has_bought(before.purchase_for(command), before)
    and (@mode is :offering_sale(_)) == (command is :confirm and before.should_offer_sale())
    and (@mode is :creasing(_)) == before.should_crease(command)
    and (@mode is :offering_fresh_cloth) == (command is :discard and before.can_buy_cloth())
    and (@mode is :reading(_)) == (command is :pause | :quit)
    and (command is not :pause | :quit or (@mode is :reading(none) and @day == before.day))
    and if before.should_sell(command) {
      @has_sold_held(before)
    } else {
      @day.sales == before.day.sales
        and @side == before.side_after(command)
        and if before.day.job(before.side) is some(job) {
          @day.job(before.side) == before.job_after(command, job)
        }
    }
}

fn App.work(edit self, command: Command) {
  proved require @mode is :working

  claim @has_worked(old self, command)
  claim if fails Refusal(reason) { App { ..self, refusal: reason }.is_refusal_true() }

  match command {
    :choose(side) => @side = side
    :switch => @side = @side.other()
    :up => @hang_deeper(-1)
    :down => @hang_deeper(1)
    :number(depth) => @move(:hang(depth))
    :fold => @start_fold()
    :reverse => @move(:reverse)
    :unfold => @move(:unfold)
    :take_back => @day.take_back(@side)
    :confirm => @offer_sale()
    :hint if @week is some(this_week) => @day.ask_advice(@side, this_week.purse(@day))
    :hint => @is_hint_shown = not @is_hint_shown
    :discard => @offer_fresh_cloth()
    // The key for quitting is next to the digits, so it only pauses at first.
    :pause | :quit => @mode = :reading(none)
    :yes | :again | :cancel => {}
  }
}

fn App.held_cloth(self) -> Cloth {
  job = @day.job(@side) else fail Refusal.empty_rope
  job.cloth
}

fn App.move(edit self, move: Move) {
  proved require @mode is :working

  @day.make_move(@side, move)
}

// The rope stops when the cloth is clear of the dye, or all of it is under.
fn App.hang_deeper(edit self, levels: Int) {
  proved require @mode is :working

  held = @held_cloth()
  @move(:hang((held.depth + levels).clamp(0, held.folding.height)))
}

// Lifts the cloth, and offers to fold it in half.
fn App.start_fold(edit self) {
  proved require @mode is :working

  folds = @held_cloth().folding
  half = folds.height / 2
  if not folds.can_fold(half) { fail Refusal.too_short }
  @move(:hang(0))
  @mode = :creasing(half)
}

fn App.choose_crease(edit self, flap: Depth, command: Command) {
  proved require @mode == :creasing(flap)

  claim @has_worked(old self, command)
  claim if fails Refusal(reason) { App { ..self, refusal: reason }.is_refusal_true() }

  match command {
    :up => @move_crease(flap + 1)
    :down => @move_crease(flap - 1)
    :number(0) => @mode = :working
    :number(levels) => @finish_fold(levels)
    :fold | :confirm => @finish_fold(flap)
    else => {
      @mode = :working
      @work(command)
    }
  }
}

fn App.move_crease(edit self, flap: Int) {
  proved require @mode is :creasing(_)

  if @held_cloth().folding.can_fold(flap) { @mode = :creasing(flap) }
}

fn App.finish_fold(edit self, flap: Depth) {
  proved require @mode is :creasing(_)

  @day.make_move(@side, :fold(flap))
  @mode = :working
}

// A cloth that isn't right takes a different key, so that a stray Enter can't throw an order away.
fn App.offer_sale(edit self) {
  proved require @mode is :working

  sale = @day.offer(@side)
  if sale.dyed == sale.order.design.bands() {
    @hand_over(@side)
  } else {
    @mode = :offering_sale(sale)
  }
}

fn App.answer_sale_offer(edit self, command: Command) {
  proved require @mode is :offering_sale(_)

  claim @has_worked(old self, command)
  claim if fails Refusal(reason) { App { ..self, refusal: reason }.is_refusal_true() }

  @mode = :working
  if command is :yes { @hand_over(@side) } else { @work(command) }
}

fn App.offer_fresh_cloth(edit self) {
  proved require @mode is :working

  this_week = @week else return
  @day.check_fresh_cloth(@side, this_week.purse(@day))
  @mode = :offering_fresh_cloth
}

fn App.answer_fresh_cloth_offer(edit self, command: Command) {
  proved require @mode is :offering_fresh_cloth

  claim @has_worked(old self, command)
  claim if fails Refusal(reason) { App { ..self, refusal: reason }.is_refusal_true() }

  this_week = @week else panic("only a week has fresh cloth")
  @mode = :working
  if command is :yes { @day.buy_fresh_cloth(@side, this_week.purse(@day)) } else { @work(command) }
}

fn App.hand_over(edit self, side: Side) {
  @mode = :unfolding(@day.hand_over(side), 0)
  @is_hint_shown = false
  if @day.job(side) is none { @side = side.other() }
}

// Goes back to the pit if there's work and daylight left. After sunset, the cloths that are still
// hanging go to their customers one at a time.
fn carry_on(edit day: Afternoon) -> Mode {
  claim if not old day.is_sunset() { identical(day, old day) }

  side = Side.all.first_where(rope => day.job(rope) is not none) else return :evening
  if not day.is_sunset() { return :working }
  sale = day.hand_over(side) catch _ { panic("a cloth was refused after sunset") }
  :unfolding(sale, 0)
}
