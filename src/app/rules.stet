// The rules that an App is proved to follow, by subject. They're written apart from the code that
// they check, so that one slip can't change both. Where there's a `before`, `self` is the App
// after.
part of app

// Handling: what a command does to the cloths on the ropes.
spec fn App.follows_handling_rules(self, before: App, command: Command) -> Bool {
  is_daylight = not before.day.is_sunset()
  is_other_kept = @day.job(before.side.other()) == before.day.job(before.side.other())

  // Short of a sale, a command does just what it asks for, with just the held cloth.
  does_as_asked = if is_daylight
      and not before.should_sell(command)
      and before.day.job(before.side) is some(job) {
    @day.job(before.side) == before.job_after(command, job)
  }

  leaves_other = if is_daylight and not before.should_start_day(command) { is_other_kept }
  offers_crease = (@mode is :creasing(_)) == before.should_crease(command)

  // The player holds the rope that they last chose.
  holds_chosen_rope = if before.is_at_pit() and not before.should_sell(command) {
    @side == before.side_after(command)
  }

  // `z` never changes the other cloth, the purse or the clock, and does nothing away from the pit.
  takes_back_only_a_move = if command is :take_back {
    is_other_kept
      and (@week, @day.sales, @day.purchases)
        == (before.week, before.day.sales, before.day.purchases)
      and @day.ticks == before.day.ticks
      and (before.is_at_pit() or self == App { ..before, refusal: none })
  }

  does_as_asked and leaves_other and offers_crease and holds_chosen_rope and takes_back_only_a_move
}

spec fn App.job_after(self, command: Command, held: Job) -> Job {
  Job { ..held, cloth: @cloth_after(command, held.cloth), advice: @advice_after(command, held) }
}

// The held cloth after a command. It moves if it's asked to, is able to and has room.
spec fn App.cloth_after(self, command: Command, held: Cloth) -> Cloth {
  if @purchase_for(command) is some(:fresh_cloth) { return Cloth.new() }
  moved = @cloth_asked_for(command, held) else return held
  beside = @day.job(@side.other())?.cloth.strips_in_dye() else 0
  if moved.strips_in_dye() + beside <= 8 { moved } else { held }
}

// This is none if the command asks for no move, or for one that the cloth can't make or take back.
spec fn App.cloth_asked_for(self, command: Command, held: Cloth) -> Cloth? {
  if command is :take_back and @is_at_pit() { return held.taken_back() }
  held.after_move(try @move_for(command, held))
}

// The move that a command asks of the held cloth.
spec fn App.move_for(self, command: Command, held: Cloth) -> Move? {
  if not @is_at_pit() { return none }
  match (@mode, command) {
    (:creasing(flap), :fold | :confirm) => :fold(flap)
    (:creasing(_), :up | :down | :number(0)) => none
    (:creasing(_), :number(flap)) => :fold(flap)
    (_, :up) => :hang(max(held.depth - 1, 0))
    (_, :down) => :hang(min(held.depth + 1, held.folding.height))
    (_, :number(depth)) => :hang(depth)
    (_, :fold) if held.folding.height > 1 => :hang(0)
    (_, :reverse) => :reverse
    (_, :unfold) => :unfold
    else => none
  }
}

// Whether the next digit will fold the cloth, and not dip it. That lasts from `f` until the cloth
// is folded, or the player does something else.
spec fn App.should_crease(self, command: Command) -> Bool {
  height = @day.job(@side)?.cloth.folding.height else 0
  match (@mode, command) {
    (:working | :offering_sale(_) | :offering_fresh_cloth, :fold) => height > 1
    (:creasing(_), :up | :down) => true
    (:creasing(_), :number(flap)) => flap >= height
    else => false
  }
}

spec fn App.side_after(self, command: Command) -> Side {
  match command {
    :choose(side) => side
    :switch => @side.other()
    else => @side
  }
}

// Selling: which commands sell a cloth, or ask whether to.
spec fn App.follows_selling_rules(self, before: App, command: Command) -> Bool {
  is_daylight = not before.day.is_sunset()

  sells_as_asked = if is_daylight and not before.should_start_day(command) {
    if before.should_sell(command) {
      @has_sold_held(before)
    } else {
      @day.sales == before.day.sales
    }
  }

  // In daylight, no key but `y` lets a cloth go for less than its full price.
  gets_full_price = if is_daylight
      and command is not :yes
      and @day.sales.size > before.day.sales.size {
    @day.sales.last() is some(sale) and sale.payment() == sale.order.price()
  }

  // Enter raises the question about a blue cloth that isn't exact, and any other command ends it.
  asks = (@mode is :offering_sale(_)) == (command is :confirm and before.should_offer_sale())

  keeps_offer = if command is :yes and before.mode is :offering_sale(sale) {
    @mode == :unfolding(sale, 0)
  }

  // After sunset, all that's left is to give each cloth to its customer as it is.
  clears_ropes = if not is_daylight {
    every side: Side {
      if before.day.job(side) is some(job) and @day.job(side) != job {
        @day.job(side) is none
          and @mode is :unfolding(sale, 0)
          and is_sale_of(sale, job.order, job.cloth)
      }
    }
  }

  sells_as_asked and gets_full_price and asks and keeps_offer and clears_ropes
}

// Enter sells an exact cloth, and `y` answers the question about any other.
spec fn App.should_sell(self, command: Command) -> Bool {
  job = @day.job(@side) else return false
  not job.cloth.is_green() and match command {
    :confirm =>
      @mode is :working | :offering_fresh_cloth and job.cloth.bands() == job.order.design.bands()
    :yes => @mode is :offering_sale(_)
    else => false
  }
}

spec fn App.should_offer_sale(self) -> Bool {
  job = @day.job(@side) else return false
  @mode is :working | :offering_sale(_) | :offering_fresh_cloth
    and not job.cloth.is_green()
    and job.cloth.bands() != job.order.design.bands()
}

// Whether the held cloth has been sold and is being shown.
spec fn App.has_sold_held(self, before: App) -> Bool {
  job = before.day.job(before.side) else return false
  @mode is :unfolding(sale, 0)
    and is_sale_of(sale, job.order, job.cloth)
    and @day.sales == before.day.sales + [sale]
}

// Whether a sale gives this cloth to this order's customer, with each strip in its original place.
spec fn is_sale_of(sale: Sale, order: Order, piece: Cloth) -> Bool {
  sale.order == order and every i in 0..strip_count { sale.dyed[i] == piece.strips[i].shade }
}

// Customers: when one leaves, and what comes next.
spec fn App.follows_customer_rules(self, before: App, command: Command) -> Bool {
  :unfolding(_, ticks) = before.mode else return true

  // Only Enter or Esc sends a customer away.
  waits = if command is not :confirm | :cancel | :pause | :quit { @mode == before.mode }

  // Once a customer has seen the whole cloth, Enter moves on to whatever is left.
  moves_on = if ticks >= ticks_to_unfold and command is :confirm {
    if before.day.left is none and before.day.right is none {
      @mode is :evening
    } else if not before.day.is_sunset() {
      @mode is :working
    } else {
      @day.sales.size == before.day.sales.size + 1
    }
  }

  waits and moves_on
}

// Buying: which commands buy advice or a fresh cloth, or ask whether to.
spec fn App.follows_buying_rules(self, before: App, command: Command) -> Bool {
  buys_as_asked =
    before.should_start_day(command) or @has_bought(before.purchase_for(command), before)

  // `x` raises the question about a fresh cloth, and any other command ends it.
  asks = (@mode is :offering_fresh_cloth) == (command is :discard and before.can_buy_cloth())

  keeps_offer = if command is :yes and before.mode is :offering_fresh_cloth {
    @has_bought(:fresh_cloth, before)
  }

  buys_as_asked and asks and keeps_offer
}

// Only `h` buys advice, and only a `y` to the question about it buys a fresh cloth.
spec fn App.purchase_for(self, command: Command) -> Purchase? {
  purse = (try @week).balance(@day)
  job = try @day.job(@side)
  match command {
    :hint if @is_at_pit() and job.can_buy_advice(purse) => :advice(job.order)
    :yes if @mode is :offering_fresh_cloth and @can_buy_cloth() => :fresh_cloth
    else => none
  }
}

spec fn App.can_buy_cloth(self) -> Bool {
  @is_at_pit()
    and @week is some(this_week)
    and this_week.balance(@day) >= 10
    and @day.job(@side) is some(job)
    and not job.cloth.is_white()
}

spec fn App.has_bought(self, wanted: Purchase?, before: App) -> Bool {
  purchase = wanted else return @day.purchases == before.day.purchases
  @day.purchases == before.day.purchases + [purchase]
}

spec fn App.advice_after(self, command: Command, held: Job) -> AdviceState {
  if command is not :hint or not @is_at_pit() or @week is none { return held.advice }
  match held.advice {
    :unpaid => if @purchase_for(command) is none { :unpaid } else { :shown }
    :shown => :hidden
    :hidden => :shown
  }
}

// Pausing: which commands pause, resume or quit.
spec fn App.follows_pausing_rules(self, before: App, command: Command) -> Bool {
  // The player can pause until the evening, and comes back to the pit or to the same customer.
  pauses_and_resumes = if before.mode is :reading(waiting) {
    @mode
      == if command is :confirm | :cancel | :pause | :number(0) {
        if waiting is some(sale) { :unfolding(sale, 0) } else { :working }
      } else {
        before.mode
      }
  } else {
    (@mode is :reading(_)) == (before.mode is not :evening | :ledger and command is :pause | :quit)
      and if @mode is :reading(waiting) { (waiting is none) == before.is_at_pit() }
  }

  quits = if not before.has_quit {
    @has_quit == (command is :quit and before.mode is :reading(_) | :evening | :ledger)
  }

  keeps_day = if command is :quit { @day == before.day }

  // From any screen, quitting or pausing leads to one where the sun waits and one more `q` quits.
  stops_sun = if command is :quit or (command is :pause and before.mode is not :reading(_)) {
    @mode is :reading(_) | :evening | :ledger
  }

  pauses_and_resumes and quits and keeps_day and stops_sun
}

// Days: what only a new day may change.
spec fn App.follows_day_rules(self, before: App, command: Command) -> Bool {
  is_new_day = before.should_start_day(command)

  // No command takes time, and only a new day gives any back.
  keeps_time = @day.ticks == if is_new_day { 0 } else { before.day.ticks }
  loses_no_order = is_new_day or keeps_orders(@day, before.day)

  // A new day starts with the purse that the last one ended with.
  carries_purse = if is_new_day and before.week is some(earlier) {
    @week is some(now) and now.is_morning_after(earlier, before.day) and @day.gain() == 0
  } else {
    @week == before.week
  }

  keeps_time and loses_no_order and carries_purse
}

spec fn App.should_start_day(self, command: Command) -> Bool {
  @mode is :evening and command is :again and @week?.day_number() != 5
}

// What any command does at the pit. Each mode there claims it, which keeps App.handle's proof
// small.
spec fn App.has_worked(self, before: App, command: Command) -> Bool {
  (@week, @refusal, @has_quit) == (before.week, before.refusal, before.has_quit)
    and @day.ticks == before.day.ticks
    and keeps_orders(@day, before.day)
    and @day.job(before.side.other()) == before.day.job(before.side.other())
    and @has_bought(before.purchase_for(command), before)
    and (@mode is :offering_sale(_)) == (command is :confirm and before.should_offer_sale())
    and (@mode is :creasing(_)) == before.should_crease(command)
    and (@mode is :offering_fresh_cloth) == (command is :discard and before.can_buy_cloth())
    and (@mode is :reading(_)) == (command is :pause | :quit)
    and (command is not :pause | :quit or (@mode is :reading(none) and @day == before.day))
    and if before.should_sell(command) {
      @has_sold_held(before)
    } else {
      @day.sales == before.day.sales
        and @side == before.side_after(command)
        and if before.day.job(before.side) is some(job) {
          @day.job(before.side) == before.job_after(command, job)
        }
    }
}

// Time: the terms that App.tick's claims use.
spec fn App.is_offered_cloth_turning_green(self) -> Bool {
  @mode is :offering_sale(_) and @day.job(@side) is some(job) and job.cloth.after_tick().is_green()
}

// Only the day has changed, and perhaps a refusal, which stays to be read for as long as it's true.
spec fn App.has_only_waited(self, before: App) -> Bool {
  self == App { ..before, day: @day, refusal: @refusal }
    and if App { ..self, refusal: before.refusal }.is_refusal_true() { @refusal == before.refusal }
}

// Whether the reason that's shown at the pit, if there is one, fits how things now stand.
spec fn App.is_refusal_true(self) -> Bool {
  reason = @refusal else return true
  not @is_at_pit() or match reason {
    :after_sunset => @day.is_sunset()
    :empty_rope => @day.job(@side) is none
    :too_short => @day.job(@side) is not none
    :pit_full => @day.job(@side.other()) is some(job) and job.cloth.depth > 0
    :no_last_move => @day.job(@side) is some(job) and job.cloth.before_last_move is none
    :still_green => @day.job(@side) is some(job) and job.cloth.is_green()
    :too_dear(cost) => @week is some(this_week) and cost > this_week.balance(@day)
    :needs_no_dips => @day.job(@side) is some(job) and job.dips_left() == 0
    :beyond_aired_dips => @day.job(@side) is some(job) and job.dips_left() is none
    :still_white => @day.job(@side) is some(job) and job.cloth.is_white()
  }
}
