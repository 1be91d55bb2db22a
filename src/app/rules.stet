// The rules that an App is proved to follow. They're written apart from the code that they check,
// and mustn't share its helpers.
part of app

// Whether the reason that's shown at the pit, if there is one, fits how things now stand.
spec fn App.is_refusal_true(self) -> Bool {
  reason = @refusal else return true
  not @is_at_pit() or match reason {
    :after_sunset => @day.is_sunset()
    :empty_rope => @day.job(@side) is none
    :too_short => @day.job(@side) is not none
    :pit_full => @day.job(@side.other()) is some(job) and job.cloth.depth > 0
    :no_last_move => @day.job(@side) is some(job) and job.cloth.before_last_move is none
    :still_green => @day.job(@side) is some(job) and job.cloth.is_green()
    :too_dear(cost) => @week is some(this_week) and cost > this_week.balance(@day)
    :needs_no_dips => @day.job(@side) is some(job) and job.dips_left() == 0
    :beyond_aired_dips => @day.job(@side) is some(job) and job.dips_left() is none
    :still_white => @day.job(@side) is some(job) and job.cloth.is_white()
  }
}

// Whether a sale gives this cloth to this order's customer, with each strip in its original place.
spec fn is_sale_of(sale: Sale, order: Order, piece: Cloth) -> Bool {
  sale.order == order and every i in 0..strip_count { sale.dyed[i] == piece.strips[i].shade }
}

// Whether the held cloth has been sold and is being shown.
spec fn App.has_sold_held(self, before: App) -> Bool {
  job = before.day.job(before.side) else return false
  @mode is :unfolding(sale, 0)
    and is_sale_of(sale, job.order, job.cloth)
    and @day.sales == before.day.sales + [sale]
}

// Enter sells an exact cloth, and `y` answers the question about any other.
spec fn App.should_sell(self, command: Command) -> Bool {
  job = @day.job(@side) else return false
  not job.cloth.is_green() and match command {
    :confirm =>
      @mode is :working | :offering_fresh_cloth and job.cloth.bands() == job.order.design.bands()
    :yes => @mode is :offering_sale(_)
    else => false
  }
}

spec fn App.should_offer_sale(self) -> Bool {
  job = @day.job(@side) else return false
  @mode is :working | :offering_sale(_) | :offering_fresh_cloth
    and not job.cloth.is_green()
    and job.cloth.bands() != job.order.design.bands()
}

// Whether the next digit will fold the cloth, and not dip it. That lasts from `f` until the cloth
// is folded, or the player does something else.
spec fn App.should_crease(self, command: Command) -> Bool {
  height = @day.job(@side)?.cloth.folding.height else 0
  match (@mode, command) {
    (:working | :offering_sale(_) | :offering_fresh_cloth, :fold) => height > 1
    (:creasing(_), :up | :down) => true
    (:creasing(_), :number(flap)) => flap >= height
    else => false
  }
}

// The move that a command asks of the held cloth.
spec fn App.move_for(self, command: Command, held: Cloth) -> Move? {
  if not @is_at_pit() { return none }
  match (@mode, command) {
    (:creasing(flap), :fold | :confirm) => :fold(flap)
    (:creasing(_), :up | :down | :number(0)) => none
    (:creasing(_), :number(flap)) => :fold(flap)
    (_, :up) => :hang(max(held.depth - 1, 0))
    (_, :down) => :hang(min(held.depth + 1, held.folding.height))
    (_, :number(depth)) => :hang(depth)
    (_, :fold) if held.folding.height > 1 => :hang(0)
    (_, :reverse) => :reverse
    (_, :unfold) => :unfold
    else => none
  }
}

spec fn App.can_buy_cloth(self) -> Bool {
  @is_at_pit()
    and @week is some(this_week)
    and this_week.balance(@day) >= 10
    and @day.job(@side) is some(job)
    and not job.cloth.is_white()
}

// Only `h` buys advice, and only a `y` to the question about it buys a fresh cloth.
spec fn App.purchase_for(self, command: Command) -> Purchase? {
  purse = (try @week).balance(@day)
  job = try @day.job(@side)
  match command {
    :hint if @is_at_pit() and job.can_buy_advice(purse) => :advice(job.order)
    :yes if @mode is :offering_fresh_cloth and @can_buy_cloth() => :fresh_cloth
    else => none
  }
}

spec fn App.advice_after(self, command: Command, held: Job) -> AdviceState {
  if command is not :hint or not @is_at_pit() or @week is none { return held.advice }
  match held.advice {
    :unpaid => if @purchase_for(command) is none { :unpaid } else { :shown }
    :shown => :hidden
    :hidden => :shown
  }
}

// This is none if the command asks for no move, or for one that the cloth can't make or take back.
spec fn App.cloth_asked_for(self, command: Command, held: Cloth) -> Cloth? {
  if command is :take_back and @is_at_pit() { return held.taken_back() }
  held.after_move(try @move_for(command, held))
}

// The held cloth after a command. It moves if it's asked to, is able to and has room.
spec fn App.cloth_after(self, command: Command, held: Cloth) -> Cloth {
  if @purchase_for(command) is some(:fresh_cloth) { return Cloth.new() }
  moved = @cloth_asked_for(command, held) else return held
  beside = @day.job(@side.other())?.cloth.strips_in_dye() else 0
  if moved.strips_in_dye() + beside <= 8 { moved } else { held }
}

spec fn App.job_after(self, command: Command, held: Job) -> Job {
  Job { ..held, cloth: @cloth_after(command, held.cloth), advice: @advice_after(command, held) }
}

spec fn App.has_bought(self, wanted: Purchase?, before: App) -> Bool {
  purchase = wanted else return @day.purchases == before.day.purchases
  @day.purchases == before.day.purchases + [purchase]
}

spec fn App.side_after(self, command: Command) -> Side {
  match command {
    :choose(side) => side
    :switch => @side.other()
    else => @side
  }
}

// What any command does at the pit. Each mode there claims it, which keeps App.handle's proof
// small.
spec fn App.has_worked(self, before: App, command: Command) -> Bool {
  (@week, @refusal, @has_quit) == (before.week, before.refusal, before.has_quit)
    and @day.ticks == before.day.ticks
    and keeps_orders(@day, before.day)
    and @day.job(before.side.other()) == before.day.job(before.side.other())
    and @has_bought(before.purchase_for(command), before)
    and (@mode is :offering_sale(_)) == (command is :confirm and before.should_offer_sale())
    and (@mode is :creasing(_)) == before.should_crease(command)
    and (@mode is :offering_fresh_cloth) == (command is :discard and before.can_buy_cloth())
    and (@mode is :reading(_)) == (command is :pause | :quit)
    and (command is not :pause | :quit or (@mode is :reading(none) and @day == before.day))
    and if before.should_sell(command) {
      @has_sold_held(before)
    } else {
      @day.sales == before.day.sales
        and @side == before.side_after(command)
        and if before.day.job(before.side) is some(job) {
          @day.job(before.side) == before.job_after(command, job)
        }
    }
}
