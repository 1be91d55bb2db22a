// What each of the player's commands does to an App.
part of app

pub fn App.handle(edit self, command: Command) {
  claim never panics
  claim @follows_handling_rules(old self, command)
  claim @follows_selling_rules(old self, command)
  claim @follows_customer_rules(old self, command)
  claim @follows_buying_rules(old self, command)
  claim @follows_pausing_rules(old self, command)
  claim @follows_day_rules(old self, command)

  @refusal = none
  @obey(command) catch refusal { @refusal = refusal }
}

fn App.obey(edit self, command: Command) {
  match @mode {
    :reading(waiting) => match command {
      :confirm | :cancel | :pause | :number(0) => @mode = if waiting is some(sale) {
        :unfolding(sale, 0)
      } else {
        :working
      }
      :quit => @has_quit = true
      else => {}
    }
    :working => @work(command)
    :creasing(flap) => @choose_crease(flap, command)
    :offering_sale(_) => @answer_sale_offer(command)
    :offering_fresh_cloth => @answer_fresh_cloth_offer(command)
    :unfolding(sale, ticks) => match command {
      :confirm | :cancel if ticks < ticks_to_unfold => @mode = :unfolding(sale, ticks_to_unfold)
      :confirm | :cancel => @mode = carry_on(edit @day)
      :pause | :quit => @mode = :reading(sale)
      else => {}
    }
    :evening => match command {
      :again => @leave_evening()
      :quit => @has_quit = true
      else => {}
    }
    :ledger => if command is :quit { @has_quit = true }
  }
}

fn App.leave_evening(edit self) {
  proved require @mode is :evening

  claim if old @week?.day_number() == 5 {
    self == App { ..old self, mode: :ledger }
  } else {
    @mode is :working
      and @day.ticks == 0
      and @day.sales.is_empty()
      and @day.purchases.is_empty()
      and match old @week {
        some(earlier) => @week is some(now) and now.is_morning_after(earlier, old @day)
        none => @week is none
      }
  }

  this_week = @week else {
    self = App { ..App.new(@seed +% 1), mode: :working }
    return
  }

  if this_week.after(@day) is some(tomorrow) {
    pile = orders.deal_day(@seed, tomorrow.day_number())
    self = App { ..self, week: tomorrow, day: Afternoon.new(pile), mode: :working, side: :left }
  } else {
    @mode = :ledger
  }
}

fn App.work(edit self, command: Command) {
  proved require @mode is :working

  claim @has_worked(old self, command)
  claim if fails Refusal(reason) { App { ..self, refusal: reason }.is_refusal_true() }

  match command {
    :choose(side) => @side = side
    :switch => @side = @side.other()
    :up => @hang_deeper(-1)
    :down => @hang_deeper(1)
    :number(depth) => @move(:hang(depth))
    :fold => @start_fold()
    :reverse => @move(:reverse)
    :unfold => @move(:unfold)
    :take_back => @day.take_back(@side)
    :confirm => @offer_sale()
    :hint if @week is some(this_week) => @day.ask_advice(@side, this_week.purse(@day))
    :hint => @is_hint_shown = not @is_hint_shown
    :discard => @offer_fresh_cloth()
    // The key for quitting is next to the digits, so it only pauses at first.
    :pause | :quit => @mode = :reading(none)
    :yes | :again | :cancel => {}
  }
}

fn App.held_cloth(self) -> Cloth {
  job = @day.job(@side) else fail Refusal.empty_rope
  job.cloth
}

fn App.move(edit self, move: Move) {
  proved require @mode is :working

  @day.make_move(@side, move)
}

// The rope stops when the cloth is clear of the dye, or all of it is under.
fn App.hang_deeper(edit self, levels: Int) {
  proved require @mode is :working

  held = @held_cloth()
  @move(:hang((held.depth + levels).clamp(0, held.folding.height)))
}

// Lifts the cloth, and offers to fold it in half.
fn App.start_fold(edit self) {
  proved require @mode is :working

  folds = @held_cloth().folding
  half = folds.height / 2
  if not folds.can_fold(half) { fail Refusal.too_short }
  @move(:hang(0))
  @mode = :creasing(half)
}

fn App.choose_crease(edit self, flap: Depth, command: Command) {
  proved require @mode == :creasing(flap)

  claim @has_worked(old self, command)
  claim if fails Refusal(reason) { App { ..self, refusal: reason }.is_refusal_true() }

  match command {
    :up => @move_crease(flap + 1)
    :down => @move_crease(flap - 1)
    :number(0) => @mode = :working
    :number(levels) => @finish_fold(levels)
    :fold | :confirm => @finish_fold(flap)
    else => {
      @mode = :working
      @work(command)
    }
  }
}

fn App.move_crease(edit self, flap: Int) {
  proved require @mode is :creasing(_)

  if @held_cloth().folding.can_fold(flap) { @mode = :creasing(flap) }
}

fn App.finish_fold(edit self, flap: Depth) {
  proved require @mode is :creasing(_)

  @day.make_move(@side, :fold(flap))
  @mode = :working
}

// A cloth that isn't right takes a different key, so that a stray Enter can't throw an order away.
fn App.offer_sale(edit self) {
  proved require @mode is :working

  sale = @day.offer(@side)
  if sale.is_exact() { @hand_over(@side) } else { @mode = :offering_sale(sale) }
}

fn App.answer_sale_offer(edit self, command: Command) {
  proved require @mode is :offering_sale(_)

  claim @has_worked(old self, command)
  claim if fails Refusal(reason) { App { ..self, refusal: reason }.is_refusal_true() }

  @mode = :working
  if command is :yes { @hand_over(@side) } else { @work(command) }
}

fn App.offer_fresh_cloth(edit self) {
  proved require @mode is :working

  this_week = @week else return
  @day.check_fresh_cloth(@side, this_week.purse(@day))
  @mode = :offering_fresh_cloth
}

fn App.answer_fresh_cloth_offer(edit self, command: Command) {
  proved require @mode is :offering_fresh_cloth

  claim @has_worked(old self, command)
  claim if fails Refusal(reason) { App { ..self, refusal: reason }.is_refusal_true() }

  this_week = @week else panic("only a week has fresh cloth")
  @mode = :working
  if command is :yes { @day.buy_fresh_cloth(@side, this_week.purse(@day)) } else { @work(command) }
}

fn App.hand_over(edit self, side: Side) {
  @mode = :unfolding(@day.hand_over(side), 0)
  @is_hint_shown = false
  if @day.job(side) is none { @side = side.other() }
}

// Goes back to the pit if there's work and daylight left. After sunset, the cloths that are still
// hanging go to their customers one at a time.
fn carry_on(edit day: Afternoon) -> Mode {
  claim if not old day.is_sunset() { identical(day, old day) }

  side = Side.all.first_where(rope => day.job(rope) is not none) else return :evening
  if not day.is_sunset() { return :working }
  sale = day.hand_over(side) catch _ { panic("a cloth was refused after sunset") }
  :unfolding(sale, 0)
}
