// What the passing of time does to an App.
part of app

// The afternoon waits while the player reads, or a customer looks at a cloth.
pub fn App.tick(edit self) {
  claim never panics
  claim keeps_orders(@day, old @day) and @day.pile == old @day.pile
  claim @week == old @week and @day.purchases == old @day.purchases
  claim if not old @is_at_pit() { @day == old @day }
  claim if old @mode is :reading(_) | :evening | :ledger { self == old self }
  claim if old @mode is :unfolding(sale, ticks) {
    @mode is :unfolding(shown, later) and shown == sale and later == min(ticks + 1, ticks_to_unfold)
  }

  // Time never pauses the game for the player, which would leave it one `q` from its end.
  claim (@mode is :reading(_)) == (old @mode is :reading(_)) and @has_quit == old @has_quit

  // It runs for both cloths at any other time, even over a crease, a question or a hint.
  claim if old @is_at_pit() { @day.ticks == old @day.ticks + 1 }
  claim if old @is_at_pit() {
    every side: Side {
      if @day.job(side) is some(now) {
        old @day.job(side) is some(job) and now == Job { ..job, cloth: job.cloth.after_tick() }
      }
    }
  }

  // Until sunset, time alone sells nothing, and leaves the player where they were, except that it
  // withdraws the offer of a cloth that turns green.
  claim if old @is_at_pit() and not @day.is_sunset() {
    @day.sales == old @day.sales
      and if old @is_offered_cloth_turning_green() {
        self == App { ..old self, day: @day, mode: :working, refusal: :still_green }
      } else {
        @has_only_waited(old self)
      }
  }

  // At sunset, the first cloth goes to its customer as it is.
  claim if not old @day.is_sunset()
      and @day.is_sunset()
      and (old @day.left else old @day.right) is some(job) {
    @mode is :unfolding(sale, 0)
      and @day.sales == old @day.sales + [sale]
      and is_sale_of(sale, job.order, job.cloth.after_tick())
  }

  match @mode {
    :working | :creasing(_) | :offering_sale(_) | :offering_fresh_cloth => {
      @day.tick()
      if @refusal is some(reason)
          and @day.job(@side) is some(job)
          and is_refusal_outdated(reason, job) {
        @refusal = none
      }

      if @day.is_sunset() {
        @mode = carry_on(edit @day)
      } else if @mode is :offering_sale(_)
          and @day.job(@side) is some(job)
          and job.cloth.is_green() {
        self = App { ..self, mode: :working, refusal: :still_green }
      }
    }
    :unfolding(sale, ticks) => @mode = :unfolding(sale, min(ticks + 1, ticks_to_unfold))
    :reading(_) | :evening | :ledger => {}
  }
}

// Whether soaking or airing has made a refusal untrue of the held cloth.
fn is_refusal_outdated(reason: Refusal, held: Job) -> Bool {
  match reason {
    :still_green => not held.cloth.is_green()
    :needs_no_dips => held.dips_left() != 0
    :beyond_aired_dips => held.dips_left() is not none
    :still_white => not held.cloth.is_white()
    :after_sunset | :empty_rope | :too_short | :pit_full | :no_last_move | :too_dear(_) => false
  }
}
