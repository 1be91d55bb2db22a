// What's kept of an App when its week is saved, and when a save is due.
part of app

// Returns none unless this is a week.
pub fn App.to_saved(self) -> SavedWeek? {
  place: Place = match @mode {
    :reading(none) | :working | :creasing(_) | :offering_sale(_) | :offering_fresh_cloth => :pit
    :reading(some(_)) | :unfolding(_, _) => :customer
    :evening => :evening
    :ledger => :ledger
  }

  SavedWeek { seed: @seed, week: try @week, day: @day, side: @side, place }
}

// Returns none if the purse is negative, or the player couldn't have been at that place then.
pub fn App.reopened(kept: SavedWeek) -> App? {
  day = kept.day
  if kept.week.purse(day) < 0 { return none }
  is_day_over = day.left is none and day.right is none
  mode: Mode = match kept.place {
    :pit if not day.is_sunset() => :reading(none)
    :customer => :reading(try day.sales.last())
    :evening if is_day_over => :evening
    :ledger if is_day_over and kept.week.day_number() == last_day => :ledger
    else => return none
  }

  App { seed: kept.seed, week: kept.week, day, side: kept.side, mode }
}

// Stopping and reopening a week is the same as pausing it.
pub proof fn reopens_as_it_was(stopped: App) {
  require stopped.week is not none

  claim stopped.to_saved() is some(kept)
    and App.reopened(kept) is some(again)
    and (again.seed, again.week, again.day, again.side)
      == (stopped.seed, stopped.week, stopped.day, stopped.side)
    and again.mode == match stopped.mode {
      :reading(_) | :evening | :ledger => stopped.mode
      :unfolding(sale, _) => :reading(sale)
      else => :reading(none)
    }
}

// Whether there's been a sale, a purchase, a pause or a new day since `before`. The ledger counts
// as a new day.
pub fn App.needs_saving(self, before: App) -> Bool {
  @day.sales.size != before.day.sales.size
    or @day.purchases.size != before.day.purchases.size
    or @week != before.week
    or (@mode is :reading(_) | :ledger and @mode != before.mode)
}

pub fn App.note_save(edit self, has_failed: Bool) { @has_save_failed = has_failed }
