// How one strip of cloth takes the dye. It turns green as it soaks, and the green turns blue in the
// air. Time passes in ticks.
import bytes { Bytes }

pub const tick_time = 100ms

// A soaking or an airing counts only if it lasts this long without a break.
pub const soak_ticks = 30
pub const air_ticks = 50

// A strip that's left in the dye this long takes up two shades. Two short dips are quicker.
pub const steep_ticks = 150

claim tick_time * soak_ticks == 3s
  and tick_time * air_ticks == 5s
  and tick_time * steep_ticks == 15s

pub const darkest = 5

// 0 is undyed.
pub type Shade = Int where 0 <= it <= darkest

pub type Strip {
  pub readonly shade: Shade = 0,
  // The shades that it will gain when it has aired.
  pub readonly green: Int where 0 <= it <= 2 = 0,
  // How long it has been in the dye without a break.
  pub readonly soaked: Int where 0 <= it <= steep_ticks = 0,
  // How long its green has been in the air without a break.
  pub readonly aired: Int where 0 <= it < air_ticks = 0,
}

pub Strip is Bytes

pub fn Strip.new() -> Strip { Strip {} }

// Returns the strip once a move has left it in the dye or in the air. That ends the other count at
// once, since a second move may put it back before the next tick.
pub fn Strip.placed(self, is_in_dye: Bool) -> Strip {
  claim result.shade == @shade and result.green == @green
  claim result.soaked == if is_in_dye { @soaked } else { 0 }
  claim result.aired == if is_in_dye { 0 } else { @aired }

  if is_in_dye { Strip { ..self, aired: 0 } } else { Strip { ..self, soaked: 0 } }
}

// Returns the strip as it is one tick later.
pub fn Strip.after_tick(self, is_in_dye: Bool) -> Strip {
  claim result.shade >= @shade

  // It darkens only as an airing finishes, and then by the green that it held.
  claim if not is_in_dye and @green > 0 and @aired + 1 == air_ticks {
    result.shade == min(@shade + @green, darkest) and result.green == 0
  } else {
    result.shade == @shade and result.green >= @green
  }

  // It gains green only by a finished soaking.
  claim if result.green > @green { is_in_dye and result.soaked >= soak_ticks }
  claim if result.green == 2 and @green < 2 { result.soaked == steep_ticks }
  claim if result.soaked >= soak_ticks { result.green > 0 }
  claim if result.soaked == steep_ticks { result.green == 2 }

  // A break starts either count again.
  claim result.soaked == if is_in_dye { min(@soaked + 1, steep_ticks) } else { 0 }
  claim result.aired == if is_in_dye or result.green == 0 { 0 } else { @aired + 1 }

  if is_in_dye { @after_soaking() } else { @after_airing() }
}

fn Strip.after_soaking(self) -> Strip {
  soaked = min(@soaked + 1, steep_ticks)
  taken_up = if soaked == steep_ticks { 2 } else if soaked >= soak_ticks { 1 } else { 0 }
  Strip { shade: @shade, green: max(@green, taken_up), soaked }
}

fn Strip.after_airing(self) -> Strip {
  if @green == 0 { return Strip { shade: @shade } }
  if @aired + 1 < air_ticks {
    return Strip { shade: @shade, green: @green, aired: @aired + 1 }
  }

  Strip { shade: @shade_when_aired() }
}

pub fn Strip.shade_when_aired(self) -> Shade { min(@shade + @green, darkest) }
