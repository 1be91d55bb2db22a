// A cloth on its rope: its strips, how they're folded, and how deep the bundle hangs.
import bytes { Bytes }
import ./folding { Folding, strip_count }
import ./strip { Shade, Strip }

// The shade of each strip, from the top of the flat cloth.
pub type Bands = [Shade; strip_count]

// How many of the bundle's levels are in the dye.
pub type Depth = Int where 0 <= it <= strip_count

// What the dyer's hands can do. A fold names how many levels are brought up from the bottom.
pub type Move = hang(Depth) | fold(Depth) | reverse | unfold

// How a cloth hangs. Its folding also says which way up it is.
pub type Position { pub readonly folding: Folding, pub readonly depth: Depth }
  claim @depth <= @folding.height

pub Position is Bytes

// The strips stay in their original order, however they're folded.
pub type Cloth {
  pub readonly strips: [Strip; strip_count],
  pub readonly folding: Folding,
  pub readonly depth: Depth,
  // This is none if there's no move to take back.
  pub readonly before_last_move: Position? = none,
}
  claim @depth <= @folding.height
  // No part of a soaking survives a moment in the air, and no part of an airing one in the dye.
  claim every i in 0..strip_count {
    if @folding.levels[i] < @depth { @strips[i].aired == 0 } else { @strips[i].soaked == 0 }
  }

pub Cloth is Bytes

pub fn Cloth.new() -> Cloth {
  claim result.depth == 0 and is_in_original_order(result.folding)
  claim every strip in result.strips { strip.shade == 0 and strip.green == 0 }
  claim result.before_last_move is none

  Cloth { strips: [Strip.new(); strip_count], folding: Folding.flat(), depth: 0 }
}

pub fn Cloth.position(self) -> Position { Position { folding: @folding, depth: @depth } }

pub fn Cloth.is_in_dye(self, strip: Int) -> Bool {
  require 0 <= strip < strip_count

  @folding.levels[strip] < @depth
}

pub fn Cloth.strips_in_dye(self) -> Int {
  // Every layer of a bundle takes up room, and nothing above the surface does.
  claim result == range_list(0, strip_count).count(i => @folding.levels[i] < @depth)
  claim (result == 0) == (@depth == 0)
  claim (result == strip_count) == (@depth == @folding.height)

  @folding.levels.count(level => level < @depth)
}

pub fn Cloth.bands(self) -> Bands {
  claim every i in 0..strip_count { result[i] == @strips[i].shade }

  var bands: Bands = [0; strip_count]
  for i, strip in @strips { bands[i] = strip.shade }
  bands
}

pub fn Cloth.bands_when_aired(self) -> Bands {
  claim every i in 0..strip_count { result[i] == @strips[i].shade_when_aired() }

  var bands: Bands = [0; strip_count]
  for i, strip in @strips { bands[i] = strip.shade_when_aired() }
  bands
}

pub fn Cloth.is_green(self) -> Bool {
  // One green strip is enough, in the dye or out of it.
  claim result == any i in 0..strip_count { @strips[i].green != 0 }

  @strips.any(strip => strip.green > 0)
}

pub fn Cloth.is_white(self) -> Bool {
  claim result == every i in 0..strip_count { @strips[i].shade == 0 and @strips[i].green == 0 }

  @bands_when_aired() == [0; strip_count]
}

// The levels above the crease drop to the bottom, and those below it come up upside down.
spec fn is_folded_at(now: Folding, before: Folding, flap: Int) -> Bool {
  every i in 0..strip_count {
    before.levels[i] == flap + now.levels[i] or before.levels[i] == flap - 1 - now.levels[i]
  }
}

spec fn is_upside_down(now: Folding, before: Folding) -> Bool {
  every i in 0..strip_count { now.levels[i] + before.levels[i] == before.height - 1 }
}

spec fn is_in_original_order(folding: Folding) -> Bool {
  every i in 0..strip_count { folding.levels[i] == strip_count - 1 - i }
}

pub spec fn Cloth.hangs_like(self, other: Cloth) -> Bool {
  @folding == other.folding and @depth == other.depth
}

// Returns the cloth after a move, or none if the bundle is too short for it. The cloth is lifted
// clear of the dye to fold, reverse or unfold it.
pub fn Cloth.after_move(self, move: Move) -> Cloth? {
  // Handling a cloth doesn't dye it, bleach it or shuffle its strips. It only interrupts those that
  // it takes into or out of the dye.
  claim if result is some(moved) {
    every i in 0..strip_count {
      moved.strips[i] == @strips[i].placed(moved.folding.levels[i] < moved.depth)
    }
  }

  // A move is refused only if the bundle is too short for it.
  claim (result is not none) == match move {
    :hang(depth) => depth <= @folding.height
    :fold(flap) => 0 < flap < @folding.height
    :reverse | :unfold => true
  }

  claim if result is some(moved) {
    match move {
      :hang(depth) => moved.depth == depth and moved.folding == @folding
      :fold(flap) => moved.depth == 0 and is_folded_at(moved.folding, @folding, flap)
      :reverse => moved.depth == 0 and is_upside_down(moved.folding, @folding)
      :unfold => moved.depth == 0 and is_in_original_order(moved.folding)
    }
  }

  // A fold joins just the strips that mirror each other across the crease.
  claim if move is :fold(flap) and result is some(moved) {
    every i in 0..strip_count {
      every j in 0..strip_count {
        (moved.folding.levels[i] == moved.folding.levels[j])
          == (@folding.levels[i] == @folding.levels[j]
            or @folding.levels[i] + @folding.levels[j] == 2 * flap - 1)
      }
    }
  }

  // Only unfolding parts strips that are folded together.
  claim if move is not :unfold and result is some(moved) {
    every i in 0..strip_count {
      every j in 0..strip_count {
        if @folding.levels[i] == @folding.levels[j] {
          moved.folding.levels[i] == moved.folding.levels[j]
        }
      }
    }
  }

  // It becomes the last move, unless it leaves the cloth hanging as it was.
  claim if result is some(moved) {
    if moved.hangs_like(self) {
      moved.before_last_move == @before_last_move
    } else {
      moved.taken_back() is some(restored) and restored.hangs_like(self)
    }
  }

  match move {
    :hang(depth) => if depth <= @folding.height { @moved_to(@folding, depth) } else { none }
    :fold(flap) => if @folding.can_fold(flap) { @moved_to(@folding.folded(flap), 0) } else { none }
    :reverse => @moved_to(@folding.reversed(), 0)
    :unfold => @moved_to(Folding.flat(), 0)
  }
}

// Leaving the cloth as it hung doesn't count as its last move.
fn Cloth.moved_to(self, folding: Folding, depth: Depth) -> Cloth {
  proved require depth <= folding.height

  position = Position { folding, depth }
  if position == @position() { self } else { @rehung(position, before_last_move: @position()) }
}

// Returns the cloth with its last move taken back, or none if it has no last move.
pub fn Cloth.taken_back(self) -> Cloth? {
  claim result?.position() == @before_last_move

  // The move is used up, and no dye or lost time comes back with it.
  claim if result is some(restored) {
    restored.before_last_move is none and every i in 0..strip_count {
      restored.strips[i] == @strips[i].placed(restored.folding.levels[i] < restored.depth)
    }
  }

  @rehung(try @before_last_move, before_last_move: none)
}

fn Cloth.rehung(self, position: Position, before_last_move: Position?) -> Cloth {
  Position { folding, depth } = position
  var strips = @strips
  for i, strip in @strips { strips[i] = strip.placed(folding.levels[i] < depth) }
  Cloth { strips, folding, depth, before_last_move }
}

pub fn Cloth.after_tick(self) -> Cloth {
  claim result.folding == @folding and result.depth == @depth
  claim result.before_last_move == @before_last_move

  // What happens to a strip depends on that strip and its level alone.
  claim every i in 0..strip_count {
    result.strips[i] == @strips[i].after_tick(@folding.levels[i] < @depth)
  }

  claim every i in 0..strip_count { result.strips[i].shade >= @strips[i].shade }

  var strips = @strips
  for i, strip in @strips { strips[i] = strip.after_tick(@is_in_dye(i)) }
  Cloth { ..self, strips }
}
