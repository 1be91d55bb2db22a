// How a cloth is folded. The strips are numbered from the top of the flat cloth, and a folding only
// says which level each one hangs at. Level 0 is the lowest, and so the first to reach the dye.
import bytes { Bytes }

pub const strip_count = 8

pub type Level = Int where 0 <= it < strip_count
pub type Height = Int where 1 <= it <= strip_count

pub type Folding { pub readonly levels: [Level; strip_count], pub readonly height: Height }
  claim every i in 0..strip_count { @levels[i] < @height }
  // The bundle is just as long as its height says.
  claim any i in 0..strip_count { @levels[i] == 0 }
  claim any i in 0..strip_count { @levels[i] == @height - 1 }
  // The cloth is never torn: each strip hangs next to its neighbor, or against it at a crease.
  claim every i in 1..strip_count { -1 <= @levels[i] - @levels[i - 1] <= 1 }

pub Folding is Bytes

pub fn Folding.flat() -> Folding {
  claim result.height == strip_count
  claim every i in 0..strip_count { result.levels[i] == strip_count - 1 - i }

  Folding { levels: [7, 6, 5, 4, 3, 2, 1, 0], height: strip_count }
}

pub fn Folding.can_fold(self, flap: Int) -> Bool { 0 < flap < @height }

// Brings the lowest `flap` levels up against the rest, so that the crease is now the lowest part.
pub fn Folding.folded(self, flap: Int) -> Folding {
  require @can_fold(flap)

  // Strips that were together stay together, and they're joined by those that were just as far from
  // the crease on its other side.
  claim every i in 0..strip_count {
    every j in 0..strip_count {
      (result.levels[i] == result.levels[j])
        == (@levels[i] == @levels[j] or @levels[i] + @levels[j] == 2 * flap - 1)
    }
  }

  var levels = @levels
  for i, level in @levels { levels[i] = distance_from_crease(level, flap) }
  Folding { levels, height: max(flap, @height - flap) }
}

fn distance_from_crease(level: Level, flap: Height) -> Level {
  if level < flap { flap - 1 - level } else { level - flap }
}

// Turns the bundle upside down, with its folds as they are.
pub fn Folding.reversed(self) -> Folding {
  claim result.height == @height
  claim every i in 0..strip_count { result.levels[i] + @levels[i] == @height - 1 }

  var levels = @levels
  for i, level in @levels { levels[i] = @height - 1 - level }
  Folding { levels, height: @height }
}
