// Helpers for handling a cloth by itself, with no pit or screen. Each returns the cloth afterward.
import ../cloth { Cloth, Depth, Move }

pub fn moved(piece: Cloth, move: Move) -> Cloth {
  piece.after_move(move) else panic("the move was refused")
}

pub fn after_moves(piece: Cloth, moves: [Move]) -> Cloth {
  var later = piece
  for move in moves { later = moved(later, move) }
  later
}

pub fn after_ticks(piece: Cloth, ticks: Int) -> Cloth {
  var later = piece
  for _ in 0..ticks { later = later.after_tick() }
  later
}

pub fn hung_for(piece: Cloth, depth: Depth, ticks: Int) -> Cloth {
  after_ticks(moved(piece, :hang(depth)), ticks)
}

// It's left in the dye.
pub fn soaked(piece: Cloth, depth: Depth) -> Cloth { hung_for(piece, depth, 30) }

pub fn aired(piece: Cloth) -> Cloth { hung_for(piece, 0, 50) }

pub fn dipped(piece: Cloth, depth: Depth) -> Cloth { aired(soaked(piece, depth)) }
