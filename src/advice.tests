import ./cloth { Move }
import ./patterns { Pattern }

const first_rain: Wanted = [0, 0, 0, 1, 1, 1, 2, 2]

fn Cloth.moved(self, move: Move) -> Cloth { @after_move(move) else panic("the move was refused") }

fn Cloth.hung_for(self, depth: Depth, ticks: Int) -> Cloth {
  var piece = @moved(:hang(depth))
  for _ in 0..ticks { piece = piece.after_tick() }
  piece
}

fn Cloth.dipped(self, depth: Depth) -> Cloth { @hung_for(depth, 30).hung_for(0, 50) }

fn next_dip(piece: Cloth, wanted: Wanted) -> Dip {
  :next(dip) = advise(piece, wanted) else panic("no dip was advised")
  dip
}

test "advice follows the cloth as it stands, and counts green as aired" {
  piece = Cloth.new().dipped(1)
  first = next_dip(piece, first_rain)
  expect first.left == 2 and first.route.moves == [] and first.depth == 2
  last = next_dip(piece.hung_for(2, 30), first_rain)
  expect last.left == 1 and last.route.moves == [:fold(3)] and last.depth == 2
}

test "a steeped strip counts as two shades" {
  steeped = Cloth.new().hung_for(3, 150)
  expect advise(steeped, Pattern.well_water.bands) is :finished
  expect advise(steeped, first_rain) is :spoiled
}

test "a cloth can be spoiled with no strip too dark" {
  expect advise(Cloth.new().dipped(4), first_rain) is :spoiled
}

// Each is a move, and then some ticks.
type Play = List<(Move, u8)>

test "after any play, the advice takes the fewest moves, and is exact in the dips that it said" (
  play: Play,
  way: List<Move>,
) {
  var piece = Cloth.new()
  for (move, ticks) in play {
    moved = piece.after_move(move) else continue
    later = moved.hung_for(moved.depth, ticks)
    if not later.bands_when_aired().has(5) { piece = later }
  }

  // The customer wants what some more dips would make of it.
  var goal = piece.hung_for(0, 50), dips_taken = 0
  for move in way {
    moved = goal.after_move(move) else continue
    later = moved.dipped(moved.depth)
    if later.bands().has(5) { continue }
    if later.bands() != goal.bands() { dips_taken += 1 }
    goal = later
  }

  wanted: Wanted = goal.bands()
  said = dips_left(piece, wanted) else panic("it was called spoiled")
  expect said <= dips_taken
  for left in reverse 1..=said {
    dip = next_dip(piece, wanted)
    expect dip.left == left
    if piece.is_green() { piece = piece.hung_for(0, 50) }
    expect not can_gain(piece, wanted, dip.route.moves.size - 1)
    for move in dip.route.moves { piece = piece.moved(move) }
    piece = piece.dipped(dip.depth)
  }

  expect piece.hung_for(0, 50).bands() == wanted and advise(piece, wanted) is :finished
}

// Whether a dip after at most this many moves leaves fewer dips to make.
fn can_gain(piece: Cloth, wanted: Wanted, moves: Int) -> Bool {
  if moves < 0 { return false }
  now = dips_left(piece, wanted) else return false
  for depth in 1..=piece.folding.height {
    if dips_left(piece.dipped(depth), wanted) is some(later) and later < now { return true }
  }

  handling = [Move.unfold, Move.reverse] + List.filled_by(8, flap => Move.fold(flap))
  handling.any(move => piece.after_move(move) is some(moved) and can_gain(moved, wanted, moves - 1))
}
