import ./cloth { Move }
import ./helpers/cloths { after_moves, after_ticks, aired, dipped, hung_for, soaked }
import ./patterns { Pattern }

const first_rain: Wanted = [0, 0, 0, 1, 1, 1, 2, 2]

fn next_dip(piece: Cloth, wanted: Wanted) -> Dip {
  :next(dip) = advise(piece, wanted) else panic("no dip was advised")
  dip
}

test "advice follows the cloth as it stands, and counts green as aired" {
  piece = dipped(Cloth.new(), 1)
  first = next_dip(piece, first_rain)
  expect first.left == 2 and first.route.moves == [] and first.depth == 2
  last = next_dip(soaked(piece, 2), first_rain)
  expect last.left == 1 and last.route.moves == [:fold(3)] and last.depth == 2
}

test "a steeped strip counts as two shades" {
  steeped = hung_for(Cloth.new(), 3, 150)
  expect advise(steeped, Pattern.well_water.bands) is :finished
  expect advise(steeped, first_rain) is :beyond_aired_dips
}

test "a cloth can be beyond aired dips with no strip too dark" {
  expect advise(dipped(Cloth.new(), 4), first_rain) is :beyond_aired_dips
}

// Each is a move, and then some ticks.
type Play = List<(Move, u8)>

test "after any play, the advice takes the fewest moves, and is exact in the dips that it said" (
  play: Play,
  way: List<Move>,
) {
  var piece = Cloth.new()
  for (move, ticks) in play {
    moved = piece.after_move(move) else continue
    later = after_ticks(moved, ticks)
    if not later.bands_when_aired().has(5) { piece = later }
  }

  // The customer wants what some more dips would make of it.
  var goal = aired(piece), dips_taken = 0
  for move in way {
    moved = goal.after_move(move) else continue
    later = dipped(moved, moved.depth)
    if later.bands().has(5) { continue }
    if later.bands() != goal.bands() { dips_taken += 1 }
    goal = later
  }

  wanted: Wanted = goal.bands()
  said = dips_left(piece, wanted) else panic("the advice gave up on it")
  expect said <= dips_taken
  for left in reverse 1..=said {
    dip = next_dip(piece, wanted)
    expect dip.left == left
    if piece.is_green() { piece = aired(piece) }
    expect not can_gain(piece, wanted, dip.route.moves.size - 1)
    piece = dipped(after_moves(piece, dip.route.moves), dip.depth)
  }

  expect aired(piece).bands() == wanted and advise(piece, wanted) is :finished
}

// Whether a dip after at most this many moves leaves fewer dips to make.
fn can_gain(piece: Cloth, wanted: Wanted, moves: Int) -> Bool {
  if moves < 0 { return false }
  now = dips_left(piece, wanted) else return false
  for depth in 1..=piece.folding.height {
    if dips_left(dipped(piece, depth), wanted) is some(later) and later < now { return true }
  }

  handling = [Move.unfold, Move.reverse] + List.filled_by(8, flap => Move.fold(flap))
  handling.any(move => piece.after_move(move) is some(moved) and can_gain(moved, wanted, moves - 1))
}
