// What dips can do to a cloth, and how few of them make a pattern. A dip is any folding, reversing
// or unfolding, one short soaking at one depth, and a full airing.
import ./cloth { Bands, Cloth, Move }
import ./folding { Folding, strip_count }

pub const darkest_wanted = 4
pub type Wanted = Bands where it.all(shade => shade <= darkest_wanted)

// Some moves, and the folding that they end in.
pub data Route { moves: List<Move>, folding: Folding }

pub spec fn folding_after(start: Folding, moves: [Move]) -> Folding? {
  last = moves.last() else return start
  refolded(try folding_after(start, moves[..moves.size - 1]), last)
}

// Each move of a route does the same to a real cloth.
pub proof fn cloth_folds_alike(piece: Cloth, move: Move) {
  claim if move is not :hang(_) {
    piece.after_move(move)?.folding == refolded(piece.folding, move)
  }
}

// Returns a shortest route to every folding, with the nearest first.
pub fn routes_from(start: Folding) -> List<Route> {
  claim every route in result { folding_after(start, route.moves) == route.folding }

  var routes: List<Route> = [Route { moves: [], folding: start }]
  var seen = Set.of([start.levels]), done = 0
  while done < routes.size {
    invariant every known in routes { folding_after(start, known.moves) == known.folding }

    route = routes[done]
    for move in handling {
      next = refolded(route.folding, move) else continue
      if seen.add(next.levels) {
        routes.push(Route { moves: route.moves + [move], folding: next })
      }
    }

    done += 1
  }

  routes
}

const handling = [Move.unfold, Move.reverse] + List.filled_by(strip_count, flap => Move.fold(flap))

fn refolded(folds: Folding, move: Move) -> Folding? {
  match move {
    :hang(_) => none
    :fold(flap) => if folds.can_fold(flap) { folds.folded(flap) } else { none }
    :reverse => folds.reversed()
    :unfold => Folding.flat()
  }
}

// Returns none if no dips can make the cloth exact, if each is aired before the next.
pub fn fewest(dyed: Bands, wanted: Wanted) -> u8? {
  claim if result is not none {
    every i in 0..strip_count { dyed[i] <= wanted[i] }
  }

  var lacking = 0
  for i in 0..strip_count {
    if dyed[i] > wanted[i] { return none }
    lacking += (wanted[i] - dyed[i]) * place_values[i]
  }

  count = fewest_to_add[lacking]
  if count == impossible { none } else { count }
}

// The shades that a cloth lacks are written as a number, with a digit for each strip.
const base = darkest_wanted + 1
const place_values = List.filled_by(strip_count, i => base.pow(i))

// For each such number, the fewest dips that add just those shades.
const fewest_to_add: List<u8> = count_dips()
const impossible: u8 = 255

// A dip only makes the number larger, so each count is final by the time that it's reached.
fn count_dips() -> List<u8> {
  var counts = List.filled(base.pow(strip_count), impossible)
  counts[0] = 0
  soakings = every_soaking()
  for number in 0..counts.size {
    if counts[number] == impossible { continue }
    full = strips_where(i => number / place_values[i] % base == darkest_wanted)
    for soaking in soakings {
      if (soaking.bits & full.bits) != 0 { continue }
      darker = number + soaking.number
      counts[darker] = min(counts[darker], counts[number] + 1)
    }
  }

  counts
}

// Some of the strips, as a bit for each, and as the number that has one shade on each.
data Strips { bits: Int = 0, number: Int = 0 }

fn strips_where(is_chosen: fn(Int) -> Bool) -> Strips {
  var strips = Strips {}
  for i in 0..strip_count {
    if is_chosen(i) {
      strips.bits += 1 << i
      strips.number += place_values[i]
    }
  }

  strips
}

// Each set of strips that can be in the dye together.
fn every_soaking() -> List<Strips> {
  var soakings = List<Strips>()
  for route in routes_from(Folding.flat()) {
    for depth in 1..=route.folding.height {
      soakings.push_unique(strips_where(i => route.folding.levels[i] < depth))
    }
  }

  soakings
}
