// The master's advice on a cloth as it stands. It counts green as already aired.
import ./cloth { Bands, Cloth, Depth }
import ./dips { Route, Wanted }
import ./folding { Folding }
import ./strip { darkest }

// `left` counts this dip too.
pub data Dip { left: u8, route: Route, depth: Depth }

// A cloth is `beyond_aired_dips` if no dips can make it exact when each is aired before the next.
// Two soakings that share an airing may still do so.
pub type Advice = finished | beyond_aired_dips | next(Dip)

// Returns none if no dips can make the cloth exact, if each is aired before the next.
pub fn dips_left(piece: Cloth, wanted: Wanted) -> u8? {
  dips.fewest(piece.bands_when_aired(), wanted)
}

// Of the dips that begin a shortest way, this chooses one that takes the fewest moves.
pub fn advise(piece: Cloth, wanted: Wanted) -> Advice {
  claim (result is :beyond_aired_dips) == (dips_left(piece, wanted) is none)
  claim (result is :finished) == (dips_left(piece, wanted) == 0)

  // The moves and the dip can be made, and leave one dip fewer.
  claim if result is :next(dip) {
    dip.left == dips_left(piece, wanted)
      and dips.folding_after(piece.folding, dip.route.moves) == dip.route.folding
      and 1 <= dip.depth <= dip.route.folding.height
      and dips.fewest(after_dip(piece.bands_when_aired(), dip.route.folding, dip.depth), wanted)
        == dip.left - 1
  }

  left = dips_left(piece, wanted) else return :beyond_aired_dips
  if left == 0 { return :finished }

  aired = piece.bands_when_aired()
  for route in dips.routes_from(piece.folding) {
    for depth in 1..=route.folding.height {
      if dips.fewest(after_dip(aired, route.folding, depth), wanted) == left - 1 {
        return :next(Dip { left, route, depth })
      }
    }
  }

  panic("a way has no first dip")
}

fn after_dip(dyed: Bands, folds: Folding, depth: Depth) -> Bands {
  claim every i in 0..8 {
    result[i] == if folds.levels[i] < depth { min(dyed[i] + 1, 5) } else { dyed[i] }
  }

  var darker = dyed
  for i, level in folds.levels {
    if level < depth { darker[i] = min(dyed[i] + 1, darkest) }
  }

  darker
}
