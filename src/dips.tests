import ./helpers/cloths { after_moves }
import ./patterns { Pattern }

const white: Bands = [0; 8]

test fewest {
  white, white                                       => 0
  white, [0, 0, 0, 1, 1, 1, 2, 2]                    => 2
  [0, 0, 0, 0, 0, 0, 0, 1], [0, 0, 0, 1, 1, 1, 2, 2] => 2
  [0, 0, 0, 0, 1, 1, 1, 1], [0, 0, 0, 1, 1, 1, 2, 2] => none
  [1, 0, 0, 0, 0, 0, 0, 0], [0, 0, 0, 1, 1, 1, 2, 2] => none
  [4, 4, 4, 4, 4, 4, 4, 5], [4; 8]                   => none
}

test "no method of the master's has fewer dips" {
  pattern = each(Pattern.all)
  expect fewest(white, pattern.bands) is some(count)
    and count <= patterns.method(pattern).count(move => move is :hang(_))
}

// The model handles a real cloth. For each folding, it returns that cloth and the fewest moves.
fn moves_by_hand(start: Cloth) -> Map<Folding, (Cloth, Int)> {
  moves = [Move.unfold, Move.reverse] + List.filled_by(9, flap => Move.fold(flap))
  var found = Map<Folding, (Cloth, Int)>(), latest: List<Cloth> = [start], count = 0
  while not latest.is_empty() {
    for piece in replace(edit latest, []) {
      if found.has(piece.folding) { continue }
      found[piece.folding] = (piece, count)
      latest.append(moves.filter_map(move => piece.after_move(move)))
    }

    count += 1
  }

  found
}

test "from every folding, the routes reach every other by the fewest moves, nearest first" {
  set_time_limit(120s)
  for _, (start, _) in moves_by_hand(Cloth.new()) {
    (routes, by_hand) = (routes_from(start.folding), moves_by_hand(start))
    expect Set.of(routes.map(route => route.folding)).size == 183 and by_hand.size == 183
    expect routes.map(route => route.moves.size).is_sorted()
    for route in routes {
      piece = after_moves(start, route.moves)
      expect piece.folding == route.folding
        and by_hand.get(piece.folding) is some((_, count))
        and count == route.moves.size
    }
  }
}

test "every count matches trying one dip, then two, and so on" {
  set_time_limit(120s)
  var soakings = Set<List<Int>>()
  for _, (piece, _) in moves_by_hand(Cloth.new()) {
    for depth in 1..=8 {
      hung = piece.after_move(:hang(depth)) else continue
      soakings.add([0, 1, 2, 3, 4, 5, 6, 7].filter(i => hung.is_in_dye(i)))
    }
  }

  var found = Set.of([white]), latest: List<Bands> = [white], count = 0
  while not latest.is_empty() {
    for bands in replace(edit latest, []) {
      expect fewest(white, bands) == u8(count)
      for strips in soakings {
        var darker = bands
        for i in strips { darker[i] += 1 }
        if not darker.has(5) and found.add(darker) { latest.push(darker) }
      }
    }

    count += 1
  }

  expect found.size == 85_205 and fewest_to_add.count(each => each != impossible) == found.size
}
