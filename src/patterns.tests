import ./cloth { Cloth }

test "the master's method makes each pattern exactly" {
  pattern = each(Pattern.all)
  var piece = Cloth.new()
  for move in method(pattern) {
    piece = piece.after_move(move) else panic("the move was refused")
    if move is not :hang(_) { continue }
    for _ in 0..30 { piece = piece.after_tick() }
    piece = piece.after_move(:hang(0)) else panic("it couldn't be lifted")
    for _ in 0..50 { piece = piece.after_tick() }
  }

  expect piece.bands() == pattern.bands
}

test "no two patterns look alike" {
  pattern = each(Pattern.all)
  expect Pattern.all.count(other => other.bands == pattern.bands) == 1
}
