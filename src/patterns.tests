import ./cloth { Cloth }
import ./helpers/cloths { dipped, moved }

test "the master's method makes each pattern exactly" {
  pattern = each(Pattern.all)
  var piece = Cloth.new()
  for move in method(pattern) {
    piece = if move is :hang(depth) { dipped(piece, depth) } else { moved(piece, move) }
  }

  expect piece.bands() == pattern.bands
}

test "no two patterns look alike" {
  pattern = each(Pattern.all)
  expect Pattern.all.count(other => other.bands == pattern.bands) == 1
}
