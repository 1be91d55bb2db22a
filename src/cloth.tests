import ./helpers/cloths { after_moves, after_ticks, aired, dipped, hung_for, moved, soaked }

test "dips of different depths make steps of blue" {
  var cloth = dipped(Cloth.new(), 5)
  cloth = dipped(cloth, 2)
  expect cloth.bands() == [0, 0, 0, 1, 1, 1, 2, 2]
}

test "a reversed cloth is dyed from its top" {
  var cloth = moved(Cloth.new(), :reverse)
  cloth = dipped(cloth, 3)
  expect cloth.bands() == [1, 1, 1, 0, 0, 0, 0, 0]
}

test "strips that are folded together are dyed together, and unfold to their own places" {
  var cloth = moved(Cloth.new(), :fold(3))
  cloth = dipped(cloth, 1)
  cloth = moved(cloth, :unfold)
  expect cloth.bands() == [0, 0, 0, 0, 1, 1, 0, 0] and cloth.folding == Folding.flat()
}

test "both ends can share an airing, after a quick lift" {
  var cloth = moved(soaked(Cloth.new(), 2), :hang(0))
  cloth = moved(cloth, :reverse)
  cloth = moved(soaked(cloth, 1), :hang(0))
  expect cloth.is_green()
  cloth = after_ticks(cloth, 50)
  expect cloth.bands() == [1, 0, 0, 0, 0, 0, 1, 1] and not cloth.is_green()
}

test "a cloth is lifted clear to be handled" {
  var cloth = moved(Cloth.new(), :hang(8))
  expect cloth.strips_in_dye() == 8
  cloth = moved(cloth, each(Move.fold(4), Move.reverse, Move.unfold))
  expect cloth.strips_in_dye() == 0
}

test "a bundle can't hang deeper than it's long, or be folded at its edge" {
  cloth = moved(Cloth.new(), :fold(4))
  expect cloth.after_move(each(Move.hang(5), Move.fold(0), Move.fold(4))) is none
}

test "a lift between two ticks starts the soaking again" {
  var cloth = hung_for(Cloth.new(), 8, 29)
  cloth = moved(cloth, each(Move.hang(0), Move.fold(4), Move.reverse, Move.unfold))
  cloth = hung_for(cloth, 4, 29)
  expect not cloth.is_green()
  cloth = after_ticks(cloth, 1)
  expect cloth.is_green()
}

test "a dip between two ticks starts the airing again, for just the strips that went under" {
  var cloth = hung_for(soaked(Cloth.new(), 4), 0, 49)
  cloth = moved(cloth, :hang(1))
  cloth = hung_for(cloth, 0, 49)
  expect cloth.bands() == [0, 0, 0, 0, 1, 1, 1, 0]
  cloth = after_ticks(cloth, 1)
  expect cloth.bands() == [0, 0, 0, 0, 1, 1, 1, 1]
}

test "the strips that stay under go on soaking while the cloth is moved" {
  var cloth = hung_for(Cloth.new(), 4, 29)
  cloth = moved(cloth, :hang(2))
  cloth = hung_for(cloth, 4, 1)
  cloth = aired(cloth)
  expect cloth.bands() == [0, 0, 0, 0, 0, 0, 1, 1]
}

fn undone(piece: Cloth) -> Cloth { piece.taken_back() else panic("there was no move") }

test "any move can be taken back, however long ago it was, but only once" {
  var cloth = Cloth.new()
  expect cloth.taken_back() is none
  cloth = after_moves(cloth, [Move.fold(3), :reverse, :hang(2)])
  before = cloth
  cloth = moved(cloth, each(Move.hang(0), Move.hang(5), Move.fold(1), Move.reverse, Move.unfold))
  cloth = after_ticks(cloth, each(0, 1000))
  cloth = undone(cloth)
  expect cloth.folding == before.folding and cloth.depth == 2 and cloth.taken_back() is none
}

test "leaving a cloth as it hung isn't a move" {
  var cloth = moved(Cloth.new(), each(Move.hang(0), Move.unfold))
  expect cloth.taken_back() is none
  for flap in [4, 2, 1] { cloth = moved(cloth, :fold(flap)) }
  cloth = moved(cloth, each(Move.hang(0), Move.reverse))
  cloth = undone(cloth)
  expect cloth.folding.height == 2
}

test "taking back a dip leaves its dye" {
  var cloth = soaked(Cloth.new(), 3)
  cloth = undone(cloth)
  cloth = after_ticks(cloth, 50)
  expect cloth.bands() == [0, 0, 0, 0, 0, 1, 1, 1]
}

test "taking back a lift doesn't give back the soaking that it interrupted" {
  var cloth = hung_for(Cloth.new(), 4, 29)
  cloth = moved(cloth, :hang(2))
  cloth = undone(cloth)
  cloth = after_ticks(cloth, 29)
  expect cloth.bands_when_aired() == [0, 0, 0, 0, 0, 0, 1, 1]
  cloth = after_ticks(cloth, 1)
  expect cloth.bands_when_aired() == [0, 0, 0, 0, 1, 1, 1, 1]
}
