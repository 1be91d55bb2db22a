fn Cloth.make(edit self, move: Move) { self = @after_move(move) else panic("the move was refused") }

fn Cloth.wait(edit self, ticks: Int) {
  for _ in 0..ticks { self = @after_tick() }
}

fn Cloth.soak(edit self, depth: Depth) {
  @make(:hang(depth))
  @wait(30)
  @make(:hang(0))
}

fn Cloth.dip(edit self, depth: Depth) {
  @soak(depth)
  @wait(50)
}

test "dips of different depths make steps of blue" {
  var cloth = Cloth.new()
  cloth.dip(5)
  cloth.dip(2)
  expect cloth.bands() == [0, 0, 0, 1, 1, 1, 2, 2]
}

test "a reversed cloth is dyed from its top" {
  var cloth = Cloth.new()
  cloth.make(:reverse)
  cloth.dip(3)
  expect cloth.bands() == [1, 1, 1, 0, 0, 0, 0, 0]
}

test "strips that are folded together are dyed together, and unfold to their own places" {
  var cloth = Cloth.new()
  cloth.make(:fold(3))
  cloth.dip(1)
  cloth.make(:unfold)
  expect cloth.bands() == [0, 0, 0, 0, 1, 1, 0, 0] and cloth.folding == Folding.flat()
}

test "both ends can share an airing, after a quick lift" {
  var cloth = Cloth.new()
  cloth.soak(2)
  cloth.make(:reverse)
  cloth.soak(1)
  expect cloth.is_green()
  cloth.wait(50)
  expect cloth.bands() == [1, 0, 0, 0, 0, 0, 1, 1] and not cloth.is_green()
}

test "a cloth is lifted clear to be handled" {
  var cloth = Cloth.new()
  cloth.make(:hang(8))
  expect cloth.strips_in_dye() == 8
  cloth.make(each(Move.fold(4), Move.reverse, Move.unfold))
  expect cloth.strips_in_dye() == 0
}

test "a bundle can't hang deeper than it's long, or be folded at its edge" {
  var cloth = Cloth.new()
  cloth.make(:fold(4))
  expect cloth.after_move(each(Move.hang(5), Move.fold(0), Move.fold(4))) is none
}

test "a lift between two ticks starts the soaking again" {
  var cloth = Cloth.new()
  cloth.make(:hang(8))
  cloth.wait(29)
  cloth.make(each(Move.hang(0), Move.fold(4), Move.reverse, Move.unfold))
  cloth.make(:hang(4))
  cloth.wait(29)
  expect not cloth.is_green()
  cloth.wait(1)
  expect cloth.is_green()
}

test "a dip between two ticks starts the airing again, for just the strips that went under" {
  var cloth = Cloth.new()
  cloth.soak(4)
  cloth.wait(49)
  cloth.make(:hang(1))
  cloth.make(:hang(0))
  cloth.wait(49)
  expect cloth.bands() == [0, 0, 0, 0, 1, 1, 1, 0]
  cloth.wait(1)
  expect cloth.bands() == [0, 0, 0, 0, 1, 1, 1, 1]
}

test "the strips that stay under go on soaking while the cloth is moved" {
  var cloth = Cloth.new()
  cloth.make(:hang(4))
  cloth.wait(29)
  cloth.make(:hang(2))
  cloth.make(:hang(4))
  cloth.wait(1)
  cloth.make(:hang(0))
  cloth.wait(50)
  expect cloth.bands() == [0, 0, 0, 0, 0, 0, 1, 1]
}

fn Cloth.take_back(edit self) { self = @taken_back() else panic("there was no move") }

test "any move can be taken back, however long ago it was, but only once" {
  var cloth = Cloth.new()
  expect cloth.taken_back() is none
  for move in [Move.fold(3), :reverse, :hang(2)] { cloth.make(move) }
  before = cloth
  cloth.make(each(Move.hang(0), Move.hang(5), Move.fold(1), Move.reverse, Move.unfold))
  cloth.wait(each(0, 1000))
  cloth.take_back()
  expect cloth.folding == before.folding and cloth.depth == 2 and cloth.taken_back() is none
}

test "leaving a cloth as it hung isn't a move" {
  var cloth = Cloth.new()
  cloth.make(each(Move.hang(0), Move.unfold))
  expect cloth.taken_back() is none
  for flap in [4, 2, 1] { cloth.make(:fold(flap)) }
  cloth.make(each(Move.hang(0), Move.reverse))
  cloth.take_back()
  expect cloth.folding.height == 2
}

test "taking back a dip leaves its dye" {
  var cloth = Cloth.new()
  cloth.make(:hang(3))
  cloth.wait(30)
  cloth.take_back()
  cloth.wait(50)
  expect cloth.bands() == [0, 0, 0, 0, 0, 1, 1, 1]
}

test "taking back a lift doesn't give back the soaking that it interrupted" {
  var cloth = Cloth.new()
  cloth.make(:hang(4))
  cloth.wait(29)
  cloth.make(:hang(2))
  cloth.take_back()
  cloth.wait(29)
  expect cloth.bands_when_aired() == [0, 0, 0, 0, 0, 0, 1, 1]
  cloth.wait(1)
  expect cloth.bands_when_aired() == [0, 0, 0, 0, 1, 1, 1, 1]
}
