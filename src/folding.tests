test "folding in half puts the middle lowest and the ends together" {
  half = Folding.flat().folded(4)
  expect half.levels == [3, 2, 1, 0, 0, 1, 2, 3] and half.height == 4
  expect half.folded(2).levels == [1, 0, 0, 1, 1, 0, 0, 1]
}

test "a flap may be shorter or longer than the rest" {
  expect Folding.flat().folded(2).levels == [5, 4, 3, 2, 1, 0, 0, 1]
  expect Folding.flat().folded(7).levels == [0, 0, 1, 2, 3, 4, 5, 6]
}

test "reversing keeps the folds" {
  expect Folding.flat().folded(4).reversed().levels == [0, 1, 2, 3, 3, 2, 1, 0]
}

test "a bundle that's one level high can't be folded" {
  expect not Folding.flat().folded(4).folded(2).folded(1).can_fold(each(0..=8))
}

type Move = fold(Level) | reverse

// The model is a stack of piles from the bottom up, which are picked up and moved as by hand.
test "a folding matches piles of strips that are moved by hand" (moves: List<Move>) {
  var folding = Folding.flat()
  var piles: List<List<Int>> = [[7], [6], [5], [4], [3], [2], [1], [0]]
  for move in moves {
    match move {
      :reverse => {
        folding = folding.reversed()
        piles.reverse()
      }
      :fold(flap) => {
        expect folding.can_fold(flap) == (0 < flap < piles.size)
        if not folding.can_fold(flap) { continue }
        folding = folding.folded(flap)
        var rest = piles.split_off(flap)
        rest.grow_to(max(rest.size, flap), [])
        for level, pile in piles.reversed() { rest[level].extend(pile) }
        piles = rest
      }
    }

    expect folding.height == piles.size
    for level, pile in piles { expect pile.all(strip => folding.levels[strip] == level) }
  }
}
