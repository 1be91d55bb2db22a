import codec
import ./app { App }

test "a saved week is refused if it's cut short, added to or has any bit changed" {
  kept = App.new_week(7).to_saved() else panic("it isn't a week")
  whole = encode(kept)
  expect decode(whole) == kept
  expect decode(whole + [0]) is none and decode(whole + whole) is none
  for at in 0..whole.size {
    expect decode(whole[..at]) is none
    for bit in 0..8 {
      var damaged = copy whole
      damaged[at] ^= u8(1 << bit)
      expect decode(damaged) is none
    }
  }
}

// The game wrote this before cloths remembered a move. It's week 7, after h, f, 4, 2, Tab and r.
const week_with_no_last_moves = """
  hZtD5EmyxensKvqBZ/xgwAZVhgZV230rkG+i88c6/oO7Y/rcw96CpA7+PsCgW8FDgMA9ccAcjoOBT59godSCrRf/
  bkgAAQIDBAUGBwgAqASoLPjDoe0Y+AAAAAAAAAAAAAAAAAAAAAAAAAAAAAAAAAAAAAAAAAAAGCNgqAKkDv4+wD7J
  wUOAwKuDwOl6wUOAwJuTwOd8wUOAwBqcwN8LwUOAwHGRwKAVwUOAwD/fwLiAwUOAwJo3wC/pwUOAwCFzwLSXwUOA
  wB9tYcH63IKkDv4+wONFwUOAwHe5g7tj+tzD3oKkDv4+wONFwUOAwHe5wD+Jg4FPn2Ch1IKtF/9uSAMCAQAAAQID
  BAKoBKgs+MOh7Rj4AAAAAAAAAAAAGCMBAAAYIwEAABgjAQAAGCMBAAAAAAAAAAAAB8CyuqRVS0k=
  """

test "a week from before moves could be taken back still opens, with none to take back" {
  contents = codec.from_base64(week_with_no_last_moves) else panic("it isn't base64")
  kept = decode(contents) else panic("it wasn't read")
  state = App.reopened(kept) else panic("it wasn't reopened")
  expect state.seed == 7 and state.side is :right and kept.week.purse(state.day) == 16
  (some(left), some(right)) =
    (state.day.left?.cloth, state.day.right?.cloth) else panic("a rope is empty")
  expect left.folding.height == 4 and left.depth == 2 and left.is_green()
  expect right.folding.levels == [0, 1, 2, 3, 4, 5, 6, 7]
  expect left.taken_back() is none and right.taken_back() is none
}
