import ./app { App }

test "a saved week is refused if it's cut short, added to or has any bit changed" {
  kept = App.new_week(7).to_saved() else panic("it isn't a week")
  whole = encode(kept)
  expect decode(whole) == kept
  expect decode(whole + [0]) is none and decode(whole + whole) is none
  for at in 0..whole.size {
    expect decode(whole[..at]) is none
    for bit in 0..8 {
      var damaged = copy whole
      damaged[at] ^= u8(1 << bit)
      expect decode(damaged) is none
    }
  }
}
