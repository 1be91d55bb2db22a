fn after_ticks(piece: Strip, ticks: Int, is_in_dye: Bool) -> Strip {
  var later = piece
  for _ in 0..ticks { later = later.after_tick(is_in_dye) }
  later
}

fn shades_promised(words: Str) -> Int {
  match words.cut(' ').0 {
    "soak" => 0
    "lift" | "lift!" => 1
    "steeped" => 2
    else => panic("that isn't said of a strip in the dye")
  }
}

// Each dip is some ticks in the air, and then some in the dye.
test "a soaking strip's card says what lifting it now would give" (dips: List<(u8, u8)>) {
  var piece = Strip.new()
  for (lifted, lowered) in dips {
    piece = after_ticks(piece, lifted, is_in_dye: false)
    for _ in 0..lowered {
      piece = piece.after_tick(is_in_dye: true)
      promised = piece.shade + shades_promised(status(piece, 0).0)
      expect after_ticks(piece, 50, is_in_dye: false).shade == min(promised, 5)
    }
  }
}
