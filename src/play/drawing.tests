// That the screen shows the cloths as they are, and can always be drawn.
import ../afternoon { Side }
import ../helpers/player { Player, card_line, letters_on }
import ../helpers/random_play { RopeTurns }
import ../helpers/typing { down, up }

test "a screen of any size can be drawn" (columns: u8, rows: u8) {
  var player = Player.with_orders()
  player.session.resize((Int(columns), Int(rows)))
  _ = player.screen()
}

test "the screen shows both cloths as they are, however they're folded" (turns: RopeTurns) {
  var player = Player.with_orders([:durbar, :night_market])
  for turn in turns {
    turn.play(edit player)
    screen = player.screen()
    var below_surface = 0
    for side in Side.all {
      job = player.state.day.job(side) else panic("the cloth left its rope")
      rows = List.filled_by(19, row => letters_on(screen, side, row))
      expect rows[1..].join("").size == 8
      below_surface += rows[11..].join("").size
      for i, piece in job.cloth.strips {
        letter = "abcdefgh"[i..i + 1]
        expect rows[10 + job.cloth.depth - job.cloth.folding.levels[i]].contains(letter)
        expect card_line(screen, side, i)
          .starts_with("{letter} {job.order.design.bands()[i]} {piece.shade}")
      }
    }

    expect screen.contains("{below_surface} of 8 strips in the dye")
  }
}

// A player for each way that the left cloth can be folded.
fn every_folding() -> List<Player> {
  var players: List<Player> = [Player.with_orders()], done = 0
  while done < players.size {
    for keys in ["r", "f1", "f2", "f3", "f4", "f5", "f6", "f7"] {
      var next = copy players[done]
      next.press(keys + " ")
      folding = next.state.day.left?.cloth.folding
      if players.all(known => known.state.day.left?.cloth.folding != folding) { players.push(next) }
    }

    done += 1
  }

  players
}

test "every bundle that can be folded is drawn whole, at every depth and crease" {
  set_time_limit(120s)
  var players = every_folding()
  expect players.size == 183
  for edit player in players {
    for keys in List.filled(8, down) + ["f"] + List.filled(3, down) + List.filled(6, up) {
      player.session.send_keys(keys)
      screen = player.screen()
      letters = List.filled_by(18, row => letters_on(screen, :left, row + 1)).join("")
      expect letters.bytes.sorted() == "abcdefgh".bytes
    }
  }
}
