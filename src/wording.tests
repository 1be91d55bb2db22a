import ./cloth { Depth }
import ./dips
import ./helpers/cloths { after_moves, aired, moved, soaked }
import ./helpers/player { Player }
import ./orders { Order }

test "every order's name and hint fit on the screen" {
  pattern = each(Pattern.all)
  var player = Player.at_pit(App.with_pile([Order { customer: :danladi, design: :named(pattern) }]))
  player.press("h")
  expect player.sees("Danladi: {pattern.title}")
  expect player.sees(word_hint(pattern))
}

// Each is a fold, if the cloth allows it, a soaking, and whether that's aired before the next.
type Soakings = List<(Depth, Depth, Bool)> where it.size <= 4

test "the advice never denies a way that the player then takes" (soakings: Soakings) {
  var piece = Cloth.new(), stages = List<Cloth>()
  for (flap, depth, is_aired) in soakings {
    stages.push(piece)
    flat = moved(piece, :unfold)
    folded = flat.after_move(:fold(flap)) else flat
    piece = soaked(folded, min(depth, folded.folding.height))
    if is_aired { piece = aired(piece) }
  }

  // The customer wants just what came of them, so it was within reach at every stage.
  wanted: dips.Wanted = aired(piece).bands()
  for i, stage_cloth in stages {
    words = word_advice(advise(stage_cloth, wanted), stage_cloth)
    if words.starts_with("No dips") {
      expect words.ends_with("if each is aired before the next.")
      expect stages[i..].any(later => later.is_green())
    }
  }
}

test "the longest advice fits on the screen" {
  set_time_limit(120s)
  piece = soaked(Cloth.new(), 8)

  // With one dip left there's no choice of dip, so these take the most moves.
  routes = dips.routes_from(piece.folding)
  var goals = Set<dips.Wanted>()
  for route in routes {
    for depth in 1..=8 {
      var goal: cloth.Bands = [1; 8]
      for i, level in route.folding.levels {
        if level < depth { goal[i] = 2 }
      }

      goals.add(goal)
    }
  }

  for route in routes {
    folded = after_moves(piece, route.moves)
    for wanted in goals {
      words = word_advice(advise(folded, wanted), folded)
      expect words.starts_with("Air first. 1 dip left.") and words.size < 80
    }
  }
}
