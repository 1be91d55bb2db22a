// What's kept of a week, and when a save is due. src/week_file.tests has the file itself.
import ../app { App }
import ../helpers/player { Player }
import ../helpers/random_play { WeekInputs }
import ../saved

test "a sale at sunset needs saving, though no key was pressed" {
  var player = Player.in_week_7()
  before = player.state
  player.skip(299s)
  expect not player.state.needs_saving(before)
  player.skip(1s)
  expect player.state.needs_saving(before)
}

test "after any play, stopping and reopening is the same as pausing" (
  seed: u32,
  inputs: WeekInputs,
) {
  set_time_limit(120s)
  var playing = Player.at_pit(App.new_week(seed))
  for input in inputs {
    input.play(edit playing, (edit player, _, _) => {
      var paused = copy player.state
      if paused.mode is not :reading(_) { paused.handle(:pause) }
      contents = saved.encode(player.state.to_saved() else panic("it isn't a week"))
      expect saved.decode(contents) is some(kept) and App.reopened(kept) == paused
    })
  }
}
