// Runs whole games on a simulated machine, with a terminal that can stop taking output.
import system { Stdout }
import tasks
import server/scenarios { HostProcess, wait }
import ./app { App, Command }
import ./helpers/machine { on_disk, start_game }
import ./main as program

// `room` is how many more bytes the terminal will take, or none if it isn't stalled.
type Buffer { room: Size? = none }

shared port Line = Buffer { set_room, fit }

with Line = Buffer {}

fn Buffer.set_room(edit self, room: Size?) { @room = room }

// Returns how many of this many bytes it takes now.
fn Buffer.fit(edit self, size: Size) -> Size {
  room = @room else return size
  @room = max(room - size, 0)
  min(room, size)
}

type StallingOutput {}

StallingOutput is Stdout {
  forward flush

  // On a real terminal, this would block every task until the game was killed.
  fn write(self, data: [u8]) {
    if Line.fit(data.size) < data.size { tasks.quit(255) }
    Stdout.write(data)
  }

  fn write_unbuffered(self, data: [u8], more_ms: Int) -> Stdout.write_unbuffered {
    var sent = write_until_canceled(data)
    if 0 < sent < data.size {
      sent += tasks.uncanceled(Duration.from_ms(more_ms), () => write_until_canceled(data[sent..]))
    }

    if sent == data.size { :done } else if sent == 0 { :canceled } else { :torn(sent) }
  }
}

// Returns how many bytes were written.
fn write_until_canceled(data: [u8]) -> Size {
  var sent = 0
  while not tasks.is_canceled() {
    taken = Line.fit(data.size - sent)
    Stdout.write(data[sent..sent + taken])
    sent += taken
    if sent == data.size { break }
    _ = tasks.sleep(10ms)
  }

  sent
}

fn main() -> u8 {
  with Stdout = StallingOutput {} { program.main() }
}

// Starts a new week 7 on a terminal that `Line` can stall.
fn with_stallable_game(scene: fn(HostProcess)) {
  scenarios.run(main, autostart: false, () => scene(start_game("--week week --seed 7")))
}

// A key that handles a cloth, and the command that the model is given for it.
table Handling | key: Str | command: Command {
  dip_at_2     | "2"      | :number(2)
  dip_at_5     | "5"      | :number(5)
  dip_at_8     | "8"      | :number(8)
  lift         | " "      | :number(0)
  reverse      | "r"      | :reverse
  unfold       | "u"      | :unfold
  take_back    | "z"      | :take_back
  switch       | "\t"     | :switch
}

// What's played before the terminal stalls. Each turn is a key, and then some ticks.
type Opening = List<(Handling, Ticks)> where it.size <= 6
type Ticks = Int where 0 <= it <= 35

// Plays the opening in a new week, and returns what the rules make of them.
fn play(game: HostProcess, opening: Opening) -> App {
  var model = App.new_week(7)
  model.handle(:confirm)

  // Keys come halfway between two beats.
  wait(50ms)
  game.type_text("\r")
  for (handling, ticks) in opening {
    game.type_text(handling.key)
    model.handle(handling.command)
    wait(100ms * ticks)
    for _ in 0..ticks { model.tick() }
  }

  wait(1ms)
  model
}

// What else may come between the start of a stall and the signal.
type Meanwhile = nothing | resize | continue_signal | control_c | control_z

fn check_signal_saves(
  opening: Opening,
  room: u16,
  meanwhile: Meanwhile,
  delay: Ticks,
  is_hangup: Bool,
) {
  with_stallable_game(game => {
    var model = play(game, opening)
    Line.set_room(room)
    match meanwhile {
      :nothing => {}
      :resize => game.resize(100, 30)
      :continue_signal => game.signal(:cont)
      :control_c => game.type_text("\x03")
      :control_z => game.type_text("\x1a")
    }

    wait(100ms * delay + 1ms)
    game.signal(if is_hangup { :hup } else { :term })
    expect game.wait_for_exit(15s) is not none

    // The afternoon may have run on until the signal.
    kept = on_disk() else panic("no week")
    ticks_since = kept.day.ticks - model.day.ticks
    expect 0 <= ticks_since <= delay
    for _ in 0..ticks_since { model.tick() }
    expect kept == model.to_saved()
  })
}

test "after any play, a signal saves the week as it stands, wherever the terminal has stalled" (
  opening: Opening,
  room: u16,
  meanwhile: Meanwhile,
  delay: Ticks,
  is_hangup: Bool,
) with scenarios {
  set_time_limit(120s)
  check_signal_saves(opening, room, meanwhile, delay, is_hangup)
}

test "a signal saves the week, whatever else has happened during the stall" with scenarios {
  check_signal_saves(
    [(:dip_at_5, 1)],
    each(0, 10, 40),
    each(Meanwhile.all),
    each(0, 10),
    is_hangup: false,
  )
}

// In each spell, the terminal takes some bytes and then none for some ticks, as a slow link does.
type Spells = List<(u16, Ticks)> where it.size <= 4
type KeysInStall = List<Handling> where it.size <= 4

test "on any link, keys are obeyed in order, and within two seconds of the afternoon" (
  opening: Opening,
  room: u16,
  delay: Ticks,
  keys: KeysInStall,
  spells: Spells,
) with scenarios {
  set_time_limit(120s)
  with_stallable_game(game => {
    var model = play(game, opening)
    Line.set_room(room)
    wait(100ms * delay)
    game.type_text(keys.map(handling => Text(handling.key)).join("") + "p")
    for (taken, ticks) in spells {
      wait(100ms * ticks)
      Line.set_room(taken)
    }

    Line.set_room(none)
    wait(1s)
    kept = on_disk() else panic("no week")
    ticks_since = kept.day.ticks - model.day.ticks
    expect 0 <= ticks_since <= delay + 20
    for _ in 0..ticks_since { model.tick() }
    for handling in keys { model.handle(handling.command) }
    expect kept == model.to_saved()
  })
}

test "the afternoon waits out a stall, goes on by itself, and never makes up the time"
    with scenarios {
  with_stallable_game(game => {
    _ = play(game, [(:dip_at_5, 11)])
    Line.set_room(each(0, 40))
    wait(20s)
    Line.set_room(none)
    wait(3s)
    game.type_text("p")
    wait(1s)

    // The twelfth tick moves the card's gauge, so its frame is the one that's kept waiting.
    expect on_disk()?.day.ticks == 12 + 30
  })
}
