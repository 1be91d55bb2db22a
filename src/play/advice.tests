// What `h` gives: a free hint, or in a week, advice that has to be bought.
import ../advice
import ../afternoon { Job }
import ../app { App, Command }
import ../helpers/player { Player, no_way }
import ../helpers/typing { give_up_order, right, see_customer_off }

test "h gives the master's method for the cloth in hand" {
  var player = Player.with_orders()
  player.press("h" + right)
  expect player.sees("From white: fold 4, dip 2, dip 2. Air each dip.")
  player.press(each("h", give_up_order))
  expect player.state.mode is :working and not player.sees("From white")
}

test "without a week the hint is free, and x means nothing" {
  var player = Player.in_pile_7()
  player.press("h")
  expect player.message() == "From white: dip 5, dip 2. Air each dip." and player.purse() is none
  player.dip(4)
  before = player.state
  player.press("xy")
  expect player.state == before
}

fn Player.follow_advice(edit self) {
  while @advised_keys() is some(keys) {
    @press(keys)
    @skip(3s)
    @press(" ")
    @skip(5s)
  }
}

test "advice is paid for once for each order, and starts from the present folding" {
  var player = Player.in_week_7()
  expect player.sees("h advice for 4") and player.message() == ""
  player.press("h")
  expect player.purse() == 16 and player.message() == "2 dips left. Next: dip at 2."
  player.press("h")
  expect player.message() == "" and player.sees("h show advice")
  player.press("h\t")
  expect player.purse() == 16 and player.message() == "" and player.sees("h advice for 4")
  player.press("\tf4")
  expect player.message() == "2 dips left. Next: unfold, dip at 2."
  player.follow_advice()
  expect player.message() == "This cloth needs no more dips."
  player.press("\r\r")
  expect player.sees("Jummai pays 20 of 20 cowries.")
  player.press("\r")
  expect player.purse() == 36 and player.message() == "" and player.sees("h advice for 6")
}

test "advice on a green cloth says to air first, and looks past the airing" {
  var player = Player.in_week_7()
  player.dip(1)
  player.press("h")
  expect player.message() == "2 dips left. Next: dip at 2."
  player.press("2")
  player.wait(3s)
  expect player.message() == "Air first. 1 dip left. Next: fold 3, dip at 2."
  player.press(" ")
  player.wait(5s)
  expect player.message() == "1 dip left. Next: fold 3, dip at 2."
  player.press("f3")
  player.dip(2)
  expect player.state.day.left?.cloth.bands() == [0, 0, 0, 1, 1, 1, 2, 2]
}

test "h says for nothing that a cloth needs no more dips, for as long as that's so" {
  var player = Player.in_week_7()
  player.dip(5)
  player.press("2")
  player.skip(3s)
  player.press("h")
  expect player.message() == "Air first. This cloth needs no more dips." and player.purse() == 20
  player.skip(12s)
  expect player.message() == ""
}

test "the advice gives up on two dips at 2 only if each dip is aired, and one airing saves them" {
  var player = Player.in_week_7()
  (keys_before, keys_after, purse) = each(("", "h", 20), ("h", "", 16))
  player.press(keys_before)
  player.dip(2)
  player.dip(2)
  player.press(keys_after)
  expect player.message() == no_way and player.purse() == purse
  player.press("f41")
  player.skip(3s)
  player.press("uf3")
  player.dip(1)
  expect player.state.day.left?.cloth.bands() == [0, 0, 0, 1, 1, 1, 2, 2]
  player.press("\r\r")
  expect player.sees("Jummai pays 20 of 20 cowries.")
}

test "a cloth that more soaking saves isn't still given up on, and its way isn't given away" {
  var player = Player.in_week_7()
  player.press("4")
  player.skip(3s)
  player.press("5h")
  expect player.message() == no_way
  player.skip(3s)
  expect player.message() == "" and player.purse() == 20
}

test "advice can take the last cowry, and is then refused with its cost" {
  var player = Player.in_week_7()
  player.press("h\th{give_up_order}h{give_up_order}h")
  expect player.purse() == 0 and player.advised_keys() is not none
  player.press(give_up_order + "h")
  expect player.purse() == 0
    and player.message() == "That costs 8 cowries, and you can't afford it."
  player.press("\thh")
  expect player.purse() == 0 and player.message() == "2 dips left. Next: dip at 2."
}

// Soaks each cloth while the other airs, by the advice on the screen. Returns the keys that were
// pressed, apart from `h`, each with the wait that came after it.
fn Player.follow_advice_all_day(edit self) -> List<(Text, Duration)> {
  var steps = List<(Text, Duration)>()
  while @state.mode is :working {
    held = @state.day.job(@state.side)
    if held?.advice is some(:unpaid) { @press("h") }
    step: (Text, Duration) = if held?.cloth.is_green() else true {
      ("\t", 1s)
    } else if @advised_keys() is some(keys) {
      (keys, 3s)
    } else {
      expect @message() == "This cloth needs no more dips."
      ("\r" + see_customer_off, 0s)
    }

    @take_step(step)
    steps.push(step)
  }

  steps
}

fn Player.take_step(edit self, step: (Text, Duration)) {
  @press(step.0)
  @skip(step.1)
  @press(" ")
}

test "with all fifty advised the week ends at 2900, and with none on day 2 at 3000" {
  set_time_limit(120s)
  (day_2_spending, purse, prize) =
    each((100, 2900, "a place as journeyman"), (0, 3000, "a pit of your own"))
  var player = Player.in_week_7()
  for day in 1..=5 {
    var unadvised = copy player
    steps = player.follow_advice_all_day()
    if day == 2 and day_2_spending == 0 {
      for step in steps { unadvised.take_step(step) }
      player = unadvised
    }

    expect player.sees("The pile is done")
    expect player.row(20) == `The master says, "I couldn't have dyed them better myself."`
    if day == 1 { expect player.sees("You spent 80, and your purse is 340.") }
    player.press("n")
  }

  expect [8, 9, 10, 11, 12, 14].map(row => player.row(row)) == [
    "Day 1 400 80 10",
    "Day 2 500 {day_2_spending} 10",
    "Day 3 700 140 10",
    "Day 4 900 180 10",
    "Day 5 1100 220 10",
    "In all 3600 {620 + day_2_spending} 50",
  ]
  expect player.sees("Your purse is {purse} cowries.") and player.sees(prize)
}

// One step of `follow_advice_all_day`, with no screen to draw.
fn take_advised_step(edit state: App) {
  if state.day.job(state.side)?.advice is some(:unpaid) { state.handle(:hint) }
  (commands, ticks) = advised_commands(state.day.job(state.side))
  for command in commands { state.handle(command) }
  for _ in 0..ticks { state.tick() }
  state.handle(:number(0))
}

fn advised_commands(held: Job?) -> (List<Command>, Int) {
  job = held else return ([:switch], 10)
  if job.cloth.is_green() { return ([:switch], 10) }
  :next(dip) = advice.advise(job.cloth, job.order.design.bands())
    else return ([:confirm, :confirm, :confirm], 1)

  var commands = List<Command>()
  for move in dip.route.moves + [:hang(dip.depth)] {
    commands.append(match move {
      :hang(depth) => [:number(depth)]
      :fold(flap) => [:fold, :number(flap)]
      :reverse => [:reverse]
      :unfold => [:unfold]
    })
  }

  (commands, 30)
}

test "following the advice finishes every day of any week before sunset" (seed: u32) {
  var player = Player.at_pit(App.new_week(seed))
  for _ in 1..=5 {
    while player.state.mode is :working { take_advised_step(edit player.state) }
    expect player.sees("The pile is done")
    player.press("n")
  }

  expect player.sees("Your purse is 2900 cowries.")
}
