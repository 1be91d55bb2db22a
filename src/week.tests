// These play a week by its keys.
import ./advice
import ./afternoon { Job }
import ./app { App, Command }
import ./cloth { Cloth }
import ./helpers/player { Player }
import ./helpers/random_play { WeekInputs }
import ./helpers/typing { give_up_order, give_up_orders, see_customer_off, sell_anyway }
import ./orders { Order }
import ./saved

const no_way = "No dips can make this cloth exact, if each is aired before the next."

test "a week of white cloths ends on a ledger, where only q works" {
  var player = Player.in_week_7()
  expect player.state.day == App.new(7).day
  for i, worth in [400, 500, 700, 900, 1100] {
    expect player.sees("Day {i + 1} of 5") and player.purse() == 20
    if i > 0 {
      expect player.sees(": {i + 1} dips") and player.sees("pays {20 * (i + 1)}")
    }

    player.press(give_up_orders(10))
    expect player.sees("You earned 0 of {worth} cowries.")
    expect player.sees("You spent 0, and your purse is 20.")
    expect player.sees("The pit has waited five hundred years.")
    expect player.sees(if i < 4 { "n next day" } else { "n the week's ledger" })
    player.press("n")
  }

  expect player.sees("Your purse is 20 cowries.") and player.sees("another year as apprentice")
  for day in 1..=5 { expect player.row(7 + day) == "Day {day} 0 0 0" }

  before = player.state
  player.press("nphxy4fruz?\t\r \x1b")
  player.wait(1s)
  expect player.state == before
  if each(true, false) {
    player.resize((60, 20))
    expect player.sees("Press q to quit.")
  }

  player.press("q")
  expect player.session.has_quit()
}

test "the purse gains every payment, even at sunset, and carries over" {
  var player = Player.in_week_7()
  player.dip(5)
  player.press(sell_anyway + see_customer_off + "\t")
  expect player.purse() == 28
  player.dip(8)
  player.dip(3)
  player.skip(5m)
  player.press("\r\r\r")
  expect player.sees("You earned 28 of 400 cowries.") and player.sees("your purse is 48.")
  player.press("n")
  expect player.sees("Day 2 of 5") and player.sees("1:00 pm") and player.purse() == 48
}

fn Player.follow_advice(edit self) {
  while @advised_keys() is some(keys) {
    @press(keys)
    @skip(3s)
    @press(" ")
    @skip(5s)
  }
}

test "advice is paid for once for each order, and starts from the present folding" {
  var player = Player.in_week_7()
  expect player.sees("h advice for 4") and player.message() == ""
  player.press("h")
  expect player.purse() == 16 and player.message() == "2 dips left. Next: dip at 2."
  player.press("h")
  expect player.message() == "" and player.sees("h show advice")
  player.press("h\t")
  expect player.purse() == 16 and player.message() == "" and player.sees("h advice for 4")
  player.press("\tf4")
  expect player.message() == "2 dips left. Next: unfold, dip at 2."
  player.follow_advice()
  expect player.message() == "This cloth needs no more dips."
  player.press("\r\r")
  expect player.sees("Jummai pays 20 of 20 cowries.")
  player.press("\r")
  expect player.purse() == 36 and player.message() == "" and player.sees("h advice for 6")
}

test "advice on a green cloth says to air first, and looks past the airing" {
  var player = Player.in_week_7()
  player.dip(1)
  player.press("h")
  expect player.message() == "2 dips left. Next: dip at 2."
  player.press("2")
  player.wait(3s)
  expect player.message() == "Air first. 1 dip left. Next: fold 3, dip at 2."
  player.press(" ")
  player.wait(5s)
  expect player.message() == "1 dip left. Next: fold 3, dip at 2."
  player.press("f3")
  player.dip(2)
  expect player.state.day.left?.cloth.bands() == [0, 0, 0, 1, 1, 1, 2, 2]
}

test "h says for nothing that a cloth needs no more dips, for as long as that's so" {
  var player = Player.in_week_7()
  player.dip(5)
  player.press("2")
  player.skip(3s)
  player.press("h")
  expect player.message() == "Air first. This cloth needs no more dips." and player.purse() == 20
  player.skip(12s)
  expect player.message() == ""
}

test "the advice gives up on two dips at 2 only if each dip is aired, and one airing saves them" {
  var player = Player.in_week_7()
  (keys_before, keys_after, purse) = each(("", "h", 20), ("h", "", 16))
  player.press(keys_before)
  player.dip(2)
  player.dip(2)
  player.press(keys_after)
  expect player.message() == no_way and player.purse() == purse
  player.press("f41")
  player.skip(3s)
  player.press("uf3")
  player.dip(1)
  expect player.state.day.left?.cloth.bands() == [0, 0, 0, 1, 1, 1, 2, 2]
  player.press("\r\r")
  expect player.sees("Jummai pays 20 of 20 cowries.")
}

test "a cloth that more soaking saves isn't still called spoiled, and its way isn't given away" {
  var player = Player.in_week_7()
  player.press("4")
  player.skip(3s)
  player.press("5h")
  expect player.message() == no_way
  player.skip(3s)
  expect player.message() == "" and player.purse() == 20
}

test "advice can take the last cowry, and is then refused with its cost" {
  var player = Player.in_week_7()
  player.press("h\th{give_up_order}h{give_up_order}h")
  expect player.purse() == 0 and player.advised_keys() is not none
  player.press(give_up_order + "h")
  expect player.purse() == 0
    and player.message() == "That costs 8 cowries, and you can't afford it."
  player.press("\thh")
  expect player.purse() == 0 and player.message() == "2 dips left. Next: dip at 2."
}

// Soaks each cloth while the other airs, by the advice on the screen. Returns the keys that were
// pressed, apart from `h`, each with the wait that came after it.
fn Player.follow_advice_all_day(edit self) -> List<(Text, Duration)> {
  var steps = List<(Text, Duration)>()
  while @state.mode is :working {
    held = @state.day.job(@state.side)
    if held?.advice is some(:unpaid) { @press("h") }
    step: (Text, Duration) = if held?.cloth.is_green() else true {
      ("\t", 1s)
    } else if @advised_keys() is some(keys) {
      (keys, 3s)
    } else {
      expect @message() == "This cloth needs no more dips."
      ("\r" + see_customer_off, 0s)
    }

    @take_step(step)
    steps.push(step)
  }

  steps
}

fn Player.take_step(edit self, step: (Text, Duration)) {
  @press(step.0)
  @skip(step.1)
  @press(" ")
}

test "with all fifty advised the week ends at 2900, and with none on day 2 at 3000" {
  set_time_limit(120s)
  (day_2_spending, purse, prize) =
    each((100, 2900, "a place as journeyman"), (0, 3000, "a pit of your own"))
  var player = Player.in_week_7()
  for day in 1..=5 {
    var unadvised = copy player
    steps = player.follow_advice_all_day()
    if day == 2 and day_2_spending == 0 {
      for step in steps { unadvised.take_step(step) }
      player = unadvised
    }

    expect player.sees("The pile is done")
    expect player.row(20) == `The master says, "I couldn't have dyed them better myself."`
    if day == 1 { expect player.sees("You spent 80, and your purse is 340.") }
    player.press("n")
  }

  expect [8, 9, 10, 11, 12, 14].map(row => player.row(row)) == [
    "Day 1 400 80 10",
    "Day 2 500 {day_2_spending} 10",
    "Day 3 700 140 10",
    "Day 4 900 180 10",
    "Day 5 1100 220 10",
    "In all 3600 {620 + day_2_spending} 50",
  ]
  expect player.sees("Your purse is {purse} cowries.") and player.sees(prize)
}

// One step of `follow_advice_all_day`, with no screen to draw.
fn take_advised_step(edit state: App) {
  if state.day.job(state.side)?.advice is some(:unpaid) { state.handle(:hint) }
  (commands, ticks) = advised_commands(state.day.job(state.side))
  for command in commands { state.handle(command) }
  for _ in 0..ticks { state.tick() }
  state.handle(:number(0))
}

fn advised_commands(held: Job?) -> (List<Command>, Int) {
  job = held else return ([:switch], 10)
  if job.cloth.is_green() { return ([:switch], 10) }
  :next(dip) = advice.advise(job.cloth, job.order.design.bands())
    else return ([:confirm, :confirm, :confirm], 1)

  var commands = List<Command>()
  for move in dip.route.moves + [:hang(dip.depth)] {
    commands.append(match move {
      :hang(depth) => [:number(depth)]
      :fold(flap) => [:fold, :number(flap)]
      :reverse => [:reverse]
      :unfold => [:unfold]
    })
  }

  (commands, 30)
}

test "following the advice finishes every day of any week before sunset" (seed: u32) {
  var player = Player.at_pit(App.new_week(seed))
  for _ in 1..=5 {
    while player.state.mode is :working { take_advised_step(edit player.state) }
    expect player.sees("The pile is done")
    player.press("n")
  }

  expect player.sees("Your purse is 2900 cowries.")
}

test "a spoiled cloth is replaced for 10, until the purse is too low" {
  var player = Player.in_week_7()
  player.dip(4)
  player.press("h")
  expect player.message() == no_way and player.purse() == 20
  expect player.sees("x fresh cloth for 10")
  player.press(each("x", "X"))
  expect player.sees("pay 10 cowries for a fresh one?") and player.purse() == 20
  player.press("y")
  expect player.state.day.left?.cloth == Cloth.new() and player.sees("Jummai: First rain")
  expect player.purse() == 10 and player.sees("8 more in the pile") and player.message() == ""
  player.press("h")
  expect player.message() == "2 dips left. Next: dip at 2." and player.purse() == 6
  player.dip(8)
  player.press("x")
  expect player.message() == "That costs 10 cowries, and you can't afford it."
  player.press("y")
  expect player.state.day.left?.cloth.bands() == [1; 8] and player.purse() == 6
}

test "a green cloth can be replaced but a white one can't, and its advice stays paid for" {
  var player = Player.in_week_7()
  player.press("x")
  expect player.sees("This cloth is still white")
  player.press("hf42")
  player.wait(3s)
  player.press("x\ty")
  expect player.purse() == 16 and player.state.day.sales.is_empty()
  player.press("\txy")
  expect player.state.day.left?.cloth == Cloth.new() and player.purse() == 6
  player.press("hh")
  expect player.message() == "2 dips left. Next: dip at 2." and player.purse() == 6
}

test "the screen stops calling a cloth white once it has soaked" {
  var player = Player.in_week_7()
  player.press("4x")
  player.skip(2900ms)
  expect player.sees("still white")
  player.skip(100ms)
  expect player.message() == ""
}

test "any other command withdraws the question about a fresh cloth" {
  var player = Player.in_week_7()
  player.dip(4)
  player.press("x")
  player.press(each("\x1b", "\t\t", "1", " ", "f", "r", "z", "h", "n", "p\r"))
  player.press("y")
  expect player.purse() == 20 and player.state.day.left?.cloth.is_white() == false
}

test "y answers just the question that's on the screen" {
  (keys, sales, purchases) = each(("x\ry", 1, 0), ("\rxy", 0, 1))
  var player = Player.in_week_7()
  player.dip(4)
  player.press(keys)
  expect player.state.day.sales.size == sales and player.state.day.purchases.size == purchases
}

test "the question about a fresh cloth stays up when the held cloth turns green" {
  var player = Player.in_week_7()
  player.dip(1)
  player.press("5x")
  player.wait(4s)
  expect player.sees("y buy a fresh cloth")
  player.press("y")
  expect player.state.day.left?.cloth == Cloth.new() and player.purse() == 10
}

test "the sun sets on the question about a fresh cloth" {
  var player = Player.in_week_7()
  player.dip(4)
  player.press("x")
  player.skip(5m)
  player.press("y")
  expect player.sees("The sun has set.") and player.state.day.purchases.is_empty()
}

test "a sale at sunset needs saving, though no key was pressed" {
  var player = Player.in_week_7()
  before = player.state
  player.skip(299s)
  expect not player.state.needs_saving(before)
  player.skip(1s)
  expect player.state.needs_saving(before)
}

test "nothing can be bought for an empty rope" {
  var player = Player.in_week_7()
  player.press(give_up_orders(9) + "\t" + each("h", "x"))
  expect player.message() == "There's no cloth on this rope." and player.purse() == 20
}

test "without a week the hint is free, and x means nothing" {
  var player = Player.in_pile_7()
  player.press("h")
  expect player.message() == "From white: dip 5, dip 2. Air each dip." and player.purse() is none
  player.dip(4)
  before = player.state
  player.press("xy")
  expect player.state == before
}

test "the instructions explain the week, as well as the dyeing" {
  var player = Player.in_week_7()
  player.press(give_up_orders(10))
  player.press("np")
  for words in [
    "on day 2 of 5.",
    "The pit has room for 8 strips at once.",
    "for a fifth of its price.",
    "a fresh one, for 10 cowries.",
    "It starts at 20",
    "1800 to be a journeyman, or 3000 for a pit of your own.",
    "saved as you sell, buy, pause or quit.",
  ] {
    expect player.sees(words)
  }
}

test "after any play, the purse and the advice on the screen match an account kept by hand" (
  inputs: WeekInputs,
) {
  set_time_limit(120s)
  var playing = Player.in_week_7(), purse = 20, paid_for = List<Order>()
  for input in inputs {
    input.play(edit playing, (edit player, before, key) => {
      sales = player.state.day.sales
      if sales.size > before.day.sales.size { purse += sales[sales.size - 1].payment() }
      if before.mode is :discarding and key == "y" { purse -= 10 }
      if player.advised_keys() is not none
          and player.state.day.job(player.state.side) is some(job)
          and not paid_for.has(job.order) {
        expect key == "h"
        paid_for.push(job.order)
        purse -= job.order.price() / 5
      }

      expect purse >= 0
      if player.state.mode is :working {
        expect player.purse() == purse and not player.sees("From white")
      }
    })
  }
}

test "after any play, stopping and reopening is the same as pausing" (
  seed: u32,
  inputs: WeekInputs,
) {
  set_time_limit(120s)
  var playing = Player.at_pit(App.new_week(seed))
  for input in inputs {
    input.play(edit playing, (edit player, _, _) => {
      var paused = copy player.state
      if paused.mode is not :reading(_) { paused.handle(:pause) }
      contents = saved.encode(player.state.to_saved() else panic("it isn't a week"))
      expect saved.decode(contents) is some(kept) and App.reopened(kept) == paused
    })
  }
}
