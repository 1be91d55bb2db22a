// These run whole games side by side on a simulated machine, with a week in the file `week`.
import server/scenarios {
  HostProcess, main_host, power_loss, read_file_bytes, remove_file, set_disk_fault, wait,
  write_file,
}
import ./helpers/machine {
  all_files, dip, kill_game, on_disk, on_machine, press, screen_of, start_at_pit, start_game,
  start_on,
}
import ./helpers/player { card_line }
import ./helpers/typing { give_up_order, give_up_orders, sell_anyway }

fn expect_refused(arguments: Str, reason: Str) {
  before = all_files()
  game = start_game(arguments)
  expect game.wait_for_exit(1s) == 1 and game.terminal_output().contains(reason)
  expect all_files() == before
}

test "a week reopens as it was, however it was stopped" with scenarios {
  on_machine(() => {
    first = start_at_pit()
    press(first, "h\t4", "4 of 8 strips")
    wait(1950ms)
    status = each(0, 130, 143, 129)
    match status {
      0 => first.type_text("qq")
      130 => first.type_text("\x03")
      143 => first.signal(:term)
      else => first.signal(:hup)
    }

    expect first.wait_for_exit(1s) == status
    second = start_at_pit("--week week")
    expect screen_of(second).contains("1:02 pm") and screen_of(second).contains("purse 16")
    wait(900ms)
    expect screen_of(second).count("█ soak") == 4
    wait(100ms)
    expect screen_of(second).count("█ lift") == 4 and not screen_of(second).contains("dips left")
    press(second, " ", "0 of 8 strips")
    press(second, "\thh", "2 dips left")
    expect screen_of(second).contains("purse 16")
  })
}

test "both cloths' last moves can be taken back after a week is reopened" with scenarios {
  on_machine(() => {
    first = start_at_pit()
    first.type_text("3r\t2fqq")
    expect first.wait_for_exit(1s) == 0

    second = start_at_pit()
    press(second, "z", "2 of 8 strips")
    press(second, "\tz", "5 of 8 strips")
  })
}

test "a game that's killed before a customer reopens with her waiting" with scenarios {
  on_machine(() => {
    first = start_at_pit()
    press(first, "h", "purse 16")
    dip(first, 5)
    dip(first, 2)
    press(first, "\r", "Your cloth")
    kill_game(first)

    second = start_on("Your customer waits")
    press(second, "\r\r", "Jummai pays 20 of 20")
    press(second, "\r", "purse 36")
  })
}

test "Ctrl-Z saves the week" with scenarios {
  on_machine(() => {
    first = start_at_pit()
    dip(first, 5)
    first.type_text("\x1a")
    wait(1s)
    kill_game(first)

    screen = screen_of(start_at_pit())
    shades = List.filled_by(8, i => Text(card_line(screen, :left, i).words().list()[2]))
    expect shades.join(" ") == "0 0 0 1 1 1 1 1"
  })
}

test "a week is saved when it begins, and at each purchase, pause, sale and new day"
    with scenarios {
  set_time_limit(120s)
  on_machine(() => {
    game = start_at_pit()
    expect on_disk() == App.new_week(7).to_saved()
    press(game, "h", "purse 16")
    expect on_disk()?.day.purchases.size == 1
    before = on_disk()
    dip(game, 4)
    expect on_disk() == before
    press(game, "xy", "purse 6")
    expect on_disk()?.day.purchases.size == 2

    // These keys come all at once, and the pause among them is still saved.
    press(game, "3p\r5", "5 of 8 strips")
    expect on_disk()?.day.strips_in_dye() == 3
    for day in 1..=5 {
      expect on_disk()?.week.day_number() == day
      press(game, give_up_orders(10), "The pile is done")
      expect on_disk()?.day.sales.size == 10
      press(game, "n", if day < 5 { "Day {day + 1} of 5" } else { "The ledger" })
    }

    kill_game(game)
    reopened = start_on("another year as apprentice")
    reopened.type_text("nq")
    expect reopened.wait_for_exit(1s) == 0 and all_files().keys() == ["week"]
  })
}

test "a file that isn't this whole week, or is in use, is refused and left untouched"
    with scenarios {
  on_machine(() => {
    game = start_at_pit()
    expect_refused("--week week", "open in another game")
    press(game, "hp\rp", "The sun waits")
    expect_refused("--week week", "open in another game")
    kill_game(game)
    expect_refused("--week week --seed 8", "holds week 7")

    whole = read_file_bytes("week") else panic("it wasn't saved")
    samples: List<[u8]> = [[], "hello".bytes, whole[..whole.size / 2]]
    for contents in samples {
      write_file("other", contents)
      expect_refused("--week other", "isn't a whole saved week")
    }

    expect_refused("--week missing/week", "no such file")
    expect_refused("--week .", "isn't a whole saved week")
    main_host().run_function(() => file_details.chmod("other", 0) catch _ { panic("no chmod") })
    expect_refused("--week other", "denied")
    _ = start_at_pit("--week week --seed 7")
  })
}

test "a --seed that's too large or isn't a number is refused, and no file is made" with scenarios {
  on_machine(() => {
    game = start_game("--week week --seed " + each("4294967296", "seven"))
    expect game.wait_for_exit(1s) == 2 and game.terminal_output().lines()[0].contains("--seed")
    expect all_files().is_empty()
  })
}

test "a week that's named by a link is saved where that leads, and is in use by either name"
    with scenarios {
  on_machine(() => {
    main_host()
      .run_function(() => file_details.make_symlink("week", "link") catch _ { panic("no link") })
    game = start_at_pit("--week link --seed 7")
    press(game, "h", "purse 16")
    expect on_disk()?.day.purchases.size == 1
    expect_refused("--week week", "open in another game")
  })
}

test "of three games that start at once, just one gets the week" with scenarios {
  set_time_limit(120s)
  on_machine(() => {
    if each(true, false) { kill_game(start_at_pit()) }
    games = simulate(only: [], () => {
      started = List.filled_by(3, _ => start_game())
      wait(1m)
      started
    })

    expect games.count(game => game.exit_code() == 1) == 2
    expect games.count(game => screen_of(game).contains("The sun waits")) == 1
  })
}

test "a second game can't get in while the first is saving" with scenarios {
  set_time_limit(120s)
  on_machine(() => {
    first = start_at_pit()
    simulate(only: [], () => {
      first.type_text("hp\rp\rp")
      expect start_game().wait_for_exit(1m) == 1
    })
  })
}

test "a game whose file was removed makes it again, but never over another game's" with scenarios {
  on_machine(() => {
    first = start_at_pit()
    remove_file("week")
    press(first, "h", "purse 16")
    expect on_disk()?.seed == 7
    remove_file("week")
    _ = start_at_pit("--week week --seed 8")
    press(first, "p", "Couldn't save")
    expect on_disk()?.seed == 8
  })
}

test "play goes on after a failed save, and the screen says so until one succeeds" with scenarios {
  on_machine(() => {
    game = start_at_pit()
    set_disk_fault(each(scenarios.DiskFault.full, :error, :error_after(1)))
    press(game, "h", "Couldn't save")
    for (keys, expected) in [
      ("4", "4 of 8"),
      ("p", "The sun waits"),
      ("\r" + sell_anyway, "Your cloth"),
    ] {
      press(game, keys, expected)
      expect screen_of(game).contains("Couldn't save")
    }

    set_disk_fault(:ok)
    expect_refused("--week week", "open in another game")
    game.resize(60, 20)
    press(game, "", "Press q twice")
    expect screen_of(game).contains("Couldn't save")
    press(game, "q", "Press q to quit")
    expect not screen_of(game).contains("Couldn't save") and on_disk()?.day.sales.size == 1
    expect all_files().keys() == ["week"]
  })
}

test "a failed save on quitting gives a message and status 1" with scenarios {
  on_machine(() => {
    game = start_at_pit()
    before = all_files()
    set_disk_fault(:full)
    game.type_text(each("4qq", "4\x03"))
    expect game.wait_for_exit(1s) == 1 and game.terminal_output().contains("can't save the week")
    expect all_files() == before
    expect_refused("--week new", "can't open the week")
  })
}

test "whatever fails during a save, the week reopens from before it or after" with scenarios {
  set_time_limit(120s)
  on_machine(() => {
    first = start_at_pit()
    press(first, "h", "purse 16")

    // A panic in the view undoes its key, so the screen has to say whether this was bought.
    (was_bought, status) = simulate(() => {
      first.type_text("\th")
      wait(10s)
      screen = screen_of(first)
      first.type_text("qq")
      (screen.contains("purse 12"), first.wait_for_exit(1m))
    })

    power_loss()
    _ = start_on("The sun waits")
    purchases = on_disk()?.day.purchases.size
    expect purchases is some(1 | 2)
    if status == 0 { expect (purchases == 2) == was_bought }
  })
}

test "without --week, nothing is saved" with scenarios {
  on_machine(() => {
    game = start_at_pit("--seed 7")
    game.type_text("h{give_up_order}qq")
    expect game.wait_for_exit(1s) == 0 and all_files().is_empty()
  })
}

fn move_file(from: Path, to: Path) {
  main_host().run_function(() => io.rename(from, to) catch _ { panic("it wasn't moved") })
}

// The file keeps its identity, and so any lock on it.
fn write_in_place(path: Path, contents: [u8]) {
  main_host().run_function(() => {
    {
      file = io.open_to_write(path)
      file.resize(0)
      file.add(contents)
    } catch _ {
      panic("it wasn't written")
    }
  })
}

fn week_9() -> List<u8> {
  saved.encode(App.new_week(9).to_saved() else panic("it isn't a week"))
}

fn expect_quit_as_changed(game: HostProcess) {
  game.type_text("q")
  expect game.wait_for_exit(1s) == 1 and game.terminal_output().contains("the file was changed")
}

test "another week or a text that takes the week's place is left untouched" with scenarios {
  on_machine(() => {
    game = start_at_pit()
    contents = each(week_9(), copy "my notes".bytes)
    if each(true, false) {
      write_file("other", contents)
      move_file("other", "week")
    } else {
      write_in_place("week", contents)
    }

    press(game, "q", "Couldn't save the week.")
    expect_quit_as_changed(game)
    expect read_file_bytes("week") == contents and all_files().keys() == ["week"]
  })
}

test "a folder that takes the week's place is left empty" with scenarios {
  on_machine(() => {
    game = start_at_pit()
    move_file("week", "aside")
    main_host().run_function(() => io.make_folders("week") catch _ { panic("no folder") })
    press(game, "q", "Couldn't save the week.")
    expect_quit_as_changed(game)
    main_host().run_function(() => {
      expect (io.list_names("week") catch _ { panic("the folder is gone") }).is_empty()
    })
  })
}

fn week_bytes() -> List<u8> { read_file_bytes("week") else panic("there's no file") }

test "an older copy of the week is left untouched, and the week is put back once that's moved"
    with scenarios {
  on_machine(() => {
    game = start_at_pit()
    write_file("aside", week_bytes())
    older = read_file_bytes("aside")
    press(game, "h", "purse 16")
    move_file("aside", "week")
    press(game, "p", "Couldn't save the week.")
    expect read_file_bytes("week") == older

    move_file("week", "aside")
    press(game, "\rp", "The sun waits")
    expect not screen_of(game).contains("Couldn't save")
    game.type_text("q")
    expect game.wait_for_exit(1s) == 0 and screen_of(start_at_pit()).contains("purse 16")
  })
}

test "a copy of just what was saved last is replaced as usual" with scenarios {
  on_machine(() => {
    game = start_at_pit()
    press(game, "h", "purse 16")
    write_file("aside", week_bytes())
    move_file("aside", "week")
    press(game, "4p", "The sun waits")
    expect not screen_of(game).contains("Couldn't save") and on_disk()?.day.strips_in_dye() == 4
    expect_refused("--week week", "open in another game")
    game.type_text("q")
    expect game.wait_for_exit(1s) == 0
  })
}

test "a file that arrives while a slow disk is writing the save is left untouched" with scenarios {
  on_machine(() => {
    game = start_at_pit()
    set_disk_fault(:slow(2s))
    game.type_text("p")
    wait(1s)
    write_file("week", "my notes")
    wait(10s)
    expect screen_of(game).contains("Couldn't save") and read_file_bytes("week") == "my notes".bytes
  })
}

// What may happen to a week's file during play. Each change is followed by a save.
type Changes = List<Change> where it.size <= 8
type Change = nothing | reopen | remove | move_in(Contents) | write_in(Contents)

type Contents =
  | anything(List<u8>)
  | other_week
  | earlier_save(how_long_ago: u8)
  | last_save_with_one_bit_flipped(at: u16)
  | last_save_and_more(u8)

fn Contents.to_bytes(self, saves: [List<u8>]) -> List<u8> {
  var last = copy saves[saves.size - 1]
  match self {
    :anything(contents) => return contents
    :other_week => return week_9()
    :earlier_save(how_long_ago) => return saves[saves.size - 1 - Int(how_long_ago) % saves.size]
    :last_save_with_one_bit_flipped(at) => last[Int(at) % last.size] ^= 1
    :last_save_and_more(byte) => last.push(byte)
  }

  last
}

test "whatever is done to the file, a save replaces just what this game read or saved last" (
  changes: Changes,
) with scenarios {
  set_time_limit(120s)
  on_machine(() => {
    var game = start_at_pit(), saves: List<List<u8>> = [week_bytes()], has_failed = false
    for change in changes {
      match change {
        :nothing => {}
        :reopen => if not has_failed {
          kill_game(game)
          game = start_at_pit()
        }
        :remove => main_host().run_function(() => io.remove("week") catch _ { panic("it stayed") })
        :move_in(contents) => {
          write_file("other", contents.to_bytes(saves))
          move_file("other", "week")
        }
        :write_in(contents) => write_in_place("week", contents.to_bytes(saves))
      }

      // The clock moves on, so no two saves are alike.
      found = read_file_bytes("week")
      wait(200ms)
      press(game, "p", "The sun waits")
      has_failed = found is not none and found != saves.last()
      expect screen_of(game).contains("Couldn't save") == has_failed
      expect (read_file_bytes("week") == found) == has_failed
      if not has_failed { saves.push(week_bytes()) }
      press(game, "\r", "strips in the dye")
    }

    game.type_text("qq")
    expect game.wait_for_exit(1s) == if has_failed { 1 } else { 0 }
    expect game.terminal_output().contains("the file was changed") == has_failed
  })
}
