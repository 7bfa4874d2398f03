// Leaving a season and coming back, in the real main.
import server/scenarios { HostProcess, main_host, read_file, start_command, write_file }
import ./diary
import ./game { Kind }
import ./main
import ./helpers/program { kill, launch, press, quit }
import ./helpers/seasons
import ./helpers/walks { skipping_replays, to_pip }

fn expect_failure(process: HostProcess, file: Str, reason: Str) {
  expect process.wait_for_exit(1s) == 1
  message = process.stderr()
  expect message.lines().size == 1 and message.contains(file) and message.contains(reason)
}

fn expect_refusal(file: Str, more_arguments: Str, reason: Str) {
  before = read_file(file)
  process = start_command("--season {file} {more_arguments}", has_terminal: true)
  expect_failure(process, file, reason)
  expect read_file(file) == before and not process.terminal_output().contains("\x1b")
}

test "after a kill, the dive is still waiting, and a save still stands" with scenarios {
  scenarios.run(main.main, autostart: false, () => {
    first = launch("--season one --day 1")
    spot = press(first, " {to_pip}", "Pip has chosen a dive")
    expect spot.contains("Score 16 ") and spot.contains("Friends talk in 4 steps")
    kill(first)

    second = launch("--season one")
    expect press(second, " ", "Score 16") == spot
    expect not press(second, "a", "(o_o)").contains("SAVED!")
    kill(second)

    third = launch("--season one --day 1")
    street = press(third, " ", "Score 32 1 save")
    ball_rows = [spot, street].map(shown => shown.lines().find_where(line => line.contains("@o")))
    expect ball_rows[1] == ball_rows[0].map(row => row + 3)
    notebook = press(third, "i", "Pip's notebook")
    expect notebook.contains("←   5 ■■■■■ dived this way") and notebook.contains("→   0")
    _ = press(third, " rnqrn t", "no talk yet")
    expect press(third, "t", "Score") == street
  })
}

test "a season with a new sitting after each attempt and each night ends as it does in one"
    with scenarios {
  set_time_limit(120s)
  (kind, total) =
    each((Kind.season_without_wariness, "562: the gold cup"), (Kind.season, "1081: the bronze cup"))
  scenarios.run(main.main, autostart: false, () => {
    if kind is :season_without_wariness {
      write_file("two", "They Know Your Feints, season format 1\n1\n")
    }

    var process = launch("--season two --day 1")
    var talk = press(process, " t", "no talk yet")
    for i, day in seasons.runs_of(kind) {
      if i > 0 { talk = press(process, "n", "Total so far") }
      for run in day {
        quit(process)
        process = launch("--season two")
        expect press(process, " t", "The town talk") == talk
        _ = press(process, "t{run}  ", "Day {i + 1} of 5")
      }
    }

    finish = press(process, "n", "Season total {total}")
    kill(process)
    process = launch("--season two")
    expect press(process, " ", "Season total") == finish
    expect diary.decode(read_file("two") else "") == seasons.after_days(5, kind)
  })
}

test "a file that isn't a season, or can't be written, is refused and left as it was"
    with scenarios {
  scenarios.run(main.main, autostart: false, () => {
    write_file("greeting", "hello")
    write_file("empty", "")
    write_file("folder/damaged", "{diary.title}1\nww?w")
    for file in ["greeting", "empty", "folder/damaged"] { expect_refusal(file, "", "as a season") }
    expect_refusal("nowhere/one", "", "no such")
    expect_refusal("folder", "", "can't open")

    kill(launch("--season one --day 1"))
    expect_refusal("one", "--day 2", "starts on day 1")
    main_host().edit_disk(disk => { disk.denied = ["one"] })
    expect_refusal("one", "", "denied")
  })
}

test "a season is refused until the game that has it open is killed" with scenarios {
  scenarios.run(main.main, autostart: false, () => {
    first = launch("--season one --day 1")
    expect_refusal("one", "", "another game has it open")
    _ = press(first, " ww", "Score 2 ")
    expect_refusal("./one", "", "another game has it open")
    kill(first)
    _ = press(launch("--season one"), " ", "Score 2 ")
  })
}

test "of three games that start a season at once, just one gets it" with scenarios {
  set_time_limit(120s)
  scenarios.run(main.main, autostart: false, () => {
    games = simulate(only: [], () => {
      started = List.filled_by(3, _ => start_command("--season one", has_terminal: true))
      scenarios.wait(1m)
      started
    })

    scenarios.wait(1m)
    expect games.count(game => game.exit_code() == 1) == 2
    winner = games.first_where(game => game.exit_code() is none) else panic("none is running")
    _ = press(winner, " w", "Score 1 ")
    expect diary.decode(read_file("one") else "")?.steps.size == 1
  })
}

test "if a move can't be stored, the game ends without showing it, and the rest stands"
    with scenarios {
  (keys, last_seen, move, unseen) = each(
    (to_pip, "has chosen a dive", "a", "(o_o)"),
    (skipping_replays(seasons.runs[0]), "cup for day 1", "n", "latest"),
  )
  scenarios.run(main.main, autostart: false, () => {
    process = launch("--season one --day 1")
    before = press(process, " {keys}", last_seen)
    main_host().edit_disk(disk => { disk.free_bytes = 0 })
    process.type_text(move)
    expect_failure(process, "one", "can't store")
    expect not process.terminal_output().contains(unseen)

    main_host().edit_disk(disk => { disk.free_bytes = 1000 })
    expect press(launch("--season one"), " ", last_seen) == before
  })
}

test "with no season, nothing is written" with scenarios {
  scenarios.run(main.main, autostart: false, () => {
    var changes = 0
    main_host().edit_disk(disk => { changes = disk.changes_tried })
    _ = press(launch("--day 1"), " wqnww", "Score 2 ")
    main_host().edit_disk(disk => { expect disk.changes_tried == changes })
  })
}

test "a start with no terminal leaves no season, so the next can pick its day" with scenarios {
  scenarios.run(main.main, autostart: false, () => {
    for arguments in ["--season four", "--season four --day 2"] {
      process = start_command(arguments)
      expect process.wait_for_exit(1s) == 1 and process.stderr().contains("can't use the terminal")
      expect read_file("four") is none
    }

    _ = press(launch("--season four --day 1"), "q", "Day 1  ")
    expect read_file("four") == "{diary.title}1\n"
  })
}
