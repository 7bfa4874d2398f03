import server/scenarios
import ./game { Game }
import ./main
import ./helpers/player { Player }
import ./helpers/program { launch, press }
import ./helpers/seasons
import ./helpers/tip_follower
import ./helpers/trips
import ./helpers/walks { past_pip, saved_by_pip, to_pip }

test "arrows, WASD and HJKL all dribble" {
  var player = Player()
  _ = player.press(each("\x1b[A\x1b[D\x1b[C\x1b[B", "wads", "khlj"))
  expect player.app.game.steps.map(step => step.direction) == [:up, :left, :right, :down]
}

test "a terminal that's too small pauses the game" {
  var player = Player(each((79, 24), (80, 23)))
  expect player.press_arrows("w").contains("at least 80 by 24") and player.app.game.steps.is_empty()
  _ = player.press("q")
  expect player.session.has_quit()
}

// The opening screen, the street from Pip's spot and the end of her replay, with their blank cells.
fn three_screens(size: (Int, Int)) -> List<List<Text>> {
  var player = Player.open(1, size), shown = List<List<Text>>()
  for keys in ["", " {to_pip}", "d "] {
    var rows = player.press(keys).lines().map(line => line + " ".repeat(size.0 - line.char_count()))
    rows.grow_to(size.1, " ".repeat(size.0))
    shown.push(rows)
  }

  shown
}

test "a larger terminal has the same screens in its middle, with nothing around them" {
  (columns, rows, left, top) = each((100, 30, 10, 3), (83, 27, 1, 1), (81, 25, 0, 0))
  expected = three_screens((80, 24)).map(usual => {
    var moved = List.filled(rows, " ".repeat(columns))
    for i, line in usual {
      moved[top + i] = " ".repeat(left) + line + " ".repeat(columns - 80 - left)
    }

    moved
  })

  expect three_screens((columns, rows)) == expected
}

test "a screen of any size can be drawn" (columns: u8, rows: u8) {
  var player = Player((Int(columns), Int(rows)))
  _ = player.press_arrows(to_pip)
}

test "one q doesn't lose a trip, and two quit" {
  var player = Player()
  expect player.press("wq").contains("keep playing") and not player.session.has_quit()
  expect player.press("w ").contains("Score 1")
  _ = player.press("qq")
  expect player.session.has_quit()
}

test "the menu restarts the day, or goes to the next" {
  var player = Player()
  expect player.press("wrn").contains("Score 1")
  expect player.press("qr").contains("Score 0") and player.app.game.day == 1
  expect player.app.best is none
  expect player.press("wqn").contains("Score 0") and player.app.game.day == 2
}

type Choices = List<u8> where it.size <= 60

test "no keys break a screen, or take a step outside the street" (choices: Choices) {
  var player = Player()
  _ = player.press_arrows(to_pip)
  for choice in choices {
    (was_in_street, taken) = (player.app.screen is :street, player.app.game.steps.size)
    events = player.session.active_events()
    player.session.send_event(events[choice % events.size])
    _ = player.look()
    expect player.app.game.steps.size <= taken + (if was_in_street { 1 } else { 0 })
  }
}

// On the spot of the last gate of day 1, and the letter of the step that wins from there.
fn one_step_from_the_pitch() -> (Player, Text) {
  steps = tip_follower.grand_tour(1).steps
  var player = Player()
  for step in steps[..steps.size - 1] { _ = player.app.game.step(step.direction) }
  (player, trips.key_for(steps[steps.size - 1].direction))
}

test "q in the last replay or its notebook opens the menu, and doesn't lose the cup" {
  var (player, winning_step) = one_step_from_the_pitch()
  _ = player.press_arrows(winning_step)
  _ = player.press(each("", " ", "i"))
  menu = player.press("q")
  expect not player.session.has_quit() and menu.contains("restart this day")
  expect player.press(" ").contains("cup for day 1")
}

test "q quits just where the screen says that it does, and otherwise opens the menu" (
  choices: Choices,
) {
  set_time_limit(120s)
  var player = match each("start", "middle", "end") {
    "start" => Player.open(1)
    "middle" => Player.resume(trips.day_one_after(saved_by_pip))
    else => {
      var (winner, winning_step) = one_step_from_the_pitch()
      _ = winner.press_arrows(winning_step)
      winner
    }
  }

  for choice in choices {
    offers_to_quit = player.press("").words().list().join(" ").contains("q quit")
    var quitter = Player { ..Player(), app: player.app }
    after_q = quitter.press("q")
    expect quitter.session.has_quit() == offers_to_quit
    expect offers_to_quit or after_q.contains("keep playing")

    events = player.session.active_events()
    player.session.send_event(events[choice % events.size])
    _ = player.look()
    if player.session.has_quit() { return }
  }
}

test "capitals beat Pip as small letters do, and open and close the inspector" {
  var player = Player()
  _ = player.press(each(past_pip.upper_ascii(), "KKKKKKHKKKHHHHHKL", "WwWwWwAwWwAaAaAwD"))
  replay = player.press(" ")
  expect replay.contains("THROUGH! You went →, and Pip dived ←.")
  expect replay.contains("←   5") and replay.contains("→   0")
  expect player.press("I").contains("Pip's notebook")
  expect player.press("I").contains("Score 17")
}

test "capitals work the menu, and one that's no key does nothing" {
  var player = Player()
  expect player.press("Q").contains("keep playing")
  expect player.press("N").contains("Score 0") and player.app.game.day == 2
  expect player.press("W").contains("Score 1")
  restarted = player.press("QR")
  expect restarted.contains("Score 0") and player.press("X") == restarted
  _ = player.press("QQ")
  expect player.session.has_quit()
}

test "Q quits in a terminal that's too small" {
  var player = Player((60, 20))
  _ = player.press("Q")
  expect player.session.has_quit()
}

// The game on each of its screens, with attempts to turn to and a notebook that scrolls both ways.
fn on_every_screen() -> List<App> {
  trip = trips.day_one_after("{saved_by_pip}www{"sw".repeat(200)}awwwa")
  attempt = trip.attempts[0]
  of_a_day: List<app.Screen> = [
    :help,
    :street,
    :replay(attempt, 0),
    :replay(attempt, last_tick),
    :inspector(1, 1),
    :menu,
  ]
  of_a_day.map(screen => App { game: trip, screen })
    + [App { game: tip_follower.grand_tour(1), screen: :finish }]
    + [App { game: seasons.after_days(0), screen: :street }]
    + [app.Screen.finish, :talk].map(screen => App { game: seasons.after_days(1), screen })
}

// All that comes of typing these keys.
fn outcome_of(keys: Str, start: App, size: (Int, Int)) -> (Bool, Text, App) {
  var player = Player { ..Player(size), app: start }
  screen = player.press(keys)
  (player.session.has_quit(), screen, player.app)
}

test "on every screen, each capital does just what its small letter does" {
  set_time_limit(120s)
  size = each((80, 24), (60, 20))
  for start in on_every_screen() {
    untouched = outcome_of("", start, size)
    for letter in "abcdefghijklmnopqrstuvwxyz".chars {
      small = outcome_of("{letter}", start, size)
      is_same = outcome_of("{letter.upper_ascii()}", start, size) == small
      expect (letter, is_same) == (letter, true)
      keys = if start.game.is_season() { "wasdhjklinqt" } else { "wasdhjklinqr" }
      expect keys.contains("{letter}") or small == untouched
    }
  }
}

test "a run of keys plays the same trip in capitals as in small letters" (choices: Choices) {
  keys = "wasdhjklinqrx ?".char_list()
  run = " {to_pip}" + choices.map(choice => "{keys[choice % keys.size]}").join("")
  start = App { game: Game.new(1) }
  expect outcome_of(run.upper_ascii(), start, (80, 24)) == outcome_of(run, start, (80, 24))
}

test "the day after the last has the keepers where day 0 has them" {
  var player = Player.resume(Game.new(4_294_967_295))
  _ = player.press("qn")
  expect player.app.game.day == 0 and player.app.game.lineup == Game.new(0).lineup
}

// The screen each time that this key carries on, in a new season's file.
fn screens_after_carrying_on(key: Str, file: Str) -> List<Text> {
  process = launch("--season {file} --day 1")
  var shown = List<Text>()
  for (keys, from, to) in [
    ("", "Take your ball", "Pudding Lane 1/5"),
    (past_pip, "(o_o)", "THROUGH!"),
    ("", "THROUGH!", "The Market 2/5"),
    ("i", "Pip's notebook", "The Market 2/5"),
    ("q", "keep playing", "q menu"),
    ("t", "The town talk", "The Market 2/5"),
    ("?", "Take your ball", "The Market 2/5"),
  ] {
    expect not press(process, keys, from).contains(to)
    process.type_text(key)

    // Esc takes 50 ms to arrive, and a replay that wasn't skipped would take far longer than this.
    scenarios.wait(100ms)
    screen = program.screen(process)
    expect screen.contains(to)
    shown.push(screen)
  }

  shown
}

test "Enter and Esc carry on wherever Space does" with scenarios {
  key = each("\r", "\x1b")
  scenarios.run(main.main, autostart: false, () => {
    expect screens_after_carrying_on(key, "one") == screens_after_carrying_on(" ", "two")
  })
}
