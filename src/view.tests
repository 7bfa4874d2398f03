import ./cast
import ./game { Game }
import ./helpers/player { Player }
import ./helpers/seasons
import ./helpers/tip_follower
import ./helpers/trips
import ./helpers/walks { past_pip, saved_by_pip, saved_by_pips_leg, to_pip }

test "arrows, WASD and HJKL all dribble" {
  var player = Player()
  _ = player.press(each("\x1b[A\x1b[D\x1b[C\x1b[B", "wads", "khlj"))
  expect player.app.game.steps.map(step => step.direction) == [:up, :left, :right, :down]
}

test "the screen says who can see you, and when a keeper has chosen" {
  var player = Player()
  start = player.press("")
  expect start.contains("Pudding Lane 1/5") and start.contains("Nobody can see you")
  expect start.contains("\\Pi/") and start.contains("@o")
  expect player.press_arrows(to_pip[..10]).contains("Pip can see you.")
  expect player.press_arrows(to_pip[10..]).contains("Pip has chosen a dive.")
}

test "walking into the side of a gate points you to its spot" {
  var player = Player()
  expect player.press_arrows("{to_pip}sdw").contains("from its spot")
}

test "a terminal that's too small pauses the game" {
  var player = Player(each((79, 24), (80, 23)))
  expect player.press_arrows("w").contains("at least 80 by 24") and player.app.game.steps.is_empty()
  _ = player.press("q")
  expect player.session.has_quit()
}

test "a screen of any size can be drawn" (columns: u8, rows: u8) {
  var player = Player((Int(columns), Int(rows)))
  _ = player.press_arrows(to_pip)
}

test "a keeper's card is blank until you've been in their view" {
  var player = Player()
  expect not player.press("").contains("Fooled by")
  met = player.press_arrows(to_pip[..10])
  expect met.contains("Dives to the side") and met.contains("Fooled by a lead of 4")
  expect met.contains("A stranger") and not met.contains("Remembers only")
}

test "a card shows which of your latest steps the keeper knows" {
  var player = Player()
  screen = player.press_arrows(to_pip)
  expect screen.contains("· · · · · · ↑ ↑ ← ← ← ← ← ↑")
    and screen.contains("Counts aloud: ← 5  → 0")
}

test "keepers beyond the lane keep their counts to themselves" {
  var player = Player()
  _ = player.press_arrows(past_pip)
  _ = player.press("  ")
  screen = player.press_arrows("wwwwwwwww")
  expect screen.contains("Talks to nobody") and not screen.contains("Counts aloud")
}

test "an attempt is replayed, and ends with the counts behind the dive" {
  var player = Player()
  expect not player.press_arrows(past_pip).contains("THROUGH")
  screen = player.watch_replay()
  expect screen.contains("THROUGH! You went →, and Pip dived ←.")
  expect screen.contains("←   5 ■■■■■ dived this way") and screen.contains("→   0")
  expect screen.contains("The lead was 5, and it takes 4. Sold: an all-out dive.")
  expect player.press(" ").contains("The Market")
}

test "a replay says why a wrong dive still saved" {
  var player = Player()
  _ = player.press_arrows(saved_by_pips_leg)
  screen = player.press(" ")
  expect screen.contains("SAVED! You went →, and Pip dived ← but left a leg out.")
  expect screen.contains("The lead was 3, and it takes 4. Not sold")
  expect player.press(" ").contains("1 save")
}

test "a direction that's held down doesn't skip the replay, or take more steps" {
  var player = Player()
  _ = player.press_arrows("{to_pip}aaaa")
  _ = player.watch_replay()
  expect player.press_arrows("aaaa").contains("SAVED!") and player.app.game.steps.size == 17
}

test "there's nothing to inspect before an attempt, even on the spot" {
  var player = Player()
  on_spot = player.press_arrows(to_pip)
  expect player.press("i") == on_spot
}

test "the notebook marks each step that was counted" {
  var player = Player()
  _ = player.press_arrows(past_pip)
  screen = player.press("i")
  expect screen.contains("Pip's notebook") and screen.contains("Knew 8 of your 16 steps.")
  expect screen.contains("Saw 8. Was told none.") and screen.contains("… ↑ ↑ ◄ ◄ ◄ ◄ ◄ ↑")
  expect player.press(" ").contains("The Market")
}

test "the notebook names the friend who told, and earlier attempts can be turned back to" {
  var player = Player()
  _ = player.press_arrows(past_pip)
  _ = player.press("  ")
  trips.walk_to(edit player.app.game, trips.post_of(player.app.game, :mabel).gate.spot)
  _ = player.press_arrows("a")
  screen = player.press("i")
  expect screen.contains("attempt 2 of 2") and screen.contains("Told by Pip 9.")
  expect screen.contains("Yours was ↑") and screen.contains("… ↑ ↑ ◄ ← ← ← ← ↑ ►!…")
  expect player.press_arrows("aa").contains("attempt 1 of 2")
  expect player.press_arrows("dd") == screen
}

test "a long notebook scrolls back to its first step" {
  var player = Player()
  trips.play(edit player.app.game, "{to_pip}{"sw".repeat(200)}")
  _ = player.press_arrows("d")
  end = player.press("i")
  expect end.contains("▲") and not end.contains("◄ ◄")
  start = player.press_arrows("wwwwwwww")
  expect start.contains("… ↑ ↑ ◄ ◄ ◄ ◄ ◄") and not start.contains("▲")
  expect player.press_arrows("ssss") == end
}

test "the marked arrows add up to the counts, for every kind of keeper" {
  var player = Player()
  keeper = each(cast.Keeper.all)
  post = tip_follower.come_to(edit player.app.game, keeper)
  tip_follower.beat(edit player.app.game, post)
  made = player.app.game.attempts[player.app.game.attempts.size - 1].commitment.guess
  screen = player.press("i")
  expect not screen.contains("▲")

  // The legend has one arrow.
  expect (screen.count("◄") - 1, screen.count("►")) == (made.lefts, made.rights)
  expect screen.lines()[5].words().list()[..2] == ["←", "{made.lefts}"]
  expect screen.lines()[6].words().list()[..2] == ["→", "{made.rights}"]
}

test "the game opens on how to play, which ? brings back" {
  var player = Player { ..Player(), app: App.new(1) }
  help = player.press("")
  expect help.contains("Take your ball to the pitch") and help.contains("and 320 the silver.")
  expect player.press(" w").contains("Score 1")
  expect player.press("?") == help and player.press(" ").contains("Score 1")
}

test "one q doesn't lose a trip, and two quit" {
  var player = Player()
  expect player.press("wq").contains("keep playing") and not player.session.has_quit()
  expect player.press("w ").contains("Score 1")
  _ = player.press("qq")
  expect player.session.has_quit()
}

test "the menu restarts the day, or goes to the next" {
  var player = Player()
  expect player.press("wrn").contains("Score 1")
  expect player.press("qr").contains("Score 0") and player.app.game.day == 1
  expect player.app.best is none
  expect player.press("wqn").contains("Score 0") and player.app.game.day == 2
}

// Crosses town by the weakest gates of day 1, and returns the last screen.
fn Player.cross_town(edit self) -> Text {
  tip_follower.beat_each(edit @app.game, [:dot, :biscuit, :gran, :juno, :sis])

  @press("? ")
}

test "picking the weak gates wins gold, and the best score is kept for that day" {
  var player = Player()
  finish = player.cross_town()
  expect finish.contains("The gold cup for day 1")
  expect finish.contains("Score 155, from 155 steps and 0 saves") and finish.contains("Big Sis")
  expect player.press("i").contains("attempt 5 of 5") and player.press(" ") == finish

  _ = player.press("rwswswsws")
  expect player.cross_town().contains("Your best before this was 155.")
  _ = player.press("r")
  expect player.app.best == 155
  _ = player.press("qn")
  expect player.app.best is none
}

type Choices = List<u8> where it.size <= 60

test "no keys break a screen, or take a step outside the street" (choices: Choices) {
  var player = Player()
  _ = player.press_arrows(to_pip)
  for choice in choices {
    (was_in_street, taken) = (player.app.screen is :street, player.app.game.steps.size)
    events = player.session.active_events()
    player.session.send_event(events[choice % events.size])
    _ = player.look()
    expect player.app.game.steps.size <= taken + (if was_in_street { 1 } else { 0 })
  }
}

// On the spot of the last gate of day 1, and the letter of the step that wins from there.
fn one_step_from_the_pitch() -> (Player, Text) {
  steps = tip_follower.grand_tour(1).steps
  var player = Player()
  for step in steps[..steps.size - 1] { _ = player.app.game.step(step.direction) }
  (player, trips.key_for(steps[steps.size - 1].direction))
}

test "q in the last replay or its notebook opens the menu, and doesn't lose the cup" {
  var (player, winning_step) = one_step_from_the_pitch()
  _ = player.press_arrows(winning_step)
  _ = player.press(each("", " ", "i"))
  menu = player.press("q")
  expect not player.session.has_quit() and menu.contains("restart this day")
  expect player.press(" ").contains("cup for day 1")
}

test "q quits just where the screen says that it does, and otherwise opens the menu" (
  choices: Choices,
) {
  set_time_limit(120s)
  var player = match each("start", "middle", "end") {
    "start" => Player { ..Player(), app: App.new(1) }
    "middle" => Player.resume(trips.day_one_after(saved_by_pip))
    else => {
      var (winner, winning_step) = one_step_from_the_pitch()
      _ = winner.press_arrows(winning_step)
      winner
    }
  }

  for choice in choices {
    offers_to_quit = player.press("").words().list().join(" ").contains("q quit")
    var quitter = Player { ..Player(), app: player.app }
    after_q = quitter.press("q")
    expect quitter.session.has_quit() == offers_to_quit
    expect offers_to_quit or after_q.contains("keep playing")

    events = player.session.active_events()
    player.session.send_event(events[choice % events.size])
    _ = player.look()
    if player.session.has_quit() { return }
  }
}

test "capitals beat Pip as small letters do, and open and close the inspector" {
  var player = Player()
  _ = player.press(each(past_pip.upper_ascii(), "KKKKKKHKKKHHHHHKL", "WwWwWwAwWwAaAaAwD"))
  replay = player.press(" ")
  expect replay.contains("THROUGH! You went →, and Pip dived ←.")
  expect replay.contains("←   5") and replay.contains("→   0")
  expect player.press("I").contains("Pip's notebook")
  expect player.press("I").contains("Score 17")
}

test "capitals work the menu, and one that's no key does nothing" {
  var player = Player()
  expect player.press("Q").contains("keep playing")
  expect player.press("N").contains("Score 0") and player.app.game.day == 2
  expect player.press("W").contains("Score 1")
  restarted = player.press("QR")
  expect restarted.contains("Score 0") and player.press("X") == restarted
  _ = player.press("QQ")
  expect player.session.has_quit()
}

test "Q quits in a terminal that's too small" {
  var player = Player((60, 20))
  _ = player.press("Q")
  expect player.session.has_quit()
}

// The game on each of its screens, with attempts to turn to and a notebook that scrolls both ways.
fn on_every_screen() -> List<App> {
  trip = trips.day_one_after("{saved_by_pip}www{"sw".repeat(200)}awwwa")
  attempt = trip.attempts[0]
  of_a_day: List<app.Screen> = [
    :help,
    :street,
    :replay(attempt, 0),
    :replay(attempt, last_tick),
    :inspector(1, 1),
    :menu,
  ]
  of_a_day.map(screen => App { game: trip, screen })
    + [App { game: tip_follower.grand_tour(1), screen: :finish }]
    + [App { game: seasons.after_days(0), screen: :street }]
    + [app.Screen.finish, :talk].map(screen => App { game: seasons.after_days(1), screen })
}

// All that comes of typing these keys.
fn outcome_of(keys: Str, start: App, size: (Int, Int)) -> (Bool, Text, App) {
  var player = Player { ..Player(size), app: start }
  screen = player.press(keys)
  (player.session.has_quit(), screen, player.app)
}

test "on every screen, each capital does just what its small letter does" {
  set_time_limit(120s)
  size = each((80, 24), (60, 20))
  for start in on_every_screen() {
    untouched = outcome_of("", start, size)
    for letter in "abcdefghijklmnopqrstuvwxyz".chars {
      small = outcome_of("{letter}", start, size)
      is_same = outcome_of("{letter.upper_ascii()}", start, size) == small
      expect (letter, is_same) == (letter, true)
      keys = if start.game.is_season { "wasdhjklinqt" } else { "wasdhjklinqr" }
      expect keys.contains("{letter}") or small == untouched
    }
  }
}

test "a run of keys plays the same trip in capitals as in small letters" (choices: Choices) {
  keys = "wasdhjklinqrx ?".char_list()
  run = " {to_pip}" + choices.map(choice => "{keys[choice % keys.size]}").join("")
  expect outcome_of(run.upper_ascii(), App.new(1), (80, 24))
    == outcome_of(run, App.new(1), (80, 24))
}

test "the day after the last has the keepers where day 0 has them" {
  var player = Player.resume(Game.new(4_294_967_295))
  _ = player.press("qn")
  expect player.app.game.day == 0 and player.app.game.lineup == Game.new(0).lineup
}
