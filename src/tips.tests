// The tip that comes after a save, and that it works if you follow it.
import server/scenarios
import ./app
import ./game { Game, wary_town }
import ./main
import ./words
import ./helpers/player { Player }
import ./helpers/program { expect_attempt, launch, play_runs, screen_after }
import ./helpers/tip_follower
import ./helpers/trips { post_of }
import ./helpers/walks { past_coach, past_gran, past_juno, past_pip, to_pip }

test "a save comes with a tip, and getting past doesn't" {
  var player = Player()
  side = each("a", "d")
  _ = player.press_arrows("{to_pip}{side}")
  expect player.press(" ").contains("Tip: Cross their view") == (side == "a")
}

test "a tip is whole, and works from each side that it allows, at every gate and for every lead" {
  set_time_limit(120s)
  defeats = each(0..game.season_days)
  for (day, keeper) in trips.every_posting() {
    var trip = wary_town(day, defeats)
    post = tip_follower.come_to(edit trip, keeper)
    var viewer = Player.resume(trip)
    tip_follower.get_saved(edit viewer.app.game, post)
    viewer.app.screen = :replay(viewer.app.game.attempts[trip.attempts.size], app.last_tick)
    expect viewer.press("").lines()[21].trim() == "Tip: {words.tip(post)}"

    sides = tip_follower.sides_allowed(post)
    expect not sides.is_empty()
    for side in sides {
      var trial = copy viewer.app.game
      tip_follower.beat_from(edit trial, post, side)
    }
  }
}

test "Dot's tip beats her wide awake, if you do just what it says" {
  var trip = Game.new(127)
  dot = post_of(trip, :dot)
  expect not dot.is_sleepy
  trips.walk_to(edit trip, dot.gate.spot)
  var player = Player.resume(trip)
  _ = player.press_arrows("a")
  expect player.press(" ")
    .contains("Tip: At their view's right edge go ↑ ↑, run ← along the wall and cut back.")

  // She sees only five steps of a run, so she also remembers the two that came before it.
  _ = player.press(" ")
  _ = player.press_arrows(each("dddddwwaaaaawd", "aaaaawwdddddwa"))
  expect player.press(" ").lines()[12].trim().starts_with("THROUGH!")
}

test "a wary Dot's tip beats her at her largest lead, if you do just what it says" {
  var trip = wary_town(1, 4)
  trips.walk_to(edit trip, post_of(trip, :dot).gate.spot)
  var player = Player.resume(trip)
  expect player.press("a ")
    .contains("Tip: Cross their view going →, go back unseen, and repeat along the wall.")

  (cross, go_back, cross_again) = ("ssaaaadddddddd", "ssaaaaaaaaaawwwawww", "ddddddd")
  replay = player.press(" {cross}{go_back}{cross_again}wa ")
  expect replay.contains("THROUGH!") and replay.contains("The lead was 7, and it takes 7.")
}

test "Biscuit's tip says which edge to start from, and beats Biscuit" with scenarios {
  (day, past_lane, saved, edge, follow, counts) = each(
    (1, past_pip, "wwwwwwwwwwwaawa", "right edge", "wdddddddswwaaaaaaawd", (7, 0)),
    (
      6,
      "wwwwwwawaaaawwawd",
      "wwwwwwwwwwwddddddddddddddwd",
      "left edge",
      "waaaaaaaswwdddddddwa",
      (0, 7),
    ),
  )
  scenarios.run(main.main, autostart: false, () => {
    game = launch("--day {day}")
    replay = expect_attempt(game, " {past_lane}  {saved}", :biscuit, "SAVED!")
    expect replay.lines()[21].contains(edge)
    _ = expect_attempt(game, " {follow}", :biscuit, "THROUGH!", counts)
  })
}

test "at a middle gate, Biscuit's tip starts from the right" with scenarios {
  scenarios.run(main.main, autostart: false, () => {
    game = launch("--day 4")
    _ = expect_attempt(game, " wwwwwwawaaaawwawd", :dot, "THROUGH!")
    replay = expect_attempt(game, " wwwwwwwwwwwddddddwa", :biscuit, "SAVED!", (0, 6))
    expect replay.lines()[21].trim()
      == "Tip: At their view's right edge go ↑ ↑, run ← along the wall and cut back."

    _ = expect_attempt(game, " wdddddddswwaaaaaaawd", :biscuit, "THROUGH!", (7, 0))
    expect screen_after(game, " ").contains("Score 71 ")
  })
}

test "a wary Dot's tip says which way to cross, and beats her" with scenarios {
  scenarios.run(main.main, autostart: false, () => {
    game = launch("--season three --day 1")
    _ = screen_after(game, " ")
    _ = play_runs(game, [
      "wwwwwwawwwaaaaaaaaaassssssdddddddddddwwwdwwwdddddwa",
      "wwwwwaaawdwdwdwdwwdwa",
      past_gran,
      past_juno,
      past_coach,
    ])

    // On day 2, the gate that was Pip's is Dot's.
    replay = expect_attempt(game, "n {to_pip}d", :dot, "SAVED!")
    expect replay.lines()[21].contains("Cross their view going ←")
    _ = expect_attempt(
      game,
      " ssddddaaaaaaaaassdddddddddddwwwdwwwaaaaaaawd",
      :dot,
      "THROUGH!",
      (7, 0),
    )
  })
}

test "Warden Grudge's tip beats him, if you do just what it says" {
  var trip = trips.day_one_after(past_pip)
  tip_follower.beat(edit trip, post_of(trip, :biscuit))
  trips.walk_to(edit trip, post_of(trip, :warden).gate.spot)
  var player = Player.resume(trip)
  _ = player.press_arrows("a")
  expect player.press(" ")
    .contains("Tip: Right now, go 3 steps to one side and ↑ ↑. Then come back.")

  // He rolls the ball back to where there's room for just three steps either way.
  _ = player.press(" ")
  _ = player.press_arrows(each("aaawwdddwd", "dddwwaaawa"))
  expect player.press(" ").lines()[12].trim().starts_with("THROUGH!")
}

test "a wary Warden Grudge's tip beats him, if you do just what it says" {
  var trip = wary_town(1, 4)
  tip_follower.beat_each(edit trip, [:pip, :biscuit])
  trips.walk_to(edit trip, post_of(trip, :warden).gate.spot)
  var player = Player.resume(trip)
  expect player.press("a ")
    .contains("Tip: Right now, go 3 steps toward a tree, ↑, and 1 more to that side.")

  replay = player.press(" aaawawddddwd ")
  expect replay.contains("THROUGH!") and replay.contains("The lead was 4, and it takes 4.")
}
