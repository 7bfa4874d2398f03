import server/scenarios
import ./main
import ./helpers/player { Player }
import ./helpers/program { expect_attempt, launch, screen_after }
import ./helpers/tip_follower
import ./helpers/walks { past_pip, to_pip }

fn expected_commentary(trip: Game) -> Text {
  if trip.lineup.first_where(post => post.gate.spot == trip.ball) is some(post) {
    return "{post.keeper.title} has chosen a dive. Go ← or → to get past, or ↓ to back away."
  }

  watchers = trip.lineup.filter(post => post.view.has(trip.ball)).map(post => post.keeper.title)
  if watchers.is_empty() {
    "Nobody can see you here."
  } else {
    "{watchers.join(" and ")} can see you."
  }
}

test "the lines above and below the map are right after every step of a trip" {
  set_time_limit(120s)
  day = u32(each(1..=3))
  var player = Player.resume(Game.new(day)), quiet = 0, saves = 0, passes = 0
  for taken, step in tip_follower.grand_tour(day).steps {
    lines = player.press("").lines().map(line => line.words().list().join(" "))
    place = "{District.all[passes].title} {passes + 1}/5"
    score = "Score {taken + 15 * saves} {saves.with_noun("save", "saves")}"
    expect lines[0] == "{place} {score} Friends talk in {(20 - quiet).with_noun("step", "steps")}"
    expect lines[21] == expected_commentary(player.app.game) and lines[22] == ""

    _ = player.app.game.step(step.direction)
    quiet = if step.outcome is :walked { (quiet + 1) % 20 } else { 0 }
    if step.outcome is :saved { saves += 1 }
    if step.outcome is :passed { passes += 1 }
  }
}

test "the screen says who can see you, and when a keeper has chosen" {
  var player = Player()
  start = player.press("")
  expect start.contains("Pudding Lane 1/5") and start.contains("Nobody can see you")
  expect start.contains("\\Pi/") and start.contains("@o")
  expect player.press_arrows(to_pip[..10]).contains("Pip can see you.")
  expect player.press_arrows(to_pip[10..]).contains("Pip has chosen a dive.")
}

test "walking into the side of a gate points you to its spot" {
  var player = Player()
  expect player.press_arrows("{to_pip}sdw").contains("from its spot")
}

test "you can't go back through a gate, and trying costs nothing" with scenarios {
  scenarios.run(main.main, autostart: false, () => {
    process = launch("--day 1")
    _ = expect_attempt(process, " {past_pip}", :pip, "THROUGH!")
    for (keys, score, line) in [
      (" s", 17, "There's no going back. The pitch is up ahead."),
      ("w", 18, "Nobody can see you here."),
    ] {
      street = screen_after(process, keys).lines()
      expect street[0].contains("Score {score} ") and street[21].trim() == line
    }
  })
}
