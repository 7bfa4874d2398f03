// A card's warning that its keeper is sure to save you, as a player sees it.
import server/scenarios { HostProcess }
import ./main
import ./player { card_on }
import ./seasons
import ./sittings { expect_attempt, launch, play_runs, screen_after }

fn expect_warden(street: Str, lead: Int, warns: Bool) {
  words = if warns {
    "Must save you before a lead of {lead} "
  } else {
    "Fooled by a lead of {lead} "
  }

  expect card_on(street, :warden).contains("Counts 5 steps after his own last save. {words}")
}

// Reads Warden Grudge's card after each of these steps.
fn walk_by_warden(game: HostProcess, keys: Str, lead: Int, warns: Bool) {
  for key in keys.chars { expect_warden(screen_after(game, "{key}"), lead, warns) }
}

test "a wary Warden Grudge warns you if yesterday's lead is too small for today" with scenarios {
  set_time_limit(120s)
  scenarios.run(main.main, autostart: false, () => {
    first = launch("--season one --day 1")
    _ = screen_after(first, " ")
    _ = play_runs(first, seasons.runs[0])
    _ = screen_after(first, "n ")
    park = play_runs(first, seasons.runs[1][..2])
    expect_warden(park, 4, warns: true)
    expect card_on(park, :warden).contains(" wary ")
    walk_by_warden(first, "ddddddddddddddwwwwwwwwddwwww", 4, warns: true)
    first.type_text("qq")
    expect first.wait_for_exit(1s) == 0

    game = launch("--season one")
    expect_warden(screen_after(game, " "), 4, warns: true)
    expect_warden(expect_attempt(game, "d", "SAVED!", (3, 0)), 4, warns: false)
    walk_by_warden(game, "aaawawddddw", 4, warns: false)
    expect expect_attempt(game, "d", "THROUGH!", (4, 0)).contains("Score 124 ")
  })
}

test "Warden Grudge's card has room for a warning when he's both wary and sleepy" with scenarios {
  set_time_limit(120s)
  scenarios.run(main.main, autostart: false, () => {
    game = launch("--season two --day 5")
    _ = screen_after(game, " ")
    _ = play_runs(game, [
      "wwwwwwawaaaawwawd",
      "wwwwwwwdwawwddddwddwa",
      "wwaawwawawwwawwwaaawd",
      "dddwwaaawa",
      "wwwwwwwdwwwdaasswwwdssswwwdaasswwwa",
      "wdwwwwdddddddddwwaddwwawwadsswwadddddswwd",
    ])
    _ = screen_after(game, "n ")
    _ = play_runs(game, ["wwwwwwawaaaaawwwd", "wwwwwwwwwwwaawa"])
    spot = screen_after(game, "wwwwwwddwwwwwddddddddddddddw")
    expect spot.contains("Score 60 ")
    expect_warden(spot, 4, warns: true)
    expect card_on(spot, :warden).ends_with(" Friends: Ca Co sleepy wary ")
    _ = expect_attempt(game, "a", "SAVED!", (0, 3))
  })
}

test "Warden Grudge warns you once you've wasted too many of his 5 steps" with scenarios {
  scenarios.run(main.main, autostart: false, () => {
    game = launch("--day 1")
    _ = screen_after(game, " ")
    expect_warden(play_runs(game, seasons.runs[0][..3]), 3, warns: false)
    walk_by_warden(game, "ww", 3, warns: false)
    walk_by_warden(game, "wssww", 3, warns: true)
    expect_warden(expect_attempt(game, "a", "SAVED!", (0, 0)), 3, warns: false)
    walk_by_warden(game, "aaawwdddw", 3, warns: false)
    expect expect_attempt(game, "d", "THROUGH!", (3, 0)).contains("Score 109 ")
  })
}
