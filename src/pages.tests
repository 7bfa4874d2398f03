import server/scenarios
import ./guess
import ./main
import ./town
import ./helpers/player { Player }
import ./helpers/program { launch, play_runs, screen_after }
import ./helpers/screens { arrow_of }
import ./helpers/seasons
import ./helpers/tip_follower
import ./helpers/walks { clean_day_one, day_five }

test "the finish lists each keeper who was beaten, with the counts that decided it" {
  trip = tip_follower.grand_tour(u32(each(1..=3)))
  var player = Player.resume(trip)
  lines = player.press("").lines().map(line => line.words().list().join(" "))
  passes = trip.attempts.filter(attempt => not attempt.is_saved())
  expect passes.size == 5 and lines[20] == ""
  for i, attempt in passes {
    keeper = trip.lineup[attempt.commitment.post].keeper
    guess.Guess { lefts, rights, dive, .. } = attempt.commitment.guess
    expect lines[15 + i]
      == "{town.District.all[i].title} {keeper.title} dived {arrow_of(dive)} on {lefts} ← and {rights} →"
  }

  (steps, saves) = (trip.steps.size, trip.steps.count(step => step.outcome == :saved))
  expect lines[10] == "The bronze cup for day {trip.day}"
  expect lines[11] == "Score {steps + 15 * saves}, from {steps} steps and {saves} saves"
}

test "the game opens on how to play, which ? brings back" {
  var player = Player.open(1)
  help = player.press("")
  expect help.contains("Take your ball to the pitch") and help.contains("and 320 the silver.")
  expect player.press(" w").contains("Score 1")
  expect player.press("?") == help and player.press(" ").contains("Score 1")
}

// Crosses town by the weakest gates of day 1, and returns the last screen.
fn Player.cross_town(edit self) -> Text {
  tip_follower.beat_each(edit @app.game, [:dot, :biscuit, :gran, :juno, :sis])

  @press("? ")
}

test "picking the weak gates wins gold, and the best score is kept for that day" {
  var player = Player()
  finish = player.cross_town()
  expect finish.contains("The gold cup for day 1")
  expect finish.contains("Score 155, from 155 steps and 0 saves") and finish.contains("Big Sis")
  expect player.press("i").contains("attempt 5 of 5") and player.press(" ") == finish

  _ = player.press("rwswswsws")
  expect player.cross_town().contains("Your best before this was 155.")
  _ = player.press("r")
  expect player.app.best == 155
  _ = player.press("qn")
  expect player.app.best is none
}

test "in a season, the menu gives the day that --day takes, and the top row its place"
    with scenarios {
  scenarios.run(main.main, autostart: false, () => {
    process = launch("--season three --day 5")
    _ = screen_after(process, " ")
    _ = play_runs(process, day_five)
    menu = screen_after(process, "n q").lines()
    expect menu[0].trim().starts_with("Day 2 of 5 ") and menu[8].contains(" Day 6 ")
  })
}

test "the finish's bottom row has the keys that work there" with scenarios {
  (arguments, keys) = each(
    ("--day 1", "r same day again   n next day   i inspect attempts   q quit"),
    ("--season four --day 1", "n next day   i inspect attempts   t town talk   q quit"),
  )
  scenarios.run(main.main, autostart: false, () => {
    process = launch(arguments)
    _ = screen_after(process, " ")
    expect play_runs(process, clean_day_one).lines()[23].trim() == keys
  })
}

test "a season's last finish has its total and its cup, and no next day" with scenarios {
  moves = seasons.runs_without_wariness.map(day => day.join("")).join("n")
  scenarios.run(main.main, autostart: false, () => {
    scenarios.write_file("old", "They Know Your Feints, season format 1\n1\n{moves}")
    finish = screen_after(launch("--season old"), " ").lines()
    expect finish[21].trim()
      == "Season total 562: the gold cup. Gold is 700 or less, and silver 1000."
    expect finish[23].trim() == "i inspect attempts   t town talk   q quit"
  })
}
