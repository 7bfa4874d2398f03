// Keepers getting wary of you once you've beaten them.
import server/scenarios { HostProcess, read_file, write_file }
import ./cast { Keeper }
import ./game { Day, Game }
import ./main
import ./town { District }
import ./helpers/program { expect_attempt, kill, launch, press, quit }
import ./helpers/screens
import ./helpers/seasons
import ./helpers/tip_follower
import ./helpers/trips
import ./helpers/walks { clean_day_one, past_pip }

// Checks the lead on a keeper's card, and which of "wary" and "sleepy" it says.
fn expect_card(street: Str, keeper: Keeper, lead: Int, moods: [Str]) {
  card = screens.card_on(street, keeper)
  expect card.contains("Fooled by a lead of {lead} ")
  for mood in ["wary", "sleepy"] {
    expect (mood, card.contains(mood)) == (mood, moods.has(mood))
  }
}

// Plays from the opening screen to the finish.
fn play_day_one(process: HostProcess) {
  keepers: List<Keeper> = [:pip, :mabel, :gran, :juno, :coach]
  for i, keys in clean_day_one {
    spot = press(process, " {keys[..keys.size - 1]}", "has chosen a dive")
    expect not spot.contains("wary")
    _ = expect_attempt(process, keys.last_bytes(1), keepers[i], "THROUGH!")
  }

  _ = press(process, " ", "Score 127,")
}

test "keepers you've beaten are wary from the next morning, and after a kill" with scenarios {
  set_time_limit(120s)
  scenarios.run(main.main, autostart: false, () => {
    game = launch("--season one --day 1")
    play_day_one(game)

    lane = press(game, "n ", "Pudding Lane 1/5")
    expect_card(lane, :pip, 4, ["wary", "sleepy"])
    expect lane.contains("Counts aloud: ← 17  → 10")
    saved = expect_attempt(game, "wwwwwwddwwwddddwd", :pip, "SAVED!", (17, 14))
    expect saved.contains("it takes 4.")
    expect_card(press(game, " ", "1 save"), :pip, 4, ["wary", "sleepy"])
    _ = expect_attempt(game, "aaaaasdsdwwwwdddwd", :pip, "THROUGH!", (22, 18))

    market = press(game, " ", "Score 50 ")
    expect_card(market, :mabel, 6, ["wary"])
    expect_card(market, :plum, 7, ["sleepy"])
    _ = expect_attempt(game, "wwwwwwwwaaawawawawa", :mabel, "SAVED!", (7, 12))
    _ = expect_attempt(game, " wdwdaawa", :mabel, "THROUGH!", (8, 14))
    _ = press(game, " ", "Score 92 ")
    expect press(game, "i", "Mabel's notebook   attempt 9 of 9").contains("it takes 6.")
    earlier = press(game, "aaaaaaa", "Mabel's notebook   attempt 2 of 9, on day 1")
    expect earlier.contains("it takes 3.")

    expect_card(press(game, " ", "Duck Park"), :gran, 10, ["wary", "sleepy"])
    _ = expect_attempt(game, "wwddwwdwdwwwawwaswwaaswwd", :tamsin, "THROUGH!")
    _ = press(game, " ", "The Docks")
    _ = expect_attempt(game, "waaawwwwwaaaaawwwwwwd", :captain, "THROUGH!")
    school = press(game, " ", "The Old School")
    expect_card(school, :coach, 6, ["wary", "sleepy"])
    expect_card(school, :sis, 18, [])
    _ = expect_attempt(game, "wdwwwwdddwwaaaaassdddddwwaawwwwwa", :sis, "THROUGH!", (39, 21))
    _ = press(game, " ", "Score 171,")

    third_morning = press(game, "n ", "Pudding Lane 1/5")
    expect_card(third_morning, :pip, 8, ["wary"])
    kill(game)
    again = launch("--season one")
    expect press(again, " ", "Pudding Lane 1/5") == third_morning
    _ = expect_attempt(again, past_pip, :pip, "THROUGH!", (45, 21))
    expect_card(press(again, " ", "The Market"), :mabel, 6, ["wary", "sleepy"])
  })
}

test "a season that was started before keepers got wary carries on with nobody wary"
    with scenarios {
  scenarios.run(main.main, autostart: false, () => {
    stored = "They Know Your Feints, season format 1\n1\n" + clean_day_one.join("")
    write_file("old", stored)
    game = launch("--season old")
    _ = press(game, " ", "Score 127,")
    expect_card(press(game, "n ", "Pudding Lane 1/5"), :pip, 3, ["sleepy"])
    _ = expect_attempt(game, "wwwwwwddwwwddddwd", :pip, "THROUGH!", (17, 14))
    quit(game)

    market = press(launch("--season old"), " ", "The Market")
    expect market.contains("Score 17 ")
    expect_card(market, :mabel, 4, [])
    expect read_file("old") == "{stored}nwwwwwwddwwwddddwd"
  })
}

test "with no season, a keeper you've beaten isn't wary the next day" with scenarios {
  scenarios.run(main.main, autostart: false, () => {
    game = launch("--day 1")
    play_day_one(game)
    expect_card(press(game, "nwwwwwwddwwwddddw", "Pip has chosen a dive"), :pip, 3, ["sleepy"])
    _ = expect_attempt(game, "a", :pip, "THROUGH!", (0, 4))
  })
}

test "a keeper is wary for each earlier day on which you got through their gate" (
  day: u8,
  routes: [seasons.Route; 5],
) {
  set_time_limit(120s)
  var passed = List<Keeper>()
  for trip in seasons.by_routes(day, routes).days() {
    for post in trip.lineup {
      expect post.defeats == passed.count(keeper => keeper == post.keeper)
    }

    for step in trip.steps.filter(step => step.outcome == :passed) {
      passed.append(
        trip.lineup.filter(post => post.gate.spot == step.from).map(post => post.keeper)
      )
    }
  }
}

test "the same keepers can be beaten on all five days of a season" {
  set_time_limit(120s)
  choice = each(0..3)
  var trip = Game.new(each(Day(1), Day(2), Day(3)), :season)
  for day in 0..game.season_days {
    if day > 0 { trip.next_day() }
    for district in District.all {
      keepers = Keeper.all.filter(keeper => keeper.district == district)
      post = trips.post_of(trip, keepers[choice % keepers.size])
      expect post.defeats == day
      tip_follower.beat(edit trip, post)
    }
  }

  expect trip.is_over()
}
