// A season, from its first day to its cup.
import ./cast { Post }
import ./game { Day, Game, Kind }
import ./town
import ./helpers/player { Player }
import ./helpers/seasons
import ./helpers/trips
import ./helpers/walks { to_pip }

test "a season is played from its first day to its cup" {
  var player = Player.resume(seasons.after_days(0, :season_without_wariness))
  for i, score in [154, 113, 105, 91, 99] {
    top_row = player.press(if i == 0 { "" } else { "n " }).lines()[0].words().list().join(" ")
    expect top_row == "Day {i + 1} of 5 Pudding Lane 1/5 Score 0 0 saves Friends talk in 20 steps"

    for run in seasons.runs_without_wariness[i] { _ = player.press("{run}  ") }
    finish = player.press("")
    expect finish.lines()[0].trim() == "Day {i + 1} of 5"
    expect finish.contains("The gold cup for day {i + 1}") and finish.contains("Score {score},")
    expect finish.contains("Season total") == (i == 4)
  }

  expect player.press("").contains("Season total 562: the gold cup.")
}

test "the season's cup goes by its total, and not by the last day" {
  (wasted, cup) = each((69, "gold"), (70, "silver"), (219, "silver"), (220, "bronze"))
  var trip = seasons.after_days(4, :season_without_wariness)
  trip.next_day()
  trips.play(edit trip, "ad".repeat(wasted) + seasons.runs_without_wariness[4].join(""))
  var player = Player.resume(trip)
  expect player.press("").contains("Season total {562 + 2 * wasted}: the {cup} cup.")
}

test "in a season's street and menu, r and n aren't offered and do nothing" {
  var player = Player.resume(seasons.after_days(0))
  screen = player.press(each("w", "wq", "{seasons.runs[0].join("  ")}q"))
  before = player.app
  expect player.press(each("r", "n", "R", "N")) == screen and player.app == before
  expect not screen.contains("restart") and not screen.contains("next day")
}

test "at a season's finish r does nothing, and nor does n on the fifth day" {
  days = each(1..=5)
  var player = Player.resume(seasons.after_days(days))
  finish = player.press("")
  expect player.press("r") == finish and not finish.contains("again")
  expect finish.contains("n next day") == (days < 5)
  expect (player.press("n") == finish) == (days == 5)
}

test "a season's top row has room for ten thousand steps that were all saves" {
  var trip = seasons.after_days(0)
  trips.play(edit trip, "{to_pip}{"awww".repeat(2500)}a")
  var player = Player.resume(trip)
  expect player.press("").lines()[0].contains("Score 47532 2,501 saves Friends talk in 20 steps")
}

test "a habit from yesterday pays off today" {
  trip = seasons.after_days(2, :season_without_wariness)
  decided = trip.attempts.map(attempt => {
    (trip.keeper_of(attempt), attempt.commitment.guess.lefts, attempt.commitment.guess.rights)
  })

  expect decided
    == [(:pip, 13, 16), (:mabel, 4, 10), (:warden, 3, 0), (:juno, 2, 6), (:coach, 1, 10)]
}

test "a season has five days, each with its own score" {
  (kind, scores) = each(
    (Kind.season_without_wariness, [154, 113, 105, 91, 99]),
    (Kind.season, [154, 260, 177, 229, 261]),
  )
  trip = seasons.after_days(5, kind)
  expect trip.days().map(day => day.score()) == scores
  expect trip.is_over() and not trip.can_start_next_day()
}

test "a season's next day starts at home with its usual lineup, and the last is followed by day 0" {
  (first, next) = each((Day(7), Day(8)), (Day(4_294_967_295), Day(0)))
  var trip = seasons.by_routes(first, [[(0, 0); 5]])
  trip.next_day()
  expect trip.day == next
  expect trip.lineup.map(post => Post { ..post, defeats: 0 }) == Game.new(next).lineup
  expect trip.ball == town.home and trip.score() == 0 and trip.steps_until_chat() == 20
  expect not trip.can_start_next_day()
}
