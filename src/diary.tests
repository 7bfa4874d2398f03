import ./helpers/seasons
import ./helpers/trips
import ./helpers/walks { to_pip }

test "a whole season is stored as its keys, and stays readable" {
  (format, kind) = each((1, Kind.season_without_wariness), (2, Kind.season))
  keys = seasons.runs_of(kind).map(day => day.join("")).join("n")
  stored = "They Know Your Feints, season format {format}\n1\n{keys}"
  expect encode(seasons.after_days(5, kind)) == stored.bytes
  expect decode(stored) == seasons.after_days(5, kind)
}

type Wandering = List<Direction> where it.size <= 30

test "a season that's read back after any key is the one that was written" (
  day: Day,
  route: seasons.Route,
  wandering: Wandering,
) {
  set_time_limit(120s)
  var trip = seasons.by_routes(day, [route])
  expect decode(encode(trip)) == trip
  trip.next_day()
  expect decode(encode(trip)) == trip

  // This ends on a spot, with a dive waiting.
  trips.play(edit trip, to_pip)
  for direction in wandering {
    expect decode(encode(trip)) == trip
    _ = trip.step(direction)
  }
}

test "a diary needs its title and its day" {
  expect decode(each("", "hello", title, title_without_wariness, title.replace("2", "3") + "1\n"))
    is none
  expect decode(title + each("1", "\n", "-1\n", "+1\n", "01\n", "4294967296\n")) is none
  expect decode(each(title, title_without_wariness) + each("0\n", "4294967295\n")) is not none
}

test "a diary with a move that couldn't be made isn't a season" {
  day_one = seasons.runs[0].join("")
  all_five = seasons.runs.map(day => day.join("")).join("n")
  expect decode("{title}1\n" + each("s", "wxw", "w\n", "wn", "{day_one}s", "{all_five}n")) is none
}
