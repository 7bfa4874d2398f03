import ./seasons

test "a whole season is stored as its keys, and stays readable" {
  stored =
    "They Know Your Feints, season format 1\n1\n" + seasons.runs.map(day => day.join("")).join("n")
  expect encode(seasons.after_days(5)) == stored.bytes
  expect decode(stored) == seasons.after_days(5)
}

type Wandering = List<Direction> where it.size <= 30

test "a season that's read back after any key is the one that was written" (
  day: Day,
  route: seasons.Route,
  wandering: Wandering,
) {
  set_time_limit(120s)
  var trip = seasons.by_routes(day, [route])
  expect decode(encode(trip)) == trip
  trip.next_day()
  expect decode(encode(trip)) == trip

  // This ends on a spot, with a dive waiting.
  seasons.play(edit trip, "wwwwwwawwwaaaaaw")
  for direction in wandering {
    expect decode(encode(trip)) == trip
    _ = trip.step(direction)
  }
}

test "a diary needs its title and its day" {
  expect decode(each("", "hello", title, title.replace("1", "2") + "1\n")) is none
  expect decode(title + each("1", "\n", "-1\n", "+1\n", "01\n", "4294967296\n")) is none
  expect decode(title + each("0\n", "4294967295\n")) is not none
}

test "a diary with a move that couldn't be made isn't a season" {
  day_one = seasons.runs[0].join("")
  all_five = seasons.runs.map(day => day.join("")).join("n")
  expect decode("{title}1\n" + each("s", "wxw", "w\n", "wn", "{day_one}s", "{all_five}n")) is none
}
