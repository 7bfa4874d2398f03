// Plays whole days of a season on the game itself, with no screen.
import ../game { Day, Game, Kind }
import ./tip_follower
import ./trips
import ./walks { past_mabel, past_pip }

// A season that starts on day 1, and in which nobody gets wary. Each run of keys ends with an
// attempt.
pub const runs_without_wariness: List<List<Text>> = [
  [
    past_pip,
    past_mabel,
    "wwwwwwaawwwwwddwd",
    "aaawwdddwd",
    "wwwwwwwdwwwdasswwwdaasswwwa",
    "wawwwwaaaaaaaaawwdaawwdwwdasswwdaaaaaswwa",
  ],
  [
    "wwwwwwdwdddddwwwa",
    "wwwwwwwwwwaaaaaawwa",
    "wwddwwdwdwwwdwwwdddwd",
    "wwaaaawwwaawwwdwwwdassswwwdaaaasswwwa",
    "wwwwwwddwwdwwdddwwa",
  ],
  [
    past_pip,
    "wwwwwwwddwdwdwdwdwa",
    "wwaawwawaawawwwwwaawa",
    "wwwwwwwwwddwdsawdsawddddddwwa",
    "wwwwwwwaawawawaawwa",
  ],
  [
    "wwwwddddwwwwwddwd",
    "wwwwwwwwwwdwdwa",
    "wwwwwwddwwawwawdawa",
    "wwwwwwwaaaaawwaaawwwa",
    "wwwwwwwaawawawaawwa",
  ],
  [
    "wwwwwwawaaawwaawd",
    "wwwwwwwwwwdddddwdwa",
    "wwaawwawawwdwdwdwwdwa",
    "waaawaaaawwwwwdwwaawwwa",
    "wdwwwwdddwwaawwwwwa",
  ],
]

// One with the same first day, in which the keepers get wary.
pub const runs: List<List<Text>> = [
  runs_without_wariness[0],
  [
    "ddwwwwwwwasdwasdwasdwasdwasdwasdwddddwwwd",
    "aaawwwwwwwaaaawwwwaaaaaaawd",
    "ddddddddddddddwwwwwwwwddwwwwa",
    "aaawaddddswwwd",
    "aaaaaaaaaaawwwwwwwwww{"dsaw".repeat(19)}aaaaaswwwa",
    "ddddddddddwwwwwddwwddwwwwwa",
  ],
  [
    "dwwwwwwwwwdddddwa",
    "aaawwwwwwwaaaawwwwaaaaaaawd",
    "ddwwwwwwwwaawwwwa",
    "wwwwwwwwwwwwd",
    "wwwd",
    "wwwd",
    "wwwd",
    "wwwa",
    "ddddddddddwwwwwddwwddwwwwwa",
  ],
  [
    "aawwwwwaaaaaaaasdsddddddddddwwwwwawaaaaaawd",
    "dddwwwwwwwwwwdsawdsawdsawdsawdsawdsawdsawdsawdsawdsawdsawdsawaaaaaswwwa",
    "ddddwwwwwwwdwdddwwwwd",
    "aaawwwwdwwwddwwwwdsssawwwdsssawwwdsssawwwdsssawwwdsssawwwdsssawwwwa",
    "aawwwwwaawwaawwwwdsssawwwwa",
  ],
  [
    "aawwwwwaaaaaaaasdsddddddddddwwwwwawaaaaaawd",
    "dddddddddddddwwwwwwwdwwwwwa",
    "aaaawwwwwwwawaaawwwdsssawwwwa",
    "ddddddddwwwwwwwwwwwwa",
    "wwwa",
    "wwwa",
    "wwwa",
    "wwwa",
    "wwwa",
    "wwwd",
    "aaaaaaaaaawwwwwaawwaawwwwwa",
  ],
]

pub const kinds: [Kind; 2] = [:season, :season_without_wariness]

pub fn runs_of(kind: Kind) -> List<List<Text>> {
  if kind is :season_without_wariness { runs_without_wariness } else { runs }
}

// One of those seasons, at the finish of this many days.
pub fn after_days(days: Size, kind: Kind = :season) -> Game {
  var trip = Game.new(1, kind)
  for i, day in runs_of(kind)[..days] {
    if i > 0 { trip.next_day() }
    trips.play(edit trip, day.join(""))
  }

  trip
}

// For each district, the gate at which you're saved and then the one that you get past.
pub type Route = [(u8, u8); 5]

// A season at the finish of a day for each route.
pub fn by_routes(first_day: Day, routes: [Route]) -> Game {
  var trip = Game.new(first_day, :season)
  for i, route in routes {
    if i > 0 { trip.next_day() }
    for (save, pass) in route {
      posts = trip.posts_ahead()
      tip_follower.get_saved(edit trip, posts[save % posts.size])
      tip_follower.beat(edit trip, posts[pass % posts.size])
    }
  }

  trip
}
