// The screens around a trip: how to play, the pause menu and the result.
import extra/tui { Frame }
import ./app { App }
import ./game
import ./paint { bold, ink }
import ./words

const banner = [
  "▀█▀ █ █ █▀▀ █ █   █ █ █▄ █ █▀█ █   █   █ █ █▀█ █ █ █▀█",
  " █  █▀█ █▀  ▀█▀   █▀▄ █ ▀█ █ █ █ █ █   ▀█▀ █ █ █ █ █▀▄",
  " ▀  ▀ ▀ ▀▀▀  ▀    ▀ ▀ ▀  ▀ ▀▀▀  ▀ ▀     ▀  ▀▀▀ ▀▀▀ ▀ ▀",
  "█▀▀ █▀▀ █ █▄ █ ▀█▀ █▀▀",
  "█▀  █▀  █ █ ▀█  █  ▀▀█",
  "▀   ▀▀▀ ▀ ▀  ▀  ▀  ▀▀▀",
]

const lessons: List<(Text, Text)> = [
  (
    "The trip",
    "Take your ball to the pitch, through five walls. Every gate has a keeper, and some are much easier than others.",
  ),
  (
    "A gate",
    "Step up onto its spot, (). The keeper picks a dive at once, from counts of your ← and → steps. Then you go ← or →.",
  ),
  (
    "A feint",
    "An unsure keeper covers both sides. Show off a habit until one count leads by enough. Then go where they won't.",
  ),
  (
    "Hiding",
    "A keeper sees only steps on the dotted ground of their color. But friends, in the same shirt, tell each other what they saw.",
  ),
  (
    "Score",
    "A step costs 1, and being saved {game.save_penalty} more. {game.gold_score} or less wins the gold cup, and {game.silver_score} the silver.",
  ),
]

// This has to fit on one line.
const season_lesson: (Text, Text) =
  ("A season", "Keepers remember all five days. In town, t opens the town talk.")

const trophy = [
  ` ▄█████████▄ `,
  `█ █████████ █`,
  ` ▀▄███████▄▀ `,
  `    ▀███▀    `,
  `     ▐█▌     `,
  `   ▄█████▄   `,
]

pub fn draw_help(edit frame: Frame, is_season: Bool) {
  // A season's page starts a row higher, to make room for its lesson.
  top = if is_season { 0 } else { 1 }
  for i, line in banner {
    paint.centered(edit frame, top + i, line, ink(if i < 3 { paint.chalk } else { paint.gold }))
  }

  var shown: List<(Text, Text)> = lessons
  if is_season { shown.push(season_lesson) }
  for i, (title, text) in shown {
    frame.put(3, top + 7 + 3 * i, title, bold(paint.gold))
    paint.paragraph(edit frame, 13, top + 7 + 3 * i, 65, text, ink(paint.chalk))
  }

  paint.key_help(edit frame, [("Space", "play"), ("←↑→↓, WASD or HJKL", "dribble"), ("q", "menu")])
}

// This is drawn over the street.
pub fn draw_menu(edit frame: Frame, state: App) {
  var lines: List<Text> = ["", "Day {state.game.day}", "", "Space  keep playing"]
  if state.can_restart() { lines.push("r      restart this day") }
  if state.can_go_to_next_day() { lines.push("n      go to the next day") }
  lines.append(["q      quit", ""])
  for i, line in lines {
    paint.centered(edit frame, 7 + i, "   {line.pad_end(28)}", bold(paint.night, on: paint.chalk))
  }

  frame.put(0, paint.rows - 1, " ".repeat(paint.columns), ink(paint.gray))
}

pub fn draw_finish(edit frame: Frame, state: App) {
  trip = state.game
  color = paint.cup_color(trip.cup())
  paint.centered(
    edit frame,
    1,
    "You've made it to the pitch, and they've saved you a place.",
    ink(paint.chalk),
  )
  for i, line in trophy { paint.centered(edit frame, 3 + i, line, ink(color)) }
  paint.centered(edit frame, 10, "The {trip.cup().name} cup for day {trip.day}", bold(color))
  steps = trip.steps.size.with_noun("step", "steps")
  saves = trip.saves().with_noun("save", "saves")
  paint.centered(
    edit frame,
    11,
    "Score {trip.score()}, from {steps} and {saves}",
    bold(paint.chalk),
  )
  paint.centered(edit frame, 12, comparison(state), ink(paint.gray))

  for i, attempt in trip.attempts.filter(attempt => not attempt.is_saved()) {
    keeper = trip.keeper_of(attempt)
    made = attempt.commitment.guess
    frame.put(10, 15 + i, keeper.district.title.pad_end(17), ink(paint.gray))
    frame.append(keeper.title.pad_end(17), bold(paint.shirt_color(keeper.shirt)))
    frame.append(
      "dived {made.dive.direction.arrow} on {made.lefts} ← and {made.rights} →",
      ink(paint.chalk),
    )
  }

  if trip.is_season() {
    frame.put(1, 0, words.day_of_season(trip), bold(paint.chalk))
  }

  if trip.is_season_over() { draw_season_cup(edit frame, trip.season_total()) }

  var keys = List<(Str, Str)>()
  if state.can_restart() { keys.push(("r", "same day again")) }
  if state.can_go_to_next_day() { keys.push(("n", "next day")) }
  keys.push(("i", "inspect attempts"))
  if trip.is_season() { keys.push(("t", "town talk")) }
  keys.push(("q", "quit"))
  paint.key_help(edit frame, keys)
}

fn draw_season_cup(edit frame: Frame, total: Int) {
  cup = game.season_cup_for(total)
  cups = "Gold is {game.gold_total} or less, and silver {game.silver_total}."
  text = "Season total {total}: the {cup.name} cup. {cups}"
  paint.centered(edit frame, 21, text, bold(paint.cup_color(cup)))
}

fn comparison(state: App) -> Text {
  cups = "Gold is {game.gold_score} or less, and silver {game.silver_score}."
  if state.best is some(best) { "{cups} Your best before this was {best}." } else { cups }
}
