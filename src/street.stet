// The main screen: the map, the score, the keepers' cards, and a word on what has just happened.
import extra/tui { Frame }
import ./app { App }
import ./cards
import ./game { Game }
import ./map_view
import ./paint { Rgb, bold, ink }
import ./town { District }
import ./words

pub fn draw(edit frame: Frame, app: App) {
  draw_header(edit frame, app.game)
  frame.put_frame(0, 1, map_view.draw(app.game))
  cards.draw(edit frame, map_view.columns + 1, 1, app.game)
  (text, color) = commentary(app)
  paint.paragraph(edit frame, 1, map_view.rows + 1, paint.columns - 2, text, ink(color))

  var keys: List<(Str, Str)> = [("←↑→↓", "dribble"), ("?", "how to play"), ("q", "menu")]
  if app.game.is_season() { keys.insert(1, ("t", "town talk")) }
  if app.game.attempt_count() > 0 { keys.insert(1, ("i", "inspect attempts")) }
  paint.key_help(edit frame, keys)
}

// Where the top row has the district and the score, and what comes between the score and the saves.
data Header { place_column: Int, score_column: Int, gap: Str }

const usual_header = Header { place_column: 1, score_column: 22, gap: "  " }

// A season's starts with "Day 2 of 5", so the rest moves right and closes up.
const season_header = Header { place_column: 13, score_column: 32, gap: " " }

fn draw_header(edit frame: Frame, game: Game) {
  Header { place_column, score_column, gap } = if game.is_season() {
    season_header
  } else {
    usual_header
  }

  if game.is_season() {
    frame.put(1, 0, words.day_of_season(game), bold(paint.chalk))
  }

  if town.district_at(game.ball) is some(district) {
    frame.put(place_column, 0, district.title, bold(paint.gold))
    frame.append(" {Int(district) + 1}/{District.all.size}", ink(paint.gray))
  }

  score = "Score {game.score()}"
  saves = gap + game.saves().with_noun("save", "saves")
  frame.put(score_column, 0, score, bold(paint.chalk))
  frame.append(saves, ink(paint.gray))

  // This stands over the cards, unless a large score needs the room.
  chat_column = max(map_view.columns, score_column + score.size + saves.size) + 1
  wait = game.steps_until_chat().with_noun("step", "steps")
  frame.put(chat_column, 0, "Friends talk in {wait}", ink(paint.gray))
}

fn commentary(app: App) -> (Text, Rgb) {
  game = app.game
  if game.facing() is some(post) {
    return (
      "{post.keeper.title} has chosen a dive. Go ← or → to get past, or ↓ to back away.",
      paint.gold,
    )
  }

  if app.latest is some(:blocked(cell)) and town.tile_at(cell) is :left_lane | :right_lane {
    return ("A gate is taken from its spot, (). Step up onto it from below.", paint.chalk)
  }

  if app.latest is some(:blocked(cell)) and town.tile_at(cell) is :gateway {
    return ("There's no going back. The pitch is up ahead.", paint.chalk)
  }

  watchers = game.watchers().map(post => post.keeper.title)
  if watchers.is_empty() { return ("Nobody can see you here.", paint.gray) }
  ("{watchers.join(" and ")} can see you.", paint.chalk)
}
