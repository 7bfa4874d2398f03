// Games that no keys could lead to. These helpers aren't in src/helpers, since only this module can
// build a Game.

// A day's start, as if you had already beaten every keeper this many times.
pub fn wary_town(day: Day, defeats: Size) -> Game {
  Game { ..Game.new(day), lineup: cast.lineup(day).map(post => Post { ..post, defeats }) }
}
