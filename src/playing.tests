// Helpers for tests that play the game.
import ./cast { Keeper, Post }
import ./game { Game }
import ./town { Direction, Point }

// On day 1, this comes at Pip from the right, which sells her the left.
pub const to_pip = "wwwwwwawwwaaaaaw"

// Every test spells a step as the game's own keys and a season's file do.
pub table key_for(direction: Direction) -> Str {
  :up    => "w"
  :left  => "a"
  :down  => "s"
  :right => "d"
}

pub fn directions(keys: Str) -> List<Direction> {
  keys.bytes.map(key => {
    Direction.all.first_where(way => key_for(way)[0] == key) else panic("that isn't w, a, s or d")
  })
}

pub fn play(edit playing: Game, keys: Str) {
  for direction in directions(keys) { _ = playing.step(direction) }
}

pub fn day_one_after(keys: Str) -> Game {
  var playing = Game.new(1)
  play(edit playing, keys)
  playing
}

pub fn post_of(playing: Game, keeper: Keeper) -> Post {
  playing.lineup.first_where(post => post.keeper == keeper) else panic("they have no post")
}

// The shortest way between two cells of a district.
pub fn route(from: Point, to: Point, avoiding: Set<Point> = Set()) -> List<Direction> {
  var routes = Map<Point, List<Direction>>(), waiting = Deque<Point>()
  routes[from] = []
  waiting.push_back(from)
  while waiting.pop_front() is some(point) {
    so_far = routes.get(point) else panic("a cell that's waiting has a route")
    if point == to { return so_far }
    for direction in Direction.all {
      next = point.toward(direction)
      if town.is_walkable(next) and not avoiding.has(next) and not routes.has(next) {
        routes[next] = so_far + [direction]
        waiting.push_back(next)
      }
    }
  }

  panic("there's no way there")
}

pub fn walk_to(edit playing: Game, to: Point) {
  for direction in route(playing.ball, to) { _ = playing.step(direction) }
}
