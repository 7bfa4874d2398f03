// Plays a trip on the game itself, with no screen.
import ../cast { Keeper, Post }
import ../game { Game }
import ../town { Direction, Point }

// Every test spells a step as the game's own keys and a season's file do.
pub table key_for(direction: Direction) -> Str {
  :up    => "w"
  :left  => "a"
  :down  => "s"
  :right => "d"
}

pub fn directions(keys: Str) -> List<Direction> {
  keys.bytes.map(key => {
    Direction.all.first_where(way => key_for(way)[0] == key) else panic("that isn't w, a, s or d")
  })
}

pub fn play(edit trip: Game, keys: Str) {
  for direction in directions(keys) { _ = trip.step(direction) }
}

pub fn day_one_after(keys: Str) -> Game {
  var trip = Game.new(1)
  play(edit trip, keys)
  trip
}

pub fn post_of(trip: Game, keeper: Keeper) -> Post {
  trip.lineup.first_where(post => post.keeper == keeper) else panic("they have no post")
}

// The shortest way between two cells of a district.
pub fn route(from: Point, to: Point, avoiding: Set<Point> = Set()) -> List<Direction> {
  var routes = Map<Point, List<Direction>>(), waiting = Deque<Point>()
  routes[from] = []
  waiting.push_back(from)
  while waiting.pop_front() is some(point) {
    so_far = routes.get(point) else panic("a cell that's waiting has a route")
    if point == to { return so_far }
    for direction in Direction.all {
      next = point.toward(direction)
      if town.is_walkable(next) and not avoiding.has(next) and not routes.has(next) {
        routes[next] = so_far + [direction]
        waiting.push_back(next)
      }
    }
  }

  panic("there's no way there")
}

pub fn walk_to(edit trip: Game, to: Point) {
  for direction in route(trip.ball, to) { _ = trip.step(direction) }
}
