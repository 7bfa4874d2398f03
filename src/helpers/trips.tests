// Plays a trip on the game itself, with no screen.
import ../cast { Keeper, Post }
import ../game { Day, Game }
import ../town { Direction, Point }

// Every test spells a step as the game's own keys and a season's file do.
pub table key_for(direction: Direction) -> Str {
  :up    => "w"
  :left  => "a"
  :down  => "s"
  :right => "d"
}

pub fn directions(keys: Str) -> List<Direction> {
  keys.bytes.map(key => {
    Direction.all.first_where(way => key_for(way)[0] == key) else panic("that isn't w, a, s or d")
  })
}

pub fn play(edit trip: Game, keys: Str) {
  for direction in directions(keys) { _ = trip.step(direction) }
}

pub fn day_one_after(keys: Str) -> Game {
  var trip = Game.new(1)
  play(edit trip, keys)
  trip
}

pub fn post_of(trip: Game, keeper: Keeper) -> Post {
  trip.lineup.first_where(post => post.keeper == keeper) else panic("they have no post")
}

// The shortest way between two cells of a district.
pub fn route(from: Point, to: Point, avoiding: Set<Point> = Set()) -> List<Direction> {
  var routes = Map<Point, List<Direction>>(), waiting = Deque<Point>()
  routes[from] = []
  waiting.push_back(from)
  while waiting.pop_front() is some(point) {
    so_far = routes.get(point) else panic("a cell that's waiting has a route")
    if point == to { return so_far }
    for direction in Direction.all {
      next = point.toward(direction)
      if town.is_walkable(next) and not avoiding.has(next) and not routes.has(next) {
        routes[next] = so_far + [direction]
        waiting.push_back(next)
      }
    }
  }

  panic("there's no way there")
}

pub fn walk_to(edit trip: Game, to: Point) {
  for direction in route(trip.ball, to) { _ = trip.step(direction) }
}

// Days on which every keeper stands at each gate of their district, once awake and once sleepy.
pub fn every_posting() -> List<(Day, Keeper)> {
  var found = Set<(Keeper, Point, Bool)>(), postings = List<(Day, Keeper)>()
  for day in Day(1)..=60 {
    for post in cast.lineup(day) {
      if found.add((post.keeper, post.gate.spot, post.is_sleepy)) {
        postings.push((day, post.keeper))
      }
    }
  }

  expect postings.size == 2 * Keeper.all.sum(keeper => keeper.district.gates().size)
  postings
}

// The days among those that are this keeper's.
pub fn days_at_each_gate(keeper: Keeper) -> List<Day> {
  every_posting().filter_map(((day, posted)) => if posted == keeper { day } else { none })
}
