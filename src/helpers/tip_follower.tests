// A player who does what the game's tips say. It shows that they work, and that nobody can get
// stuck.
import ../cast { Keeper, Post }
import ../game { Day, Game }
import ../guess { Side }
import ../town { Direction, Point }
import ../words
import ./trips { walk_to }

// Gets past this keeper, toward the middle of town if their tip leaves the choice.
pub fn beat(edit trip: Game, post: Post) {
  inward: Direction = if post.gate.spot.x > town.width / 2 { :left } else { :right }
  sides = sides_allowed(post)
  beat_from(edit trip, post, if sides.has(inward) { inward } else { sides[0] })
}

// Gets past each of these keepers in turn.
pub fn beat_each(edit trip: Game, keepers: [Keeper]) {
  for keeper in keepers { beat(edit trip, trips.post_of(trip, keeper)) }
}

// Gets to the keeper's district, by the gate at this position in each wall, and returns their post.
pub fn come_to(edit trip: Game, keeper: Keeper, by_gate: Size = 0) -> Post {
  while town.district_at(trip.ball) != keeper.district {
    posts = trip.posts_ahead()
    beat(edit trip, posts[by_gate % posts.size])
  }

  trips.post_of(trip, keeper)
}

// The sides to which a reader of the keeper's tip might go first.
pub fn sides_allowed(post: Post) -> List<Direction> {
  tip = words.tip(post)
  if tip.contains("right edge") or tip.contains("going ←") { return [:right] }
  if tip.contains("left edge") or tip.contains("going →") { return [:left] }
  [Direction.left, :right].filter(side => {
    not tip.contains("toward a tree") or town.tile_at(post.gate.rebound().toward(side, 4)) is :tree
  })
}

// Repeats a drill until a run at the gate would work.
pub fn beat_from(edit trip: Game, post: Post, habit: Direction) {
  // Each drill adds at least one to the count for the habit. It may have to outweigh every step so
  // far, and the walks to the drill and to the gate.
  for _ in 0..=trip.steps.size + 2 * town.width + post.lead_to_fool() {
    for side in Side.all {
      var trial = trip
      run_at_gate(edit trial, post, habit)
      if trial.step(side.direction) is :attempted(attempt) and not attempt.is_saved() {
        trip = trial
        return
      }
    }

    drill(edit trip, post, habit)
  }

  panic("{post.keeper} at {post.gate.spot} wasn't fooled from the {habit} on day {trip.day}")
}

// A whole trip, with a save by each of the keepers on the way. Any three days in a row have every
// keeper beaten too.
pub fn grand_tour(day: Day) -> Game {
  var trip = Game.new(day)
  for district in town.District.all {
    keepers = Keeper.all.filter(keeper => keeper.district == district)
    for keeper in keepers { get_saved(edit trip, trips.post_of(trip, keeper)) }
    beat(edit trip, trips.post_of(trip, keepers[day % keepers.size]))
  }

  trip
}

// Goes to the day's side unless that would get past, so some of these saves are by a trailing leg.
pub fn get_saved(edit trip: Game, post: Post) {
  walk_to(edit trip, post.gate.spot)
  side = Side.all[trip.day % 2]
  var trial = copy trip
  is_saved = trial.step(side.direction) is :attempted(attempt) and attempt.is_saved()
  _ = trip.step((if is_saved { side } else { side.other }).direction)
}

fn run_at_gate(edit trip: Game, post: Post, habit: Direction) {
  if words.tip(post).contains("go back unseen") {
    cross_twice(edit trip, post, habit)
  } else if post.keeper.method is :recent {
    perform(edit trip, edge_of_view(post, habit).toward(:down, 2), [:up, :up])
  } else {
    walk_to(edit trip, post.gate.rebound())
  }

  walk_to(edit trip, post.gate.spot)
}

// The last cell that the keeper can see along the wall, to this side.
fn edge_of_view(post: Post, side: Direction) -> Point {
  var edge = post.gate.mouth()
  while post.view.has(edge.toward(side)) and town.is_walkable(edge.toward(side)) {
    edge = edge.toward(side)
  }

  edge
}

// Each crossing starts from this side, and the second one stops at the gate.
fn cross_twice(edit trip: Game, post: Post, from: Direction) {
  across: Direction = if from is :left { :right } else { :left }
  (mouth, sight) = (post.gate.mouth(), post.keeper.sight)
  perform(edit trip, mouth.toward(:down, sight - 1).toward(from, 4), List.filled(8, across))
  unseen = trips.route(trip.ball, mouth.toward(from, sight + 1), avoiding: post.view)
  perform(edit trip, trip.ball, unseen + List.filled(sight + 1, across))
}

// This goes by the tip's words, so that a tip can't change without being tried again.
fn drill(edit trip: Game, post: Post, habit: Direction) {
  back: Direction = if habit is :left { :right } else { :left }
  match words.tip(post) {
    // run_at_gate does it all.
    "At their view's right edge go ↑ ↑, run ← along the wall and cut back."
      | "At their view's left edge go ↑ ↑, run → along the wall and cut back."
      | "Cross their view going ←, go back unseen, and repeat along the wall."
      | "Cross their view going →, go back unseen, and repeat along the wall." => {}
    "Cross their view one way, come back out of sight, and repeat."
        | "Build up a habit as usual, and then don't break it." => {
      start = hiding_place(post, habit)
      perform(edit trip, start, [habit, :down, back, :up])
    }
    "Circle in view, always turning the same way after ↑."
        | "Rehearse ↑ ↑ and one turn. Then come in with ↑ ↑."
        | "Rehearse ↑ ↑ ↑ and one turn. Then come in with ↑ ↑ ↑." => {
      lap: List<Direction> = [:up, :up, :up, habit, :down, :down, :down, back]
      perform(edit trip, post.gate.rebound().toward(:down), lap)
    }
    "Keep to one side at every gate that they or their friends see." => {
      perform(edit trip, post.gate.spot, [habit])
    }
    "Right now, go 3 steps to one side and ↑ ↑. Then come back." => {
      run_at_gate(edit trip, post, habit)
      _ = trip.step(habit)  // The tip comes after this save.
      perform(edit trip, post.gate.rebound(), [habit, habit, habit, :up, :up])
    }
    "Right now, go 3 steps toward a tree, ↑, and 1 more to that side." => {
      get_saved(edit trip, post)
      perform(edit trip, trip.ball, [habit, habit, habit, :up, habit])
    }
    else => panic("there's no drill for {post.keeper}'s tip")
  }
}

fn perform(edit trip: Game, start: Point, directions: [Direction]) {
  walk_to(edit trip, start)
  for direction in directions {
    if trip.step(direction) is :blocked(cell) { panic("the drill ran into {cell}") }
  }
}

// A cell from which a step toward `habit` is seen, while the step back, one row down, isn't.
fn hiding_place(post: Post, habit: Direction) -> Point {
  for start in post.view {
    shown = start.toward(habit)
    hidden = [start.toward(:down), shown.toward(:down)]
    is_open = [start, shown, hidden[0], hidden[1]].all(cell => town.tile_at(cell) is :ground)
    if is_open and post.view.has(shown) and not hidden.all(cell => post.view.has(cell)) {
      return start
    }
  }

  panic("there's nowhere to hide from {post.keeper}")
}
