import ./app
import ./cast { Keeper }
import ./helpers/player { Cell, Player }
import ./helpers/screens { card_column }
import ./helpers/seasons
import ./helpers/tip_follower
import ./helpers/trips { day_one_after, play, post_of }
import ./helpers/walks { past_pip, saved_by_pip, saved_by_pips_leg, to_pip }

// All that a keeper knows now.
fn Game.notes_of(self, post: Post) -> List<Note> { @latest_notes(post, @steps.size) }

test "walking into a wall costs nothing, and teaches nothing" {
  var game = Game.new(1)
  expect game.step(:down) == :blocked(town.home.toward(:down))
  expect game.ball == town.home and game.score() == 0
}

test "the keeper has chosen before the key, and dives the same way whichever it is" {
  var game = day_one_after(to_pip)
  sold_left = Guess { lefts: 5, rights: 0, lead_to_fool: 4, dive: :left }
  expect game.facing()?.keeper == :pip and game.committed?.guess == sold_left

  _ = game.step(each(Side.all).direction)
  expect game.attempts.map(attempt => attempt.commitment.guess) == [sold_left]
}

test "breaking a habit gets you through" {
  game = day_one_after(past_pip)
  expect game.ball == post_of(game, :pip).gate.beyond()
  expect game.saves() == 0 and game.score() == 17
}

test "keeping a habit gets you saved, and sent back" {
  game = day_one_after(saved_by_pip)
  expect game.ball == post_of(game, :pip).gate.rebound() and game.facing() is none
  expect game.saves() == 1 and game.score() == 17 + save_penalty
}

test "a wrong guess that's only half believed still saves" {
  attempt = day_one_after(saved_by_pips_leg).attempts[0]
  expect attempt.commitment.guess == Guess { lefts: 3, rights: 0, lead_to_fool: 4, dive: :left }
  expect attempt.side == :right and attempt.is_saved()
}

test "you can't run through the keeper, but can back away" {
  var game = day_one_after(to_pip)
  expect game.step(:up) is :blocked(_) and game.facing() is not none
  expect game.step(:down) is :walked and game.facing() is none and game.attempts.is_empty()
}

test "friends compare notes every twenty steps, and after an attempt" {
  var game = day_one_after("{to_pip}sss")
  mabel = post_of(game, :mabel)
  expect game.notes_of(mabel).is_empty() and game.steps_until_chat() == 1
  play(edit game, "w")
  expect game.notes_of(mabel).size == 12 and game.steps_until_chat() == 20
  expect day_one_after(past_pip).notes_of(mabel).size == 9
}

test "the notes behind an attempt stay as they were" {
  var game = day_one_after(to_pip)
  before = game.notes_of(post_of(game, :pip))
  play(edit game, "addaawwwd")
  expect game.attempts.size == 2 and game.notes_behind(0) == before
}

type Move = step(Direction) | attempt(gate: u8, Side)
type Moves = List<Move> where it.size <= 40

// This model keeps real notebooks, and copies between them when friends meet.
type Model { seen: Map<Keeper, Set<Int>>, heard: Map<Keeper, Set<Int>>, taken: Int, quiet: Int }

fn Model.record(edit self, lineup: [Post], from: Point, to: Point, is_attempt: Bool) {
  for post in lineup {
    if post.view.has(from) and post.view.has(to) {
      @seen.get_or_insert(post.keeper, Set()).add(@taken)
    }
  }

  @taken += 1
  @quiet += 1
  if not is_attempt and @quiet < 20 { return }
  @quiet = 0
  for teller, steps in @seen {
    for hearer in Keeper.all {
      if hearer.shirt == teller.shirt { @heard.get_or_insert(hearer, Set()).add_all(steps) }
    }
  }
}

fn Model.known_to(self, keeper: Keeper) -> List<Int> {
  (@seen.get(keeper) else Set()).union(@heard.get(keeper) else Set()).keys().sorted()
}

test "keepers know just what a model of their notebooks does" (day: u8, moves: Moves) {
  var game = Game.new(day), model = Model { seen: Map(), heard: Map(), taken: 0, quiet: 0 }
  for move in moves {
    district = town.district_at(game.ball) else return
    directions: List<Direction> = match move {
      :step(direction) => [direction]
      :attempt(gate, side) => {
        gates = district.gates()
        trips.route(game.ball, gates[gate % gates.size].spot) + [side.direction]
      }
    }

    for direction in directions {
      from = game.ball
      match game.step(direction) {
        :walked => model.record(game.lineup, from, game.ball, false)
        :attempted(_) => model.record(game.lineup, from, from, true)
        :blocked(_) | :already_over => {}
      }

      expect (game.facing() is not none) == (town.tile_at(game.ball) is :spot)
    }

    for post in game.lineup {
      expect game.notes_of(post).map(note => Int(note.number)) == model.known_to(post.keeper)
    }
  }
}

test "over a season, each dive comes from what the model's notebook had by then" (
  day: u8,
  routes: [seasons.Route; 3],
) {
  set_time_limit(120s)
  var model = Model { seen: Map(), heard: Map(), taken: 0, quiet: 0 }, history = List<Step>()
  for trip in seasons.by_routes(day, routes).days() {
    var number = 0
    for step in trip.steps {
      if step.outcome is not :walked {
        keeper = trip.keeper_of(trip.attempts[number])
        seen = model.seen.get(keeper) else panic("they saw you step onto the spot")
        notes = trip.notes_behind(number)
        expect notes.map(note => Int(note.number)) == model.known_to(keeper)
        expect notes.all(note => note.direction == history[note.number].direction)
        expect notes.all(note => note.outcome == history[note.number].outcome)
        expect notes.all(note => (note.source == :seen) == seen.has(note.number))
        number += 1
      }

      model.record(trip.lineup, step.from, step.to, step.outcome is not :walked)
      history.push(step)
    }
  }
}

test "a day's trip can be finished, and then no key moves the ball" {
  set_time_limit(120s)
  for day in Day(1)..=24 {
    var game = Game.new(day)
    while not game.is_over() {
      posts = game.posts_ahead()
      tip_follower.beat(edit game, posts[day % posts.size])
    }

    expect game.step(:down) == :already_over
  }
}

test "however wary, every keeper can be beaten at each gate, awake or sleepy" {
  set_time_limit(120s)
  (defeats, keeps_left) = (each(0..season_days), each(true, false))
  for (day, keeper) in trips.every_posting() {
    var game = wary_town(day, defeats)
    post = tip_follower.come_to(edit game, keeper, by_gate: if keeps_left { 0 } else { day })
    tip_follower.beat(edit game, post)
  }
}

type Blunders = List<(Direction, u8)> where it.size <= 8

test "whatever you've shown them, you can still get across" (
  day: u8,
  gates: [u8; 5],
  blunders: Blunders,
) {
  set_time_limit(120s)
  var game = wary_town(day, defeats: each(0, 4))
  for gate in gates {
    posts = game.posts_ahead()
    post = posts[gate % posts.size]
    trips.walk_to(edit game, post.gate.spot)
    for (direction, length) in blunders {
      for _ in 0..=length % 6 {
        if game.posts_ahead() == posts { _ = game.step(direction) }
      }
    }

    if game.posts_ahead() == posts { tip_follower.beat(edit game, post) }
  }

  expect game.is_over()
}

// The same trip over the same cells, but with the keepers believing that each sideways step from
// number `first` on went this way. The attempts among those steps are forgotten.
fn Game.misremembered(self, first: Size, way: Direction) -> Game {
  var steps = copy @steps
  for edit step in steps[first..] {
    if step.direction is :left | :right { step.direction = way }
  }

  Game {
    ..@believing(steps),
    attempts: @attempts.filter(attempt => attempt.commitment.taken < first),
  }
}

// The same trip, but with the keepers believing that each ← was →, and each → was ←.
fn Game.mirrored(self) -> Game {
  @believing(@steps.map(step => Step {
    ..step,
    direction: Side.toward(step.direction)?.other.direction else step.direction,
  }))
}

fn Game.believing(self, steps: [Step]) -> Game {
  Game {
    ..self,
    steps: copy steps,
    committed: @committed.map(waiting => Commitment {
      ..waiting,
      guess: guess_from(@lineup[waiting.post], @memory.value, @lineup, steps, @shared),
    }),
  }
}

// The street after these keys, less what it may give away: each card's latest arrows, Pip's and
// Dot's counts, and the rows that a warning changes on the card of any of `warners`.
fn street_in_secret(game: Game, keys: Str, warners: [Post] = []) -> List<List<Cell>> {
  var player = Player.resume(game)
  _ = player.press(keys)
  var cells = player.cells()
  for i, post in game.posts_ahead() {
    top = screens.card_top(i)
    for edit cell in cells[top + 4][card_column..] {
      if cell.symbol is '←' | '→' | '↓' { cell.symbol = '↑' }
    }

    if post.keeper is :pip | :dot { cells[top + 5].truncate(card_column + "Counts aloud: ".size) }
    if warners.has(post) {
      for row in [2, 3, 5] { cells[top + row].truncate(card_column) }
    }
  }

  cells
}

test "before your key, the street, menu and help look the same whatever the counts and the dive" {
  set_time_limit(120s)
  keys = each("", "q", "?")
  var dives = Set<(Keeper, Side)>()
  for day in u32(1)..=3 {
    var game = Game.new(day)
    for step in tip_follower.grand_tour(day).steps {
      _ = game.step(step.direction)
      if not game.lineup.any(
        post => game.ball == post.gate.spot or game.ball == post.gate.mouth()
      ) {
        continue
      }

      since_attempt = game.attempts.last().map(attempt => attempt.commitment.taken + 1) else 0
      for first in [0, since_attempt] {
        worlds = [Direction.left, :right, :down].map(way => game.misremembered(first, way))
        for world in worlds {
          // A warning may give away that a lead is too small, but never which side leads.
          warners = game.posts_ahead()
            .filter(post => world.is_sure_to_save(post) != worlds[0].is_sure_to_save(post))
          expect street_in_secret(world, keys, warners)
            == street_in_secret(worlds[0], keys, warners)
          expect street_in_secret(world.mirrored(), keys) == street_in_secret(world, keys)
          if world.committed is some(waiting) {
            dives.add((world.lineup[waiting.post].keeper, waiting.guess.dive))
          }
        }
      }
    }
  }

  // Each keeper was waiting to dive left in some of those, and right in others.
  expect dives.size == 2 * Keeper.all.size
}

test cup_for {
  220 => :gold
  221 => :silver
  320 => :silver
  321 => :bronze
}

test "counts of seven digits are whole in the replay, in the inspector and at the finish" {
  var trip = tip_follower.grand_tour(1)
  for edit attempt in trip.attempts {
    attempt.commitment.guess.lefts += 9_000_000
    attempt.commitment.guess.rights += 9_000_000
  }

  last = trip.attempts[trip.attempts.size - 1]
  made = last.commitment.guess
  var viewer = Player.resume(trip)
  expect viewer.press("").contains("on {made.lefts} ← and {made.rights} →")
  screens.expect_counts(viewer.press("i").lines()[5..8], made)
  viewer.app.screen = :replay(last, app.last_tick)
  screens.expect_counts(viewer.press("").lines()[17..20], made)
}
