// A card's warning that its keeper is sure to save you, as a player sees it.
import server/scenarios { HostProcess }
import ./cast { Keeper, Post }
import ./game { Day, Game }
import ./guess { Side }
import ./main
import ./town { Direction }
import ./helpers/player { Player }
import ./helpers/program { expect_attempt, launch, play_runs, quit, screen_after }
import ./helpers/screens { card_on }
import ./helpers/seasons
import ./helpers/tip_follower
import ./helpers/trips
import ./helpers/walks { day_five }

fn expect_warden(street: Str, lead: Int, warns: Bool) {
  words = if warns {
    "Must save you before a lead of {lead} "
  } else {
    "Fooled by a lead of {lead} "
  }

  expect card_on(street, :warden).contains("Counts 5 steps after his own last save. {words}")
}

// Reads Warden Grudge's card after each of these steps.
fn walk_by_warden(game: HostProcess, keys: Str, lead: Int, warns: Bool) {
  for key in keys.chars { expect_warden(screen_after(game, "{key}"), lead, warns) }
}

test "a wary Warden Grudge warns you if yesterday's lead is too small for today" with scenarios {
  set_time_limit(120s)
  scenarios.run(main.main, autostart: false, () => {
    first = launch("--season one --day 1")
    _ = screen_after(first, " ")
    _ = play_runs(first, seasons.runs[0])
    _ = screen_after(first, "n ")
    park = play_runs(first, seasons.runs[1][..2])
    expect_warden(park, 4, warns: true)
    expect card_on(park, :warden).contains(" wary ")
    walk_by_warden(first, "ddddddddddddddwwwwwwwwddwwww", 4, warns: true)
    quit(first)

    game = launch("--season one")
    expect_warden(screen_after(game, " "), 4, warns: true)
    _ = expect_attempt(game, "d", :warden, "SAVED!", (3, 0))
    expect_warden(screen_after(game, " "), 4, warns: false)
    walk_by_warden(game, "aaawawddddw", 4, warns: false)
    _ = expect_attempt(game, "d", :warden, "THROUGH!", (4, 0))
    expect screen_after(game, " ").contains("Score 124 ")
  })
}

test "Warden Grudge's card has room for a warning when he's both wary and sleepy" with scenarios {
  set_time_limit(120s)
  scenarios.run(main.main, autostart: false, () => {
    game = launch("--season two --day 5")
    _ = screen_after(game, " ")
    _ = play_runs(game, day_five)
    _ = screen_after(game, "n ")
    _ = play_runs(game, ["wwwwwwawaaaaawwwd", "wwwwwwwwwwwaawa"])
    spot = screen_after(game, "wwwwwwddwwwwwddddddddddddddw")
    expect spot.contains("Score 60 ")
    expect_warden(spot, 4, warns: true)
    expect card_on(spot, :warden).ends_with(" Friends: Ca Co sleepy wary ")
    _ = expect_attempt(game, "a", :warden, "SAVED!", (0, 3))
  })
}

test "Warden Grudge warns you once you've wasted too many of his 5 steps" with scenarios {
  scenarios.run(main.main, autostart: false, () => {
    game = launch("--day 1")
    _ = screen_after(game, " ")
    expect_warden(play_runs(game, seasons.runs[0][..3]), 3, warns: false)
    walk_by_warden(game, "ww", 3, warns: false)
    walk_by_warden(game, "wssww", 3, warns: true)
    _ = expect_attempt(game, "a", :warden, "SAVED!", (0, 0))
    expect_warden(screen_after(game, " "), 3, warns: false)
    walk_by_warden(game, "aaawwdddw", 3, warns: false)
    _ = expect_attempt(game, "d", :warden, "THROUGH!", (3, 0))
    expect screen_after(game, " ").contains("Score 109 ")
  })
}

fn expect_ledger(street: Str, warns: Bool) {
  words = if warns { "Will save you: no lead of 3." } else { "Fooled by a lead of 3" }
  expect card_on(street, :ledger).contains("you've picked at gates. {words} ")
}

test "PC Ledger warns you until one side leads by enough, however many attempts there are"
    with scenarios {
  scenarios.run(main.main, autostart: false, () => {
    game = launch("--day 1")
    _ = screen_after(game, " ")
    _ = play_runs(game, [
      "wwwwwddddddddddsasaaaaaaaaasswwwwwawwwdddddddwa",
      "wwwwwwwwaaawaaawwwsaaasssaasdsawdsawdsawdsawdsawdsawdsawwddwdddwwwa",
      "wwaawwawawwwawaaawwwsssswwwasssdwwwwsssswwwasssdwwwwd",
    ])
    expect_ledger(screen_after(game, "wwwwwwwwwwwddddddddw"), warns: true)
    _ = expect_attempt(game, "a", :ledger, "SAVED!", (2, 1))
    expect_ledger(screen_after(game, " "), warns: true)
    _ = expect_attempt(game, "wwwa", :ledger, "SAVED!", (3, 1))
    expect_ledger(screen_after(game, " "), warns: false)
    _ = expect_attempt(game, "wwwd", :ledger, "THROUGH!", (4, 1))
    expect screen_after(game, " ").contains("Score 226 ")
  })
}

// What you do in a keeper's district. An attempt is at their gate.
type Move = step(Direction) | attempt(Side) | run(Side, length: u8)
type Moves = List<Move> where it.size <= 10

// A day's gate in each district, with a side at which it may save you first.
data Outing { gates: [(u8, Side?); 5], moves: Moves }

fn has_warning(trip: Game, keeper: Keeper) -> Bool {
  var viewer = Player.resume(trip)
  not card_on(viewer.press(""), keeper).contains("Fooled by a lead of ")
}

// Whether either side gets past, if you go straight to the spot.
fn can_get_past(trip: Game, post: Post) -> Bool {
  Side.all.any(side => {
    var trial = copy trip
    trips.walk_to(edit trial, post.gate.spot)
    trial.step(side.direction) is :attempted(attempt) and not attempt.is_saved()
  })
}

// Whether Warden Grudge has saved you, and knows of fewer than 5 steps since.
fn is_still_counting(trip: Game, post: Post) -> Bool {
  notes = trip.memory.notes_with(post, trip.lineup, trip.steps, trip.shared)
  post.keeper is :warden
    and notes.last_items(5).any(note => note.outcome == :saved and note.source == :seen)
}

// Tries the card's word after each step, as long as you're in the district.
fn make_moves(edit trip: Game, post: Post, moves: Moves) {
  trips.walk_to(edit trip, post.gate.mouth())
  var was_warned = false
  for move in moves + [:attempt(:left)] {
    directions: List<Direction> = match move {
      :step(direction) => [direction]
      :attempt(side) => trips.route(trip.ball, post.gate.spot) + [side.direction]
      :run(side, length) => List.filled(1 + length % 4, side.direction)
    }

    for direction in directions {
      warns = has_warning(trip, post.keeper)
      expect warns or not was_warned  // Nothing but their save ends a warning.
      if warns or not is_still_counting(trip, post) { expect can_get_past(trip, post) == not warns }

      is_at_their_gate = trip.ball == post.gate.spot
      was_warned = not (trip.step(direction) is :attempted(_) and is_at_their_gate) and warns
      if not trip.posts_ahead().has(post) { return }
    }
  }
}

fn expect_true_warnings(keeper: Keeper, first_day: Day, outings: [Outing]) {
  var trip = Game.new(first_day, is_season: true)
  for i, outing in outings {
    if i > 0 { trip.next_day() }
    for (gate, save) in outing.gates {
      posts = trip.posts_ahead()
      post = posts[gate % posts.size]
      if post.keeper.district == keeper.district {
        make_moves(edit trip, trips.post_of(trip, keeper), outing.moves)
      } else if save is some(side) {
        trips.walk_to(edit trip, post.gate.spot)
        _ = trip.step(side.direction)
      }

      if trip.posts_ahead() == posts { tip_follower.beat(edit trip, post) }
    }
  }
}

test "Warden Grudge can't be passed with a warning, and can with none once he has counted" (
  day: u8,
  outings: [Outing; 3],
) {
  set_time_limit(120s)
  expect_true_warnings(:warden, day, outings)
}

test "PC Ledger can be passed just when he has no warning" (day: u8, outings: [Outing; 3]) {
  set_time_limit(120s)
  expect_true_warnings(:ledger, day, outings)
}
