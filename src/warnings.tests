// A card's warning that its keeper is sure to save you, as a player sees it.
import server/scenarios { HostProcess }
import ./cast { Keeper, Post }
import ./game { Day, Game }
import ./guess { Side }
import ./main
import ./town { Direction }
import ./helpers/card_model { expect_cards }
import ./helpers/player { Player }
import ./helpers/program { expect_attempt, launch, play_runs, quit, screen_after }
import ./helpers/screens { card_on }
import ./helpers/seasons
import ./helpers/tip_follower
import ./helpers/trips
import ./helpers/walks { day_five, past_gran, past_mabel, past_pip, skipping_replays }

fn expect_warden(street: Str, lead: Int, warns: Bool) {
  words = if warns {
    "Must save you before a lead of {lead} "
  } else {
    "Fooled by a lead of {lead} "
  }

  expect card_on(street, :warden).contains("Counts 5 steps after his own last save. {words}")
}

// Reads Warden Grudge's card after each of these steps.
fn walk_by_warden(game: HostProcess, keys: Str, lead: Int, warns: Bool) {
  for key in keys.chars { expect_warden(screen_after(game, "{key}"), lead, warns) }
}

test "a wary Warden Grudge warns you if yesterday's lead is too small for today" with scenarios {
  set_time_limit(120s)
  scenarios.run(main.main, autostart: false, () => {
    first = launch("--season one --day 1")
    _ = screen_after(first, " ")
    _ = play_runs(first, seasons.runs[0])
    _ = screen_after(first, "n ")
    park = play_runs(first, seasons.runs[1][..2])
    expect_warden(park, 4, warns: true)
    expect card_on(park, :warden).contains(" wary ")
    walk_by_warden(first, "ddddddddddddddwwwwwwwwddwwww", 4, warns: true)
    quit(first)

    game = launch("--season one")
    expect_warden(screen_after(game, " "), 4, warns: true)
    _ = expect_attempt(game, "d", :warden, "SAVED!", (3, 0))
    expect_warden(screen_after(game, " "), 4, warns: false)
    walk_by_warden(game, "aaawawddddw", 4, warns: false)
    _ = expect_attempt(game, "d", :warden, "THROUGH!", (4, 0))
    expect screen_after(game, " ").contains("Score 124 ")
  })
}

test "Warden Grudge's card has room for a warning when he's both wary and sleepy" with scenarios {
  set_time_limit(120s)
  scenarios.run(main.main, autostart: false, () => {
    game = launch("--season two --day 5")
    _ = screen_after(game, " ")
    _ = play_runs(game, day_five)
    _ = screen_after(game, "n ")
    _ = play_runs(game, ["wwwwwwawaaaaawwwd", "wwwwwwwwwwwaawa"])
    spot = screen_after(game, "wwwwwwddwwwwwddddddddddddddw")
    expect spot.contains("Score 60 ")
    expect_warden(spot, 4, warns: true)
    expect card_on(spot, :warden).ends_with(" Friends: Ca Co sleepy wary ")
    _ = expect_attempt(game, "a", :warden, "SAVED!", (0, 3))
  })
}

test "Warden Grudge warns you once you've wasted too many of his 5 steps" with scenarios {
  scenarios.run(main.main, autostart: false, () => {
    game = launch("--day 1")
    _ = screen_after(game, " ")
    expect_warden(play_runs(game, seasons.runs[0][..3]), 3, warns: false)
    walk_by_warden(game, "ww", 3, warns: false)
    walk_by_warden(game, "wssww", 3, warns: true)
    _ = expect_attempt(game, "a", :warden, "SAVED!", (0, 0))
    expect_warden(screen_after(game, " "), 3, warns: false)
    walk_by_warden(game, "aaawwdddw", 3, warns: false)
    _ = expect_attempt(game, "d", :warden, "THROUGH!", (3, 0))
    expect screen_after(game, " ").contains("Score 109 ")
  })
}

test "Warden Grudge's card warns you until he has saved you, at each gate, awake or sleepy" {
  set_time_limit(120s)
  for day in trips.days_at_each_gate(:warden) {
    var trip = Game.new(day)
    warden = tip_follower.come_to(edit trip, :warden)

    tip_follower.get_saved(edit trip, trips.post_of(trip, :tamsin))
    trips.walk_to(edit trip, warden.gate.spot)

    for side in ["a", "d"] {
      var player = Player.resume(trip)
      expect_cards(edit player)
      expect player.press("").contains("Must save you")
      _ = player.press_arrows(side)
      expect player.press(" ").contains("SAVED!")
      expect not player.press(" ").contains("Must save you")
      expect_cards(edit player)
    }
  }
}

// On day 1, these keys beat Pip, beat Mabel and are saved by Tamsin, and carry on after each
// replay.
const past_tamsins_save =
  "wwwwwwawaaaawwawd  wwwwwdddddddddwdwdwdwdwdwwa  wwwwwwaawwwwwaaaaaaaaaaaaaawa  "

test "Warden Grudge says that only his own save counts, and that it has to come first" {
  rule = "Counts 5 steps after his own last save."
  warning = "Must save you before a lead of 3 fools him."
  var player = Player()
  met = player.press(past_tamsins_save)
  expect met.contains("Score 88  1 save")
  expect met.lines()[screens.card_top(2)].contains("Wa Warden Grudge")
  expect card_on(met, :warden).contains("{rule} {warning}")

  replay = player.press("wwddddddddddddddddwd ")
  expect replay.contains("SAVED! You went →, and Warden Grudge dived ←")
  for screen in [replay, player.press("i")] {
    expect screen.contains(rule) and screen.contains("←   0") and screen.contains("→   0")
  }

  saved = player.press(" ")
  expect saved.contains("Score 123")
    and card_on(saved, :warden).contains("{rule} Fooled by a lead of 3")

  through = player.press("dddwwaaawa ")
  expect through.contains("THROUGH!") and through.contains("←   0") and through.contains("→   3")
  expect player.press(" ").contains("Score 133")
}

fn expect_ledger(street: Str, warns: Bool) {
  words = if warns { "Will save you: no lead of 3." } else { "Fooled by a lead of 3" }
  expect card_on(street, :ledger).contains("you've picked at gates. {words} ")
}

test "PC Ledger warns you until one side leads by enough, however many attempts there are"
    with scenarios {
  scenarios.run(main.main, autostart: false, () => {
    game = launch("--day 1")
    _ = screen_after(game, " ")
    _ = play_runs(game, [
      "wwwwwddddddddddsasaaaaaaaaasswwwwwawwwdddddddwa",
      "wwwwwwwwaaawaaawwwsaaasssaasdsawdsawdsawdsawdsawdsawdsawwddwdddwwwa",
      "wwaawwawawwwawaaawwwsssswwwasssdwwwwsssswwwasssdwwwwd",
    ])
    expect_ledger(screen_after(game, "wwwwwwwwwwwddddddddw"), warns: true)
    _ = expect_attempt(game, "a", :ledger, "SAVED!", (2, 1))
    expect_ledger(screen_after(game, " "), warns: true)
    _ = expect_attempt(game, "wwwa", :ledger, "SAVED!", (3, 1))
    expect_ledger(screen_after(game, " "), warns: false)
    _ = expect_attempt(game, "wwwd", :ledger, "THROUGH!", (4, 1))
    expect screen_after(game, " ").contains("Score 226 ")
  })
}

test "PC Ledger's card warns you until Ledger can be fooled, at each gate, awake or sleepy" {
  set_time_limit(120s)
  for day in trips.days_at_each_gate(:ledger) {
    var trip = Game.new(day)
    ledger = trips.post_of(trip, :ledger)
    tip_follower.beat_each(edit trip, [:pip, :mabel, :gran])

    var player = Player.resume(trip)
    trips.walk_to(edit player.app.game, ledger.gate.spot)
    for _ in 0..if ledger.is_sleepy { 2 } else { 3 } {
      expect_cards(edit player)
      expect player.press("").contains("Will save you")
      expect player.press("a ").contains("SAVED!")
      _ = player.press(" www")
    }

    expect_cards(edit player)
    expect not player.press("").contains("Will save you")
      and player.press("d ").contains("THROUGH!")
  }
}

test "PC Ledger has the warning unless you come by three keepers in blue, all on one side" {
  var player = Player()
  _ = player.press(skipping_replays([past_pip, past_mabel, past_gran]))
  expect not player.press("").contains("Will save you")
  expect player.press("waaawwwwwwwwwwddd").contains("Will save you")

  _ = player.press("qrwwwwwwdwdddwwddwa  wwwwwaaaaaaaaaawwwaawwddddddwwa  ")
  (past_tamsin, warns) = each(("waswwasswwaswwd", true), ("waaas{"wwdssa".repeat(8)}wwwa", false))
  met = player.press("wwaawwawawwwaw{past_tamsin}  wwwwwwwwwwwdddddddd")
  expect player.app.game.saves() == 0 and met.contains("picked at gates.")
  expect met.contains("Will save you") == warns
}

test "PC Ledger's warning comes back with a wary lead, until one side leads by that much" {
  // Ledger is sleepy on day 2, so three attempts are enough then.
  var trip = Game.new(2, :season)
  for day in 0..2 {
    if day > 0 { trip.next_day() }
    tip_follower.beat_each(edit trip, [:pip, :mabel, :gran])

    trips.walk_to(edit trip, trips.post_of(trip, :ledger).gate.spot)
    if day > 0 { break }
    trips.play(edit trip, "awwwawwwd")
    tip_follower.beat(edit trip, trips.post_of(trip, :sis))
  }

  var player = Player.resume(trip)
  for _ in 0..4 {  // Yesterday left a lead of 1.
    expect_cards(edit player)
    expect player.press("").contains("Will save you: no lead of 5.")
    _ = player.press("a  www")
  }

  expect_cards(edit player)
  expect player.press("").contains("Fooled by a lead of 5")
  expect player.press("d ").contains("THROUGH!")
}

test "PC Ledger's card has room for a warning when he's both wary and sleepy" with scenarios {
  set_time_limit(120s)
  scenarios.run(main.main, autostart: false, () => {
    game = launch("--season two --day 1")
    _ = screen_after(game, " ")
    _ = play_runs(game, [past_pip, past_mabel, past_gran])
    for keys in ["waaawwwwwwwwwwdddwa", " wwwa", " wwwa"] {
      _ = expect_attempt(game, keys, :ledger, "SAVED!")
    }

    _ = expect_attempt(game, " wwwd", :ledger, "THROUGH!")
    expect play_runs(game, [" wwdddddwwddddwawwaawwwwwa"]).contains("Score 168,")

    _ = screen_after(game, "n ")
    _ = play_runs(game, [
      "wwwwddddwwwwwddwd", "wwwwwwaawdaawdawwdwdaaaaawa", "wwaawwawawwwawwwaaawa",
    ])
    spot = screen_after(game, "wwwwwwwwwwwddddddddddddddddw")
    expect spot.contains("Score 93 ")
    expect screens.card_lines(spot, :ledger).join("\n") == """
      Le PC Ledger wary   watching
      Counts only the sides that
      you've picked at gates.
      Will save you: no lead of 4.
      · · · · · · · → → → → → → ↑
      Friends: Do Pl Ta     sleepy
      """
  })
}

// What you do in a keeper's district. An attempt is at their gate.
type Move = step(Direction) | attempt(Side) | run(Side, length: u8)
type Moves = List<Move> where it.size <= 10

// A day's gate in each district, with a side at which it may save you first.
data Outing { gates: [(u8, Side?); 5], moves: Moves }

fn has_warning(trip: Game, keeper: Keeper) -> Bool {
  var viewer = Player.resume(trip)
  not card_on(viewer.press(""), keeper).contains("Fooled by a lead of ")
}

// Whether either side gets past, if you go straight to the spot.
fn can_get_past(trip: Game, post: Post) -> Bool {
  Side.all.any(side => {
    var trial = copy trip
    trips.walk_to(edit trial, post.gate.spot)
    trial.step(side.direction) is :attempted(attempt) and not attempt.is_saved()
  })
}

// Whether Warden Grudge has saved you, and knows of fewer than 5 steps since.
fn is_still_counting(trip: Game, post: Post) -> Bool {
  notes = trip.memory.notes_with(post, trip.lineup, trip.steps, trip.shared)
  post.keeper is :warden
    and notes.last_items(5).any(note => note.outcome == :saved and note.source == :seen)
}

// Tries the card's word after each step, as long as you're in the district.
fn make_moves(edit trip: Game, post: Post, moves: Moves) {
  trips.walk_to(edit trip, post.gate.mouth())
  var was_warned = false
  for move in moves + [:attempt(:left)] {
    directions: List<Direction> = match move {
      :step(direction) => [direction]
      :attempt(side) => trips.route(trip.ball, post.gate.spot) + [side.direction]
      :run(side, length) => List.filled(1 + length % 4, side.direction)
    }

    for direction in directions {
      warns = has_warning(trip, post.keeper)
      expect warns or not was_warned  // Nothing but their save ends a warning.
      if warns or not is_still_counting(trip, post) { expect can_get_past(trip, post) == not warns }

      is_at_their_gate = trip.ball == post.gate.spot
      was_warned = not (trip.step(direction) is :attempted(_) and is_at_their_gate) and warns
      if not trip.posts_ahead().has(post) { return }
    }
  }
}

fn expect_true_warnings(keeper: Keeper, first_day: Day, outings: [Outing]) {
  var trip = Game.new(first_day, :season)
  for i, outing in outings {
    if i > 0 { trip.next_day() }
    for (gate, save) in outing.gates {
      posts = trip.posts_ahead()
      post = posts[gate % posts.size]
      if post.keeper.district == keeper.district {
        make_moves(edit trip, trips.post_of(trip, keeper), outing.moves)
      } else if save is some(side) {
        trips.walk_to(edit trip, post.gate.spot)
        _ = trip.step(side.direction)
      }

      if trip.posts_ahead() == posts { tip_follower.beat(edit trip, post) }
    }
  }
}

test "Warden Grudge can't be passed with a warning, and can with none once he has counted" (
  day: u8,
  outings: [Outing; 3],
) {
  set_time_limit(120s)
  expect_true_warnings(:warden, day, outings)
}

test "PC Ledger can be passed just when he has no warning" (day: u8, outings: [Outing; 3]) {
  set_time_limit(120s)
  expect_true_warnings(:ledger, day, outings)
}
