import ./notebook { Note }
import ./town
import ./helpers/player { Cell, Player }
import ./helpers/screens { card_at, card_lines }
import ./helpers/seasons
import ./helpers/tip_follower
import ./helpers/trips
import ./helpers/walks { past_gran, past_mabel, past_pip, skipping_replays, to_pip }

fn text_of(cells: [Cell]) -> Text { cells.map(cell => "{cell.symbol}").join("").trim() }

// Checks the cards beside the map.
fn expect_cards(edit player: Player) {
  trip = player.app.game
  days = trip.days()
  cells = player.cells()
  posts = trip.lineup.filter(post => post.keeper.district == town.district_at(trip.ball))
  for i, post in posts {
    card = card_at(cells, i)
    whole_lines = card.map(row => text_of(row))
    is_wary = not trip.has_old_rules
      and any_step(
        trip.earlier,
        post.keeper,
        (then, step) => step.outcome == :passed and step.from == then.gate.spot,
      )
    expect whole_lines.join(" ").words().has("wary") == is_wary

    lines = whole_lines.map(line => copy line.trim_suffix(" wary").trim())
    expect lines[0].starts_with("{post.keeper.initials} {post.keeper.title}")
    expect lines[0].ends_with("watching") == post.view.has(trip.ball)
    if not any_step(days, post.keeper, (then, step) => then.view.has(step.to)) {
      expect lines[1..].join(" ").trim() == "A stranger. Step into view to size them up."
      continue
    }

    notes = notebook.notes_of(post, trip.lineup, trip.steps, trip.shared)
    expect_tape(card[4], notes, trip.steps.size)
    rule = words.rule(post.keeper.method)
    known = trip.memory.notes(post.keeper) + notes
    if post.keeper is :warden and wardens_best_lead(known) < post.reach() {
      expect lines[1..4].join(" ")
        == "{rule} Must save you before a lead of {post.reach()} fools him."
      sleepy = if is_wary { "   sleepy" } else { "        sleepy" }
      expect lines[5] == "Friends: Ca Co{if post.is_sleepy { sleepy } else { "" }}"
    } else if post.keeper is :ledger and lead_on_blue(days) < post.reach() {
      expect lines[1..4].join(" ") == "{rule} Will save you: no lead of {post.reach()}."
      expect lines[5] == "Friends: Do Pl Ta{if post.is_sleepy { "     sleepy" } else { "" }}"
    } else {
      expect lines[1..3].join(" ") == rule
      expect lines[3]
        == "Fooled by a lead of {post.reach()}{if post.is_sleepy { " sleepy" } else { "" }}"
      expect lines[5] == last_line(post, known)
    }
  }
}

// Whether a step on any day so far passes a test, which is given the keeper's post on that day.
fn any_step(
  days: [Frozen<Game>],
  keeper: cast.Keeper,
  passes: fn(Post, notebook.Step) -> Bool,
) -> Bool {
  days.any(day => {
    post = trips.post_of(day.value, keeper)
    day.steps.any(step => passes(post, step))
  })
}

// His lead so far, plus however many of his 5 steps he has yet to count. He counts none until he
// has saved you.
fn wardens_best_lead(notes: [Note]) -> Int {
  var lead = 0, to_count = 0
  for note in notes {
    if note.outcome == :saved and note.source == :seen {
      (lead, to_count) = (0, 5)
    } else if to_count > 0 {
      lead += note.direction.dx
      to_count -= 1
    }
  }

  lead.abs() + to_count
}

// How far one side leads, among your attempts on keepers in blue.
fn lead_on_blue(days: [Frozen<Game>]) -> Int {
  attempts =
    days.flat_map(day => day.attempts.filter(attempt => day.keeper_of(attempt).shirt == :blue))
  attempts.sum(attempt => attempt.side.direction.dx).abs()
}

fn expect_tape(row: [Cell], notes: [Note], taken: Size) {
  latest = List
    .filled_by(taken, number => number)
    .last_items(14)
    .map(number => { notes.first_where(note => note.number == number) })

  expect text_of(row) == latest.map(note => note?.direction.arrow else "·").join(" ")
  for i, note in latest {
    expect row[2 * i].style.underline == (note?.source is some(:told(_)))
  }
}

fn last_line(post: Post, notes: [Note]) -> Text {
  if post.keeper is :pip | :dot {
    counted = if post.keeper is :pip { notes } else { notes.last_items(8) }
    lefts = counted.count(note => note.direction == :left)
    rights = counted.count(note => note.direction == :right)
    return "Counts aloud: ← {lefts}  → {rights}"
  }

  if post.keeper is :biscuit { return "Talks to nobody." }
  friends =
    cast.Keeper.all.filter(other => other != post.keeper and other.shirt == post.keeper.shirt)
  "Friends: {friends.map(friend => friend.initials).join(" ")}"
}

test "the cards are right after every step of a trip" {
  set_time_limit(120s)
  day = u32(each(1..=3))
  var player = Player.resume(Game.new(day))
  for step in tip_follower.grand_tour(day).steps {
    expect_cards(edit player)
    _ = player.app.game.step(step.direction)
  }
}

test "the cards are right after every step of a season's later days" {
  set_time_limit(120s)
  (finished, has_old_rules) = (each(1..5), each(false, true))
  var player = Player.resume(seasons.after_days(finished, has_old_rules))
  player.app.game.next_day()
  player.app.carry_on()
  for key in seasons.runs_under(has_old_rules)[finished].join("").chars {
    expect_cards(edit player)
    trips.play(edit player.app.game, "{key}")
  }
}

test "the lead on a card is the one that the dive is judged by, awake or sleepy" {
  set_time_limit(120s)
  for (day, keeper) in trips.every_posting() {
    var player = Player.resume(Game.new(day))
    post = tip_follower.come_to(edit player.app.game, keeper)
    trips.walk_to(edit player.app.game, post.gate.spot)
    lead = lead_on_card(player.press(""), keeper)
    _ = player.press_arrows("a")
    attempt = player.app.game.attempts.last() else panic("that was an attempt")
    expect lead == attempt.commitment.guess.reach
  }
}

test "in a season, the lead on a card decides the attempt, and the replay and inspector give it" (
  day: u8,
  routes: [seasons.Route; 5],
) {
  set_time_limit(120s)
  var player = Player.resume(Game.new(day, is_season: true))
  for number, trip in seasons.by_routes(day, routes).days() {
    if number > 0 { player.app.game.next_day() }
    for step in trip.steps {
      if step.outcome is :walked {
        _ = player.app.game.step(step.direction)
        continue
      }

      post = player.app.game.posts_ahead().first_where(post => post.gate.spot == step.from)
        else panic("an attempt is made on a spot")
      lead = lead_on_card(player.press(""), post.keeper)
      _ = player.press_arrows(trips.key_for(step.direction))
      for key in [" ", "i"] { expect player.press(key).contains(", and it takes {lead}. ") }
      _ = player.press(" ")

      attempt = player.app.game.attempts.last() else panic("that was an attempt")
      made = attempt.commitment.guess
      is_fooled = attempt.side != made.dive and (made.lefts - made.rights).abs() >= lead
      expect is_fooled == (step.outcome == :passed)
    }

    player.app.screen = :street
  }
}

fn lead_on_card(street: Str, keeper: cast.Keeper) -> Int {
  line = card_lines(street, keeper)[3]
  rest = line.cut_text("lead of ").1 else panic("the card has no lead")
  rest.trim_suffix(".").words().first()?.to_int() else panic("its lead isn't a number")
}

// The words on a keeper's card while they're watching, on the morning after this many days.
fn words_on_card(post: Post, days: Size) -> List<Text> {
  var trip = seasons.after_days(days)
  if days > 0 { trip.next_day() }
  trips.play(edit trip, "w")
  var frame = Frame.new((width, card_rows))
  draw_card(edit frame, 0, 0, trip, Post { ..post, view: Set.of([trip.ball]) })
  frame.text().words().map(word => copy word)
}

test "a wary keeper's card has room for all that it said before, and today's lead" {
  keeper = each(cast.Keeper.all)
  usual = Post(keeper, keeper.district.gates()[0], is_sleepy: each(false, true))
  wary = Post { ..usual, defeats: each(1..5) }

  // Whatever his lead, Warden Grudge has the warning at first, and doesn't after two days.
  days = each(0, 2)
  shown = words_on_card(wary, days)
  if keeper is :warden { expect shown.has("Must") == (days == 0) }
  expect shown.has("wary") and shown.has("watching") and shown.has("sleepy") == usual.is_sleepy
  expect shown.filter(word => word != "wary").join(" ")
    == words_on_card(usual, days)
      .join(" ")
      .replace("lead of {usual.reach()}", "lead of {wary.reach()}")
}

test "PC Ledger's warning comes back with a wary lead, until one side leads by that much" {
  // Ledger is sleepy on day 2, so three attempts are enough then.
  var trip = Game.new(2, is_season: true)
  for day in 0..2 {
    if day > 0 { trip.next_day() }
    tip_follower.beat_each(edit trip, [:pip, :mabel, :gran])

    trips.walk_to(edit trip, trips.post_of(trip, :ledger).gate.spot)
    if day > 0 { break }
    trips.play(edit trip, "awwwawwwd")
    tip_follower.beat(edit trip, trips.post_of(trip, :sis))
  }

  var player = Player.resume(trip)
  for _ in 0..4 {  // Yesterday left a lead of 1.
    expect_cards(edit player)
    expect player.press("").contains("Will save you: no lead of 5.")
    _ = player.press("a  www")
  }

  expect_cards(edit player)
  expect player.press("").contains("Fooled by a lead of 5")
  expect player.press("d ").contains("THROUGH!")
}

test "Warden Grudge's card warns you until he has saved you, at each gate, awake or sleepy" {
  set_time_limit(120s)
  for day in trips.days_at_each_gate(:warden) {
    var trip = Game.new(day)
    warden = tip_follower.come_to(edit trip, :warden)

    tip_follower.get_saved(edit trip, trips.post_of(trip, :tamsin))
    trips.walk_to(edit trip, warden.gate.spot)

    for side in ["a", "d"] {
      var player = Player.resume(trip)
      expect_cards(edit player)
      expect player.press("").contains("Must save you")
      _ = player.press_arrows(side)
      expect player.press(" ").contains("SAVED!")
      expect not player.press(" ").contains("Must save you")
      expect_cards(edit player)
    }
  }
}

test "PC Ledger's card warns you until Ledger can be fooled, at each gate, awake or sleepy" {
  set_time_limit(120s)
  for day in trips.days_at_each_gate(:ledger) {
    var trip = Game.new(day)
    ledger = trips.post_of(trip, :ledger)
    tip_follower.beat_each(edit trip, [:pip, :mabel, :gran])

    var player = Player.resume(trip)
    trips.walk_to(edit player.app.game, ledger.gate.spot)
    for _ in 0..if ledger.is_sleepy { 2 } else { 3 } {
      expect_cards(edit player)
      expect player.press("").contains("Will save you")
      expect player.press("a ").contains("SAVED!")
      _ = player.press(" www")
    }

    expect_cards(edit player)
    expect not player.press("").contains("Will save you")
      and player.press("d ").contains("THROUGH!")
  }
}

test "PC Ledger has the warning unless you come by three keepers in blue, all on one side" {
  var player = Player()
  _ = player.press(skipping_replays([past_pip, past_mabel, past_gran]))
  expect not player.press("").contains("Will save you")
  expect player.press("waaawwwwwwwwwwddd").contains("Will save you")

  _ = player.press("qrwwwwwwdwdddwwddwa  wwwwwaaaaaaaaaawwwaawwddddddwwa  ")
  (past_tamsin, warns) = each(("waswwasswwaswwd", true), ("waaas{"wwdssa".repeat(8)}wwwa", false))
  met = player.press("wwaawwawawwwaw{past_tamsin}  wwwwwwwwwwwdddddddd")
  expect player.app.game.saves() == 0 and met.contains("picked at gates.")
  expect met.contains("Will save you") == warns
}

test "a card's rule describes that keeper's own way of counting" {
  (method, phrase) = each(
    (cast.Method.favorite, "stepped to most"),
    (cast.Method.recent, "last 8 steps"),
    (cast.Method.after_one, "straight after an ↑"),
    (cast.Method.after_two, "2-step run-ups"),
    (cast.Method.after_three, "3-step run-ups"),
    (cast.Method.after_save, "5 steps after his own last save"),
    (cast.Method.at_gates, "picked at gates"),
    (cast.Method.contrary, "used LEAST"),
  )

  expect cast.Method.all.filter(other => words.rule(other).contains(phrase)) == [method]
}

// The known steps that a reader of `rule` would expect to be counted. This goes by the rule's words
// and by what happened on the trips, so that a rule can't be reworded without being tried again.
fn named_by(rule: Str, trip: Game, number: Size) -> List<Note> {
  notes = trip.notes_behind(number)
  keeper = trip.keeper_of(trip.attempts[number])
  var steps = List<notebook.Step>(), own_save: Int? = none
  for day in trip.days() {
    spot = trips.post_of(day.value, keeper).gate.spot
    taken = if day.day == trip.day {
      trip.attempts[number].commitment.taken
    } else {
      day.steps.size
    }

    for step in day.steps[..taken] {
      if step.outcome == :saved and step.from == spot { own_save = steps.size }
      steps.push(step)
    }
  }

  match rule {
    "Dives to the side that you've stepped to most."
      | "Expects a feint: dives to the side you've used LEAST." => notes
    "Remembers only your last 8 steps." => copy notes.last_items(8)
    "Counts only the steps that come straight after an ↑." => after_run_up(notes, [:up])
    "Knows your 2-step run-ups, and what came after each." =>
      after_run_up(notes, steps.last_items(2).map(step => step.direction))
    "Knows your 3-step run-ups, and what came after each." =>
      after_run_up(notes, steps.last_items(3).map(step => step.direction))
    "Counts 5 steps after his own last save." => five_after(notes, own_save)
    "Counts only the sides that you've picked at gates." =>
      notes.filter(note => town.tile_at(steps[note.number].from) is :spot)
    else => panic("there's no reading of: {rule}")
  }
}

fn after_run_up(notes: [Note], run_up: [town.Direction]) -> List<Note> {
  known = Map.of(notes, note => (Int(note.number), note.direction))
  notes.filter(note => {
    List
      .filled_by(run_up.size, i => known.get(note.number - run_up.size + i) == run_up[i])
      .all(is_same => is_same)
  })
}

fn five_after(notes: [Note], save: Int?) -> List<Note> {
  taken = save else return []
  copy notes.filter(note => note.number > taken).first_items(5)
}

// The gates at which you're saved in each district, in order, and then the one that you get past.
type Itinerary = [([u8; 3], u8); 5]

fn trip_by(day: u8, itinerary: Itinerary) -> Game {
  var trip = Game.new(day)
  for (saves, pass) in itinerary {
    posts = trip.posts_ahead()
    for gate in saves { tip_follower.get_saved(edit trip, posts[gate % posts.size]) }
    tip_follower.beat(edit trip, posts[pass % posts.size])
  }

  trip
}

test "a keeper counts what their card's words say, whoever has saved you before" (
  day: u8,
  itinerary: Itinerary,
) {
  set_time_limit(120s)
  expect_counts_as_worded(trip_by(day, itinerary))
}

test "a keeper counts what their card's words say, whoever saved you on earlier days" (
  day: u8,
  routes: [seasons.Route; 3],
) {
  set_time_limit(120s)
  expect_counts_as_worded(seasons.by_routes(day, routes))
}

fn expect_counts_as_worded(trip: Game) {
  for number, attempt in trip.attempts {
    rule = words.rule(trip.keeper_of(attempt).method)
    named = named_by(rule, trip, number)
    lefts = named.count(note => note.direction == :left)
    rights = named.count(note => note.direction == :right)
    made = attempt.commitment.guess
    expect (rule, made.lefts, made.rights) == (rule, lefts, rights)
  }
}

test "Pip's card shows both counts whole after ten thousand steps each way" {
  var player = Player()
  expect player.press(to_pip[..12]).contains("Counts aloud: ← 2  → 0\n")
  trips.play(edit player.app.game, "ad".repeat(10_000))
  expect player.press("").contains("Score 20012")
  expect card_lines(player.press(""), :pip)[5] == "Counts: ← 10002  → 10000"
}

test "counts of up to seven digits are whole on a card, and its words shorten only to make room" {
  (left_digits, right_digits) = (each(1..=7), each(1..=7))
  (lefts, rights) = (Int(10).pow(left_digits) - 1, Int(10).pow(right_digits) - 2)
  var frame = Frame.new((width, 1))
  draw_counts(edit frame, 0, 0, lefts, rights, paint.chalk)
  line = frame.text().trim()
  expect line.ends_with(": ← {lefts}  → {rights}")
  expect line.starts_with("Counts aloud: ") == (left_digits + right_digits <= 9)
}
