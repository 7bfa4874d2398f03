import ./helpers/card_model { expect_cards }
import ./helpers/player { Player }
import ./helpers/screens { card_lines }
import ./helpers/seasons
import ./helpers/tip_follower
import ./helpers/trips
import ./helpers/walks { past_pip, to_pip }

test "the cards are right after every step of a trip" {
  set_time_limit(120s)
  day = u32(each(1..=3))
  var player = Player.resume(Game.new(day))
  for step in tip_follower.grand_tour(day).steps {
    expect_cards(edit player)
    _ = player.app.game.step(step.direction)
  }
}

test "the cards are right after every step of a season's later days" {
  set_time_limit(120s)
  (finished, kind) = (each(1..5), each(seasons.kinds))
  var player = Player.resume(seasons.after_days(finished, kind))
  player.app.game.next_day()
  player.app.carry_on()
  for key in seasons.runs_of(kind)[finished].join("").chars {
    expect_cards(edit player)
    trips.play(edit player.app.game, "{key}")
  }
}

test "the lead on a card is the one that the dive is judged by, awake or sleepy" {
  set_time_limit(120s)
  for (day, keeper) in trips.every_posting() {
    var player = Player.resume(Game.new(day))
    post = tip_follower.come_to(edit player.app.game, keeper)
    trips.walk_to(edit player.app.game, post.gate.spot)
    lead = lead_on_card(player.press(""), keeper)
    _ = player.press_arrows("a")
    attempt = player.app.game.attempts.last() else panic("that was an attempt")
    expect lead == attempt.commitment.guess.lead_to_fool
  }
}

test "in a season, the lead on a card decides the attempt, and the replay and inspector give it" (
  day: u8,
  routes: [seasons.Route; 5],
) {
  set_time_limit(120s)
  var player = Player.resume(Game.new(day, :season))
  for number, trip in seasons.by_routes(day, routes).days() {
    if number > 0 { player.app.game.next_day() }
    for step in trip.steps {
      if step.outcome is :walked {
        _ = player.app.game.step(step.direction)
        continue
      }

      post = player.app.game.posts_ahead().first_where(post => post.gate.spot == step.from)
        else panic("an attempt is made on a spot")
      lead = lead_on_card(player.press(""), post.keeper)
      _ = player.press_arrows(trips.key_for(step.direction))
      for key in [" ", "i"] { expect player.press(key).contains(", and it takes {lead}. ") }
      _ = player.press(" ")

      attempt = player.app.game.attempts.last() else panic("that was an attempt")
      made = attempt.commitment.guess
      is_fooled = attempt.side != made.dive and (made.lefts - made.rights).abs() >= lead
      expect is_fooled == (step.outcome == :passed)
    }

    player.app.screen = :street
  }
}

fn lead_on_card(street: Str, keeper: cast.Keeper) -> Int {
  line = card_lines(street, keeper)[3]
  rest = line.cut_text("lead of ").1 else panic("the card has no lead")
  rest.trim_suffix(".").words().first()?.to_int() else panic("its lead isn't a number")
}

// The words on a keeper's card while they're watching, on the morning after this many days.
fn words_on_card(post: Post, days: Size) -> List<Text> {
  var trip = seasons.after_days(days)
  if days > 0 { trip.next_day() }
  trips.play(edit trip, "w")
  var frame = Frame.new((width, card_rows))
  draw_card(edit frame, 0, 0, trip, Post { ..post, view: Set.of([trip.ball]) })
  frame.text().words().map(word => copy word)
}

test "a wary keeper's card has room for all that it said before, and today's lead" {
  keeper = each(cast.Keeper.all)
  usual = Post(keeper, keeper.district.gates()[0], is_sleepy: each(false, true))
  wary = Post { ..usual, defeats: each(1..5) }

  // Whatever his lead, Warden Grudge has the warning at first, and doesn't after two days.
  days = each(0, 2)
  shown = words_on_card(wary, days)
  if keeper is :warden { expect shown.has("Must") == (days == 0) }
  expect shown.has("wary") and shown.has("watching") and shown.has("sleepy") == usual.is_sleepy
  expect shown.filter(word => word != "wary").join(" ")
    == words_on_card(usual, days)
      .join(" ")
      .replace("lead of {usual.lead_to_fool()}", "lead of {wary.lead_to_fool()}")
}

test "Pip's card shows both counts whole after ten thousand steps each way" {
  var player = Player()
  expect player.press(to_pip[..12]).contains("Counts aloud: ← 2  → 0\n")
  trips.play(edit player.app.game, "ad".repeat(10_000))
  expect player.press("").contains("Score 20012")
  expect card_lines(player.press(""), :pip)[5] == "Counts: ← 10002  → 10000"
}

test "counts of up to seven digits are whole on a card, and its words shorten only to make room" {
  (left_digits, right_digits) = (each(1..=7), each(1..=7))
  (lefts, rights) = (Int(10).pow(left_digits) - 1, Int(10).pow(right_digits) - 2)
  var frame = Frame.new((width, 1))
  draw_counts(edit frame, 0, 0, lefts, rights, paint.chalk)
  line = frame.text().trim()
  expect line.ends_with(": ← {lefts}  → {rights}")
  expect line.starts_with("Counts aloud: ") == (left_digits + right_digits <= 9)
}

test "a keeper's card is blank until you've been in their view" {
  var player = Player()
  expect not player.press("").contains("Fooled by")
  met = player.press_arrows(to_pip[..10])
  expect met.contains("Dives to the side") and met.contains("Fooled by a lead of 4")
  expect met.contains("A stranger") and not met.contains("Remembers only")
}

test "a card shows which of your latest steps the keeper knows" {
  var player = Player()
  screen = player.press_arrows(to_pip)
  expect screen.contains("· · · · · · ↑ ↑ ← ← ← ← ← ↑")
    and screen.contains("Counts aloud: ← 5  → 0")
}

test "keepers beyond the lane keep their counts to themselves" {
  var player = Player()
  _ = player.press_arrows(past_pip)
  _ = player.press("  ")
  screen = player.press_arrows("wwwwwwwww")
  expect screen.contains("Talks to nobody") and not screen.contains("Counts aloud")
}
