import ./game { Game }
import ./helpers/player { Player }
import ./helpers/screens
import ./helpers/tip_follower
import ./helpers/trips
import ./helpers/walks { past_pip, saved_by_pips_leg, to_pip }

// Finds a part of the picture. Returns which half of the screen it's wholly in, if any, and its
// row.
fn locate(screen: Str, part: Str) -> (Side?, Int) {
  picture = screen.lines()[2..13]
  expect picture.sum(line => line.count(part)) == 1
  at = picture.find_where(line => line.contains(part)) else panic("it's drawn once")
  column = picture[at].cut_text(part).0.char_count()
  if column + part.char_count() <= 40 { return (:left, at + 2) }
  (if column >= 40 { :right } else { none }, at + 2)
}

// Checks each picture of a replay that has just begun, and the words under the last one.
fn expect_replay(edit viewer: Player, post: Post, side: Side, made: guess.Guess) {
  keeper = post.keeper
  is_sold = (made.lefts - made.rights).abs() >= made.lead_to_fool
  is_through = is_sold and side != made.dive
  for tick in 1..last_tick {
    screen = viewer.tick()
    expect locate(screen, "()").0 == side
    expect locate(screen, "(o_o)").0 == if tick < 3 { none } else { made.dive }
  }

  screen = viewer.tick()
  expect locate(screen, if is_through { "(O_O)" } else { "(^_^)" }).0 == made.dive
  head_and_body = if made.dive is :left { ")███████" } else { "███████(" }
  expect locate(screen, head_and_body).0 == made.dive

  expect locate(screen, "/").0 == made.dive and locate(screen, `\`).0 == made.dive

  // The keeper's foot reaches far across the other side only if they weren't sold.
  foot = if made.dive is :left { "╝" } else { "╚" }
  expect locate(screen, foot).0 == made.dive.other
  expect (screen.count("═") > 10) == not is_sold

  (ball_side, ball_row) = locate(screen, "()")
  expect ball_side == side and ball_row == if is_through { 3 } else { 7 }

  lines = screen.lines().map(line => line.trim())
  (boast, excuse) = words.remarks(keeper)
  expect lines[1].contains(" {keeper.title} ")
  expect lines[12] == screens.verdict_on(keeper.title, side, made)
  expect viewer.cells()[12][40].style == bold(if is_through { paint.green } else { paint.red })
  expect lines[13] == "\"{if is_through { excuse } else { boast }}\""
  expect lines[16] == words.rule(keeper.method)
  screens.expect_counts(lines[17..20], made)
  expect lines[21] == if is_through { "" } else { "Tip: {words.tip(post)}" }
}

test "a replay shows the dive, the ball and the counts of the attempt that was just made" {
  set_time_limit(120s)
  var kinds = Set<(Side, Side, Bool)>()
  for day in u32(1)..=3 {
    var viewer = Player.resume(Game.new(day))
    for step in tip_follower.grand_tour(day).steps {
      if step.outcome is :walked {
        _ = viewer.app.game.step(step.direction)
        continue
      }

      post = viewer.app.game.facing() else panic("an attempt is made on a spot")
      side = Side.toward(step.direction) else panic("an attempt goes to one side")
      _ = viewer.press_arrows(trips.key_for(side.direction))
      made = (viewer.app.game.attempts.last() else panic("it was an attempt")).commitment.guess
      expect_replay(edit viewer, post, side, made)
      kinds.add((side, made.dive, made.is_sold()))
      _ = viewer.press(" ")
    }
  }

  // Each side has met each dive, by a keeper who was sold and by one who wasn't.
  expect kinds.size == 8
}

test "an attempt is replayed, and ends with the counts behind the dive" {
  var player = Player()
  expect not player.press_arrows(past_pip).contains("THROUGH")
  screen = player.watch_replay()
  expect screen.contains("THROUGH! You went →, and Pip dived ←.")
  expect screen.contains("←   5 ■■■■■ dived this way") and screen.contains("→   0")
  expect screen.contains("The lead was 5, and it takes 4. Sold: an all-out dive.")
  expect player.press(" ").contains("The Market")
}

test "a replay says why a wrong dive still saved" {
  var player = Player()
  _ = player.press_arrows(saved_by_pips_leg)
  screen = player.press(" ")
  expect screen.contains("SAVED! You went →, and Pip dived ← but left a leg out.")
  expect screen.contains("The lead was 3, and it takes 4. Not sold")
  expect player.press(" ").contains("1 save")
}

test "a direction that's held down doesn't skip the replay, or take more steps" {
  var player = Player()
  _ = player.press_arrows("{to_pip}aaaa")
  _ = player.watch_replay()
  expect player.press_arrows("aaaa").contains("SAVED!") and player.app.game.steps.size == 17
}
