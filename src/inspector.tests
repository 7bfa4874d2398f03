import ./game { Kind }
import ./helpers/player { Cell, Player }
import ./helpers/screens
import ./helpers/seasons
import ./helpers/tip_follower
import ./helpers/trips
import ./helpers/walks { past_pip, to_pip }

// A place on the tape: its two characters, and whether the first is underlined.
type Shown = (Text, Bool)

// The marks that are on the screen, a row at a time.
fn rows_of_tape(cells: [List<Cell>]) -> List<List<Shown>> {
  cells[12..20].map(row => {
    pairs = row[4..76].chunks(2).filter(pair => pair[0].symbol != ' ')
    expect pairs.all(pair => pair[0].style.bold == (pair[0].symbol is '◄' | '►'))
    pairs.map(pair => ("{pair[0].symbol}{pair[1].symbol}", pair[0].style.underline))
  })
}

// Scrolls back to the first step, and returns every mark.
fn read_tape(edit reader: Player) -> List<Shown> {
  var rows = rows_of_tape(reader.cells())
  while reader.press("").contains("▲") {
    expect reader.press_arrows("w").contains("▼")
    rows.insert(0, rows_of_tape(reader.cells())[0])
  }

  rows.flat_map(row => row)
}

fn expected_tape(notes: [Note], counted: [Note]) -> List<Shown> {
  var tape = List<Shown>()
  for i, note in notes {
    follows_on = note.number == if i == 0 { 0 } else { notes[i - 1].number + 1 }
    if not follows_on { tape.push(("… ", false)) }
    symbol = match note.direction {
      :left => if counted.has(note) { "◄" } else { "←" }
      :right => if counted.has(note) { "►" } else { "→" }
      :up => "↑"
      :down => "↓"
    }

    outcome = match note.outcome {
      :walked => " "
      :saved => "x"
      :passed => "!"
    }

    tape.push(("{symbol}{outcome}", note.source != :seen))
  }

  tape
}

// Checks all that the open page says about an attempt.
fn expect_page(edit reader: Player, trip: Game, number: Size) {
  attempt = trip.attempts[number]
  game.Commitment { post, taken, shared, guess: made } = attempt.commitment
  keeper = trip.lineup[post].keeper
  notes = notebook.notes_of(trip.lineup[post], trip.lineup, trip.steps[..taken], shared)

  screen = reader.press("")
  lines = screen.lines().map(line => line.trim())
  expect lines[1] == "{keeper.title}'s notebook   attempt {number + 1} of {trip.attempts.size}"
  expect lines[2] == screens.verdict_on(keeper.title, attempt.side, made)
  expect reader.cells()[2][4].style == ink(if attempt.is_saved() { paint.red } else { paint.green })

  length = match keeper.method {
    :after_one => 1
    :after_two => 2
    :after_three => 3
    else => 0
  }

  run_up = trip.steps[taken - length..taken].map(step => step.direction.arrow).join(" ")
  expect lines[4]
    == words.rule(keeper.method) + if length == 0 { "" } else { " Yours was {run_up}" }
  screens.expect_counts(lines[5..8], made)
  expect lines[9] == "Knew {notes.size} of your {taken} steps."

  // The numbers on this line add up to all of the notes, and each is put down to the right keeper.
  expect lines[10].starts_with("Saw {notes.count(note => note.source == :seen)}.")
  expect lines[10].words().list().sum(word => word.trim_chars(ascii_set(",.")).to_int() else 0)
    == notes.size
  for other in Keeper.all {
    told = notes.count(note => note.source == :told(other))
    expect lines[10].contains("{other.title} {told}") == (told > 0)
  }

  tape = read_tape(edit reader)
  expect tape == expected_tape(notes, guess.evidence(keeper.method, notes))
  expect tape.count(mark => mark.0.starts_with("◄")) == made.lefts
  expect tape.count(mark => mark.0.starts_with("►")) == made.rights
}

test "each page is about its own attempt, however far back you turn" {
  set_time_limit(120s)
  trip = tip_follower.grand_tour(u32(each(1..=3)))
  var reader = Player.resume(trip)
  _ = reader.press("i")
  for number in reverse 0..trip.attempts.size {
    expect_page(edit reader, trip, number)
    _ = reader.press_arrows("a")
  }

  _ = reader.press_arrows("d")
  expect_page(edit reader, trip, 1)
}

test "a page that scrolls has every step once, and its bars are to scale" {
  trip = trips.day_one_after("{to_pip}s{"da".repeat(160)}wd")
  var reader = Player.resume(trip)
  expect reader.press("i").contains("▲")
  expect_page(edit reader, trip, 0)
}

test "the steps that a friend told are underlined, as in the legend, and no others" {
  var trip = trips.day_one_after(past_pip)
  trips.walk_to(edit trip, trips.post_of(trip, :mabel).gate.spot)
  trips.play(edit trip, "a")
  var reader = Player.resume(trip)
  _ = reader.press("i")

  // Pip told Mabel of nine steps, and she saw the rest herself.
  tape = read_tape(edit reader)
  expect tape.filter(mark => mark.1).map(mark => mark.0).join("") == "↑ ↑ ◄ ← ← ← ← ↑ ►!"
  expect reader.press("").lines()[21].trim()
    == "◄ counted   ← told by a friend   … missed   x saved   ! got past"
  expect reader.cells()[21].filter(cell => cell.style.underline).map(cell => cell.symbol) == ['←']
}

test "in a season, the numbers are the season's, and each attempt has its day" {
  var trip = seasons.after_days(1, :season_without_wariness)
  trip.next_day()
  var reader = Player.resume(trip)
  expect reader.press("").contains("i inspect attempts")
  expect reader.press("i").contains("attempt 6 of 6, on day 1")

  latest = reader.press(" {seasons.runs_without_wariness[1][..3].join("  ")}i")
  expect latest.contains("Warden Grudge's notebook   attempt 9 of 9, on day 2")
  expect latest.contains("Knew 56 of your 195 steps.") and latest.contains("Saw 30.")
  expect latest.contains("☾ night")

  first = reader.press_arrows("a".repeat(9))
  expect first.contains("Pip's notebook   attempt 1 of 9, on day 1")
  expect first.contains("←   5") and first.contains("→   0") and first.contains("of your 16 steps")
  expect reader.press_arrows("d".repeat(9)) == latest
}

test "an attempt's day is the one that --day takes, with its place in the season" {
  var reader = Player.resume(seasons.by_routes(4_294_967_294, [[(0, 0); 5]; 2]))
  expect reader.press("i").contains(", on day 4294967295 (2 of 5)")
}

test "every page of a season has a mark for each night so far, between the right steps" {
  set_time_limit(120s)
  (kind, pages) = each((Kind.season_without_wariness, 26), (Kind.season, 37))
  days = seasons.after_days(5, kind).days()
  var reader = Player.resume(days[4].value), page = pages
  _ = reader.press("i")
  for nights, trip in reverse days {
    for number, attempt in reverse trip.attempts {
      keeper = trip.keeper_of(attempt)
      screen = reader.press("")
      heading = "{keeper.title}'s notebook   attempt {page} of {pages}, on day {trip.day}"
      expect screen.contains(heading)
      screens.expect_counts(screen.lines()[5..8], attempt.commitment.guess)

      notes = trip.notes_behind(number)
      counted = guess.evidence(keeper.method, notes)
      var expected = List<Shown>(), start = 0
      for i, day in days[..=nights] {
        of_day = notes_between(notes, start, start + day.steps.size)
        expected.append(
          expected_tape(of_day, notes_between(counted, start, start + day.steps.size))
        )
        start += day.steps.size
        if i == nights { break }
        if of_day.last()?.number != day.steps.size - 1 { expected.push(("… ", false)) }
        expected.push(("☾ ", false))
      }

      expect read_tape(edit reader) == expected
      _ = reader.press_arrows("a")
      page -= 1
    }
  }
}

// The notes of one day, numbered from its start.
fn notes_between(notes: [Note], start: Int, end: Int) -> List<Note> {
  notes
    .filter(note => start <= note.number < end)
    .map(note => Note { ..note, number: note.number - start })
}

test "there's nothing to inspect before an attempt, even on the spot" {
  var player = Player()
  on_spot = player.press_arrows(to_pip)
  expect player.press("i") == on_spot
}

test "the notebook marks each step that was counted" {
  var player = Player()
  _ = player.press_arrows(past_pip)
  screen = player.press("i")
  expect screen.contains("Pip's notebook") and screen.contains("Knew 8 of your 16 steps.")
  expect screen.contains("Saw 8. Was told none.") and screen.contains("… ↑ ↑ ◄ ◄ ◄ ◄ ◄ ↑")
  expect player.press(" ").contains("The Market")
}

test "the notebook names the friend who told, and earlier attempts can be turned back to" {
  var player = Player()
  _ = player.press_arrows(past_pip)
  _ = player.press("  ")
  trips.walk_to(edit player.app.game, trips.post_of(player.app.game, :mabel).gate.spot)
  _ = player.press_arrows("a")
  screen = player.press("i")
  expect screen.contains("attempt 2 of 2") and screen.contains("Told by Pip 9.")
  expect screen.contains("Yours was ↑") and screen.contains("… ↑ ↑ ◄ ← ← ← ← ↑ ►!…")
  expect player.press_arrows("aa").contains("attempt 1 of 2")
  expect player.press_arrows("dd") == screen
}

test "a long notebook scrolls back to its first step" {
  var player = Player()
  trips.play(edit player.app.game, "{to_pip}{"sw".repeat(200)}")
  _ = player.press_arrows("d")
  end = player.press("i")
  expect end.contains("▲") and not end.contains("◄ ◄")
  start = player.press_arrows("wwwwwwww")
  expect start.contains("… ↑ ↑ ◄ ◄ ◄ ◄ ◄") and not start.contains("▲")
  expect player.press_arrows("ssss") == end
}

test "the marked arrows add up to the counts, for every kind of keeper" {
  var player = Player()
  keeper = each(Keeper.all)
  post = tip_follower.come_to(edit player.app.game, keeper)
  tip_follower.beat(edit player.app.game, post)
  made = player.app.game.attempts[player.app.game.attempts.size - 1].commitment.guess
  screen = player.press("i")
  expect not screen.contains("▲")

  // The legend has one arrow.
  expect (screen.count("◄") - 1, screen.count("►")) == (made.lefts, made.rights)
  expect screen.lines()[5].words().list()[..2] == ["←", "{made.lefts}"]
  expect screen.lines()[6].words().list()[..2] == ["→", "{made.rights}"]
}
