// A keeper's notebook, as it stood when they chose a dive.
import extra/tui { Frame, Style }
import ./cast { Keeper }
import ./counts
import ./game { Game, season_days }
import ./guess
import ./notebook { Note }
import ./paint { bold, ink }
import ./replay
import ./words

const margin = 4
const marks_per_row = 36
const tape_top = 12
const tape_rows = 8

// What the tape shows: a note, a stretch of steps that the keeper missed, or the end of a day.
type Mark = note(Note, is_counted: Bool) | gap | night

// `number` counts attempts through the whole season, and `scroll` is how many rows of the tape are
// hidden below the screen.
pub fn draw(edit frame: Frame, game: Game, number: Size, scroll: Size) {
  (trip, of_day) = game.find_attempt(number)
  attempt = trip.attempts[of_day]
  keeper = trip.keeper_of(attempt)
  notes = trip.notes_behind(of_day)
  frame.put(margin, 1, "{keeper.title}'s notebook", bold(paint.shirt_color(keeper.shirt)))
  frame.append("   attempt {number + 1} of {game.attempt_count()}", ink(paint.gray))
  if game.is_season() {
    frame.append(", on day {trip.day} ({trip.day_of_season()} of {season_days})", ink(paint.gray))
  }

  color = if attempt.is_saved() { paint.red } else { paint.green }
  frame.put(margin, 2, replay.verdict(keeper, attempt), ink(color))

  frame.put(margin, 4, words.rule(keeper.method), ink(paint.gray))
  run_up = guess.run_up(keeper.method, notes).map(direction => direction.arrow)
  if not run_up.is_empty() {
    frame.append(" Yours was {run_up.join(" ")}", bold(paint.chalk))
  }

  counts.draw(edit frame, margin, 5, keeper, attempt.commitment.guess)

  frame.put(
    margin,
    9,
    "Knew {notes.size} of your {trip.memory.taken + attempt.commitment.taken} steps.",
    ink(paint.chalk),
  )
  frame.put(margin, 10, sources(notes), ink(paint.gray))
  draw_tape(edit frame, keeper, marks(game, number), scroll)
  draw_legend(edit frame, keeper, game.is_season())
  paint.key_help(edit frame, [("←→", "other attempts"), ("↑↓", "scroll"), ("Space", "back")])
}

pub fn max_scroll(game: Game, number: Size) -> Size {
  max(marks(game, number).size.ceil_div(marks_per_row) - tape_rows, 0)
}

fn sources(notes: [Note]) -> Text {
  tellers = Keeper.all.filter_map(friend => {
    told = notes.count(note => note.source == :told(friend))
    if told > 0 { "{friend.title} {told}" } else { none }
  })

  seen = "Saw {notes.count(note => note.source is :seen)}."
  if tellers.is_empty() { "{seen} Was told none." } else { "{seen} Told by {tellers.join(", ")}." }
}

fn marks(game: Game, number: Size) -> List<Mark> {
  (trip, of_day) = game.find_attempt(number)
  notes = trip.notes_behind(of_day)
  method = trip.keeper_of(trip.attempts[of_day]).method
  counted = Set.of(guess.evidence(method, notes).map(note => note.number))
  day_ends = trip.earlier.map(day => day.memory.taken + day.steps.size)
  var tape = List<Mark>(), expected = 0, nights = 0
  for note in notes {
    while day_ends.get(nights) is some(end) and end <= note.number {
      if end > expected { tape.push(:gap) }
      tape.push(:night)
      (expected, nights) = (end, nights + 1)
    }

    if note.number > expected { tape.push(:gap) }
    tape.push(:note(note, counted.has(note.number)))
    expected = note.number + 1
  }

  tape
}

fn draw_tape(edit frame: Frame, keeper: Keeper, tape: [Mark], scroll: Size) {
  first_row = max(tape.size.ceil_div(marks_per_row) - tape_rows - scroll, 0)
  shown = tape[first_row * marks_per_row..].first_items(tape_rows * marks_per_row)
  for i, mark in shown {
    (column, row) = (margin + 2 * (i % marks_per_row), tape_top + i / marks_per_row)
    match mark {
      :gap => frame.put(column, row, "…", ink(paint.gray))
      :night => frame.put(column, row, "☾", ink(paint.gold))
      :note(note, is_counted) => {
        frame.put(
          column,
          row,
          arrow(note, is_counted),
          mark_style(keeper, note.source is :told(_), is_counted),
        )
        if note.outcome is :saved { frame.append("x", bold(paint.red)) }
        if note.outcome is :passed { frame.append("!", bold(paint.green)) }
      }
    }
  }

  if first_row > 0 { frame.put(margin - 2, tape_top, "▲", ink(paint.gold)) }
  if scroll > 0 {
    frame.put(margin - 2, tape_top + tape_rows - 1, "▼", ink(paint.gold))
  }
}

// A step that was counted has a solid arrow, so that it stands out with no colors too.
fn arrow(note: Note, is_counted: Bool) -> Str {
  if not is_counted { note.direction.arrow } else if note.direction is :left { "◄" } else { "►" }
}

fn mark_style(keeper: Keeper, is_told: Bool, is_counted: Bool) -> Style {
  style = if is_counted { bold(paint.shirt_color(keeper.shirt)) } else { ink(paint.gray) }

  Style { ..style, underline: is_told }
}

fn draw_legend(edit frame: Frame, keeper: Keeper, has_nights: Bool) {
  var entries: List<(Str, Style, Str)> = [
    ("◄", mark_style(keeper, is_told: false, is_counted: true), "counted"),
    ("←", mark_style(keeper, is_told: true, is_counted: false), "told by a friend"),
    ("…", ink(paint.gray), "missed"),
    ("x", bold(paint.red), "saved"),
    ("!", bold(paint.green), "got past"),
  ]
  if has_nights { entries.push(("☾", ink(paint.gold), "night")) }
  paint.legend(edit frame, margin, tape_top + tape_rows + 1, entries)
}
