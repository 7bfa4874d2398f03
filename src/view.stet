// Which screen is shown, and what each key does.
import io
import extra/term_ui as ui
import extra/tui { Frame, Style }
import ./app { App, Tick, last_tick }
import ./game { Attempt, Game }
import ./inspector
import ./pages
import ./paint
import ./replay
import ./street
import ./talk
import ./town { Direction }

const tick_time = 70ms
const carry_on_keys: [tui.Key; 3] = [:char(' '), :enter, :escape]

table keys_for(direction: Direction) -> [tui.Key; 3] {
  :left  => [:left, :char('a'), :char('h')]
  :right => [:right, :char('d'), :char('l')]
  :up    => [:up, :char('w'), :char('k')]
  :down  => [:down, :char('s'), :char('j')]
}

// This runs again after every key or timer, so change the state only inside a handler, such as
// `if is_pressed(…)` or `if ui.every(…)`. `store` is called after each move of a season.
pub fn show(edit app: App, store: fn(Game) fails io.Error) {
  ui.with_size((columns, rows) => {
    if columns < paint.columns or rows < paint.rows {
      // Steps are ignored too, since you couldn't see who was watching them.
      ui.text("Make the terminal at least {paint.columns} by {paint.rows}, or press q to quit.")
      if is_pressed(:char('q')) { ui.quit() }
    } else {
      moves = app.game.move_count()
      handle_keys(edit app)
      if app.game.is_season() and app.game.move_count() > moves {
        store(app.game) catch e {
          app.store_failure = e
          ui.quit()
        }
      }

      // You never see the result of a move that wasn't stored.
      if app.store_failure is none { ui.canvas((edit frame) => draw_centered(edit frame, app)) }
    }
  })
}

fn draw_centered(edit frame: Frame, app: App) {
  var screen = Frame.new((paint.columns, paint.rows))
  paint.clear(edit screen)
  match app.screen {
    :help => pages.draw_help(edit screen, app.game.is_season())
    :street => street.draw(edit screen, app)
    :menu => {
      street.draw(edit screen, app)
      pages.draw_menu(edit screen, app)
    }
    :finish => pages.draw_finish(edit screen, app)
    :talk => talk.draw(edit screen, app.game)
    :replay(attempt, tick) =>
      replay.draw(edit screen, app.game.lineup[attempt.commitment.post], attempt, tick)
    :inspector(number, scroll) => inspector.draw(edit screen, app.game, number, scroll)
  }

  paint.clear(edit frame)
  (column, row) = ((frame.columns - paint.columns) / 2, (frame.rows - paint.rows) / 2)
  frame.put_frame(max(column, 0), max(row, 0), screen)
}

fn handle_keys(edit app: App) {
  match app.screen {
    :help => if is_any_pressed(carry_on_keys) { app.carry_on() }
    :street => street_keys(edit app)
    :menu => {
      if is_any_pressed(carry_on_keys) { app.carry_on() }
      new_trip_keys(edit app)
    }
    :finish => {
      if is_pressed(:char('i')) { app.inspect() }
      talk_key(edit app)
      new_trip_keys(edit app)
    }
    :talk => if is_any_pressed(carry_on_keys) or is_pressed(:char('t')) { app.carry_on() }
    :replay(attempt, tick) => replay_keys(edit app, attempt, tick)
    :inspector(number, scroll) => inspector_keys(edit app, number, scroll)
  }

  // Q is next to W and A, so it takes two presses to abandon a trip.
  if is_pressed(:char('q')) {
    if app.screen is :menu | :finish { ui.quit() } else { app.screen = :menu }
  }
}

fn new_trip_keys(edit app: App) {
  if app.can_restart() and is_pressed(:char('r')) { app.restart() }
  if app.can_go_to_next_day() and is_pressed(:char('n')) { app.next_day() }
}

fn talk_key(edit app: App) {
  if app.game.is_season() and is_pressed(:char('t')) { app.screen = :talk }
}

fn street_keys(edit app: App) {
  for direction in Direction.all {
    if is_any_pressed(keys_for(direction)) { app.step(direction) }
  }

  if is_pressed(:char('?')) { app.screen = :help }
  if is_pressed(:char('i')) { app.inspect() }
  talk_key(edit app)
}

// Directions do nothing here, so a key that's held down can't skip the counts.
fn replay_keys(edit app: App, attempt: Attempt, tick: Tick) {
  if tick < last_tick {
    if ui.every("replay", tick_time) { app.screen = :replay(attempt, tick + 1) }
    if is_any_pressed(carry_on_keys) { app.screen = :replay(attempt, last_tick) }
  } else if is_any_pressed(carry_on_keys) {
    app.carry_on()
  }

  if is_pressed(:char('i')) { app.inspect() }
}

fn inspector_keys(edit app: App, number: Size, scroll: Size) {
  if is_any_pressed(keys_for(:left)) and number > 0 { app.screen = :inspector(number - 1, 0) }
  if is_any_pressed(keys_for(:right)) and number + 1 < app.game.attempt_count() {
    app.screen = :inspector(number + 1, 0)
  }

  if is_any_pressed(keys_for(:up)) and scroll < inspector.max_scroll(app.game, number) {
    app.screen = :inspector(number, scroll + 1)
  }

  if is_any_pressed(keys_for(:down)) and scroll > 0 { app.screen = :inspector(number, scroll - 1) }
  if is_any_pressed(carry_on_keys) or is_pressed(:char('i')) { app.carry_on() }
}

fn is_any_pressed(keys: [tui.Key]) -> Bool { keys.any(key => is_pressed(key)) }

// Use this and not `ui.is_pressed`, so that a capital does what its small letter does.
fn is_pressed(key: tui.Key) -> Bool {
  ui.is_pressed(key)
    or (key is :char(letter) and letter is 'a'..='z' and ui.is_pressed(:char(letter.upper_ascii())))
}
