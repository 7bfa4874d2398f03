// Which screen is shown, and what each key does.
import extra/term_ui as ui
import extra/tui { Frame, Style }
import ./app { App }
import ./paint
import ./street
import ./town { Direction }

table keys_for(direction: Direction) -> [tui.Key; 3] {
  :left  => [:left, :char('a'), :char('h')]
  :right => [:right, :char('d'), :char('l')]
  :up    => [:up, :char('w'), :char('k')]
  :down  => [:down, :char('s'), :char('j')]
}

// This runs again after every key or timer, so change the state only inside a handler, such as
// `if ui.is_pressed(…)` or `if ui.every(…)`.
pub fn show(edit app: App) {
  ui.with_size((columns, rows) => {
    if columns < paint.columns or rows < paint.rows {
      // Steps are ignored too, since you couldn't see who was watching them.
      ui.text("Make the terminal at least {paint.columns} by {paint.rows}, or press q to quit.")
      if ui.is_pressed(:char('q')) { ui.quit() }
    } else {
      handle_keys(edit app)
      ui.canvas((edit frame) => draw_centered(edit frame, app))
    }
  })
}

fn draw_centered(edit frame: Frame, app: App) {
  var screen = Frame.new((paint.columns, paint.rows))
  paint.clear(edit screen)
  street.draw(edit screen, app)

  paint.clear(edit frame)
  (column, row) = ((frame.columns - paint.columns) / 2, (frame.rows - paint.rows) / 2)
  frame.put_frame(max(column, 0), max(row, 0), screen)
}

fn handle_keys(edit app: App) {
  for direction in Direction.all {
    if is_any_pressed(keys_for(direction)) { app.step(direction) }
  }

  if ui.is_pressed(:char('q')) { ui.quit() }
}

fn is_any_pressed(keys: [tui.Key]) -> Bool { keys.count(key => ui.is_pressed(key)) > 0 }
