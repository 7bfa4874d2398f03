// Presses keys in the view and returns its screen. A Session runs the view with no terminal.
import colors { ColorSupport }
import extra/term_ui as ui
import extra/tui { Frame, Style }
import ../app { App, last_tick }
import ../game { Day, Game }
import ../paint
import ../town { Direction }
import ../view
import ./trips

pub data Player { app: App, session: ui.Session }

// Starts on the opening screen, as main does.
pub fn Player.open(day: Day, size: (Int, Int) = (80, 24)) -> Player {
  Player { app: App { game: Game.new(day) }, session: ui.Session.new(size) }
}

// Starts in the street, on day 1.
pub fn Player.new(size: (Int, Int) = (80, 24)) -> Player {
  var player = Player.open(1, size)
  player.app.carry_on()
  player
}

// Takes over a trip, in the street or at the finish.
pub fn Player.resume(trip: Game) -> Player {
  var player = Player { app: App { game: trip }, session: ui.Session.new((80, 24)) }
  player.app.carry_on()
  player
}

pub fn Player.look(edit self) -> Frame {
  @session.render((edit provider) => with ui.View = edit provider {
    view.show(edit @app, _ => {})
  })
}

// Returns the text on the screen after these keys are typed.
pub fn Player.press(edit self, keys: Str) -> Text {
  @session.send_keys(keys)
  @look().text()
}

table arrow_key(direction: Direction) -> tui.Key {
  :left  => :left
  :right => :right
  :up    => :up
  :down  => :down
}

// Presses the arrow key in place of each w, a, s and d.
pub fn Player.press_arrows(edit self, keys: Str) -> Text {
  for direction in trips.directions(keys) {
    @session.send_event(:key(arrow_key(direction), :plain))
  }

  @look().text()
}

// Waits for the replay's next picture.
pub fn Player.tick(edit self) -> Text {
  @session.advance(70ms)
  @look().text()
}

pub fn Player.watch_replay(edit self) -> Text {
  for _ in 0..last_tick { _ = @tick() }
  @look().text()
}

pub data Cell { symbol: Char, style: Style }

// The screen by row and column, for what its text leaves out: colors and underlines.
pub fn Player.cells(edit self) -> List<List<Cell>> {
  @look().runs().map(runs => {
    var row =
      runs.flat_map(run => run.text.char_list().map(symbol => Cell { symbol, style: run.style }))
    row.grow_to(paint.columns, Cell { symbol: ' ', style: Style {} })
    row
  })
}

// What becomes of a style on a terminal that has only these colors.
pub fn style_in(palette: ColorSupport, style: Style) -> Style {
  var terminal = tui.Pane.new(2, 1, 0)
  _ = terminal.push(tui.format_runs([tui.Run { text: "x", style }], palette))
  terminal.row(0)[0].style
}
