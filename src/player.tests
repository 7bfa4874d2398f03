// Helpers for tests that press keys and read the screen. A Session runs the view with no terminal.
import colors { ColorSupport }
import extra/term_ui as ui
import extra/tui { Frame, Style }
import ./app { App, last_tick }
import ./cast { Keeper }
import ./game { Game }
import ./guess { Guess, Side }
import ./paint
import ./playing
import ./town { Direction }
import ./view

pub data Player { app: App, session: ui.Session }

// Starts in the street, on day 1.
pub fn Player.new(size: (Int, Int) = (80, 24)) -> Player {
  Player { app: App { ..App.new(1), screen: :street }, session: ui.Session.new(size) }
}

// Takes over a trip, in the street or at the finish.
pub fn Player.resume(trip: Game) -> Player {
  var player = Player { app: App { game: trip }, session: ui.Session.new((80, 24)) }
  player.app.carry_on()
  player
}

pub fn Player.look(edit self) -> Frame {
  @session.render((edit provider) => with ui.View = edit provider {
    view.show(edit @app, _ => {})
  })
}

// Returns the text on the screen after these keys are typed.
pub fn Player.press(edit self, keys: Str) -> Text {
  @session.send_keys(keys)
  @look().text()
}

table arrow_key(direction: Direction) -> tui.Key {
  :left  => :left
  :right => :right
  :up    => :up
  :down  => :down
}

// Presses the arrow key in place of each w, a, s and d.
pub fn Player.press_arrows(edit self, keys: Str) -> Text {
  for direction in playing.directions(keys) {
    @session.send_event(:key(arrow_key(direction), :plain))
  }

  @look().text()
}

// Waits for the replay's next picture.
pub fn Player.tick(edit self) -> Text {
  @session.advance(70ms)
  @look().text()
}

pub fn Player.watch_replay(edit self) -> Text {
  for _ in 0..last_tick { _ = @tick() }
  @look().text()
}

pub data Cell { symbol: Char, style: Style }

// The screen by row and column, for what its text leaves out: colors and underlines.
pub fn Player.cells(edit self) -> List<List<Cell>> {
  @look().runs().map(runs => {
    var row =
      runs.flat_map(run => run.text.char_list().map(symbol => Cell { symbol, style: run.style }))
    row.grow_to(paint.columns, Cell { symbol: ' ', style: Style {} })
    row
  })
}

// What becomes of a style on a terminal that has only these colors.
pub fn style_in(palette: ColorSupport, style: Style) -> Style {
  var terminal = tui.Pane.new(2, 1, 0)
  _ = terminal.push(tui.format_runs([tui.Run { text: "x", style }], palette))
  terminal.row(0)[0].style
}

// The words on a keeper's card, with a space after each.
pub fn card_on(street: Str, keeper: Keeper) -> Text {
  rows = street.lines().map(line => line.pad_end(80).char_list()[51..].map(c => "{c}").join(""))
  top = rows.find_where(row => row.starts_with("{keeper.initials} {keeper.title}"))
    else panic("{keeper} has no card")
  rows[top..top + 6].join(" ").words().map(word => "{word} ").join("")
}

// Checks the three rows that give the counts behind a dive.
pub fn expect_counts(rows: [Str], made: Guess) {
  longest = max(made.lefts, made.rights)
  for (row, side, arrow, count) in [
    (rows[0], Side.left, "←", made.lefts),
    (rows[1], Side.right, "→", made.rights),
  ] {
    expect row.words().list()[..2] == [arrow, "{count}"]
    expect row.ends_with("dived this way") == (side == made.dive)

    // A bar has a block for each step, until the longer one has 36. Then both are to scale.
    expect row.count("■") == if longest <= 36 { count } else { (36 * count).ceil_div(longest) }
  }

  lead = longest - min(made.lefts, made.rights)
  opening = if lead == 0 { "A tie goes left" } else { "The lead was {lead}" }
  ending = if lead >= made.reach { "Sold: an all-out dive" } else { "Not sold: both sides covered" }
  expect rows[2].trim() == "{opening}, and it takes {made.reach}. {ending}."
}

// What the screen has to say came of going to `side`.
pub fn verdict_on(title: Str, side: Side, made: Guess) -> Text {
  (went, dived) = (arrow_of(side), arrow_of(made.dive))
  moves = "You went {went}, and {title} dived {dived}"
  if side == made.dive { return "SAVED! {moves}." }
  is_sold = (made.lefts - made.rights).abs() >= made.reach
  if is_sold { "THROUGH! {moves}." } else { "SAVED! {moves} but left a leg out." }
}

pub table arrow_of(side: Side) -> Str {
  :left  => "←"
  :right => "→"
}
