// A card for each keeper in the district, beside the map.
import extra/tui { Frame, Run }
import ./cast { Post }
import ./game { Game }
import ./paint { Rgb, bold, ink }
import ./words

const width = 29

// A card's rows, from its top. The rule takes two, and a blank one comes after the last.
const name_row = 0
const rule_row = 1
const lead_row = 3
const tape_row = 4
const last_row = 5
const card_rows = 7

// Where "watching" starts, on the name's row.
const watching_offset = width - 9

// How many of your latest steps a card shows.
const tape_steps = 14

pub fn draw(edit frame: Frame, column: Int, top: Int, game: Game) {
  for i, post in game.posts_ahead() {
    draw_card(edit frame, column, top + i * card_rows, game, post)
  }
}

fn draw_card(edit frame: Frame, column: Int, top: Int, game: Game, post: Post) {
  keeper = post.keeper
  color = paint.shirt_color(keeper.shirt)
  frame.put(column, top + name_row, keeper.initials, bold(paint.night, on: color))
  frame.append(" {keeper.title}", bold(color))
  name_width = frame.write_position().0 - column
  if post.view.has(game.ball) {
    frame.put(column + watching_offset, top + name_row, "watching", bold(paint.chalk))
  }

  if not game.has_met(post) {
    return paint.paragraph(
      edit frame,
      column,
      top + rule_row,
      width,
      words.stranger,
      ink(paint.gray),
    )
  }

  lead_width = draw_rule_and_lead(edit frame, column, top, post, game.is_sure_to_save(post))
  draw_tape(edit frame, column, top + tape_row, game, post)
  if game.counts_aloud(post) is some((lefts, rights)) {
    draw_counts(edit frame, column, top + last_row, lefts, rights, color)
  } else {
    frame.put(column, top + last_row, words.friends(keeper), ink(paint.gray))
  }

  draw_moods(edit frame, column, top, post, name_width, lead_width)
}

// Returns how many columns of the lead's row it took.
fn draw_rule_and_lead(edit frame: Frame, column: Int, top: Int, post: Post, warns: Bool) -> Int {
  (method, lead) = (post.keeper.method, post.lead_to_fool())
  sentence = if warns { words.warning(method, lead) } else { words.lead_to_fool(lead) }
  runs = with_gold_number(sentence, lead, ink(if warns { paint.chalk } else { paint.gray }))

  // A sentence that's too long for the lead's row starts straight after the rule.
  if sentence.char_count() > width {
    rule = Run { text: "{words.rule(method)} ", style: ink(paint.chalk) }
    for i, line in tui.wrap([rule] + runs, width) {
      frame.put_row(column, top + rule_row + i, line)
    }
  } else {
    paint.paragraph(edit frame, column, top + rule_row, width, words.rule(method), ink(paint.chalk))
    frame.put_row(column, top + lead_row, runs)
  }

  frame.write_position().0 - column
}

fn with_gold_number(sentence: Str, number: Int, style: tui.Style) -> List<Run> {
  digits = "{number}"
  (before, some(after)) = sentence.cut_text(digits) else panic("the sentence leaves out its number")
  [
    Run { text: before, style },
    Run { text: digits, style: bold(paint.gold) },
    Run { text: after, style },
  ]
}

// "sleepy" follows the lead, and "wary" follows the name. A warning leaves no room for the first,
// and the longest names leave none for the second, so then they move to the end of the last row.
fn draw_moods(
  edit frame: Frame,
  column: Int,
  top: Int,
  post: Post,
  name_width: Int,
  lead_width: Int,
) {
  (sleepy, wary) = (ink(paint.green), ink(paint.gold))
  var moved = List<(Str, tui.Style)>()
  if post.is_sleepy {
    if lead_width + " sleepy".size <= width {
      frame.put(column + lead_width, top + lead_row, " sleepy", sleepy)
    } else {
      moved.push(("sleepy", sleepy))
    }
  }

  if post.is_wary() {
    if name_width + " wary ".size <= watching_offset {
      frame.put(column + name_width + 1, top + name_row, "wary", wary)
    } else {
      moved.push(("wary", wary))
    }
  }

  // Each has a space after it, so that the last ends where "watching" does.
  var offset = width - moved.sum(((word, _)) => word.size + 1)
  for (word, style) in moved {
    frame.put(column + offset, top + last_row, word, style)
    offset += word.size + 1
  }
}

// An arrow for each of your latest steps that the keeper knows, and a dot for each that they don't.
fn draw_tape(edit frame: Frame, column: Int, row: Int, game: Game, post: Post) {
  shown = min(game.steps.size, tape_steps)
  color = paint.shirt_color(post.keeper.shirt)
  frame.put(column, row, "· ".repeat(shown), ink(paint.gray))
  for note in game.latest_notes(post, shown) {
    style = tui.Style { ..ink(color), underline: note.source is :told(_) }
    frame.put(column + 2 * note.number, row, note.direction.arrow, style)
  }
}

// The shorter label leaves room for seven digits in each count.
fn draw_counts(edit frame: Frame, column: Int, row: Int, lefts: Size, rights: Size, color: Rgb) {
  counts = "← {lefts}  → {rights}"
  label = "Counts aloud: "
  fits = label.char_count() + counts.char_count() <= width
  frame.put(column, row, if fits { label } else { "Counts: " }, ink(paint.gray))
  frame.append(counts, bold(color))
}

test "every rule fits on a card" {
  expect tui.wrap([tui.Run { text: words.rule(each(cast.Method.all)) }], width).size <= 2
}
