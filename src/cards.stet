// A card for each keeper in the district, beside the map.
import extra/tui { Frame }
import ./cast { Post }
import ./game { Game }
import ./paint { Rgb, bold, ink }
import ./words

const width = 29
const card_rows = 7

// Where "watching" starts, on a card's first row.
const watching_offset = width - 9

// How many of your latest steps a card shows.
const tape_steps = 14

pub fn draw(edit frame: Frame, column: Int, top: Int, game: Game) {
  for i, post in game.posts_ahead() {
    draw_card(edit frame, column, top + i * card_rows, game, post)
  }
}

fn draw_card(edit frame: Frame, column: Int, row: Int, game: Game, post: Post) {
  keeper = post.keeper
  color = paint.shirt_color(keeper.shirt)
  frame.put(column, row, keeper.initials, bold(paint.night, on: color))
  frame.append(" {keeper.title}", bold(color))
  if post.view.has(game.ball) {
    frame.put(column + watching_offset, row, "watching", bold(paint.chalk))
  }

  if not game.has_met(post) {
    hint = "A stranger. Step into view to size them up."
    return paint.paragraph(edit frame, column, row + 1, width, hint, ink(paint.gray))
  }

  if post.is_wary() { draw_wary(edit frame, column, row, post.keeper) }
  if game.is_sure_to_save(post) {
    draw_warning(edit frame, column, row, post)
  } else {
    draw_rule(edit frame, column, row, post)
  }

  draw_tape(edit frame, column, row + 4, game, post)
  if game.counts_aloud(post) is some((lefts, rights)) {
    draw_counts(edit frame, column, row + 5, lefts, rights, color)
  } else {
    frame.put(column, row + 5, friends_line(post), ink(paint.gray))
  }
}

// The lead's row is full, so this follows the name. The longest names leave no room for it, but
// those keepers have few friends, so there it ends the card's last row.
fn draw_wary(edit frame: Frame, column: Int, row: Int, keeper: cast.Keeper) {
  if wary_offset(keeper) is some(offset) {
    frame.put(column + offset, row, "wary", ink(paint.gold))
  } else {
    frame.put(column + width - "wary ".size, row + 5, "wary", ink(paint.gold))
  }
}

// Where "wary" starts on a card's first row, if it fits there.
fn wary_offset(keeper: cast.Keeper) -> Int? {
  offset = "{keeper.initials} {keeper.title} ".size
  if offset + "wary".size < watching_offset { offset } else { none }
}

fn draw_rule(edit frame: Frame, column: Int, row: Int, post: Post) {
  rule = words.rule(post.keeper.method)
  paint.paragraph(edit frame, column, row + 1, width, rule, ink(paint.chalk))
  frame.put(column, row + 3, "Fooled by a lead of ", ink(paint.gray))
  frame.append("{post.lead_to_fool()}", bold(paint.gold))
  if post.is_sleepy { frame.append(" sleepy", ink(paint.green)) }
}

// The words around the lead fill its row, so "sleepy" moves down to the end of the card's last one,
// ahead of any "wary" that's there.
fn draw_warning(edit frame: Frame, column: Int, row: Int, post: Post) {
  (after_rule, before, after) = if post.keeper.method is :after_save {
    (" Must save you", "before a lead of ", " fools him.")
  } else {
    ("", "Will save you: no lead of ", ".")
  }

  rule = words.rule(post.keeper.method) + after_rule
  paint.paragraph(edit frame, column, row + 1, width, rule, ink(paint.chalk))
  frame.put(column, row + 3, before, ink(paint.chalk))
  frame.append("{post.lead_to_fool()}", bold(paint.gold))
  frame.append(after, ink(paint.chalk))
  if post.is_sleepy {
    ending = if post.is_wary() and wary_offset(post.keeper) is none {
      "sleepy wary "
    } else {
      "sleepy "
    }

    frame.put(column + width - ending.size, row + 5, "sleepy", ink(paint.green))
  }
}

// An arrow for each of your latest steps that the keeper knows, and a dot for each that they don't.
fn draw_tape(edit frame: Frame, column: Int, row: Int, game: Game, post: Post) {
  shown = min(game.steps.size, tape_steps)
  color = paint.shirt_color(post.keeper.shirt)
  frame.put(column, row, "· ".repeat(shown), ink(paint.gray))
  for note in game.latest_notes(post, shown) {
    style = tui.Style { ..ink(color), underline: note.source is :told(_) }
    frame.put(column + 2 * note.number, row, note.direction.arrow, style)
  }
}

// The shorter label leaves room for seven digits in each count.
fn draw_counts(edit frame: Frame, column: Int, row: Int, lefts: Size, rights: Size, color: Rgb) {
  counts = "← {lefts}  → {rights}"
  label = "Counts aloud: "
  fits = label.char_count() + counts.char_count() <= width
  frame.put(column, row, if fits { label } else { "Counts: " }, ink(paint.gray))
  frame.append(counts, bold(color))
}

fn friends_line(post: Post) -> Text {
  friends = cast.Keeper.all.filter(other => post.keeper.is_friend_of(other))
  if friends.is_empty() { return "Talks to nobody." }
  "Friends: {friends.map(friend => friend.initials).join(" ")}"
}

test "every rule fits on a card" {
  expect tui.wrap([tui.Run { text: words.rule(each(cast.Method.all)) }], width).size <= 2
}
