// An attempt, seen from behind the ball.
import extra/tui { Frame }
import ./app { Tick, last_tick }
import ./cast { Keeper, Post }
import ./counts
import ./game { Attempt }
import ./guess { Side }
import ./paint { bold, ink }
import ./words

const middle = paint.columns / 2
const crossbar_row = 1
const line_row = 8

// How far from the middle the posts stand, and the ball crosses the line.
const post_offset = 24
const ball_offset = 17

const standing = [`\ (o_o) /`, ` \_███_/ `, `   ███   `, `   / \   `, ` _/   \_ `]

pub fn draw(edit frame: Frame, post: Post, attempt: Attempt, tick: Tick) {
  (keeper, made) = (post.keeper, attempt.commitment.guess)
  draw_gate(edit frame, keeper)
  if tick < 3 {
    draw_standing(edit frame, keeper)
  } else {
    draw_dive(edit frame, keeper, attempt, tick)
  }

  draw_ball(edit frame, attempt, tick)
  if tick < last_tick { return }

  color = if attempt.is_saved() { paint.red } else { paint.green }
  paint.centered(edit frame, 12, verdict(keeper, attempt), bold(color))
  (boast, excuse) = words.remarks(keeper)
  remark = if attempt.is_saved() { boast } else { excuse }
  paint.centered(edit frame, 13, "\"{remark}\"", ink(paint.shirt_color(keeper.shirt)))

  frame.put(6, 16, words.rule(keeper.method), ink(paint.gray))
  counts.draw(edit frame, 6, 17, keeper, made)
  if attempt.is_saved() { frame.put(6, 21, "Tip: {words.tip(post)}", ink(paint.gold)) }

  paint.key_help(edit frame, [("Space", "carry on"), ("i", "inspect the notebook")])
}

pub fn verdict(keeper: Keeper, attempt: Attempt) -> Text {
  dive = attempt.commitment.guess.dive
  moves = "You went {attempt.side.direction.arrow}, and {keeper.title} dived {dive.direction.arrow}"
  if not attempt.is_saved() {
    "THROUGH! {moves}."
  } else if attempt.side == dive {
    "SAVED! {moves}."
  } else {
    "SAVED! {moves} but left a leg out."
  }
}

fn draw_gate(edit frame: Frame, keeper: Keeper) {
  (left, right) = (middle - post_offset, middle + post_offset)
  for row in crossbar_row..=line_row {
    bricks = (if row % 2 == 0 { "┬┴" } else { "┴┬" }).repeat(left / 2)
    frame.put(0, row, bricks, paint.brick)
    frame.put(right, row, bricks, paint.brick)
    frame.put(left, row, "█", ink(paint.chalk))
    frame.put(right - 1, row, "█", ink(paint.chalk))
  }

  frame.put(left, crossbar_row, "█".repeat(right - left), ink(paint.chalk))
  paint.centered(edit frame, crossbar_row, " {keeper.title} ", bold(paint.night, on: paint.chalk))
  frame.put(0, line_row + 1, "▔".repeat(paint.columns), ink(paint.gray))
}

fn draw_standing(edit frame: Frame, keeper: Keeper) {
  for i, line in standing {
    paint.centered(
      edit frame,
      line_row + 1 - standing.size + i,
      line,
      bold(paint.shirt_color(keeper.shirt)),
    )
  }
}

// The keeper is drawn outward from the middle, so one picture serves for both sides.
fn draw_dive(edit frame: Frame, keeper: Keeper, attempt: Attempt, tick: Tick) {
  made = attempt.commitment.guess
  style = bold(paint.shirt_color(keeper.shirt))
  row = if tick < 6 { line_row - 2 } else { line_row - 1 }
  gloves = ball_offset - (last_tick - tick)
  face = if tick < last_tick { "(o_o)" } else if attempt.is_saved() { "(^_^)" } else { "(O_O)" }
  (upper, lower) = if made.dive is :left { (`\`, "/") } else { ("/", `\`) }
  put_toward(edit frame, made.dive, gloves, row - 1, upper, style)
  put_toward(edit frame, made.dive, gloves, row + 1, lower, style)
  put_toward(edit frame, made.dive, gloves - 5, row, face, style)
  put_toward(edit frame, made.dive, gloves - 12, row, "███████", style)

  leg = if made.is_sold() { 5 } else { 2 * gloves - 13 }
  put_toward(edit frame, made.dive, gloves - 12 - leg, row, "═".repeat(leg), style)
  put_toward(
    edit frame,
    made.dive,
    gloves - 13 - leg,
    row,
    if made.dive is :left { "╝" } else { "╚" },
    style,
  )
}

// The ball stops on the line if it's saved, and otherwise carries on into the distance.
fn draw_ball(edit frame: Frame, attempt: Attempt, tick: Tick) {
  start = line_row + 4
  end = if attempt.is_saved() { line_row - 1 } else { crossbar_row + 2 }
  row = start + (end - start) * tick / last_tick
  offset = min(ball_offset + 1, 3 * tick)
  put_toward(
    edit frame,
    attempt.side,
    offset - 1,
    row,
    "()",
    bold(paint.night, on: (255, 255, 255)),
  )
}

// Puts `text` so that its nearer end is `offset` columns to that side of the middle.
fn put_toward(edit frame: Frame, side: Side, offset: Int, row: Int, text: Str, style: tui.Style) {
  column = if side is :left { middle - offset - text.char_count() } else { middle + offset }
  frame.put(column, row, text, style)
}
