// Draws the counts behind a guess, and what the keeper made of them.
import extra/tui { Frame }
import ./cast { Keeper }
import ./guess { Guess, Side }
import ./paint { bold, ink }

const longest_bar = 36

// This takes three rows.
pub fn draw(edit frame: Frame, column: Int, row: Int, keeper: Keeper, made: Guess) {
  color = paint.shirt_color(keeper.shirt)
  scale = max(longest_bar, max(made.lefts, made.rights))
  for (side, count) in [(Side.left, made.lefts), (Side.right, made.rights)] {
    frame.put(
      column,
      row + Int(side),
      "{side.direction.arrow} {"{count}".pad_start(3)} ",
      bold(paint.chalk),
    )
    frame.append("■".repeat((count * longest_bar).ceil_div(scale)), ink(color))
    if side == made.dive { frame.append(" dived this way", ink(paint.gray)) }
  }

  frame.put(column, row + 2, reasoning(made), ink(paint.chalk))
}

fn reasoning(made: Guess) -> Text {
  lead = if made.lead() == 0 { "A tie goes left" } else { "The lead was {made.lead()}" }
  verdict = if made.is_sold() { "Sold: an all-out dive" } else { "Not sold: both sides covered" }
  "{lead}, and it takes {made.lead_to_fool}. {verdict}."
}
