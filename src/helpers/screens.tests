// Reads the parts of a screen that several tests look at.
import ../cast { Keeper }
import ../guess { Guess, Side }

// The words on a keeper's card, with a space after each.
pub fn card_on(street: Str, keeper: Keeper) -> Text {
  rows = street.lines().map(line => line.pad_end(80).char_list()[51..].map(c => "{c}").join(""))
  top = rows.find_where(row => row.starts_with("{keeper.initials} {keeper.title}"))
    else panic("{keeper} has no card")
  rows[top..top + 6].join(" ").words().map(word => "{word} ").join("")
}

// Checks the three rows that give the counts behind a dive.
pub fn expect_counts(rows: [Str], made: Guess) {
  longest = max(made.lefts, made.rights)
  for (row, side, arrow, count) in [
    (rows[0], Side.left, "←", made.lefts),
    (rows[1], Side.right, "→", made.rights),
  ] {
    expect row.words().list()[..2] == [arrow, "{count}"]
    expect row.ends_with("dived this way") == (side == made.dive)

    // A bar has a block for each step, until the longer one has 36. Then both are to scale.
    expect row.count("■") == if longest <= 36 { count } else { (36 * count).ceil_div(longest) }
  }

  lead = longest - min(made.lefts, made.rights)
  opening = if lead == 0 { "A tie goes left" } else { "The lead was {lead}" }
  ending = if lead >= made.reach { "Sold: an all-out dive" } else { "Not sold: both sides covered" }
  expect rows[2].trim() == "{opening}, and it takes {made.reach}. {ending}."
}

// What the screen has to say came of going to `side`.
pub fn verdict_on(title: Str, side: Side, made: Guess) -> Text {
  (went, dived) = (arrow_of(side), arrow_of(made.dive))
  moves = "You went {went}, and {title} dived {dived}"
  if side == made.dive { return "SAVED! {moves}." }
  is_sold = (made.lefts - made.rights).abs() >= made.reach
  if is_sold { "THROUGH! {moves}." } else { "SAVED! {moves} but left a leg out." }
}

pub table arrow_of(side: Side) -> Str {
  :left  => "←"
  :right => "→"
}
