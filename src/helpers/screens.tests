// Reads the parts of a screen that several tests look at.
import ../cast { Keeper }
import ../guess { Guess, Side }

// The cards are beside the map, one under another, in the order of their gates. These numbers are
// the tests' own, so that a card can't move unnoticed.
pub const card_column = 51
const card_height = 6

pub fn card_top(position: Size) -> Int { 1 + (card_height + 1) * position }

// Cuts a card out of the street's rows, which may be of cells or of characters.
pub fn card_at<T: Copy>(rows: [List<T>], position: Size) -> List<List<T>> {
  top = card_top(position)
  rows[top..top + card_height].map(row => copy row[card_column..])
}

// The rows of a keeper's card.
pub fn card_lines(street: Str, keeper: Keeper) -> List<Text> {
  rows = street.lines().map(line => line.char_list() + List.filled(80 - line.char_count(), ' '))
  for position in 0..keeper.district.gates().size {
    lines =
      card_at(rows, position).map(row => copy row.map(symbol => "{symbol}").join("").trim_end())
    if lines[0].starts_with("{keeper.initials} {keeper.title}") { return lines }
  }

  panic("{keeper} has no card")
}

// The words on a keeper's card, with a space after each.
pub fn card_on(street: Str, keeper: Keeper) -> Text {
  card_lines(street, keeper).join(" ").words().map(word => "{word} ").join("")
}

// Checks the three rows that give the counts behind a dive.
pub fn expect_counts(rows: [Str], made: Guess) {
  longest = max(made.lefts, made.rights)
  for (row, side, arrow, count) in [
    (rows[0], Side.left, "←", made.lefts),
    (rows[1], Side.right, "→", made.rights),
  ] {
    expect row.words().list()[..2] == [arrow, "{count}"]
    expect row.ends_with("dived this way") == (side == made.dive)

    // A bar has a block for each step, until the longer one has 36. Then both are to scale.
    expect row.count("■") == if longest <= 36 { count } else { (36 * count).ceil_div(longest) }
  }

  lead = longest - min(made.lefts, made.rights)
  opening = if lead == 0 { "A tie goes left" } else { "The lead was {lead}" }
  ending = if lead >= made.lead_to_fool {
    "Sold: an all-out dive"
  } else {
    "Not sold: both sides covered"
  }

  expect rows[2].trim() == "{opening}, and it takes {made.lead_to_fool}. {ending}."
}

// What the screen has to say came of going to `side`.
pub fn verdict_on(title: Str, side: Side, made: Guess) -> Text {
  (went, dived) = (arrow_of(side), arrow_of(made.dive))
  moves = "You went {went}, and {title} dived {dived}"
  if side == made.dive { return "SAVED! {moves}." }
  is_sold = (made.lefts - made.rights).abs() >= made.lead_to_fool
  if is_sold { "THROUGH! {moves}." } else { "SAVED! {moves} but left a leg out." }
}

pub table arrow_of(side: Side) -> Str {
  :left  => "←"
  :right => "→"
}
