// What every card should say, worked out apart from the code that draws it or decides on a warning.
import ../cast { Post }
import ../game { Game }
import ../notebook { Note }
import ../town
import ../words
import ./player { Cell, Player }
import ./screens { card_at }
import ./trips

// Checks the cards beside the map.
pub fn expect_cards(edit player: Player) {
  trip = player.app.game
  days = trip.days()
  cells = player.cells()
  posts = trip.lineup.filter(post => post.keeper.district == town.district_at(trip.ball))
  for i, post in posts {
    card = card_at(cells, i)
    whole_lines = card.map(row => text_of(row))
    is_wary = trip.kind is :season
      and any_step(
        trip.earlier,
        post.keeper,
        (then, step) => step.outcome == :passed and step.from == then.gate.spot,
      )
    expect whole_lines.join(" ").words().has("wary") == is_wary

    lines = whole_lines.map(line => copy line.trim_suffix(" wary").trim())
    expect lines[0].starts_with("{post.keeper.initials} {post.keeper.title}")
    expect lines[0].ends_with("watching") == post.view.has(trip.ball)
    if not any_step(days, post.keeper, (then, step) => then.view.has(step.to)) {
      expect lines[1..].join(" ").trim() == "A stranger. Step into view to size them up."
      continue
    }

    notes = notebook.notes_of(post, trip.lineup, trip.steps, trip.shared)
    expect_tape(card[4], notes, trip.steps.size)
    rule = words.rule(post.keeper.method)
    known = trip.memory.notes(post.keeper) + notes
    if post.keeper is :warden and wardens_best_lead(known) < post.lead_to_fool() {
      expect lines[1..4].join(" ")
        == "{rule} Must save you before a lead of {post.lead_to_fool()} fools him."
      sleepy = if is_wary { "   sleepy" } else { "        sleepy" }
      expect lines[5] == "Friends: Ca Co{if post.is_sleepy { sleepy } else { "" }}"
    } else if post.keeper is :ledger and lead_on_blue(days) < post.lead_to_fool() {
      expect lines[1..4].join(" ") == "{rule} Will save you: no lead of {post.lead_to_fool()}."
      expect lines[5] == "Friends: Do Pl Ta{if post.is_sleepy { "     sleepy" } else { "" }}"
    } else {
      expect lines[1..3].join(" ") == rule
      expect lines[3]
        == "Fooled by a lead of {post.lead_to_fool()}{if post.is_sleepy { " sleepy" } else { "" }}"
      expect lines[5] == last_line(post, known)
    }
  }
}

fn text_of(cells: [Cell]) -> Text { cells.map(cell => "{cell.symbol}").join("").trim() }

// Whether a step on any day so far passes a test, which is given the keeper's post on that day.
fn any_step(
  days: [Frozen<Game>],
  keeper: cast.Keeper,
  passes: fn(Post, notebook.Step) -> Bool,
) -> Bool {
  days.any(day => {
    post = trips.post_of(day.value, keeper)
    day.steps.any(step => passes(post, step))
  })
}

// His lead so far, plus however many of his 5 steps he has yet to count. He counts none until he
// has saved you.
fn wardens_best_lead(notes: [Note]) -> Int {
  var lead = 0, to_count = 0
  for note in notes {
    if note.outcome == :saved and note.source == :seen {
      (lead, to_count) = (0, 5)
    } else if to_count > 0 {
      lead += note.direction.dx
      to_count -= 1
    }
  }

  lead.abs() + to_count
}

// How far one side leads, among your attempts on keepers in blue.
fn lead_on_blue(days: [Frozen<Game>]) -> Int {
  attempts =
    days.flat_map(day => day.attempts.filter(attempt => day.keeper_of(attempt).shirt == :blue))
  attempts.sum(attempt => attempt.side.direction.dx).abs()
}

fn expect_tape(row: [Cell], notes: [Note], taken: Size) {
  latest = List
    .filled_by(taken, number => number)
    .last_items(14)
    .map(number => { notes.first_where(note => note.number == number) })

  expect text_of(row) == latest.map(note => note?.direction.arrow else "·").join(" ")
  for i, note in latest {
    expect row[2 * i].style.underline == (note?.source is some(:told(_)))
  }
}

fn last_line(post: Post, notes: [Note]) -> Text {
  if post.keeper is :pip | :dot {
    counted = if post.keeper is :pip { notes } else { notes.last_items(8) }
    lefts = counted.count(note => note.direction == :left)
    rights = counted.count(note => note.direction == :right)
    return "Counts aloud: ← {lefts}  → {rights}"
  }

  if post.keeper is :biscuit { return "Talks to nobody." }
  friends =
    cast.Keeper.all.filter(other => other != post.keeper and other.shirt == post.keeper.shirt)
  "Friends: {friends.map(friend => friend.initials).join(" ")}"
}
