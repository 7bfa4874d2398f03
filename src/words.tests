// That each keeper counts what the words of their rule say.
import ./notebook { Note }
import ./helpers/seasons
import ./helpers/tip_follower
import ./helpers/trips

test "a card's rule describes that keeper's own way of counting" {
  (method, phrase) = each(
    (cast.Method.favorite, "stepped to most"),
    (cast.Method.recent, "last 8 steps"),
    (cast.Method.after_one, "straight after an ↑"),
    (cast.Method.after_two, "2-step run-ups"),
    (cast.Method.after_three, "3-step run-ups"),
    (cast.Method.after_save, "5 steps after his own last save"),
    (cast.Method.at_gates, "picked at gates"),
    (cast.Method.contrary, "used LEAST"),
  )

  expect cast.Method.all.filter(other => rule(other).contains(phrase)) == [method]
}

// The known steps that a reader of a rule would expect to be counted. This goes by its wording
// and by what happened on the trips, so that a rule can't be reworded without being tried again.
fn named_by(wording: Str, trip: Game, number: Size) -> List<Note> {
  notes = trip.notes_behind(number)
  keeper = trip.keeper_of(trip.attempts[number])
  var steps = List<notebook.Step>(), own_save: Int? = none
  for day in trip.days() {
    spot = trips.post_of(day.value, keeper).gate.spot
    taken = if day.day == trip.day {
      trip.attempts[number].commitment.taken
    } else {
      day.steps.size
    }

    for step in day.steps[..taken] {
      if step.outcome == :saved and step.from == spot { own_save = steps.size }
      steps.push(step)
    }
  }

  match wording {
    "Dives to the side that you've stepped to most."
      | "Expects a feint: dives to the side you've used LEAST." => notes
    "Remembers only your last 8 steps." => copy notes.last_items(8)
    "Counts only the steps that come straight after an ↑." => after_run_up(notes, [:up])
    "Knows your 2-step run-ups, and what came after each." =>
      after_run_up(notes, steps.last_items(2).map(step => step.direction))
    "Knows your 3-step run-ups, and what came after each." =>
      after_run_up(notes, steps.last_items(3).map(step => step.direction))
    "Counts 5 steps after his own last save." => five_after(notes, own_save)
    "Counts only the sides that you've picked at gates." =>
      notes.filter(note => town.tile_at(steps[note.number].from) is :spot)
    else => panic("there's no reading of: {wording}")
  }
}

fn after_run_up(notes: [Note], run_up: [town.Direction]) -> List<Note> {
  known = Map.of(notes, note => (Int(note.number), note.direction))
  notes.filter(note => {
    List
      .filled_by(run_up.size, i => known.get(note.number - run_up.size + i) == run_up[i])
      .all(is_same => is_same)
  })
}

fn five_after(notes: [Note], save: Int?) -> List<Note> {
  taken = save else return []
  copy notes.filter(note => note.number > taken).first_items(5)
}

// The gates at which you're saved in each district, in order, and then the one that you get past.
type Itinerary = [([u8; 3], u8); 5]

fn trip_by(day: u8, itinerary: Itinerary) -> Game {
  var trip = Game.new(day)
  for (saves, pass) in itinerary {
    posts = trip.posts_ahead()
    for gate in saves { tip_follower.get_saved(edit trip, posts[gate % posts.size]) }
    tip_follower.beat(edit trip, posts[pass % posts.size])
  }

  trip
}

test "a keeper counts what their card's words say, whoever has saved you before" (
  day: u8,
  itinerary: Itinerary,
) {
  set_time_limit(120s)
  expect_counts_as_worded(trip_by(day, itinerary))
}

test "a keeper counts what their card's words say, whoever saved you on earlier days" (
  day: u8,
  routes: [seasons.Route; 3],
) {
  set_time_limit(120s)
  expect_counts_as_worded(seasons.by_routes(day, routes))
}

fn expect_counts_as_worded(trip: Game) {
  for number, attempt in trip.attempts {
    wording = rule(trip.keeper_of(attempt).method)
    named = named_by(wording, trip, number)
    lefts = named.count(note => note.direction == :left)
    rights = named.count(note => note.direction == :right)
    made = attempt.commitment.guess
    expect (wording, made.lefts, made.rights) == (wording, lefts, rights)
  }
}
