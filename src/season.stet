// What a season's days add up to.
import ./game { Cup, Game }

// The highest totals that win each cup. Any other season wins bronze.
pub const gold_total = 700
pub const silver_total = 1000

pub fn finished_days(trip: Game) -> List<Frozen<Game>> {
  if trip.is_over() { trip.days() } else { trip.earlier }
}

pub fn is_over(trip: Game) -> Bool { finished_days(trip).size == game.season_days }

pub fn total(trip: Game) -> Int { finished_days(trip).sum(day => day.score()) }

// Each step is a move, and so is going to the next day.
pub fn move_count(trip: Game) -> Int { trip.memory.taken + trip.earlier.size + trip.steps.size }

pub fn attempt_count(trip: Game) -> Size {
  trip.earlier.sum(day => day.attempts.size) + trip.attempts.size
}

// Attempts are numbered from 0 through the whole season. Returns the day that this one was on, and
// its number on that day.
pub fn find_attempt(trip: Game, number: Size) -> (read Game, Size) {
  var left = number
  for day in trip.earlier {
    if left < day.attempts.size { return (day.value, left) }
    left -= day.attempts.size
  }

  (trip, left)
}

pub fn cup_for(points: Int) -> Cup {
  if points <= gold_total { :gold } else if points <= silver_total { :silver } else { :bronze }
}

test cup_for {
  700  => :gold
  701  => :silver
  1000 => :silver
  1001 => :bronze
}
