// A season as it's stored: a title, its first day, and then a letter for each move. All else is
// worked out again by playing those. A move adds one byte, so no kill can leave half of one.
//
// A change to the map, the lineups, the leads or the way that keepers count would make old diaries
// mean something else, so give the title a new format number then, and add a kind of game for them.
import ./game { Day, Game, Kind }
import ./town { Direction }

pub const title = "They Know Your Feints, season format 2\n"

const title_without_wariness = "They Know Your Feints, season format 1\n"

const next_day_letter: u8 = 'n'

table letter_for(direction: Direction) -> u8 {
  :left  => 'a'
  :right => 'd'
  :up    => 'w'
  :down  => 's'
}

pub fn encode(trip: Game) -> List<u8> {
  heading = if trip.kind is :season_without_wariness { title_without_wariness } else { title }
  var bytes = concat([heading, "{trip.first_day()}\n"])
  for day in trip.earlier {
    bytes.append(day.steps.map(step => letter_for(step.direction)))
    bytes.push(next_day_letter)
  }

  bytes.append(trip.steps.map(step => letter_for(step.direction)))
  bytes
}

// This needs only the first `title.size` bytes, since each format's title is that long.
pub fn has_title(bytes: [u8]) -> Bool {
  bytes.starts_with(title) or bytes.starts_with(title_without_wariness)
}

// Returns none unless every move is one that could have been made.
pub fn decode(bytes: [u8]) -> Game? {
  if not has_title(bytes) { return none }
  (digits, moves) = bytes[title.size..].cut('\n')
  day = try Day.of(try digits.to_int())
  if digits != "{day}".bytes { return none }

  kind: Kind = if bytes.starts_with(title) { :season } else { :season_without_wariness }
  var trip = Game.new(day, kind)
  for letter in try moves {
    if letter == next_day_letter {
      if not trip.can_start_next_day() { return none }
      trip.next_day()
    } else {
      direction = try Direction.all.first_where(each => letter_for(each) == letter)
      if trip.step(direction) is :blocked(_) | :already_over { return none }
    }
  }

  trip
}
