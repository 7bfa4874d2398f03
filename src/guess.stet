// How a keeper turns a notebook into a dive. Nothing here can reach the game, so a guess can't use
// a step that isn't in the notebook.
import ./cast { Method }
import ./notebook { Note }
import ./town { Direction }

// How many steps the `recent` method remembers.
pub const recent_steps = 8

// How many of the steps that follow a save the `after_save` method counts.
pub const steps_after_save = 5

// The two ways past a keeper.
pub table Side | direction: Direction | other: Side {
  left         | :left                | :right
  right        | :right               | :left
}

pub fn Side.toward(direction: Direction) -> Side? {
  match direction {
    :left => :left
    :right => :right
    :up | :down => none
  }
}

// `lefts` and `rights` are the counts behind the dive.
pub data Guess { lefts: Size, rights: Size, reach: Int, dive: Side }

pub fn Guess.lead(self) -> Size { (@lefts - @rights).abs() }

// A keeper who isn't sold on their guess leaves a leg across the other side.
pub fn Guess.is_sold(self) -> Bool { @lead() >= @reach }

pub fn Guess.stops(self, side: Side) -> Bool {
  // A keeper who dives the right way never lets the ball by.
  claim if side == @dive { result }

  // One who has been fooled by a large enough lead never stops it, and only they don't.
  claim if side != @dive { result == (-@reach < @lefts - @rights < @reach) }

  side == @dive or not @is_sold()
}

pub fn make(method: Method, reach: Int, notes: [Note]) -> Guess {
  claim result.reach == reach
  claim result.lefts == evidence(method, notes).count(note => note.direction == :left)
  claim result.rights == evidence(method, notes).count(note => note.direction == :right)
  claim if result.lefts != result.rights {
    (result.dive == :left) == ((result.lefts > result.rights) != (method == :contrary))
  }

  claim if result.lefts == result.rights { result.dive == :left }

  counted = evidence(method, notes)
  lefts = counted.count(note => note.direction == :left)
  rights = counted.count(note => note.direction == :right)
  dives_right = if method is :contrary { rights < lefts } else { rights > lefts }
  Guess { lefts, rights, reach, dive: if dives_right { :right } else { :left } }
}

// The sideways steps that a method counts, oldest first.
pub fn evidence(method: Method, notes: [Note]) -> List<Note> {
  claim every note in result { notes.has(note) }

  match method {
    :favorite | :contrary => sideways(notes)
    :recent => sideways(notes.last_items(recent_steps))
    :after_one | :after_two | :after_three => sideways(sequels(notes, run_up(method, notes)))
    :after_save => sideways(since_last_save(notes).first_items(steps_after_save))
    :at_gates => notes.filter(note => note.outcome != :walked)
  }
}

fn sideways(notes: [Note]) -> List<Note> { notes.filter(note => note.direction is :left | :right) }

// The latest steps, which the method looks for earlier in the notebook. It's empty if the method
// isn't about sequences.
pub fn run_up(method: Method, notes: [Note]) -> List<Direction> {
  notes.last_items(run_up_length(method)).map(note => note.direction)
}

table run_up_length(method: Method) -> Size {
  :after_one   => 1
  :after_two   => 2
  :after_three => 3
  :favorite or :recent or :after_save or :at_gates or :contrary => 0
}

// Each note that came straight after `pattern`.
fn sequels(notes: [Note], pattern: [Direction]) -> List<Note> {
  claim every note in result { notes.has(note) }

  var found = List<Note>()
  for at in pattern.size..notes.size {
    if leads_up_to(notes[at - pattern.size..at], notes[at], pattern) { found.push(notes[at]) }
  }

  found
}

// A step that the keeper missed breaks a sequence.
fn leads_up_to(before: [Note], next: Note, pattern: [Direction]) -> Bool {
  for i, note in before {
    if note.direction != pattern[i] or note.number != next.number - before.size + i { return false }
  }

  true
}

fn since_last_save(notes: [Note]) -> [Note] {
  last_save = notes.find_last_where(note => note.outcome == :saved) else return notes[..0]
  notes[last_save + 1..]
}
