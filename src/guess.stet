// How a keeper turns a notebook into a dive. Nothing here can reach the game, so a guess can't use
// a step that isn't in the notebook.
part proofs/guess

import ./cast { Method }
import ./notebook { Note }
import ./town { Direction }

// How many steps the `recent` method remembers.
pub const recent_steps = 8

// How many of the steps that follow a save the `after_save` method counts.
pub const steps_after_save = 5

// The two ways past a keeper.
pub table Side | direction: Direction | other: Side {
  left         | :left                | :right
  right        | :right               | :left
}

pub fn Side.toward(direction: Direction) -> Side? {
  match direction {
    :left => :left
    :right => :right
    :up | :down => none
  }
}

// `lefts` and `rights` are the counts behind the dive.
pub data Guess { lefts: Size, rights: Size, lead_to_fool: Int, dive: Side }

pub fn Guess.lead(self) -> Size { (@lefts - @rights).abs() }

// A keeper who isn't sold on their guess leaves a leg across the other side.
pub fn Guess.is_sold(self) -> Bool { @lead() >= @lead_to_fool }

pub fn Guess.stops(self, side: Side) -> Bool {
  // A keeper who dives the right way never lets the ball by.
  claim if side == @dive { result }

  // One who has been fooled by a large enough lead never stops it, and only they don't.
  claim if side != @dive {
    result == (-@lead_to_fool < @lefts - @rights < @lead_to_fool)
  }

  side == @dive or not @is_sold()
}

pub fn make(method: Method, lead_to_fool: Int, notes: [Note]) -> Guess {
  claim result.lead_to_fool == lead_to_fool
  claim result.lefts == evidence(method, notes).count(note => note.direction == :left)
  claim result.rights == evidence(method, notes).count(note => note.direction == :right)
  claim if result.lefts != result.rights {
    (result.dive == :left) == ((result.lefts > result.rights) != (method == :contrary))
  }

  claim if result.lefts == result.rights { result.dive == :left }

  counted = evidence(method, notes)
  lefts = counted.count(note => note.direction == :left)
  rights = counted.count(note => note.direction == :right)
  dives_right = if method is :contrary { rights < lefts } else { rights > lefts }
  Guess { lefts, rights, lead_to_fool, dive: if dives_right { :right } else { :left } }
}

// The ← and → counts away from any gate, where there's no run-up yet. So a method that's about
// sequences counts for one that's all ↑.
pub fn standing_counts(method: Method, notes: [Note]) -> (Size, Size) {
  // These are the counts of a dive, if the run-up that the method looks at was all ↑.
  claim if run_up(method, notes) == straight_run_up(method) {
    made = make(method, 1, notes)
    result == (made.lefts, made.rights)
  }

  pattern = straight_run_up(method)
  counted = if pattern.is_empty() {
    evidence(method, notes)
  } else {
    sideways(sequels(notes, pattern))
  }

  (counted.count(note => note.direction == :left), counted.count(note => note.direction == :right))
}

// The sideways steps that a method counts, oldest first.
pub fn evidence(method: Method, notes: [Note]) -> List<Note> {
  claim every note in result { notes.has(note) }

  // These are just the notes that the keeper's card says they count, each once.
  claim result == picked(notes, notes.size, at => is_counted(method, notes, at))

  match method {
    :favorite | :contrary => {
      proof counts_stretch(method, notes, 0, notes.size)
      sideways(notes)
    }
    :recent => {
      proof counts_stretch(method, notes, max(notes.size - recent_steps, 0), notes.size)
      sideways(notes.last_items(recent_steps))
    }
    :after_one | :after_two | :after_three => {
      pattern = run_up(method, notes)
      proof counts_sequels(method, notes, pattern, notes.size)
      sideways(sequels(notes, pattern))
    }
    :after_save => {
      since = since_last_save(notes)
      spec first = notes.size - since.size
      proof counts_stretch(method, notes, first, min(first + steps_after_save, notes.size))
      sideways(since.first_items(steps_after_save))
    }
    :at_gates => {
      proof counts_attempts(notes, notes.size)
      notes.filter(note => note.outcome != :walked)
    }
  }
}

// The notes before position `end` whose positions pass a test.
spec fn picked(notes: [Note], end: Int, is_picked: fn(Int) -> Bool) -> [Note] {
  if end <= 0 or end > notes.size { return [] }
  earlier = picked(notes, end - 1, is_picked)
  if is_picked(end - 1) { earlier + [notes[end - 1]] } else { earlier }
}

// Whether a method counts the note at this position.
spec fn is_counted(method: Method, notes: [Note], at: Int) -> Bool {
  note = notes.get(at) else return false
  is_sideways = note.direction is :left | :right
  match method {
    :favorite | :contrary => is_sideways
    :recent => is_sideways and at >= notes.size - 8
    :after_one => is_sideways and repeats_run_up(notes, at, 1)
    :after_two => is_sideways and repeats_run_up(notes, at, 2)
    :after_three => is_sideways and repeats_run_up(notes, at, 3)
    :after_save => is_sideways and any save in at - 5..at { is_last_save(notes, save) }
    :at_gates => note.outcome is :saved | :passed
  }
}

// The steps just before this one, with none missed, went the same ways as the latest steps did.
spec fn repeats_run_up(notes: [Note], at: Int, length: Int) -> Bool {
  length <= at < notes.size and every back in 1..=length {
    notes[at - back].number == notes[at].number - back
      and notes[at - back].direction == notes[notes.size - back].direction
  }
}

spec fn is_last_save(notes: [Note], at: Int) -> Bool {
  0 <= at < notes.size
    and notes[at].outcome == :saved
    and notes[at].source == :seen
    and every later in at + 1..notes.size {
      notes[later].outcome != :saved or notes[later].source != :seen
    }
}

fn sideways(notes: [Note]) -> List<Note> { notes.filter(note => note.direction is :left | :right) }

// The latest steps, which the method looks for earlier in the notebook. It's empty if the method
// isn't about sequences.
pub fn run_up(method: Method, notes: [Note]) -> List<Direction> {
  notes.last_items(run_up_length(method)).map(note => note.direction)
}

pub fn straight_run_up(method: Method) -> List<Direction> {
  List.filled(run_up_length(method), Direction.up)
}

table run_up_length(method: Method) -> Size {
  :after_one   => 1
  :after_two   => 2
  :after_three => 3
  :favorite or :recent or :after_save or :at_gates or :contrary => 0
}

// Each note that came straight after `pattern`.
fn sequels(notes: [Note], pattern: [Direction]) -> List<Note> {
  claim every note in result { notes.has(note) }
  claim result == picked(notes, notes.size, at => follows(notes, at, pattern))

  var found = List<Note>()
  for at in pattern.size..notes.size {
    invariant found == picked(notes, at, each => follows(notes, each, pattern))

    if leads_up_to(notes[at - pattern.size..at], notes[at], pattern) { found.push(notes[at]) }
  }

  found
}

spec fn follows(notes: [Note], at: Int, pattern: [Direction]) -> Bool {
  first = at - pattern.size
  0 <= first and at < notes.size and every i in 0..pattern.size {
    notes[first + i].direction == pattern[i]
      and notes[first + i].number == notes[at].number - pattern.size + i
  }
}

// A step that the keeper missed breaks a sequence.
fn leads_up_to(before: [Note], next: Note, pattern: [Direction]) -> Bool {
  for i, note in before {
    if note.direction != pattern[i] or note.number != next.number - before.size + i { return false }
  }

  true
}

// A keeper sees no spot but their own, so a save that they were told of is someone else's.
fn last_save(notes: [Note]) -> Size? {
  notes.find_last_where(note => note.outcome == :saved and note.source == :seen)
}

fn since_last_save(notes: [Note]) -> [Note] {
  save = last_save(notes) else return notes[..0]
  notes[save + 1..]
}

// How many more steps the `after_save` method will count, unless there's a new save.
fn steps_to_count(notes: [Note]) -> Size {
  claim if result > 0 { is_last_save(notes, notes.size - 1 - (5 - result)) }
  claim if result == 0 {
    every at in notes.size - 5..notes.size { not is_last_save(notes, at) }
  }

  save = last_save(notes) else return 0
  max(save + 1 + steps_after_save - notes.size, 0)
}

// Whether a method's counts can be out of your hands until you make an attempt. Any other can be
// shown a larger lead just by walking.
pub table may_need_a_save(method: Method) -> Bool {
  :after_save or :at_gates => true
  :favorite or :recent or :after_one or :after_two or :after_three or :contrary => false
}

// Whether the lead is too small, even if each step that's still to be counted adds to it.
pub fn is_sure_to_save(method: Method, lead_to_fool: Int, notes: [Note]) -> Bool {
  require may_need_a_save(method)

  to_count = if method is :after_save { steps_to_count(notes) } else { 0 }
  make(method, lead_to_fool, notes).lead() + to_count < lead_to_fool
}
