// What a keeper knows. A notebook is worked out from the steps so far, and is all that a guess may
// read.
import ./cast { Keeper, Post }
import ./town { Direction, Point }

pub type Outcome = walked | saved | passed

// An attempt at a gate is a step too. It's taken on the spot, so `from` and `to` are both there.
pub data Step { from: Point, to: Point, direction: Direction, outcome: Outcome = :walked }

pub type Source = seen | told(Keeper)

// `number` is the step's position among all of your steps, so a keeper can tell when they've
// missed some.
pub data Note { number: Size, direction: Direction, outcome: Outcome, source: Source }

// A step into or out of hiding isn't seen.
pub fn saw(post: Post, step: Step) -> Bool {
  claim result == every cell in [step.from, step.to] { post.view.has(cell) }

  post.view.has(step.from) and post.view.has(step.to)
}

// The keeper's notes, oldest first. Friends have told each other about the first `shared` steps.
pub fn notes_of(post: Post, lineup: [Post], steps: [Step], shared: Size) -> List<Note> {
  // Every note is true, and is of a step that the keeper saw, or that a friend saw and has told.
  claim every note in result { is_honest(note, post, lineup, steps, shared) }

  // Nothing that they saw or were told is left out.
  claim every number, step in steps {
    if could_know(post, lineup, step, number < shared) { is_noted(number, result) }
  }

  // What they saw for themselves isn't put down to a friend.
  claim every note in result { (note.source == :seen) == saw(post, steps[note.number]) }

  // They come in order, so no step is noted twice.
  claim every i in 1..result.size { result[i - 1].number < result[i].number }

  var notes = List<Note>()
  for number, step in steps {
    source = source_of(post, lineup, step, number < shared) else continue
    notes.push(Note { number, direction: step.direction, outcome: step.outcome, source })
  }

  notes
}

// How the keeper knows of a step, if they do.
fn source_of(post: Post, lineup: [Post], step: Step, is_shared: Bool) -> Source? {
  if saw(post, step) { return :seen }
  if not is_shared { return none }
  friend =
    try lineup.first_where(other => { post.keeper.is_friend_of(other.keeper) and saw(other, step) })

  :told(friend.keeper)
}

spec fn is_honest(note: Note, post: Post, lineup: [Post], steps: [Step], shared: Size) -> Bool {
  step = steps.get(note.number) else return false
  note.direction == step.direction and note.outcome == step.outcome and match note.source {
    :seen => saw(post, step)
    :told(friend) => note.number < shared
      and post.keeper.is_friend_of(friend)
      and any other in lineup { other.keeper == friend and saw(other, step) }
  }
}

spec fn could_know(post: Post, lineup: [Post], step: Step, is_shared: Bool) -> Bool {
  saw(post, step)
    or (is_shared
      and any other in lineup { post.keeper.is_friend_of(other.keeper) and saw(other, step) })
}

spec fn is_noted(number: Int, notes: [Note]) -> Bool {
  any note in notes { note.number == number }
}
