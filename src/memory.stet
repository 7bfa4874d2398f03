// What the keepers remember of a season's earlier days. It's empty on the first day, and in a game
// that has no season.
import ./cast { Keeper, Post }
import ./notebook { Note, Step }

data Recollection { keeper: Keeper, has_met: Bool, notes: List<Note> }

// `taken` is how many steps you took on those days.
pub type Memory { pub readonly taken: Size, recollections: List<Recollection> }

pub fn Memory.new() -> Memory {
  claim result.taken == 0
  claim every keeper: Keeper {
    result.notes(keeper).is_empty() and not result.has_met(keeper)
  }

  Memory { taken: 0, recollections: [] }
}

pub fn Memory.notes(self, keeper: Keeper) -> [Note] {
  at = @recollections.find_where(each => each.keeper == keeper) else return []
  @recollections[at].notes
}

pub fn Memory.has_met(self, keeper: Keeper) -> Bool {
  @recollections.any(each => each.keeper == keeper and each.has_met)
}

// The keeper's whole notebook, in which today's steps are numbered on from the earlier days'.
pub fn Memory.notes_with(
  self,
  post: Post,
  lineup: [Post],
  steps: [Step],
  shared: Size,
) -> List<Note> {
  claim {
    (before, added) = (@notes(post.keeper), notebook.notes_of(post, lineup, steps, shared))
    result.size == before.size + added.size
      and result[..before.size] == before
      and every i, note in added {
        kept = result[before.size + i]
        kept.number == @taken + note.number and Note { ..kept, number: note.number } == note
      }
  }

  earlier = @notes(post.keeper)
  today = notebook.notes_of(post, lineup, steps, shared)
  if earlier.is_empty() and @taken == 0 { return today }  // This spares a first day two copies.
  earlier + today.map(note => Note { ..note, number: @taken + note.number })
}

// Whether you've been in the keeper's view, on an earlier day or with these steps.
pub fn Memory.has_met_with(self, post: Post, steps: [Step]) -> Bool {
  @has_met(post.keeper) or steps.any(step => post.view.has(step.to))
}

// Adds a finished day. It ended with an attempt, so friends have told each other all of it.
pub fn Memory.after_day(self, lineup: [Post], steps: [Step]) -> Memory {
  claim result.taken == @taken + steps.size

  // A notebook gains just what the keeper saw from that day's gate, or was told.
  claim every keeper: Keeper {
    if lineup.find_where(post => post.keeper == keeper) is some(at) {
      result.notes(keeper) == @notes_with(lineup[at], lineup, steps, steps.size)
    } else {
      result.notes(keeper).is_empty()
    }
  }

  // Nobody who has met you forgets it.
  claim every post in lineup {
    if @has_met_with(post, steps) { result.has_met(post.keeper) }
  }

  recollections = lineup.map(post => Recollection {
    keeper: post.keeper,
    has_met: @has_met_with(post, steps),
    notes: @notes_with(post, lineup, steps, steps.size),
  })

  Memory { taken: @taken + steps.size, recollections }
}
