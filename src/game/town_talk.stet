// What the town says of each keeper in a season. src/talk.stet draws it.
part of game

// What the town says of a keeper's ← and → counts. It has none for a stranger.
pub data Rumor { keeper: cast.Keeper, counts: (Size, Size)? }

// Every keeper's counts, as they stood at the latest finish.
pub fn Game.town_talk(self) -> List<Rumor> {
  if @is_over() { rumors(@memory.after_day(@lineup, @steps)) } else { rumors(@memory.value) }
}

fn rumors(past: Memory) -> List<Rumor> {
  cast.Keeper.all.map(keeper => Rumor {
    keeper,
    counts: if past.has_met(keeper) {
      guess.standing_counts(keeper.method, past.notes(keeper))
    } else {
      none
    },
  })
}
