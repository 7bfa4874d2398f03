// A season's days: how one leads to the next, and what they add up to.
part of game

pub const season_days = 5

// The highest totals that win each cup. Any other season wins bronze.
pub const gold_total = 700
pub const silver_total = 1000

pub fn Game.is_season(self) -> Bool { @kind is :season | :season_without_wariness }

pub fn Game.first_day(self) -> Day { @earlier.first()?.day else @day }

// Which of the season's days this is, from 1.
pub fn Game.day_of_season(self) -> Int { @earlier.size + 1 }

// Every day so far, ending with today.
pub fn Game.days(self) -> List<Frozen<Game>> { @earlier + [Frozen.of(self)] }

pub fn Game.can_start_next_day(self) -> Bool {
  claim result == (@kind != :single_day and @is_over() and @earlier.size != 4)

  @is_season() and @is_over() and @day_of_season() < season_days
}

// After the last day comes day 0.
pub fn Game.next_day(edit self) {
  require @can_start_next_day()

  // It starts at home with no score, and has its usual lineup, apart from who's wary.
  claim @ball == town.home and @steps.is_empty() and @attempts.is_empty()
  claim @day == old @day +% 1 and @kind == old @kind
  claim {
    usual = cast.lineup(@day)
    @lineup.size == usual.size
      and every i, post in @lineup { identical(post, Post { ..usual[i], defeats: post.defeats }) }
  }

  // The finished day is kept as it was, and the keepers remember it from that day's gates.
  claim @earlier.size == old @earlier.size + 1
  claim identical(@earlier[@earlier.size - 1].value, old self)
  claim identical(@memory.value, (old @memory).after_day(old @lineup, old @steps))

  // The town talk doesn't change overnight.
  claim @town_talk() == (old self).town_talk()

  earlier = @days()

  // The claim on Game counts your wins in its own way, and gets the same.
  prove every keeper: cast.Keeper {
    earlier.count(trip => trip.has_beaten(keeper)) == days_beaten(keeper, earlier)
  }

  lineup = cast.lineup(@day +% 1).map(post => Post {
    ..post,
    defeats: if @kind is :season { earlier.count(trip => trip.has_beaten(post.keeper)) } else { 0 },
  })

  self = Game {
    day: @day +% 1,
    lineup,
    kind: @kind,
    earlier,
    memory: Frozen.of(@memory.after_day(@lineup, @steps)),
  }
}

fn Game.has_beaten(self, keeper: cast.Keeper) -> Bool {
  @attempts.any(attempt => not attempt.is_saved() and @keeper_of(attempt) == keeper)
}

pub fn Game.finished_days(self) -> List<Frozen<Game>> {
  if @is_over() { @days() } else { @earlier }
}

pub fn Game.is_season_over(self) -> Bool { @finished_days().size == season_days }

pub fn Game.season_total(self) -> Int { @finished_days().sum(day => day.score()) }

pub fn season_cup_for(total: Int) -> Cup {
  if total <= gold_total { :gold } else if total <= silver_total { :silver } else { :bronze }
}

test season_cup_for {
  700  => :gold
  701  => :silver
  1000 => :silver
  1001 => :bronze
}

// This counts all days so far. Each step is a move, and so is going to the next day.
pub fn Game.move_count(self) -> Int { @memory.taken + @earlier.size + @steps.size }

// This counts all days so far.
pub fn Game.attempt_count(self) -> Size { @earlier.sum(day => day.attempts.size) + @attempts.size }

// Attempts are numbered from 0 through the whole season. Returns the day that this one was on, and
// its number on that day.
pub fn Game.find_attempt(self, number: Size) -> (read Game, Size) {
  var left = number
  for day in @earlier {
    if left < day.attempts.size { return (day.value, left) }
    left -= day.attempts.size
  }

  (self, left)
}
