// One day's trip across town. A Game changes only by `step`, and in a season by `next_day`, and
// knows nothing about the screen.
part game/season, game/town_talk

import ./cast { Post }
import ./guess { Guess, Side }
import ./memory { Memory }
import ./notebook { Note, Step }
import ./town { Direction, District, Point }

// Friends compare notes after this many steps, and after every attempt.
pub const chat_interval = 20

// What a save adds to your score, in which each step is 1.
pub const save_penalty = 15

// The highest scores that win each cup. Any other trip wins bronze.
pub const gold_score = 220
pub const silver_score = 320

// `--day` takes this type too, so any day that a game has can be played again.
pub type Day = u32

// A season that was started before keepers got wary carries on without wariness.
pub type Kind = single_day | season | season_without_wariness

pub type Cup = gold | silver | bronze

// A dive, and the moment at which it was chosen: when you had taken `taken` steps that day, and
// friends had told each other about `shared` of them. `post` is a position in the lineup.
pub data Commitment { post: Size, taken: Size, shared: Size, guess: Guess }

pub data Attempt { commitment: Commitment, side: Side }

pub fn Attempt.is_saved(self) -> Bool {
  claim {
    Guess { lefts, rights, lead_to_fool, dive } = @commitment.guess
    result == (@side == dive or (lefts - rights).abs() < lead_to_fool)
  }

  @commitment.guess.stops(@side)
}

// What came of pressing a direction. `blocked` has the cell that was in the way.
pub type Result = walked | blocked(Point) | attempted(Attempt) | already_over

pub type Game {
  pub readonly day: Day,
  pub readonly lineup: List<Post>,
  pub readonly ball: Point = town.home,
  pub readonly steps: List<Step> = [],
  pub readonly shared: Size = 0,
  pub readonly attempts: List<Attempt> = [],
  pub readonly kind: Kind,
  // The season's earlier days, each as it finished. They're frozen because every key copies a Game.
  pub readonly earlier: List<Frozen<Game>> = [],
  pub readonly memory: Frozen<Memory>,
  // The dive of the keeper whose spot you're on. It's private, so that the screen can't show it.
  committed: Commitment? = none,
}
  // A season never has a sixth day, and any other game has just one.
  claim @earlier.size < if @kind is :single_day { 1 } else { 5 }
  // On a first day, nobody remembers anything.
  claim if @earlier.is_empty() {
    every keeper: cast.Keeper {
      @memory.notes(keeper).is_empty() and not @memory.has_met(keeper)
    }
  }
  // Friends are never told of a step before it's taken, and never fall 20 steps behind.
  claim @shared <= @steps.size < @shared + 20
  // Every dive, whether it's waiting or past, follows from the steps that came before it.
  claim if @committed is some(waiting) {
    is_fair(waiting, @memory.value, @lineup, @steps)
      and waiting.taken == @steps.size
      and waiting.shared == @shared
      and @lineup[waiting.post].gate.spot == @ball
  }
  claim every attempt in @attempts { is_fair(attempt.commitment, @memory.value, @lineup, @steps) }
  claim every post in @lineup { post.gate.spot.y == post.keeper.district.top + 1 }
  // A keeper is wary for each earlier day on which you beat them, if the game has wariness.
  claim every post in @lineup {
    post.defeats == if @kind is :season { days_beaten(post.keeper, @earlier) } else { 0 }
  }
  // The ball is never inside a wall, and is beyond just those at which you've beaten a keeper.
  claim every district: District {
    @ball.y != district.top and (@ball.y < district.top) == is_won(district, @lineup, @attempts)
  }

spec fn is_won(district: District, lineup: [Post], attempts: [Attempt]) -> Bool {
  any attempt in attempts {
    not attempt.is_saved() and lineup.get(attempt.commitment.post)?.keeper.district == district
  }
}

spec fn days_beaten(keeper: cast.Keeper, days: [Frozen<Game>]) -> Int {
  days.count(trip => any attempt in trip.attempts {
    not attempt.is_saved() and trip.lineup.get(attempt.commitment.post)?.keeper == keeper
  })
}

spec fn is_fair(commitment: Commitment, past: Memory, lineup: [Post], steps: [Step]) -> Bool {
  Commitment { post, taken, shared, guess } = commitment
  post < lineup.size
    and shared <= taken <= steps.size
    and guess.lead_to_fool == lineup[post].lead_to_fool()
    and guess == guess_from(lineup[post], past, lineup, steps[..taken], shared)
}

fn guess_from(post: Post, past: Memory, lineup: [Post], steps: [Step], shared: Size) -> Guess {
  guess.make(post.keeper.method, post.lead_to_fool(), past.notes_with(post, lineup, steps, shared))
}

pub fn Game.new(day: Day, kind: Kind = :single_day) -> Game {
  Game { day, lineup: cast.lineup(day), kind, memory: Frozen.of(Memory.new()) }
}

pub fn Game.step(edit self, direction: Direction) -> Result {
  // An attempt meets the dive that was already waiting, whichever key is pressed.
  claim if result is :attempted(attempt) {
    old @committed == attempt.commitment
      and direction == (if attempt.side is :left { Direction.left } else { Direction.right })
      and attempt.side.direction == direction
      and @attempts == old @attempts + [attempt]
  }

  // It's judged by today's lead for the keeper whose spot you were on.
  claim if result is :attempted(attempt) {
    post = @lineup[attempt.commitment.post]
    post.gate.spot == old @ball and attempt.commitment.guess.lead_to_fool == post.lead_to_fool()
  }

  claim if result is not :attempted(_) { @attempts == old @attempts }

  // Once a keeper has committed, a step to either side is always an attempt.
  claim if old @committed is not none and direction is :left | :right and result != :already_over {
    result is :attempted(_)
  }

  // The ball rolls to the next free cell, and goes through a gate only if the keeper is beaten.
  claim match result {
    :walked => @ball == (old @ball).toward(direction) and town.is_walkable(@ball)
    :attempted(attempt) => {
      gate = @lineup[attempt.commitment.post].gate
      @ball == if attempt.is_saved() { gate.rebound() } else { gate.beyond() }
    }
    :blocked(_) | :already_over => identical(self, old self)
  }

  // The history that keepers learn from holds just what you did, and is never rewritten.
  claim match result {
    :walked => @steps == old @steps + [Step { from: old @ball, to: @ball, direction }]
    :attempted(attempt) => @steps
      == old @steps + [
        Step {
          from: old @ball,
          to: old @ball,
          direction,
          outcome: if attempt.is_saved() { :saved } else { :passed },
        },
      ]
    :blocked(_) | :already_over => @steps == old @steps
  }

  // A step onto a keeper's spot always finds a dive waiting.
  claim if result is :walked and @lineup.any(post => post.gate.spot == @ball) {
    @committed is not none
  }

  // A key is refused only when the trip is over, or something is in the way.
  claim (result == :already_over) == (old self).is_over()
  claim if result is :blocked(cell) {
    cell == (old @ball).toward(direction) and not town.is_walkable(cell)
  }

  // Friends talk after every attempt, and otherwise 20 steps after they last did.
  claim {
    is_due = result is :attempted(_) or @steps.size == old @shared + 20
    @shared == if is_due { @steps.size } else { old @shared }
  }

  // No key moves a keeper, wakes one or changes what they can see.
  claim identical(@lineup, old @lineup) and @day == old @day

  // No key changes which kind of game it is.
  claim @kind == old @kind

  // No key changes an earlier day, or what the keepers remember of one.
  claim identical(@earlier, old @earlier) and identical(@memory, old @memory)

  // The town talk changes only at a finish.
  claim if not @is_over() { @town_talk() == (old self).town_talk() }

  if @is_over() { return :already_over }
  if @committed is some(commitment) and Side.toward(direction) is some(side) {
    attempt = Attempt { commitment, side }
    @settle(attempt)
    return :attempted(attempt)
  }

  next = @ball.toward(direction)
  if not town.is_walkable(next) { return :blocked(next) }
  @walk(direction, next)
  :walked
}

fn Game.walk(edit self, direction: Direction, next: Point) {
  proved require next == @ball.toward(direction) and town.is_walkable(next)

  @steps.push(Step { from: @ball, to: next, direction })
  @ball = next
  if @steps.size - @shared >= chat_interval { @shared = @steps.size }

  // The keeper decides as you arrive, so the dive is settled before your next key is read.
  @committed = @lineup.find_where(post => post.gate.spot == next).map(post => Commitment {
    post,
    taken: @steps.size,
    shared: @shared,
    guess: guess_from(@lineup[post], @memory.value, @lineup, @steps, @shared),
  })
}

fn Game.settle(edit self, attempt: Attempt) {
  proved require @committed == attempt.commitment

  gate = @lineup[attempt.commitment.post].gate
  outcome: notebook.Outcome = if attempt.is_saved() { :saved } else { :passed }
  @steps.push(Step { from: @ball, to: @ball, direction: attempt.side.direction, outcome })
  @ball = if attempt.is_saved() { gate.rebound() } else { gate.beyond() }
  @shared = @steps.size
  @committed = none
  @attempts.push(attempt)
}

pub fn Game.is_over(self) -> Bool {
  claim result == every district: District { is_won(district, @lineup, @attempts) }

  town.district_at(@ball) is none
}

// The post whose keeper is waiting for your next key.
pub fn Game.facing(self) -> Post? { @committed.map(commitment => @lineup[commitment.post]) }

// The posts of the district that you're in, from left to right.
pub fn Game.posts_ahead(self) -> List<Post> {
  @lineup.filter(post => town.district_at(@ball) == post.keeper.district)
}

pub fn Game.watchers(self) -> List<Post> { @lineup.filter(post => post.view.has(@ball)) }

pub fn Game.has_met(self, post: Post) -> Bool { @memory.has_met_with(post, @steps) }

// Whether the keeper's lead is too small, and no steps could make it enough before they save you.
pub fn Game.is_sure_to_save(self, post: Post) -> Bool {
  claim if result { post.keeper is :warden | :ledger }

  // On their spot, it means that neither side gets past. If it isn't so, one side gets past PC
  // Ledger, and past Warden Grudge unless his save is among the last 5 steps that he knows of.
  claim if @committed is some(waiting) and identical(post, @lineup[waiting.post]) {
    known = @memory.notes_with(post, @lineup, @steps, @shared)
    has_counted = every at in max(known.size - 5, 0)..known.size {
      known[at].outcome != :saved or known[at].source != :seen
    }

    stops_both = waiting.guess.stops(:left) and waiting.guess.stops(:right)
    if result or post.keeper is :ledger or (post.keeper is :warden and has_counted) {
      stops_both == result
    }
  }

  // Reading a long notebook takes time, so it's done only where it could matter.
  method = post.keeper.method
  guess.may_need_a_save(method)
    and guess.is_sure_to_save(
      method,
      post.lead_to_fool(),
      @memory.notes_with(post, @lineup, @steps, @shared),
    )
}

pub fn Game.keeper_of(self, attempt: Attempt) -> cast.Keeper {
  @lineup[attempt.commitment.post].keeper
}

pub fn Game.saves(self) -> Size { @attempts.count(attempt => attempt.is_saved()) }

// Lower is better.
pub fn Game.score(self) -> Int { @steps.size + save_penalty * @saves() }

pub fn Game.cup(self) -> Cup { cup_for(@score()) }

fn cup_for(score: Int) -> Cup {
  if score <= gold_score { :gold } else if score <= silver_score { :silver } else { :bronze }
}

pub fn Game.steps_until_chat(self) -> Int { chat_interval - (@steps.size - @shared) }

// What a keeper knows now of your last `count` steps today, which are numbered from 0.
pub fn Game.latest_notes(self, post: Post, count: Size) -> List<Note> {
  require count <= @steps.size

  // A card doesn't show a friend's news before they've talked.
  claim every note in result {
    note.source == :seen or @steps.size - count + note.number < @shared
  }

  first = @steps.size - count
  notebook.notes_of(post, @lineup, @steps[first..], max(@shared - first, 0))
}

// The little ones in the first district give their ← and → counts away, which teaches the game.
pub fn Game.counts_aloud(self, post: Post) -> (Size, Size)? {
  claim (result is not none) == (post.keeper is :pip | :dot)

  // On their spot, these are the counts behind the dive that's waiting.
  claim if result is some(counts) and @committed is some(waiting) {
    if identical(post, @lineup[waiting.post]) {
      counts == (waiting.guess.lefts, waiting.guess.rights)
    }
  }

  if post.keeper.district is not :lane { return none }
  so_far = guess_from(post, @memory.value, @lineup, @steps, @shared)
  (so_far.lefts, so_far.rights)
}

// What the keeper knew when they chose the dive for one of today's attempts.
pub fn Game.notes_behind(self, number: Size) -> List<Note> {
  require number < @attempts.size

  claim {
    chosen = @attempts[number].commitment
    result
      == @memory.notes_with(@lineup[chosen.post], @lineup, @steps[..chosen.taken], chosen.shared)
  }

  // Counting these notes again gives the very guess that decided the attempt.
  claim {
    commitment = @attempts[number].commitment
    post = @lineup[commitment.post]
    guess.make(post.keeper.method, post.lead_to_fool(), result) == commitment.guess
  }

  Commitment { post, taken, shared, .. } = @attempts[number].commitment
  @memory.notes_with(@lineup[post], @lineup, @steps[..taken], shared)
}
