// What the screens say about the keepers and the season.
import ./cast { Keeper, Method, Post }
import ./game { Game }
import ./guess
import ./town { Direction }

pub fn day_of_season(trip: Game) -> Text { "Day {trip.day_of_season()} of {game.season_days}" }

// This has to fit in two lines of a keeper's card.
pub table rule(method: Method) -> Text {
  :favorite    => "Dives to the side that you've stepped to most."
  :recent      => "Remembers only your last {guess.recent_steps} steps."
  :after_one   => "Counts only the steps that come straight after an ↑."
  :after_two   => "Knows your 2-step run-ups, and what came after each."
  :after_three => "Knows your 3-step run-ups, and what came after each."
  :after_save  => "Counts {guess.steps_after_save} steps after his own last save."
  :at_gates    => "Counts only the sides that you've picked at gates."
  :contrary    => "Expects a feint: dives to the side you've used LEAST."
}

pub const stranger = "A stranger. Step into view to size them up."

pub fn lead_to_fool(lead: Int) -> Text { "Fooled by a lead of {lead}" }

// A card has this in place of `lead_to_fool` while its keeper is sure to save you.
pub fn warning(method: Method, lead: Int) -> Text {
  match method {
    :after_save => "Must save you before a lead of {lead} fools him."
    :at_gates => "Will save you: no lead of {lead}."
    :favorite | :recent | :after_one | :after_two | :after_three | :contrary =>
      panic("a keeper who counts that way is never sure to save you")
  }
}

pub fn friends(keeper: Keeper) -> Text {
  others = Keeper.all.filter(other => keeper.is_friend_of(other))
  if others.is_empty() { return "Talks to nobody." }
  "Friends: {others.map(friend => friend.initials).join(" ")}"
}

// After Warden Grudge saves you, the ball rolls back to where there's room for this many steps to
// either side.
const room_after_save = 3

// This is offered after a save, and has to fit on one line.
pub fn tip(post: Post) -> Text {
  // A long run has to start on the side that's away from the town's nearer wall.
  (start, run): (Direction, Direction) = if post.gate.spot.x > town.width / 2 {
    (:left, :right)
  } else {
    (:right, :left)
  }

  // Two methods have a second tip, for a wary lead that the usual one can't build. That's one
  // straight run, so it's limited by its length: along the wall, the `sight` cells from the edge of
  // their view to the gate, and after a save, the room that's there.
  match post.keeper.method {
    :favorite => "Cross their view one way, come back out of sight, and repeat."
    :recent if post.lead_to_fool() > post.keeper.sight =>
      "Cross their view going {run.arrow}, go back unseen, and repeat along the wall."
    :recent =>
      "At their view's {start.name} edge go ↑ ↑, run {run.arrow} along the wall and cut back."
    :after_one => "Circle in view, always turning the same way after ↑."
    :after_two => "Rehearse ↑ ↑ and one turn. Then come in with ↑ ↑."
    :after_three => "Rehearse ↑ ↑ ↑ and one turn. Then come in with ↑ ↑ ↑."
    :after_save if post.lead_to_fool() > room_after_save =>
      "Right now, go {room_after_save} steps toward a tree, ↑, and 1 more to that side."
    :after_save => "Right now, go {room_after_save} steps to one side and ↑ ↑. Then come back."
    :at_gates => "Keep to one side at every gate that they or their friends see."
    :contrary => "Build up a habit as usual, and then don't break it."
  }
}

// What a keeper says after a save, and after being beaten.
pub table remarks(keeper: Keeper) -> (Str, Str) {
  :pip     => ("I can count up to TWELVE, you know.", "But you LIKE the other way!")
  :dot     => ("Got it! Who are you again?", "Which way did you... oh, a butterfly.")
  :plum    => ("I know my regulars.", "That's not your usual order!")
  :mabel   => ("Up, then across. Same as hopscotch.", "You've spoiled the pattern!")
  :biscuit => ("Woof.", "...Woof?")
  :warden  => ("I remember how you sulked off.", "I shall be writing a letter about this.")
  :tamsin  => ("Step, step, and... there you are.", "That is NOT the routine we rehearsed.")
  :gran    => ("I invented that trick, dear.", "An honest child? At my age?")
  :captain => ("I could read your wake a mile off.", "Keeper overboard!")
  :ledger  => ("You have a record at gates, you have.", "That's not what it says on your file.")
  :juno    => ("One, two, three, and mine.", "You came in on the wrong beat!")
  :coach   => ("We've all seen that one. Again!", "...Training's on Tuesday. Be there.")
  :sis     => ("I've known your feints since you could walk.", "You didn't even FEINT. I'm telling Mom.")
}
