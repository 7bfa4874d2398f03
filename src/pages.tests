import ./guess
import ./town
import ./helpers/player { Player }
import ./helpers/screens { arrow_of }
import ./helpers/tip_follower

test "the finish lists each keeper who was beaten, with the counts that decided it" {
  trip = tip_follower.grand_tour(u32(each(1..=3)))
  var player = Player.resume(trip)
  lines = player.press("").lines().map(line => line.words().list().join(" "))
  passes = trip.attempts.filter(attempt => not attempt.is_saved())
  expect passes.size == 5 and lines[20] == ""
  for i, attempt in passes {
    keeper = trip.lineup[attempt.commitment.post].keeper
    guess.Guess { lefts, rights, dive, .. } = attempt.commitment.guess
    expect lines[15 + i]
      == "{town.District.all[i].title} {keeper.title} dived {arrow_of(dive)} on {lefts} ← and {rights} →"
  }

  (steps, saves) = (trip.steps.size, trip.steps.count(step => step.outcome == :saved))
  expect lines[10] == "The bronze cup for day {trip.day}"
  expect lines[11] == "Score {steps + 15 * saves}, from {steps} steps and {saves} saves"
}
