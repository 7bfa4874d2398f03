// What the screens say about the keepers.
import ./cast { Method }
import ./guess

// This has to fit in two lines of a keeper's card.
pub table rule(method: Method) -> Text {
  :favorite    => "Dives to the side that you've stepped to most."
  :recent      => "Remembers only your last {guess.recent_steps} steps."
  :after_one   => "Counts only the steps that come straight after an ↑."
  :after_two   => "Knows your 2-step run-ups, and what came after each."
  :after_three => "Knows your 3-step run-ups, and what came after each."
  :after_save  => "Counts the {guess.steps_after_save} steps you took after your last save."
  :at_gates    => "Counts only the sides that you've picked at gates."
  :contrary    => "Expects a feint: dives to the side you've used LEAST."
}
