// Tips that work from only one side, as a player follows them in the real main.
import server/scenarios
import ./main
import ./helpers/program { expect_attempt, launch, play_runs, screen_after }
import ./helpers/walks { past_coach, past_gran, past_juno, past_pip, to_pip }

test "Biscuit's tip says which edge to start from, and beats Biscuit" with scenarios {
  (day, past_lane, saved, edge, follow, counts) = each(
    (1, past_pip, "wwwwwwwwwwwaawa", "right edge", "wdddddddswwaaaaaaawd", (7, 0)),
    (
      6,
      "wwwwwwawaaaawwawd",
      "wwwwwwwwwwwddddddddddddddwd",
      "left edge",
      "waaaaaaaswwdddddddwa",
      (0, 7),
    ),
  )
  scenarios.run(main.main, autostart: false, () => {
    game = launch("--day {day}")
    replay = expect_attempt(game, " {past_lane}  {saved}", :biscuit, "SAVED!")
    expect replay.lines()[21].contains(edge)
    _ = expect_attempt(game, " {follow}", :biscuit, "THROUGH!", counts)
  })
}

test "a wary Dot's tip says which way to cross, and beats her" with scenarios {
  scenarios.run(main.main, autostart: false, () => {
    game = launch("--season three --day 1")
    _ = screen_after(game, " ")
    _ = play_runs(game, [
      "wwwwwwawwwaaaaaaaaaassssssdddddddddddwwwdwwwdddddwa",
      "wwwwwaaawdwdwdwdwwdwa",
      past_gran,
      past_juno,
      past_coach,
    ])

    // On day 2, the gate that was Pip's is Dot's.
    replay = expect_attempt(game, "n {to_pip}d", :dot, "SAVED!")
    expect replay.lines()[21].contains("Cross their view going ←")
    _ = expect_attempt(
      game,
      " ssddddaaaaaaaaassdddddddddddwwwdwwwaaaaaaawd",
      :dot,
      "THROUGH!",
      (7, 0),
    )
  })
}
