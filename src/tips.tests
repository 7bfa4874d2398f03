// Tips that work from only one side, as a player follows them in the real main.
import server/scenarios
import ./main
import ./sittings { expect_attempt, launch, screen_after }

test "Biscuit's tip says which edge to start from, and beats Biscuit" with scenarios {
  (day, past_pip, saved, edge, follow, counts) = each(
    (1, "wwwwwwawwwaaaaawd", "wwwwwwwwwwwaawa", "right edge", "wdddddddswwaaaaaaawd", (7, 0)),
    (
      6,
      "wwwwwwawaaaawwawd",
      "wwwwwwwwwwwddddddddddddddwd",
      "left edge",
      "waaaaaaaswwdddddddwa",
      (0, 7),
    ),
  )
  scenarios.run(main.main, autostart: false, () => {
    game = launch("--day {day}")
    replay = screen_after(game, " {past_pip}  {saved} ")
    expect replay.contains("SAVED!") and replay.contains("Biscuit dived")
    expect replay.lines()[21].contains(edge)
    _ = expect_attempt(game, " {follow}", "THROUGH!", counts)
  })
}
