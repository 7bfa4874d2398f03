// Runs of keys that several tests play.

// On day 1, this goes from home onto Pip's spot. It comes at her from the right, which sells her
// the left.
pub const to_pip: Text = "wwwwwwawwwaaaaaw"
pub const past_pip: Text = to_pip + "d"
pub const saved_by_pip: Text = to_pip + "a"

// This comes at Pip from the front, so she sees only three steps to the left. She dives the wrong
// way, and still saves it.
pub const saved_by_pips_leg: Text = "wwwwwaaawaaawwwwd"

// Day 1 with no saves, for a score of 127. Each run starts where the one before it ended.
pub const clean_day_one: List<Text> = [past_pip, past_mabel, past_gran, past_juno, past_coach]

pub const past_mabel: Text = "wwwwwdddddddddwdwdwdwdwwdwa"
pub const past_gran: Text = "wwwwwwaawaawdwwaaaaawwa"
pub const past_juno: Text = "wdddwwwwwddwwwdwdwdwa"
pub const past_coach: Text = "wawwwwaaaaaaaaawwawwawwasswwasswwadswwd"

// Day 5, on which Warden Grudge saves you and is then beaten.
pub const day_five: List<Text> = [
  "wwwwwwawaaaawwawd",
  "wwwwwwwdwawwddddwddwa",
  "wwaawwawawwwawwwaaawd",
  "dddwwaaawa",
  "wwwwwwwdwwwdaasswwwdssswwwdaasswwwa",
  "wdwwwwdddddddddwwaddwwawwadsswwadddddswwd",
]

// Each run ends with an attempt, so this adds a Space to skip its replay and another to leave it.
pub fn skipping_replays(runs: [Text]) -> Text { runs.map(run => "{run}  ").join("") }
