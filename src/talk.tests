import ./notebook
import ./helpers/player { Player }
import ./helpers/seasons
import ./helpers/tip_follower
import ./helpers/trips

// The rows that aren't blank, with one space between words.
fn rows(screen: Str) -> List<Text> {
  screen.lines().map(line => line.words().list().join(" ")).filter(line => line != "")
}

test "n opens the talk, with the day's score and each keeper's counts" {
  var player = Player.resume(seasons.after_days(1))
  expect rows(player.press("n")) == [
    "The town talk as it stood at your latest finish",
    "Day 1 Score 154 gold cup",
    "Total so far 154",
    "Pudding Lane Pip ← 13 → 11",
    "Dot a stranger",
    "The Market Mr Plum ← 0 → 2",
    "Mabel ← 3 → 10 after ↑",
    "Biscuit ← 0 → 2",
    "Duck Park Warden Grudge ← 3 → 0",
    "Tamsin a stranger",
    "Gran ← 13 → 11",
    "The Docks Captain Kipper a stranger",
    "PC Ledger a stranger",
    "Juno ← 1 → 3 after ↑ ↑ ↑",
    "The Old School Coach Whistle ← 1 → 6 after ↑ ↑",
    "Big Sis ← 13 → 11",
    "t or Space close",
  ]

  street = player.press(each("t", " "))
  expect street.contains("Day 2 of 5") and street.contains("Counts aloud: ← 13  → 11")
  expect street.lines()[8].contains("Pi Pip") and street.lines()[11].ends_with("sleepy")
}

test "at a finish, the talk takes in that day" {
  var player = Player.resume(seasons.after_days(2, :season_without_wariness))
  finish = player.press("")
  talk = rows(player.press(each("t", "T")))
  expect talk[1..5] == [
    "Day 1 Score 154 gold cup",
    "Day 2 Score 113 gold cup",
    "Total so far 267",
    "Pudding Lane Pip ← 29 → 19",
  ]
  expect talk.has("Tamsin ← 1 → 0 after ↑ ↑")
  expect player.press(each("t", " ")) == finish and finish.contains("t town talk")
}

test "all five days and thirteen keepers fit on the screen" {
  var player = Player.resume(seasons.after_days(5, :season_without_wariness))
  talk = rows(player.press("t"))
  expect talk.size == 1 + 5 + 1 + 13 + 1 and talk[6] == "Total so far 562"
  expect talk.has("Dot ← 1 → 3") and talk.has("PC Ledger ← 2 → 1")
}

test "the talk is the same from one finish until the next" {
  set_time_limit(120s)
  (finished, kind) = (each(0..5), each(seasons.kinds))
  var player = Player.resume(seasons.after_days(finished, kind))
  talk = player.press("t")
  expect talk.contains("no talk yet") == (finished == 0)
  expect talk.contains("Pip") == (finished > 0)
  _ = player.press("tn ")
  for run in seasons.runs_of(kind)[finished] {
    for key in run.chars {
      expect player.press("t") == talk
      _ = player.press("t{key}")
    }

    _ = player.press("  ")
  }

  expect player.press("t") != talk and player.app.screen is :talk
}

// This is the talk's harm: counts that you plan a day by, and that the keeper doesn't have.
test "the talk has the counts that a keeper would dive on, and strangers are just those unmet" (
  day: u8,
  routes: [seasons.Route; 2],
) {
  set_time_limit(120s)
  var trip = seasons.by_routes(day, routes)
  talk = trip.town_talk()
  expect talk.map(rumor => rumor.keeper) == Keeper.all
  trip.next_day()
  for rumor in talk {
    keeper = rumor.keeper
    has_met = trip.earlier.any(then => {
      view = trips.post_of(then.value, keeper).view
      then.steps.any(step => view.has(step.to))
    })

    var notes = copy trip.memory.notes(keeper)
    if keeper.method is :after_one | :after_two | :after_three {
      for i in 1..=3 {
        notes.push(notebook.Note {
          number: trip.memory.taken + i,
          direction: :up,
          outcome: :walked,
          source: :seen,
        })
      }
    }

    made = guess.make(keeper.method, 1, notes)
    expect rumor.counts == if has_met { (made.lefts, made.rights) } else { none }
  }
}

test "a season's street and help mention t" {
  var player = Player.resume(seasons.after_days(0))
  expect player.press("").contains("t town talk")
  help = player.press("?")
  expect help.contains("t opens the town talk.") and help.contains("and 320 the silver.")
}

test "with no season, t does nothing and isn't mentioned" {
  var player = Player.resume(each(Game.new(1), tip_follower.grand_tour(1)))
  screen = player.press(each("", "?"))
  expect player.press("t") == screen and not screen.contains("town talk")
}
