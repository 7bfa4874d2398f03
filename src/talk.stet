// The town talk: a season's scores and every keeper's counts, as they stood at the latest finish.
import extra/tui { Frame }
import ./cast { Keeper }
import ./game { Game }
import ./guess
import ./paint { bold, ink }

const margin = 4
const days_top = 2
const keepers_top = 9
const name_width = 17

pub fn draw(edit frame: Frame, game: Game) {
  frame.put(margin, 0, "The town talk", bold(paint.gold))
  days = game.finished_days()
  if days.is_empty() {
    hint = "There's no talk yet. Get to the pitch, and there will be."
    frame.put(margin, days_top, hint, ink(paint.chalk))
  } else {
    frame.append("   as it stood at your latest finish", ink(paint.gray))
    draw_scores(edit frame, days, game.season_total())
    draw_keepers(edit frame, game.town_talk())
  }

  paint.key_help(edit frame, [("t or Space", "close")])
}

fn draw_scores(edit frame: Frame, days: [Frozen<Game>], total: Int) {
  for i, trip in days {
    frame.put(margin, days_top + i, "Day {trip.day}".pad_end(name_width), ink(paint.gray))
    frame.append("Score {trip.score()}".pad_end(name_width), ink(paint.chalk))
    frame.append("{trip.cup().name} cup", ink(paint.cup_color(trip.cup())))
  }

  frame.put(margin, days_top + days.size, "Total so far".pad_end(name_width), ink(paint.gray))
  frame.append("{total}", bold(paint.chalk))
}

fn draw_keepers(edit frame: Frame, talk: [game.Rumor]) {
  for i, rumor in talk {
    keeper = rumor.keeper
    starts_district = i == 0 or talk[i - 1].keeper.district != keeper.district
    district = if starts_district { keeper.district.title } else { "" }
    frame.put(margin, keepers_top + i, district.pad_end(name_width), ink(paint.gray))
    frame.append(keeper.title.pad_end(name_width), bold(paint.shirt_color(keeper.shirt)))
    if rumor.counts is some((lefts, rights)) {
      frame.append("← {"{lefts}".pad_end(7)} → {"{rights}".pad_end(7)} ", ink(paint.chalk))
      frame.append(run_up_words(keeper), ink(paint.gray))
    } else {
      frame.append("a stranger", ink(paint.gray))
    }
  }
}

fn run_up_words(keeper: Keeper) -> Text {
  arrows = guess.straight_run_up(keeper.method).map(direction => direction.arrow)
  if arrows.is_empty() { "" } else { "after {arrows.join(" ")}" }
}
